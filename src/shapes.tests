import ./notation { Coordinate }
import ./samples

fn parse_or_none(cell: [u8]) -> Coordinate? {
  notation.parse(cell) catch _ { none }
}

fn digits_in(cell: Str) -> Digits? {
  // The shape is learned from another cell that shares it.
  var known = Shapes.new()
  other =
    concat([cell.bytes.map(byte => if byte.is_digit() { u8('7') } else { byte }), ",".repeat(32)])
  _ = known.digits_at(other, 0, cell.size)
  text = concat([cell, "1".repeat(32)])
  digits = known.digits_at(text, 0, cell.size)
  if digits == unread { none } else { digits }
}

fn expect_plain_reading(cell: Str) {
  digits = digits_in(cell) else return
  words = words_of(digits)
  plain = parse_or_none(cell.bytes)
  expect readings_of(words) == LanePair {
    written: plain?.readings.written else nowhere,
    misread: plain?.readings.misread else nowhere,
  }

  if plain is some(coordinate) {
    expect notations_of(digits) == (coordinate.written_in, coordinate.misread_in)
    for axis in Axis.all {
      expect (words[3] & flag_for(axis) != 0) == (coordinate.axis == axis)
    }
  }
}

test "the usual notations have shapes" {
  cell = each(
    "-18.9137",
    "0",
    "179.12345678",
    " 18,9 S",
    "18°54.8′S",
    `8°4'49"W`,
    "S 18 54 49.1234",
    "-0.5",
  )
  expect digits_in(cell) is not none
  expect_plain_reading(cell)
}

test "a cell with no usual shape is left to the plain parser" {
  expect digits_in(each("", "?", ".5", "1.123456789", "0003", "1°100'", "1 2 3.12345", "-1N"))
    is none
}

test "a shape gives the plain parser's readings" (count: u8) {
  for _ in 0..count {
    cell = samples.any_coordinate()
    trace(cell)
    expect_plain_reading(cell)
  }
}

fn is_digit(byte: u8) -> Bool { byte.is_digit() }

fn with_zeros(cell: [u8]) -> List<u8> {
  cell.map(byte => if byte.is_digit() { u8('0') } else { byte })
}

// This is what `agrees_with_the_parser` takes for granted.
test "taking off quotes and spaces keeps a cell's digits, and treats them all alike" (noise: Text) {
  (before, after) = (each("", " ", "\u{a0}"), each("", "\t", "\u{2003}"))
  bare = "{before}{each(samples.any_coordinate(), noise.replace("\"", "'"))}{after}"
  cell = each(bare, "\"{bare.replace("\"", "\"\"")}\"") + each("", "\r")
  text = grid.text_of(cell.bytes).bytes
  expect with_zeros(text) == grid.text_of(with_zeros(cell.bytes)).bytes
  expect text.filter(is_digit) == cell.bytes.filter(is_digit)
}

test "a shape gives the plain parser's readings at the limits" {
  (whole, minutes) = (each("179", "180", "181", "999"), each("00", "59", "60", "61", "99"))
  for seconds in ["00", "59", "60", "61"] {
    for rest in ["0000", "0001", "0002", "0005", "0006", "9999"] {
      expect_plain_reading("{whole}.{minutes}{seconds}{rest}")
      expect_plain_reading("{whole} {minutes}.{seconds}{rest}")
      expect_plain_reading("{whole} {minutes} {seconds}.{rest}W")
    }
  }
}

test "every last four digits are rounded alike" {
  start = each("1.2345", "1.2375", "1 23.45", "1 23 45.")
  for rest in 0..10_000 { expect_plain_reading("{start}{rest.zero_pad(4)}") }
}

test "a column can have more shapes than are remembered" {
  var known = Shapes.new()
  for n in 0..1100 {
    cell = "12.5{n.to_radix(2, 11).replace("0", " ").replace("1", "\t")}"
    digits = known.digits_at(concat([cell, ",".repeat(32)]), 0, cell.size)
    expect readings_of(words_of(digits)).written == 25 * degree / 2
  }
}
