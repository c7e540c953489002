import ./plain

fn dms(degrees: Int, minutes: Int, seconds: Int) -> Angle {
  i32(degrees * degree + minutes * minute + seconds * second)
}

fn millionths(n: Int) -> Angle { i32(n * (degree / 1_000_000)) }

fn written(cell: Str) -> Angle? { parse(cell).readings.written }

fn misread(cell: Str) -> Angle? { parse(cell).readings.misread }

test "decimal degrees" {
  expect written(each("12.5", "+12.5", " 12,50 ", "12.5°", "012.5N", "e 12.5")) == dms(12, 30, 0)
  expect written(each("-12.5", "−12.5", "– 12.5", "12.5°\u{a0}S", "W12.5", "-12.5s"))
    == -dms(12, 30, 0)
  expect written("-.5") == -dms(0, 30, 0)
  expect written("179.999999") == millionths(179_999_999)
}

test "minutes and seconds" {
  expect written(
    each(`12°30'45"`, "12°30′45\u{2033}N", "12º 30’ 45’’", "12 30 45", "12:30:45", "12°30.75'")
  ) == dms(12, 30, 45)
  expect written(each("-0°30'", "0°30'S")) == -dms(0, 30, 0)
  expect written(each("12°60'", "12°59'60.0''")) == dms(13, 0, 0)
}

test "however they're written, minutes and seconds come to at most a degree" {
  (start, first_mark, second_mark, end) =
    each(("12°", "′", "\u{2033}", "S"), ("W 12 ", " ", "", ""), ("-12:0", ":", "", ""))
  (decimals, billionths) = each(
    ("", 0),
    (".0", 0),
    (",000000000", 0),
    (".5", 500_000_000),
    (",0001", 100_000),
    (".000000001", 1),
  )
  for minutes in 0..100 {
    for seconds in 0..100 {
      cell = "{start}{minutes}{first_mark}{seconds}{decimals}{second_mark}{end}"
      exact = seconds * 1_000_000_000 + billionths
      is_position =
        exact <= 60_000_000_000 and minutes * 60_000_000_000 + exact <= 3_600_000_000_000
      expect (cell, written(cell) is not none) == (cell, is_position)
      expect misread(cell) is not none
    }
  }
}

test "a letter tells which axis a cell is for" {
  expect parse(each("1N", "S1")).axis == :latitude
  expect parse(each("1E", "W1")).axis == :longitude
  expect parse("-1").axis is none
}

test "decimals may be minutes" {
  expect misread(each("12.30", "12.3")) == dms(12, 30, 0)
  expect misread("-12.3045") == -dms(12, 30, 45)
  expect misread("12.3075") == dms(12, 30, 45)
  expect misread("12.05") == dms(12, 5, 0)
  expect misread("12") == written("12")
  expect misread(each("12.60", "12.99")) is none
}

test "minutes may be decimals" {
  expect misread("12°30'45''S") == -millionths(12_304_500)
  expect misread("12°5'") == millionths(12_050_000)
  expect misread("12°75.5'") == millionths(12_755_000)
  expect written(each("12°75'", "12°60.1'", "12°30'61''")) is none
}

test "a cell that isn't a coordinate is refused" {
  expect parse(each("", " \u{a0}")) fails :blank
  expect parse(
    each(
      "?",
      "N",
      "-",
      ".",
      "12.",
      "1.2.3",
      "12.5°30'",
      "12°30\u{2033}",
      "1e-5",
      "N1S",
      "--1",
      "1 2 3 4",
    )
  ) fails :unreadable
  expect parse(each("-12N", "+12W")) fails :contradictory
  expect parse(each("200?", "1°200'2.", "-200N")) fails :too_large  // That's seen first.
  expect parse(each("180.000001", "181", "99999999999999999999", "12°100'")) fails :too_large
}

test "every digit counts in rounding" {
  expect written(each("12.3333333333333333333333", "12.33333334", "12.3333333")) == dms(12, 20, 0)
  expect written("0.0000000555555555555555555555") == 0
  expect written("0.0000000555555555555555555556") == 1
}

type Billionths = Int where 0 <= it < 180_000_000_000

test "decimals are rounded to the nearest unit" (n: Billionths) {
  cell = "{n / 1_000_000_000}.{(n % 1_000_000_000).zero_pad(9)}"
  expect written(cell) == i32((n * 9 + 500) / 1000)
}

table Piece | text: Str {
  zero      | "0"
  six       | "6"
  large     | "179"
  point     | "."
  degrees   | "°"
  minutes   | "'"
  space     | " "
  minus     | "-"
  south     | "S"
}

test "no cell makes the parser panic" (pieces: List<Piece>, noise: Text) {
  _ = parse(pieces.map(piece => piece.text).join("") + each("", noise)) catch _ { return }
}

fn shown(angle: Angle, notation: Notation, axis: Axis) -> Text {
  size = angle_text(angle, notation)
  text = size.bytes[..size.size].utf8_lossy()
    + if angle < 0 { axis.negative } else { axis.positive }
  expect text == plain.angle_text(angle, notation, axis)
  text
}

test "an angle is written in each notation" {
  expect shown(-dms(12, 5, 45), :seconds, :latitude) == "12°05′45\u{2033}S"
  expect shown(dms(12, 5, 45), :minutes, :latitude) == "12°05.75′N"
  expect shown(-millionths(120_050_000), :degrees, :longitude) == "120.05°W"
  expect shown(dms(12, 40, 0), :degrees, :longitude) == "12.6666667°E"
  expect shown(0, :degrees, :longitude) == "0°E"
}

test "what's written reads back as the same angle" (angle: Angle, notation: Notation, axis: Axis) {
  expect written(shown(angle, notation, axis)) == angle
}

test "an angle that's just short of a whole degree reads back the same" {
  angle = dms(13, 0, 0) - i32(each(1..20))
  expect written(shown(angle, each(Notation.all), :latitude)) == angle
}

test "every fraction of a second is written as the plain version writes it" {
  (start, notation) = (each(0, dms(179, 59, 59)), each(Notation.all))
  for size in 0..=second { _ = shown(start + i32(size), notation, :longitude) }
}
