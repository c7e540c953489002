// Reads and writes coordinates as papers print them, such as -18.9137, 18°54.8′S and S 18 54 49.
part proofs/notation

import ./figures { Figures, figures_in, have_places, signed }
import ./globe { Angle, degree, minute, second }
import ./outlines { Numbers, Outline, Span }
import ./output { Snippet, eight_digits, six_digits, spells, zeros }
import ./slips { Readings }

// A notation is named for its last part, which is the only one that may have decimals.
pub table Notation | unit: Int | mark: Str {
  degrees          | degree    | "°"
  minutes          | minute    | "′"
  seconds          | second    | "\u{2033}"
}

pub table Axis | positive: Str | negative: Str {
  latitude     | "N"           | "S"
  longitude    | "E"           | "W"
}

pub data Coordinate {
  readings: Readings,
  written_in: Notation,
  misread_in: Notation,
  axis: Axis?,  // Known if the cell has a hemisphere's letter.
}

pub table Flaw  | message: Str {
  blank         | "is missing"
  unreadable    | "can't be read as a coordinate"
  contradictory | "has a sign and a letter that disagree"
  too_large     | "is out of range"
}

// Degrees, minutes or seconds. No reading of a coordinate has a larger part than this.
type Whole = Int where 0 <= it <= 180
data Part { whole: Whole, decimals: [u8] }

fn read_part(cell: [u8], span: Span) -> Part {
  from cell
  proved require span.is_number_in(cell)
  spec digits = cell[span.start..span.point]
  claim if digits.size <= 3 {
    if whole_before(digits, digits.size) > 180 {
      fails
    } else {
      succeeds and result.whole == whole_before(digits, digits.size)
    }
  }

  claim if succeeds {
    result.decimals == cell[span.end - span.decimal_count()..span.end]
      and are_digits(result.decimals)
  }

  var whole: Whole = 0
  for digit in cell[span.start..span.point] {
    whole = Whole.of(whole * 10 + Int(digit - '0')) else fail Flaw.too_large
  }

  Part { whole, decimals: cell[span.end - span.decimal_count()..span.end] }
}

// Returns 0.`decimals` times `unit`, to the nearest whole number. Every digit counts, so rounding
// never reverses the order of two coordinates, even in different notations. That keeps a record on
// the very edge of its box inside it.
fn fraction_of(unit: Int, decimals: [u8]) -> Int {
  claim if unit >= 0 and are_digits(decimals) and decimals.size <= 8 {
    result == (unit * eight_decimals(decimals) + 50_000_000) / 100_000_000
  } by {
    halves_are_exact(unit, decimals)
  }

  var halves = 0
  for at, digit in reverse decimals {
    invariant if unit >= 0 and are_digits(decimals) { halves == halves_from(unit, decimals, at) }

    halves = (Int(digit - '0') * 2 * unit + halves) / 10
  }

  (halves + 1) / 2
}

fn Part.times(self, unit: Int) -> Int { @whole * unit + fraction_of(unit, @decimals) }

fn Part.is_zero(self) -> Bool {
  claim if @is_short(8) { result == (@whole == 0 and eight_decimals(@decimals) == 0) }

  @whole == 0 and @decimals.all(digit => digit == '0')
}

// Exactly 60 is accepted, since that's what 59.7 is often rounded to.
fn Part.is_within_sixty(self) -> Bool {
  claim if @is_short(8) {
    result == (@whole < 60 or @whole == 60 and eight_decimals(@decimals) == 0)
  }

  @whole < 60 or @whole == 60 and @decimals.all(digit => digit == '0')
}

// How far a coordinate is from zero, in each reading.
data Magnitudes { written: Int?, misread: Int?, written_in: Notation, misread_in: Notation }

// Returns the next two decimals as a number, and those that follow. Spreadsheets drop trailing
// zeros, so a single 3 is 30.
fn two_decimals(decimals: [u8]) -> (Int, [u8]) {
  claim result.1 == decimals[min(2, decimals.size)..]
  claim if are_digits(decimals) {
    result.0 == pair_at(decimals, 0)
      and are_digits(result.1)
      and every at in 0..8 { digit_at(result.1, at) == digit_at(decimals, at + 2) }
  }

  match decimals {
    [] => (0, decimals)
    [tens] => (Int(tens - '0') * 10, decimals[1..])
    [tens, ones, ..] => (Int(tens - '0') * 10 + Int(ones - '0'), decimals[2..])
  }
}

// 12.3045 may be 12°30′45". 12.3075 can't have 75 seconds, so it may be 12°30.75′.
fn decimal_magnitudes(degrees: Part) -> Magnitudes {
  claim if degrees.is_short(8) {
    result.follow(decimal_figures(degrees), :degrees)
      and result.misread_in
        == if degrees.decimals.size > 2 and pair_at(degrees.decimals, 2) < 60 {
          Notation.seconds
        } else {
          Notation.minutes
        }
  }

  (minutes, after_minutes) = two_decimals(degrees.decimals)
  (seconds, after_seconds) = two_decimals(after_minutes)
  has_seconds = after_minutes.size > 0 and seconds < 60
  rest = if has_seconds {
    seconds * second + fraction_of(second, after_seconds)
  } else {
    fraction_of(minute, after_minutes)
  }

  Magnitudes {
    written: degrees.times(degree),
    misread: if minutes < 60 { degrees.whole * degree + minutes * minute + rest } else { none },
    written_in: :degrees,
    misread_in: if has_seconds { :seconds } else { :minutes },
  }
}

// 12°30′45" may be 12.3045.
fn sexagesimal_magnitudes(degrees: Part, minutes: Part, seconds: Part?) -> Magnitudes {
  claim result.misread_in == :degrees
  claim if minutes.whole < 100 and minutes.is_short(6) and seconds is none {
    result.follow(sexagesimal_figures(degrees, minutes, seconds), :minutes)
  }

  claim if minutes.whole < 100
      and minutes.is_short(0)
      and seconds is some(given)
      and given.whole < 100
      and given.is_short(4) {
    result.follow(sexagesimal_figures(degrees, minutes, seconds), :seconds)
  }

  last = seconds else Part { whole: 0, decimals: [] }
  start = degrees.whole * degree

  // No rounding gives 60 minutes and then some seconds.
  is_possible = minutes.is_within_sixty()
    and if minutes.whole == 60 { last.is_zero() } else { last.is_within_sixty() }
  are_decimals = minutes.whole < 100 and last.whole < 100
  Magnitudes {
    written: if is_possible { start + minutes.times(minute) + last.times(second) } else { none },
    misread: if are_decimals {
      start + minutes.times(degree / 100) + last.times(degree / 10_000)
    } else {
      none
    },
    written_in: if seconds is none { :minutes } else { :seconds },
    misread_in: :degrees,
  }
}

fn read_magnitudes(cell: [u8], numbers: Numbers) -> Magnitudes {
  proved require numbers.are_in(cell)
  spec figures = figures_in(cell, numbers)
  claim if have_places(numbers) {
    if figures.whole > 180 {
      fails
    } else {
      succeeds
        and result.follow(figures, numbers.last)
        and result.misread_in == figures.misread_in(numbers)
    }
  }

  degrees = read_part(cell, numbers.degrees)
  if numbers.last is :degrees { return decimal_magnitudes(degrees) }

  minutes = read_part(cell, numbers.minutes)
  if numbers.last is :minutes { return sexagesimal_magnitudes(degrees, minutes, none) }

  sexagesimal_magnitudes(degrees, minutes, read_part(cell, numbers.seconds))
}

fn to_angle(size: Int?, is_negative: Bool) -> Angle? {
  angle = try Angle.of(try size)
  if is_negative { -angle } else { angle }
}

pub spec fn is_out_of_range(cell: [u8], outline: Outline) -> Bool {
  figures = figures_in(cell, outline.numbers)
  signed(figures.written(outline.numbers.last), outline.is_negative) is none
    and signed(figures.misread(outline.numbers.last), outline.is_negative) is none
}

pub spec fn Coordinate.is_read_from(self, cell: [u8], outline: Outline) -> Bool {
  figures = figures_in(cell, outline.numbers)
  @readings.written == signed(figures.written(outline.numbers.last), outline.is_negative)
    and @readings.misread == signed(figures.misread(outline.numbers.last), outline.is_negative)
    and @written_in == outline.numbers.last
    and @misread_in == figures.misread_in(outline.numbers)
    and @axis == outline.axis
}

pub fn parse(cell: [u8]) -> Coordinate {
  claim if cell.is_empty() { fails }
  claim if outlines.outline_of(cell) returns found
      and found.flaw is none
      and have_places(found.numbers) {
    if is_out_of_range(cell, found) { fails } else { succeeds and result.is_read_from(cell, found) }
  }

  outline = outlines.outline_of(cell)
  magnitudes = read_magnitudes(cell, outline.numbers)
  if outline.flaw is some(flaw) { fail flaw }

  readings = Readings {
    written: to_angle(magnitudes.written, outline.is_negative),
    misread: to_angle(magnitudes.misread, outline.is_negative),
  }

  if readings.written is none and readings.misread is none { fail Flaw.too_large }
  Coordinate {
    readings,
    written_in: magnitudes.written_in,
    misread_in: magnitudes.misread_in,
    axis: outline.axis,
  }
}

pub fn is_coordinate(cell: [u8]) -> Bool {
  _ = parse(cell) catch _ { return false }
  true
}

pub type AngleText = Snippet<32>

// Returns as few decimals as will read back as exactly `size`, which is less than one `unit`. A
// suggestion on the edge of its box would fall outside if it were rounded any further.
//
// `step` is the unit without its trailing zeros. A multiple of it needs no more decimals than there
// were zeros, and anything else needs one or two more.
inline fn decimals_for(size: u32, unit: u32, step: u32) -> u64 {
  proved require size < unit and is_step_for(step, unit)
  claim are_decimals_of(result, size, unit) by { ends_in_zeros(result) }

  scale = 1_000_000 / (unit / step)
  if size % step == 0 { return six_digits(size / step * scale) }

  coarse = (20 * size + step) / (2 * step)
  fine = (200 * size + step) / (2 * step)
  decimals = scale * if (coarse * step + 5) / 10 == size { 10 * coarse } else { fine }
  prove round_to(decimals, size, unit)
    and (unit == degree or decimals % 100 == 0)
    and (unit != second or decimals % 10_000 == 0)

  eight_digits(decimals)
}

inline fn add_decimals(edit out: AngleText, size: u32, unit: u32, step: u32, min_places: Size = 0) {
  proved require size < unit and is_step_for(step, unit) and min_places <= max_decimals(unit)
  claim continues(out, old out) and has_decimals(out.bytes, old out.size, out.size, size, unit)

  digits = decimals_for(size, unit, step)
  count = max(8 - digits.leading_zeros() / 8, min_places)
  proof digits_become_text(digits)
  out.add_word('.', min(count, 1))
  out.add_word(digits | zeros, count)
}

inline fn add_two_digits(edit out: AngleText, number: u32) {
  proved require number < 100
  claim continues(out, old out)
    and out.size == old out.size + 2
    and has_whole(out.bytes, old out.size, out.size, number)

  proof digits_become_text(output.three_digits(number))
  out.add_word((output.three_digits(number) | zeros) >> 8, 2)
}

inline fn add_degrees(edit out: AngleText, size: u32) {
  proved require out.size == 0
  claim out.size == digit_count(size / degree) and has_whole(out.bytes, 0, out.size, size / degree)

  proof digits_become_text(output.three_digits(size / degree))
  skipped = Int(size < 100 * degree) + Int(size < 10 * degree)
  out.add_word((output.three_digits(size / degree) | zeros) >> (8 * skipped), 3 - skipped)
}

inline fn add_mark(edit out: AngleText, part: Notation) {
  claim continues(out, old out) and out.size == old out.size + part.mark.size
  claim appears_at(out.bytes, part.mark.bytes, old out.size)

  out.add_word(part.mark.bytes.load_le64_padded(), part.mark.size)
}

// Returns the angle's size. Its sign is left to a hemisphere's letter, which is harder to overlook.
// Decimal degrees are padded with zeros to `min_places`.
pub inline fn angle_text(angle: Angle, notation: Notation, min_places: Size = 0) -> AngleText {
  require min_places <= 8
  claim is_written(result.text(), Int(angle).abs(), notation)

  var out = AngleText { bytes: [0; 32], size: 0 }
  size = u32(Int(angle).abs())
  add_degrees(edit out, size)
  if notation is :degrees {
    add_decimals(edit out, size % degree, degree, 9, min_places)
    add_mark(edit out, :degrees)
    return out
  }

  add_mark(edit out, :degrees)
  add_two_digits(edit out, size % degree / minute)
  if notation is :minutes {
    add_decimals(edit out, size % minute, minute, 15)
    add_mark(edit out, :minutes)
    return out
  }

  add_mark(edit out, :minutes)
  add_two_digits(edit out, size % minute / second)
  add_decimals(edit out, size % second, second, 25)
  add_mark(edit out, :seconds)
  out
}

// With its letter, what's written reads back as exactly the same angle.
pub proof fn reads_back(
  cell: [u8],
  angle: Angle,
  notation: Notation,
  axis: Axis,
  is_negative: Bool,
  min_places: Size,
) {
  require min_places <= 8
  require cell
    == angle_text(angle, notation, min_places).text()
      + (if is_negative { axis.negative } else { axis.positive }).bytes
  claim not (parse(cell) fails _)
  claim if parse(cell) returns back {
    back.readings.written == (if is_negative { -Int(angle).abs() } else { Int(angle).abs() })
      and back.axis == axis
  }

  text = angle_text(angle, notation, min_places).text()
  numbers = numbers_for(text.size, Int(angle).abs(), notation)
  figures_are_written(cell, text, Int(angle).abs(), notation)
  outlines.finds_printed_numbers(cell, numbers, axis, is_negative)
}
