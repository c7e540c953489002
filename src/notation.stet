// Reads and writes coordinates as papers print them, such as -18.9137, 18°54.8′S and S 18 54 49.
import ./globe { Angle, degree, minute, second }
import ./output { Snippet, eight_digits, six_digits, zeros }
import ./slips { Readings }

// A notation is named for its last part, which is the only one that may have decimals.
pub table Notation | unit: Int | mark: Str {
  degrees          | degree    | "°"
  minutes          | minute    | "′"
  seconds          | second    | "\u{2033}"
}

pub table Axis | positive: Str | negative: Str {
  latitude     | "N"           | "S"
  longitude    | "E"           | "W"
}

pub data Coordinate {
  readings: Readings,
  written_in: Notation,
  misread_in: Notation,
  axis: Axis?,  // Known if the cell has a hemisphere's letter.
}

pub table Flaw  | message: Str {
  blank         | "is missing"
  unreadable    | "can't be read as a coordinate"
  contradictory | "has a sign and a letter that disagree"
  too_large     | "is out of range"
}

// The part of a cell that hasn't been read yet.
type Cursor { rest: [u8] }

data Hemisphere { axis: Axis, is_negative: Bool }

// Degrees, minutes or seconds. No reading of a coordinate has a larger part than this.
type Whole = Int where 0 <= it <= 180
data Part { whole: Whole, decimals: [u8] }

// Word processors and scanned pages put look-alikes in place of the real characters.
const spaces: List<Text> = [" ", "\t", "\u{a0}", "\u{2009}", "\u{202f}"]
const minus_signs: List<Text> = ["-", "−", "–"]
const degree_marks: List<Text> = ["°", "º", "˚", ":"]
const minute_marks: List<Text> = ["'", "′", "’", "´", ":"]
const second_marks: List<Text> = ["\"", "\u{2033}", "”", "''", "′′", "’’", "´´"]

fn Cursor.eat(edit self, choices: [Text]) -> Bool {
  first = @rest.first() else return false
  for choice in choices {
    if choice[0] == first and @rest.strip_prefix(choice) is some(rest) {
      @rest = rest
      return true
    }
  }

  false
}

fn Cursor.skip_spaces(edit self) {
  while @eat(spaces) {}
}

fn Cursor.is_at_digit(self) -> Bool { @rest.first() is some(byte) and byte.is_digit() }

fn Cursor.hemisphere(edit self) -> Hemisphere? {
  found = match (try @rest.first()).lower_ascii() {
    'n' => Hemisphere { axis: :latitude, is_negative: false }
    's' => Hemisphere { axis: :latitude, is_negative: true }
    'e' => Hemisphere { axis: :longitude, is_negative: false }
    'w' => Hemisphere { axis: :longitude, is_negative: true }
    else => return none
  }

  @rest = @rest[1..]
  @skip_spaces()
  found
}

// These runs are so short that a plain loop beats `skip`.
fn skip_digits(text: [u8], start: Size) -> Size {
  var at = start
  while at < text.size and text[at].is_digit() { at += 1 }
  at
}

// Reads a number, and the mark after it if there is one.
fn Cursor.part(edit self, marks: [Text]) -> Part {
  text = @rest
  point = skip_digits(text, 0)
  has_point = text.get(point) is some('.' | ',')
  end = if has_point { skip_digits(text, point + 1) } else { point }
  if end == 0 or end == point + 1 { fail Flaw.unreadable }

  var whole: Whole = 0
  for digit in text[..point] {
    whole = Whole.of(whole * 10 + Int(digit - '0')) else fail Flaw.too_large
  }

  @rest = text[end..]
  @skip_spaces()
  if @eat(marks) { @skip_spaces() }
  Part { whole, decimals: if has_point { text[point + 1..end] } else { text[..0] } }
}

// Returns 0.`decimals` times `unit`, to the nearest whole number. Every digit counts, so rounding
// never reverses the order of two coordinates, even in different notations. That keeps a record on
// the very edge of its box inside it.
fn fraction_of(unit: Int, decimals: [u8]) -> Int {
  var halves = 0
  for digit in reverse decimals { halves = (Int(digit - '0') * 2 * unit + halves) / 10 }
  (halves + 1) / 2
}

fn Part.times(self, unit: Int) -> Int { @whole * unit + fraction_of(unit, @decimals) }

// Exactly 60 is accepted, since that's what 59.7 is often rounded to.
fn Part.is_within_sixty(self) -> Bool {
  @whole < 60 or @whole == 60 and @decimals.all(digit => digit == '0')
}

// How far a coordinate is from zero, in each reading.
data Sizes { written: Int?, misread: Int?, written_in: Notation, misread_in: Notation }

// Returns the next two decimals as a number, and those that follow. Spreadsheets drop trailing
// zeros, so a single 3 is 30.
fn two_decimals(decimals: [u8]) -> (Int, [u8]) {
  match decimals {
    [] => (0, decimals)
    [tens] => (Int(tens - '0') * 10, decimals[1..])
    [tens, ones, ..] => (Int(tens - '0') * 10 + Int(ones - '0'), decimals[2..])
  }
}

// 12.3045 may be 12°30′45". 12.3075 can't have 75 seconds, so it may be 12°30.75′.
fn decimal_sizes(degrees: Part) -> Sizes {
  (minutes, after_minutes) = two_decimals(degrees.decimals)
  (seconds, after_seconds) = two_decimals(after_minutes)
  has_seconds = after_minutes.size > 0 and seconds < 60
  rest = if has_seconds {
    seconds * second + fraction_of(second, after_seconds)
  } else {
    fraction_of(minute, after_minutes)
  }

  Sizes {
    written: degrees.times(degree),
    misread: if minutes < 60 { degrees.whole * degree + minutes * minute + rest } else { none },
    written_in: :degrees,
    misread_in: if has_seconds { :seconds } else { :minutes },
  }
}

// 12°30′45" may be 12.3045.
fn sexagesimal_sizes(degrees: Part, minutes: Part, seconds: Part?) -> Sizes {
  last = seconds else Part { whole: 0, decimals: [] }
  start = degrees.whole * degree
  is_possible = minutes.is_within_sixty() and last.is_within_sixty()
  are_decimals = minutes.whole < 100 and last.whole < 100
  Sizes {
    written: if is_possible { start + minutes.times(minute) + last.times(second) } else { none },
    misread: if are_decimals {
      start + minutes.times(degree / 100) + last.times(degree / 10_000)
    } else {
      none
    },
    written_in: if seconds is none { :minutes } else { :seconds },
    misread_in: :degrees,
  }
}

fn Cursor.sizes(edit self) -> Sizes {
  degrees = @part(degree_marks)
  if degrees.decimals.size > 0 or not @is_at_digit() { return decimal_sizes(degrees) }
  minutes = @part(minute_marks)
  if minutes.decimals.size > 0 or not @is_at_digit() {
    return sexagesimal_sizes(degrees, minutes, none)
  }

  sexagesimal_sizes(degrees, minutes, @part(second_marks))
}

fn to_angle(size: Int?, is_negative: Bool) -> Angle? {
  angle = try Angle.of(try size)
  if is_negative { -angle } else { angle }
}

pub fn parse(cell: [u8]) -> Coordinate {
  claim if cell.is_empty() { fails }

  var cursor = Cursor { rest: cell }
  cursor.skip_spaces()
  if cursor.rest.is_empty() { fail Flaw.blank }

  leading = cursor.hemisphere()
  has_minus = cursor.eat(minus_signs)
  has_plus = not has_minus and cursor.eat(["+"])
  cursor.skip_spaces()
  sizes = cursor.sizes()
  hemisphere = leading else cursor.hemisphere()
  if not cursor.rest.is_empty() { fail Flaw.unreadable }

  is_negative = hemisphere?.is_negative else has_minus
  if if is_negative { has_plus } else { has_minus } { fail Flaw.contradictory }

  readings = Readings {
    written: to_angle(sizes.written, is_negative),
    misread: to_angle(sizes.misread, is_negative),
  }

  if readings.written is none and readings.misread is none { fail Flaw.too_large }
  Coordinate {
    readings,
    written_in: sizes.written_in,
    misread_in: sizes.misread_in,
    axis: hemisphere?.axis,
  }
}

pub type AngleText = Snippet<32>

// Adds as few decimals as will read back as exactly `size`, which is less than one `unit`. A
// suggestion on the edge of its box would fall outside if it were rounded any further.
//
// `step` is the unit without its trailing zeros. A multiple of it needs no more decimals than there
// were zeros, and anything else needs one or two more.
inline fn add_decimals(edit out: AngleText, size: u32, unit: u32, step: u32) {
  scale = 1_000_000 / (unit / step)
  digits = if size % step == 0 {
    six_digits(size / step * scale)
  } else {
    coarse = (20 * size + step) / (2 * step)
    fine = (200 * size + step) / (2 * step)
    eight_digits(scale * if (coarse * step + 5) / 10 == size { 10 * coarse } else { fine })
  }

  count = 8 - digits.leading_zeros() / 8
  out.add_word('.', min(count, 1))
  out.add_word(digits | zeros, count)
}

inline fn add_two_digits(edit out: AngleText, number: u32) {
  out.add_word((output.three_digits(number) | zeros) >> 8, 2)
}

inline fn add_mark(edit out: AngleText, part: Notation) {
  out.add_word(part.mark.bytes.load_le64_padded(), part.mark.size)
}

// Returns the angle's size. Its sign is left to a hemisphere's letter, which is harder to overlook.
pub inline fn angle_text(angle: Angle, notation: Notation) -> AngleText {
  var out = AngleText { bytes: [0; 32], size: 0 }
  size = u32(Int(angle).abs())
  skipped = Int(size < 100 * degree) + Int(size < 10 * degree)
  out.add_word((output.three_digits(size / degree) | zeros) >> (8 * skipped), 3 - skipped)
  if notation is :degrees {
    add_decimals(edit out, size % degree, degree, 9)
    add_mark(edit out, :degrees)
    return out
  }

  add_mark(edit out, :degrees)
  add_two_digits(edit out, size % degree / minute)
  if notation is :minutes {
    add_decimals(edit out, size % minute, minute, 15)
    add_mark(edit out, :minutes)
    return out
  }

  add_mark(edit out, :minutes)
  add_two_digits(edit out, size % minute / second)
  add_decimals(edit out, size % second, second, 25)
  add_mark(edit out, :seconds)
  out
}
