// Reads coordinates quickly, by their shapes.
//
// A cell's shape is its text with every digit made 0, such as -00.0000 or 00°00′00"S, and a table
// has few of them. `notation.parse` reads each shape once, so it alone decides what's a coordinate.
// For a cell of that shape, one shuffle then puts the digits in fixed places, where vector code can
// work out the angles of many cells at once.
import ./globe { degree, half_turn, minute, second }
import ./lanes { Lane, nowhere }
import ./notation { Axis, Coordinate, Notation }
import ./spellings { Key }

// The last byte of a key is then always padding, which gives the shuffle a zero to pick.
pub const max_size = 31

// 12.34567, 12°34.567′ and 12°34′56.7" all have the digits 0012 3456 7000, and then their flags.
// A slip in the minutes is just the mistaking of one of those notations for another.
pub type Digits = [u8; 16]
const flags_place = 12

const is_negative: u8 = 1
const in_minutes: u8 = 2
const in_seconds: u8 = 4
const may_have_seconds: u8 = 8  // It's in degrees, with more than two decimals.
const marked_latitude: u8 = 16
const marked_longitude: u8 = 32

pub data Shape {
  sources: [u8; 16],  // Where each of the Digits is in the cell.
  flags: Digits,
}

pub inline fn shape_key(cell: Key<32>) -> Key<32> {
  var bytes = cell.bytes
  for k in 0..32 {
    bytes[k] = if bytes[k] -% '0' < 10 { '0' } else { bytes[k] }
  }

  Key { bytes }
}

pub inline fn Shape.digits(self, cell: Key<32>) -> Digits {
  var values = [u8(0); 32], digits = [u8(0); 16]
  for k in 0..32 {
    values[k] = if cell.bytes[k] -% '0' < 10 { cell.bytes[k] -% '0' } else { 0 }
  }

  for k in 0..16 { digits[k] = values[Int(@sources[k] & 31)] | @flags[k] }
  digits
}

// Returns where each run of digits starts and ends.
fn digit_runs(cell: [u8]) -> List<(Size, Size)> {
  var runs = List<(Size, Size)>()
  for at, byte in cell {
    if not byte.is_digit() { continue }
    if edit runs.last() is some(run) and run.1 == at { run.1 += 1 } else { runs.push((at, at + 1)) }
  }

  runs
}

// `read` parses a cell. Returns none if this one's shape isn't a coordinate, or has too many
// digits.
pub fn shape_of(cell: [u8], read: fn([u8]) -> Coordinate?) -> Shape? {
  require cell.size <= max_size

  runs = digit_runs(cell)
  (start, end) = try runs.first()
  if start > 0 and cell[start - 1] is '.' | ',' { return none }

  // This is one degree, since zero wouldn't show its sign.
  var example = cell.map(byte => if byte.is_digit() { u8('0') } else { byte })
  example[end - 1] = '1'
  coordinate = try read(example)

  // The whole degrees end at place 4, the minutes at 6 and the seconds at 8. Decimals follow on.
  var sources = [u8(max_size); 16], place = 2
  part_count = Int(coordinate.written_in) + 1
  for at, (from, to) in runs {
    size = to - from
    if at < part_count {
      if size > (if at == 0 { 3 } else { 2 }) { return none }
      place += 2
    } else {
      place += size
      if place > flags_place { return none }
    }

    for k in 0..size { sources[place - size + k] = u8(from + k) }
  }

  var flags = [u8(0); 16]
  flags[flags_place] = flags_for(coordinate)
  Shape { sources, flags }
}

fn flags_for(example: Coordinate) -> u8 {
  sign = if example.readings.written is some(angle) and angle < 0 { is_negative } else { 0 }
  notation = match example.written_in {
    :degrees => if example.misread_in is :seconds { may_have_seconds } else { 0 }
    :minutes => in_minutes
    :seconds => in_seconds
  }

  letter = match example.axis {
    none => 0
    some(:latitude) => marked_latitude
    some(:longitude) => marked_longitude
  }

  sign | notation | letter
}

// A cell that's out of range has neither reading.
pub data Angles { written: Lane, misread: Lane }

// Reads two of the four digits that a word has.
inline fn two_digits(word: u32, first: Int) -> u32 {
  require 0 <= first <= 2

  ((word >> (8 * first)) & 15) * 10 + ((word >> (8 * first + 8)) & 15)
}

inline fn has(flags: u32, flag: u8) -> Bool { flags & u32(flag) != 0 }

inline fn to_lane(size: u32, is_possible: Bool, flags: u32) -> Lane {
  if is_possible & (size <= half_turn) {
    if has(flags, is_negative) { -i32(size) } else { i32(size) }
  } else {
    nowhere
  }
}

// This has no branches, so that a loop over it is vectorized. The words are those of a Digits.
pub inline fn angles_of(words: [u32; 4]) -> Angles {
  [first_word, second_word, third_word, flags] = words
  whole = two_digits(first_word, 0) * 100 + two_digits(first_word, 2)
  (minutes, seconds) = (two_digits(second_word, 0), two_digits(second_word, 2))
  rest = two_digits(third_word, 0) * 100 + two_digits(third_word, 2)

  // Any number of degrees above 180 is equally out of range.
  start = min(whole, 181) * degree
  as_decimals = start
    + minutes * (degree / 100)
    + seconds * (degree / 10_000)
    + (rest * (degree / 1_000_000) + 50) / 100

  is_decimal = not has(flags, in_minutes | in_seconds)
  has_seconds = has(flags, in_seconds) | (is_decimal & (seconds < 60))
  after_minutes = if has_seconds {
    seconds * second + (rest * (second / 100) + 50) / 100
  } else {
    seconds * (minute / 100) + (rest * (minute / 10_000) + 50) / 100
  }

  // Exactly 60 is accepted, as it is in `notation.parse`.
  as_sixtieths = start + minutes * minute + after_minutes
  is_possible = if has(flags, in_seconds) {
    (minutes <= 60) & (seconds * 10_000 + rest <= 600_000)
  } else {
    (minutes < 60) | (has(flags, in_minutes) & (minutes == 60) & (seconds + rest == 0))
  }

  (decimal, sexagesimal) =
    (to_lane(as_decimals, true, flags), to_lane(as_sixtieths, is_possible, flags))
  Angles {
    written: if is_decimal { decimal } else { sexagesimal },
    misread: if is_decimal { sexagesimal } else { decimal },
  }
}

pub inline fn words_of(digits: Digits) -> [u32; 4] {
  [digits.load_le32(0), digits.load_le32(4), digits.load_le32(8), digits.load_le32(12)]
}

pub inline fn is_marked(words: [u32; 4], axis: Axis) -> Bool {
  has(words[3], if axis is :latitude { marked_latitude } else { marked_longitude })
}
