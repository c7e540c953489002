// Reads coordinates quickly, by their shapes.
//
// A cell's shape is its text with every digit made 0, such as -00.0000 or 00°00′00"S, and a table
// has few of them. The plain parser outlines each shape once, so it decides what's a coordinate.
// For a cell of that shape, one shuffle then puts the digits in fixed places, where vector code can
// work out the angles of many cells at once.
part proofs/shapes

import masks
import ./figures { Figures, digit_in, figures_in, have_places, place_count, signed }
import ./globe { degree, half_turn, minute, second }
import ./lanes { Lane, nowhere }
import ./notation { Axis, Coordinate, Notation }
import ./outlines { Outline, has_shape }
import ./spellings { Matcher, Spellings, matcher_size }
import ./grid

// A cell's Figures, a digit to each byte, and then its flags.
pub type Digits = [u8; 16]
const flags_place = place_count

const is_negative: u8 = 1
const in_minutes: u8 = 2
const in_seconds: u8 = 4
const may_have_seconds: u8 = 8  // It's in degrees, with more than two decimals.
const marked_latitude: u8 = 16
const marked_longitude: u8 = 32

// What a cell with no shape is given. It's out of range, so it will be read in the plain way.
const unread: Digits = [9, 9, 9, 9, 0, 0, 0, 0, 0, 0, 0, 0, 0, 0, 0, 0]

// Each of the Digits is the cell's digit at `sources`, masked by `kept`, with `fixed` added.
data Shape {
  matcher: Matcher = spellings.no_matcher,
  sources: [u8; matcher_size] = [0; matcher_size],
  kept: [u8; 16] = [0; 16],
  fixed: Digits = unread,
}

inline fn Shape.digits(self, text: [u8]) -> Digits {
  require text.size >= matcher_size
  claim every k in 0..16 {
    result[k]
      == ((text[@sources[k] % matcher_size] -% @matcher.lowest[@sources[k] % matcher_size])
          & @kept[k])
        | @fixed[k]
  }

  var values = [u8(0); matcher_size], digits = [u8(0); 16]
  for k in 0..matcher_size { values[k] = text[k] -% @matcher.lowest[k] }
  var picked = [u8(0); matcher_size]
  for k in 0..matcher_size { picked[k] = values[Int(@sources[k] % matcher_size)] }
  for k in 0..16 { digits[k] = (picked[k] & @kept[k]) | @fixed[k] }
  digits
}

// A cell's digits, as learning its shape afresh would give them.
pub spec fn digits_of(cell: [u8]) -> Digits {
  opaque

  if not 0 < cell.size <= matcher_size { return unread }
  shape = learn(shape_of(cell)) else return unread
  shape.pick_all(cell)
}

pub spec fn cell_at(text: [u8], start: Int, size: Int) -> [u8] {
  if 0 <= start <= start + size <= text.size { text[start..start + size] } else { [] }
}

// The shapes that have been seen in one column.
pub type Shapes { known: Spellings<Shape> = Spellings.new(Shape {}) }
  // What it remembers is what learning each shape again would give.
  claim @known.entries.size > 0 and @known.entries[0] == Shape {}
  claim every at in 1..@known.entries.size { @known.entries[at].is_learned() }
  claim every spelling, at in @known.by_spelling {
    spelling.size <= matcher_size
      and at < @known.entries.size
      and if at == 0 {
        learn(spelling) is none
      } else {
        @known.entries[at].matcher.example() == spelling
      }
  }

pub fn Shapes.new() -> Shapes { Shapes {} }

// All digits have the bit 0x10 set, and it tells them from signs, points and most marks. It also
// tells N from S, and E from W.
inline fn shape_hash(text: [u8], size: Int) -> u64 {
  require text.size >= matcher_size

  end = u64(1) << (size & 63)
  (u64(masks.bitmask_x32(k => text[k] & 0x10 == 0)) & (end - 1)) | end
}

fn Shapes.find_digits(edit self, text: [u8], start: Size, size: Int) -> Digits {
  claim result == digits_of(cell_at(text, start, size))

  if not 0 < size <= matcher_size { return unread }
  if @known.is_full() { @known = Spellings.new(Shape {}) }

  cell = text[start..start + matcher_size]
  var shape = [u8(0); matcher_size]
  for k in 0..matcher_size {
    shape[k] = if cell[k].is_digit() { '0' } else { cell[k] }
  }

  prove shape[..size] == shape_of(cell[..size])
  at = @known.find(shape_hash(cell, size), shape[..size], () => learn(shape[..size]))
  proof if at != 0 { picks_its_digits(@known.entries[at], cell, size) }
  @known.entries[at].digits(cell)
}

// Reads one of a Grid's cells, which has a margin after it.
pub inline fn Shapes.digits_at(edit self, text: [u8], start: Size, size: Int) -> Digits {
  claim result == digits_of(cell_at(text, start, size))

  cell = text[start..start + matcher_size]
  guess = @known.entries[@known.guess(shape_hash(cell, size))]
  if guess.matcher.matches(cell, size) {
    proof if size > 0 { picks_its_digits(guess, cell, size) }

    return guess.digits(cell)
  }

  @find_digits(text, start, size)
}

// Returns where a cell's digits are.
fn digit_positions(cell: [u8]) -> List<Size> {
  claim result.size == digits_in(cell).size
  claim every k, at in result {
    at < cell.size and cell[at] == digits_in(cell)[k] and digits_in(cell[..at]).size == k
  }

  var positions = List<Size>()
  for at, byte in cell {
    invariant positions.size == digits_in(cell[..at]).size
    invariant every k, each in positions {
      each < at and cell[each].is_digit() and digits_in(cell[..each]).size == k
    }

    if byte.is_digit() { positions.push(at) }
  }

  positions
}

// Returns none if the shape isn't a coordinate, or has too many digits.
fn learn(cell: [u8]) -> Shape? {
  require cell.size <= matcher_size
  claim if result is some(shape) { shape.is_for(cell) }
  claim if result is some(shape) { learn_from(cell, grid.text_of(cell).bytes) == shape }

  learn_from(cell, grid.text_of(cell).bytes)
}

// `text` is the cell without any quotes or spaces around it, so it has the same digits.
fn learn_from(cell: [u8], text: [u8]) -> Shape? {
  require cell.size <= matcher_size
  claim if result is some(shape) {
    shape.is_for(cell) and shape.reads(cell, text, outlines.outline_of(text))
  }

  outline = outlines.outline_of(text)
  if outline.flaw is not none or not have_places(outline.numbers) { return none }

  positions = digit_positions(cell)
  var shape = Shape { matcher: spellings.matcher_for(cell, true), fixed: [0; 16] }
  for place in 0..place_count {
    invariant every k in 0..16 {
      if k < place { shape.takes(k, cell, text, outline) } else { shape.kept[k] == 0 }
    }

    source = figures.source_of(outline.numbers, place) else continue
    rank = text[..source].filter(byte => byte.is_digit()).size
    (shape.sources[place], shape.kept[place]) = (u8(positions[rank]), 15)
  }

  shape.fixed[flags_place] = flags_for(outline)
  shape
}

fn flags_for(outline: Outline) -> u8 {
  sign = if outline.is_negative { is_negative } else { 0 }
  notation = match outline.numbers.last {
    :degrees => if outline.numbers.degrees.decimal_count() > 2 { may_have_seconds } else { 0 }
    :minutes => in_minutes
    :seconds => in_seconds
  }

  letter = if outline.axis is some(axis) { flag_for(axis) } else { 0 }
  sign | notation | letter
}

// A cell that's out of range has neither reading.
pub data LanePair { written: Lane, misread: Lane }

// Returns the numbers that a word's first two digits make, and its last two.
inline fn two_pairs(word: u32) -> (u32, u32) {
  claim if has_four_digits(word) {
    result == (10 * byte_of(word, 0) + byte_of(word, 1), 10 * byte_of(word, 2) + byte_of(word, 3))
  }

  pairs = (word *% 10 +% (word >> 8)) & 0x007f_007f
  (pairs & 0xffff, pairs >> 16)
}

// Returns `rest` ten-thousandths of `unit`, to the nearest whole number. The multiplier is rounded
// up by too little to change any answer.
inline fn scale_for(unit: Int) -> u32 { u32((unit << 20).ceil_div(10_000)) }
inline fn scaled(rest: u32, scale: u32) -> u32 { (rest * scale + (1 << 19)) >> 20 }

inline fn has(flags: u32, flag: u8) -> Bool { flags & u32(flag) != 0 }

inline fn to_lane(size: u32, is_possible: Bool, flags: u32) -> Lane {
  if is_possible & (size <= half_turn) {
    if has(flags, is_negative) { -i32(size) } else { i32(size) }
  } else {
    nowhere
  }
}

// This has no branches, so that a loop over it is vectorized. The words are those of a Digits.
pub inline fn readings_of(words: [u32; 4]) -> LanePair {
  claim if has_four_digits(words[0]) and has_four_digits(words[1]) and has_four_digits(words[2]) {
    result.follows(figures_of(words), notation_in(words[3]), has(words[3], is_negative))
  }

  [first_word, second_word, third_word, flags] = words
  ((hundreds, ones), (minutes, seconds)) = (two_pairs(first_word), two_pairs(second_word))
  rest = two_pairs(third_word).0 * 100 + two_pairs(third_word).1

  // Any number of degrees above 180 is equally out of range.
  start = min(hundreds * 100 + ones, 181) * degree
  as_decimals = start
    + minutes * (degree / 100)
    + seconds * (degree / 10_000)
    + scaled(rest, scale_for(degree / 10_000))

  is_decimal = not has(flags, in_minutes | in_seconds)
  has_seconds = has(flags, in_seconds) | (is_decimal & (seconds < 60))
  after_minutes = if has_seconds {
    seconds * second + scaled(rest, scale_for(second))
  } else {
    seconds * (minute / 100) + scaled(rest, scale_for(minute / 100))
  }

  // Exactly 60 is accepted, as it is in `notation.parse`.
  as_sixtieths = start + minutes * minute + after_minutes
  minutes_fit = (minutes < 60) | ((not is_decimal) & (minutes == 60) & (seconds + rest == 0))
  seconds_fit = (not has(flags, in_seconds)) | (seconds * 10_000 + rest <= 600_000)
  is_possible = minutes_fit & seconds_fit

  (decimal, sexagesimal) =
    (to_lane(as_decimals, true, flags), to_lane(as_sixtieths, is_possible, flags))
  LanePair {
    written: if is_decimal { decimal } else { sexagesimal },
    misread: if is_decimal { sexagesimal } else { decimal },
  }
}

pub inline fn words_of(digits: Digits) -> [u32; 4] {
  [digits.load_le32(0), digits.load_le32(4), digits.load_le32(8), digits.load_le32(12)]
}

pub fn flag_for(axis: Axis) -> u8 {
  if axis is :latitude { marked_latitude } else { marked_longitude }
}

// Returns the notations of the written reading and the misread one.
pub inline fn notations_of(digits: Digits) -> (Notation, Notation) {
  flags = u32(digits[flags_place])
  if has(flags, in_minutes | in_seconds) {
    return (if has(flags, in_minutes) { :minutes } else { :seconds }, :degrees)
  }

  // The third decimal is the tens of the seconds.
  (:degrees, if has(flags, may_have_seconds) & (digits[6] < 6) { :seconds } else { :minutes })
}

pub spec fn readings_in(digits: Digits) -> LanePair {
  opaque

  readings_of(words_of(digits))
}

// Whether the cell has a letter for this axis.
pub spec fn is_marked(digits: Digits, axis: Axis) -> Bool {
  has(words_of(digits)[3], flag_for(axis))
}

spec fn are_read_as(digits: Digits, plain: Coordinate) -> Bool {
  LanePair { written, misread } = readings_in(digits)
  written == lanes.to_lane(plain.readings.written)
    and misread == lanes.to_lane(plain.readings.misread)
    and notations_of(digits) == (plain.written_in, plain.misread_in)
    and is_marked(digits, :latitude) == (plain.axis == :latitude)
    and is_marked(digits, :longitude) == (plain.axis == :longitude)
}

pub spec fn are_unread(digits: Digits) -> Bool {
  readings_in(digits) == LanePair { written: nowhere, misread: nowhere }
}

// The vector code gives a cell just what the plain parser does, or else leaves it unread. `text` is
// the cell without its quotes and spaces, which is usually the cell itself. It's only tested that
// taking those off keeps a cell's digits, and treats them all alike.
pub proof fn agrees_with_the_parser(cell: [u8], text: [u8]) {
  require has_shape(text, grid.text_of(shape_of(cell)).bytes), digits_in(text) == digits_in(cell)
  claim if notation.parse(text) returns plain {
    are_unread(digits_of(cell)) or are_read_as(digits_of(cell), plain)
  }

  claim if notation.parse(text) fails _ { are_unread(digits_of(cell)) }

  unfold digits_of(cell)
  if 0 < cell.size <= matcher_size and learn(shape_of(cell)) is some(shape) {
    shape_text = grid.text_of(shape_of(cell)).bytes
    outlines.same_outline(text, shape_text)
    outline = outlines.outline_of(text)
    prove shape.reads(shape_of(cell), shape_text, outline)
    prove every place in 0..place_count {
      digits_of(cell)[place] == digit_in(text, outline.numbers, place)
    } by {
      takes_the_right_digit(shape, cell, text, shape_text, outline, place)
    }

    follows_its_figures(digits_of(cell), text, outline)
  }
}
