// Finds where a coordinate's numbers are, and what its sign and letter say. It doesn't matter here
// which digits a cell has, so one Outline serves for all the cells of a shape.
part proofs/outlines

import ./notation { Axis, Flaw, Notation }

// Word processors and scanned pages put look-alikes in place of the real characters.
const spaces: List<Text> = [" ", "\t", "\u{a0}", "\u{2009}", "\u{202f}"]
pub const minus_signs: List<Text> = ["-", "−", "–"]
const degree_marks: List<Text> = ["°", "º", "˚", ":"]
const minute_marks: List<Text> = ["'", "′", "’", "´", ":"]
const second_marks: List<Text> = ["\"", "\u{2033}", "”", "''", "′′", "’’", "´´"]

// A cell's shape is its text with every digit made 0, such as -00.0000 or 00°00′00"S.
pub spec fn has_shape(cell: [u8], shape: [u8]) -> Bool {
  cell.size == shape.size and every at in 0..cell.size {
    shape[at] == if cell[at].is_digit() { '0' } else { cell[at] }
  }
}

// A number's whole part is from `start` to `point`, and any decimals are between that and `end`.
pub data Span { start: Size = 0, point: Size = 0, end: Size = 0 }

pub fn Span.decimal_count(self) -> Int { max(@end - @point - 1, 0) }

pub spec fn Span.is_number_in(self, text: [u8]) -> Bool {
  @start <= @point <= @end <= text.size
    and every at in @start..@end { at == @point or text[at].is_digit() }
}

// The spans after `last` are empty, and only the last may have decimals.
pub data Numbers {
  degrees: Span = Span {},
  minutes: Span = Span {},
  seconds: Span = Span {},
  last: Notation = :degrees,
}

pub spec fn Numbers.are_in(self, text: [u8]) -> Bool {
  @degrees.is_number_in(text)
    and @minutes.is_number_in(text)
    and @seconds.is_number_in(text)
    and (if @last is :degrees { @minutes == Span {} } else { @degrees.end == @degrees.point })
    and (if @last is :seconds { @minutes.end == @minutes.point } else { @seconds == Span {} })
}

// If there's a flaw, the numbers are those that came before it.
pub data Outline {
  numbers: Numbers = Numbers {},
  is_negative: Bool = false,
  axis: Axis? = none,
  flaw: Flaw? = none,
}

spec fn mark_end(text: [u8], at: Int, marks: [Text]) -> Int {
  claim result == at or 0 <= at < result <= text.size

  mark = marks.first() else return at
  if appears_at(text, mark.bytes, at) { at + mark.size } else { mark_end(text, at, marks[1..]) }
}

fn skip_mark(text: [u8], at: Size, marks: [Text]) -> Size {
  proved require every mark in marks { mark.size > 0 }
  claim result == mark_end(text, at, marks)

  first = text.get(at) else return at
  for mark in marks {
    if mark[0] == first and text[at..].starts_with(mark) { return at + mark.size }
  }

  at
}

spec fn spaces_end(text: [u8], at: Int) -> Int {
  claim result == at or 0 <= at < result <= text.size
  decreases max(text.size - at, 0)

  next = mark_end(text, at, spaces)
  if next == at { at } else { spaces_end(text, next) }
}

fn skip_spaces(text: [u8], start: Size) -> Size {
  claim result == spaces_end(text, start)

  // There's usually no space, and this saves trying each kind.
  if text.get(start) is some('!'..='~') { return start }

  var at = start
  loop {
    next = skip_mark(text, at, spaces)
    if next == at { return at }
    at = next
  }
}

fn is_digit_at(text: [u8], at: Size) -> Bool { text.get(at) is some(byte) and byte.is_digit() }

// These runs are so short that a plain loop beats `skip`.
fn skip_digits(text: [u8], start: Size) -> Size {
  claim result == start or start < result <= text.size
  claim not is_digit_at(text, result) and every at in start..result { text[at].is_digit() }

  var at = start
  while is_digit_at(text, at) { at += 1 }
  at
}

fn number_at(text: [u8], start: Size) -> Span? {
  claim if result is some(span) { span.is_number_in(text) }

  point = skip_digits(text, start)
  end = if text.get(point) is some('.' | ',') { skip_digits(text, point + 1) } else { point }
  if end == start or end == point + 1 { none } else { Span { start, point, end } }
}

// Skips the mark after a number, if there is one, and any spaces.
fn skip_unit(text: [u8], number: Span, marks: [Text]) -> Size {
  proved require every mark in marks { mark.size > 0 }

  at = skip_spaces(text, number.end)
  end = skip_mark(text, at, marks)
  if end == at { at } else { skip_spaces(text, end) }
}

// Also returns where they end, or none if one of them can't be read.
fn numbers_at(text: [u8], start: Size) -> (Numbers, Size?) {
  claim result.0.are_in(text)

  degrees = number_at(text, start) else return (Numbers {}, none)
  second = skip_unit(text, degrees, degree_marks)
  if degrees.end > degrees.point or not is_digit_at(text, second) {
    return (Numbers { degrees }, second)
  }

  minutes = number_at(text, second) else return (Numbers { degrees }, none)
  in_minutes = Numbers { degrees, minutes, last: :minutes }
  third = skip_unit(text, minutes, minute_marks)
  if minutes.end > minutes.point or not is_digit_at(text, third) { return (in_minutes, third) }

  seconds = number_at(text, third) else return (in_minutes, none)
  (Numbers { degrees, minutes, seconds, last: :seconds }, skip_unit(text, seconds, second_marks))
}

data Hemisphere { axis: Axis, is_negative: Bool }

// Also returns where the next thing starts.
fn hemisphere_at(text: [u8], at: Size) -> (Hemisphere?, Size) {
  found = match text.get(at) {
    some('N' | 'n') => Hemisphere { axis: :latitude, is_negative: false }
    some('S' | 's') => Hemisphere { axis: :latitude, is_negative: true }
    some('E' | 'e') => Hemisphere { axis: :longitude, is_negative: false }
    some('W' | 'w') => Hemisphere { axis: :longitude, is_negative: true }
    else => return (none, at)
  }

  (found, skip_spaces(text, at + 1))
}

type Sign = unsigned | plus | minus

// Also returns where the next thing starts.
fn sign_at(text: [u8], at: Size) -> (Sign, Size) {
  if text.get(at) == '+' { return (:plus, skip_spaces(text, at + 1)) }
  end = skip_mark(text, at, minus_signs)
  if end == at { (:unsigned, at) } else { (:minus, skip_spaces(text, end)) }
}

spec fn Span.is_printed_in(self, text: [u8], start: Int, mark: Str) -> Bool {
  @is_number_in(text)
    and start == @start < @point
    and appears_at(text, mark.bytes, @end)
    and (@end == @point or @end > @point + 1 and text[@point] == '.')
}

// Whether the text is these numbers, each with its usual mark, and nothing else.
pub spec fn Numbers.are_printed_in(self, text: [u8]) -> Bool {
  @are_in(text)
    and @degrees.is_printed_in(text, 0, "°")
    and (@last is :degrees or @minutes.is_printed_in(text, @degrees.end + 2, "′"))
    and (@last is not :seconds or @seconds.is_printed_in(text, @minutes.end + 3, "\u{2033}"))
    and text.size == match @last {
      :degrees => @degrees.end + 2
      :minutes => @minutes.end + 3
      :seconds => @seconds.end + 3
    }
}

pub fn outline_of(cell: [u8]) -> Outline {
  claim result.numbers.are_in(cell)
  claim if cell.is_empty() { result.flaw is not none }

  start = skip_spaces(cell, 0)
  if start == cell.size { return Outline { flaw: :blank } }

  (leading, sign_start) = hemisphere_at(cell, start)
  (sign, numbers_start) = sign_at(cell, sign_start)
  (numbers, numbers_end) = numbers_at(cell, numbers_start)
  after = numbers_end else return Outline { numbers, flaw: :unreadable }
  (hemisphere, end) = if leading is none { hemisphere_at(cell, after) } else { (leading, after) }
  if end < cell.size { return Outline { numbers, flaw: :unreadable } }

  is_negative = hemisphere?.is_negative else (sign == :minus)
  if sign == if is_negative { Sign.plus } else { Sign.minus } {
    return Outline { numbers, flaw: :contradictory }
  }

  Outline { numbers, is_negative, axis: hemisphere?.axis }
}
