// Shows that the parser reads a cell as its Figures say, and that a printed angle has the right
// ones.
part of notation

spec fn are_digits(text: [u8]) -> Bool {
  every byte in text { byte.is_digit() }
}

// A digit that's past either end is a zero.
spec fn digit_at(digits: [u8], at: Int) -> Int {
  claim 0 <= result <= 9

  if 0 <= at < digits.size and digits[at].is_digit() { digits[at] - '0' } else { 0 }
}

spec fn pair_at(digits: [u8], at: Int) -> Int {
  10 * digit_at(digits, at) + digit_at(digits, at + 1)
}

// The number that the three digits before `end` make.
spec fn whole_before(digits: [u8], end: Int) -> Int {
  100 * digit_at(digits, end - 3) + pair_at(digits, end - 2)
}

spec fn eight_decimals(digits: [u8]) -> Int {
  1_000_000 * pair_at(digits, 0)
    + 10_000 * pair_at(digits, 2)
    + 100 * pair_at(digits, 4)
    + pair_at(digits, 6)
}

// Twice the decimals from `at` on, times `unit`, and rounded down.
spec fn halves_from(unit: Int, decimals: [u8], at: Int) -> Int {
  require unit >= 0
  claim result >= 0
  decreases max(decimals.size - at, 0)

  if at >= decimals.size { return 0 }
  (digit_at(decimals, at) * 2 * unit + halves_from(unit, decimals, at + 1)) / 10
}

proof fn halves_are_exact(unit: Int, decimals: [u8]) {
  require unit >= 0, decimals.size <= 8
  claim halves_from(unit, decimals, 0) == 2 * unit * eight_decimals(decimals) / 100_000_000

  prove every at in 0..8 {
    halves_from(unit, decimals, at)
      == (digit_at(decimals, at) * 2 * unit + halves_from(unit, decimals, at + 1)) / 10
  }
}

// Whether the part has at most `count` decimals.
spec fn Part.is_short(self, count: Int) -> Bool {
  are_digits(@decimals) and @decimals.size <= count
}

spec fn decimal_figures(degrees: Part) -> Figures {
  Figures {
    whole: degrees.whole,
    first_pair: pair_at(degrees.decimals, 0),
    second_pair: pair_at(degrees.decimals, 2),
    rest: 100 * pair_at(degrees.decimals, 4) + pair_at(degrees.decimals, 6),
  }
}

spec fn sexagesimal_figures(degrees: Part, minutes: Part, seconds: Part?) -> Figures {
  (second_pair, rest) = if seconds is some(last) {
    (Int(last.whole), 100 * pair_at(last.decimals, 0) + pair_at(last.decimals, 2))
  } else {
    (
      pair_at(minutes.decimals, 0),
      100 * pair_at(minutes.decimals, 2) + pair_at(minutes.decimals, 4),
    )
  }

  Figures { whole: degrees.whole, first_pair: minutes.whole, second_pair, rest }
}

spec fn Magnitudes.follow(self, figures: Figures, notation: Notation) -> Bool {
  @written == figures.written(notation)
    and @misread == figures.misread(notation)
    and @written_in == notation
}

spec fn is_step_for(step: u32, unit: u32) -> Bool {
  unit == degree and step == 9 or unit == minute and step == 15 or unit == second and step == 25
}

spec fn max_decimals(unit: u32) -> Int {
  if unit == degree { 8 } else if unit == minute { 6 } else { 4 }
}

// Whether `size` is the nearest whole number to eight decimals of `unit`.
spec fn round_to(decimals: Int, size: Int, unit: u32) -> Bool {
  scaled = if unit == degree {
    degree * decimals
  } else if unit == minute {
    minute * decimals
  } else {
    second * decimals
  }

  size == (scaled + 50_000_000) / 100_000_000
}

spec fn are_decimals_of(word: u64, size: u32, unit: u32) -> Bool {
  spells(word, output.number_in(word))
    and round_to(output.number_in(word), size, unit)
    and every k in max_decimals(unit)..8 { output.byte_of(word, k) == 0 }
}

proof fn ends_in_zeros(word: u64) {
  claim every count in 2..5 by 2 {
    if spells(word, output.number_in(word))
        and output.number_in(word) % (if count == 2 { 100 } else { 10_000 }) == 0 {
      every k in 8 - count..8 { output.byte_of(word, k) == 0 }
    }
  }
}

proof fn digits_become_text(word: u64) {
  require every k in 0..8 { output.byte_of(word, k) <= 9 }
  claim every k in 0..8 {
    output.byte_of(word | zeros, k) == '0' + output.byte_of(word, k)
  }

  claim every k in 0..8 {
    (k >= 8 - word.leading_zeros() / 8) == every later in k..8 { output.byte_of(word, later) == 0 }
  }
}

spec fn continues(text: AngleText, earlier: AngleText) -> Bool {
  earlier.size <= text.size <= 32
    and every at in 0..earlier.size { text.bytes[at] == earlier.bytes[at] }
}

spec fn digit_count(whole: Int) -> Int {
  if whole < 10 { 1 } else if whole < 100 { 2 } else { 3 }
}

// A digit that's outside `start..end` is a zero.
spec fn digit_within(text: [u8], start: Int, end: Int, at: Int) -> Int {
  if start <= at < end { digit_at(text, at) } else { 0 }
}

spec fn pair_within(text: [u8], at: Int, end: Int) -> Int {
  10 * digit_within(text, at, end, at) + digit_within(text, at, end, at + 1)
}

spec fn has_digits(text: [u8], start: Int, end: Int) -> Bool {
  0 <= start < end <= text.size and every at in start..end { text[at].is_digit() }
}

spec fn has_whole(text: [u8], start: Int, end: Int, whole: Int) -> Bool {
  has_digits(text, start, end)
    and whole
      == 100 * digit_within(text, start, end, end - 3)
        + 10 * digit_within(text, start, end, end - 2)
        + digit_at(text, end - 1)
}

spec fn has_decimals(text: [u8], point: Int, end: Int, size: Int, unit: u32) -> Bool {
  decimals = 1_000_000 * pair_within(text, point + 1, end)
    + 10_000 * pair_within(text, point + 3, end)
    + 100 * pair_within(text, point + 5, end)
    + pair_within(text, point + 7, end)
  (point == end
      or has_digits(text, point + 1, end)
        and 0 <= point
        and text[point] == '.'
        and end - point - 1 <= max_decimals(unit))
    and round_to(decimals, size, unit)
}

// Whether the text has each part of an angle of this size, with its mark.
spec fn is_written(text: [u8], size: Int, notation: Notation) -> Bool {
  (first, end) = (digit_count(size / degree), text.size - notation.mark.size)
  has_whole(text, 0, first, size / degree)
    and appears_at(text, notation.mark.bytes, end)
    and if notation is :degrees {
      has_decimals(text, first, end, size % degree, degree)
    } else {
      appears_at(text, "°".bytes, first)
        and has_whole(text, first + 2, first + 4, size % degree / minute)
        and if notation is :minutes {
          has_decimals(text, first + 4, end, size % minute, minute)
        } else {
          appears_at(text, "′".bytes, first + 4)
            and has_whole(text, first + 7, first + 9, size % minute / second)
            and has_decimals(text, first + 9, end, size % second, second)
        }
    }
}

// Where those parts are, in a text of `length` bytes.
spec fn numbers_for(length: Size, size: Int, notation: Notation) -> Numbers {
  (first, end) = (digit_count(size / degree), max(length - notation.mark.size, 0))
  degrees = Span { start: 0, point: first, end: first }
  minutes = Span { start: first + 2, point: first + 4, end: first + 4 }
  match notation {
    :degrees => Numbers { degrees: Span { ..degrees, end } }
    :minutes => Numbers { degrees, minutes: Span { ..minutes, end }, last: :minutes }
    :seconds => Numbers {
      degrees,
      minutes,
      seconds: Span { start: first + 7, point: first + 9, end },
      last: :seconds,
    }
  }
}

proof fn figures_are_written(cell: [u8], text: [u8], size: Int, notation: Notation) {
  require 0 <= size <= globe.half_turn,
    text.size <= 32,
    is_written(text, size, notation),
    text.is_prefix_of(cell)

  numbers = numbers_for(text.size, size, notation)
  claim numbers.are_printed_in(text) and have_places(numbers)
  claim figures_in(cell, numbers).written(notation) == size
}
