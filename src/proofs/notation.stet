// Shows that the parser reads a cell as its Figures say.
part of notation

spec fn are_digits(text: [u8]) -> Bool {
  every byte in text { byte.is_digit() }
}

// A digit that's past either end is a zero.
spec fn digit_at(digits: [u8], at: Int) -> Int {
  claim 0 <= result <= 9

  if 0 <= at < digits.size and digits[at].is_digit() { digits[at] - '0' } else { 0 }
}

spec fn pair_at(digits: [u8], at: Int) -> Int {
  10 * digit_at(digits, at) + digit_at(digits, at + 1)
}

// The number that the three digits before `end` make.
spec fn whole_before(digits: [u8], end: Int) -> Int {
  100 * digit_at(digits, end - 3) + pair_at(digits, end - 2)
}

spec fn eight_decimals(digits: [u8]) -> Int {
  1_000_000 * pair_at(digits, 0)
    + 10_000 * pair_at(digits, 2)
    + 100 * pair_at(digits, 4)
    + pair_at(digits, 6)
}

// Twice the decimals from `at` on, times `unit`, and rounded down.
spec fn halves_from(unit: Int, decimals: [u8], at: Int) -> Int {
  require unit >= 0
  claim result >= 0
  decreases max(decimals.size - at, 0)

  if at >= decimals.size { return 0 }
  (digit_at(decimals, at) * 2 * unit + halves_from(unit, decimals, at + 1)) / 10
}

proof fn halves_are_exact(unit: Int, decimals: [u8]) {
  require unit >= 0, decimals.size <= 8
  claim halves_from(unit, decimals, 0) == 2 * unit * eight_decimals(decimals) / 100_000_000

  prove every at in 0..8 {
    halves_from(unit, decimals, at)
      == (digit_at(decimals, at) * 2 * unit + halves_from(unit, decimals, at + 1)) / 10
  }

  prove halves_from(unit, decimals, 6) == 2 * unit * pair_at(decimals, 6) / 100
  prove halves_from(unit, decimals, 4)
    == 2 * unit * (100 * pair_at(decimals, 4) + pair_at(decimals, 6)) / 10_000
  prove halves_from(unit, decimals, 2)
    == 2 * unit
      * (10_000 * pair_at(decimals, 2) + 100 * pair_at(decimals, 4) + pair_at(decimals, 6))
      / 1_000_000
}

// Whether the part is a number with at most `count` decimals, which with `figures` are the first of
// eight.
spec fn Part.is_short(self, count: Int) -> Bool {
  are_digits(@decimals) and @decimals.size <= count
}

spec fn decimal_figures(degrees: Part) -> Figures {
  Figures {
    whole: degrees.whole,
    first_pair: pair_at(degrees.decimals, 0),
    second_pair: pair_at(degrees.decimals, 2),
    rest: 100 * pair_at(degrees.decimals, 4) + pair_at(degrees.decimals, 6),
  }
}

spec fn sexagesimal_figures(degrees: Part, minutes: Part, seconds: Part?) -> Figures {
  (second_pair, rest) = if seconds is some(last) {
    (Int(last.whole), 100 * pair_at(last.decimals, 0) + pair_at(last.decimals, 2))
  } else {
    (
      pair_at(minutes.decimals, 0),
      100 * pair_at(minutes.decimals, 2) + pair_at(minutes.decimals, 4),
    )
  }

  Figures { whole: degrees.whole, first_pair: minutes.whole, second_pair, rest }
}

spec fn Sizes.follow(self, figures: Figures, notation: Notation) -> Bool {
  @written == figures.written(notation)
    and @misread == figures.misread(notation)
    and @written_in == notation
}
