// Says what a coordinate's digits mean, in a form that the plain parser and the vector code are
// both proved to follow.
//
// 12.34567, 12°34.567′ and 12°34′56.7" all have the figures 0012 34 56 7000. A slip in the minutes
// is just the mistaking of one of those notations for another.
import ./globe { degree, half_turn, minute, second }
import ./notation { Notation }
import ./outlines { Numbers }

pub const place_count = 12

// Whether each digit has a place.
pub fn have_places(numbers: Numbers) -> Bool {
  Numbers { degrees, minutes, seconds, .. } = numbers
  0 < degrees.point - degrees.start <= 3
    and minutes.point - minutes.start <= 2
    and seconds.point - seconds.start <= 2
    and degrees.decimal_count() <= 8
    and minutes.decimal_count() <= 6
    and seconds.decimal_count() <= 4
}

// Returns where in the cell the digit for a place is, or none if that's a zero that isn't written.
// The whole degrees end at place 4, the minutes at 6 and the seconds at 8. Decimals follow on.
pub fn source_of(numbers: Numbers, place: Int) -> Size? {
  (span, whole_end) = if place < 4 or numbers.last is :degrees {
    (numbers.degrees, 4)
  } else if place < 6 or numbers.last is :minutes {
    (numbers.minutes, 6)
  } else {
    (numbers.seconds, 8)
  }

  at = span.point + place - whole_end + Int(place >= whole_end)
  if span.start <= at < span.end { at } else { none }
}

pub spec fn digit_in(cell: [u8], numbers: Numbers, place: Int) -> Int {
  claim 0 <= result <= 9

  if 0 <= place < place_count
      and source_of(numbers, place) is some(at)
      and at < cell.size
      and cell[at].is_digit() {
    cell[at] - '0'
  } else {
    0
  }
}

pub spec data Figures { whole: Int, first_pair: Int, second_pair: Int, rest: Int }

pub spec fn pair_in(cell: [u8], numbers: Numbers, place: Int) -> Int {
  10 * digit_in(cell, numbers, place) + digit_in(cell, numbers, place + 1)
}

pub spec fn figures_in(cell: [u8], numbers: Numbers) -> Figures {
  Figures {
    whole: 100 * pair_in(cell, numbers, 0) + pair_in(cell, numbers, 2),
    first_pair: pair_in(cell, numbers, 4),
    second_pair: pair_in(cell, numbers, 6),
    rest: 100 * pair_in(cell, numbers, 8) + pair_in(cell, numbers, 10),
  }
}

// The figures as decimals of a degree, to the nearest unit.
pub spec fn Figures.as_decimals(self) -> Int {
  decimals = @first_pair * 1_000_000 + @second_pair * 10_000 + @rest
  @whole * degree + (decimals * degree + 50_000_000) / 100_000_000
}

pub spec fn Figures.as_minutes(self) -> Int {
  decimals = @second_pair * 10_000 + @rest
  @whole * degree + @first_pair * minute + (decimals * minute + 500_000) / 1_000_000
}

pub spec fn Figures.as_seconds(self) -> Int {
  @whole * degree + @first_pair * minute + @second_pair * second + (@rest * second + 5000) / 10_000
}

// Exactly 60 minutes or seconds is accepted, if all that follows is zero.
pub spec fn Figures.written(self, notation: Notation) -> Int? {
  match notation {
    :degrees => @as_decimals()
    :minutes => if @first_pair < 60 or @first_pair == 60 and @second_pair + @rest == 0 {
      @as_minutes()
    } else {
      none
    }
    :seconds => if (@first_pair < 60 or @first_pair == 60 and @second_pair + @rest == 0)
        and (@second_pair < 60 or @second_pair == 60 and @rest == 0) {
      @as_seconds()
    } else {
      none
    }
  }
}

pub spec fn Figures.misread(self, notation: Notation) -> Int? {
  if notation is not :degrees { return @as_decimals() }
  if @first_pair >= 60 { return none }
  if @second_pair < 60 { @as_seconds() } else { @as_minutes() }
}

pub spec fn Figures.misread_in(self, numbers: Numbers) -> Notation {
  if numbers.last is not :degrees { return :degrees }
  if numbers.degrees.decimal_count() > 2 and @second_pair < 60 { :seconds } else { :minutes }
}

pub spec fn signed(size: Int?, is_negative: Bool) -> Int? {
  if size is some(n) and n <= half_turn {
    if is_negative { -n } else { n }
  } else {
    none
  }
}

// Rounding can carry seconds to a whole minute, or minutes to a whole degree, but never past it. So
// that's just how far a position's parts may go.
pub proof fn carries_no_further_than_rounding(cell: [u8], numbers: Numbers) {
  figures = figures_in(cell, numbers)

  // These are millionths of a minute, or ten-thousandths of a second.
  after_minutes = 10_000 * figures.second_pair + figures.rest
  claim (figures.written(:minutes) is not none)
    == (1_000_000 * figures.first_pair + after_minutes <= 60 * 1_000_000)
  claim (figures.written(:seconds) is not none)
    == (after_minutes <= 60 * 10_000
      and 600_000 * figures.first_pair + after_minutes <= 3600 * 10_000)
}
