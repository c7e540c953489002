// Keeps what's left to do for each of a Grid's rows, once the blocks have been tested.
import masks
import ./queries { Angles }
import ./verdicts { Outside }

// What's left to do for a row.
pub type Outcome =
  | unusual  // It hasn't been counted, and has to be read in the plain way.
  | wrong_letter
  | outside(group: Size, landings: Outside, angles: Angles)

// The outcomes of some of a Grid's rows, which are added in any order.
pub type Outcomes { flags: List<u64> = [], pub readonly by_row: List<Outcome> = [] }

pub fn Outcomes.new() -> Outcomes { Outcomes {} }

pub spec fn Outcomes.get(self, row: Int) -> Outcome? {
  opaque

  if 0 <= row < @by_row.size and row / 64 < @flags.size and has_bit(@flags[row / 64], row % 64) {
    @by_row[row]
  } else {
    none
  }
}

pub fn Outcomes.reset(edit self, row_count: Size) {
  claim every row: Int { @get(row) is none }

  @flags.clear()
  @flags.grow_to(row_count.ceil_div(64), 0)
  @by_row.grow_to(row_count, :unusual)
}

pub fn Outcomes.add(edit self, row: Size, outcome: Outcome) {
  claim @get(row) == outcome
  claim every other: Int { other == row or @get(other) == (old self).get(other) }

  @flags[row / 64] |= u64(1) << (row % 64)
  @by_row[row] = outcome
}

// Returns the first row from `start` on that has an outcome.
pub inline fn Outcomes.next_row(self, start: Size) -> Size? {
  claim every row: Int {
    if start <= row and (result is none or result is some(found) and row < found) {
      @get(row) is none
    }
  }

  claim if result is some(row) {
    row >= start and (row >= @by_row.size or @get(row) == @by_row[row])
  }

  var at = start
  while at / 64 < @flags.size {
    invariant at >= start and every row in start..at { @get(row) is none }

    rest = @flags[at / 64] >> (at % 64)
    if rest != 0 { return at + masks.first_set_bit(rest) }
    at += 64 - at % 64
  }

  none
}
