// Finds the slips that a batch of records has in common.
import ./lanes { Landings, includes }
import ./slips { Slips, as_written, combinations }

// One record fitting a slip is no pattern.
const min_records = 2

pub data SharedSlip {
  slips: Slips,
  explained: Int,  // The records outside that it brings inside.
  outside: Int,
  inside: Int,
  // Misread minutes move a point so little that only those near an edge show it. So it matters
  // whether the records that look right could have the same slip.
  could_hide_inside: Bool,
}

// Counts the records that are outside as written, and inside under these slips.
simd fn count_explained(batch: [Landings], combination: Slips) -> Int {
  var count = 0
  for landings in batch {
    count += Int(includes(landings, combination) & (not includes(landings, as_written)))
  }

  count
}

// Whether the combination does clearly better than each part of it. Otherwise a batch that lost its
// signs would also be said to have misread minutes, which rarely move a point out of its box.
fn beats_its_parts(combination: Slips, explained: [Int; combinations]) -> Bool {
  for part in 0..combination {
    is_part = (part & combination) == part
    if is_part and explained[combination] < explained[part] + min_records { return false }
  }

  true
}

// Returns the slips that explain most of the records that are outside, the best first.
pub fn shared_slips(batch: [Landings]) -> List<SharedSlip> {
  var shared = List<SharedSlip>()
  outside = batch.count(landings => not includes(landings, as_written))
  if outside < min_records { return shared }

  inside = batch.size - outside
  var explained = [0; combinations]
  for n in 0..combinations { explained[n] = count_explained(batch, u8(n)) }
  for n in 1..combinations {
    combination = u8(n)
    if 2 * explained[n] <= outside or not beats_its_parts(combination, explained) { continue }
    could_hide_inside = inside > 0
      and batch.all(
        landings => includes(landings, combination) or not includes(landings, as_written)
      )
    shared.push(SharedSlip {
      slips: combination,
      explained: explained[n],
      outside,
      inside,
      could_hide_inside,
    })
  }

  shared.sort_by(slip => -slip.explained)
  shared
}
