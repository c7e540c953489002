// Finds the slips that a batch of records has in common.
import ./lanes { Landings, includes }
import ./slips { Slips, as_written, combinations }

// One record fitting a slip is no pattern.
const min_records = 2

pub data SharedSlip {
  slips: Slips,
  explained: Int,  // The records outside that it brings inside.
  outside: Int,
  inside: Int,
  // Misread minutes move a point so little that only those near an edge show it. So it matters
  // whether the records that look right could have the same slip.
  could_hide_inside: Bool,
}

// The records that are outside as written, and inside under these slips.
spec fn explained_by(batch: [Landings], combination: Slips) -> Int {
  batch.count(landings => includes(landings, combination) and not includes(landings, as_written))
}

// Whether the counts are the batch's, and the slip explains most of the records that are outside.
spec fn is_shared(shared: SharedSlip, batch: [Landings]) -> Bool {
  shared.explained == explained_by(batch, shared.slips)
    and shared.outside == batch.count(landings => not includes(landings, as_written))
    and shared.inside == batch.size - shared.outside
    and shared.explained >= 2
    and 2 * shared.explained > shared.outside
}

simd fn count_explained(batch: [Landings], combination: Slips) -> Int {
  claim result == explained_by(batch, combination)

  var count = 0
  for landings in batch {
    count += Int(includes(landings, combination) & (not includes(landings, as_written)))
  }

  count
}

// Whether the combination does clearly better than each part of it. Otherwise a batch that lost its
// signs would also be said to have misread minutes, which rarely move a point out of its box.
fn beats_its_parts(combination: Slips, explained: [Int; combinations]) -> Bool {
  for part in 0..combination {
    is_part = (part & combination) == part
    if is_part and explained[combination] < explained[part] + min_records { return false }
  }

  true
}

// Returns the slips that explain most of the records that are outside, the best first.
pub fn shared_slips(batch: [Landings]) -> List<SharedSlip> {
  claim every shared in result { is_shared(shared, batch) }

  var found = List<SharedSlip>()
  outside = batch.count(landings => not includes(landings, as_written))
  if outside < min_records { return found }

  inside = batch.size - outside
  var explained = [0; combinations]
  for n in 0..combinations { explained[n] = count_explained(batch, u8(n)) }
  for n in 1..combinations {
    combination = u8(n)
    if 2 * explained[n] <= outside or not beats_its_parts(combination, explained) { continue }
    could_hide_inside = inside > 0
      and batch.all(
        landings => includes(landings, combination) or not includes(landings, as_written)
      )
    found.push(SharedSlip {
      slips: combination,
      explained: explained[n],
      outside,
      inside,
      could_hide_inside,
    })
  }

  found.sort_by(shared => -shared.explained)
  found
}
