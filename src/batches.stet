// Finds the slips that a batch of records has in common.
import cpu/simd512
import ./lanes { Combinations, Landings, includes }
import ./slips { Slip, Slips, as_written, combinations }

// One record fitting a slip is no pattern.
const min_records = 2

pub data SharedSlip {
  slips: Slips,
  explained: Int,  // The records outside that it brings inside.
  outside: Int,
  inside: Int,
  // Misread minutes move a point so little that only those near an edge show it. So it matters
  // whether the records that look right could have the same slip.
  could_hide_inside: Bool,
}

// All that has to be kept of the records that are inside as written.
pub data Inside {
  count: Size = 0,
  common: Combinations = 0xffff_ffff,  // Every one of them is inside under these too.
}

pub fn Inside.add(edit self, more: Inside) {
  @count += more.count
  @common &= more.common
}

spec fn explained_by(outside: [Landings], combination: Slips) -> Int {
  outside.count(landings => includes(landings, combination))
}

// Whether the counts are the batch's, and the slip explains most of the records that are outside.
spec fn is_shared(shared: SharedSlip, outside: [Landings], inside: Inside) -> Bool {
  shared.explained == explained_by(outside, shared.slips)
    and shared.outside == outside.size
    and shared.inside == inside.count
    and shared.explained >= 2
    and 2 * shared.explained > shared.outside
}

// Whether the combination explains most of the records, and two more than any part of it does.
spec fn deserves_mention(outside: [Landings], combination: Slips) -> Bool {
  explained = explained_by(outside, combination)
  2 * explained > outside.size and combination != as_written and every part: Slips {
    if part != combination and (part & combination) == part {
      explained >= explained_by(outside, part) + 2
    }
  }
}

// Each combination is counted in a lane of its own.
simd fn count_explained(outside: [Landings]) -> [Int; combinations] {
  claim every n: Slips { result[n] == explained_by(outside, n) }

  simd512.enable()
  var counts = [0; combinations]
  for landings in outside {
    for n in 0..combinations { counts[n] += (Int(landings) >> n) & 1 }
  }

  counts
}

// Whether the combination does clearly better than each part of it. Otherwise a batch that lost its
// signs would also be said to have misread minutes, which rarely move a point out of its box.
fn beats_its_parts(combination: Slips, explained: [Int; combinations]) -> Bool {
  claim result == every part: Slips {
    if part != combination and (part & combination) == part {
      explained[combination] >= explained[part] + 2
    }
  }

  for part in 0..combination {
    is_part = (part & combination) == part
    if is_part and explained[combination] < explained[part] + min_records { return false }
  }

  true
}

// Returns the slips that explain most of the records that are outside, the best first.
pub fn shared_slips(outside: [Landings], inside: Inside) -> List<SharedSlip> {
  claim every shared in result { is_shared(shared, outside, inside) }

  // Each slip that the records share is found, just once, and no other is.
  claim every n: Slips {
    result.count(shared => shared.slips == n) == Int(deserves_mention(outside, n))
  }

  claim every at in 1..result.size { result[at - 1].explained >= result[at].explained }

  var found = List<SharedSlip>()
  if outside.size < min_records { return found }

  explained = count_explained(outside)
  for n in 1..combinations {
    invariant every m: Slips {
      found.count(shared => shared.slips == m) == Int(m < n and deserves_mention(outside, m))
    }

    combination = u8(n)
    if 2 * explained[n] <= outside.size or not beats_its_parts(combination, explained) { continue }
    found.push(SharedSlip {
      slips: combination,
      explained: explained[n],
      outside: outside.size,
      inside: inside.count,
      could_hide_inside: inside.count > 0 and includes(inside.common, combination),
    })
  }

  found.sort_by(shared => -shared.explained)
  found
}

// Asking that a combination beat its parts never hides a single slip that explains most of the
// records, and more than one.
pub proof fn lone_slips_are_mentioned(outside: [Landings], slip: Slip) {
  require every landings in outside { not includes(landings, as_written) }
  require explained_by(outside, slip.bit) >= 2, 2 * explained_by(outside, slip.bit) > outside.size
  claim deserves_mention(outside, slip.bit)
}
