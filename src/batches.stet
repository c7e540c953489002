// Finds the slips that a batch of records has in common.
import cpu/simd512
import ./lanes { Combinations, Landings, includes, width }
import ./slips { Slip, Slips, as_written, combinations }
import ./verdicts { Outside, is_inside }

// One record fitting a slip is no pattern.
const min_records = 2

pub data SharedSlip {
  slips: Slips,
  explained: Int,  // The records outside that it brings inside.
  outside: Int,
  inside: Int,
  // Misread minutes move a point so little that only those near an edge show it. So it matters
  // whether the records that look right could have the same slip.
  could_hide_inside: Bool,
}

// All that has to be kept of the records that are inside as written.
pub type Inside {
  pub readonly count: Size,
  pub readonly common: Combinations,  // Every one of them is inside under these too.
  pub readonly records: ProofOnly<List<Landings>>,
}
  claim @count == @records.size
  claim every landings in @records { is_inside(landings) }
  claim every n: Slips {
    includes(@common, n) == @records.all(landings => includes(landings, n))
  }

pub fn Inside.new() -> Inside {
  claim result.records == []

  Inside { count: 0, common: 0xffff_ffff, records: proof_only([]) }
}

pub fn Inside.of(landings: Landings) -> Inside {
  proved require is_inside(landings)
  claim result.records == [landings]

  Inside { count: 1, common: landings, records: proof_only([landings]) }
}

// The first `end` lanes' landings, for those that the mask has.
pub spec fn selected(landings: [Landings], mask: u16, end: Int) -> [Landings] {
  if not 0 < end <= landings.size { return [] }
  earlier = selected(landings, mask, end - 1)
  if has_bit(mask, end - 1) { earlier + [landings[end - 1]] } else { earlier }
}

// Sums up the lanes of a block that the mask has.
pub inline fn Inside.of_lanes(landings: [Landings], mask: u16) -> Inside {
  require landings.size == width
  proved require every k in 0..width {
    if has_bit(mask, k) { is_inside(landings[k]) }
  }

  claim result.records == selected(landings, mask, width)

  var common = u32.max_value()
  for k in 0..width {
    spec so_far = selected(landings, mask, k)

    invariant every each in so_far { is_inside(each) }
    invariant every n: Slips { includes(common, n) == so_far.all(each => includes(each, n)) }

    common &= if (u32(mask) >> k) & 1 == 1 { landings[k] } else { u32.max_value() }
  }

  Inside { count: mask.count_ones(), common, records: proof_only(selected(landings, mask, width)) }
}

pub fn Inside.add(edit self, more: Inside) {
  claim @records == old @records + more.records

  @count += more.count
  @common &= more.common
  @records = proof_only(@records + more.records)
}

spec fn fit_count(records: [Landings], combination: Slips) -> Int {
  records.count(landings => includes(landings, combination))
}

// These count a batch's records, which are given by their landings.
pub spec fn inside_count(batch: [Landings]) -> Int { batch.count(each => is_inside(each)) }

pub spec fn explained_by(batch: [Landings], combination: Slips) -> Int {
  batch.count(each => not is_inside(each) and includes(each, combination))
}

// Whether the counts are the batch's, and the slip explains most of the records that are outside.
pub spec fn is_shared(shared: SharedSlip, batch: [Landings]) -> Bool {
  shared.explained == explained_by(batch, shared.slips)
    and shared.inside == inside_count(batch)
    and shared.outside == batch.size - inside_count(batch)
    and shared.explained >= 2
    and 2 * shared.explained > shared.outside
}

// Whether the combination explains most of the records that are outside, and two more than any part
// of it does.
pub spec fn deserves_mention(batch: [Landings], combination: Slips) -> Bool {
  explained = explained_by(batch, combination)
  2 * explained > batch.size - inside_count(batch)
    and combination != as_written
    and every part: Slips {
      if part != combination and (part & combination) == part {
        explained >= explained_by(batch, part) + 2
      }
    }
}

proof fn counts_are_the_batchs(outside: [Outside], inside: Inside) {
  claim inside_count(inside.records + outside) == inside.count
  claim every n: Slips {
    explained_by(inside.records + outside, n) == fit_count(outside, n)
  }
}

// Each combination is counted in a lane of its own.
simd fn count_explained(outside: [Outside]) -> [Int; combinations] {
  claim every n: Slips { result[n] == fit_count(outside, n) }

  simd512.enable()
  var counts = [0; combinations]
  for landings in outside {
    for n in 0..combinations { counts[n] += (Int(landings) >> n) & 1 }
  }

  counts
}

// Whether the combination does clearly better than each part of it. Otherwise a batch that lost its
// signs would also be said to have misread minutes, which rarely move a point out of its box.
fn beats_its_parts(combination: Slips, explained: [Int; combinations]) -> Bool {
  claim result == every part: Slips {
    if part != combination and (part & combination) == part {
      explained[combination] >= explained[part] + 2
    }
  }

  for part in 0..combination {
    is_part = (part & combination) == part
    if is_part and explained[combination] < explained[part] + min_records { return false }
  }

  true
}

// Returns the slips that explain most of the records that are outside, the best first.
pub fn shared_slips(outside: [Outside], inside: Inside) -> List<SharedSlip> {
  spec batch = inside.records + outside
  claim every shared in result { is_shared(shared, batch) }
  claim every shared in result {
    shared.could_hide_inside
      == (inside.count > 0 and inside.records.all(each => includes(each, shared.slips)))
  }

  // Each slip that the records share is found, just once, and no other is.
  claim every n: Slips {
    result.count(shared => shared.slips == n) == Int(deserves_mention(batch, n))
  }

  claim every at in 1..result.size { result[at - 1].explained >= result[at].explained }

  proof counts_are_the_batchs(outside, inside)
  var found = List<SharedSlip>()
  if outside.size < min_records { return found }

  explained = count_explained(outside)
  for n in 1..combinations {
    invariant every m: Slips {
      found.count(shared => shared.slips == m) == Int(m < n and deserves_mention(batch, m))
    }

    combination = u8(n)
    if 2 * explained[n] <= outside.size or not beats_its_parts(combination, explained) { continue }
    found.push(SharedSlip {
      slips: combination,
      explained: explained[n],
      outside: outside.size,
      inside: inside.count,
      could_hide_inside: inside.count > 0 and includes(inside.common, combination),
    })
  }

  found.sort_by(shared => -shared.explained)
  found
}

// Asking that a combination beat its parts never hides a single slip that explains most of the
// records, and more than one.
pub proof fn lone_slips_are_mentioned(batch: [Landings], slip: Slip) {
  explained = explained_by(batch, slip.bit)

  require explained >= 2, 2 * explained > batch.size - inside_count(batch)

  claim deserves_mention(batch, slip.bit)
}
