fn shared_in(batch: [Landings]) -> List<SharedSlip> {
  var outside = List<Outside>(), inside = Inside.new()
  for landings in batch {
    if includes(landings, 0) { inside.add(Inside.of(landings)) } else { outside.push(landings) }
  }

  shared_slips(outside, inside)
}

// Each record is given as the combinations that it lands under, where 0 means as written.
fn shared_by(records: [List<Int>]) -> List<SharedSlip> {
  shared_in(records.map(record => u32(record.sum(n => 1 << n))))
}

fn names(records: [List<Int>]) -> List<Slips> { shared_by(records).map(shared => shared.slips) }

test "a slip is shared if it explains most of the records that are outside" {
  expect shared_by([[2], [2], [], [0]])
    == [SharedSlip { slips: 2, explained: 2, outside: 3, inside: 1, could_hide_inside: false }]
  expect names([[2], [2], [4], []]) == []
}

test "no record, or one, is no pattern" {
  expect names([]) == []
  expect names([[2]]) == []
  expect names([[2], [0, 2], [0, 2]]) == []
}

test "rival explanations are all given, the best first" {
  expect names([[1, 6], [1, 6], [6]]) == [6, 1]
  expect names([[1, 6], [1, 6]]) == [1, 6]
}

test "a further slip is only added if two more records need it" {
  expect names([[2, 10], [2, 10], [2, 10], [10]]) == [2]
  expect names([[2, 10], [2, 10], [2, 10], [10], [10]]) == [10, 2]
}

test "a slip may hide among the records that are inside" {
  expect shared_by([[24], [24], [0, 24], [0, 24]])[0].could_hide_inside
  expect not shared_by([[24], [24], [0, 24], [0]])[0].could_hide_inside
  expect not shared_by([[24], [24]])[0].could_hide_inside
}

type Single = Int where 0 <= it < 5

test "a single slip that explains every record is always found" (noise: List<u32>, slip: Single) {
  combination = u8(1) << slip
  batch = (noise + [0, 0]).map(landings => (landings & ~1) | (u32(1) << combination))
  expect shared_in(batch)
    .any(shared => shared.slips == combination and shared.explained == batch.size)
}
