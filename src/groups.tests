type Few = Int where 0 <= it < 4
data Sample { batch: Few, region: Few, landings: Landings, is_unreadable: Bool }

test "each record is in its own group, and no group is empty" (samples: List<Sample>) {
  var grouper = Grouper.new(), expected = Map<(Text, Int), List<(Int, Landings)>>()
  for line, sample in reverse samples {
    name = "b".repeat(sample.batch)
    batch = grouper.batch(name)
    group = grouper.group(batch, sample.region)
    if sample.is_unreadable { continue }

    expected.get_or_insert((name, sample.region), []).push((line, sample.landings))
    if sample.landings % 2 == 1 {
      grouper.add_inside(
        group,
        Inside.of(sample.landings),
        line,
        proof_only([Tested { line, group, landings: sample.landings }]),
      )
    } else {
      grouper.add_outside(group, sample.landings, line)
    }
  }

  done = grouper.finish()
  for batch in 0..done.size() {
    (start, end) = done.groups_of(batch)
    for at in start..end {
      group = done.groups[at]
      records = expected.swap_remove((done.name(batch), group.region)) else panic("it's empty")
      expect group.first_line == records.map(record => record.0).min()
      expect done.outside_of(at) == records.map(record => record.1).filter(bits => bits % 2 == 0)
      expect group.inside.count == records.count(record => record.1 % 2 == 1)
    }
  }

  expect expected.size == 0
}
