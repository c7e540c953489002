const sample = Position {
  latitude: Readings { written: 10, misread: 11 },
  longitude: Readings { written: -20, misread: -22 },
}

fn at(latitude: Angle, longitude: Angle) -> Point { Point { latitude, longitude } }

fn set_of(slips: [Slip]) -> Slips { u8(slips.sum(slip => Int(slip.bit))) }

test "each slip alone" {
  expect sample.corrected(as_written) == at(10, -20)
  expect sample.corrected(set_of([:swapped])) == at(-20, 10)
  expect sample.corrected(set_of([:latitude_sign])) == at(-10, -20)
  expect sample.corrected(set_of([:longitude_sign])) == at(10, 20)
  expect sample.corrected(set_of([:latitude_minutes])) == at(11, -20)
  expect sample.corrected(set_of([:longitude_minutes])) == at(10, -22)
}

test "the swap is undone before the other slips" {
  expect sample.corrected(set_of([:swapped, :latitude_sign])) == at(20, 10)
  expect sample.corrected(set_of([:swapped, :longitude_minutes])) == at(-20, 11)
}

test "an impossible reading gives no point" {
  position = Position { ..sample, latitude: Readings { written: none, misread: 11 } }
  expect position.corrected(as_written) is none
  expect position.corrected(set_of([:latitude_minutes])) == at(11, -20)
}

test "a slip that changes nothing is idle" {
  position = Position { ..sample, latitude: Readings { written: 0, misread: 0 } }
  expect position.has_idle_slip(set_of([:longitude_sign, each(:latitude_sign, :latitude_minutes)]))
  expect position.has_idle_slip(set_of([:longitude_sign, :swapped]))  // The zero has moved.
  expect not position.has_idle_slip(set_of([:latitude_sign, :swapped]))
  expect not sample.has_idle_slip(u8(each(0..combinations)))
}
