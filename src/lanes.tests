import ./crowds { SmallBox, SmallCells }

// Fills the lanes with these positions, over and over.
fn columns_of(positions: [Position]) -> Columns {
  lanes = [to_lane(none); width]
  var columns = Columns {
    latitudes: lanes,
    misread_latitudes: lanes,
    longitudes: lanes,
    misread_longitudes: lanes,
  }

  for at in 0..width {
    Position { latitude, longitude } = positions[at % positions.size]
    columns.latitudes[at] = to_lane(latitude.written)
    columns.misread_latitudes[at] = to_lane(latitude.misread)
    columns.longitudes[at] = to_lane(longitude.written)
    columns.misread_longitudes[at] = to_lane(longitude.misread)
  }

  columns
}

fn expect_plain_answers(positions: [Position], region: [Bounds]) {
  for chunk in positions.chunks(width) {
    found = columns_of(chunk).landings(region)
    for at, position in chunk {
      expect landings_of(position, region) == found[at]
      for n in 0..slips.combinations {
        expect includes(found[at], u8(n)) == position.lands(u8(n), region)
      }
    }
  }
}

test "crowded records get the plain version's answers" (
  records: List<SmallCells>,
  boxes: List<SmallBox>,
) {
  expect_plain_answers(records.map(cells => crowds.position_of(cells)), crowds.region_of(boxes))
}

test "any records get the plain version's answers" (
  positions: List<Position>,
  region: List<Bounds>,
) {
  expect_plain_answers(positions, region)
}

test "an impossible reading isn't even inside the whole globe" {
  globe_box = Bounds {
    south: -globe.quarter_turn,
    north: globe.quarter_turn,
    west: -half_turn,
    east: half_turn,
  }

  latitude = Readings { written: 0, misread: 0 }
  columns = columns_of([
    Position { latitude, longitude: Readings { written: none, misread: none } },
    Position { latitude, longitude: Readings { written: 1, misread: 1 } },
  ])
  expect columns.landings([globe_box])[..2] == [0, 0xffff_ffff]
}
