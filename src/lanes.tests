// With so few values, records often sit on an edge, on zero or on each other.
type Small = i32 where -3 <= it <= 3
data SmallPosition { cells: [Small?; 4] }
data SmallBox { south: Small, north: Small, west: Small, east: Small }

fn SmallPosition.position(self) -> Position {
  [a, b, c, d] = @cells
  Position {
    latitude: Readings { written: a, misread: b },
    longitude: Readings { written: c, misread: d },
  }
}

fn expect_plain_answers(positions: [Position], region: [Bounds]) {
  var columns = Columns.new()
  for position in positions { columns.push(position) }
  found = columns.landings(region)
  expect found.size == positions.size
  for at, position in positions {
    for n in 0..slips.combinations {
      expect includes(found[at], u8(n)) == position.lands(u8(n), region)
    }
  }
}

test "crowded records get the plain version's answers" (
  positions: List<SmallPosition>,
  boxes: List<SmallBox>,
) {
  region =
    boxes.map(box => Bounds { south: box.south, north: box.north, west: box.west, east: box.east })
  expect_plain_answers(positions.map(small => small.position()), region)
}

test "any records get the plain version's answers" (
  positions: List<Position>,
  region: List<Bounds>,
) {
  expect_plain_answers(positions, region)
}

test "an impossible reading isn't even inside the whole globe" {
  globe_box = Bounds {
    south: -globe.quarter_turn,
    north: globe.quarter_turn,
    west: -half_turn,
    east: half_turn,
  }

  var columns = Columns.new()
  columns.push(Position {
    latitude: Readings { written: 0, misread: 0 },
    longitude: Readings { written: none, misread: none },
  })

  columns.push(Position {
    latitude: Readings { written: 0, misread: 0 },
    longitude: Readings { written: 1, misread: 1 },
  })

  expect columns.landings([globe_box]) == [0, 0xffff_ffff]
}
