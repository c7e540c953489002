fn degrees(n: Int) -> Angle { i32(n * degree) }

fn covers(west: Int, east: Int, longitude: Int) -> Bool {
  region = boxes_between(degrees(-20), degrees(-10), degrees(west), degrees(east))
  is_inside(Point { latitude: degrees(-15), longitude: degrees(longitude) }, region)
}

test "a box includes its edges, and nothing beyond them" {
  box = Bounds { south: -5, north: 7, west: 20, east: 30 }
  expect box.holds(Point { latitude: each(-5, 7), longitude: each(20, 30) })
  expect not box.holds(Point { latitude: each(-6, 8), longitude: 25 })
  expect not box.holds(Point { latitude: 0, longitude: each(19, 31) })
}

test "an area can cross the 180th meridian" {
  expect covers(176, -178, each(176, 179, 180, -180, -178))
  expect not covers(176, -178, each(175, 0, -177))
}

test "180 east is 180 west" {
  expect covers(170, 180, -180)
  expect covers(-180, -170, 180)
  expect not covers(170, 180, -179)
}
