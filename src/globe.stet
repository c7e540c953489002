// Whole-number angles, points and bounding boxes.

// This many units make a degree. It holds six decimal places of a degree, four of a minute and two
// of a second exactly, and 180 degrees still fit in a 32-bit vector lane. A unit is about 12 mm.
pub const degree = 9_000_000
pub const minute = degree / 60
pub const second = minute / 60
pub const quarter_turn = 90 * degree
pub const half_turn = 180 * degree

// North and east are positive.
pub type Angle = i32 where -half_turn <= it <= half_turn
pub type Latitude = i32 where -quarter_turn <= it <= quarter_turn

// The latitude is any Angle, since it may really be a longitude. No box holds such a point.
pub data Point { latitude: Angle, longitude: Angle }

// A box includes its edges, and never crosses the 180th meridian.
pub data Bounds { south: Latitude, north: Latitude, west: Angle, east: Angle }

pub fn Bounds.holds(self, point: Point) -> Bool {
  @south <= point.latitude <= @north and @west <= point.longitude <= @east
}

pub fn is_inside(point: Point, region: [Bounds]) -> Bool { region.any(box => box.holds(point)) }

// Whether you pass `longitude` on the way east from `west` to `east`.
spec fn is_on_the_way(longitude: Int, west: Int, east: Int) -> Bool {
  end = if east < west { east + 2 * half_turn } else { east }
  west <= longitude <= end
    or west <= longitude + 2 * half_turn <= end
    or west <= longitude - 2 * half_turn <= end
}

// Whether the way east from `west` to `east` is over 180°, and isn't the whole circle.
pub fn is_long_way(west: Angle, east: Angle) -> Bool {
  // It goes past the meridian that's opposite its start.
  claim result
    == (is_on_the_way(west + half_turn + 1, west, east) and (west, east) != (-half_turn, half_turn))

  width = Int(east) - west + if east < west { 2 * half_turn } else { 0 }
  half_turn < width < 2 * half_turn
}

// Wherever a box is, mixing up its west and east is noticed, and the right order isn't doubted.
pub proof fn a_mix_up_is_noticed(west: Angle, east: Angle) {
  claim if 0 < (Int(east) - west).floor_mod(2 * half_turn) < half_turn {
    is_long_way(east, west) and not is_long_way(west, east)
  }
}

// Returns boxes that cover the area from `west` eastward to `east`. Dealing with the 180th meridian
// here leaves the vector code with nothing but plain ranges.
pub fn boxes_between(south: Latitude, north: Latitude, west: Angle, east: Angle) -> List<Bounds> {
  claim every point: Point {
    is_inside(point, result)
      == (south <= point.latitude <= north and is_on_the_way(point.longitude, west, east))
  }

  claim result.size > 0

  box = Bounds { south, north, west, east }
  if west > east {
    return [Bounds { ..box, east: half_turn }, Bounds { ..box, west: -half_turn }]
  }

  // 180°E and 180°W are the same meridian.
  if east == half_turn {
    return [box, Bounds { ..box, west: -half_turn, east: -half_turn }]
  }

  if west == -half_turn {
    return [box, Bounds { ..box, west: half_turn, east: half_turn }]
  }

  [box]
}
