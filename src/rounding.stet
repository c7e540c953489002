// Rounds a suggestion to the journal's number of decimal places, and keeps it inside its region.
import ./globe { Angle, Bounds, Point, degree, is_inside }

pub type Places = Int where 1 <= it <= 6

// A unit is more than a ten-millionth of a degree, so this many places give any angle exactly.
const all_places = 7

// How many units the last of these places is worth.
table step_of(places: Int) -> Int {
  1    => degree / 10
  2    => degree / 100
  3    => degree / 1000
  4    => degree / 10_000
  5    => degree / 100_000
  6    => degree / 1_000_000
  else => 1
}

// A half goes away from zero.
fn rounded(angle: Angle, places: Int) -> Angle {
  step = step_of(places)
  size = (Int(angle).abs() + step / 2) / step * step
  Angle(if angle < 0 { -size } else { size })
}

// Returns the point rounded to `places`, or if that's outside the region, to as few more as it
// takes.
pub fn round_inside(point: Point, places: Places, region: [Bounds]) -> Point {
  for total in 2 * places..2 * all_places {
    for first in max(places, total - all_places)..min(all_places, total - places) + 1 {
      near = Point {
        latitude: rounded(point.latitude, first),
        longitude: rounded(point.longitude, total - first),
      }

      if is_inside(near, region) { return near }
    }
  }

  point
}
