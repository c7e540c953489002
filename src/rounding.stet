// Rounds a suggestion to the journal's number of decimal places, and keeps it inside its region.
import ./globe { Angle, Bounds, Point, degree, is_inside }

pub type DecimalPlaces = Int where 1 <= it <= 6

// A unit is more than a ten-millionth of a degree, so this many places give any angle exactly.
const all_places = 7

// How many units the last of these places is worth.
table step_of(places: Int) -> Int {
  1    => degree / 10
  2    => degree / 100
  3    => degree / 1000
  4    => degree / 10_000
  5    => degree / 100_000
  6    => degree / 1_000_000
  else => 1
}

// Whether `near` is the closest angle that has no more places, with a half going away from zero.
spec fn is_rounded(near: Int, angle: Int, places: DecimalPlaces) -> Bool {
  scale = 10.pow(places)
  (size, near_size) = if angle < 0 { (-angle, -near) } else { (angle, near) }
  near_size * scale % degree == 0 and -degree < 2 * (near_size - size) * scale <= degree
}

fn rounded(angle: Angle, places: Int) -> Angle {
  claim if DecimalPlaces.of(places) is some(count) {
    is_rounded(result, angle, count)
  } else {
    result == angle
  }

  step = step_of(places)
  size = (Int(angle).abs() + step / 2) / step * step
  Angle(if angle < 0 { -size } else { size })
}

spec fn is_at_least(near: Angle, angle: Angle, places: Int) -> Bool {
  near == angle or any more in places..all_places { near == rounded(angle, more) }
}

spec fn keeps_sign(near: Angle, angle: Angle) -> Bool { near == 0 or near.sign() == angle.sign() }

// Returns the point rounded to `places`, or if that's outside the region, to as few more as it
// takes.
pub fn round_inside(point: Point, places: DecimalPlaces, region: [Bounds]) -> Point {
  // Rounding never takes a point out of its region.
  claim if is_inside(point, region) { is_inside(result, region) }

  // It's the usual rounding, whenever that's inside.
  spec usual = Point {
    latitude: rounded(point.latitude, places),
    longitude: rounded(point.longitude, places),
  }

  claim if is_inside(usual, region) { result == usual }

  // Otherwise each coordinate is still the point's own, to at least as many places.
  claim is_at_least(result.latitude, point.latitude, places)
    and is_at_least(result.longitude, point.longitude, places)

  // Neither changes its hemisphere.
  claim keeps_sign(result.latitude, point.latitude)
    and keeps_sign(result.longitude, point.longitude)

  for total in 2 * places..2 * all_places {
    for first in max(places, total - all_places)..min(all_places, total - places) + 1 {
      near = Point {
        latitude: rounded(point.latitude, first),
        longitude: rounded(point.longitude, total - first),
      }

      if is_inside(near, region) { return near }
    }
  }

  point
}
