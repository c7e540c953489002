import ./globe { Latitude }
import ./notation

fn angle(cell: Str) -> Angle {
  notation.parse(cell).readings.written else panic("it's a position")
}

fn at(latitude: Str, longitude: Str) -> Point {
  Point { latitude: angle(latitude), longitude: angle(longitude) }
}

fn box(south: Str, north: Str, west: Str, east: Str) -> Bounds {
  Bounds {
    south: Latitude(angle(south)),
    north: Latitude(angle(north)),
    west: angle(west),
    east: angle(east),
  }
}

test "an angle goes to the nearest, and a half goes away from zero" {
  (cell, places, expected) = each(
    ("12.8", 3, "12.8"),
    ("12.25", 1, "12.3"),
    ("12.35", 1, "12.4"),
    ("12.2499999", 1, "12.2"),
    ("12°49′30\u{2033}", 2, "12.83"),
    ("1.005", 2, "1.01"),
    ("9.9995", 3, "10"),
    ("179.99995", 4, "180"),
    ("0.000004", 5, "0"),
    ("0.0000005", 6, "0.000001"),
    ("0.00000049999", 6, "0"),
    ("3°40′", 6, "3.666667"),
  )
  sign = each("", "-")
  expect rounded(angle(sign + cell), places) == angle(sign + expected)
}

test "what's less than half a unit short of a half counts as one" {
  expect rounded(angle("12.82499999"), 2) == angle("12.83")
}

test "a coordinate gets more places only if its region needs them" {
  region = [box("-20.48", "-19.96", "57.3", "57°49′")]
  expect round_inside(at("-20.44", "57.31"), 1, region) == at("-20.4", "57.3")
  expect round_inside(at("-20.4612", "57.4444"), 1, region) == at("-20.46", "57.4")
  expect round_inside(at("-20.4612", "57.8164"), 2, region) == at("-20.46", "57.816")
  expect round_inside(at("-20.111", "57°49′"), 2, region) == at("-20.11", "57°49′")
}

test "a box may be too small to hold any round number" {
  region = [box("1°20′", "1°20′", "2°40′", "2°40′")]
  point = at("1°20′", "2°40′")
  expect round_inside(point, DecimalPlaces(each(1..=6)), region) == point
}

test "a rounded point may be in any of the region's boxes" {
  (point, own) = (at("1.26", "2.26"), box("1", "1.28", "2", "2.28"))
  (north, east) = (box("1.28", "2", "2", "2.28"), box("1", "1.28", "2.28", "3"))
  expect round_inside(point, 1, [own]) == point
  expect round_inside(point, 1, [own, box("1.3", "2", "2.3", "3")]) == at("1.3", "2.3")
  expect round_inside(point, 1, [own, east]) == at("1.26", "2.3")
  expect round_inside(point, 1, [own, east, north]) == at("1.3", "2.26")
}
