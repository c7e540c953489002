// The vector code, which tests many records at once under all 32 combinations of slips.
//
// A box tests latitude and longitude separately, and each has only eight candidates: either cell,
// read either way, with either sign. So 16 range tests settle all 32 combinations. Each test that
// passes contributes a constant mask of the combinations that use its candidate, and the two axes'
// masks are then intersected.
import ./globe { Angle, Bounds, half_turn }
import ./slips { Position, Readings, Slip, Slips }

// Bit n is set if the record lands inside its region under the combination of slips n.
pub type Landings = u32

pub fn includes(landings: Landings, combination: Slips) -> Bool {
  ((landings >> combination) & 1) == 1
}

// Stands for an impossible reading. No box holds it, with either sign.
const nowhere = half_turn + 1
type Lane = i32 where -half_turn <= it <= nowhere

fn to_lane(angle: Angle?) -> Lane { angle else nowhere }

fn from_lane(lane: Lane) -> Angle? {
  if lane == nowhere { none } else { lane }
}

// Positions that are stored by column, so that one load fills a vector.
pub type Columns {
  latitudes: List<Lane> = [],
  misread_latitudes: List<Lane> = [],
  longitudes: List<Lane> = [],
  misread_longitudes: List<Lane> = [],
}
  where misread_latitudes.size == latitudes.size,
    longitudes.size == latitudes.size,
    misread_longitudes.size == latitudes.size

pub fn Columns.new() -> Columns { Columns {} }

pub fn Columns.size(self) -> Size { @latitudes.size }

pub fn Columns.get(self, at: Size) -> Position {
  require at < @size()

  Position {
    latitude: Readings {
      written: from_lane(@latitudes[at]),
      misread: from_lane(@misread_latitudes[at]),
    },
    longitude: Readings {
      written: from_lane(@longitudes[at]),
      misread: from_lane(@misread_longitudes[at]),
    },
  }
}

pub fn Columns.push(edit self, position: Position) {
  claim @size() == old @size() + 1
  claim @get(old @size()) == position
  claim every at in 0..old @size() { @get(at) == (old self).get(at) }

  @latitudes.push(to_lane(position.latitude.written))
  @misread_latitudes.push(to_lane(position.latitude.misread))
  @longitudes.push(to_lane(position.longitude.written))
  @misread_longitudes.push(to_lane(position.longitude.misread))
}

// The combinations that include each slip.
const swapped: u32 = 0xaaaa_aaaa
const latitude_sign: u32 = 0xcccc_cccc
const longitude_sign: u32 = 0xf0f0_f0f0
const latitude_minutes: u32 = 0xff00_ff00
const longitude_minutes: u32 = 0xffff_0000

// Returns the combinations under which one cell is within one axis's range. `sign` and `minutes`
// are the masks of that axis's slips.
inline fn in_range(
  written: Lane,
  misread: Lane,
  low: Angle,
  high: Angle,
  sign: u32,
  minutes: u32,
) -> u32 {
  mask_if_within(written, low, high, ~sign & ~minutes)
    | mask_if_within(written, -high, -low, sign & ~minutes)
    | mask_if_within(misread, low, high, ~sign & minutes)
    | mask_if_within(misread, -high, -low, sign & minutes)
}

inline fn mask_if_within(lane: Lane, low: Angle, high: Angle, mask: u32) -> u32 {
  if (low <= lane) & (lane <= high) { mask } else { 0 }
}

inline fn lane_landings(
  first: Lane,
  first_misread: Lane,
  second: Lane,
  second_misread: Lane,
  box: Bounds,
) -> Landings {
  Bounds { south, north, west, east } = box
  latitude_fits = (in_range(first, first_misread, south, north, latitude_sign, latitude_minutes)
      & ~swapped)
    | (in_range(second, second_misread, south, north, latitude_sign, latitude_minutes) & swapped)
  longitude_fits = (in_range(second, second_misread, west, east, longitude_sign, longitude_minutes)
      & ~swapped)
    | (in_range(first, first_misread, west, east, longitude_sign, longitude_minutes) & swapped)
  latitude_fits & longitude_fits
}

simd fn Columns.add_box(self, box: Bounds, edit found: [Landings]) {
  require found.size == @size()

  for at in 0..found.size {
    found[at] |= lane_landings(
      @latitudes[at],
      @misread_latitudes[at],
      @longitudes[at],
      @misread_longitudes[at],
      box,
    )
  }
}

pub fn Columns.landings(self, region: [Bounds]) -> List<Landings> {
  var found = List.filled(@size(), u32(0))
  for box in region { @add_box(box, edit found) }
  found
}
