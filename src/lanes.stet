// The vector code, which tests many records at once under all 32 combinations of slips.
//
// A box tests latitude and longitude separately, and each has only eight candidates: either cell,
// read either way, with either sign. So 16 range tests settle all 32 combinations. Each test that
// passes contributes a constant mask of the combinations that use its candidate, and the two axes'
// masks are then intersected.
import ./globe { Angle, Bounds, half_turn }
import ./slips { Position, Readings, Slip, Slips }

// Bit n is set if the record lands inside its region under the combination of slips n.
pub type Landings = u32

pub fn includes(landings: Landings, combination: Slips) -> Bool {
  ((landings >> combination) & 1) == 1
}

// Stands for an impossible reading. No box holds it, with either sign.
const nowhere = half_turn + 1
type Lane = i32 where -half_turn <= it <= nowhere

fn to_lane(angle: Angle?) -> Lane { angle else nowhere }

fn from_lane(lane: Lane) -> Angle? {
  if lane == nowhere { none } else { lane }
}

fn position_of(first: Lane, first_misread: Lane, second: Lane, second_misread: Lane) -> Position {
  Position {
    latitude: Readings { written: from_lane(first), misread: from_lane(first_misread) },
    longitude: Readings { written: from_lane(second), misread: from_lane(second_misread) },
  }
}

// Positions that are stored by column, so that one load fills a vector.
pub type Columns {
  latitudes: List<Lane> = [],
  misread_latitudes: List<Lane> = [],
  longitudes: List<Lane> = [],
  misread_longitudes: List<Lane> = [],
}
  where misread_latitudes.size == latitudes.size,
    longitudes.size == latitudes.size,
    misread_longitudes.size == latitudes.size

pub fn Columns.new() -> Columns { Columns {} }

pub fn Columns.size(self) -> Size { @latitudes.size }

pub fn Columns.get(self, at: Size) -> Position {
  require at < @size()

  position_of(@latitudes[at], @misread_latitudes[at], @longitudes[at], @misread_longitudes[at])
}

pub fn Columns.push(edit self, position: Position) {
  claim @size() == old @size() + 1
  claim @get(old @size()) == position
  claim every at in 0..old @size() { @get(at) == (old self).get(at) }

  @latitudes.push(to_lane(position.latitude.written))
  @misread_latitudes.push(to_lane(position.latitude.misread))
  @longitudes.push(to_lane(position.longitude.written))
  @misread_longitudes.push(to_lane(position.longitude.misread))
}

spec fn lands_in(position: Position, combination: Slips, box: Bounds) -> Bool {
  position.corrected(combination) is some(point) and box.holds(point)
}

// The combinations that include each slip.
const swapped: u32 = 0xaaaa_aaaa
const latitude_sign: u32 = 0xcccc_cccc
const longitude_sign: u32 = 0xf0f0_f0f0
const latitude_minutes: u32 = 0xff00_ff00
const longitude_minutes: u32 = 0xffff_0000

spec fn is_within(
  written: Lane,
  misread: Lane,
  low: Angle,
  high: Angle,
  has_wrong_sign: Bool,
  is_misread: Bool,
) -> Bool {
  lane = if is_misread { misread } else { written }
  low <= (if has_wrong_sign { -lane } else { lane }) <= high
}

proof fn masks_match_their_slips(combination: Slips) {
  claim includes(swapped, combination) == slips.has(combination, :swapped)
  claim includes(latitude_sign, combination) == slips.has(combination, :latitude_sign)
  claim includes(longitude_sign, combination) == slips.has(combination, :longitude_sign)
  claim includes(latitude_minutes, combination) == slips.has(combination, :latitude_minutes)
  claim includes(longitude_minutes, combination) == slips.has(combination, :longitude_minutes)
}

// Returns the combinations under which one cell is within one axis's range. `sign` and `minutes`
// are the masks of that axis's slips.
inline fn in_range(
  written: Lane,
  misread: Lane,
  low: Angle,
  high: Angle,
  sign: u32,
  minutes: u32,
) -> u32 {
  claim every n: Slips {
    includes(result, n)
      == is_within(written, misread, low, high, includes(sign, n), includes(minutes, n))
  }

  mask_if_within(written, low, high, ~sign & ~minutes)
    | mask_if_within(written, -high, -low, sign & ~minutes)
    | mask_if_within(misread, low, high, ~sign & minutes)
    | mask_if_within(misread, -high, -low, sign & minutes)
}

inline fn mask_if_within(lane: Lane, low: Angle, high: Angle, mask: u32) -> u32 {
  if (low <= lane) & (lane <= high) { mask } else { 0 }
}

inline fn by_swap(if_in_order: u32, if_swapped: u32) -> u32 {
  claim every n: Slips {
    includes(result, n) == includes(if includes(swapped, n) { if_swapped } else { if_in_order }, n)
  }

  (if_in_order & ~swapped) | (if_swapped & swapped)
}

inline fn lane_landings(
  first: Lane,
  first_misread: Lane,
  second: Lane,
  second_misread: Lane,
  box: Bounds,
) -> Landings {
  claim every n: Slips {
    includes(result, n)
      == lands_in(position_of(first, first_misread, second, second_misread), n, box)
  } by {
    masks_match_their_slips(n)
  }

  Bounds { south, north, west, east } = box
  latitude_fits = by_swap(
    in_range(first, first_misread, south, north, latitude_sign, latitude_minutes),
    in_range(second, second_misread, south, north, latitude_sign, latitude_minutes),
  )
  longitude_fits = by_swap(
    in_range(second, second_misread, west, east, longitude_sign, longitude_minutes),
    in_range(first, first_misread, west, east, longitude_sign, longitude_minutes),
  )
  latitude_fits & longitude_fits
}

simd fn Columns.add_box(self, box: Bounds, edit found: [Landings]) {
  require found.size == @size()
  claim every at in 0..found.size {
    every n: Slips {
      includes(found[at], n) == (includes((old found)[at], n) or lands_in(@get(at), n, box))
    }
  }

  for at in 0..found.size {
    found[at] |= lane_landings(
      @latitudes[at],
      @misread_latitudes[at],
      @longitudes[at],
      @misread_longitudes[at],
      box,
    )
  }
}

pub fn Columns.landings(self, region: [Bounds]) -> List<Landings> {
  // The vector code agrees with the plain version, for every record and combination.
  claim result.size == @size()
  claim every at in 0..@size() {
    every n: Slips { includes(result[at], n) == @get(at).lands(n, region) }
  }

  var found = List.filled(@size(), u32(0))
  for box in region { @add_box(box, edit found) }
  found
}
