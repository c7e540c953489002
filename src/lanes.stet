// The vector code, which tests many records at once under all 32 combinations of slips.
//
// A box tests latitude and longitude separately, and each has only eight candidates: either cell,
// read either way, with either sign. So 16 range tests settle all 32 combinations. Each test that
// passes contributes a constant mask of the combinations that use its candidate, and the two axes'
// masks are then intersected.
import cpu/simd512
import ./globe { Angle, Bounds, half_turn }
import ./slips { Position, Readings, Slip, Slips, has }

// A set of combinations of slips, in which bit n stands for the combination n.
pub type Combinations = u32

// The combinations under which a record lands inside its region.
pub type Landings = Combinations

pub fn includes(set: Combinations, combination: Slips) -> Bool { ((set >> combination) & 1) == 1 }

// Stands for an impossible reading. No box holds it, with either sign.
pub const nowhere = half_turn + 1
pub type Lane = i32 where -half_turn <= it <= nowhere

pub fn to_lane(angle: Angle?) -> Lane { angle else nowhere }

pub fn from_lane(lane: Lane) -> Angle? {
  if lane == nowhere { none } else { lane }
}

pub fn position_of(
  first: Lane,
  first_misread: Lane,
  second: Lane,
  second_misread: Lane,
) -> Position {
  Position {
    latitude: Readings { written: from_lane(first), misread: from_lane(first_misread) },
    longitude: Readings { written: from_lane(second), misread: from_lane(second_misread) },
  }
}

// The number of records that are tested together, which fill one vector of AVX-512 or two of AVX2.
pub const width = 16

// Positions that are stored by column, so that one load fills a vector.
pub data Columns {
  latitudes: [Lane; width],
  misread_latitudes: [Lane; width],
  longitudes: [Lane; width],
  misread_longitudes: [Lane; width],
}

pub fn Columns.get(self, at: Size) -> Position {
  require at < width

  position_of(@latitudes[at], @misread_latitudes[at], @longitudes[at], @misread_longitudes[at])
}

spec fn lands_in(position: Position, combination: Slips, box: Bounds) -> Bool {
  position.corrected(combination) is some(point) and box.holds(point)
}

// The combinations that include each slip.
const swapped: u32 = 0xaaaa_aaaa
const latitude_sign: u32 = 0xcccc_cccc
const longitude_sign: u32 = 0xf0f0_f0f0
const latitude_minutes: u32 = 0xff00_ff00
const longitude_minutes: u32 = 0xffff_0000

spec fn is_within(
  written: Lane,
  misread: Lane,
  low: Angle,
  high: Angle,
  has_wrong_sign: Bool,
  is_misread: Bool,
) -> Bool {
  lane = if is_misread { misread } else { written }
  low <= (if has_wrong_sign { -lane } else { lane }) <= high
}

proof fn masks_match_their_slips(combination: Slips) {
  claim includes(swapped, combination) == has(combination, :swapped)
  claim includes(latitude_sign, combination) == has(combination, :latitude_sign)
  claim includes(longitude_sign, combination) == has(combination, :longitude_sign)
  claim includes(latitude_minutes, combination) == has(combination, :latitude_minutes)
  claim includes(longitude_minutes, combination) == has(combination, :longitude_minutes)
}

// Returns the combinations under which one cell is within one axis's range. `sign` and `minutes`
// are the masks of that axis's slips.
inline fn in_range(
  written: Lane,
  misread: Lane,
  low: Angle,
  high: Angle,
  sign: u32,
  minutes: u32,
) -> u32 {
  claim every n: Slips {
    includes(result, n)
      == is_within(written, misread, low, high, includes(sign, n), includes(minutes, n))
  }

  mask_if_within(written, low, high, ~sign & ~minutes)
    | mask_if_within(written, -high, -low, sign & ~minutes)
    | mask_if_within(misread, low, high, ~sign & minutes)
    | mask_if_within(misread, -high, -low, sign & minutes)
}

inline fn mask_if_within(lane: Lane, low: Angle, high: Angle, mask: u32) -> u32 {
  if (low <= lane) & (lane <= high) { mask } else { 0 }
}

inline fn by_swap(if_in_order: u32, if_swapped: u32) -> u32 {
  claim every n: Slips {
    includes(result, n) == includes(if includes(swapped, n) { if_swapped } else { if_in_order }, n)
  }

  (if_in_order & ~swapped) | (if_swapped & swapped)
}

inline fn lane_landings(
  first: Lane,
  first_misread: Lane,
  second: Lane,
  second_misread: Lane,
  box: Bounds,
) -> Landings {
  claim every n: Slips {
    includes(result, n)
      == lands_in(position_of(first, first_misread, second, second_misread), n, box)
  } by {
    masks_match_their_slips(n)
  }

  Bounds { south, north, west, east } = box
  latitude_fits = by_swap(
    in_range(first, first_misread, south, north, latitude_sign, latitude_minutes),
    in_range(second, second_misread, south, north, latitude_sign, latitude_minutes),
  )
  longitude_fits = by_swap(
    in_range(second, second_misread, west, east, longitude_sign, longitude_minutes),
    in_range(first, first_misread, west, east, longitude_sign, longitude_minutes),
  )
  latitude_fits & longitude_fits
}

inline fn Columns.add_box(self, box: Bounds, edit found: [Landings; width]) {
  claim every at in 0..width {
    every n: Slips {
      includes(found[at], n) == (includes((old found)[at], n) or lands_in(@get(at), n, box))
    }
  }

  for at in 0..width {
    found[at] |= lane_landings(
      @latitudes[at],
      @misread_latitudes[at],
      @longitudes[at],
      @misread_longitudes[at],
      box,
    )
  }
}

pub inline fn Columns.landings(self, region: [Bounds]) -> [Landings; width] {
  // The vector code agrees with the plain version, for every record and combination.
  claim every at in 0..width {
    every n: Slips { includes(result[at], n) == @get(at).lands(n, region) }
  }

  var found = [u32(0); width]
  for done, box in region {
    invariant every at in 0..width {
      every n: Slips { includes(found[at], n) == @get(at).lands(n, region[..done]) }
    }

    @add_box(box, edit found)
  }

  found
}

// Tests a record that has no others to share a vector with.
pub simd fn landings_of(position: Position, region: [Bounds]) -> Landings {
  claim every n: Slips { includes(result, n) == position.lands(n, region) }

  simd512.enable()
  columns = Columns {
    latitudes: [to_lane(position.latitude.written); width],
    misread_latitudes: [to_lane(position.latitude.misread); width],
    longitudes: [to_lane(position.longitude.written); width],
    misread_longitudes: [to_lane(position.longitude.misread); width],
  }

  columns.landings(region)[0]
}

inline fn mask_if(condition: Bool, mask: Combinations) -> Combinations {
  if condition { mask } else { 0 }
}

spec fn is_idle_on_axis(cell: Readings, has_wrong_sign: Bool, is_misread: Bool) -> Bool {
  has_wrong_sign and (if is_misread { cell.misread } else { cell.written }) == 0
    or is_misread and cell.written == cell.misread
}

// Returns the combinations under which one of an axis's slips makes no difference to this cell.
inline fn idle_on_axis(cell: Readings, sign: u32, minutes: u32) -> Combinations {
  claim every n: Slips {
    includes(result, n) == is_idle_on_axis(cell, includes(sign, n), includes(minutes, n))
  }

  (written, misread) = (to_lane(cell.written), to_lane(cell.misread))
  mask_if(written == 0, sign & ~minutes)
    | mask_if(misread == 0, sign & minutes)
    | mask_if(written == misread, minutes)
}

spec fn agree(position: Position, is_misread: Bool) -> Bool {
  Position { latitude: first, longitude: second } = position
  if is_misread { first.misread == second.misread } else { first.written == second.written }
}

// A swap is idle if the two cells agree in each reading that's used.
spec fn has_idle_swap(position: Position, n: Slips) -> Bool {
  has(n, :swapped)
    and agree(position, has(n, :latitude_minutes))
    and agree(position, has(n, :longitude_minutes))
}

inline fn idle_swaps(position: Position) -> Combinations {
  claim every n: Slips { includes(result, n) == has_idle_swap(position, n) }

  Position { latitude: first, longitude: second } = position
  swapped
    & ~mask_if(first.written != second.written, ~latitude_minutes | ~longitude_minutes)
    & ~mask_if(first.misread != second.misread, latitude_minutes | longitude_minutes)
}

spec fn has_idle_part(position: Position, n: Slips) -> Bool {
  Position { latitude: first, longitude: second } = position
  (y, x) = if has(n, :swapped) { (second, first) } else { (first, second) }
  is_idle_on_axis(y, has(n, :latitude_sign), has(n, :latitude_minutes))
    or is_idle_on_axis(x, has(n, :longitude_sign), has(n, :longitude_minutes))
    or has_idle_swap(position, n)
}

// Each axis, and the swap, can be looked at by itself.
proof fn idle_slips_are_independent(position: Position, n: Slips) {
  require position.corrected(n) is not none
  claim position.has_idle_slip(n) == has_idle_part(position, n)
}

// Returns the combinations that have an idle slip, among those that give a point.
pub fn idle_combinations(position: Position) -> Combinations {
  claim every n: Slips {
    if position.corrected(n) is not none { includes(result, n) == position.has_idle_slip(n) }
  } by {
    masks_match_their_slips(n)
    if position.corrected(n) is not none { idle_slips_are_independent(position, n) }
  }

  Position { latitude: first, longitude: second } = position
  in_latitude = by_swap(
    idle_on_axis(first, latitude_sign, latitude_minutes),
    idle_on_axis(second, latitude_sign, latitude_minutes),
  )
  in_longitude = by_swap(
    idle_on_axis(second, longitude_sign, longitude_minutes),
    idle_on_axis(first, longitude_sign, longitude_minutes),
  )
  in_latitude | in_longitude | idle_swaps(position)
}
