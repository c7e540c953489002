// Decides whether a record is outside its region, and what to suggest for it.
import ./globe { Bounds, Point }
import ./lanes { Combinations, Landings, includes }
import ./slips { Position, Slip, Slips, as_written }

pub data Verdict { landings: Landings, suggested: Combinations }

pub fn is_inside(landings: Landings) -> Bool { includes(landings, as_written) }

// The landings of a record that's outside its region as written.
pub type Outside = Landings where not is_inside(it)

// Whether these are exactly the combinations that the plain version finds.
pub spec fn are_landings(landings: Landings, position: Position, region: [Bounds]) -> Bool {
  opaque

  every n: Slips { includes(landings, n) == position.lands(n, region) }
}

spec fn is_inside_as_written(position: Position, region: [Bounds]) -> Bool {
  position.latitude.written is some(latitude)
    and position.longitude.written is some(longitude)
    and globe.is_inside(Point { latitude, longitude }, region)
}

// Whether the set has just the combinations that fit and have no idle slip.
spec fn lists_fits(suggested: Combinations, position: Position, region: [Bounds]) -> Bool {
  every n: Slips {
    includes(suggested, n) == (position.lands(n, region) and not position.has_idle_slip(n))
  }
}

pub inline fn judge(position: Position, region: [Bounds]) -> Verdict {
  // The verdict is exactly the plain version's.
  claim every n: Slips { includes(result.landings, n) == position.lands(n, region) }
  claim position.lands(as_written, region) or lists_fits(result.suggested, position, region)

  // A record that's already inside its region never gets a suggestion.
  claim is_inside(result.landings) == is_inside_as_written(position, region)
  claim if is_inside_as_written(position, region) { result.suggested == 0 }

  // Every suggestion lands inside the region.
  claim every n: Slips {
    if includes(result.suggested, n) {
      position.corrected(n) is some(point) and globe.is_inside(point, region)
    }
  }

  // A record that the summary counts as explained always gets a suggestion.
  claim is_inside(result.landings) or (result.suggested == 0) == (result.landings == 0)

  landings = lanes.landings_of(position, region)
  suggested = if is_inside(landings) { 0 } else { landings & ~lanes.idle_combinations(position) }
  proof if landings != 0 and not is_inside(landings) {
    no_point_is_hidden(suggested, position, region, u8(landings.trailing_zeros()))
  }

  Verdict { landings, suggested }
}

// Leaving out idle slips hides nothing: every point that some slips would give inside the region is
// suggested.
pub proof fn no_point_is_hidden(
  suggested: Combinations,
  position: Position,
  region: [Bounds],
  n: Slips,
) {
  require lists_fits(suggested, position, region), position.lands(n, region)
  claim not every listed: Slips {
    not includes(suggested, listed) or position.corrected(listed) != position.corrected(n)
  }

  decreases n

  if Slip.all.first_where(
    slip => slips.has(n, slip)
      and position.corrected(slips.without(n, slip)) == position.corrected(n)
  ) is some(idle) {
    no_point_is_hidden(suggested, position, region, slips.without(n, idle))
  }
}

// Nor is a slip that fits by itself ever left out as idle.
pub proof fn lone_slips_are_listed(position: Position, region: [Bounds], slip: Slip) {
  require position.lands(slip.bit, region), not position.lands(as_written, region)
  claim not position.has_idle_slip(slip.bit)
}
