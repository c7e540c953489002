// Decides which records are outside their region, and what to suggest for each.
import ./globe { Bounds, Point }
import ./lanes { Columns, Landings }
import ./slips { Position, Slip, Slips, as_written }

pub data Suggestion { slips: Slips, point: Point }

pub data Verdict { landings: Landings, suggestions: List<Suggestion> }

pub fn Verdict.is_inside(self) -> Bool { lanes.includes(@landings, as_written) }

spec fn is_inside_as_written(position: Position, region: [Bounds]) -> Bool {
  position.latitude.written is some(latitude)
    and position.longitude.written is some(longitude)
    and globe.is_inside(Point { latitude, longitude }, region)
}

// Whether the list has each combination below `end` that fits and has no idle slip, once, with the
// point that it gives, and has nothing else.
spec fn lists_fits(found: [Suggestion], position: Position, region: [Bounds], end: Int) -> Bool {
  (every listed in found {
    listed.slips < end and position.corrected(listed.slips) == listed.point
  })
    and (every i in 1..found.size { found[i - 1].slips < found[i].slips })
    and every n: Slips {
      found.any(listed => listed.slips == n)
        == (n < end and position.lands(n, region) and not position.has_idle_slip(n))
    }
}

spec fn is_right(verdict: Verdict, position: Position, region: [Bounds]) -> Bool {
  (every n: Slips {
    lanes.includes(verdict.landings, n) == position.lands(n, region)
  })
    and if position.lands(as_written, region) {
      verdict.suggestions.size == 0
    } else {
      lists_fits(verdict.suggestions, position, region, slips.combinations)
    }
}

fn verdict_for(position: Position, landings: Landings, region: [Bounds]) -> Verdict {
  proved require every n: Slips { lanes.includes(landings, n) == position.lands(n, region) }
  claim is_right(result, position, region)

  var suggestions = List<Suggestion>()
  if lanes.includes(landings, as_written) { return Verdict { landings, suggestions } }

  for n in 0..slips.combinations {
    invariant lists_fits(suggestions, position, region, n)

    combination = u8(n)
    if lanes.includes(landings, combination) and not position.has_idle_slip(combination) {
      point = position.corrected(combination) else panic("only a possible reading lands")
      suggestions.push(Suggestion { slips: combination, point })
    }
  }

  Verdict { landings, suggestions }
}

// Returns a verdict for each record, in order.
pub fn judge(records: Columns, region: [Bounds]) -> List<Verdict> {
  // The verdicts are exactly the plain version's.
  claim result.size == records.size()
  claim every at, verdict in result { is_right(verdict, records.get(at), region) }

  // A record that's already inside its region never gets a suggestion.
  claim every at, verdict in result {
    verdict.is_inside() == is_inside_as_written(records.get(at), region)
      and if verdict.is_inside() { verdict.suggestions.size == 0 }
  }

  // Every suggestion lands inside the region.
  claim every verdict in result {
    every suggestion in verdict.suggestions { globe.is_inside(suggestion.point, region) }
  }

  var verdicts = List<Verdict>()
  for at, landings in records.landings(region) {
    invariant verdicts.size == at

    verdicts.push(verdict_for(records.get(at), landings, region))
  }

  verdicts
}

// Leaving out idle slips hides nothing: every point that some slips would give inside the region is
// suggested.
pub proof fn no_point_is_hidden(
  found: [Suggestion],
  position: Position,
  region: [Bounds],
  n: Slips,
) {
  require lists_fits(found, position, region, slips.combinations), position.lands(n, region)
  claim found.any(listed => position.corrected(n) == listed.point)
  decreases n

  if Slip.all.first_where(
    slip => slips.has(n, slip)
      and position.corrected(slips.without(n, slip)) == position.corrected(n)
  ) is some(idle) {
    no_point_is_hidden(found, position, region, slips.without(n, idle))
  }
}

// Nor is a slip that fits by itself ever left out as idle.
pub proof fn lone_slips_are_listed(position: Position, region: [Bounds], slip: Slip) {
  require position.lands(slip.bit, region), not position.lands(as_written, region)
  claim not position.has_idle_slip(slip.bit)
}
