// Decides which records are outside their region, and what to suggest for each.
import ./globe { Bounds, Point }
import ./lanes { Columns, Landings }
import ./slips { Position, Slips, as_written }

pub data Suggestion { slips: Slips, point: Point }

pub data Verdict { landings: Landings, suggestions: List<Suggestion> }

pub fn Verdict.is_inside(self) -> Bool { lanes.includes(@landings, as_written) }

fn suggestions_for(position: Position, landings: Landings) -> List<Suggestion> {
  var found = List<Suggestion>()
  if lanes.includes(landings, as_written) { return found }

  for n in 0..slips.combinations {
    combination = u8(n)
    if lanes.includes(landings, combination) and not position.has_idle_slip(combination) {
      point = position.corrected(combination) else panic("only a possible reading lands")
      found.push(Suggestion { slips: combination, point })
    }
  }

  found
}

// Returns a verdict for each record, in order.
pub fn judge(records: Columns, region: [Bounds]) -> List<Verdict> {
  var verdicts = List<Verdict>()
  for at, landings in records.landings(region) {
    verdicts.push(Verdict { landings, suggestions: suggestions_for(records.get(at), landings) })
  }

  verdicts
}
