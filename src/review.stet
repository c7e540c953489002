// Works out what to ask the author of one table.
import ./batches { SharedSlip }
import ./lanes { Landings }
import ./regions { Atlas }
import ./specimens { Problem, Record, Table }
import ./verdicts { Suggestion, Verdict }

pub type Reason =
  | untested(Problem)
  | outside(region: Size, suggestions: List<Suggestion>)
  | wrong_letter  // The numbers are inside the region, so nothing is suggested.

pub data Query { record: Record, reason: Reason }

// A slip that's shared by a whole batch, or just by its records from one region.
pub data Pattern { batch: Size, region: Size?, shared: SharedSlip }

pub data Review {
  queries: List<Query> = [],  // In the table's order.
  patterns: List<Pattern> = [],
  inside_count: Size = 0,
  explained_count: Size = 0,
  unexplained_count: Size = 0,
}

fn Review.add_verdict(edit self, record: Record, region: Size, take verdict: Verdict) {
  if verdict.is_inside() {
    @inside_count += 1
    if record.has_wrong_letter { @queries.push(Query { record, reason: :wrong_letter }) }
    return
  }

  if verdict.suggestions.is_empty() { @unexplained_count += 1 } else { @explained_count += 1 }
  @queries.push(Query { record, reason: :outside(region, take verdict.suggestions) })
}

// The landings of a batch's records from one region.
data Share { region: Size, landings: List<Landings> }

// Each region is also looked at alone, since one mistake can be a different slip in each. Dropping
// every minus sign spoils only the longitude in Mexico, and only the latitude in Madagascar.
fn Review.add_patterns(edit self, batch: Size, shares: [Share]) {
  whole = batches.shared_slips(shares.flat_map(share => share.landings))
  for shared in whole { @patterns.push(Pattern { batch, region: none, shared }) }
  if shares.size == 1 { return }

  for share in shares {
    for shared in batches.shared_slips(share.landings) {
      if whole.any(known => known.slips == shared.slips) { continue }
      @patterns.push(Pattern { batch, region: share.region, shared })
    }
  }
}

pub fn review(paper: Table, atlas: Atlas) -> Review {
  var found = Review {}, shares_by_batch = List.filled(paper.batches.size, List<Share>())
  for (record, problem) in paper.problems {
    found.queries.push(Query { record, reason: :untested(problem) })
  }

  for group in paper.groups {
    judged = verdicts.judge(group.positions, atlas.regions[group.region].boxes)
    landings = judged.map(verdict => verdict.landings)
    shares_by_batch[group.batch].push(Share { region: group.region, landings })
    for at, verdict in take judged { found.add_verdict(group.records[at], group.region, verdict) }
  }

  for batch, shares in shares_by_batch { found.add_patterns(batch, shares) }
  found.queries.sort_by_int(query => query.record.line)
  found
}

// Whether anyone has to do anything about this table.
pub fn Review.needs_attention(self, paper: Table) -> Bool {
  not @queries.is_empty() or not paper.unknown_regions.is_empty()
}
