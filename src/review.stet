// Works out what to ask the author of one table.
import ./batches { Inside, SharedSlip }
import ./lanes { Combinations, Landings }
import ./regions { Atlas }
import ./specimens { Problem, Record, Table }
import ./verdicts { Verdict }

pub type Reason =
  | untested(Problem)
  | outside(region: Size, suggested: Combinations)
  | wrong_letter  // The numbers are inside the region, so nothing is suggested.

pub data Query { record: Record, reason: Reason }

// A slip that's shared by a whole batch, or just by its records from one region.
pub data Pattern { batch: Size, region: Size?, shared: SharedSlip }

pub data Review {
  queries: List<Query> = [],  // In the table's order.
  patterns: List<Pattern> = [],
  inside_count: Size = 0,
  explained_count: Size = 0,
  unexplained_count: Size = 0,
}

fn Review.add_verdict(edit self, record: Record, region: Size, verdict: Verdict) {
  if verdicts.is_inside(verdict.landings) {
    @inside_count += 1
    if record.has_wrong_letter { @queries.push(Query { record, reason: :wrong_letter }) }
    return
  }

  if verdict.suggested == 0 { @unexplained_count += 1 } else { @explained_count += 1 }
  @queries.push(Query { record, reason: :outside(region, verdict.suggested) })
}

// The landings of a batch's records from one region.
data Share { region: Size, outside: List<Landings> = [], inside: Inside = Inside {} }

// Each region is also looked at alone, since one mistake can be a different slip in each. Dropping
// every minus sign spoils only the longitude in Mexico, and only the latitude in Madagascar.
fn Review.add_patterns(edit self, batch: Size, shares: [Share]) {
  var inside = Inside {}
  for share in shares { inside.add(share.inside) }
  whole = batches.shared_slips(shares.flat_map(share => share.outside), inside)
  for shared in whole { @patterns.push(Pattern { batch, region: none, shared }) }
  if shares.size == 1 { return }

  for share in shares {
    for shared in batches.shared_slips(share.outside, share.inside) {
      if whole.any(known => known.slips == shared.slips) { continue }
      @patterns.push(Pattern { batch, region: share.region, shared })
    }
  }
}

pub fn review(paper: Table, atlas: Atlas) -> Review {
  var found = Review {}, shares_by_batch = List.filled(paper.batches.size, List<Share>())
  for (record, problem) in paper.problems {
    found.queries.push(Query { record, reason: :untested(problem) })
  }

  for group in paper.groups {
    var share = Share { region: group.region }
    for at, position in group.positions {
      verdict = verdicts.judge(position, atlas.regions[group.region].boxes)
      found.add_verdict(group.records[at], group.region, verdict)
      if verdicts.is_inside(verdict.landings) {
        share.inside.add(Inside { count: 1, common: verdict.landings })
      } else {
        share.outside.push(verdict.landings)
      }
    }

    shares_by_batch[group.batch].push(share)
  }

  for batch, shares in shares_by_batch { found.add_patterns(batch, shares) }
  found.queries.sort_by_int(query => query.record.line)
  found
}

// Whether anyone has to do anything about this table.
pub fn Review.needs_attention(self, paper: Table) -> Bool {
  not @queries.is_empty() or not paper.unknown_regions.is_empty()
}
