// Works out what to ask the author of one table.
import ./regions { Atlas }
import ./specimens { Problem, Record, Table }
import ./verdicts { Suggestion }

pub type Reason =
  | untested(Problem)
  | outside(region: Size, suggestions: List<Suggestion>)
  | wrong_letter  // The numbers are inside the region, so nothing is suggested.

pub data Query { record: Record, reason: Reason }

pub data Review {
  queries: List<Query> = [],  // In the table's order.
  inside_count: Size = 0,
  explained_count: Size = 0,
  unexplained_count: Size = 0,
}

pub fn review(paper: Table, atlas: Atlas) -> Review {
  var found = Review {}
  for (record, problem) in paper.problems {
    found.queries.push(Query { record, reason: :untested(problem) })
  }

  for group in paper.groups {
    for at, verdict in take verdicts.judge(group.positions, atlas.regions[group.region].boxes) {
      record = group.records[at]
      if verdict.is_inside() {
        found.inside_count += 1
        if record.has_wrong_letter { found.queries.push(Query { record, reason: :wrong_letter }) }
      } else {
        if verdict.suggestions.is_empty() {
          found.unexplained_count += 1
        } else {
          found.explained_count += 1
        }

        found.queries.push(Query {
          record,
          reason: :outside(group.region, take verdict.suggestions),
        })
      }
    }
  }

  found.queries.sort_by_int(query => query.record.line)
  found
}

// Whether anyone has to do anything about this table.
pub fn Review.needs_attention(self, paper: Table) -> Bool {
  not @queries.is_empty() or not paper.unknown_regions.is_empty()
}
