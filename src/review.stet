// Puts a table's groups together by batch, and finds the slips that each batch shares.
import unicode
import ./batches { Inside, SharedSlip }
import ./lanes { Landings }
import ./specimens { Counts, Findings, UnknownRegion }

// A slip that's shared by a whole batch, or just by its records from one region.
pub data Pattern { region: Size?, shared: SharedSlip }

// The name is the first spelling, which is empty for rows that don't give one.
pub data Batch { name: Text, first_line: Size, patterns: List<Pattern> }

pub data Review {
  counts: Counts,
  unknown_regions: List<UnknownRegion>,
  batches: List<Batch>,  // In the order of their first records.
  has_queries: Bool,
}

// A batch's records from one region.
data Share { region: Size, inside: Inside = Inside {}, outside: List<Landings> = [] }

// Each region is also looked at alone, since one mistake can be a different slip in each. Dropping
// every minus sign spoils only the longitude in Mexico, and only the latitude in Madagascar.
fn patterns_in(shares: [Share]) -> List<Pattern> {
  var inside = Inside {}, outside = List<Landings>()
  for share in shares {
    inside.add(share.inside)
    outside.extend(share.outside)
  }

  whole = batches.shared_slips(outside, inside)
  var patterns = whole.map(shared => Pattern { region: none, shared })
  if shares.size == 1 { return patterns }

  for share in shares {
    for shared in batches.shared_slips(share.outside, share.inside) {
      if whole.any(known => known.slips == shared.slips) { continue }
      patterns.push(Pattern { region: share.region, shared })
    }
  }

  patterns
}

// `members` are the batch's groups, of which there's one for each spelling of its name.
fn review_batch(found: Findings, members: [Size]) -> Batch {
  var shares = List<Share>(), by_region = Map<Size, Size>()
  for member in members {
    group = found.groups[member]
    at = by_region.get_or_insert(group.region, shares.size)
    if at == shares.size { shares.push(Share { region: group.region }) }
    shares[at].inside.add(group.inside)
    shares[at].outside.extend(group.outside)
  }

  first = found.groups[members[0]]
  Batch {
    name: found.batches[first.batch],
    first_line: first.first_line,
    patterns: patterns_in(shares),
  }
}

pub fn review(found: Findings) -> Review {
  keys = found.batches.map(name => unicode.name_key(name))
  var members = Map<Text, List<Size>>()
  for at, group in found.groups { members.get_or_insert(keys[group.batch], []).push(at) }
  Review {
    counts: found.counts,
    unknown_regions: found.unknown_regions.values(),
    batches: members.map((_, groups) => review_batch(found, groups)),
    has_queries: not found.queries.pages.is_empty(),
  }
}

// Whether anyone has to do anything about this table.
pub fn Review.needs_attention(self) -> Bool { @has_queries or not @unknown_regions.is_empty() }
