// Puts the sections of a table together by batch, and finds the slips that each batch shares.
import parallel
import unicode
import ./batches { Inside, SharedSlip }
import ./lanes { Landings }
import ./specimens { Counts, UnknownRegion }
import ./tables { Section }

// A slip that's shared by a whole batch, or just by its records from one region.
pub data Pattern { region: Size?, shared: SharedSlip }

// The name is the first spelling, which is empty for rows that don't give one.
pub data Batch { name: Text, first_line: Size, patterns: List<Pattern> }

pub data Review {
  counts: Counts,
  unknown_regions: List<UnknownRegion>,
  batches: List<Batch>,  // In the order of their first records.
  has_queries: Bool,
}

// A batch's records from one region.
data Share { region: Size, inside: Inside = Inside {}, outside: List<Landings> = [] }

// Each region is also looked at alone, since one mistake can be a different slip in each. Dropping
// every minus sign spoils only the longitude in Mexico, and only the latitude in Madagascar.
fn patterns_in(shares: [Share]) -> List<Pattern> {
  var inside = Inside {}, outside = List<Landings>()
  for share in shares {
    inside.add(share.inside)
    outside.extend(share.outside)
  }

  whole = batches.shared_slips(outside, inside)
  var patterns = whole.map(shared => Pattern { region: none, shared })
  if shares.size == 1 { return patterns }

  for share in shares {
    for shared in batches.shared_slips(share.outside, share.inside) {
      if whole.any(known => known.slips == shared.slips) { continue }
      patterns.push(Pattern { region: share.region, shared })
    }
  }

  patterns
}

// Where one of a batch's groups is. It has some in each section, for each spelling of its name.
data Member { first_line: Size, section: Size, group: Size }

fn review_batch(sections: [Section], unsorted: [Member]) -> Batch {
  members = unsorted.sorted_by(member => member.first_line)
  var shares = List<Share>(), by_region = Map<Size, Size>()
  for member in members {
    group = sections[member.section].found.groups[member.group]
    at = by_region.get_or_insert(group.region, shares.size)
    if at == shares.size { shares.push(Share { region: group.region }) }
    shares[at].inside.add(group.inside)
    shares[at].outside.extend(group.outside)
  }

  first = members[0]
  found = sections[first.section].found
  name = found.batches[found.groups[first.group].batch]
  Batch { name, first_line: first.first_line, patterns: patterns_in(shares) }
}

fn members_by_batch(sections: [Section]) -> List<List<Member>> {
  var by_spelling = Map<Text, Size>(), by_key = Map<Text, Size>(), members = List<List<Member>>()
  for at, section in sections {
    batch_of = section.found.batches.map(
      name => by_spelling.get_or_insert_by(
        name,
        () => by_key.get_or_insert(unicode.name_key(name), by_key.size),
      )
    )
    members.grow_to(by_key.size, [])
    for index, group in section.found.groups {
      if group.is_empty() { continue }
      first_line = section.lines_before + group.first_line
      members[batch_of[group.batch]].push(Member { first_line, section: at, group: index })
    }
  }

  members.into_filtered(batch => not batch.is_empty())
}

fn unknown_regions(sections: [Section]) -> List<UnknownRegion> {
  var regions = Map<Text, UnknownRegion>()
  for section in sections {
    for key, region in section.found.unknown_regions {
      first = UnknownRegion {
        name: region.name,
        first_line: section.lines_before + region.first_line,
      }

      regions.get_or_insert(key, first).count += region.count
    }
  }

  regions.values()
}

pub fn review(sections: [Section]) -> Review {
  var counts = Counts {}
  for section in sections { counts.add(section.found.counts) }
  reviewed = parallel.map(members_by_batch(sections), members => review_batch(sections, members))
  Review {
    counts,
    unknown_regions: unknown_regions(sections),
    batches: reviewed.sorted_by(batch => batch.first_line),
    has_queries: sections.any(section => not section.found.queries.pages.is_empty()),
  }
}

// Whether anyone has to do anything about this table.
pub fn Review.needs_attention(self) -> Bool { @has_queries or not @unknown_regions.is_empty() }
