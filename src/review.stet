// Puts the sections of a table together by batch, and finds the slips that each batch shares.
import parallel
import unicode
import ./batches { Inside, SharedSlip }
import ./groups { Group }
import ./specimens { Counts, UnknownRegion }
import ./tables { Section }
import ./verdicts { Outside }

// A slip that's shared by a whole batch, or just by its records from one region.
pub data Pattern { region: Size?, shared: SharedSlip }

// The name is the first spelling, which is empty for rows that don't give one.
pub data Batch { name: Text, first_line: Size, patterns: List<Pattern> }

pub data Review {
  counts: Counts,
  unknown_regions: List<UnknownRegion>,
  batches: List<Batch>,  // In the order of their first records.
  has_queries: Bool,
}

// One of a batch's groups. It has some in each section, for each spelling of its name.
data Member { name: Str, first_line: Size, region: Size, inside: Inside, outside: [Outside] }

fn shared_by(members: [Member], edit outside: List<Outside>) -> List<SharedSlip> {
  var inside = Inside.new()
  outside.clear()
  for member in members {
    inside.add(member.inside)
    outside.extend(member.outside)
  }

  batches.shared_slips(outside, inside)
}

// Each region is also looked at alone, since one mistake can be a different slip in each. Dropping
// every minus sign spoils only the longitude in Mexico, and only the latitude in Madagascar.
fn patterns_in(edit members: [Member]) -> List<Pattern> {
  var scratch = List<Outside>(), by_region = List<(Size, Pattern)>()
  whole = shared_by(members, edit scratch)
  members.sort_by(member => member.region)
  for share in members.chunks_by(member => member.region) {
    for shared in shared_by(share, edit scratch) {
      if whole.any(known => known.slips == shared.slips) { continue }
      by_region.push((first_of(share).first_line, Pattern { region: share[0].region, shared }))
    }
  }

  by_region.sort_by(found => found.0)
  whole.map(shared => Pattern { region: none, shared }) + by_region.map(found => found.1)
}

fn first_of(members: [Member]) -> Member {
  members.min_by(member => member.first_line) else panic("a batch has a record")
}

// Where one spelling of a batch's name is.
data Mention { section: Size, batch: Size }

fn review_batch(sections: [Section], mentions: [Mention]) -> Batch {
  var members = List<Member>()
  for mention in mentions {
    section = sections[mention.section]
    found = section.found.batches
    (start, end) = found.groups_of(mention.batch)
    for at in start..end {
      Group { region, inside, first_line, .. } = found.groups[at]
      members.push(Member {
        name: found.name(mention.batch),
        first_line: section.lines_before + first_line,
        region,
        inside,
        outside: found.outside_of(at),
      })
    }
  }

  Member { name, first_line, .. } = first_of(members)
  Batch { name, first_line, patterns: patterns_in(edit members) }
}

fn mentions_by_batch(sections: [Section]) -> List<List<Mention>> {
  var by_spelling = Map<Text, Size>(), by_key = Map<Text, Size>(), mentions = List<List<Mention>>()
  for section in 0..sections.size {
    found = sections[section].found.batches
    for batch in 0..found.size() {
      name = found.name(batch)
      at = by_spelling.get_or_insert_by(
        name,
        () => by_key.get_or_insert(unicode.name_key(name), by_key.size),
      )
      mentions.grow_to(by_key.size, [])
      mentions[at].push(Mention { section, batch })
    }
  }

  mentions
}

fn unknown_regions(sections: [Section]) -> List<UnknownRegion> {
  var regions = Map<Text, UnknownRegion>()
  for section in sections {
    for key, region in section.found.unknown_regions {
      first = UnknownRegion {
        name: region.name,
        first_line: section.lines_before + region.first_line,
      }

      regions.get_or_insert(key, first).count += region.count
    }
  }

  regions.values()
}

pub fn review(sections: [Section]) -> Review {
  var counts = Counts {}
  for section in sections { counts.add(section.found.counts) }
  var reviewed =
    parallel.map(mentions_by_batch(sections), mentions => review_batch(sections, mentions))
  reviewed.sort_by_int(batch => batch.first_line)
  Review {
    counts,
    unknown_regions: unknown_regions(sections),
    batches: reviewed,
    has_queries: sections.any(section => not section.found.queries.pages.is_empty()),
  }
}

// Whether anyone has to do anything about this table.
pub fn Review.needs_attention(self) -> Bool { @has_queries or not @unknown_regions.is_empty() }
