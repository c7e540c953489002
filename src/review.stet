// Puts the sections of a table together by batch, and finds the slips that each batch shares.
import parallel
import ./batches { Inside, SharedSlip, deserves_mention, is_shared }
import ./groups { Group, Share }
import ./lanes { Landings }
import ./long_rows { Extent, LongRows }
import ./names
import ./slips { Slips }
import ./tables { Section }
import ./tallies { Counts, UnknownRegion }
import ./verdicts { Outside }

// A slip that's shared by a whole batch, or just by its records from one region.
pub data Pattern { region: Size?, shared: SharedSlip }

// The name is the first spelling, which is empty for rows that don't give one.
pub data Batch { name: Text, first_line: Size, patterns: List<Pattern> }

pub data Review {
  counts: Counts,
  unknown_regions: List<UnknownRegion>,
  long_rows: LongRows,
  batches: List<Batch>,  // In the order of their first records.
  has_queries: Bool,
}

// One of a batch's groups. It has some in each section, for each spelling of its name.
data Member { name: Str, first_line: Size, region: Size, inside: Inside, outside: [Outside] }

spec fn shares_of(members: [Member]) -> [Share] {
  members.map(each => Share {
    region: each.region,
    inside: each.inside.records,
    outside: each.outside,
  })
}

spec fn records_in(shares: [Share]) -> [Landings] {
  shares.flat_map(share => share.inside) + shares.flat_map(share => share.outside)
}

spec fn records_from(shares: [Share], region: Int) -> [Landings] {
  records_in(shares.filter(share => share.region == region))
}

spec fn is_true_of(pattern: Pattern, shares: [Share]) -> Bool {
  is_shared(
    pattern.shared,
    if pattern.region is some(region) { records_from(shares, region) } else { records_in(shares) },
  )
}

// Whether the combination is said to be shared, by the whole batch or else in this region.
spec fn mentions_slips(patterns: [Pattern], n: Slips, region: Int?) -> Bool {
  any pattern in patterns {
    pattern.shared.slips == n and (pattern.region is none or pattern.region == region)
  }
}

// Whether each pattern has the batch's true counts, and none is missing.
spec fn describes(patterns: [Pattern], shares: [Share]) -> Bool {
  opaque

  (every pattern in patterns { is_true_of(pattern, shares) })
    and (every n: Slips {
      if deserves_mention(records_in(shares), n) { mentions_slips(patterns, n, none) }
    })
    and every share in shares {
      every n: Slips {
        if deserves_mention(records_from(shares, share.region), n) {
          mentions_slips(patterns, n, share.region)
        }
      }
    }
}

fn shared_by(members: [Member], edit outside: List<Outside>) -> List<SharedSlip> {
  spec records = records_in(shares_of(members))
  claim every shared in result { is_shared(shared, records) }
  claim every n: Slips {
    if deserves_mention(records, n) {
      any shared in result { shared.slips == n }
    }
  }

  var inside = Inside.new()
  outside.clear()
  for done, member in members {
    invariant inside.records == shares_of(members)[..done].flat_map(share => share.inside)
    invariant outside == shares_of(members)[..done].flat_map(share => share.outside)

    inside.add(member.inside)
    outside.extend(member.outside)
  }

  batches.shared_slips(outside, inside)
}

// Each region is also looked at alone, since one mistake can be a different slip in each. Dropping
// every minus sign spoils only the longitude in Mexico, and only the latitude in Madagascar.
fn patterns_in(members: [Member]) -> List<Pattern> {
  spec shares = shares_of(members)
  claim describes(result, shares)

  var scratch = List<Outside>(), by_region = List<(Size, Pattern)>()
  whole = shared_by(members, edit scratch)
  parts = members.group_by(member => member.region)
  for region, part in parts {
    invariant every found in by_region { is_true_of(found.1, shares) }
    invariant every member in members {
      every n: Slips {
        if not _rest.has(member.region)
            and deserves_mention(records_from(shares, member.region), n) {
          whole.any(known => known.slips == n)
            or by_region.any(found => found.1.shared.slips == n and found.1.region == member.region)
        }
      }
    }

    prove shares_of(part) == shares.filter(share => share.region == region)
    add_regional(
      edit by_region,
      region,
      first_of(part).first_line,
      shared_by(part, edit scratch),
      whole,
    )
  }

  in_report_order(whole, by_region)
}

// Each pattern of a region comes with the first line of that region's records.
fn in_report_order(whole: [SharedSlip], take by_region: List<(Size, Pattern)>) -> List<Pattern> {
  claim every shared in whole { result.has(Pattern { region: none, shared }) }
  claim every found in by_region { result.has(found.1) }
  claim every pattern in result {
    pattern.region is none and whole.has(pattern.shared)
      or by_region.any(found => found.1 == pattern)
  }

  by_region.sort_by(found => found.0)
  whole.map(shared => Pattern { region: none, shared }) + by_region.map(found => found.1)
}

fn add_regional(
  edit by_region: List<(Size, Pattern)>,
  region: Size,
  first_line: Size,
  slips: [SharedSlip],
  whole: [SharedSlip],
) {
  claim by_region
    == old by_region
      + slips
        .filter(shared => not whole.any(known => known.slips == shared.slips))
        .map(shared => (first_line, Pattern { region, shared }))

  for shared in slips {
    if whole.any(known => known.slips == shared.slips) { continue }
    by_region.push((first_line, Pattern { region, shared }))
  }
}

fn first_of(members: [Member]) -> Member {
  members.min_by(member => member.first_line) else panic("a batch has a record")
}

// Where one spelling of a batch's name is.
data Mention { section: Size, batch: Size }

spec fn shares_in(sections: [Section], mentions: [Mention]) -> [Share] {
  mentions.flat_map(mention => if mention.section < sections.size {
    sections[mention.section].found.batches.shares(mention.batch)
  } else {
    []
  })
}

fn review_batch(sections: [Section], mentions: [Mention]) -> Batch {
  claim describes(result.patterns, shares_in(sections, mentions))

  var members = List<Member>()
  for done, mention in mentions {
    invariant shares_of(members) == shares_in(sections, mentions[..done])

    section = sections[mention.section]
    found = section.found.batches
    (start, end) = found.groups_of(mention.batch)
    for at in start..end {
      invariant shares_of(members)
        == shares_in(sections, mentions[..done]) + found.shares_between(start, at)

      Group { region, inside, first_line, .. } = found.groups[at]
      members.push(Member {
        name: found.name(mention.batch),
        first_line: section.lines_before + first_line,
        region,
        inside,
        outside: found.outside_of(at),
      })
    }
  }

  Member { name, first_line, .. } = first_of(members)
  Batch { name, first_line, patterns: patterns_in(members) }
}

spec fn times_in(lists: [List<Mention>], mention: Mention) -> Int {
  lists.sum(list => list.count_of(mention))
}

fn mentions_by_batch(sections: [Section]) -> List<List<Mention>> {
  // Each of a section's batches goes into just one of the table's.
  claim every each: Mention {
    times_in(result, each) == Int(
      each.section < sections.size and each.batch < sections[each.section].found.batches.count()
    )
  }

  var by_spelling = Map<Text, Size>(), by_key = Map<Text, Size>(), mentions = List<List<Mention>>()
  for section in 0..sections.size {
    found = sections[section].found.batches
    for batch in 0..found.size() {
      invariant every each: Mention {
        times_in(mentions, each) == Int(
          each.section < section and each.batch < sections[each.section].found.batches.count()
            or each.section == section and each.batch < batch
        )
      }

      name = found.name(batch)
      at = by_spelling.get_or_insert_by(
        name,
        () => by_key.get_or_insert(names.key(name), by_key.size),
      )
      if at == mentions.size { mentions.push([]) }
      mentions[at].push(Mention { section, batch })
    }
  }

  mentions
}

fn unknown_regions(sections: [Section]) -> List<UnknownRegion> {
  claim result.sum(region => region.count) == sections.sum(section => section.found.unknown_count())

  var regions = Map<Text, UnknownRegion>()
  for done, section in sections {
    invariant regions.values().sum(each => each.count)
      == sections[..done].sum(each => each.found.unknown_count())

    entries = section.found.unknown_regions.entry_list()
    for at, MapEntry { key, value: region } in entries {
      invariant regions.values().sum(each => each.count)
        == sections[..done].sum(each => each.found.unknown_count())
          + entries[..at].sum(each => each.value.count)

      first = UnknownRegion {
        name: region.name,
        first_line: section.lines_before + region.first_line,
      }

      regions.get_or_insert(key, first).count += region.count
    }
  }

  regions.values()
}

spec fn all_long_rows(sections: [Section]) -> [Extent] {
  sections.flat_map(section => section.found.long_rows.all_after(section.lines_before))
}

fn long_rows_in(sections: [Section]) -> LongRows {
  claim result.all == all_long_rows(sections)

  var rows = LongRows.new()
  for section in sections { rows.append(section.found.long_rows, section.lines_before) }
  rows
}

pub fn review(sections: [Section]) -> Review {
  // The summary's lines add up to the number of rows.
  proved require every section in sections { section.found.adds_up() }
  claim result.counts.left_over() == result.unknown_regions.sum(region => region.count)
  claim result.counts.rows == sections.sum(section => section.found.counts.rows)

  // It has every section's rows of several lines, in order.
  claim result.long_rows.all == all_long_rows(sections)

  // Each batch gets the patterns that its own records have.
  spec lists = mentions_by_batch(sections)
  claim result.batches.size == lists.size
  claim every batch in result.batches {
    any mentions in lists { describes(batch.patterns, shares_in(sections, mentions)) }
  }

  claim every mentions in lists {
    any batch in result.batches { describes(batch.patterns, shares_in(sections, mentions)) }
  }

  var counts = Counts {}
  for section in sections { counts.add(section.found.counts) }

  var reviewed =
    parallel.map(mentions_by_batch(sections), mentions => review_batch(sections, mentions))
  reviewed.sort_by_int(batch => batch.first_line)
  Review {
    counts,
    unknown_regions: unknown_regions(sections),
    long_rows: long_rows_in(sections),
    batches: reviewed,
    has_queries: sections.any(section => not section.found.queries.pages.is_empty()),
  }
}

// Whether anyone has to do anything about this table.
pub fn Review.needs_attention(self) -> Bool {
  claim if @long_rows.all.size > 0 { result }

  @has_queries or not @unknown_regions.is_empty() or @long_rows.count > 0
}
