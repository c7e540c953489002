// Writes the report on one table.
import cores
import parallel
import ./long_rows { LongRows }
import ./printer { Printer }
import ./queries { Page }
import ./regions { Atlas }
import ./review { Pattern, Review }
import ./rounding { DecimalPlaces }
import ./slips { combinations }
import ./tables { Section }
import ./wording { printable }

fn add_count(edit out: Text, count: Int, label: Str) {
  if count > 0 { out.add("  {count.with_commas()} {label}\n") }
}

fn add_long_rows(edit out: Text, rows: LongRows) {
  if rows.count == 0 { return }

  out.add("  Rows of several lines, which may hide records: lines ")
  out.add(rows.named.map(row => "{row.first}-{row.last}").join(", "))
  unnamed = rows.count - rows.named.size
  if unnamed > 0 { out.add(" and {unnamed.with_commas()} more") }
  out.add("\n")
}

fn add_summary(edit out: Text, name: Str, reviewed: Review) {
  out.add("{printable(name)}: {reviewed.counts.rows.with_noun("record")}\n")
  add_count(edit out, reviewed.counts.inside, "inside the stated region")
  add_count(edit out, reviewed.counts.explained, "outside, where a slip would explain it")
  add_count(edit out, reviewed.counts.unexplained, "outside, where no slip would")
  add_count(edit out, reviewed.counts.untested, "unreadable or incomplete")
  add_count(edit out, reviewed.counts.unlocated, "without coordinates")
  for region in reviewed.unknown_regions {
    add_count(
      edit out,
      region.count,
      "not checked, as there's no box for \"{printable(region.name)}\" (first on line {region.first_line})",
    )
  }

  add_long_rows(edit out, reviewed.long_rows)
}

const shared_names: List<Text> = List.filled_by(combinations, n => wording.slip_names(u8(n), none))

fn add_pattern(edit out: Text, batch: Str, pattern: Pattern, reviewed: Review, atlas: Atlas) {
  if not batch.is_empty() {
    out.add("\nBatch {printable(batch)}")
  } else {
    out.add(if reviewed.batches.size == 1 { "\nThe table" } else { "\nRows with no batch" })
  }

  if pattern.region is some(region) { out.add(", in {atlas.regions[region].printable_name}") }
  out.add(": ")
  shared = pattern.shared
  out.add(shared_names[shared.slips])
  out.add(".\n  This would explain {shared.explained.with_commas()} of the ")
  out.add("{shared.outside.with_commas()} records outside")
  if shared.inside > 0 {
    out.add(", with {shared.inside.with_commas()} more inside as written")
  }

  out.add(".\n")
  if shared.could_hide_inside {
    out.add("  It wouldn't show in those inside, so please check how they were all typed.\n")
  }
}

// Returns all that comes before the queries.
pub fn opening(name: Str, reviewed: Review, atlas: Atlas) -> Text {
  var out = ""
  add_summary(edit out, name, reviewed)
  if reviewed.batches.any(batch => not batch.patterns.is_empty()) {
    out.add("\nSlips shared by a batch\n")
  }

  texts = parallel.map(reviewed.batches, batch => {
    var text = ""
    for pattern in batch.patterns { add_pattern(edit text, batch.name, pattern, reviewed, atlas) }
    text
  })

  for text in texts { out.add(text) }

  if reviewed.has_queries { out.add("\nQueries for the author\n") }
  out
}

// Pages of queries are put into words on all cores, while earlier ones are being written.
pub fn write(
  name: Str,
  reviewed: Review,
  take sections: List<Section>,
  atlas: Atlas,
  decimals: DecimalPlaces?,
  edit out: Printer,
) {
  out.add(opening(name, reviewed, atlas))

  // The rest of each section is freed here, which makes room for the pages' text.
  var pages = List<(Size, Page)>()
  for section in take sections {
    for page in take (take section.found.queries).into_pages() {
      pages.push((section.lines_before, page))
    }
  }

  out = cores.fold(
    pages,
    :in_order,
    replace(edit out, Printer.new()),
    ((lines_before, page)) => wording.page_text(page, lines_before, atlas, decimals),
    (edit writer, take text) => writer.add(text),
  )
}
