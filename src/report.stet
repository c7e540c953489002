// Puts a table's review into words.
import printf
import ./globe
import ./notation { Axis, Coordinate, Notation }
import ./queries { Cells, Query }
import ./regions { Atlas, Region }
import ./review { Pattern, Review }
import ./slips { Position, Slip, Slips, has }
import ./tables { Section }
import ./verdicts
import ./lanes

// Cells come from strangers, so they mustn't break a line or control the terminal.
fn printable(cell: [u8]) -> Text {
  printf.replace_control_chars(cell.utf8() else panic("the table was checked"))
}

fn add_count(edit out: Text, count: Int, label: Str) {
  if count > 0 { out.add("  {count.with_commas()} {label}\n") }
}

fn add_summary(edit out: Text, name: Str, paper: Review) {
  out.add("{printable(name)}: {paper.counts.rows.with_noun("record")}\n")
  add_count(edit out, paper.counts.inside, "inside the stated region")
  add_count(edit out, paper.counts.explained, "outside, where a slip would explain it")
  add_count(edit out, paper.counts.unexplained, "outside, where no slip would")
  add_count(edit out, paper.counts.untested, "unreadable or incomplete")
  add_count(edit out, paper.counts.unlocated, "without coordinates")
  for region in paper.unknown_regions {
    add_count(
      edit out,
      region.count,
      "not checked, as there's no box for \"{printable(region.name)}\" (first on line {region.first_line})",
    )
  }
}

fn parse_again(cell: [u8]) -> Coordinate {
  notation.parse(cell) catch _ { panic("a record that was tested has readable cells") }
}

// Adds the slip's name for one or both axes, as in "wrong sign in the latitude".
fn add_slip(edit out: Text, start: Size, slip: Str, axes: (Bool, Bool)) {
  place = match axes {
    (false, false) => return
    (true, false) => "the latitude"
    (false, true) => "the longitude"
    (true, true) => "both"
  }

  if out.size > start { out.add("; ") }
  out.add("{slip} in {place}")
}

// `are_decimal` says whether the cells behind the corrected latitude and longitude are in decimal
// degrees, which decides the way that their minutes were misread. A batch may have both kinds.
fn add_slips(edit out: Text, combination: Slips, are_decimal: (Bool, Bool)?) {
  start = out.size
  signs = (has(combination, :latitude_sign), has(combination, :longitude_sign))
  minutes = (has(combination, :latitude_minutes), has(combination, :longitude_minutes))
  if has(combination, :swapped) { out.add("latitude and longitude swapped") }
  add_slip(edit out, start, "wrong sign", signs)
  if are_decimal is some(decimal) {
    as_decimals = (minutes.0 and decimal.0, minutes.1 and decimal.1)
    as_minutes = (minutes.0 and not decimal.0, minutes.1 and not decimal.1)
    add_slip(edit out, start, "minutes typed as decimals", as_decimals)
    add_slip(edit out, start, "decimals typed as minutes", as_minutes)
  } else {
    add_slip(edit out, start, "minutes and decimals mixed up", minutes)
  }
}

fn add_pattern(edit out: Text, batch: Str, pattern: Pattern, paper: Review, atlas: Atlas) {
  if not batch.is_empty() {
    out.add("\nBatch {printable(batch)}")
  } else {
    out.add(if paper.batches.size == 1 { "\nThe table" } else { "\nRows with no batch" })
  }

  if pattern.region is some(region) { out.add(", in {printable(atlas.regions[region].name)}") }
  out.add(": ")
  shared = pattern.shared
  add_slips(edit out, shared.slips, none)
  out.add(".\n  This would explain {shared.explained.with_commas()} of the ")
  out.add("{shared.outside.with_commas()} records outside")
  if shared.inside > 0 {
    out.add(", with {shared.inside.with_commas()} more inside as written")
  }

  out.add(".\n")
  if shared.could_hide_inside {
    out.add("  It wouldn't show in those inside, so please check how they were all typed.\n")
  }
}

fn notation_for(cell: Coordinate, is_misread: Bool) -> Notation {
  if is_misread { cell.misread_in } else { cell.written_in }
}

fn add_suggestion(edit out: Text, combination: Slips, first: Coordinate, second: Coordinate) {
  point = Position { latitude: first.readings, longitude: second.readings }.corrected(combination)
    else panic("only a possible reading lands")
  (latitude, longitude) = if has(combination, :swapped) { (second, first) } else { (first, second) }
  notation.add_angle(
    edit out,
    point.latitude,
    notation_for(latitude, has(combination, :latitude_minutes)),
    :latitude,
  )
  out.add(", ")
  notation.add_angle(
    edit out,
    point.longitude,
    notation_for(longitude, has(combination, :longitude_minutes)),
    :longitude,
  )
  out.add(" (")
  add_slips(
    edit out,
    combination,
    (latitude.written_in == :degrees, longitude.written_in == :degrees),
  )
  out.add(")?\n")
}

fn is_possible(latitude: Coordinate, longitude: Coordinate) -> Bool {
  latitude.readings.written is some(angle)
    and globe.Latitude.of(angle) is not none
    and longitude.readings.written is not none
}

fn add_outside(edit out: Text, cells: Cells, region: Region) {
  (first, second) = (parse_again(cells.latitude), parse_again(cells.longitude))
  position = Position { latitude: first.readings, longitude: second.readings }
  suggested = verdicts.judge(position, region.boxes).suggested
  out.add("{printable(cells.latitude)}, {printable(cells.longitude)}")
  out.add(
    if is_possible(first, second) { " is outside " } else { " is not a possible position in " }
  )
  out.add("{printable(region.name)}.\n")
  if suggested == 0 {
    out.add("  No common slip explains it. Could you check the coordinates and the region?\n")
  }

  // The simplest explanations come first.
  var opening = "  Should it be "[..]
  for slip_count in 1..=Slip.all.size {
    for n in 0..slips.combinations {
      if n.count_ones() != slip_count or not lanes.includes(suggested, u8(n)) { continue }
      out.add(opening)
      add_suggestion(edit out, u8(n), first, second)
      opening = "  Or "
    }
  }
}

fn flaw_text(axis: Axis, cell: [u8]) -> Text? {
  _ = notation.parse(cell) catch notation.Flaw(flaw) {
    quoted = if flaw is :blank { "" } else { "\"{printable(cell)}\" " }
    return "the {axis.name} {quoted}{flaw.message}"
  }

  none
}

fn add_query(edit out: Text, query: Query, atlas: Atlas) {
  cells = query.cells
  out.add("\nLine {query.line}")
  if not cells.name.is_empty() { out.add(", {printable(cells.name)}") }
  out.add(": ")
  match query.reason {
    :outside(region) => add_outside(edit out, cells, atlas.regions[region])
    :extra_cells => out.add(
      "the row has more cells than there are headings.\n  Is there a stray separator in it?\n"
    )
    :too_few_cells => out.add("the row ends before its coordinates.\n  Is part of it missing?\n")
    :no_region => out.add("no region is given.\n  Where was it collected?\n")
    :bad_cells => {
      flaws = [flaw_text(:latitude, cells.latitude), flaw_text(:longitude, cells.longitude)]
      out.add(flaws.filter_map(flaw => flaw).join(", and "))
      out.add(".\n  Could you give the coordinates again?\n")
    }
    :wrong_letter => {
      out.add(
        "{printable(cells.latitude)}, {printable(cells.longitude)} has a letter in the wrong column.\n"
      )
      out.add("  Could you check that the latitude has N or S, and the longitude E or W?\n")
    }
  }
}

// Passes the report to `emit` in pieces, since it can be many times the size of the table.
pub fn write<E>(
  name: Str,
  paper: Review,
  sections: [Section],
  atlas: Atlas,
  emit: fn([u8]) fails E,
) {
  var out = ""
  add_summary(edit out, name, paper)
  if paper.batches.any(batch => not batch.patterns.is_empty()) {
    out.add("\nSlips shared by a batch\n")
  }

  for batch in paper.batches {
    for pattern in batch.patterns { add_pattern(edit out, batch.name, pattern, paper, atlas) }
  }

  if paper.has_queries { out.add("\nQueries for the author\n") }
  emit(out)
  for section in sections {
    for page in section.found.queries.pages {
      out.clear()
      page.each_query(section.lines_before, query => add_query(edit out, query, atlas))
      emit(out)
    }
  }
}
