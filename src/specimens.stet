// Tests a table's rows, and keeps only what the report needs: counts, queries, and how each group
// of records fared.
import unicode
import ./batches { Inside }
import ./groups { Batches, Grouper, Tested }
import ./lanes
import ./queries { Angles, Cells, Queries, Reason }
import ./regions { Atlas }
import ./sheets { Row, Sheet }
import ./slips { Position }
import ./verdicts { Outside }
import ./notation

// Each row is in exactly one of the other counts, or in that of an unknown region.
pub data Counts {
  rows: Size = 0,
  inside: Size = 0,
  explained: Size = 0,
  unexplained: Size = 0,
  untested: Size = 0,
  unlocated: Size = 0,
}

pub fn Counts.add(edit self, more: Counts) {
  @rows += more.rows
  @inside += more.inside
  @explained += more.explained
  @unexplained += more.unexplained
  @untested += more.untested
  @unlocated += more.unlocated
}

// A region that the editor gave no box for.
pub data UnknownRegion { name: Text, first_line: Size, count: Size = 0 }

pub data Findings {
  counts: Counts = Counts {},
  queries: Queries = Queries.new(),
  batches: Batches = Batches.new(),
  unknown_regions: Map<Text, UnknownRegion> = Map(),
}

// Which cell of a row is which, and how many headings there are.
pub data Layout {
  width: Size,
  name: Size?,
  batch: Size?,
  region: Size,
  latitude: Size,
  longitude: Size,
}

// The last names in each list are Darwin Core's, which museums' exports use.
pub fn find_layout(sheet: Sheet) -> Layout {
  Layout {
    width: sheet.headings.size,
    name: sheet.find_column(["specimen", "id", "voucher", "catalognumber"]),
    batch: sheet.find_column(["batch"]),
    region: sheet.column(["region", "country"]),
    latitude: sheet.column(["latitude", "lat", "decimallatitude"]),
    longitude: sheet.column(["longitude", "lon", "long", "lng", "decimallongitude"]),
  }
}

pub fn Layout.last_column(self) -> Size {
  max(max(@latitude, @longitude), max(@region, max(@name else 0, @batch else 0)))
}

pub fn Layout.cells_of(self, row: Row) -> Cells {
  Cells {
    name: row.cell(@name).bytes,
    latitude: row.cell(@latitude).bytes,
    longitude: row.cell(@longitude).bytes,
  }
}

// Takes rows in order, and adds each to its findings.
pub type Tally {
  found: Findings = Findings {},
  // Comparing names properly is slow, so it's done once for each spelling.
  regions: Map<Text, Size?> = Map(),
  pub groups: Grouper = Grouper.new(),
}

pub fn Tally.new() -> Tally { Tally {} }

fn Tally.region(edit self, name: Str, atlas: Atlas) -> Size? {
  @regions.get_or_insert_by(name, () => atlas.find(name))
}

fn Tally.add_untested(edit self, line: Size, reason: Reason, cells: Cells) {
  @found.counts.untested += 1
  @found.queries.add(line, reason, cells)
}

// These needn't be added in order.
pub fn Tally.add_inside(
  edit self,
  group: Size,
  inside: Inside,
  first_line: Size,
  records: ProofOnly<List<Tested>>,
) {
  proved require groups.sums_up(inside, records, group)

  @found.counts.inside += inside.count
  @groups.add_inside(group, inside, first_line, records)
}

pub fn Tally.add_wrong_letter(edit self, line: Size, cells: Cells) {
  @found.queries.add(line, :wrong_letter, cells)
}

pub fn Tally.add_outside(
  edit self,
  group: Size,
  landings: Outside,
  angles: Angles,
  line: Size,
  cells: Cells,
) {
  if landings == 0 { @found.counts.unexplained += 1 } else { @found.counts.explained += 1 }
  @groups.add_outside(group, landings, line)
  @found.queries.add(line, :outside(@groups.region_of(group), angles), cells)
}

pub fn Tally.count_rows(edit self, count: Size) { @found.counts.rows += count }

pub fn Tally.add_row(edit self, row: Row, line: Size, layout: Layout, atlas: Atlas) {
  @found.counts.rows += 1
  cells = layout.cells_of(row)
  if row.has_extra_cells(layout.width) { return @add_untested(line, :extra_cells, cells) }

  // This isn't taken as a record without coordinates, since its separators may just be wrong.
  if not row.has_cell(min(layout.latitude, layout.longitude)) {
    return @add_untested(line, :too_few_cells, cells)
  }

  if cells.latitude.is_empty() and cells.longitude.is_empty() {
    @found.counts.unlocated += 1
    return
  }

  (latitude, longitude) = (
    notation.parse(cells.latitude),
    notation.parse(cells.longitude),
  ) catch _ {
    return @add_untested(line, :bad_cells, cells)
  }

  name = row.cell(layout.region)
  if name.is_empty() { return @add_untested(line, :no_region, cells) }

  region = @region(name, atlas) else {
    unknown = UnknownRegion { name, first_line: line }
    @found.unknown_regions.get_or_insert(unicode.name_key(name), unknown).count += 1
    return
  }

  batch = @groups.batch(row.cell(layout.batch))
  group = @groups.group(batch, region)
  position = Position { latitude: latitude.readings, longitude: longitude.readings }
  landings = lanes.landings_of(position, atlas.regions[region].boxes)
  if not verdicts.is_inside(landings) {
    return @add_outside(group, landings, queries.angles_of(latitude, longitude), line, cells)
  }

  @add_inside(group, Inside.of(landings), line, proof_only([Tested { line, group, landings }]))
  if latitude.axis == :longitude or longitude.axis == :latitude { @add_wrong_letter(line, cells) }
}

pub fn Tally.into_findings(take self) -> Findings {
  Findings { ..take @found, batches: @groups.finish() }
}
