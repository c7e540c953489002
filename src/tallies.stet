// Tests a table's rows, and keeps only what the report needs: counts, queries, and how each group
// of records fared.
import ./batches { Inside }
import ./groups { Batches, Grouper, Tested }
import ./lanes
import ./layouts { Layout }
import ./long_rows { Extent, LongRows }
import ./names
import ./notation { Coordinate }
import ./queries { Angles, Cells, Queries, Reason, added }
import ./regions { Atlas }
import ./rows { Row }
import ./slips { Position }
import ./tidying
import ./verdicts { Outside, are_landings, is_inside }

// Each row is in exactly one of the other counts, or in that of an unknown region.
pub data Counts {
  rows: Size = 0,
  inside: Size = 0,
  explained: Size = 0,
  unexplained: Size = 0,
  untested: Size = 0,
  unlocated: Size = 0,
}

pub fn Counts.add(edit self, more: Counts) {
  @rows += more.rows
  @inside += more.inside
  @explained += more.explained
  @unexplained += more.unexplained
  @untested += more.untested
  @unlocated += more.unlocated
}

// A region that the editor gave no box for.
pub data UnknownRegion { name: Text, first_line: Size, count: Size = 0 }

pub data Findings {
  counts: Counts = Counts {},
  queries: Queries = Queries.new(),
  batches: Batches = Batches.new(),
  unknown_regions: Map<Text, UnknownRegion> = Map(),
  long_rows: LongRows = LongRows.new(),
}

// The rows that are in none of the other counts.
pub spec fn Counts.left_over(self) -> Int {
  @rows - @inside - @explained - @unexplained - @untested - @unlocated
}

pub spec fn Findings.unknown_count(self) -> Int {
  @unknown_regions.values().sum(region => region.count)
}

pub spec fn Findings.adds_up(self) -> Bool { @counts.left_over() == @unknown_count() }

// Takes rows in order, and adds each to its findings.
pub type Tally {
  pub readonly found: Findings = Findings {},
  // Comparing names properly is slow, so it's done once for each spelling.
  regions: Map<Text, Size?> = Map(),
  pub readonly groups: Grouper = Grouper.new(),
  untested_lines: ProofOnly<List<Size>> = proof_only([]),
}
  claim @found.adds_up() and @found.counts.rows == @groups.records.size + @untested_lines.size
  claim @found.counts.inside == @groups.records.count(each => is_inside(each.landings))
  claim @found.counts.unexplained == @groups.records.count(each => each.landings == 0)
  claim @found.counts.explained
    == @groups.records.count(each => each.landings != 0 and not is_inside(each.landings))

  // The records that are outside are just those with a query that says so.
  claim @found.queries.held()
      .filter(query => query.reason is :outside(_, _))
      .map(query => Int(query.line))
    == @groups.records.filter(each => not is_inside(each.landings)).map(each => each.line)

  // So is each that's unreadable or incomplete.
  claim @found.counts.untested == @found.queries.held().count(query => is_untested(query.reason))

spec fn is_untested(reason: Reason) -> Bool { reason is not :outside(_, _) | :wrong_letter }

pub spec fn Tally.times_counted(self, line: Int) -> Int {
  @groups.records.count(each => each.line == line) + @untested_lines.count(each => each == line)
}

// Whether the regions that it remembers are this atlas's.
pub spec fn Tally.is_for(self, atlas: Atlas) -> Bool {
  every name, region in @regions { region == atlas.find(name) }
}

// Whether it still has the groups and regions that `earlier` has, and no other regions.
pub spec fn Tally.extends(self, earlier: Tally) -> Bool {
  @groups.extends(earlier.groups) and identical(@regions, earlier.regions)
}

// Whether it still has all the groups, records and queries that `earlier` has.
pub spec fn Tally.follows(self, earlier: Tally) -> Bool {
  @groups.extends(earlier.groups)
    and earlier.groups.records.is_prefix_of(@groups.records)
    and earlier.found.queries.held().is_prefix_of(@found.queries.held())
}

// Whether it has the same rows and queries as `earlier`.
pub spec fn Tally.has_same_rows(self, earlier: Tally) -> Bool {
  @groups.records == earlier.groups.records and @has_same_queries(earlier)
}

pub spec fn Tally.has_same_queries(self, earlier: Tally) -> Bool {
  @untested_lines == earlier.untested_lines
    and @found.queries.held() == earlier.found.queries.held()
}

pub fn Tally.new() -> Tally {
  claim every atlas: Atlas { result.is_for(atlas) }
  claim result.found.counts.rows == 0

  Tally {}
}

inline fn Tally.region(edit self, name: Str, atlas: Atlas) -> Size? {
  proved require @is_for(atlas)
  claim @is_for(atlas) and result == atlas.find(name)

  @regions.get_or_insert_by(name, () => atlas.find(name))
}

pub fn Tally.batch(edit self, name: Str) -> Size {
  claim @groups.is_batch(result, name.bytes) and @extends(old self) and @has_same_rows(old self)

  @groups.batch(name)
}

pub fn Tally.group(edit self, batch: Size, region: Size) -> Size {
  claim @groups.is_group(result, batch, region) and @extends(old self) and @has_same_rows(old self)

  @groups.group(batch, region)
}

fn Tally.add_untested(edit self, line: Size, reason: Reason, cells: Cells) {
  proved require is_untested(reason)
  claim @untested_lines == old @untested_lines + [line]
  claim @found.queries.held() == (old @found.queries).held() + [added(line, reason, cells)]

  @found.counts.rows += 1
  @found.counts.untested += 1
  @found.queries.add(line, reason, cells)
  @untested_lines = proof_only(@untested_lines + [line])
}

fn Tally.add_unlocated(edit self, line: Size) {
  claim @untested_lines == old @untested_lines + [line]

  @found.counts.rows += 1
  @found.counts.unlocated += 1
  @untested_lines = proof_only(@untested_lines + [line])
}

fn Tally.add_unknown(edit self, line: Size, region: Str) {
  claim @untested_lines == old @untested_lines + [line]

  unknown = UnknownRegion { name: region, first_line: line }
  @found.counts.rows += 1
  @found.unknown_regions.get_or_insert(names.key(region), unknown).count += 1
  @untested_lines = proof_only(@untested_lines + [line])
}

pub fn Tally.add_extent(edit self, row: Extent) { @found.long_rows.add(row) }

// These needn't be added in order.
pub fn Tally.add_inside(
  edit self,
  group: Size,
  inside: Inside,
  first_line: Size,
  records: ProofOnly<List<Tested>>,
) {
  proved require groups.sums_up(inside, records, group)
  claim @groups.records == old @groups.records + records
  claim @extends(old self) and @has_same_queries(old self)

  @found.counts.rows += inside.count
  @found.counts.inside += inside.count
  @groups.add_inside(group, inside, first_line, records)
}

pub fn Tally.add_wrong_letter(edit self, line: Size, cells: Cells) {
  claim @found.queries.held() == (old @found.queries).held() + [added(line, :wrong_letter, cells)]

  @found.queries.add(line, :wrong_letter, cells)
}

pub fn Tally.add_outside(
  edit self,
  group: Size,
  landings: Outside,
  angles: Angles,
  line: Size,
  cells: Cells,
) {
  claim @groups.records == old @groups.records + [Tested { line, group, landings }]
  claim @found.queries.held()
    == (old @found.queries).held()
      + [added(line, :outside(@groups.region_of(group), angles), cells)]
  claim @extends(old self)

  @found.counts.rows += 1
  if landings == 0 { @found.counts.unexplained += 1 } else { @found.counts.explained += 1 }
  @groups.add_outside(group, landings, line)
  @found.queries.add(line, :outside(@groups.region_of(group), angles), cells)
}

// What a row says, once it has been read.
pub spec data Reading { batch: List<u8>, region: Size, angles: Angles }

// Whether the record has its own batch and region, and the plain version's verdict.
pub spec fn Tally.is_right(self, record: Tested, reading: Reading, atlas: Atlas) -> Bool {
  @groups.is_group_for(record.group, reading.batch, reading.region)
    and are_landings(record.landings, reading.angles.position(), atlas.boxes_of(reading.region))
}

// Whether it has one more record than `earlier`, which is right. If that's outside, it also has a
// query with the record's own region and angles.
spec fn Tally.has_tested(self, earlier: Tally, line: Size, reading: Reading, atlas: Atlas) -> Bool {
  record = @groups.records.last() else return false
  @groups.records == earlier.groups.records + [record]
    and record.line == line
    and @is_right(record, reading, atlas)
    and (is_inside(record.landings)
      or @found.queries.held().last() is some(query)
        and query.line == line
        and query.reason == :outside(reading.region, reading.angles))
}

fn Tally.add_record(
  edit self,
  line: Size,
  batch: Str,
  region: Size,
  latitude: Coordinate,
  longitude: Coordinate,
  cells: Cells,
  atlas: Atlas,
) {
  spec reading = Reading {
    batch: batch.bytes,
    region,
    angles: queries.angles_of(latitude, longitude),
  }

  claim @has_tested(old self, line, reading, atlas) and @extends(old self) and @follows(old self)
  claim @untested_lines == old @untested_lines

  batch_index = @batch(batch)
  group = @group(batch_index, region)
  position = Position { latitude: latitude.readings, longitude: longitude.readings }
  landings = lanes.landings_of(position, atlas.regions[region].boxes)
  prove are_landings(landings, reading.angles.position(), atlas.boxes_of(region))
  if not is_inside(landings) {
    return @add_outside(group, landings, queries.angles_of(latitude, longitude), line, cells)
  }

  @add_inside(group, Inside.of(landings), line, proof_only([Tested { line, group, landings }]))
  if latitude.axis == :longitude or longitude.axis == :latitude { @add_wrong_letter(line, cells) }
}

// Adds a row that has the right number of cells. `name` is its region's.
inline fn Tally.add_cells(
  edit self,
  line: Size,
  batch: Str,
  name: Str,
  cells: Cells,
  atlas: Atlas,
) {
  proved require @is_for(atlas)
  claim @is_for(atlas) and @follows(old self)
  claim @found.counts.rows == old @found.counts.rows + 1
  claim every other: Int {
    @times_counted(other) == (old self).times_counted(other) + Int(other == line)
  }

  claim if notation.parse(cells.latitude) returns latitude
      and notation.parse(cells.longitude) returns longitude
      and not name.is_empty()
      and atlas.find(name) is some(region) {
    @has_tested(
      old self,
      line,
      Reading { batch: batch.bytes, region, angles: queries.angles_of(latitude, longitude) },
      atlas,
    )
  }

  if cells.latitude.is_empty() and cells.longitude.is_empty() { return @add_unlocated(line) }

  (latitude, longitude) = (
    notation.parse(cells.latitude),
    notation.parse(cells.longitude),
  ) catch _ {
    return @add_untested(line, :bad_cells, cells)
  }

  if name.is_empty() { return @add_untested(line, :no_region, cells) }

  region = @region(name, atlas) else return @add_unknown(line, name)
  @add_record(line, batch, region, latitude, longitude, cells, atlas)
}

pub fn Tally.add_row(edit self, row: Row, line: Size, layout: Layout, atlas: Atlas) {
  proved require @is_for(atlas)
  claim @is_for(atlas) and @follows(old self)

  // The row is counted once.
  claim @found.counts.rows == old @found.counts.rows + 1
  claim every other: Int {
    @times_counted(other) == (old self).times_counted(other) + Int(other == line)
  }

  // It's tested if it can be read and its region has a box.
  claim if layout.form is :as_typed
      and not row.has_extra_cells(layout.width)
      and notation.parse(row.cell(layout.latitude).bytes) returns latitude
      and notation.parse(row.cell(layout.longitude).bytes) returns longitude
      and not row.cell(layout.region).is_empty()
      and atlas.find(row.cell(layout.region)) is some(region) {
    @has_tested(
      old self,
      line,
      Reading {
        batch: row.cell(layout.batch).bytes,
        region,
        angles: queries.angles_of(latitude, longitude),
      },
      atlas,
    )
  }

  // So is a paper's, by its tidied cells.
  claim if layout.form is not :as_typed
      and not row.has_extra_cells(layout.width)
      and layout.coordinates(row) is some(tidied)
      and notation.parse(tidied.cells().0.bytes) returns latitude
      and notation.parse(tidied.cells().1.bytes) returns longitude
      and not tidying.region(row.cell(layout.region), atlas).is_empty()
      and atlas.find(tidying.region(row.cell(layout.region), atlas)) is some(region) {
    @has_tested(
      old self,
      line,
      Reading {
        batch: row.cell(layout.batch).bytes,
        region,
        angles: queries.angles_of(latitude, longitude),
      },
      atlas,
    )
  }

  // A pair that could be read in several ways is never tested. It's queried.
  claim if layout.form is :paper_pairs(_)
      and not tidying.is_blank(row.cell(layout.latitude))
      and tidying.is_ambiguous(row.cell(layout.latitude)) {
    @groups.records == old @groups.records
      and @found.queries.held().last() is some(query)
      and query.line == line
      and is_untested(query.reason)
  }

  if row.has_extra_cells(layout.width) {
    return @add_untested(line, :extra_cells, layout.cells_of(row))
  }

  // This isn't taken as a record without coordinates, since its separators may just be wrong.
  if not row.has_cell(min(layout.latitude, layout.longitude)) {
    return @add_untested(line, :too_few_cells, layout.cells_of(row))
  }

  coordinates = layout.coordinates(row)
    else return @add_untested(line, :bad_pair, Cells { ..layout.cells_of(row), longitude: [] })
  (latitude, longitude) = coordinates.cells()
  cells = Cells {
    name: row.cell(layout.name).bytes,
    latitude: latitude.bytes,
    longitude: longitude.bytes,
  }

  @add_cells(line, row.cell(layout.batch), layout.region_name(row, atlas), cells, atlas)
}

pub fn Tally.into_findings(take self) -> Findings {
  claim result.adds_up()
    and result.counts == @found.counts
    and result.queries.held() == @found.queries.held()
  claim identical(result.batches, @groups.finish())

  Findings { ..take @found, batches: @groups.finish() }
}
