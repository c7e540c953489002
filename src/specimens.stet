// Reads a table of specimens, and sorts its records into groups that have the same boxes.
import unicode
import ./notation { Coordinate, Flaw }
import ./regions { Atlas }
import ./sheets { Sheet }
import ./slips { Position }

// A row of the table. Its cells are kept end to end in `Table.cells`, so that a record costs no
// allocation of its own.
pub type Record {
  pub readonly line: Size,
  start: Size,
  name_end: Size,
  latitude_end: Size,
  end: Size,
  // The latitude is marked E or W, or the longitude N or S.
  pub readonly has_wrong_letter: Bool = false,
}

// A record's cells, as the author typed them.
pub data Cells { name: Str, latitude: Str, longitude: Str }

// The records of one batch and one region. `positions` has one item for each of `records`.
pub data Group { batch: Size, region: Size, records: List<Record>, positions: List<Position> }

// Why a record can't be tested, when it's the author who can mend that.
pub type Problem =
  | extra_cells
  | too_few_cells
  | no_region
  | bad_cells(latitude: Flaw?, longitude: Flaw?)

// A region that the editor gave no box for, and the lines that name it.
pub data UnknownRegion { name: Text, lines: List<Size> }

// Each row is in exactly one of `groups`, `problems`, `unknown_regions` and `unlocated_lines`.
pub type Table {
  pub readonly row_count: Size = 0,
  pub readonly groups: List<Group> = [],
  pub readonly problems: List<(Record, Problem)> = [],
  pub readonly unknown_regions: Map<Text, UnknownRegion> = Map(),
  pub readonly unlocated_lines: List<Size> = [],
  // The first spelling of each batch's name, which is empty for rows that don't give one.
  pub readonly batches: List<Text> = [],
  cells: Text = "",
}

pub fn Table.cells_of(self, record: Record) -> Cells {
  Cells {
    name: @cells[record.start..record.name_end],
    latitude: @cells[record.name_end..record.latitude_end],
    longitude: @cells[record.latitude_end..record.end],
  }
}

fn Table.keep(edit self, line: Size, cells: Cells) -> Record {
  start = @cells.size
  @cells.add(cells.name)
  name_end = @cells.size
  @cells.add(cells.latitude)
  latitude_end = @cells.size
  @cells.add(cells.longitude)
  Record { line, start, name_end, latitude_end, end: @cells.size }
}

data Layout { name: Size?, batch: Size?, region: Size, latitude: Size, longitude: Size }

// The last names in each list are Darwin Core's, which museums' exports use.
fn find_layout(sheet: Sheet) -> Layout {
  Layout {
    name: sheet.find_column(["specimen", "id", "voucher", "catalognumber"]),
    batch: sheet.find_column(["batch"]),
    region: sheet.column(["region", "country"]),
    latitude: sheet.column(["latitude", "lat", "decimallatitude"]),
    longitude: sheet.column(["longitude", "lon", "long", "lng", "decimallongitude"]),
  }
}

// Comparing names properly is slow, so it's done once for each spelling.
type Index {
  regions_by_spelling: Map<Text, Size?> = Map(),
  batches_by_spelling: Map<Text, Size> = Map(),
  batches_by_key: Map<Text, Size> = Map(),
  groups: Map<(Size, Size), Size> = Map(),
}

fn Index.region(edit self, name: Str, atlas: Atlas) -> Size? {
  @regions_by_spelling.get_or_insert_by(name, () => atlas.find(name))
}

fn Index.batch(edit self, name: Str, edit batches: List<Text>) -> Size {
  if @batches_by_spelling.get(name) is some(known) { return known }
  batch = @batches_by_key.get_or_insert(unicode.name_key(name), batches.size)
  if batch == batches.size { batches.push(name) }
  @batches_by_spelling[name] = batch
  batch
}

fn Index.group(edit self, batch: Size, region: Size, edit groups: List<Group>) -> Size {
  group = @groups.get_or_insert((batch, region), groups.size)
  if group == groups.size {
    groups.push(Group { batch, region, records: [], positions: [] })
  }

  group
}

fn flaw_in(cell: Str) -> Flaw? {
  _ = notation.parse(cell) catch flaw { return flaw }
  none
}

fn Table.add_row(edit self, sheet: Sheet, layout: Layout, atlas: Atlas, edit index: Index) {
  @row_count += 1
  cells = Cells {
    name: sheet.cell(layout.name),
    latitude: sheet.cell(layout.latitude),
    longitude: sheet.cell(layout.longitude),
  }

  record = @keep(sheet.line(), cells)
  if sheet.has_extra_cells() {
    @problems.push((record, :extra_cells))
    return
  }

  // This isn't taken as a record without coordinates, since its separators may just be wrong.
  if not sheet.has_cell(min(layout.latitude, layout.longitude)) {
    @problems.push((record, :too_few_cells))
    return
  }

  if cells.latitude.is_empty() and cells.longitude.is_empty() {
    @unlocated_lines.push(record.line)
    return
  }

  (latitude, longitude) = (
    notation.parse(cells.latitude),
    notation.parse(cells.longitude),
  ) catch _ {
    @problems.push((record, :bad_cells(flaw_in(cells.latitude), flaw_in(cells.longitude))))
    return
  }

  name = sheet.cell(layout.region)
  if name.is_empty() {
    @problems.push((record, :no_region))
    return
  }

  region = index.region(name, atlas) else {
    @unknown_regions.get_or_insert(unicode.name_key(name), UnknownRegion { name, lines: [] }).lines
      .push(record.line)
    return
  }

  batch = index.batch(sheet.cell(layout.batch), edit @batches)
  at = index.group(batch, region, edit @groups)
  edit group = @groups[at]
  has_wrong_letter = latitude.axis == :longitude or longitude.axis == :latitude
  group.records.push(Record { ..record, has_wrong_letter })
  group.positions.push(Position { latitude: latitude.readings, longitude: longitude.readings })
}

pub fn read_table(bytes: [u8], atlas: Atlas) -> Table {
  source = sheets.Source.new(bytes)
  var sheet = source.open(), specimens = Table {}, index = Index {}
  layout = find_layout(sheet)
  while sheet.next() { specimens.add_row(sheet, layout, atlas, edit index) }
  specimens
}
