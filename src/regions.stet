// The editor's bounding boxes, by the name of their region.
import printf
import ./faults { Unusable }
import ./globe { Angle, Bounds, Latitude }
import ./headers { Header }
import ./names
import ./notation { Axis }
import ./quotes { Schema }
import ./rows { Row }
import ./separators
import ./sheets { Sheet }

pub data Region { name: Text, printable_name: Text, boxes: List<Bounds> }

// What may follow a region's name in a paper's locality. A name may have these in it too.
pub const name_marks = ascii_set(":;,")

pub type Atlas {
  pub readonly regions: List<Region> = [],
  by_name: Map<Text, Size> = Map(),
  // The lines whose box goes the long way around the globe. That's allowed, but it's more often a
  // mix-up of west and east, which would let nearly every longitude pass.
  pub readonly doubtful_lines: List<Size> = [],
  pub readonly most_marks: Size = 0,  // No name has more of the `name_marks` than this.
}
  // No two names share a region.
  claim @by_name.size == @regions.size
    and every at, entry in @by_name.entry_list() { entry.value == at }

// Returns an index into `regions`.
pub fn Atlas.find(self, name: Str) -> Size? {
  // It finds the boxes that were added under this name.
  claim @boxes_for(names.key(name)) == if result is some(at) { @boxes_of(at) } else { [] }

  @by_name.get(names.key(name))
}

// A region that isn't there has no boxes.
pub spec fn Atlas.boxes_of(self, region: Size) -> [Bounds] {
  if region < @regions.size { @regions[region].boxes } else { [] }
}

const edges: List<Text> = ["south", "north", "west", "east"]

// The columns of the boxes' file. For the checks on quotes, a record is a row with four edges.
data BoxSchema { header: Header, name_column: Size, edge_columns: List<Size> }

fn BoxSchema.of(header: Header) -> BoxSchema {
  BoxSchema {
    header,
    name_column: header.column(["region", "name", "country"]),
    edge_columns: edges.map(heading => header.column([heading])),
  }
}

BoxSchema is Schema {
  fn width(self) -> Size { @header.width() }

  fn region_column(self) -> Size { @name_column }

  fn coordinate_cells(self, row: Row) -> List<Text>? {
    if @is_record(row) { @edge_columns.map(column => copy row.cell(column)) } else { none }
  }

  fn is_coordinate_cell(self, text: Str) -> Bool { notation.is_coordinate(text) }

  fn is_record(self, row: Row) -> Bool {
    @edge_columns.all(column => notation.is_coordinate(row.cell(column)))
  }
}

fn read_edge(sheet: Sheet<BoxSchema>, heading: Str, axis: Axis) -> Angle {
  line = sheet.line()
  edge = notation.parse(sheet.row()
      .cell(sheet.schema.header.column([heading]))) catch notation.Flaw(flaw) {
    fail Unusable { line, reason: "the {heading} edge {flaw.message}" }
  }

  if edge.axis is some(marked) and marked != axis {
    fail Unusable { line, reason: "the {heading} edge is marked as a {marked.name}" }
  }

  edge.readings.written else fail Unusable { line, reason: "the {heading} edge is out of range" }
}

fn read_latitude(sheet: Sheet<BoxSchema>, heading: Str) -> Latitude {
  Latitude.of(read_edge(sheet, heading, :latitude))
    else fail Unusable { line: sheet.line(), reason: "the {heading} edge is out of range" }
}

spec fn Atlas.boxes_for(self, key: Text) -> [Bounds] {
  if @by_name.get(key) is some(region) { @boxes_of(region) } else { [] }
}

fn Atlas.add_boxes(edit self, name: Str, key: Text, take boxes: List<Bounds>) {
  // They go to the region of this name, and to no other.
  claim @boxes_for(key) == (old self).boxes_for(key) + boxes
  claim every other: Text {
    other == key or @boxes_for(other) == (old self).boxes_for(other)
  }

  index = @by_name.get_or_insert(key, @regions.size)
  if index == @regions.size {
    @regions.push(Region { name, printable_name: printf.replace_control_chars(name), boxes: [] })
  }

  @regions[index].boxes.append(boxes)
  @most_marks = max(@most_marks, key.bytes.count(byte => name_marks.has(byte)))
}

fn Atlas.add_row(edit self, name: Str, sheet: Sheet<BoxSchema>) {
  // The region of this name gains a box and keeps those that it had, and no other changes.
  spec key = names.key(name)
  claim if succeeds {
    (old self).boxes_for(key).is_prefix_of(@boxes_for(key))
      and @boxes_for(key).size > (old self).boxes_for(key).size
  }

  claim every other: Text {
    other == key or @boxes_for(other) == (old self).boxes_for(other)
  }

  line = sheet.line()
  if sheet.row().has_extra_cells(sheet.schema.width()) {
    fail Unusable { line, reason: "the row has more cells than there are headings" }
  }

  if name.is_empty() { fail Unusable { line, reason: "the region has no name" } }

  (south, north) = (read_latitude(sheet, "south"), read_latitude(sheet, "north"))
  (west, east) = (read_edge(sheet, "west", :longitude), read_edge(sheet, "east", :longitude))
  if south > north {
    fail Unusable { line, reason: "the south edge is north of the north edge" }
  }

  if globe.is_long_way(west, east) { @doubtful_lines.push(line) }
  @add_boxes(name, names.key(name), globe.boxes_between(south, north, west, east))
}

// Each row is a box. A region has all the boxes whose rows name it.
pub fn read_atlas(bytes: [u8]) -> Atlas {
  source = separators.source_of(bytes, headings => edges.count(edge => headings.has(edge)))
  var sheet = sheets.open(source, header => BoxSchema.of(header)), atlas = Atlas {}
  while sheet.next() {
    atlas.add_row(sheet.row().cell(sheet.schema.name_column), sheet)
  }

  if atlas.regions.is_empty() {
    fail Unusable { line: sheet.line(), reason: "there are no boxes" }
  }

  atlas
}
