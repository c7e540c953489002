// Says which cell of a specimen's row is which, and what those cells come to.
import ./headers { Header }
import ./notation
import ./queries { Cells }
import ./quotes { Schema }
import ./regions { Atlas }
import ./rows { Row }
import ./tidying { Letters }

// How a table's cells are to be read. A paper's are tidied first, and take their headings' letters.
pub type Form =
  | as_typed
  | paper_columns(Letters)
  | paper_pairs(Letters)  // Both coordinates are in one column.

// Which cell of a row is which, and how many headings there are.
pub data Layout {
  width: Size,
  name: Size?,
  batch: Size?,
  region: Size,
  latitude: Size,
  longitude: Size,
  form: Form = :as_typed,
}

// The last names in each list are Darwin Core's, which museums' exports use.
const region_headings: List<Text> = ["region", "country"]
const latitude_headings: List<Text> = ["latitude", "lat", "decimallatitude"]
const longitude_headings: List<Text> = ["longitude", "lon", "long", "lng", "decimallongitude"]
const known_headings: List<Text> = region_headings + latitude_headings + longitude_headings

// A paper may use these.
const locality_headings: List<Text> = region_headings + ["locality"]
const pair_headings: List<Text> = ["coordinates"]

// Says how well some headings suit a table of specimens.
pub fn score(headings: [Text], is_paper: Bool) -> Int {
  if not is_paper { return known_headings.count(known => headings.has(known)) }

  // Synonyms count once, since a wrong separator can find several in one heading's brackets.
  names = headings.map(heading => tidying.heading_name(heading))
  Int(has_any(names, locality_headings))
    + if has_any(names, pair_headings) { 2 } else { coordinate_columns(names) }
}

fn has_any(names: [Text], wanted: [Text]) -> Bool { wanted.any(name => names.has(name)) }

fn coordinate_columns(names: [Text]) -> Int {
  Int(has_any(names, latitude_headings)) + Int(has_any(names, longitude_headings))
}

pub fn find_layout(header: Header, is_paper: Bool) -> Layout {
  if not is_paper {
    return find_columns(header, region_headings, latitude_headings, longitude_headings)
  }

  names = header.headings.map(heading => tidying.heading_name(heading))
  has_pairs = coordinate_columns(names) < 2 and has_any(names, pair_headings)
  named = Header { ..header, headings: names }
  layout = if has_pairs {
    find_columns(named, locality_headings, pair_headings, pair_headings)
  } else {
    find_columns(named, locality_headings, latitude_headings, longitude_headings)
  }

  (first, second) = (header.headings[layout.latitude], header.headings[layout.longitude])
  form: Form = if has_pairs {
    :paper_pairs(tidying.pair_letters(first))
  } else {
    :paper_columns(tidying.column_letters(first, second))
  }

  Layout { ..layout, form }
}

fn find_columns(header: Header, region: [Text], latitude: [Text], longitude: [Text]) -> Layout {
  Layout {
    width: header.width(),
    name: header.find_column(["specimen", "id", "voucher", "catalognumber"]),
    batch: header.find_column(["batch"]),
    region: header.column(region),
    latitude: header.column(latitude),
    longitude: header.column(longitude),
  }
}

pub fn Layout.last_column(self) -> Size {
  max(max(@latitude, @longitude), max(@region, max(@name else 0, @batch else 0)))
}

// Returns the cells that a query shows, without tidying them.
pub fn Layout.cells_of(self, row: Row) -> Cells {
  Cells {
    name: row.cell(@name).bytes,
    latitude: row.cell(@latitude).bytes,
    longitude: row.cell(@longitude).bytes,
  }
}

// A row's latitude and longitude. Those that need no tidying aren't copied.
pub type Coordinates = typed(Str, Str) | tidied(Text, Text)

pub fn Coordinates.cells(self) -> (Str, Str) {
  match self {
    :typed(latitude, longitude) => (latitude, longitude)
    :tidied(latitude, longitude) => (latitude, longitude)
  }
}

// Returns none if the row's pair can't be read.
pub inline fn Layout.coordinates(self, row: Row) -> Coordinates? {
  match @form {
    :as_typed => Coordinates.typed(row.cell(@latitude), row.cell(@longitude))
    :paper_columns(letters) => Coordinates.tidied(
      tidying.coordinate(row.cell(@latitude), letters.first),
      tidying.coordinate(row.cell(@longitude), letters.second),
    )
    :paper_pairs(letters) => {
      (latitude, longitude) = try tidying.coordinates(row.cell(@latitude), letters)
      Coordinates.tidied(latitude, longitude)
    }
  }
}

// Returns the name that the row's boxes are looked for under.
pub inline fn Layout.region_name(self, row: Row, atlas: Atlas) -> Str {
  if @form is :as_typed { row.cell(@region) } else { tidying.region(row.cell(@region), atlas) }
}

fn Layout.has_coordinates(self, row: Row) -> Bool {
  coordinates = @coordinates(row) else return false
  (latitude, longitude) = coordinates.cells()
  notation.is_coordinate(latitude) and notation.is_coordinate(longitude)
}

// Tells the checks on quotes what a record is: two coordinates, and a region that has a box.
pub data SpecimenSchema { layout: Layout, atlas: read Atlas }

pub SpecimenSchema is Schema {
  fn width(self) -> Size { @layout.width }

  fn region_column(self) -> Size { @layout.region }

  fn coordinate_cells(self, row: Row) -> List<Text>? {
    if not @layout.has_coordinates(row) { return none }
    [row.cell(@layout.latitude), row.cell(@layout.longitude)]
  }

  fn is_coordinate_cell(self, text: Str) -> Bool {
    notation.is_coordinate(text) or @layout.form is :paper_pairs(_) and tidying.is_pair(text)
  }

  fn is_record(self, row: Row) -> Bool {
    @layout.has_coordinates(row) and @atlas.find(@layout.region_name(row, @atlas)) is not none
  }
}
