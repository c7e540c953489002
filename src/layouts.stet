// Says which cell of a specimen's row is which, and what those cells come to.
import ./notation
import ./queries { Cells }
import ./quotes { Schema }
import ./regions { Atlas }
import ./rows { Row }
import ./tidying { Letters }

// How a table's cells are to be read. A paper's are tidied first, and take their headings' letters.
pub type Form =
  | as_typed
  | paper_columns(Letters)
  | paper_pairs(Letters)  // Both coordinates are in one column.

// Which cell of a row is which, and how many headings there are.
pub data Layout {
  width: Size,
  name: Size?,
  batch: Size?,
  region: Size,
  latitude: Size,
  longitude: Size,
  form: Form = :as_typed,
}

pub fn Layout.last_column(self) -> Size {
  max(max(@latitude, @longitude), max(@region, max(@name else 0, @batch else 0)))
}

// Returns the cells that a query shows, without tidying them.
pub fn Layout.cells_of(self, row: Row) -> Cells {
  Cells {
    name: row.cell(@name).bytes,
    latitude: row.cell(@latitude).bytes,
    longitude: row.cell(@longitude).bytes,
  }
}

// A row's latitude and longitude. Those that need no tidying aren't copied.
pub type Coordinates = typed(Str, Str) | tidied(Text, Text)

pub fn Coordinates.cells(self) -> (Str, Str) {
  match self {
    :typed(latitude, longitude) => (latitude, longitude)
    :tidied(latitude, longitude) => (latitude, longitude)
  }
}

// Returns none if the row's pair can't be read.
pub fn Layout.coordinates(self, row: Row) -> Coordinates? {
  match @form {
    :as_typed => Coordinates.typed(row.cell(@latitude), row.cell(@longitude))
    :paper_columns(letters) => Coordinates.tidied(
      tidying.coordinate(row.cell(@latitude), letters.first),
      tidying.coordinate(row.cell(@longitude), letters.second),
    )
    :paper_pairs(letters) => {
      (latitude, longitude) = try tidying.coordinates(row.cell(@latitude), letters)
      Coordinates.tidied(latitude, longitude)
    }
  }
}

// Returns the name that the row's boxes are looked for under.
pub fn Layout.region_name(self, row: Row, atlas: Atlas) -> Str {
  if @form is :as_typed { row.cell(@region) } else { tidying.region(row.cell(@region), atlas) }
}

fn Layout.has_coordinates(self, row: Row) -> Bool {
  coordinates = @coordinates(row) else return false
  (latitude, longitude) = coordinates.cells()
  notation.is_coordinate(latitude) and notation.is_coordinate(longitude)
}

// Tells the checks on quotes what a record is: two coordinates, and a region that has a box.
pub data SpecimenSchema { layout: Layout, atlas: read Atlas }

pub SpecimenSchema is Schema {
  fn width(self) -> Size { @layout.width }

  fn region_column(self) -> Size { @layout.region }

  fn coordinate_cells(self, row: Row) -> List<Text>? {
    if not @layout.has_coordinates(row) { return none }
    [row.cell(@layout.latitude), row.cell(@layout.longitude)]
  }

  fn is_coordinate_cell(self, text: Str) -> Bool {
    notation.is_coordinate(text) or @layout.form is :paper_pairs(_) and tidying.is_pair(text)
  }

  fn is_record(self, row: Row) -> Bool {
    @layout.has_coordinates(row) and @atlas.find(@layout.region_name(row, @atlas)) is not none
  }
}
