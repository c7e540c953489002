// Says which cell of a specimen's row is which, and what those cells come to.
import ./headers { Header }
import ./notation
import ./queries { Cells }
import ./quotes { Schema }
import ./regions { Atlas }
import ./rows { Row }
import ./tidying { Letters }

// Which cell of a row is which, and how many headings there are.
pub data Layout {
  width: Size,
  name: Size?,
  batch: Size?,
  region: Size,
  latitude: Size,
  longitude: Size,
  is_paper: Bool = false,  // Its cells are tidied before they're read.
  letters: Letters = Letters {},
}

// The last names in each list are Darwin Core's, which museums' exports use.
const region_headings: List<Text> = ["region", "country"]
const latitude_headings: List<Text> = ["latitude", "lat", "decimallatitude"]
const longitude_headings: List<Text> = ["longitude", "lon", "long", "lng", "decimallongitude"]
const known_headings: List<Text> = region_headings + latitude_headings + longitude_headings

// A paper may use these.
const locality_headings: List<Text> = region_headings + ["locality"]
const pair_headings: List<Text> = ["coordinates"]

// Says how well some headings suit a table of specimens.
pub fn score(headings: [Text], is_paper: Bool) -> Int {
  if not is_paper { return known_headings.count(known => headings.has(known)) }

  // Synonyms count once, since a wrong separator can find several in one heading's brackets.
  names = headings.map(heading => tidying.heading_name(heading))
  Int(has_any(names, locality_headings))
    + if has_any(names, pair_headings) { 2 } else { coordinate_columns(names) }
}

fn has_any(names: [Text], wanted: [Text]) -> Bool { wanted.any(name => names.has(name)) }

fn coordinate_columns(names: [Text]) -> Int {
  Int(has_any(names, latitude_headings)) + Int(has_any(names, longitude_headings))
}

pub fn find_layout(header: Header, is_paper: Bool) -> Layout {
  if not is_paper {
    return find_columns(header, region_headings, latitude_headings, longitude_headings)
  }

  names = header.headings.map(heading => tidying.heading_name(heading))
  has_pairs = coordinate_columns(names) < 2 and has_any(names, pair_headings)
  named = Header { ..header, headings: names }
  layout = if has_pairs {
    find_columns(named, locality_headings, pair_headings, pair_headings)
  } else {
    find_columns(named, locality_headings, latitude_headings, longitude_headings)
  }

  (first, second) = (header.headings[layout.latitude], header.headings[layout.longitude])
  letters = if has_pairs {
    tidying.pair_letters(first)
  } else {
    tidying.column_letters(first, second)
  }

  Layout { ..layout, is_paper, letters }
}

fn find_columns(header: Header, region: [Text], latitude: [Text], longitude: [Text]) -> Layout {
  Layout {
    width: header.width(),
    name: header.find_column(["specimen", "id", "voucher", "catalognumber"]),
    batch: header.find_column(["batch"]),
    region: header.column(region),
    latitude: header.column(latitude),
    longitude: header.column(longitude),
  }
}

pub fn Layout.last_column(self) -> Size {
  max(max(@latitude, @longitude), max(@region, max(@name else 0, @batch else 0)))
}

// Whether both coordinates are in one cell, as they may be in a paper.
pub fn Layout.has_pairs(self) -> Bool { @latitude == @longitude }

pub fn Layout.cells_of(self, row: Row) -> Cells {
  Cells {
    name: row.cell(@name).bytes,
    latitude: row.cell(@latitude).bytes,
    longitude: row.cell(@longitude).bytes,
  }
}

// Returns the latitude and longitude of a paper's row, or none if its pair can't be read.
pub fn Layout.tidy_coordinates(self, row: Row) -> (Text, Text)? {
  if @has_pairs() { return tidying.coordinates(row.cell(@latitude), @letters) }
  (
    tidying.coordinate(row.cell(@latitude), @letters.first),
    tidying.coordinate(row.cell(@longitude), @letters.second),
  )
}

fn Layout.has_coordinates(self, row: Row) -> Bool {
  if @is_paper {
    (latitude, longitude) = @tidy_coordinates(row) else return false
    return notation.is_coordinate(latitude) and notation.is_coordinate(longitude)
  }

  notation.is_coordinate(row.cell(@latitude)) and notation.is_coordinate(row.cell(@longitude))
}

// Tells the checks on quotes what a record is: two coordinates, and a region that has a box.
pub data SpecimenSchema { layout: Layout, atlas: read Atlas }

pub SpecimenSchema is Schema {
  fn width(self) -> Size { @layout.width }

  fn region_column(self) -> Size { @layout.region }

  fn coordinate_cells(self, row: Row) -> List<Text>? {
    if not @layout.has_coordinates(row) { return none }
    [row.cell(@layout.latitude), row.cell(@layout.longitude)]
  }

  fn is_coordinate_cell(self, text: Str) -> Bool {
    notation.is_coordinate(text) or @layout.has_pairs() and tidying.is_pair(text)
  }

  fn is_record(self, row: Row) -> Bool {
    if not @layout.has_coordinates(row) { return false }

    name = row.cell(@layout.region)
    @atlas.find(if @layout.is_paper { tidying.region(name, @atlas) } else { name }) is not none
  }
}
