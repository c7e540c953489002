// Knows the headings that a table of specimens may have, and finds its Layout from them.
import ./headers { Header }
import ./layouts { Layout }
import ./tidying

// `--paper` chooses the second. Once the headings have been read, the Layout has all that it means.
pub type Dialect = standard | paper

// Says how well some headings suit a table of specimens.
pub fn Dialect.score(self, headings: [Text]) -> Int {
  match self {
    :standard => known_headings.count(known => headings.has(known))
    :paper => paper_score(headings)
  }
}

pub fn Dialect.find_layout(self, header: Header) -> Layout {
  match self {
    :standard => find_columns(header, region_headings, latitude_headings, longitude_headings)
    :paper => paper_layout(header)
  }
}

// The last names in each list are Darwin Core's, which museums' exports use.
const region_headings: List<Text> = ["region", "country"]
const latitude_headings: List<Text> = ["latitude", "lat", "decimallatitude"]
const longitude_headings: List<Text> = ["longitude", "lon", "long", "lng", "decimallongitude"]
const known_headings: List<Text> = region_headings + latitude_headings + longitude_headings

fn find_columns(header: Header, region: [Text], latitude: [Text], longitude: [Text]) -> Layout {
  Layout {
    width: header.width(),
    name: header.find_column(["specimen", "id", "voucher", "catalognumber"]),
    batch: header.find_column(["batch"]),
    region: header.column(region),
    latitude: header.column(latitude),
    longitude: header.column(longitude),
  }
}

// A paper may use these.
const locality_headings: List<Text> = region_headings + ["locality"]
const pair_headings: List<Text> = ["coordinates"]

fn has_any(names: [Text], wanted: [Text]) -> Bool { wanted.any(name => names.has(name)) }

fn coordinate_columns(names: [Text]) -> Int {
  Int(has_any(names, latitude_headings)) + Int(has_any(names, longitude_headings))
}

// Synonyms count once, since a wrong separator can find several in one heading's brackets.
fn paper_score(headings: [Text]) -> Int {
  names = headings.map(heading => tidying.heading_name(heading))
  Int(has_any(names, locality_headings))
    + if has_any(names, pair_headings) { 2 } else { coordinate_columns(names) }
}

fn paper_layout(header: Header) -> Layout {
  names = header.headings.map(heading => tidying.heading_name(heading))
  named = Header { ..header, headings: names }
  if coordinate_columns(names) < 2 and has_any(names, pair_headings) {
    layout = find_columns(named, locality_headings, pair_headings, pair_headings)
    letters = tidying.pair_letters(header.headings[layout.latitude])
    return Layout { ..layout, form: :paper_pairs(letters) }
  }

  layout = find_columns(named, locality_headings, latitude_headings, longitude_headings)
  (first, second) = (header.headings[layout.latitude], header.headings[layout.longitude])
  Layout { ..layout, form: :paper_columns(tidying.column_letters(first, second)) }
}
