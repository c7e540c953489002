test "a heading loses its ending in brackets, and then a full stop" {
  expect heading_name(
    each("lat", "lat.", "lat(s)", "lat. (wgs84)", "lat\n()", "lat .\u{a0}(°)", "lat (deg. (wgs84))")
  ) == "lat"
  expect heading_name("lat..") == "lat."
  expect heading_name("lat (s).") == "lat (s)"
  expect heading_name("lat (s) (wgs84)") == "lat (s)"
}

test "other brackets stay" {
  heading = each("", ")", "lat (s", "lat s)", "lat (s))", "(s) lat", "lat [s]")
  expect heading_name(heading) == heading
}

fn atlas_of(names: [Str]) -> Atlas {
  rows = names.map(name => "\"{name}\",0,1,0,1\n")
  regions.read_atlas("region,south,north,west,east\n{rows.join("")}")
}

test "a locality's region is its longest start that has a box, or else its ending" {
  atlas = atlas_of(["Peru", "Peru: Cusco", "Peru: Puno, Lampa", "Korea, South", "Georgia"])
  (cell, name) = each(
    ("PERU: Cusco, Río Urubamba", "PERU: Cusco"),
    ("Peru: Cusco", "Peru: Cusco"),
    ("Peru: Cusco Valley", "Peru"),
    ("Peru:Cusco", "Peru"),
    ("Peru\u{a0}; Cusco", "Peru"),
    ("Peru: Puno, Lampa; 3 km N", "Peru: Puno, Lampa"),
    ("Peru: Puno, Ilave", "Peru"),
    ("Peru, Georgia", "Peru"),
    ("Korea, South: Jeju", "Korea, South"),
    ("Tbilisi; old town, Georgia", "Georgia"),
    ("Tbilisi, old town;Georgia", "Georgia"),
  )
  expect region(cell, atlas) == name
}

test "one with no box is named by what's before its first colon, or else whole" {
  atlas = atlas_of(["Peru", "Korea, South", "Georgia"])
  expect region(each("USA: Atlanta, Georgia", "USA : Georgia: Atlanta"), atlas) == "USA"

  cell = each("", "Peruvian coast", "Jeju, Korea, South", "Lima, Peru.", "Lima, Peru,", ": Peru")
  expect region(cell, atlas) == cell
}

test "a cell that just says there are no coordinates is blank" {
  expect coordinate(each("", "NA", "na", "N/A", "n/A", "Unknown", "?", "-", "–", "—")) == ""

  cell = each("N.A.", "N / A", "??", "--", "−", "unknown?", "none", "-1")
  expect coordinate(cell) == cell
}
