import sim
import ./slips { Readings }

test "a heading loses its ending in brackets, and then a full stop" {
  expect heading_name(
    each("lat", "lat.", "lat(s)", "lat. (wgs84)", "lat\n()", "lat .\u{a0}(°)", "lat (deg. (wgs84))")
  ) == "lat"
  expect heading_name("lat..") == "lat."
  expect heading_name("lat (s).") == "lat (s)"
  expect heading_name("lat (s) (wgs84)") == "lat (s)"
}

test "a heading keeps any brackets that aren't a round pair at its end" {
  heading = each("", ")", "lat (s", "lat s)", "lat (s))", "(s) lat", "lat [s]")
  expect heading_name(heading) == heading
}

fn atlas_of(names: [Str]) -> Atlas {
  rows = names.map(name => "\"{name}\",0,1,0,1\n")
  regions.read_atlas("region,south,north,west,east\n{rows.join("")}")
}

test "a locality's region is its longest start that has a box, or else its ending" {
  atlas = atlas_of(["Peru", "Peru: Cusco", "Peru: Puno, Lampa", "Korea, South", "Georgia"])
  (cell, name) = each(
    ("PERU: Cusco, Río Urubamba", "PERU: Cusco"),
    ("Peru: Cusco", "Peru: Cusco"),
    ("Peru: Cusco Valley", "Peru"),
    ("Peru:Cusco", "Peru"),
    ("Peru\u{a0}; Cusco", "Peru"),
    ("Peru: Puno, Lampa; 3 km N", "Peru: Puno, Lampa"),
    ("Peru: Puno, Ilave", "Peru"),
    ("Peru, Georgia", "Peru"),
    ("Korea, South: Jeju", "Korea, South"),
    ("Tbilisi; old town, Georgia", "Georgia"),
    ("Tbilisi, old town;Georgia", "Georgia"),
  )
  expect region(cell, atlas) == name
}

test "a locality with no box is named by what's before its first colon, or else whole" {
  atlas = atlas_of(["Peru", "Korea, South", "Georgia"])
  expect region(each("USA: Atlanta, Georgia", "USA : Georgia: Atlanta"), atlas) == "USA"

  cell = each("", "Peruvian coast", "Jeju, Korea, South", "Lima, Peru.", "Lima, Peru,", ": Peru")
  expect region(cell, atlas) == cell
}

test "a cell that just says there are no coordinates is blank" {
  expect coordinate(each("", "NA", "na", "N/A", "n/A", "Unknown", "?", "-", "–", "—")) == ""

  cell = each("N.A.", "N / A", "??", "--", "−", "unknown?", "none", "-1")
  expect coordinate(cell) == cell
}

test "a cell that can be cut in just one way is a pair" {
  (first, second) = each(
    ("-12.83", "-72.29"),
    ("12,83", "72,29"),
    ("12°49′S", "72°17′W"),
    ("S 12 49 30", "W 72 17 05"),
    ("-12 49 30", "-72 17 05"),
  )
  cut = each(", ", " , ", ";", "/", "\u{a0}/\t", ",\n")
  expect coordinates("{first}{cut}{second}") == (first, second)
}

test "spaces alone can cut a pair" {
  space = each(" ", "   ", "\t", "\u{a0} ", "\u{2003}", "\r\n")
  expect coordinates("-12 49 30{space}-72 17 05") == ("-12 49 30", "-72 17 05")
  expect coordinates("-12,83{space}-72,29") == ("-12,83", "-72,29")
}

test "spaces beside a comma aren't a cut of their own" {
  expect coordinates(each("12.5 ,70", "12.5  ,70", "12.5, 70")) == ("12.5", "70")
}

test "a cell that can be read in several ways, or in none, isn't a pair" {
  expect coordinates(
    each("12 30 S", "12,83", "12 75", "12 49 72 17", "12°49′ S 72°17′", "12,83,72", "1 2 3 4 5 6 7")
  ) is none
  expect coordinates("12,83 72,29") is none  // It might be 12, and 83°72.29′.
  expect coordinates(each("12", "12;", "/", "NA, NA", "1.5, 720.9", "-12N, 3", "1; 2; 3")) is none
}

// Returns what a cell's latitude and longitude come to, if it's a pair.
fn position_in(cell: Str, letters: Letters) -> (Readings, Readings)? {
  (latitude, longitude) = try coordinates(cell, letters)
  (notation.parse(latitude).readings, notation.parse(longitude).readings) catch _ {
    panic("a pair can be read")
  }
}

test "a dash between spaces is only read if it makes no difference what it meant" (
  heading: Letter?,
) {
  letters = Letters { first: heading.map(_ => Letter.north), second: heading }
  (first, second) = (
    sim.one_of(["0.9", "-12.83", "− 12", "12°49′", "S 12 49 30", "W 72.5"]),
    sim.one_of(["39.9", "72,29", "72°17′", "72.29 W", "12.5s", "39.9 E", "0.9N"]),
  )
  (before, after) = (sim.one_of([" ", "\u{a0} ", "\n"]), sim.one_of([" ", "  ", "\t", "\u{202f}"]))
  dash = sim.one_of(["-", "–", "−"])

  as_a_cut = position_in("{first}; {second}", letters)
  as_a_sign = position_in("{first}; -{second}", letters)
  expect position_in("{first}{before}{dash}{after}{second}", letters)
    == if as_a_cut == as_a_sign { as_a_sign } else { none }

  // It can only be a sign if it touches its number, or follows a cut.
  expect position_in("{first}{before}{dash}{second}", letters) == as_a_sign
  cut = sim.one_of([",", ";", " /"])
  expect position_in("{first}{cut}{before}{dash}{after}{second}", letters) == as_a_sign
}

test "the latitude comes first, unless both letters say otherwise" {
  expect coordinates(each("72°W 12°S", "12°S 72°W")) == ("12°S", "72°W")
  expect coordinates("e 48; n 18") == ("n 18", "e 48")

  (first, second) = each(("72 W", "-12"), ("-72", "12 S"), ("72 W", "12 E"), ("72 N", "12 S"))
  expect coordinates("{first}; {second}") == (first, second)
}

test "a heading's brackets may give a hemisphere" {
  expect column_letters(each("lat (s)", "Lat.(°S)", "lat ( °\u{a0}\ns )"), "long (n)")
    == Letters { first: :south, second: :north }
  expect pair_letters(each("coordinates (e,n)", "coordinates ( °E , ° n)"))
    == Letters { first: :east, second: :north }
}

test "a look-alike does for the degree sign" {
  (one, other) = (each("°", "º", "˚"), each("°", "º", "˚ "))
  letters = Letters { first: :south, second: :west }
  expect column_letters("lat ({one}s)", "long ({other}W)") == letters
  expect pair_letters("coordinates ({one}S, {other}w)") == letters
  expect column_letters("lat ({one}{other}s)", "long (w{one})") == Letters {}
}

test "anything but a hemisphere in a heading's brackets is ignored" {
  ending = each(
    "",
    "()",
    "(°)",
    "(s°)",
    "(°°s)",
    "(os)",
    "(:s)",
    "(south)",
    "(n/s)",
    "((s))",
    "(s, wgs84)",
  )
  expect column_letters("lat {ending}", "long (s, w)") == Letters {}
  expect pair_letters("coordinates {ending}") == Letters {}
  expect pair_letters("coordinates ({each("s", "s,", ",w", "s w", "s; w", "s, w, e")})")
    == Letters {}
}

test "only a number with no sign or letter takes the heading's" {
  number = each("12.83", ",5", "0", "12°49′", "12 49 30", "12°75′", "200")
  expect coordinate(number, :south) == "{number} S"

  other = each("", "-12", "+12", "−12", "– 12", "12N", "s 12", "12..8", "12 m", "x")
  expect coordinate(other, :south) == other
}

test "a pair takes its letters after it's cut, and is put in order by them" {
  letters = Letters { first: :east, second: :north }
  expect coordinates("48.71/18.93", letters) == ("18.93 N", "48.71 E")
  expect coordinates("-48.71 -18.93", letters) == ("-18.93", "-48.71")
  expect coordinates("18 S, 48 W", letters) == ("18 S", "48 W")
  expect coordinates("18 S, 48", letters) == ("18 S", "48 N")
  expect coordinates("48 18", letters) is none
}

test "one coordinate that can't be read may pass for a pair" {
  expect coordinates("12.5 30 S") == ("12.5", "30 S")
  expect coordinates(each("12,30,5 S", "12,45", "12 45", "(12.5, 30.5)")) is none
}
