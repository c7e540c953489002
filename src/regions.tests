import ./globe { Point, degree }

fn atlas_of(rows: Str) -> Atlas { read_atlas("region,south,north,west,east\n{rows}") }

fn Atlas.holds(self, name: Str, latitude: Int, longitude: Int) -> Bool {
  index = @find(name) else panic("no such region")
  point = Point { latitude: i32(latitude * degree), longitude: i32(longitude * degree) }
  globe.is_inside(point, @regions[index].boxes)
}

fn refusal(row: Str) -> Text {
  _ = atlas_of(row) catch e { return e.reason }
  "accepted"
}

test "a region has every box that names it, in any case" {
  atlas = atlas_of("Perú,-19,0,-82,-68\nFiji,21°S,12°S,176°E,178°W\nPERÚ,5,6,7,8\n")
  expect atlas.regions.map(region => region.name) == ["Perú", "Fiji"]
  expect atlas.holds("perú", -10, -70) and atlas.holds("Perú", 5, 8)
  expect atlas.holds("Fiji", -17, each(178, -179))
  expect not atlas.holds("Fiji", -10, -70)
  expect atlas.find("Peru") is none
  expect atlas.doubtful_lines == []
}

test "each box is read, however its line ends" {
  ends = ["\n", "\r\n", "\r"]
  atlas = read_atlas(
    "region,south,north,west,east,notes{each(ends)}A,0,1,2,3,x{each(ends)}B,0,1,3,2,y{each(ends)}"
  )
  expect atlas.regions.map(region => region.name) == ["A", "B"] and atlas.doubtful_lines == [3]
}

test "a box whose west and east look mixed up is noted" {
  expect atlas_of("A,0,1,2,3\nPeru,-19,0,-68,-82\n").doubtful_lines == [3]
  expect atlas_of("A,0,1,89.9,-90\nB,0,1,90,-90\nC,0,1,1,1\n").doubtful_lines == [2]
}

test "any box that's over 180° wide is noted, apart from the whole circle" {
  edges = each("-178,176.8", "-90,90.000001", "-180,179.9", "-179.9,180", "180,179")
  expect atlas_of("A,0,1,{edges}\n").doubtful_lines == [2]

  others = each("-90,90", "0,180", "-180,180", "180°W,180°E", "180,-180")
  expect atlas_of("A,0,1,{others}\n").doubtful_lines == []
}

test "a box that makes no sense is refused" {
  expect refusal("A,2,1,3,4") == "the south edge is north of the north edge"
  expect refusal(each("A,1,91,3,4", "A,1,2°75',3,4")) == "the north edge is out of range"
  expect refusal("A,1,2,3,181") == "the east edge is out of range"
  expect refusal("A,1,2,3N,4") == "the west edge is marked as a latitude"
  expect refusal("A,1,2,3") == "the east edge is missing"
  expect refusal("A,1,2,3,4,5") == "the row has more cells than there are headings"
  expect refusal(",1,2,3,4") == "the region has no name"
  expect refusal("") == "there are no boxes"
}

test "a stray quote in the headings can't hide a box" {
  expect read_atlas(
    "region,south,north,west,east,\"notes\nA,0,1,2,3°0'0\"\nB,0,1,2,3\n"
  ) fails Unusable {
    line: 1,
    reason: "a stray quote joins this row to the next",
    lines_in_quotes: 0,
  }
}

test "ditto marks can't shift a box's edges" {
  expect read_atlas("region,a,b,south,north,west,east,area\nA,\",\",0,1,2,3,4\n") fails Unusable {
    line: 2,
    reason: "a lone quote, such as a ditto mark, joins two of this row's cells",
    lines_in_quotes: 0,
  }
}
