import ./globe { degree }

fn table_of(text: Str) -> Table {
  read_table(text, regions.read_atlas("region,south,north,west,east\nA,0,1,0,1\nB,2,3,2,3\n"))
}

test "records are grouped by batch and region, however those are spelled" {
  found = table_of("lat,lon,region,batch\n1,2,A,Li\n3,4,B,Li\n5,6,a,LI\n7,8,A,\n")
  expect found.batches == ["Li", ""]
  expect found.groups.map(group => (group.batch, group.region, group.records.map(r => r.line)))
    == [(0, 0, [2, 4]), (0, 1, [3]), (1, 0, [5])]
  expect found.groups[0].positions[1].latitude.written == 5 * degree
  expect found.groups[0].positions[1].longitude.written == 6 * degree
}

test "a record keeps its cells as they were typed" {
  found = table_of("catalogNumber,country,decimalLatitude,decimalLongitude\nÅ 1,A,1°2′E,−3\n")
  record = found.groups[0].records[0]
  expect found.cells_of(record) == Cells { name: "Å 1", latitude: "1°2′E", longitude: "−3" }
  expect record.has_wrong_letter
}

test "a record that can't be tested is kept with the reason" {
  found = table_of("region,lat,lon\nA,1,5,2\nA,?,\nA,1,200\n,1,2\nC,1,2\nA,,\nc,1,2\n")
  expect found.problems.map(((record, problem)) => (record.line, problem)) == [
    (2, :extra_cells),
    (3, :bad_cells(:unreadable, :blank)),
    (4, :bad_cells(none, :too_large)),
    (5, :no_region),
  ]
  expect found.unknown_regions.values() == [UnknownRegion { name: "C", lines: [6, 8] }]
  expect found.unlocated_lines == [7]
}

table Sample | text: Str {
  blank      | ""
  known      | "A"
  unknown    | "C"
  number     | "1.5"
  letter     | "2N"
}

test "every row is accounted for exactly once" (rows: List<List<Sample>>) {
  text = rows.map(row => "\nname" + row.map(cell => ",{cell.text}").join("")).join("")
  found = table_of("id,region,lat,lon,batch{text}")
  lines = found.groups.flat_map(group => group.records.map(record => record.line))
    + found.problems.map(problem => problem.0.line)
    + found.unknown_regions.values().flat_map(region => region.lines)
    + found.unlocated_lines
  expect found.row_count == rows.size
  expect lines.sorted() == List.filled_by(rows.size, i => i + 2)
}
