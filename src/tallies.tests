import ./dialects { Dialect }
import ./layouts { SpecimenSchema }
import ./queries { Kept, kept_in }
import ./separators
import ./sheets

fn table_of(text: Str) -> Findings {
  atlas = regions.read_atlas("region,south,north,west,east\nA,0,1,0,1\nB,2,3,2,3\n")
  source = separators.source_of(text, headings => Dialect.standard.score(headings))
  var sheet = sheets.open(source, header => SpecimenSchema {
    layout: Dialect.standard.find_layout(header),
    atlas,
  })

  var tally = Tally.new()
  while sheet.next() {
    tally.add_row(sheet.row(), sheet.line(), sheet.schema.layout, atlas)
  }

  tally.into_findings()
}

test "records are grouped by batch and region, however the region is spelled" {
  found = table_of("lat,lon,region,batch\n1,2,A,Li\n3,3,B,Li\n5,6,a,Li\n7,8,A,\n")
  batches = found.batches
  expect List.filled_by(batches.size(), at => (batches.name(at), batches.groups_of(at)))
    == [("Li", (0, 2)), ("", (2, 3))]
  expect batches.groups.map(g => (g.region, g.first_line, g.inside.count, g.outside_start))
    == [(0, 2, 0, 0), (1, 3, 1, 2), (0, 5, 0, 2)]
}

test "a record keeps its cells as they were typed" {
  found = table_of("catalogNumber,country,decimalLatitude,decimalLongitude\nÅ 1,A,0°2′E,−0\n")
  expect kept_in(found.queries)
    == [Kept { line: 2, reason: :wrong_letter, cells: ["Å 1", "0°2′E", "−0"] }]
}

test "a record that can't be tested is kept with the reason" {
  found = table_of("region,lat,lon\nA,1,5,2\nA,?,\nA,1,200\n,1,2\nC,1,2\nA,,\nc,1,2\n")
  expect kept_in(found.queries).map(query => (query.line, query.reason))
    == [(2, :extra_cells), (3, :bad_cells), (4, :bad_cells), (5, :no_region)]
  expect found.unknown_regions.values() == [UnknownRegion { name: "C", first_line: 6, count: 2 }]
  expect found.counts == Counts { rows: 7, untested: 4, unlocated: 1 }
}

table Sample | text: Str {
  blank      | ""
  known      | "A"
  unknown    | "C"
  number     | "1.5"
  letter     | "2N"
}

test "every row is accounted for exactly once" (rows: List<List<Sample>>) {
  text = rows.map(row => "\nname" + row.map(cell => ",{cell.text}").join("")).join("")
  found = table_of("id,region,lat,lon,batch{text}")
  Counts { inside, explained, unexplained, untested, unlocated, .. } = found.counts
  unknown = found.unknown_regions.values().sum(region => region.count)
  expect found.counts.rows == rows.size
  expect inside + explained + unexplained + untested + unlocated + unknown == rows.size

  lines = kept_in(found.queries).map(query => query.line)
  expect lines.size == explained + unexplained + untested
  expect lines.is_sorted() and Set.of(lines).size == lines.size
}

test "a paper's localities aren't remembered, but only their regions" {
  atlas = regions.read_atlas("region,south,north,west,east\nA,0,1,0,1\n")
  layout = Layout {
    width: 2,
    name: none,
    batch: none,
    region: 0,
    latitude: 1,
    longitude: 1,
    form: :paper_pairs(tidying.Letters {}),
  }

  var tally = Tally.new()
  for line in 1..=100 {
    cells: List<Text> = [if line % 2 == 0 { "A: site {line}" } else { "site {line}, A" }, "1; 1"]
    tally.add_row(Row { cells }, line, layout, atlas)
  }

  expect tally.regions.keys() == ["A"]
  expect tally.into_findings().counts == Counts { rows: 100, inside: 100 }
}
