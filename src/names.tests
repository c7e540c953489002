// How the spaces in a name are matched and shown.
import sim
import server/scenarios { CommandResult, run_command, write_file }
import ./dialects { Dialect }
import ./main { with_tool }
import ./regions
import ./samples { typed }
import ./tables { ReadSizes, TableReader, review_of }

const costa_rica = "region,south,north,west,east\nCosta Rica,8,11.3,-86,-82.5\n"

test "any run of spaces in the name of a region or a batch matches one space" with scenarios {
  with_tool(() => {
    write_file("more", costa_rica)
    table = """
      id,region,batch,lat,lon
      a,Costa\u{a0}Rica,A. Li,10.75,84.75
      b,Costa  Rica,A.\u{a0}Li,9.8,83.9
      c,CostaRica,A. Li,10,-84
      """
    stdout = """
      standard input: 3 records
        2 outside, where a slip would explain it
        1 not checked, as there's no box for "CostaRica" (first on line 4)

      Slips shared by a batch

      Batch A. Li: wrong sign in the longitude.
        This would explain 2 of the 2 records outside.

      Queries for the author

      Line 2, a: 10.75, 84.75 is outside Costa Rica.
        Should it be 10.75°N, 84.75°W (wrong sign in the longitude)?

      Line 3, b: 9.8, 83.9 is outside Costa Rica.
        Should it be 9.8°N, 83.9°W (wrong sign in the longitude)?

      """
    expect run_command("-r more -", input: table) == CommandResult { exit_code: 1, stdout }
  })
}

test "a run of spaces matches one space in the boxes, and in a paper's locality" with scenarios {
  with_tool(() => {
    write_file("more", "{costa_rica}Costa\u{a0}Rica,5.4,5.6,-87.2,-87\n")
    table = """
      id,locality,"Coordinates (°N, °W)"
      a,"COSTA  RICA: Isla del Coco",5.53 – 87.06
      b,"Heredia, Costa\u{202f}Rica",10.43 – 84.01
      """
    expect run_command("--paper -r more -", input: table)
      == CommandResult { stdout: "standard input: 2 records\n  2 inside the stated region\n" }
  })
}

test "a name is shown as it's first typed, and its line break is still pointed out" with scenarios {
  with_tool(() => {
    write_file("more", costa_rica)
    table = "region,lat,lon\n\"Costa\r\nRica\",10,-84\nEl  Salvador,1,2\nEl\tSalvador,1,2\n"
    stdout = """
      standard input: 3 records
        1 inside the stated region
        2 not checked, as there's no box for "El  Salvador" (first on line 4)
        Rows of several lines, which may hide records: lines 2-3

      """
    expect run_command("-r more -", input: table) == CommandResult { exit_code: 1, stdout }
  })
}

test "a name with no box is shown with a mark for its line break" with scenarios {
  with_tool(() => {
    write_file("more", "{costa_rica}Guinea,7,13,-15,-7\n")
    table = """
      region,lat,lon
      "Papua New
      Guinea",-6,145
      Papua New Guinea,-7,146
      Guinea,10,-10
      """
    stdout = """
      standard input: 3 records
        1 inside the stated region
        2 not checked, as there's no box for "Papua New\u{fffd}Guinea" (first on line 2)
        Rows of several lines, which may hide records: lines 2-3

      """
    expect run_command("-r more -", input: table) == CommandResult { exit_code: 1, stdout }
  })
}

// Types each of the name's spaces as a run of any kinds of space, and quotes it if need be.
fn respaced(name: Str) -> Text {
  spaces = [" ", " ", "\t", "\n", "\r\n", "\u{85}", "\u{a0}", "\u{2009}", "\u{2028}", "\u{3000}"]
  var out = ""
  for char in name.chars {
    if char != ' ' {
      out.push_char(char)
      continue
    }

    for _ in 0..1 + Sim.below(3) { out.add(sim.one_of(spaces)) }
  }

  if out.has('\n') { "\"{out}\"" } else { out }
}

// What a report says, without any names or line numbers.
fn findings_in(
  rows: [List<Text>],
  boxes: [List<Text>],
  sizes: ReadSizes,
  dialect: Dialect,
) -> Text {
  atlas = regions.read_atlas("region,south,north,west,east\n" + typed(boxes, ","))
  table = "region;batch;lat;lon\n" + typed(rows, ";")
  reviewed = review_of(table, TableReader { atlas, sizes, dialect })
  unknown = reviewed.unknown_regions.map(region => region.count)
  "{reviewed.counts} {unknown} {reviewed.batches.map(batch => batch.patterns)}"
}

test "how the spaces inside a name are typed never changes a verdict, a count or a shared slip" (
  count: u8,
  section: u8,
  dialect: Dialect,
) {
  boxes: List<List<Text>> = [
    ["Costa Rica", "8", "11", "-86", "-82"],
    ["Costa Rica", "5", "6", "-88", "-87"],
    ["Costa Rica: Isla del Caño", "8", "9", "-84", "-83"],
  ]
  names = [
    "Costa Rica",
    "CostaRica",
    "El Salvador",
    "COSTA RICA: Isla del Caño",
    "La Selva, Costa Rica",
  ]
  rows = List.filled_by(count % 32, _ => {
    cells: List<Text> = [
      sim.one_of(names),
      sim.one_of(["A. Li", "A.Li", "J. de la Peña"]),
      sim.one_of(["10", "5.5"]),
      sim.one_of(["-84", "84", "87.5"]),
    ]
    cells
  })

  sizes = ReadSizes { min_section: 1 + Int(section) }
  (odd_rows, odd_boxes) = (
    rows.map(row => row.map(cell => respaced(cell))),
    boxes.map(row => row.map(cell => respaced(cell))),
  )
  trace((odd_rows, odd_boxes))
  expect findings_in(odd_rows, odd_boxes, sizes, dialect)
    == findings_in(rows, boxes, sizes, dialect)
}
