// Which rows are refused for their quotes. long_rows.tests has those that are only pointed out, and
// sources.tests has quoting that isn't valid CSV.
import sim
import server/scenarios { CommandResult, run_command, write_file }
import ./dialects { Dialect }
import ./main { with_tool }
import ./regions
import ./samples { any_headings, any_record, typed }
import ./tables { records_in, report_on, small_sizes }

// Ditto marks.

const nigeria = "region,south,north,west,east\nNigeria,4,14,2.6,14.7\n"
const two_dittos = "a lone quote, such as a ditto mark, joins two of this row's cells"

test "two ditto marks stop the run, however many cells their row has" with scenarios {
  with_tool(() => {
    write_file("more", "{nigeria}Kenya,-4.7,5,33.9,41.9\n")
    row = each(
      `b,Nigeria,",",27,5,10,`,
      `b,Kenya,",",-1.9,36.9,2,`,
      `b,Nigeria,",2020,",5,10,wet, dark`,
    )
    table = "id,region,collector,date,lat,lon,elev\na,Nigeria,Li,2020,7,5,10,\n{row}\n"
    expect run_command("{each("", "--paper ")}-r more -", input: table)
      == CommandResult { exit_code: 2, stderr: "proofread: standard input, line 3: {two_dittos}\n" }
  })
}

test "two ditto marks in a box's row stop the run, though it has a spare cell" with scenarios {
  with_tool(() => {
    write_file(
      "marked",
      "region,source,year,south,north,west,east,area\nKenya,\",\",-4.7,5,33.9,41.9,58,\n",
    )
    expect run_command("-r marked -", input: "region,lat,lon\nKenya,-1.9,36.9\n")
      == CommandResult { exit_code: 2, stderr: "proofread: marked, line 2: {two_dittos}\n" }
  })
}

test "a fault in the headings' quotes is reported before a heading that's missing" with scenarios {
  with_tool(() => {
    (table, reason) = each(
      ("region;\";\";lat\nPeru;a;b;-12\n", two_dittos),
      ("region\tlat\tlon\t\"note\nPeru\t-12\t-70\tlitter\n", "a quote isn't closed"),
    )
    expect run_command("-r boxes -", input: table)
      == CommandResult { exit_code: 2, stderr: "proofread: standard input, line 1: {reason}\n" }
  })
}

test "a full row's cell may begin or end with the separator" with scenarios {
  with_tool(() => {
    write_file("more", nigeria)
    table = """
      id,region,collector,date,lat,lon,elev
      a,Nigeria,", near river",2020,7,5,10,
      b,Nigeria,"Li, Wu,",2020,27,5,10,
      """
    stdout = """
      standard input: 2 records
        1 inside the stated region
        1 outside, where no slip would

      Queries for the author

      Line 3, b: 27, 5 is outside Nigeria.
        No common slip explains it. Could you check the coordinates and the region?

      """
    expect run_command("-r more -", input: table) == CommandResult { exit_code: 1, stdout }
  })
}

test "ditto marks beside a record's cells never change its verdict" (count: u8) {
  (headings, separator) = (any_headings(), sim.one_of([",", ";", "\t"]))
  rows = List.filled_by(1 + count % 4, _ => any_record(headings, ["1", "36", "ditto"]))
  in_words = typed([headings] + rows, separator)
  table = in_words.replace("ditto", sim.one_of(["\"", "\" "]))
  trace(table)
  if records_in(table) is none { return }

  expect report_on(table) == report_on(in_words)
}

// Returns what may be typed beside a quote within a cell. It's usually nothing.
fn any_padding(separator: Str) -> Text {
  spaces = ["", "", "", " ", "  ", "\t", "\u{a0}", "\u{2009} ", "\u{3000}", "\u{200b}"]
  sim.one_of(spaces).replace(separator, " ")
}

// Makes two of the cells ditto marks, and then ends the row in any way.
fn add_two_dittos(edit cells: List<Text>, separator: Str) {
  second = 1 + Sim.below(cells.size - 1)
  first = Sim.below(second)
  for edit cell in cells[first..second] { cell = cell.replace("\"", "") }

  cells[first] = sim.one_of(["\"", "\"", " \""]) + any_padding(separator)
  cells[second] = any_padding(separator) + sim.one_of(["\"", "\"", "\" "])
  if Sim.below(4) == 0 { cells.truncate(second + 1) }
  for _ in 0..Sim.below(2 * cells.size) { cells.push(sim.one_of(["", "", "1", "5\"", "\"a\""])) }
}

test "two ditto marks on one line stop the run, whatever follows them" (
  count: u8,
  buffer: u8,
  section: u8,
  dialect: Dialect,
) {
  (headings, separator) = (any_headings(), sim.one_of([",", ";", "\t", "|"]))
  var rows = [headings] + List.filled_by(count % 8, _ => any_record(headings, ["", "1", "Åberg"]))
  at = Sim.below(rows.size)
  if at > 0 and Sim.below(4) == 0 { rows[at] = headings.map(_ => "") }

  // Without any of these, nothing would show which separator the table has.
  if at == 0 {
    rows[0].remove(headings.find("lon") else panic("there's a longitude"))
  }

  add_two_dittos(edit rows[at], separator)
  if at == 0 { rows[0].push("lon") }

  table = typed(rows, separator)
  trace(table)
  expect report_on(table, small_sizes(buffer, section), dialect) == "line {at + 1}: {two_dittos}"
}

test "two ditto marks in any row of the boxes stop the run" (count: u8) {
  separator = sim.one_of([",", ";", "\t", "|"])
  headings: List<Text> = ["region", "source", "year", "south", "north", "west", "east"]
  box: List<Text> = ["Kenya", "atlas", "2020", "1", "2", "3", "4"]
  var rows = [headings] + List.filled(1 + count % 3, box)
  at = Sim.below(rows.size)
  add_two_dittos(edit rows[at], separator)
  if at == 0 { rows[0].push("south") }

  text = typed(rows, separator)
  trace(text)
  expect regions.read_atlas(text) fails fault
    and fault == Unusable { line: at + 1, reason: two_dittos }
}

test "a full row is accepted if its cell has the separator at just one end" (count: u8) {
  (headings, separator) = (any_headings(), sim.one_of([",", ";", "\t", "|"]))
  (start, end) = (any_padding(separator), any_padding(separator))
  notes = ["{separator} near river", "Li{separator} Wu{separator}", "é{separator}é", ""].map(
    text => "\"{start}{text}{end}\""
  )
  rows = List.filled_by(count % 4, _ => any_record(headings, notes.map(text => text[..])))
  table = typed([headings] + rows, separator)
  trace(table)
  expect records_in(table) == rows.size
}

// Stray quotes that stop the run.

test "a stray quote can't hide a record" with scenarios {
  with_tool(() => {
    (line, table) = each(
      (2, "region,place,lat,lon\nPeru,\" ,12,70\nPeru,\" ,-12,-70\n"),
      (2, "region,place,lat,lon\nPeru,\"Cusco,12,70\nPeru,by the pipe of 5\",-12,-70\n"),
      (2, "region,lat,lon,notes\nPeru,-12,-70,\"old road\nPeru,12,70°30'45\"\n"),
      (2, "id,region,lat,lon,note\nA,Peru,-1,-70,\"old road\nB,Peru,1,2,pipe 5\"\n"),
      (1, "region,lat,lon,\"notes\nPeru,12,70°30'45\"\n"),
    )
    run = run_command("-r boxes -", input: table)
    expect (run.exit_code, run.stdout) == (2, "")
    expect run.stderr.starts_with("proofread: standard input, line {line}: a ")
    expect run.stderr.ends_with(" joins this row to the next\n")
  })
}

test "a stray quote can't hide a box" with scenarios {
  with_tool(() => {
    write_file(
      "two",
      "region,south,north,west,east,source\nPeru,-19,0,-82,-68,\"atlas\nPeru,-13,-12,70,71°0'0\"\n",
    )
    expect run_command("-r two bad") == CommandResult {
      exit_code: 2,
      stderr: "proofread: two, line 2: a stray quote joins this row to the next\n",
    }
  })
}

test "two quotes in one row can't shift its coordinates" with scenarios {
  with_tool(() => {
    row = each("Kenya,\",\",50,1,36", "Kenya,x,\"old road,50,1°2'3\",")
    run = run_command("-r boxes -", input: "region,species,place,lat,lon,height\n{row}\n")
    expect (run.exit_code, run.stdout) == (2, "")
    expect run.stderr.starts_with("proofread: standard input, line 2: a ")
    expect run.stderr.ends_with(" joins two of this row's cells\n")
  })
}

test "wherever quotes stray, each record is counted or the table is refused" (count: u8) {
  (headings, separator) = (any_headings(), sim.one_of([",", ";", "\t"]))
  var rows = [headings] + List.filled_by(1 + count % 4, _ => any_record(headings, ["", "x", "5\""]))
  for _ in 0..1 + Sim.below(2) {
    row = Sim.below(rows.size)
    column = headings.find("notes 0") else panic("there are notes")
    rows[row][column] = sim.one_of(["\"", "\" ", " \"", "\"\u{a0}", "\"old road", "\" 2 km N"])
  }

  table = typed(rows, separator)
  trace(table)
  if records_in(table) is some(counted) { expect counted == rows.size - 1 }
}

test "a quoted name that takes in other coordinates is a stray quote" {
  table = each(
    "region,lat,lon\n\"Chad,1,36\nKenya\",1,36\n",
    "lat,lon,region,notes\n1,2,\"Chad,x\n9,36,Kenya,pipe 5\"\n",
    "region\tsite\tlat\tlon\theight\n\"Kenya\tpipe 5\"\t1\t36\t20\n",
  )
  expect records_in(table) is none
}

test "a hidden record is found even if it has a stray quote of its own" {
  table = "region,a,lat,b,lon\nKenya,x,1,\"old road,1\nKenya,5\",1,\"new road,1°2'3\"\n"
  expect records_in(table) is none
}

test "a hidden record is found even if its row has a cell that's rightly quoted" {
  table = "a,region,lat,lon,b\n\"Nairobi, 3 km N\",Kenya,1,36,\"old road\nx,Kenya,9,36,5\"\n"
  expect records_in(table) is none
}

// Cells that are rightly quoted, and mustn't stop it.

test "a cell that really has several lines or separators is accepted" (count: u8) {
  (headings, separator) = (any_headings(), sim.one_of([",", ";", "\t"]))
  prose = [
    "Nairobi, Kenya",
    "Nairobi,\nKenya",
    "given as\n1.5, 36.5",
    "a, 1, 2, 3,\n4; 5; 6; 7\n8\t9\t1\t2",
  ]
  notes = prose.map(text => "\"{text}\"") + ["", "x"]
  var rows = List.filled_by(count % 4, _ => any_record(headings, notes.map(text => text[..])))
  for edit row in rows {
    if row.last() == "" and Sim.below(2) == 0 { row.pop() }
  }

  table = typed([headings] + rows, separator)
  trace(table)
  expect records_in(table) == rows.size
}

test "a row is accepted if its coordinates are bad, but are rightly quoted" (count: u8) {
  headings = any_headings()
  notes: List<Str> = ["", "x", "\"Nairobi, Kenya\"", "\"Nairobi,\nKenya\""]
  var rows = List.filled_by(count % 4, _ => any_record(headings, notes))
  for edit row in rows {
    for heading in ["lat", "lon"] {
      column = headings.find(heading) else panic("there are coordinates")
      row[column] = sim.one_of(["1", "", "?", "\"1,5\"", "\"-180,5\"", "\"1.5, 36.5\""])
    }

    if row.last() == "" and Sim.below(2) == 0 { row.pop() }
  }

  table = typed([headings] + rows, ",")
  trace(table)
  expect records_in(table) == rows.size
}

test "a line break or a tab in a name isn't a stray quote, though part of the name has a box" {
  table = each(
    "region;batch;lat;lon\n\"La Selva,\nKenya\";Li;1;36\n",
    "lat,lon,region\n1,36,\"Kenya\r\nHighlands\"\n",
    "lat\tlon\tregion\tnotes\n1\t36\t\"Kenya\tHighlands\"\n",
  )
  expect records_in(table) == 1
}

test "a bad coordinate with a quoted comma gets a query, and doesn't stop the run" {
  coordinates = each("1,\"-180,79\"", "\"1,5\",", "\"1.5, 36.5\",")
  expect records_in("region,lat,lon,notes\nKenya,{coordinates}{each("", ",\"a\nb\"")}\n") == 1
}

test "the end of one cell and the start of the next aren't taken for a record" {
  table = "region,a,lat,lon,b,c\nFiji,x,1,1,\"Nairobi,\nKenya\",\"a, 1, 2,\n3\"\n"
  expect records_in(table) == 1
}
