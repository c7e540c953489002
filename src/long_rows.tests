// The summary's line on rows of several lines.
import sim
import server/scenarios { CommandResult, run_command, write_file }
import ./main { with_tool }
import ./samples { any_headings, any_record, typed }
import ./tables { records_in, report_on, small_sizes }

const several_lines = "  Rows of several lines, which may hide records: lines"

test "a row that hides records which couldn't be tested is named" with scenarios {
  with_tool(() => {
    table = """
      id,region,lat,lon,note
      A,Peru,-1,-70,"old road
      B,Peru,12°3O′S,70°W,litter
      C,Chile,30,-70,pipe 5"
      D,Peru,-2,-70,litter
      """
    expect run_command("-r boxes -", input: table) == CommandResult {
      exit_code: 1,
      stdout: "standard input: 2 records\n  2 inside the stated region\n{several_lines} 2-4\n",
    }
  })
}

test "headings and records of several lines are named, whichever cell has the break"
    with scenarios {
  with_tool(() => {
    table = "\r\nid;region;note;lat;lon;\"Height\r\n(m)\"\r\n"
      + "A;Peru;\"under bark\r\n\r\nat night\";12,75;-70;200\r\n"
      + "B;Chile;\"wet\rlog\";-30;-70;10\r\n"
      + "C;Peru;\"no\nlabel\";;;\r\n"
      + "D;Peru;litter;-1;;5\r\n"
    stdout = """
      standard input: 4 records
        1 outside, where a slip would explain it
        1 unreadable or incomplete
        1 without coordinates
        1 not checked, as there's no box for "Chile" (first on line 7)
        Rows of several lines, which may hide records: lines 2-3, 4-6, 7-8, 9-10

      Queries for the author

      Line 4, A: 12,75, -70 is outside Peru.
        Should it be 12.75°S, 70°W (wrong sign in the latitude)?

      Line 11, D: the longitude is missing.
        Could you give the coordinates again?

      """
    expect run_command("-r boxes -", input: table) == CommandResult { exit_code: 1, stdout }
  })
}

test "the first ten rows of several lines are named, and the rest are counted" with scenarios {
  with_tool(() => {
    (count, more) =
      each((10, ""), (11, " and 1 more"), (12, " and 2 more"), (1244, " and 1,234 more"))
    table = "region,lat,lon,note\n" + "Peru,-1,-70,\"under\nbark\"\n".repeat(count)
    run = run_command("-r boxes -", input: table)
    named = "2-3, 4-5, 6-7, 8-9, 10-11, 12-13, 14-15, 16-17, 18-19, 20-21"
    expect run.exit_code == 1
    expect run.stdout.ends_with(" inside the stated region\n{several_lines} {named}{more}\n")
  })
}

test "a blank row of several lines isn't named, and nor is a box" with scenarios {
  with_tool(() => {
    write_file(
      "noted",
      "region,south,north,west,east,source\nPeru,-18.4,0,-81.4,-68.6,\"an old\natlas\"\n",
    )
    table =
      "region,lat,lon,note\nPeru,-1,-70,\"river, left bank\"\n,,,\" \n \"\nPeru,-2,-70,litter\n"
    expect run_command("-r noted -", input: table)
      == CommandResult { stdout: "standard input: 2 records\n  2 inside the stated region\n" }
  })
}

// Returns the first and last lines of each row that a report names.
fn named_rows(report: Str) -> List<(Int, Int)> {
  list = report.cut_text("which may hide records: lines ").1 else return []
  list.cut('\n').0.cut_text(" and ").0.split_text(", ").map(row => {
    (first, last) = row.cut('-')
    (first.to_int() else panic("it's a number"), last?.to_int() else panic("so is this"))
  })
}

// Returns a row of one line, which may be blank, or a record with any verdict.
fn any_line(headings: [Text]) -> List<Text> {
  if Sim.below(8) == 0 { return headings.map(_ => "") }

  var cells = any_record(headings, ["", "x", "pipe 5\"", "\"old road"])
  for heading in ["region", "lat", "lon"] {
    column = headings.find(heading) else panic("it's one of the headings")
    if Sim.below(3) == 0 {
      cells[column] = sim.one_of(["", "Chad", "12°3O′S", "\"Chad", "?\""])
    }
  }

  cells
}

test "whatever quotes hide, no line is passed over in silence" (
  count: u8,
  buffer: u8,
  section: u8,
) {
  (headings, separator) = (any_headings(), sim.one_of([",", ";", "\t"]))
  first_row = headings + [sim.one_of(["more", "more", "\"more"])]
  rows = [first_row] + List.filled_by(count % 12, _ => any_line(headings))
  table = typed(rows, separator)
  trace(table)
  if records_in(table) is none { return }

  report = report_on(table, small_sizes(buffer, section))
  named = named_rows(report)

  // Each line that isn't blank starts the headings or a counted record, or carries on a named row.
  var starts = 0
  for at, cells in rows {
    is_carried_on = named.any(((first, last)) => first < at + 1 <= last)
    if not is_carried_on and cells.any(cell => not cell.is_empty()) { starts += 1 }
  }

  expect report.starts_with("table: {(starts - 1).with_noun("record")}\n")
}

// Quotes the cell, and ends it with one or two line breaks. Returns how many.
fn add_line_breaks(edit cell: Text) -> Int {
  count = 1 + Sim.below(2)
  cell = "\"{cell.replace("\"", "\"\"")}{sim.one_of(["\n", "\r\n", "\r"]).repeat(count)}\""
  count
}

test "the same rows are named wherever a table is cut, and through a pipe" (
  count: u8,
  buffer: u8,
  section: u8,
) {
  headings = any_headings()
  var rows: List<List<Text>> = [headings]
  for _ in 0..count % 40 {
    rows.push(
      if Sim.below(6) == 0 { headings.map(_ => "") } else { any_record(headings, ["", "x"]) }
    )
  }

  var expected = List<(Int, Int)>(), line = 1
  for edit cells in rows {
    (first, is_blank) = (line, cells.all(cell => cell.is_empty()))
    for edit cell in cells {
      if Sim.below(8) == 0 { line += add_line_breaks(edit cell) }
    }

    if line > first and not is_blank { expected.push((first, line)) }
    line += 1
  }

  table = typed(rows, sim.one_of([",", ";", "\t"]))
  trace(table)
  report = report_on(table, small_sizes(buffer, section))
  expect named_rows(report) == expected.first_items(10)
  if expected.size > 10 {
    expect report.contains(" and {expected.size - 10} more\n")
  } else {
    expect not report.contains(" more\n")
  }
}
