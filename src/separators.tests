// Whole tables with each separator, and with headings that could mislead.
import sim
import server/scenarios { CommandResult, run_command }
import ./main { with_tool }
import ./samples { any_headings, any_record, typed }
import ./tables { ReadSizes, report_on }

test "a museum's export may have bars between its cells" with scenarios {
  with_tool(() => {
    table = """
      \u{feff}catalogNumber|country|decimalLatitude|decimalLongitude
      A|Peru|12,75|-70
      B|Peru|12 W|70 W
      C|Peru|-12N|200
      D|Peru|-12|-70|300
      """
    stdout = """
      standard input: 4 records
        1 inside the stated region
        1 outside, where a slip would explain it
        2 unreadable or incomplete

      Queries for the author

      Line 2, A: 12,75, -70 is outside Peru.
        Should it be 12.75°S, 70°W (wrong sign in the latitude)?

      Line 3, B: 12 W, 70 W has a letter in the wrong column.
        Could you check that the latitude has N or S, and the longitude E or W?

      Line 4, C: the latitude "-12N" has a sign and a letter that disagree, and the longitude "200" is out of range.
        Could you give the coordinates again?

      Line 5, D: the row has more cells than there are headings.
        Is there a stray separator in it?

      """
    expect run_command("-r boxes -", input: table) == CommandResult { exit_code: 1, stdout }
  })
}

test "another column's heading doesn't change the separator" with scenarios {
  with_tool(() => {
    (heading, exit_code, last_line) = each(
      ("\"Height\n(m)\"", 1, "  Rows of several lines, which may hide records: lines 1-2\n"),
      ("Locality (town, district, province, state, code)", 0, ""),
    )
    expect run_command("-r boxes -", input: "region;lat;lon;{heading}\nPeru;-12;-70;1\n")
      == CommandResult {
        exit_code,
        stdout: "standard input: 1 record\n  1 inside the stated region\n{last_line}",
      }
  })
}

test "a table is read with its own separator, whatever its other headings say" (buffer: u8) {
  separator = sim.one_of([",", ";", "\t"])
  words = ["a", " ", ",", ",", ";", "\t", "|", "\n", "\"", "region", "lat"]
  headings = any_headings().map(heading => {
    if not heading.starts_with("notes") { return heading }

    text = "a" + List.filled_by(Sim.below(12), _ => sim.one_of(words)).join("")
    is_bare = not text.contains(separator) and not text.has('\n') and not text.has('"')
    if is_bare { text } else { "\"{text.replace("\"", "\"\"")}\"" }
  })

  start = sim.one_of(["", "\u{feff}", "\n", "\u{a0}\n", "\"\"\n", "{separator}\n"])
  record = any_record(headings, ["x"])
  table = start + typed([headings, record], separator)
  trace(table)
  sizes = ReadSizes { buffer: 1 + Int(buffer) }
  expect report_on(table, sizes).starts_with("table: 1 record\n")
}
