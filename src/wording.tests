// What a query says.
import server/scenarios { CommandResult, run_command, write_file }
import ./main { headings, with_tool }

// Returns the query about a table's only row.
fn query_for(row: Str) -> Text {
  run = run_command("-r boxes -", input: headings + row)
  expect run.exit_code == 1 and run.stderr == ""
  run.stdout.cut_text("Queries for the author\n\n").1 else panic("there's no query")
}

test "each slip is named, with its correction" with scenarios {
  with_tool(() => {
    expect query_for("A,madagascar,18.91,47.83") == """
      Line 2, A: 18.91, 47.83 is outside Madagascar.
        Should it be 18.91°S, 47.83°E (wrong sign in the latitude)?

      """
    expect query_for(",Peru,70.7W,12.7S") == """
      Line 2: 70.7W, 12.7S is outside Peru.
        Should it be 12.7°S, 70.7°W (latitude and longitude swapped)?

      """
    expect query_for("A,Mauritius,-20.00,57.25") == """
      Line 2, A: -20.00, 57.25 is outside Mauritius.
        Should it be 20°S, 57°25′E (minutes typed as decimals in the longitude)?

      """
    expect query_for("A,Mauritius,20°S,57°75'E") == """
      Line 2, A: 20°S, 57°75'E is not a possible position in Mauritius.
        Should it be 20°S, 57.75°E (decimals typed as minutes in the longitude)?

      """
  })
}

test "every slip that fits is listed, simplest first" with scenarios {
  with_tool(() => {
    expect query_for("A,Kenya,36.8,1.3") == """
      Line 2, A: 36.8, 1.3 is outside Kenya.
        Should it be 1.3°N, 36.8°E (latitude and longitude swapped)?
        Or 1.3°S, 36.8°E (latitude and longitude swapped; wrong sign in the latitude)?
        Or 1°30′N, 36.8°E (latitude and longitude swapped; minutes typed as decimals in the latitude)?
        Or 1°30′S, 36.8°E (latitude and longitude swapped; wrong sign in the latitude; minutes typed as decimals in the latitude)?

      """
  })
}

test "a suggestion on the 180th meridian is listed with each sign" with scenarios {
  with_tool(() => {
    write_file("fiji", "name;south;north;west;east\nFiji;21 S;12,4 S;176,8 E;178 W\n")
    table = """
      id,region,lat,lon
      A,Fiji,-17.8,-179
      B,Fiji,-17.8,180
      C,Fiji,17.8,180
      """
    stdout = """
      standard input: 3 records
        2 inside the stated region
        1 outside, where a slip would explain it

      Queries for the author

      Line 4, C: 17.8, 180 is outside Fiji.
        Should it be 17.8°S, 180°E (wrong sign in the latitude)?
        Or 17.8°S, 180°W (wrong sign in both)?

      """
    expect run_command("-r fiji -", input: table) == CommandResult { exit_code: 1, stdout }
  })
}

test "60 minutes and then some seconds are queried, as decimals typed as minutes" with scenarios {
  with_tool(() => {
    table = """
      id,region,lat,lon
      A,Peru,12°60′30\u{2033}S,70°W
      B,Peru,12°60′00\u{2033}S,70°W
      C,Peru,12°59′60\u{2033}S,70°60′W
      D,Peru,S 12 30 00,W 70 60 60
      E,Peru,12°60'00.5"S,-70
      """
    stdout = """
      standard input: 5 records
        2 inside the stated region
        3 outside, where a slip would explain it

      Slips shared by a batch

      The table: minutes and decimals mixed up in the latitude.
        This would explain 2 of the 3 records outside, with 2 more inside as written.
        It wouldn't show in those inside, so please check how they were all typed.

      Queries for the author

      Line 2, A: 12°60′30\u{2033}S, 70°W is not a possible position in Peru.
        Should it be 12.603°S, 70°W (decimals typed as minutes in the latitude)?

      Line 5, D: S 12 30 00, W 70 60 60 is not a possible position in Peru.
        Should it be 12°30′00\u{2033}S, 70.606°W (decimals typed as minutes in the longitude)?
        Or 12.3°S, 70.606°W (decimals typed as minutes in both)?

      Line 6, E: 12°60'00.5"S, -70 is not a possible position in Peru.
        Should it be 12.60005°S, 70°W (decimals typed as minutes in the latitude)?

      """
    expect run_command("-r boxes -", input: table) == CommandResult { exit_code: 1, stdout }
  })
}

test "records that get a query but no suggestion" with scenarios {
  with_tool(() => {
    expect query_for("A,Peru,48.8,2.3").ends_with(
      "outside Peru.\n  No common slip explains it. Could you check the coordinates and the region?\n"
    )
    expect query_for("A,Peru,?,").starts_with(
      "Line 2, A: the latitude \"?\" can't be read as a coordinate, and the longitude is missing.\n"
    )
    expect query_for("A,Peru,1,200")
      .starts_with("Line 2, A: the longitude \"200\" is out of range.\n")
    expect query_for("A;Peru;12;-70").contains(": the row ends before its coordinates.\n")
    expect query_for("A,,1,2").starts_with("Line 2, A: no region is given.\n")
    expect query_for("A,Peru,-12,5,-70,5").starts_with("Line 2, A: the row has more cells")
    expect query_for("A,Kenya,1E,36E")
      .starts_with("Line 2, A: 1E, 36E has a letter in the wrong column.\n")
  })
}

test "a cell can't forge a line or control the terminal" with scenarios {
  with_tool(() => {
    expect query_for("\"A\n\u{1b}[2J\",,1,2").starts_with("Line 2, A\u{fffd}\u{fffd}[2J: no region")
  })
}

test "the name of a batch or a region can't control the terminal" with scenarios {
  with_tool(() => {
    write_file("odd", "region,south,north,west,east\nP\u{1b},-18.4,0,-81.4,-68.6\n")
    rows = "P\u{1b},9,-70,B\u{1b}\n".repeat(2) + "Q\u{1b},1,1,\n"
    stdout = run_command("-r odd -", input: "region,lat,lon,batch\n{rows}").stdout
    expect not stdout.has('\u{1b}')
    expect stdout.contains(
      each("is outside P\u{fffd}.", "Batch B\u{fffd}:", "no box for \"Q\u{fffd}\"")
    )
  })
}

test "a query shows its cells without any kind of space around them" with scenarios {
  with_tool(() => {
    expect query_for(each("A\u{a0},Peru,12,-70", "A,Peru,12\u{a0},-70", "A,Peru,12,-70\u{2009}"))
      .starts_with("Line 2, A: 12, -70 is outside Peru.")
  })
}
