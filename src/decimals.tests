// Runs the whole command with --decimals.
import server/scenarios { CommandResult, run_command }
import ./main { headings, with_tool }

fn run_rounded(places: Int, rows: Str) -> CommandResult {
  run_command("--decimals {places} -r boxes -", input: headings + rows)
}

test "--decimals pads or rounds each suggestion, and changes nothing else" with scenarios {
  with_tool(() => {
    rows = """
      B-04,Madagascar,21.26,47.82
      B-05,Madagascar,-18.93,48.41
      B-06,Madagascar,18.93333333,48.71666667
      B-07,Peru,33.87,151.21
      """
    stdout = """
      standard input: 4 records
        1 inside the stated region
        2 outside, where a slip would explain it
        1 outside, where no slip would

      Slips shared by a batch

      The table: wrong sign in the latitude.
        This would explain 2 of the 3 records outside, with 1 more inside as written.

      Queries for the author

      Line 2, B-04: 21.26, 47.82 is outside Madagascar.
        Should it be 21.260°S, 47.820°E (wrong sign in the latitude)?
        Or 21.433°S, 47.820°E (wrong sign in the latitude; minutes typed as decimals in the latitude)?

      Line 4, B-06: 18.93333333, 48.71666667 is outside Madagascar.
        Should it be 18.933°S, 48.717°E (wrong sign in the latitude)?

      Line 5, B-07: 33.87, 151.21 is outside Peru.
        No common slip explains it. Could you check the coordinates and the region?

      """
    expect run_rounded(3, rows) == CommandResult { exit_code: 1, stdout }
  })
}

test "--decimals gives decimal degrees, whatever the author typed" with scenarios {
  with_tool(() => {
    rows = "M1,Peru,12°49′30\u{2033}N,72.85 W\nM2,Peru,-71.9996,-9.9951\nM3,Peru,12°75′S,72.9 W\n"
    stdout = """
      standard input: 3 records
        3 outside, where a slip would explain it

      Queries for the author

      Line 2, M1: 12°49′30\u{2033}N, 72.85 W is outside Peru.
        Should it be 12.83°S, 72.85°W (wrong sign in the latitude)?
        Or 12.49°S, 72.85°W (wrong sign in the latitude; decimals typed as minutes in the latitude)?

      Line 3, M2: -71.9996, -9.9951 is outside Peru.
        Should it be 10.00°S, 72.00°W (latitude and longitude swapped)?

      Line 4, M3: 12°75′S, 72.9 W is not a possible position in Peru.
        Should it be 12.75°S, 72.90°W (decimals typed as minutes in the latitude)?

      """
    expect run_rounded(2, rows) == CommandResult { exit_code: 1, stdout }
  })
}

test "suggestions that look alike once they're rounded are both listed" with scenarios {
  with_tool(() => {
    rows = "A,Madagascar,20.01,46.7\nB,Madagascar,-18.9,48.7\nC,Madagascar,47.75,-19.649\n"
    stdout = """
      standard input: 3 records
        1 inside the stated region
        2 outside, where a slip would explain it

      Queries for the author

      Line 2, A: 20.01, 46.7 is outside Madagascar.
        Should it be 20.0°S, 46.7°E (wrong sign in the latitude)?
        Or 20.0°S, 46.7°E (wrong sign in the latitude; minutes typed as decimals in the latitude)?

      Line 4, C: 47.75, -19.649 is outside Madagascar.
        Should it be 19.6°S, 47.8°E (latitude and longitude swapped)?

      """
    expect run_rounded(1, rows) == CommandResult { exit_code: 1, stdout }
  })
}

test "a coordinate that's rounded to zero keeps its letter" with scenarios {
  with_tool(() => {
    stdout = """
      standard input: 1 record
        1 outside, where a slip would explain it

      Queries for the author

      Line 2, K1: -0.0004, -37.9 is outside Kenya.
        Should it be 0.000°S, 37.900°E (wrong sign in the longitude)?
        Or 0.000°N, 37.900°E (wrong sign in both)?
        Or 0.001°S, 37.900°E (wrong sign in the longitude; minutes typed as decimals in the latitude)?
        Or 0.001°N, 37.900°E (wrong sign in both; minutes typed as decimals in the latitude)?

      """
    expect run_rounded(3, "K1,Kenya,-0.0004,-37.9\n") == CommandResult { exit_code: 1, stdout }
  })
}

test "a suggestion that rounding would take out of its region gets more places" with scenarios {
  with_tool(() => {
    expect run_rounded(2, "A,Mauritius,20°S,57.8164W\n").stdout
      .ends_with("Mauritius.\n  Should it be 20.00°S, 57.816°E (wrong sign in the longitude)?\n")
    expect run_rounded(2, "A,Mauritius,20°S,57°49′W\n").stdout
      .contains("  Should it be 20.00°S, 57.8166667°E (wrong sign in the longitude)?\n")
  })
}

test "a report doesn't mention the extra places that a suggestion gets" with scenarios {
  with_tool(() => {
    table = """
      id,region,lat,lon
      A,Mauritius,20°S,57.8164W
      """
    stdout = """
      standard input: 1 record
        1 outside, where a slip would explain it

      Queries for the author

      Line 2, A: 20°S, 57.8164W is outside Mauritius.
        Should it be 20.00°S, 57.816°E (wrong sign in the longitude)?

      """
    expect run_command("--decimals 2 -r boxes -", input: table)
      == CommandResult { exit_code: 1, stdout }
  })
}

test "--decimals rounds a paper's suggestions" with scenarios {
  with_tool(() => {
    table = """
      Voucher|Locality|Coordinates (°S, °W)
      M1|Iquitos, Peru|73.85 / 3°40′
      M2|PERU: Cusco|12°49′, 72°17′
      M3|Peru|12 49 72 17
      """.replace("|", "\t")
    stdout = """
      standard input: 3 records
        1 inside the stated region
        1 outside, where a slip would explain it
        1 unreadable or incomplete

      Queries for the author

      Line 2, M1: 73.85 S, 3°40′ W is outside Peru.
        Should it be 3.666667°S, 73.850000°W (latitude and longitude swapped)?
        Or 3.400000°S, 73.850000°W (latitude and longitude swapped; decimals typed as minutes in the latitude)?

      Line 4, M3: the coordinates "12 49 72 17" can't be read as one pair.
        Could you give the coordinates again?

      """
    expect run_command("--paper --decimals 6 -r boxes -", input: table)
      == CommandResult { exit_code: 1, stdout }
  })
}

test "--decimals takes only a whole number from 1 to 6" with scenarios {
  with_tool(() => {
    value = each("0", "7", "-1", "2.5", "three", "", "99999999999999999999")
    run = run_command("--decimals={value} -r boxes bad")
    expect run.exit_code == 2 and run.stdout == "" and run.stderr.contains("--decimals")
    expect run_command("--help").stdout.contains("--decimals N")
  })
}
