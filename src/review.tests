// Which shared slips a report points out.
import server/scenarios { CommandResult, run_command }
import ./main { with_tool }

// Returns the part of the report that's about batches.
fn reported_patterns(rows: [Str]) -> Text {
  run = run_command("-r boxes -", input: "region,lat,lon,batch\n{rows.join("\n")}")
  patterns = run.stdout.cut_text("Slips shared by a batch\n\n").1 else return ""
  patterns.cut_text("\n\nQueries for the author").0
}

test "a slip that a whole table shares is pointed out once" with scenarios {
  with_tool(() => {
    expect reported_patterns([
      "Peru,-70.7,-12.3", "Peru,-71.1,-9.2", "Madagascar,47.5,-18.9", "Peru,0,0",
    ]) == """
      The table: latitude and longitude swapped.
        This would explain 3 of the 4 records outside.
      """
    expect reported_patterns(["Peru,-70.7,-12.3", "Madagascar,18.9,47.7"]) == ""
  })
}

test "batches are kept apart" with scenarios {
  with_tool(() => {
    expect reported_patterns([
      "Peru,9,-70,Li", "Peru,-9,70,", "Peru,8,-71,LI", "Peru,-8,71,", "Peru,7,-72,Wu",
    ]) == """
      Batch Li: wrong sign in the latitude.
        This would explain 2 of the 2 records outside.

      Rows with no batch: wrong sign in the longitude.
        This would explain 2 of the 2 records outside.
      """
  })
}

test "dropped minus signs are found in each region" with scenarios {
  with_tool(() => {
    expect reported_patterns(["Peru,9,70", "Peru,8,71", "Madagascar,18,47", "Madagascar,19,46"])
      == """
        The table, in Peru: wrong sign in both.
          This would explain 2 of the 2 records outside.

        The table, in Madagascar: wrong sign in the latitude.
          This would explain 2 of the 2 records outside.
        """
  })
}

test "rows with no batch may share a slip in each of their regions" with scenarios {
  with_tool(() => {
    table = """
      region,lat,lon,batch
      Peru,9,70,
      Peru,8,71,
      Madagascar,18,47,
      Madagascar,19,46,
      Peru,-9,-70,Li
      """
    stdout = """
      standard input: 5 records
        1 inside the stated region
        4 outside, where a slip would explain it

      Slips shared by a batch

      Rows with no batch, in Peru: wrong sign in both.
        This would explain 2 of the 2 records outside.

      Rows with no batch, in Madagascar: wrong sign in the latitude.
        This would explain 2 of the 2 records outside.

      Queries for the author

      Line 2: 9, 70 is outside Peru.
        Should it be 9°S, 70°W (wrong sign in both)?

      Line 3: 8, 71 is outside Peru.
        Should it be 8°S, 71°W (wrong sign in both)?

      Line 4: 18, 47 is outside Madagascar.
        Should it be 18°S, 47°E (wrong sign in the latitude)?

      Line 5: 19, 46 is outside Madagascar.
        Should it be 19°S, 46°E (wrong sign in the latitude)?

      """
    expect run_command("-r boxes -", input: table) == CommandResult { exit_code: 1, stdout }
  })
}

test "a batch's regions come in the order of their first records" with scenarios {
  with_tool(() => {
    // Peru's group is made first, for a row that then turns out to be unreadable.
    rows = ["Peru,999,70,", "Madagascar,18,47,", "Madagascar,19,46,", "Peru,9,70,", "Peru,8,71,"]
    patterns = reported_patterns(rows)
    expect patterns.lines().filter(line => line.starts_with("The table")) == [
      "The table, in Madagascar: wrong sign in the latitude.",
      "The table, in Peru: wrong sign in both.",
    ]
  })
}

test "case doesn't matter in a batch's name, in any alphabet" with scenarios {
  with_tool(() => {
    expect reported_patterns(["Peru,9,-70,Åberg", "Peru,8,-71,åBERG"])
      .starts_with("Batch Åberg: wrong sign")
  })
}

test "minutes typed as decimals may be hidden in the rest of a batch" with scenarios {
  with_tool(() => {
    expect reported_patterns([
      "Mauritius,-20.1,57.22", "Mauritius,-20.2,57.25", "Mauritius,-20.3,57.4",
    ]) == """
      The table: minutes and decimals mixed up in the longitude.
        This would explain 2 of the 2 records outside, with 1 more inside as written.
        It wouldn't show in those inside, so please check how they were all typed.
      """
  })
}
