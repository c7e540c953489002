// These tests run the real main on a simulated machine.
import sim
import tasks
import server/scenarios { CommandResult, run_command, start_command, write_file }
import ./plain
import ./samples

pub const boxes = """
  region,south,north,west,east
  Madagascar,-25.7,-11.9,43.2,50.5
  Kenya,-4.7,5.1,33.9,41.9
  Peru,-18.4,0,-81.4,-68.6
  Mauritius,20°32'S,19°58'S,57°18'E,57°49'E
  """

pub const headings = "specimen,region,latitude,longitude\n"

pub fn with_tool(scene: fn()) {
  files = [
    ("boxes", boxes),
    ("backward", "region,south,north,west,east\nPeru,-18.4,0,-68.6,-81.4\n"),
    ("good", "{headings}A,Peru,-12.7,-70.7\n"),
    ("bad", "{headings}A,Peru,-12.7,70.7\n"),
  ]
  scenarios.run(main, autostart: false, files: files.map(x => (x.0, x.1.bytes)), scene)
}

// Returns the query about a table's only row.
fn query_for(row: Str) -> Text {
  run = run_command("-r boxes -", input: headings + row)
  expect run.exit_code == 1 and run.stderr == ""
  run.stdout.cut_text("Queries for the author\n\n").1 else panic("there's no query")
}

test "a table with nothing wrong" with scenarios {
  with_tool(() => {
    expect run_command("--regions boxes -", input: "{headings}A,Kenya,1,36\nB,Kenya,,\n")
      == CommandResult {
        stdout: "standard input: 2 records\n  1 inside the stated region\n  1 without coordinates\n",
      }
  })
}

test "each slip is named, with its correction" with scenarios {
  with_tool(() => {
    expect query_for("A,madagascar,18.91,47.83") == """
      Line 2, A: 18.91, 47.83 is outside Madagascar.
        Should it be 18.91°S, 47.83°E (wrong sign in the latitude)?

      """
    expect query_for(",Peru,70.7W,12.7S") == """
      Line 2: 70.7W, 12.7S is outside Peru.
        Should it be 12.7°S, 70.7°W (latitude and longitude swapped)?

      """
    expect query_for("A,Mauritius,-20.00,57.25") == """
      Line 2, A: -20.00, 57.25 is outside Mauritius.
        Should it be 20°S, 57°25′E (minutes typed as decimals in the longitude)?

      """
    expect query_for("A,Mauritius,20°S,57°75'E") == """
      Line 2, A: 20°S, 57°75'E is not a possible position in Mauritius.
        Should it be 20°S, 57.75°E (decimals typed as minutes in the longitude)?

      """
  })
}

test "every slip that fits is listed, simplest first" with scenarios {
  with_tool(() => {
    expect query_for("A,Kenya,36.8,1.3") == """
      Line 2, A: 36.8, 1.3 is outside Kenya.
        Should it be 1.3°N, 36.8°E (latitude and longitude swapped)?
        Or 1.3°S, 36.8°E (latitude and longitude swapped; wrong sign in the latitude)?
        Or 1°30′N, 36.8°E (latitude and longitude swapped; minutes typed as decimals in the latitude)?
        Or 1°30′S, 36.8°E (latitude and longitude swapped; wrong sign in the latitude; minutes typed as decimals in the latitude)?

      """
  })
}

test "60 minutes and then some seconds are queried, as decimals typed as minutes" with scenarios {
  with_tool(() => {
    table = """
      id,region,lat,lon
      A,Peru,12°60′30\u{2033}S,70°W
      B,Peru,12°60′00\u{2033}S,70°W
      C,Peru,12°59′60\u{2033}S,70°60′W
      D,Peru,S 12 30 00,W 70 60 60
      E,Peru,12°60'00.5"S,-70
      """
    stdout = """
      standard input: 5 records
        2 inside the stated region
        3 outside, where a slip would explain it

      Slips shared by a batch

      The table: minutes and decimals mixed up in the latitude.
        This would explain 2 of the 3 records outside, with 2 more inside as written.
        It wouldn't show in those inside, so please check how they were all typed.

      Queries for the author

      Line 2, A: 12°60′30\u{2033}S, 70°W is not a possible position in Peru.
        Should it be 12.603°S, 70°W (decimals typed as minutes in the latitude)?

      Line 5, D: S 12 30 00, W 70 60 60 is not a possible position in Peru.
        Should it be 12°30′00\u{2033}S, 70.606°W (decimals typed as minutes in the longitude)?
        Or 12.3°S, 70.606°W (decimals typed as minutes in both)?

      Line 6, E: 12°60'00.5"S, -70 is not a possible position in Peru.
        Should it be 12.60005°S, 70°W (decimals typed as minutes in the latitude)?

      """
    expect run_command("-r boxes -", input: table) == CommandResult { exit_code: 1, stdout }
  })
}

test "a box's edge of 60 minutes and then some seconds stops the run" with scenarios {
  with_tool(() => {
    write_file("sixty", "region,south,north,west,east\nPeru,12°60′30\u{2033}S,0,-81.4,-68.6\n")
    expect run_command("-r sixty good") == CommandResult {
      exit_code: 2,
      stderr: "proofread: sixty, line 2: the south edge is out of range\n",
    }
  })
}

test "records that get a query but no suggestion" with scenarios {
  with_tool(() => {
    expect query_for("A,Peru,48.8,2.3").ends_with(
      "outside Peru.\n  No common slip explains it. Could you check the coordinates and the region?\n"
    )
    expect query_for("A,Peru,?,").starts_with(
      "Line 2, A: the latitude \"?\" can't be read as a coordinate, and the longitude is missing.\n"
    )
    expect query_for("A,Peru,1,200")
      .starts_with("Line 2, A: the longitude \"200\" is out of range.\n")
    expect query_for("A;Peru;12;-70").contains(": the row ends before its coordinates.\n")
    expect query_for("A,,1,2").starts_with("Line 2, A: no region is given.\n")
    expect query_for("A,Peru,-12,5,-70,5").starts_with("Line 2, A: the row has more cells")
    expect query_for("A,Kenya,1E,36E")
      .starts_with("Line 2, A: 1E, 36E has a letter in the wrong column.\n")
  })
}

// Returns the part of the report that's about batches.
fn patterns_in(rows: [Str]) -> Text {
  run = run_command("-r boxes -", input: "region,lat,lon,batch\n{rows.join("\n")}")
  patterns = run.stdout.cut_text("Slips shared by a batch\n\n").1 else return ""
  patterns.cut_text("\n\nQueries for the author").0
}

test "a slip that a whole table shares is pointed out once" with scenarios {
  with_tool(() => {
    expect patterns_in(["Peru,-70.7,-12.3", "Peru,-71.1,-9.2", "Madagascar,47.5,-18.9", "Peru,0,0"])
      == """
        The table: latitude and longitude swapped.
          This would explain 3 of the 4 records outside.
        """
    expect patterns_in(["Peru,-70.7,-12.3", "Madagascar,18.9,47.7"]) == ""
  })
}

test "batches are kept apart" with scenarios {
  with_tool(() => {
    expect patterns_in([
      "Peru,9,-70,Li", "Peru,-9,70,", "Peru,8,-71,LI", "Peru,-8,71,", "Peru,7,-72,Wu",
    ]) == """
      Batch Li: wrong sign in the latitude.
        This would explain 2 of the 2 records outside.

      Rows with no batch: wrong sign in the longitude.
        This would explain 2 of the 2 records outside.
      """
  })
}

test "dropped minus signs are found in each region" with scenarios {
  with_tool(() => {
    expect patterns_in(["Peru,9,70", "Peru,8,71", "Madagascar,18,47", "Madagascar,19,46"]) == """
      The table, in Peru: wrong sign in both.
        This would explain 2 of the 2 records outside.

      The table, in Madagascar: wrong sign in the latitude.
        This would explain 2 of the 2 records outside.
      """
  })
}

test "rows with no batch may share a slip in each of their regions" with scenarios {
  with_tool(() => {
    table = """
      region,lat,lon,batch
      Peru,9,70,
      Peru,8,71,
      Madagascar,18,47,
      Madagascar,19,46,
      Peru,-9,-70,Li
      """
    stdout = """
      standard input: 5 records
        1 inside the stated region
        4 outside, where a slip would explain it

      Slips shared by a batch

      Rows with no batch, in Peru: wrong sign in both.
        This would explain 2 of the 2 records outside.

      Rows with no batch, in Madagascar: wrong sign in the latitude.
        This would explain 2 of the 2 records outside.

      Queries for the author

      Line 2: 9, 70 is outside Peru.
        Should it be 9°S, 70°W (wrong sign in both)?

      Line 3: 8, 71 is outside Peru.
        Should it be 8°S, 71°W (wrong sign in both)?

      Line 4: 18, 47 is outside Madagascar.
        Should it be 18°S, 47°E (wrong sign in the latitude)?

      Line 5: 19, 46 is outside Madagascar.
        Should it be 19°S, 46°E (wrong sign in the latitude)?

      """
    expect run_command("-r boxes -", input: table) == CommandResult { exit_code: 1, stdout }
  })
}

test "a batch's regions come in the order of their first records" with scenarios {
  with_tool(() => {
    // Peru's group is made first, for a row that then turns out to be unreadable.
    rows = ["Peru,999,70,", "Madagascar,18,47,", "Madagascar,19,46,", "Peru,9,70,", "Peru,8,71,"]
    patterns = patterns_in(rows)
    expect patterns.lines().filter(line => line.starts_with("The table")) == [
      "The table, in Madagascar: wrong sign in the latitude.",
      "The table, in Peru: wrong sign in both.",
    ]
  })
}

test "case doesn't matter in a batch's name, in any alphabet" with scenarios {
  with_tool(() => {
    expect patterns_in(["Peru,9,-70,Åberg", "Peru,8,-71,åBERG"])
      .starts_with("Batch Åberg: wrong sign")
  })
}

test "minutes typed as decimals may be hidden in the rest of a batch" with scenarios {
  with_tool(() => {
    expect patterns_in(["Mauritius,-20.1,57.22", "Mauritius,-20.2,57.25", "Mauritius,-20.3,57.4"])
      == """
        The table: minutes and decimals mixed up in the longitude.
          This would explain 2 of the 2 records outside, with 1 more inside as written.
          It wouldn't show in those inside, so please check how they were all typed.
        """
  })
}

test "decimals of a minute, a pole and a batch of two get no special treatment" with scenarios {
  with_tool(() => {
    write_file("more", "{boxes}\nPlot,12.506,12.509,10,11\nSector,-90,-60,-70,-55\n")
    table = """
      id,region,lat,lon,batch
      A,Plot,12.3045,10.5,Li
      B,Sector,-90,0,Li
      C,Peru,12,70,Quispe
      D,Peru,0,70,Quispe
      """
    stdout = """
      standard input: 4 records
        2 outside, where a slip would explain it
        2 outside, where no slip would

      Queries for the author

      Line 2, A: 12.3045, 10.5 is outside Plot.
        No common slip explains it. Could you check the coordinates and the region?

      Line 3, B: -90, 0 is outside Sector.
        No common slip explains it. Could you check the coordinates and the region?

      Line 4, C: 12, 70 is outside Peru.
        Should it be 12°S, 70°W (wrong sign in both)?

      Line 5, D: 0, 70 is outside Peru.
        Should it be 0°N, 70°W (wrong sign in the longitude)?

      """
    expect run_command("-r more -", input: table) == CommandResult { exit_code: 1, stdout }
  })
}

test "a cell can't forge a line or control the terminal" with scenarios {
  with_tool(() => {
    expect query_for("\"A\n\u{1b}[2J\",,1,2").starts_with("Line 2, A\u{fffd}\u{fffd}[2J: no region")
  })
}

test "the name of a batch or a region can't control the terminal" with scenarios {
  with_tool(() => {
    write_file("odd", "region,south,north,west,east\nP\u{1b},-18.4,0,-81.4,-68.6\n")
    rows = "P\u{1b},9,-70,B\u{1b}\n".repeat(2) + "Q\u{1b},1,1,\n"
    stdout = run_command("-r odd -", input: "region,lat,lon,batch\n{rows}").stdout
    expect not stdout.has('\u{1b}')
    expect stdout.contains(
      each("is outside P\u{fffd}.", "Batch B\u{fffd}:", "no box for \"Q\u{fffd}\"")
    )
  })
}

test "a query shows its cells without any kind of space around them" with scenarios {
  with_tool(() => {
    expect query_for(each("A\u{a0},Peru,12,-70", "A,Peru,12\u{a0},-70", "A,Peru,12,-70\u{2009}"))
      .starts_with("Line 2, A: 12, -70 is outside Peru.")
  })
}

test "a region with no box isn't passed in silence" with scenarios {
  with_tool(() => {
    expect run_command("-r boxes -", input: "{headings}A,Chad,1,2\nB,chad,3,4\n") == CommandResult {
      exit_code: 1,
      stdout: "standard input: 2 records\n  2 not checked, as there's no box for \"Chad\" (first on line 2)\n",
    }
  })
}

test "each table has its own report, and any of them can set the exit code" with scenarios {
  with_tool(() => {
    (good, bad) = (run_command("-r boxes good").stdout, run_command("-r boxes bad").stdout)
    expect run_command("-r boxes bad good")
      == CommandResult { exit_code: 1, stdout: "{bad}\n{good}" }
  })
}

test "input that can't be used" with scenarios {
  with_tool(() => {
    expect run_command("-r boxes good x")
      == CommandResult { exit_code: 2, stderr: "proofread: \"x\": no such file or folder\n" }
    expect run_command("-r boxes boxes") == CommandResult {
      exit_code: 2,
      stderr: "proofread: boxes, line 1: no column is headed \"latitude\"\n",
    }

    expect run_command("-r good good") == CommandResult {
      exit_code: 2,
      stderr: "proofread: good, line 1: no column is headed \"south\"\n",
    }

    expect run_command("-r boxes").exit_code == 2
    expect run_command("good").exit_code == 2
    expect run_command("-r backward good").stderr
      .starts_with("proofread: backward, line 2: warning:")
  })
}

test "a box that goes the long way around is used, with a warning" with scenarios {
  with_tool(() => {
    write_file("fiji", "region,south,north,west,east\nFiji,-21,-12.4,-178,176.8\n")
    stdout = """
      standard input: 2 records
        1 inside the stated region
        1 outside, where no slip would

      Queries for the author

      Line 3: -17.8, 178.4 is outside Fiji.
        No common slip explains it. Could you check the coordinates and the region?

      """
    stderr = "proofread: fiji, line 2: warning: this box goes more than halfway around the globe, so check its west and east\n"
    expect run_command("-r fiji -", input: "region,lat,lon\nFiji,-17.8,48\nFiji,-17.8,178.4\n")
      == CommandResult { exit_code: 1, stdout, stderr }
  })
}

test "a suggestion on the 180th meridian is listed with each sign" with scenarios {
  with_tool(() => {
    write_file("fiji", "name;south;north;west;east\nFiji;21 S;12,4 S;176,8 E;178 W\n")
    table = """
      id,region,lat,lon
      A,Fiji,-17.8,-179
      B,Fiji,-17.8,180
      C,Fiji,17.8,180
      """
    stdout = """
      standard input: 3 records
        2 inside the stated region
        1 outside, where a slip would explain it

      Queries for the author

      Line 4, C: 17.8, 180 is outside Fiji.
        Should it be 17.8°S, 180°E (wrong sign in the latitude)?
        Or 17.8°S, 180°W (wrong sign in both)?

      """
    expect run_command("-r fiji -", input: table) == CommandResult { exit_code: 1, stdout }
  })
}

test "a reader that goes away ends the tool with 141" with scenarios {
  with_tool(() => {
    process = start_command("-r boxes good")
    process.close_output()
    expect process.wait_for_exit(1m) == 141
  })
}

fn plain_result(
  table: [u8],
  boxes_text: Str = samples.boxes,
  decimals: Int? = none,
) -> CommandResult {
  atlas = regions.read_atlas(boxes_text) catch _ { panic("the boxes are valid") }
  (stdout, needs_attention) = plain.report("table", table, atlas, decimals) catch e {
    return CommandResult { exit_code: 2, stderr: "proofread: table, {e.message()}\n" }
  }

  CommandResult { exit_code: Int(needs_attention), stdout }
}

test "any table gets the plain version's report" (row_count: u8) with scenarios {
  table = samples.any_table(row_count % 64)
  trace(table.utf8_lossy())
  files = [("boxes", samples.boxes.bytes), ("table", table[..])]
  scenarios.run(main, autostart: false, files: files, () => {
    expect run_command("-r boxes table") == plain_result(table)
  })
}

// Many of the samples' coordinates are on these edges, or a rounding away from them.
const ragged_boxes = """
  region,south,north,west,east
  Kenya,-4°59′59\u{2033},3°59′,-36°05′,70.0599
  Gulf of Guinea,-0°05′,4.0959,1°59′,17°30′59\u{2033}
  Gulf of Guinea,-13.06,-0°05′,-179.9996,0.00009
  Fiji,-17°59′,13°05′,179°05′,-179°59′
  """

test "any table gets the plain version's report with --decimals" (
  row_count: u8,
  places: DecimalPlaces,
) with scenarios {
  table = samples.any_table(row_count % 64)
  trace(table.utf8_lossy())
  files = [("boxes", ragged_boxes.bytes), ("table", table[..])]
  scenarios.run(main, autostart: false, files: files, () => {
    expect run_command("--decimals {places} -r boxes table")
      == plain_result(table, ragged_boxes, places)
  })
}
