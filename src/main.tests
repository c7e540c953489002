// These tests run the real main on a simulated machine. They cover its exit codes and its reports
// as a whole. Other tests that run it are beside the module that they're about, or in paper.tests,
// decimals.tests and changing_files.tests, and share `with_tool`.
import server/scenarios { CommandResult, run_command, start_command, write_file }
import ./plain
import ./samples

pub const boxes = """
  region,south,north,west,east
  Madagascar,-25.7,-11.9,43.2,50.5
  Kenya,-4.7,5.1,33.9,41.9
  Peru,-18.4,0,-81.4,-68.6
  Mauritius,20°32'S,19°58'S,57°18'E,57°49'E
  """

pub const headings = "specimen,region,latitude,longitude\n"

pub fn with_tool(scene: fn()) {
  files = [
    ("boxes", boxes),
    ("backward", "region,south,north,west,east\nPeru,-18.4,0,-68.6,-81.4\n"),
    ("good", "{headings}A,Peru,-12.7,-70.7\n"),
    ("bad", "{headings}A,Peru,-12.7,70.7\n"),
  ]
  scenarios.run(main, autostart: false, files: files.map(x => (x.0, x.1.bytes)), scene)
}

test "a table with nothing wrong" with scenarios {
  with_tool(() => {
    expect run_command("--regions boxes -", input: "{headings}A,Kenya,1,36\nB,Kenya,,\n")
      == CommandResult {
        stdout: "standard input: 2 records\n  1 inside the stated region\n  1 without coordinates\n",
      }
  })
}

test "a box's edge of 60 minutes and then some seconds stops the run" with scenarios {
  with_tool(() => {
    write_file("sixty", "region,south,north,west,east\nPeru,12°60′30\u{2033}S,0,-81.4,-68.6\n")
    expect run_command("-r sixty good") == CommandResult {
      exit_code: 2,
      stderr: "proofread: sixty, line 2: the south edge is out of range\n",
    }
  })
}

test "decimals of a minute, a pole and a batch of two get no special treatment" with scenarios {
  with_tool(() => {
    write_file("more", "{boxes}\nPlot,12.506,12.509,10,11\nSector,-90,-60,-70,-55\n")
    table = """
      id,region,lat,lon,batch
      A,Plot,12.3045,10.5,Li
      B,Sector,-90,0,Li
      C,Peru,12,70,Quispe
      D,Peru,0,70,Quispe
      """
    stdout = """
      standard input: 4 records
        2 outside, where a slip would explain it
        2 outside, where no slip would

      Queries for the author

      Line 2, A: 12.3045, 10.5 is outside Plot.
        No common slip explains it. Could you check the coordinates and the region?

      Line 3, B: -90, 0 is outside Sector.
        No common slip explains it. Could you check the coordinates and the region?

      Line 4, C: 12, 70 is outside Peru.
        Should it be 12°S, 70°W (wrong sign in both)?

      Line 5, D: 0, 70 is outside Peru.
        Should it be 0°N, 70°W (wrong sign in the longitude)?

      """
    expect run_command("-r more -", input: table) == CommandResult { exit_code: 1, stdout }
  })
}

test "a region with no box isn't passed in silence" with scenarios {
  with_tool(() => {
    expect run_command("-r boxes -", input: "{headings}A,Chad,1,2\nB,chad,3,4\n") == CommandResult {
      exit_code: 1,
      stdout: "standard input: 2 records\n  2 not checked, as there's no box for \"Chad\" (first on line 2)\n",
    }
  })
}

test "each table has its own report, and any of them can set the exit code" with scenarios {
  with_tool(() => {
    (good, bad) = (run_command("-r boxes good").stdout, run_command("-r boxes bad").stdout)
    expect run_command("-r boxes bad good")
      == CommandResult { exit_code: 1, stdout: "{bad}\n{good}" }
  })
}

test "input that can't be used" with scenarios {
  with_tool(() => {
    expect run_command("-r boxes good x")
      == CommandResult { exit_code: 2, stderr: "proofread: \"x\": no such file or folder\n" }
    expect run_command("-r boxes boxes") == CommandResult {
      exit_code: 2,
      stderr: "proofread: boxes, line 1: no column is headed \"latitude\"\n",
    }

    expect run_command("-r good good") == CommandResult {
      exit_code: 2,
      stderr: "proofread: good, line 1: no column is headed \"south\"\n",
    }

    expect run_command("-r boxes").exit_code == 2
    expect run_command("good").exit_code == 2
    expect run_command("-r backward good").stderr
      .starts_with("proofread: backward, line 2: warning:")
  })
}

test "a box that goes the long way around is used, with a warning" with scenarios {
  with_tool(() => {
    write_file("fiji", "region,south,north,west,east\nFiji,-21,-12.4,-178,176.8\n")
    stdout = """
      standard input: 2 records
        1 inside the stated region
        1 outside, where no slip would

      Queries for the author

      Line 3: -17.8, 178.4 is outside Fiji.
        No common slip explains it. Could you check the coordinates and the region?

      """
    stderr = "proofread: fiji, line 2: warning: this box goes more than halfway around the globe, so check its west and east\n"
    expect run_command("-r fiji -", input: "region,lat,lon\nFiji,-17.8,48\nFiji,-17.8,178.4\n")
      == CommandResult { exit_code: 1, stdout, stderr }
  })
}

test "a reader that goes away ends the tool with 141" with scenarios {
  with_tool(() => {
    process = start_command("-r boxes good")
    process.close_output()
    expect process.wait_for_exit(1m) == 141
  })
}

fn plain_result(
  table: [u8],
  boxes_text: Str = samples.boxes,
  decimals: Int? = none,
) -> CommandResult {
  atlas = regions.read_atlas(boxes_text) catch _ { panic("the boxes are valid") }
  (stdout, needs_attention) = plain.report("table", table, atlas, decimals) catch e {
    return CommandResult { exit_code: 2, stderr: "proofread: table, {e.message()}\n" }
  }

  CommandResult { exit_code: Int(needs_attention), stdout }
}

test "any table gets the plain version's report" (row_count: u8) with scenarios {
  table = samples.any_table(row_count % 64)
  trace(table.utf8_lossy())
  files = [("boxes", samples.boxes.bytes), ("table", table[..])]
  scenarios.run(main, autostart: false, files: files, () => {
    expect run_command("-r boxes table") == plain_result(table)
  })
}

// Many of the samples' coordinates are on these edges, or a rounding away from them.
const ragged_boxes = """
  region,south,north,west,east
  Kenya,-4°59′59\u{2033},3°59′,-36°05′,70.0599
  Gulf of Guinea,-0°05′,4.0959,1°59′,17°30′59\u{2033}
  Gulf of Guinea,-13.06,-0°05′,-179.9996,0.00009
  Fiji,-17°59′,13°05′,179°05′,-179°59′
  """

test "any table gets the plain version's report with --decimals" (
  row_count: u8,
  places: DecimalPlaces,
) with scenarios {
  table = samples.any_table(row_count % 64)
  trace(table.utf8_lossy())
  files = [("boxes", ragged_boxes.bytes), ("table", table[..])]
  scenarios.run(main, autostart: false, files: files, () => {
    expect run_command("--decimals {places} -r boxes table")
      == plain_result(table, ragged_boxes, places)
  })
}
