// Runs the whole command with --paper. tidying.tests tries each of its rules alone.
import server/scenarios { CommandResult, run_command, write_file }
import ./main { boxes, headings, with_tool }

fn run_paper(table: Str) -> CommandResult { run_command("--paper -r boxes -", input: table) }

test "a paper's headings are matched without their brackets and full stops" with scenarios {
  with_tool(() => {
    table = """
      ID (museum),Country.,Lat. (WGS84),LONG.,Batch (collector)
      A,Peru,9,-70,Li
      B,Peru,8,-71,Li
      """.replace(",", each(",", ";", "\t"))
    run = run_paper(table)
    expect run.stdout.contains("Batch Li: wrong sign")
      and run.stdout.contains("Line 3, B: 8, -71 is")
    expect run_command("-r boxes -", input: table).exit_code == 2
  })
}

test "two of a paper's headings can't match one name" with scenarios {
  with_tool(() => {
    expect run_paper("Country,Lat (DMS),Lat. (decimal),Long\n") == CommandResult {
      exit_code: 2,
      stderr: "proofread: standard input, line 1: two columns are headed \"lat\"\n",
    }
  })
}

test "--paper doesn't tidy the boxes' headings" with scenarios {
  with_tool(() => {
    write_file("noted", "region,south (°),north,west,east\nPeru,-18.4,0,-81.4,-68.6\n")
    expect run_command("--paper -r noted good").stderr
      == "proofread: noted, line 1: no column is headed \"south\"\n"
  })
}

test "a paper's NA or dash is a blank coordinate" with scenarios {
  with_tool(() => {
    stdout = """
      standard input: 3 records
        1 unreadable or incomplete
        2 without coordinates

      Queries for the author

      Line 2, A: the latitude is missing.
        Could you give the coordinates again?

      """
    expect run_paper("{headings}A,Peru,NA,-72\nB,Chile, ? ,Unknown\n,,-,—\n")
      == CommandResult { exit_code: 1, stdout }
  })
}

test "a paper's region is found in its locality" with scenarios {
  with_tool(() => {
    more = "Peru: Cusco,-15.5,-11.1,-74,-70.3\n\"Korea, South\",33,38.7,124.5,131\n"
    write_file("more", "{boxes}\n{more}Georgia,41,43.6,40,46.8\n")
    table = """
      Voucher,Locality,Lat.,Long.
      M1,"PERU: Cusco, Río Urubamba",-3.75,-73.85
      M2,"PERU: Loreto, Iquitos",-3.75,-73.85
      M3,"Korea, South: Jeju",33.4,126.5
      M4,"Tbilisi; old town, Georgia",41.7,44.8
      M5,"USA: Atlanta, Georgia",33.7,-84.4
      M6,Chile: Arica,-18.5,-70.3
      M7,"CHILE : Río Loa, mouth",-21.4,-70.1
      M8,"Río Loa, Chile",-21.4,-70.1
      M9,Peruvian coast,-12,-77
      M10,,-12,-77
      """
    stdout = """
      standard input: 10 records
        3 inside the stated region
        1 outside, where no slip would
        1 unreadable or incomplete
        1 not checked, as there's no box for "USA" (first on line 6)
        2 not checked, as there's no box for "Chile" (first on line 7)
        1 not checked, as there's no box for "Río Loa, Chile" (first on line 9)
        1 not checked, as there's no box for "Peruvian coast" (first on line 10)

      Queries for the author

      Line 2, M1: -3.75, -73.85 is outside Peru: Cusco.
        No common slip explains it. Could you check the coordinates and the region?

      Line 11, M10: no region is given.
        Where was it collected?

      """
    expect run_command("--paper -r more -", input: table) == CommandResult { exit_code: 1, stdout }
  })
}

test "without --paper, nothing is tidied" with scenarios {
  with_tool(() => {
    table = """
      Voucher,Country,Lat,Long,Lat (°S)
      M1,Peru: Cusco,-12.83,-72.29,12.83
      M2,Peru,NA,-72.29,NA
      """
    stdout = """
      standard input: 2 records
        1 unreadable or incomplete
        1 not checked, as there's no box for "Peru: Cusco" (first on line 2)

      Queries for the author

      Line 3, M2: the latitude "NA" can't be read as a coordinate.
        Could you give the coordinates again?

      """
    expect run_command("-r boxes -", input: table) == CommandResult { exit_code: 1, stdout }
    expect run_command("-r boxes -", input: "locality,lat,lon\n").exit_code == 2
  })
}

test "both coordinates may be in one cell" with scenarios {
  with_tool(() => {
    table = """
      Species|Voucher|Locality|Coordinates (WGS84)
      C. rex|M1|PERU: Cusco, Río Urubamba|12°49′S, 72°17′W
      C. rex|M2|Río Urubamba, Peru|72°17′W 12°49′S
      C. rex|M3|Madagascar; Andasibe|-18,93, 48,41
      C. lis|M4|Peru|S 12 49 30 / W 72 17 05
      C. lis|M5|Peru|n/a
      C. lis|M6|Chile|—
      """.replace("|", "\t")
    expect run_paper(table) == CommandResult {
      stdout: "standard input: 6 records\n  4 inside the stated region\n  2 without coordinates\n",
    }
  })
}

test "a cell that isn't one pair is queried" with scenarios {
  with_tool(() => {
    table = """
      Voucher|Country|Coordinates
      M1|Peru|-12 49 30 -72 17 05
      M2|Peru|12 30 S
      M3|Peru|12 49 72 17
      M4|Peru|-12,83
      M5|Peru|12°49′ S 72°17′
      M6|Peru|12°49′S, 72°17′W, 250 m
      M7|Peru|-12.83;-720.9
      M8|Peru|-72.91,-12.83
      M9|Peru|72.91 W; 12.83 N
      M10|Peru
      """.replace("|", "\t")
    stdout = """
      standard input: 10 records
        1 inside the stated region
        2 outside, where a slip would explain it
        7 unreadable or incomplete

      Queries for the author

      Line 3, M2: the coordinates "12 30 S" can't be read as one pair.
        Could you give the coordinates again?

      Line 4, M3: the coordinates "12 49 72 17" can't be read as one pair.
        Could you give the coordinates again?

      Line 5, M4: the coordinates "-12,83" can't be read as one pair.
        Could you give the coordinates again?

      Line 6, M5: the coordinates "12°49′ S 72°17′" can't be read as one pair.
        Could you give the coordinates again?

      Line 7, M6: the coordinates "12°49′S, 72°17′W, 250 m" can't be read as one pair.
        Could you give the coordinates again?

      Line 8, M7: the coordinates "-12.83;-720.9" can't be read as one pair.
        Could you give the coordinates again?

      Line 9, M8: -72.91, -12.83 is outside Peru.
        Should it be 12.83°S, 72.91°W (latitude and longitude swapped)?

      Line 10, M9: 12.83 N, 72.91 W is outside Peru.
        Should it be 12.83°S, 72.91°W (wrong sign in the latitude)?

      Line 11, M10: the row ends before its coordinates.
        Is part of it missing?

      """
    expect run_paper(table) == CommandResult { exit_code: 1, stdout }
    expect run_paper("locality,coordinates\n,\"1\n\u{1b}\"\n").stdout
      .contains("Line 2: the coordinates \"1\u{fffd}\u{fffd}\" can't be read")
  })
}

test "a pair is queried if its dash may not be a minus sign" with scenarios {
  with_tool(() => {
    table = """
      id,region,coordinates
      a,Kenya,0.9 – 39.9
      b,Peru,-12.83 - 72.29
      c,Peru,12.83 S – 72.29 W
      d,Peru,-12.83 –72.29
      e,Peru,"-12.83, – 72.29"
      """
    stdout = """
      standard input: 5 records
        3 inside the stated region
        2 unreadable or incomplete

      Queries for the author

      Line 2, a: the coordinates "0.9 – 39.9" can't be read as one pair.
        Could you give the coordinates again?

      Line 3, b: the coordinates "-12.83 - 72.29" can't be read as one pair.
        Could you give the coordinates again?

      """
    expect run_paper(table) == CommandResult { exit_code: 1, stdout }
  })
}

test "locality and coordinates are only used in place of missing columns" with scenarios {
  with_tool(() => {
    write_file(
      "a.csv",
      """
        id,Locality,Country,Coordinates,Latitude (N/S),Longitude (decimal degrees)
        M1,Madagascar,Peru: Cusco,nonsense,-12.83,-72.29
        M2,Peru,Chile,"-12.83, -72.29",-12.83,-72.29
        """,
    )
    write_file("b.csv", "id,Locality,Latitude,Coordinates\nM3,Peru,45,\"-12.83, -72.29\"\n")
    stdout = """
      a.csv: 2 records
        1 inside the stated region
        1 not checked, as there's no box for "Chile" (first on line 3)

      b.csv: 1 record
        1 inside the stated region

      """
    expect run_command("--paper -r boxes a.csv b.csv") == CommandResult { exit_code: 1, stdout }
    expect run_paper("Locality,Lat.\n").stderr.ends_with(": no column is headed \"longitude\"\n")
  })
}

test "commas in a heading's brackets don't change a paper's separator" with scenarios {
  with_tool(() => {
    table = "Locality (site, region, country, park);Coordinates (datum, lat, etc.)\nPeru;-12, -72\n"
    expect run_paper(table.replace(";", each(";", "\t")))
      == CommandResult { stdout: "standard input: 1 record\n  1 inside the stated region\n" }
  })
}

test "a number takes the hemisphere in its heading" with scenarios {
  with_tool(() => {
    table = """
      ID (museum),Country,Lat. (°S),Long (w)
      M1,Peru,12.83,72.29
      M2,Peru,-12.83,72°17′W
      M3,Peru,+12.83,72.91
      M4,Peru,72.91,12.83
      M5,Peru,12°75′,70
      M6,Peru,NA,72.29
      M7,Peru,?,Unknown
      M8,Peru,12..8,72.29
      """
    stdout = """
      standard input: 8 records
        2 inside the stated region
        3 outside, where a slip would explain it
        2 unreadable or incomplete
        1 without coordinates

      Queries for the author

      Line 4, M3: +12.83, 72.91 W is outside Peru.
        Should it be 12.83°S, 72.91°W (wrong sign in the latitude)?

      Line 5, M4: 72.91 S, 12.83 W is outside Peru.
        Should it be 12.83°S, 72.91°W (latitude and longitude swapped)?

      Line 6, M5: 12°75′ S, 70 W is not a possible position in Peru.
        Should it be 12.75°S, 70°W (decimals typed as minutes in the latitude)?

      Line 7, M6: the latitude is missing.
        Could you give the coordinates again?

      Line 9, M8: the latitude "12..8" can't be read as a coordinate.
        Could you give the coordinates again?

      """
    expect run_paper(table) == CommandResult { exit_code: 1, stdout }
  })
}

test "each of a pair takes the hemisphere in its own table's heading" with scenarios {
  with_tool(() => {
    write_file(
      "a.csv",
      """
        Voucher;Locality;Coordinates (°S, °W);Batch
        M1;Peru: Cusco;12.83, 72.91;Quispe
        M2;"Madagascar:
        Andasibe";18.93, 48.71;Rakoto
        M3;Ranomafana, Madagascar;21.86 47.82;Rakoto
        M4;Madagascar;18.93, 48.71 E;Rakoto
        """,
    )
    write_file(
      "b.csv",
      """
        Voucher,Locality,"Coordinates (E,N)"
        M5,Madagascar,48.71 -18.93
        M6,Madagascar,48.71/18.93
        """,
    )
    stdout = """
      a.csv: 4 records
        2 inside the stated region
        2 outside, where a slip would explain it
        Rows of several lines, which may hide records: lines 3-4

      Slips shared by a batch

      Batch Rakoto: wrong sign in the longitude.
        This would explain 2 of the 2 records outside, with 1 more inside as written.

      Queries for the author

      Line 3, M2: 18.93 S, 48.71 W is outside Madagascar.
        Should it be 18.93°S, 48.71°E (wrong sign in the longitude)?

      Line 5, M3: 21.86 S, 47.82 W is outside Madagascar.
        Should it be 21.86°S, 47.82°E (wrong sign in the longitude)?

      b.csv: 2 records
        1 inside the stated region
        1 outside, where a slip would explain it

      Queries for the author

      Line 3, M6: 18.93 N, 48.71 E is outside Madagascar.
        Should it be 18.93°S, 48.71°E (wrong sign in the latitude)?

      """
    expect run_command("--paper -r boxes a.csv b.csv") == CommandResult { exit_code: 1, stdout }
  })
}

test "a heading's degree sign may be a look-alike, and a row of just NA is a record"
    with scenarios {
  with_tool(() => {
    table = each(
      "Voucher,Locality,Lat. (ºS),Long. (˚W)\nM1,PERU: Cusco,12.83,72.29\n,,NA,-\nM2,Peru,73.85,3.75\n",
      "Voucher;Locality;Coordinates (˚S, ºW)\nM1;Peru;12.83/72.29\n;;NA\nM2;Peru;73.85/3.75\n",
    )
    stdout = """
      standard input: 3 records
        1 inside the stated region
        1 outside, where a slip would explain it
        1 without coordinates

      Queries for the author

      Line 4, M2: 73.85 S, 3.75 W is outside Peru.
        Should it be 3.75°S, 73.85°W (latitude and longitude swapped)?

      """
    expect run_paper(table) == CommandResult { exit_code: 1, stdout }
  })
}

test "a stray quote can't hide a paper's record" with scenarios {
  with_tool(() => {
    table = each(
      """
        Voucher|Locality|Coordinates|Note
        M1|Peru: Cusco|-12.83, -72.29|"old road
        M2|Peru: Loreto|3.75, -73.85|litter
        M3|Peru: Cusco|-12.83, -72.29|pipe 5"
        """,
      "Locality|Lat. (S)|Long. (W)|Note\nPeru|NA|NA|\"old road\nLima, Peru|12|77|pipe 5\"\n",
    )
    expect run_paper(table.replace("|", "\t")) == CommandResult {
      exit_code: 2,
      stderr: "proofread: standard input, line 2: a stray quote joins this row to the next\n",
    }
  })
}

test "a bad pair that's rightly quoted gets a query, and doesn't stop the run" with scenarios {
  with_tool(() => {
    cell = each("12°S 72°W, 250 m", "12°S/72°W, 13°S/73°W", "12,83,72")
    run = run_paper("Locality,Coordinates,Note\nPeru,\"{cell}\"{each("", ",\"a\nb\"")}\n")
    expect run.exit_code == 1
    expect run.stdout.contains("Line 2: the coordinates \"{cell}\" can't be read as one pair.")
  })
}

test "a paper's short row may have quoted commas in its locality and its pair" with scenarios {
  with_tool(() => {
    table = """
      Locality,Coordinates,Note
      Peru,"12°S 72°W, 250 m"
      "Lima, Peru","-12, -77"
      """
    stdout = """
      standard input: 2 records
        1 inside the stated region
        1 unreadable or incomplete

      Queries for the author

      Line 2: the coordinates "12°S 72°W, 250 m" can't be read as one pair.
        Could you give the coordinates again?

      """
    expect run_command("--paper -r boxes -", input: table) == CommandResult { exit_code: 1, stdout }
  })
}
