// Tables whose lines end in a lone CR.
import sim
import server/scenarios { run_command, write_file }
import ./main { with_tool }
import ./samples
import ./tables { report_on, small_sizes }

test "a CR ends a line, however the first line ends" with scenarios {
  with_tool(() => {
    start = each("\nregion,lat,lon,notes\r", "\rregion,lat,lon,notes\n")
    run = run_command("-r boxes -", input: "{start}Peru,-12,-70,a\rPeru,12,70,b\r")
    expect run.stdout.starts_with("standard input: 2 records\n")
    expect run.stdout.contains("Line 4: 12, 70 is outside Peru.") and run.exit_code == 1
  })
}

test "faults are found on their own lines when lines end in CR" with scenarios {
  with_tool(() => {
    write_file("mac", concat(["region,lat,lon\rPeru,-12,-70\rPeru,12", [u8(0xa1)], ",70\r"]))
    expect run_command("-r boxes mac").stderr.starts_with("proofread: mac, line 3: the text isn't")

    write_file("mac", "region,place,lat,lon\rPeru,\",12,70\rPeru,\",-12,-70\r")
    expect run_command("-r boxes mac").stderr.starts_with("proofread: mac, line 2: a lone quote")
  })
}

// Makes some of the LFs into CRs, other than where that would make or break a CR LF.
fn with_some_crs(take table: List<u8>) -> List<u8> {
  for at in reverse 0..table.size {
    is_alone = table[at] == '\n' and table.get(at - 1) != '\r' and table.get(at + 1) != '\n'
    if is_alone and Sim.below(2) == 0 { table[at] = '\r' }
  }

  table
}

test "a report doesn't depend on which lines end in CR" (row_count: u8, buffer: u8, section: u8) {
  sizes = small_sizes(buffer, section)
  table = samples.any_table(row_count % 16)
  mixed = with_some_crs(table)
  trace(mixed.utf8_lossy())
  expected = report_on(table, sizes)
  expect report_on(mixed, sizes) == expected
}
