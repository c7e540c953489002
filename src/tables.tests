// A table has to get the same report wherever it's cut. Other modules' tests share the pub helpers.
import sim
import system { FakeDisk }
import ./plain
import ./report
import ./review
import ./samples { typed }
import ./wording

with Fs, Disk, FileInfo, FileControl = FakeDisk.new()

fn report_or_fault(atlas: Atlas, read: fn() -> List<Section> fails io.Error | Unusable) -> Text {
  sections = read() catch Unusable(fault) { return fault.message() }
  report_from(sections, atlas)
}

// Returns the report on a table with the samples' boxes, or the message that refuses it. That has
// to be the same from a file as through a pipe.
pub fn report_on(
  table: [u8],
  sizes: ReadSizes = ReadSizes {},
  dialect: Dialect = :standard,
) -> Text {
  atlas = regions.read_atlas(samples.boxes)
  reader = TableReader { atlas, dialect, sizes }
  with Fs, Disk, FileInfo, FileControl = FakeDisk.new() {
    io.save("table", table)
    from_file = report_or_fault(atlas, () => reader.read("table"))
    expect report_or_fault(atlas, () => reader.read_stream(io.reader("table"))) == from_file
    from_file
  }
}

pub fn review_of(table: Str, reader: TableReader) -> review.Review {
  with Fs, Disk, FileInfo, FileControl = FakeDisk.new() {
    io.save("table", table)
    review.review(reader.read("table"))
  }
}

// Returns how many records the report counts, or none if the table is refused.
pub fn records_in(table: Str) -> Int? {
  atlas = regions.read_atlas(samples.boxes)
  reviewed = review_of(table, TableReader { atlas }) catch Unusable(_) { return none }
  reviewed.counts.rows
}

// With these, a short table is cut in many places.
pub fn small_sizes(buffer: u8, section: u8) -> ReadSizes {
  ReadSizes { buffer: 1 + Int(buffer), min_section: 1 + Int(section) }
}

fn report_from(sections: [Section], atlas: Atlas) -> Text {
  var out = report.opening("table", review.review(sections), atlas).into_bytes()
  for section in sections {
    for page in section.found.queries.pages {
      out += wording.page_text(page, section.lines_before, atlas, none)
    }
  }

  out.into_text() else panic("a report is text")
}

fn expect_plain_report(table: [u8], sizes: ReadSizes) {
  atlas = regions.read_atlas(samples.boxes)
  expected = plain.report("table", table, atlas).0 catch e { e.message() }
  expect report_on(table, sizes) == expected
}

test "a table gets the plain version's report, wherever it's cut" (
  row_count: u8,
  buffer: u8,
  section: u8,
) {
  table = samples.any_table(row_count % 64)
  trace(table.utf8_lossy())
  expect_plain_report(table, ReadSizes {
    buffer: 1 + 4 * Int(buffer),
    min_section: 1 + 4 * Int(section),
  })
}

// Returns a row as a paper prints it, and as it would be tidied.
fn any_printed_row() -> (List<Text>, List<Text>) {
  name = sim.one_of(["A", "\"B\nC\""])
  (locality, region) = sim.one_of([
    ("KENYA: Nairobi, 3 km N", "Kenya"),
    ("\"Suva;\nFiji\"", "\"\nFiji\""),
    ("Congo, Republic of the; Sangha", "Congo, Republic of the"),
    ("Chad: Fada", "Chad"),
    ("", ""),
  ])
  (pair, tidied) = sim.one_of([
    ("1.5, 36,5", "1.5 S\t36,5 E"),
    ("36°30′ / 1°2'3\"", "36°30′ S\t1°2'3\" E"),
    ("179 W;17 S", "17 S\t179 W"),
    ("+17 -179", "+17\t-179"),
    ("1 N, 36 N", "1 N\t36 N"),
    ("N/A", "\t"),
  ])
  ([name, locality, pair], [name, region, tidied])
}

test "a paper gets the plain report on its tidied table, wherever it's cut" (
  count: u8,
  buffer: u8,
  section: u8,
) {
  rows = List.filled_by(count % 24, _ => any_printed_row())
  printed = "ID\tLocality\tCoordinates (°S, °E)\n" + typed(rows.map(row => row.0), "\t")
  tidied = "id\tregion\tlat\tlon\n" + typed(rows.map(row => row.1), "\t")
  trace(printed)
  atlas = regions.read_atlas(samples.boxes)
  expect report_on(printed, small_sizes(buffer, section), :paper)
    == plain.report("table", tidied, atlas).0
}

test "awkward tables, cut in every place" {
  table = each(
    "",
    "\n \n",
    "\u{feff}\"a,\nb\",region,lat,lon\n\u{feff}\"c,Kenya,1,2",
    "\"a\nb\",region,lat,lon\rA,Kenya,1,2\nB,Kenya,3,4\rC,Kenya,5,6\n",
    "region,lat,lon\rKenya,1,2\rKenya,3,4\nKenya,5\r,6\n",
    "region,lat,lon\nKenya,1\r,2\r\r\n\r\"Kenya\",3,4\r",
    "id,region,lat,lon\n\"a\nb,Kenya,1,2\n\",Kenya,3,4\n\"\"\"\n\",Kenya,5,6\n",
    "id,region,lat,lon\nA,Kenya,1,2\n\",Kenya,3,4\n\",Kenya,5,6\n",
    "id,region,lat,lon\nA,Kenya,1,2\n\"B,Kenya,3,4\nC,Kenya,5,6\n",
  )
  expect_plain_report(table, ReadSizes { buffer: each(1, 7, 99), min_section: each(1..40) })
}

test "text that isn't UTF-8 is reported before an earlier fault" {
  start = each("region,lat\nA,1\n", "region,lat,lon\n\"A\"B,1,2\n", "region,lat,lon\n\"A,1,2\n")
  io.save("table", concat([start, "A,1,2\n".repeat(20), [u8(0xb0)]]))
  sizes = ReadSizes { buffer: each(8, 999), min_section: each(9, 40, 999) }
  atlas = regions.read_atlas(samples.boxes)
  expect TableReader { atlas, sizes }.read("table") fails Unusable { line: 23, .. }
}

test "a file that's cut short while it's read isn't reported on" {
  atlas = regions.read_atlas(samples.boxes)
  table = "region,lat,lon\n" + "Kenya,1,36\n".repeat(9)
  io.save("table", table)
  file = io.open("table")
  sizes = ReadSizes { buffer: each(8, 999), min_section: each(9, 999) }
  expect TableFile {
    file,
    size: table.size + 1,
    reader: TableReader { atlas, sizes },
  }.read() fails io.Error { reason: :changed, .. }
}

test "whatever the disk does, no report is made from part of a table" {
  atlas = regions.read_atlas(samples.boxes)
  table = "id,region,lat,lon\n" + "A,Kenya,1,36\n\"B\nC\",Kenya,36,1\n".repeat(3)
  io.save("table", table)
  sections = simulate(
    () => TableReader { atlas, sizes: ReadSizes { buffer: 32, min_section: 20 } }.read("table")
  ) catch io.Error(_) {
    return
  }

  expect report_from(sections, atlas) == plain.report("table", table, atlas).0
}
