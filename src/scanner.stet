// Cuts lines into rows, and has each row tested.
import csv
import ./blocks { Input, Tester, is_counted }
import ./dialects { Dialect }
import ./feed { Lines, Progress }
import ./grid { Grid }
import ./groups { Tested }
import ./layouts { Layout, SpecimenSchema }
import ./long_rows { Extent }
import ./outcomes { Outcome }
import ./queries { Cells }
import ./quotes
import ./regions { Atlas }
import ./rows { Row }
import ./separators
import ./sheets { Sheet }
import ./sources { Source }
import ./tallies { Findings, Tally }

// What the headings say about the rows.
pub data Format { separator: csv.Separator, layout: Layout }

pub type Scanner {
  pub readonly format: Format,
  tally: Tally = Tally.new(),
  grid: Grid = Grid.new(),
  tester: Tester = Tester.new(),
  cells: List<Text> = [],                                    // Scratch space for one row.
  pub readonly taken: ProofOnly<List<u8>> = proof_only([]),  // The text of the rows so far.
  blank_lines: ProofOnly<List<Size>> = proof_only([]),
}

// Whether all that it remembers is true, with this atlas.
pub spec fn Scanner.is_for(self, atlas: Atlas) -> Bool {
  @tally.is_for(atlas) and @tester.is_ready(@format.layout, @tally.groups, atlas)
}

spec fn Scanner.row_count(self) -> Int { @tally.found.counts.rows }

// How often a line has been counted, or passed over as blank.
spec fn Scanner.times_seen(self, line: Int) -> Int {
  @tally.times_counted(line) + @blank_lines.count(each => each == line)
}

pub fn Scanner.new(format: Format) -> Scanner {
  claim every atlas: Atlas { result.is_for(atlas) }
  claim result.taken == []

  Scanner { format }
}

fn Scanner.add_rows(edit self, edit sheet: Sheet<SpecimenSchema>, atlas: Atlas) {
  proved require @is_for(atlas)
  claim @is_for(atlas)

  // Each row that the CSV library gives is counted once.
  claim if succeeds {
    @row_count() == (old self).row_count() + Sheet.next.calls.size - 1
  }

  while sheet.next() {
    invariant @is_for(atlas) and @row_count() == (old self).row_count() + Sheet.next.calls.size

    @tally.add_extent(sheet.extent)
    @tally.add_row(sheet.row(), sheet.line(), @format.layout, atlas)
  }
}

pub fn Scanner.of_head(head: [u8], dialect: Dialect, atlas: Atlas) -> Scanner {
  claim if succeeds { result.is_for(atlas) and result.taken == head }

  source = separators.source_of(head, headings => dialect.score(headings))
  var sheet =
    sheets.open(source, header => SpecimenSchema { layout: dialect.find_layout(header), atlas })

  var scanner = Scanner.new(Format { separator: source.separator, layout: sheet.schema.layout })
  scanner.tally.add_extent(sheet.extent)
  scanner.add_rows(edit sheet, atlas)
  scanner.taken = proof_only(head)
  scanner
}

// Reads rows with the CSV library, from `start` to the first row's end at or after `goal`. It makes
// no progress if that end isn't among the lines yet.
fn Scanner.add_stretch(
  edit self,
  lines: Lines,
  start: Size,
  goal: Size,
  lines_before: Size,
  atlas: Atlas,
) -> Progress {
  proved require @is_for(atlas)
  claim @is_for(atlas)
  claim if succeeds {
    start + result.size <= lines.end <= lines.bytes.size
      and @taken == old @taken + lines.bytes[start..start + result.size]
  }

  (source, size) = Source.of_rows(
    lines.bytes[start..lines.end],
    goal - start,
    @format.separator,
    lines.is_last,
  ) else return Progress { size: 0, line_count: 0 }

  var sheet = sheets.resume(source, lines_before, SpecimenSchema { layout: @format.layout, atlas })
  @add_rows(edit sheet, atlas)
  @taken = proof_only(@taken + lines.bytes[start..start + size])
  Progress { size, line_count: lines.bytes[start..start + size].count(byte => byte == '\n') }
}

// Returns a cell that needs no trimming or unquoting, as nearly all don't.
inline fn bare_cell(rows: Grid, text: [u8], row: Size, column: Size?) -> [u8]? {
  cell = rows.cell(text, row, column else return text[..0])
  if cell.is_empty() or (cell[0] is '#'..='~' and cell[cell.size - 1] is '!'..='~') {
    cell
  } else {
    none
  }
}

// Passes on the cells that a query shows.
inline fn with_cells(
  rows: Grid,
  text: [u8],
  row: Size,
  layout: Layout,
  edit scratch: List<Text>,
  keep: fn(Cells),
) {
  if bare_cell(rows, text, row, layout.name) is some(name)
      and bare_cell(rows, text, row, layout.latitude) is some(latitude)
      and bare_cell(rows, text, row, layout.longitude) is some(longitude) {
    return keep(Cells { name, latitude, longitude })
  }

  rows.read_row(text, row, edit scratch)
  keep(layout.cells_of(Row { cells: scratch }))
}

// Reads one of the grid's rows in the plain way.
fn Scanner.add_unusual(edit self, text: [u8], at: Size, line: Size, atlas: Atlas) {
  proved require @tally.is_for(atlas)
  claim @tally.is_for(atlas) and @tally.follows(old @tally)
  claim every other: Int {
    @times_seen(other) == (old self).times_seen(other) + Int(other == line)
  }

  claim @blank_lines == old @blank_lines or Row { cells: @cells }.is_blank()

  @grid.read_row(text, at, edit @cells)
  row = Row { cells: @cells }
  if row.is_blank() {
    @blank_lines = proof_only(@blank_lines + [line])
  } else {
    @tally.add_row(row, line, @format.layout, atlas)
  }
}

// Whether a row has the query that its outcome calls for. One for a record that's outside has
// the row's own region and angles.
spec fn has_query(tally: Tally, input: Input, row: Int, line: Int, outcome: Outcome?) -> Bool {
  match outcome {
    some(:outside(group, landings, _)) => tally.groups.records.has(Tested { line, group, landings })
      and any query in tally.found.queries.held() {
        query.line == line
          and query.reason is :outside(region, angles)
          and input.region(row) == region
          and angles == input.angles(row)
      }
    some(:wrong_letter) => any query in tally.found.queries.held() {
      query.line == line and query.reason == :wrong_letter
    }
    else => true
  }
}

// Does what's left to do for one of the grid's rows.
inline fn Scanner.add_outcome(
  edit self,
  text: [u8],
  at: Size,
  line: Size,
  outcome: Outcome,
  atlas: Atlas,
) {
  spec input = Input { rows: old @grid, text, layout: (old @format).layout, atlas }
  proved require @tally.is_for(atlas) and input.allows(at, outcome, @tally.groups)
  claim @tally.is_for(atlas)
    and @tally.follows(old @tally)
    and has_query(@tally, input, at, line, outcome)
  claim every other: Int {
    @times_seen(other)
      == (old self).times_seen(other) + Int(other == line and not is_counted(outcome))
  }

  match outcome {
    :outside(group, landings, angles) => with_cells(
      @grid,
      text,
      at,
      @format.layout,
      edit @cells,
      cells => @tally.add_outside(group, landings, angles, line, cells),
    )
    :wrong_letter => with_cells(
      @grid,
      text,
      at,
      @format.layout,
      edit @cells,
      cells => @tally.add_wrong_letter(line, cells),
    )
    :unusual => @add_unusual(text, at, line, atlas)
  }
}

// Picks out the few of the grid's rows that `quotes.check` could refuse, since unquoting them all
// would be slow. Each is one line, so those are the ones that are short or may have two ditto
// marks.
fn Scanner.check_grid(self, text: [u8], lines_before: Size, atlas: Atlas) {
  Format { separator, layout } = @format
  schema = SpecimenSchema { layout, atlas }
  var cells = List<Text>()
  for at in 0..@grid.row_count {
    is_short = @grid.cell_count(at) < layout.width
    if not is_short and not @grid.may_have_dittos(text, at, separator) { continue }
    if not text[@grid.row_offset(at)..@grid.row_offset(at + 1)].has('"') { continue }

    @grid.read_row(text, at, edit cells)
    line = lines_before + at + 1
    quotes.check(Row { cells }, Extent { first: line, last: line }, separator, schema)
  }
}

// Tests the grid's rows. `text` starts at the first one.
fn Scanner.add_grid(edit self, text: [u8], lines_before: Size, atlas: Atlas) -> Progress {
  spec input = Input { rows: old @grid, text, layout: (old @format).layout, atlas }
  proved require @is_for(atlas)
  claim @is_for(atlas) and result.line_count == @grid.row_count
  claim result.size == @grid.size() and @taken == old @taken + text.first_items(result.size)

  // No row goes missing or is counted twice, and each that's outside has its query.
  claim every line: Int {
    @times_seen(line)
      == (old self).times_seen(line) + Int(lines_before < line <= lines_before + @grid.row_count)
  }

  claim every row in 0..@grid.row_count {
    has_query(@tally, input, row, lines_before + row + 1, @tester.outcomes.get(row))
  }

  @tester.test_rows(@grid, text, lines_before, @format.layout, edit @tally, atlas)
  spec judged = @tally
  var start: Size = 0
  while @tester.outcomes.next_row(start) is some(at) {
    invariant @tally.is_for(atlas) and @tally.follows(judged)
    invariant every line: Int {
      row = line - lines_before - 1
      @times_seen(line)
        == (old self).times_seen(line) + Int(
          0 <= row < @grid.row_count and (row < start or is_counted(@tester.outcomes.get(row)))
        )
    }

    invariant every row in 0..start {
      has_query(@tally, input, row, lines_before + row + 1, @tester.outcomes.get(row))
    }

    @add_outcome(text, at, lines_before + at + 1, @tester.outcomes.by_row[at], atlas)
    start = at + 1
  }

  size = @grid.size()
  @taken = proof_only(@taken + text.first_items(size))
  Progress { size, line_count: @grid.row_count }
}

// The library gets one row at first, and more each time that the vector code soon gives up again.
const max_stretch = 16 * 1024

// Tests the rows that are complete, and that start in the first `max_size` bytes. `lines_before` is
// the number of lines that came earlier.
pub fn Scanner.add(
  edit self,
  lines: Lines,
  max_size: Size,
  lines_before: Size,
  atlas: Atlas,
) -> Progress {
  proved require @is_for(atlas)
  proved require lines.are_whole()
  claim @is_for(atlas)

  // The grids and the stretches follow on from each other, with no gap or overlap.
  claim if succeeds {
    lines.start + result.size <= lines.end and @taken == old @taken + lines.text()[..result.size]
  }

  end = lines.line_end(lines.start + max_size)
  var at = lines.start, line_count = 0, stretch = 1
  while at < end {
    invariant @is_for(atlas)
    invariant lines.start <= at <= lines.end and @taken == old @taken + lines.bytes[lines.start..at]

    @grid.cut(lines.bytes, at, end, @format.separator)
    if @grid.row_count >= 8 { stretch = 1 }
    progress = if @grid.row_count > 0 {
      @check_grid(lines.bytes[at..], lines_before + line_count, atlas)
      @add_grid(lines.bytes[at..], lines_before + line_count, atlas)
    } else {
      goal = min(at + stretch, end)
      stretch = min(8 * stretch, max_stretch)
      @add_stretch(lines, at, goal, lines_before + line_count, atlas)
    }

    if progress.size == 0 { break }
    at += progress.size
    line_count += progress.line_count
  }

  Progress { size: at - lines.start, line_count }
}

pub fn Scanner.finish(take self) -> Findings {
  claim result.adds_up() and result.counts.rows == @row_count()

  @tally.into_findings()
}
