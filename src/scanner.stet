// Cuts lines into rows, and has each row tested.
import csv
import ./blocks { Tester }
import ./queries { Cells }
import ./feed { Lines, Progress }
import ./grid { Grid }
import ./regions { Atlas }
import ./sheets { Row, Sheet, Source, Unusable }
import ./specimens { Findings, Layout, Tally }

// What the headings say about the rows.
pub data Format { separator: csv.Separator, layout: Layout }

pub type Scanner {
  pub readonly format: Format,
  tally: Tally = Tally.new(),
  grid: Grid = Grid.new(),
  tester: Tester = Tester.new(),
  cells: List<Text> = [],  // Scratch space for one row.
}

// Whether all that it remembers is true, with this atlas.
pub spec fn Scanner.is_for(self, atlas: Atlas) -> Bool {
  @tally.is_for(atlas) and @tester.is_ready(@format.layout, @tally.groups, atlas)
}

pub fn Scanner.new(format: Format) -> Scanner {
  claim every atlas: Atlas { result.is_for(atlas) }

  Scanner { format }
}

fn Scanner.add_rows(edit self, edit sheet: Sheet, atlas: Atlas) {
  proved require @is_for(atlas)
  claim @is_for(atlas)

  while sheet.next() {
    invariant @is_for(atlas)

    @tally.add_row(sheet.row(), sheet.line(), @format.layout, atlas)
  }
}

pub fn Scanner.of_head(head: [u8], atlas: Atlas) -> Scanner {
  claim if succeeds { result.is_for(atlas) }

  source = Source.new(head)
  var sheet = source.open()
  var scanner =
    Scanner.new(Format { separator: source.separator, layout: specimens.find_layout(sheet) })
  scanner.add_rows(edit sheet, atlas)
  scanner
}

// Reads rows with the CSV library, from `start` to the first row's end at or after `goal`. It makes
// no progress if that end isn't among the lines yet.
fn Scanner.add_stretch(
  edit self,
  lines: Lines,
  start: Size,
  goal: Size,
  lines_before: Size,
  atlas: Atlas,
) -> Progress {
  proved require @is_for(atlas)
  claim @is_for(atlas)

  (source, size) = Source.of_rows(
    lines.bytes[start..lines.end],
    goal - start,
    @format.separator,
    lines.is_last,
  ) else return Progress { size: 0, line_count: 0 }

  var sheet = source.resume(lines_before)
  @add_rows(edit sheet, atlas)
  Progress { size, line_count: lines.bytes[start..start + size].count(byte => byte == '\n') }
}

// Returns a cell that needs no trimming or unquoting, as nearly all don't.
inline fn bare_cell(rows: Grid, text: [u8], row: Size, column: Size?) -> [u8]? {
  cell = rows.cell(text, row, column else return text[..0])
  if cell.is_empty() or (cell[0] is '#'..='~' and cell[cell.size - 1] is '!'..='~') {
    cell
  } else {
    none
  }
}

// Passes on the cells that a query shows.
inline fn with_cells(
  rows: Grid,
  text: [u8],
  row: Size,
  layout: Layout,
  edit scratch: List<Text>,
  keep: fn(Cells),
) {
  if bare_cell(rows, text, row, layout.name) is some(name)
      and bare_cell(rows, text, row, layout.latitude) is some(latitude)
      and bare_cell(rows, text, row, layout.longitude) is some(longitude) {
    return keep(Cells { name, latitude, longitude })
  }

  rows.read_row(text, row, edit scratch)
  keep(layout.cells_of(Row { cells: scratch }))
}

// Tests the grid's rows. `text` starts at the first one.
fn Scanner.add_grid(edit self, text: [u8], lines_before: Size, atlas: Atlas) -> Progress {
  proved require @is_for(atlas)
  claim @is_for(atlas)

  layout = @format.layout
  @tester.test_rows(@grid, text, lines_before, layout, edit @tally, atlas)
  @tester.outcomes.each_row((at, outcome) => {
    invariant @is_for(atlas)

    line = lines_before + at + 1
    match outcome {
      :outside(group, landings, angles) => with_cells(
        @grid,
        text,
        at,
        layout,
        edit @cells,
        cells => @tally.add_outside(group, landings, angles, line, cells),
      )
      :wrong_letter => with_cells(
        @grid,
        text,
        at,
        layout,
        edit @cells,
        cells => @tally.add_wrong_letter(line, cells),
      )
      :unusual => {
        @grid.read_row(text, at, edit @cells)
        row = Row { cells: @cells }
        if not row.is_blank() { @tally.add_row(row, line, layout, atlas) }
      }
    }
  })

  Progress { size: @grid.size(), line_count: @grid.row_count }
}

// The library gets one row at first, and more each time that the vector code soon gives up again.
const max_stretch = 16 * 1024

// Tests the rows that are complete, and that start in the first `max_size` bytes. `lines_before` is
// the number of lines that came earlier.
pub fn Scanner.add(
  edit self,
  lines: Lines,
  max_size: Size,
  lines_before: Size,
  atlas: Atlas,
) -> Progress {
  proved require @is_for(atlas)
  claim @is_for(atlas)

  end = lines.line_end(lines.start + max_size)
  var at = lines.start, line_count = 0, stretch = 1
  while at < end {
    invariant @is_for(atlas)

    @grid.cut(lines.bytes, at, end, @format.separator)
    if @grid.row_count >= 8 { stretch = 1 }
    progress = if @grid.row_count > 0 {
      @add_grid(lines.bytes[at..], lines_before + line_count, atlas)
    } else {
      goal = min(at + stretch, end)
      stretch = min(8 * stretch, max_stretch)
      @add_stretch(lines, at, goal, lines_before + line_count, atlas)
    }

    if progress.size == 0 { break }
    at += progress.size
    line_count += progress.line_count
  }

  Progress { size: at - lines.start, line_count }
}

pub fn Scanner.finish(take self) -> Findings { @tally.into_findings() }
