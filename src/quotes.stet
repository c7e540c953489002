// Finds quotes that weren't meant to open a cell.
//
// A stray quote, such as a ditto mark, starts a quoted cell that runs to the next one, which may be
// a mark for seconds. That's valid CSV, but it would drop the rows in between without a trace, or
// move a row's later cells into the wrong columns. This is only a guess, so a table's rows of
// several lines that get past it are named in the report.
//
// `check` has all the reasons that a row is refused for its quotes, if it's valid CSV.
import csv
import ./faults { Unusable }
import ./long_rows { Extent }
import ./rows { Row }

// What the checks need to know about the columns of a table of specimens, or of boxes.
pub trait Schema {
  // The number of headings.
  width(self) -> Size
  region_column(self) -> Size

  // Returns the cells that have the row's coordinates, if they can all be read.
  coordinate_cells(self, row: Row) -> List<Text>?

  // Whether the text could be one of those cells.
  is_coordinate_cell(self, text: Str) -> Bool

  // A cell may really have several lines, so this should only be true of what prose wouldn't look
  // like.
  is_record(self, row: Row) -> Bool
}

fn harm_of(cells: [Text]) -> Str {
  if cells.any(cell => cell.has('\n')) {
    "joins this row to the next"
  } else {
    "joins two of this row's cells"
  }
}

fn ditto_fault(cells: [Text], line: Size) -> Unusable {
  Unusable { line, reason: "a lone quote, such as a ditto mark, {harm_of(cells)}" }
}

// Whether both of the cell's quotes stood alone between two separators.
fn is_two_dittos(cell: Str, separator: csv.Separator) -> Bool {
  cell.cut(separator) is (start, some(_))
    and start.is_blank()
    and cell.cut_last(separator) is (_, some(end))
    and end.is_blank()
}

// Fails if a cell is two ditto marks. This part of `check` needs no Schema, so it's also done
// before the columns are looked for, since the marks may have hidden a heading.
pub fn check_two_dittos(row: Row, line: Size, separator: csv.Separator) {
  at = row.cells.find_where(cell => is_two_dittos(cell, separator)) else return
  fail ditto_fault(row.cells[at..at + 1], line)
}

// Whether the quote that opened the cell stood alone between two separators.
fn starts_with_ditto(cell: Str, separator: csv.Separator) -> Bool {
  (first, rest) = cell.cut(separator)
  rest is not none and first.cut('\n').0.is_blank()
}

// Returns the rows that there would be if the cells of several lines hadn't been quoted, or with
// `is_all`, if no others had either.
fn unquoted_rows(
  row: Row,
  separator: csv.Separator,
  schema: any Schema,
  is_all: Bool,
) -> List<List<Text>> {
  var rows = List<List<Text>>(), cells = List<Text>()
  for cell in row.cells {
    // A quote before a coordinate is trusted, as in "12,5".
    is_cut = cell.has('\n') or is_all and not schema.is_coordinate_cell(cell.cut(separator).0)
    if not is_cut {
      cells.push(cell)
      continue
    }

    for at, line in cell.split('\n') {
      if at > 0 { rows.push(replace(edit cells, [])) }

      // A line that bridges two cells of several lines is more likely to be prose from both.
      if at == 0 and not rows.is_empty() and cell.has('\n') {
        cells.push(line)
      } else {
        for piece in line.split(separator) { cells.push(piece) }
      }
    }
  }

  rows.push(cells)
  rows
}

// Whether the region's name has a line break or a tab, and the row would still have just its own
// coordinates without its quotes. Part of a name may have a box, as in "Papua New\nGuinea", but
// that's no other record.
fn is_split_name(row: Row, unquoted: [List<Text>], schema: any Schema) -> Bool {
  name = row.cell(schema.region_column())
  if not name.has('\n') and not name.has('\t') { return false }

  own = schema.coordinate_cells(row) else return false
  unquoted.filter_map(cells => schema.coordinate_cells(Row { cells })) == [own]
}

// Whether the row would be more records if it were these rows instead.
fn hides_records(row: Row, unquoted: [List<Text>], schema: any Schema) -> Bool {
  count = unquoted.count(cells => schema.is_record(Row { cells }))
  if count == 0 or count == 1 and schema.is_record(row) { return false }
  not is_split_name(row, unquoted, schema)
}

// Fails if the row has two ditto marks. One that has several lines or is short of cells also fails
// if it has a single mark, or would be more records without its quotes.
pub fn check(row: Row, lines: Extent, separator: csv.Separator, schema: any Schema) {
  line = lines.first
  check_two_dittos(row, line, separator)

  // A stray quote that's closed on its own line usually leaves the row short of cells.
  is_short = row.cells.size < schema.width()

  // Nearly every row is one line with all its cells, and this saves looking through them again.
  if lines.first == lines.last and not is_short { return }

  suspects = row.cells.filter(cell => cell.has('\n') or is_short and cell.has(separator))
  if suspects.is_empty() { return }

  if suspects.any(cell => starts_with_ditto(cell, separator)) { fail ditto_fault(suspects, line) }

  for is_all in [false, true] {
    if hides_records(row, unquoted_rows(row, separator, schema, is_all), schema) {
      fail Unusable { line, reason: "a stray quote {harm_of(suspects)}" }
    }
  }
}
