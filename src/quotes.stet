// Finds quotes that weren't meant to open a cell.
//
// A stray quote, such as a ditto mark, starts a quoted cell that runs to the next one, which may be
// a mark for seconds. That's valid CSV, but it would drop the rows in between without a trace, or
// move a row's later cells into the wrong columns. This is only a guess, so a table's rows of
// several lines that get past it are named in the report.
import csv
import ./faults { Unusable }
import ./notation
import ./rows { Row }
import ./specimens { Layout }
import ./tidying

fn harm_of(cells: [Text]) -> Str {
  if cells.any(cell => cell.has('\n')) {
    "joins this row to the next"
  } else {
    "joins two of this row's cells"
  }
}

fn ditto_fault(cells: [Text], line: Size) -> Unusable {
  Unusable { line, reason: "a lone quote, such as a ditto mark, {harm_of(cells)}" }
}

// Whether both of the cell's quotes stood alone between two separators.
fn is_two_dittos(cell: Str, separator: csv.Separator) -> Bool {
  cell.cut(separator) is (start, some(_))
    and start.is_blank()
    and cell.cut_last(separator) is (_, some(end))
    and end.is_blank()
}

// Fails if a cell is two ditto marks. Unlike `check`, this is for every row, even a blank one.
pub fn check_two_dittos(row: Row, line: Size, separator: csv.Separator) {
  at = row.cells.find_where(cell => is_two_dittos(cell, separator)) else return
  fail ditto_fault(row.cells[at..at + 1], line)
}

// Whether the quote that opened the cell stood alone between two separators.
fn starts_with_ditto(cell: Str, separator: csv.Separator) -> Bool {
  (first, rest) = cell.cut(separator)
  rest is not none and first.cut('\n').0.is_blank()
}

// A quote before a number is trusted, as in "12,5". So is one before a pair, if the table has them.
fn is_trusted(cell: Str, separator: csv.Separator, has_pairs: Bool) -> Bool {
  start = cell.cut(separator).0
  notation.is_coordinate(start) or has_pairs and tidying.is_pair(start)
}

// Returns the rows that there would be if the cells of several lines hadn't been quoted, or with
// `is_all`, if no others had either.
fn unquoted_rows(
  row: Row,
  separator: csv.Separator,
  has_pairs: Bool,
  is_all: Bool,
) -> List<List<Text>> {
  var rows = List<List<Text>>(), cells = List<Text>()
  for cell in row.cells {
    is_cut = cell.has('\n') or is_all and not is_trusted(cell, separator, has_pairs)
    if not is_cut {
      cells.push(cell)
      continue
    }

    for at, line in cell.split('\n') {
      if at > 0 { rows.push(replace(edit cells, [])) }

      // A line that bridges two cells of several lines is more likely to be prose from both.
      if at == 0 and not rows.is_empty() and cell.has('\n') {
        cells.push(line)
      } else {
        for piece in line.split(separator) { cells.push(piece) }
      }
    }
  }

  rows.push(cells)
  rows
}

// Whether the region's name has a line break or a tab, and the row would still have just its own
// coordinates without its quotes. Part of a name may have a box, as in "Papua New\nGuinea", but
// that's no other record.
fn is_split_name(row: Row, unquoted: [List<Text>], layout: Layout) -> Bool {
  name = row.cell(layout.region)
  if not name.has('\n') and not name.has('\t') { return false }

  [cells] = unquoted.filter(each => layout.has_coordinates(Row { cells: each })) else return false
  [layout.latitude, layout.longitude].all(column => Row { cells }.cell(column) == row.cell(column))
}

// Fails if the row has a ditto mark, or would be more records without its quotes. `width` is the
// number of headings. A cell may really have several lines, so `is_record` should only be true of
// what prose wouldn't look like. The boxes have no `layout`.
pub fn check(
  row: Row,
  line: Size,
  separator: csv.Separator,
  width: Size,
  is_record: fn(Row) -> Bool,
  layout: Layout?,
) {
  // A stray quote that's closed on its own line usually leaves the row short of cells.
  is_short = row.cells.size < width
  suspects = row.cells.filter(cell => cell.has('\n') or is_short and cell.has(separator))
  if suspects.is_empty() { return }

  if suspects.any(cell => starts_with_ditto(cell, separator)) { fail ditto_fault(suspects, line) }

  for is_all in [false, true] {
    unquoted = unquoted_rows(row, separator, layout?.has_pairs() else false, is_all)
    count = unquoted.count(cells => is_record(Row { cells }))
    if count == 0 or count == 1 and is_record(row) { continue }
    if layout is some(columns) and is_split_name(row, unquoted, columns) { continue }
    fail Unusable { line, reason: "a stray quote {harm_of(suspects)}" }
  }
}
