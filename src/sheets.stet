// Reads the rows of a table that was saved from a spreadsheet or pasted from a paper. It passes
// over blank ones, and checks each row's quotes before its caller can see it.
import csv
import ./faults { Unusable }
import ./headers { Header }
import ./long_rows { Extent }
import ./quotes { Schema }
import ./rows { Row }
import ./sources { Cutter, Source }

pub type Sheet<T> {
  cutter: Cutter,
  pub readonly schema: T,
  pub readonly extent: Extent = Extent { first: 0, last: 0 },  // The current row's lines.
}

// Returns a Sheet whose current row is the headings. The others follow, by `Sheet.next`.
pub fn open<T: Schema>(
  source: Source,
  find_schema: fn(take Header) -> T fails Unusable,
) -> Sheet<T> {
  var cutter = source.cut()
  loop {
    if not cutter.next() { fail Unusable { line: 1, reason: "the file is empty" } }
    quotes.check_two_dittos(cutter.row(), cutter.line(), cutter.separator)
    if not cutter.row().is_blank() { break }
  }

  schema = find_schema(Header.of(cutter.row(), cutter.line()))
  var sheet = Sheet { cutter, schema }
  sheet.check_row()
  sheet
}

// For a Source that `of_rows` made. It has no current row until `Sheet.next` is called.
pub fn resume<T: Schema>(source: Source, lines_before: Size, take schema: T) -> Sheet<T> {
  Sheet { cutter: source.cut(lines_before), schema }
}

fn Sheet.check_row<T: Schema>(edit self) {
  @extent = @cutter.extent()
  quotes.check(@row(), @extent, @cutter.separator, @schema)
}

// Moves to the next row that isn't blank, or returns false at the end.
pub fn Sheet.next<T: Schema>(edit self) -> Bool {
  // It only moves past a row that it has found to be blank, and only gives up at the end.
  claim before csv.Reader.next(_) {
    Row.is_blank.calls.size == csv.Reader.next.calls.size
      and (Row.is_blank never called or last Row.is_blank returned true)
  }

  claim if succeeds and not result { last csv.Reader.next returned false }

  while @cutter.next() {
    @check_row()
    if not @row().is_blank() { return true }
  }

  false
}

pub fn Sheet.row<T>(self) -> Row { @cutter.row() }

pub fn Sheet.line<T>(self) -> Size { @cutter.line() }
