// Reads the rows of a table that was saved from a spreadsheet or pasted from a paper.
import csv
import ./faults { Unusable }
import ./headers { Header }
import ./long_rows { Extent }
import ./quotes
import ./rows { Row }
import ./sources { Cutter, Source }
import ./specimens { Layout }

pub type Sheet {
  cutter: Cutter,
  width: Size,                                                 // The number of headings.
  pub readonly extent: Extent = Extent { first: 0, last: 0 },  // The current row's lines.
}

// For a Source that `of_rows` made. The rows follow, by `Sheet.next`.
pub fn resume(source: Source, lines_before: Size, width: Size) -> Sheet {
  Sheet { cutter: source.cut(lines_before), width }
}

// Reads the headings. The rows follow, by `Sheet.next`.
pub fn open(source: Source) -> (Header, Sheet) {
  var sheet = Sheet { cutter: source.cut(), width: 0 }
  if not sheet.next() { fail Unusable { line: 1, reason: "the file is empty" } }
  header = Header.of(sheet.row(), sheet.line())
  sheet.width = header.width()
  (header, sheet)
}

// Moves to the next row that isn't blank, or returns false at the end. It fails at two ditto marks.
pub fn Sheet.next(edit self) -> Bool {
  // It only moves past a row that it has found to be blank, and only gives up at the end.
  claim before csv.Reader.next(_) {
    Row.is_blank.calls.size == csv.Reader.next.calls.size
      and (Row.is_blank never called or last Row.is_blank returned true)
  }

  claim if succeeds and not result { last csv.Reader.next returned false }

  loop {
    if not @cutter.next() { return false }
    quotes.check_two_dittos(@row(), @line(), @cutter.separator)
    if not @row().is_blank() { break }
  }

  @extent = @cutter.extent()
  true
}

// See `quotes.check`.
pub fn Sheet.check_quotes(self, is_record: fn(Row) -> Bool, layout: Layout? = none) {
  // Nearly every row is one line with all its cells, and this saves looking through them again.
  if @extent.first == @extent.last and @row().cells.size >= @width { return }

  quotes.check(@row(), @line(), @cutter.separator, @width, is_record, layout)
}

pub fn Sheet.line(self) -> Size { @cutter.line() }

pub fn Sheet.row(self) -> Row { @cutter.row() }
