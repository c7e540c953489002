// Reads a table that was saved from a spreadsheet or pasted from a paper, and finds its columns by
// their headings.
import csv
import unicode

// Why a file can't be used at all.
pub data Unusable { line: Size, reason: Text }

pub type Sheet {
  reader: csv.Reader,
  separator: csv.Separator,
  headings: List<Text>,
  heading_line: Size,
}

const line_ends = ascii_set("\r\n")

// A table's text, as strict CSV.
pub type Source { text: Text, separator: csv.Separator }

pub fn Source.new(bytes: [u8]) -> Source {
  text = bytes.utf8() else fail not_utf8(bytes)

  // Only the headings count, since a subheading such as "Smith, J." would mislead the guess.
  separator = csv.guess_separator(text.trim_prefix("\u{feff}").trim_start().cut_in(line_ends).0)

  // Repairing takes longer than reading does, and most tables have nothing that it would change.
  if not text.has('"') and (not text.has('\r') or text.count("\r") == text.count("\r\n")) {
    return Source { text, separator }
  }

  // Authors type the mark for seconds as a bare quote, in a cell that isn't quoted.
  leniency = csv.Leniency { quotes: :allow_bare, trim_around_quotes: true, allow_lone_cr: true }
  Source { text: csv.repair(text, separator, leniency), separator }
}

fn not_utf8(bytes: [u8]) -> Unusable {
  index = bytes.split('\n').list().find_where(line => line.utf8() is none)
    else panic("a line break is never inside a character")
  Unusable { line: index + 1, reason: "the text isn't UTF-8, so save it again as CSV UTF-8" }
}

// Reads the headings. The rows follow, by `Sheet.next`.
pub fn Source.open(self) -> Sheet {
  var sheet = Sheet {
    reader: csv.reader(@text, @separator),
    separator: @separator,
    headings: [],
    heading_line: 1,
  }

  if not sheet.next() { fail Unusable { line: 1, reason: "the file is empty" } }
  sheet.headings = sheet.reader.row.map(heading => unicode.name_key(heading))
  sheet.heading_line = sheet.line()
  sheet
}

// A cell that's just a quote, as a ditto mark is, starts a quoted cell that runs to the next one.
// That's valid CSV, but it would drop the rows in between without a trace.
fn swallows_rows(cell: Str, separator: csv.Separator) -> Bool {
  first = cell.get(0) else return false
  (first == separator or line_ends.has(first)) and cell.has(separator) and cell.has('\n')
}

// Moves to the next row that isn't blank, or returns false at the end.
pub fn Sheet.next(edit self) -> Bool {
  loop {
    has_row = @reader.next() catch e {
      fail Unusable { line: e.line, reason: "{e.kind.message()}" }
    }

    if not has_row { return false }
    if @reader.row.any(cell => swallows_rows(cell, @separator)) {
      fail Unusable {
        line: @line(),
        reason: "a lone quote, such as a ditto mark, joins this row to the next",
      }
    }

    if not @reader.row.all(cell => cell.is_blank()) { return true }
  }
}

pub fn Sheet.line(self) -> Size { @reader.line }

// Returns the column for the first of `names` that the table has.
pub fn Sheet.find_column(self, names: [Str]) -> Size? {
  for name in names {
    column = @headings.find_where(heading => heading == name) else continue
    if @headings.count(heading => heading == name) > 1 {
      fail Unusable { line: @heading_line, reason: "two columns are headed \"{name}\"" }
    }

    return column
  }

  none
}

pub fn Sheet.column(self, names: [Str]) -> Size {
  require names.size > 0

  @find_column(names)
    else fail Unusable { line: @heading_line, reason: "no column is headed \"{names[0]}\"" }
}

pub fn Sheet.has_cell(self, column: Size) -> Bool { column < @reader.row.size }

// A row may leave off its last cells, which are then blank.
pub fn Sheet.cell(self, column: Size?) -> Str {
  if column is some(at) and @has_cell(at) { unicode.trim(@reader.row[at]) } else { "" }
}

// This usually means that a cell was split at a comma, and that the rest are in the wrong columns.
pub fn Sheet.has_extra_cells(self) -> Bool {
  @reader.row.size > @headings.size
    and @reader.row[@headings.size..].any(cell => not cell.is_blank())
}
