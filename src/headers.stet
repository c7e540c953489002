// Finds a table's columns by their headings.
import unicode
import ./faults { Unusable }
import ./rows { Row }

// The first row that isn't blank. Its headings are kept in the form that's matched, without case.
pub data Header { headings: List<Text>, line: Size }

pub fn Header.of(row: Row, line: Size) -> Header {
  Header { headings: row.cells.map(heading => unicode.name_key(heading)), line }
}

pub fn Header.width(self) -> Size { @headings.size }

// Returns the column for the first of `names` that the table has.
pub fn Header.find_column(self, names: [Text]) -> Size? {
  for name in names {
    column = @headings.find_where(heading => heading == name) else continue
    if @headings.count(heading => heading == name) > 1 {
      fail Unusable { line: @line, reason: "two columns are headed \"{name}\"" }
    }

    return column
  }

  none
}

pub fn Header.column(self, names: [Text]) -> Size {
  require names.size > 0

  @find_column(names)
    else fail Unusable { line: @line, reason: "no column is headed \"{names[0]}\"" }
}
