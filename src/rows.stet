// The cells of one row, once their quotes have been taken off.
import unicode

pub data Row { cells: [Text] }

pub fn Row.is_blank(self) -> Bool { @cells.all(cell => cell.is_blank()) }

pub fn Row.has_cell(self, column: Size) -> Bool { column < @cells.size }

// A row may leave off its last cells, which are then blank.
pub fn Row.cell(self, column: Size?) -> Str {
  if column is some(at) and @has_cell(at) { unicode.trim(@cells[at]) } else { "" }
}

// This usually means that a cell was split at a comma, and that the rest are in the wrong columns.
pub fn Row.has_extra_cells(self, heading_count: Size) -> Bool {
  @cells.size > heading_count and not Row { cells: @cells[heading_count..] }.is_blank()
}
