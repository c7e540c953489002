import ./separators

// A table in which nothing looks like a record.
data Prose { heading_count: Size, column_b: Size }

Prose is Schema {
  fn width(self) -> Size { @heading_count }
  fn region_column(self) -> Size { 0 }
  fn coordinate_cells(self, _row: Row) -> List<Text>? { none }
  fn is_coordinate_cell(self, _text: Str) -> Bool { false }
  fn is_record(self, _row: Row) -> Bool { false }
}

// Returns each row's line, and its cell in the column that's headed "b" or "bee".
fn column_b(bytes: [u8]) -> List<(Int, Text)> {
  source = separators.source_of(bytes, headings => ["b", "bee"].count(known => headings.has(known)))
  var sheet = open(source, header => Prose {
    heading_count: header.width(),
    column_b: header.column(["b", "bee"]),
  })

  var cells = List<(Int, Text)>()
  while sheet.next() {
    (row, schema) = (sheet.row(), sheet.schema)
    cell = if row.has_extra_cells(schema.width()) { "extra" } else { row.cell(schema.column_b) }
    cells.push((sheet.line(), cell))
  }

  cells
}

test "commas, semicolons and tabs separate cells" {
  expect column_b(each("a,b\n1,2\n", "\u{feff}A; Bee \r\n1; 2\r\n", "a\tb\n1\t2", "a,b\r1,2\r"))
    == [(2, "2")]
  expect column_b("a;b\n1,5;2,5\n") == [(2, "2,5")]
}

test "the mark for seconds needs no quoting" {
  expect column_b("a,b\n1°2'3\"S,4°5'6\"\n1,\"7°8'9\"\"E\"\n") == [(2, "4°5'6\""), (3, "7°8'9\"E")]
}

test "blank, short and long rows" {
  expect column_b("\na,b\n,\n1\n\n1,2,\n1,2,3\n") == [(4, ""), (6, "2"), (7, "extra")]
}

test "subheadings don't change the separator" {
  expect column_b("a;b\nSmith, J\nJones, K\n1;2\n") == [(2, ""), (3, ""), (4, "2")]
}

test "ditto marks can't swallow a row, though a cell may have several lines" {
  expect column_b(
    each("a,b\n\",1\n\",2\n", "b,a\n1,\"\n2,\"\n", "b,a\r\n1,\"\r\n2,\"\r\n", "a,b\n \" ,1\n\",2\n")
  ) fails Unusable { line: 2, .. }
  expect column_b("a,b\n\"Cusco,\nPeru\",1\n,2\n") == [(2, "1"), (4, "2")]
}

test "broken quoting in the headings is reported as such, whatever the separator" {
  table = "a,b,\"old road\n1,2,3\"S\n".replace(",", each(",", ";", "\t", "|"))
  expect column_b(table) fails Unusable { line: 2, lines_in_quotes: 1, .. }
}

test "a file that can't be used says where and why" {
  expect column_b("") fails Unusable { line: 1, reason: "the file is empty", lines_in_quotes: 0 }
  expect column_b("a,c\n") fails Unusable {
    line: 1,
    reason: "no column is headed \"b\"",
    lines_in_quotes: 0,
  }

  expect column_b("b,B\n") fails Unusable {
    line: 1,
    reason: "two columns are headed \"b\"",
    lines_in_quotes: 0,
  }

  expect column_b("a,b\n1,\"2\n") fails Unusable { line: 2, .. }
  expect column_b(concat(["a,b\n1,2", [u8(0xb0)]])) fails Unusable { line: 2, .. }
}
