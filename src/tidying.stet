// Tidies the headings and cells of a table from a paper, as the editor would by hand. What comes
// out is read by the same rules as any other table.
import unicode

// Returns what comes before a heading's ending in round brackets, and what's in them.
fn cut_brackets(heading: Str) -> (Str, Str) {
  if not heading.ends_with(")") { return (heading, "") }

  var depth = 0
  for at, byte in reverse heading.bytes {
    depth += Int(byte == ')') - Int(byte == '(')
    if depth == 0 { return (heading[..at], heading[at + 1..heading.size - 1]) }
  }

  (heading, "")
}

// Returns the part of a heading that's matched.
pub fn heading_name(heading: Str) -> Text {
  unicode.trim(unicode.trim(cut_brackets(heading).0).trim_suffix("."))
}

const placeholders: List<Text> = ["NA", "N/A", "unknown", "?", "-", "–", "—"]

// Whether the cell gives no coordinates, or just says that there are none.
fn is_blank(cell: Str) -> Bool {
  cell.is_empty() or placeholders.any(word => cell.equals_no_case_ascii(word))
}

// Tidies a cell of a latitude or longitude column.
pub fn coordinate(cell: Str) -> Text {
  if is_blank(cell) { "" } else { cell }
}
