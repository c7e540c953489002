// A line may end in an LF, a CR LF or a lone CR.

pub const line_end_bytes = ascii_set("\r\n")

// This has no early exit, so that it's vectorized.
pub simd fn has_lone_cr(text: [u8]) -> Bool {
  claim result == any at in 0..text.size { text[at] == '\r' and text.get(at + 1) != '\n' }

  var found: u8 = 0
  for at in 1..text.size { found |= u8((text[at - 1] == '\r') & (text[at] != '\n')) }
  found != 0 or text.last() == '\r'
}

// A CR that no LF follows ends a line, as it does in a spreadsheet. Making it an LF as the text is
// read leaves the rest of the program with one kind of line end to count and to cut at.
pub fn replace_lone_crs(edit text: [u8], is_lf_next: Bool) {
  if not has_lone_cr(text) { return }

  for at in 0..text.size {
    is_before_lf = if at + 1 < text.size { text[at + 1] == '\n' } else { is_lf_next }
    if text[at] == '\r' and not is_before_lf { text[at] = '\n' }
  }
}
