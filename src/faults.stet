// Says why a file can't be used at all, which stops the run.

pub data Unusable {
  line: Size,
  reason: Text,
  lines_in_quotes: Size = 0,  // How far back the quote that's at fault was opened.
}

pub fn Unusable.message(self) -> Text {
  if @lines_in_quotes == 0 { return "line {@line}: {@reason}" }
  "line {@line}: {@reason}, which was opened on line {@line - @lines_in_quotes}"
}

// For a fault in a part of a file, whose lines were counted from 1.
pub fn Unusable.after(self, lines_before: Size) -> Unusable {
  Unusable { ..self, line: lines_before + @line }
}

pub fn to_text(bytes: [u8]) -> Str {
  bytes.utf8() else {
    index = bytes.split('\n').list().find_where(line => line.utf8() is none)
      else panic("a line break is never inside a character")
    fail Unusable { line: index + 1, reason: "the text isn't UTF-8, so save it again as CSV UTF-8" }
  }
}
