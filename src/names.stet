// Says which spellings of a region or a batch are the same name.
import unicode

// Two names have the same key if they differ only in case, or in the kinds and number of spaces
// between their words.
pub fn key(name: Str) -> Text {
  // Few names need new spaces, and a paper's are looked up for every row.
  if not has_odd_spaces(name) { return unicode.name_key(name) }
  unicode.name_key(unicode.words(name).join(" "))
}

fn has_odd_spaces(name: Str) -> Bool {
  var previous: Char? = none
  for char in name.chars {
    if char.is_space() and (char != ' ' or previous == ' ') { return true }
    previous = char
  }

  false
}
