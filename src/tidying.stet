// Tidies the headings and cells of a table from a paper, as the editor would by hand. What comes
// out is read by the same rules as any other table.
import unicode
import ./notation { Axis }
import ./outlines
import ./regions { Atlas, name_marks }

// Returns what comes before a heading's ending in round brackets, and what's in them.
fn cut_brackets(heading: Str) -> (Str, Str) {
  if not heading.ends_with(")") { return (heading, "") }

  var depth = 0
  for at, byte in reverse heading.bytes {
    depth += Int(byte == ')') - Int(byte == '(')
    if depth == 0 { return (heading[..at], heading[at + 1..heading.size - 1]) }
  }

  (heading, "")
}

// Returns the part of a heading that's matched.
pub fn heading_name(heading: Str) -> Text {
  unicode.trim(unicode.trim(cut_brackets(heading).0).trim_suffix("."))
}

pub table Letter | capital: Str | axis: Axis {
  north          | "N"          | :latitude
  south          | "S"          | :latitude
  east           | "E"          | :longitude
  west           | "W"          | :longitude
}

// The hemispheres that the headings give for the latitude and longitude columns, or for the first
// and second in a cell that has both.
pub data Letters { first: Letter? = none, second: Letter? = none }

fn letter_in(text: Str) -> Letter? {
  bare = unicode.words(text).join("").replace("º", "°").replace("˚", "°")
  Letter.all.first_where(letter => bare.trim_prefix("°").equals_no_case_ascii(letter.capital))
}

pub fn column_letters(latitude: Str, longitude: Str) -> Letters {
  Letters {
    first: letter_in(cut_brackets(latitude).1),
    second: letter_in(cut_brackets(longitude).1),
  }
}

// The heading of a column of pairs gives both letters or neither.
pub fn pair_letters(heading: Str) -> Letters {
  (first, rest) = cut_brackets(heading).1.cut(',')
  letters = Letters { first: letter_in(first), second: letter_in(rest else "") }
  if letters.first is none or letters.second is none { Letters {} } else { letters }
}

// Returns the size of the longest start of the cell that has a box, and that ends at a mark or the
// cell's end.
fn longest_start(cell: Str, atlas: Atlas) -> Size? {
  var longest: Size? = none, marks = 0
  for end in 0..cell.size + 1 {
    if end < cell.size and not name_marks.has(cell[end]) { continue }
    if atlas.find(cell[..end]) is not none { longest = end }

    // No longer start can have a box, and trying them all would take the square of a cell's size.
    if marks == atlas.most_marks { break }
    marks += 1
  }

  longest
}

// Returns the part of a locality that names its region. If no part has a box, it's the part that
// the summary names.
pub fn region(cell: Str, atlas: Atlas) -> Str {
  from cell

  if longest_start(cell, atlas) is some(end) { return unicode.trim(cell[..end]) }

  if cell.bytes.find(':') is some(colon) {
    start = unicode.trim(cell[..colon])
    return if start.is_empty() { cell } else { start }
  }

  last_mark = cell.bytes.find_last_where(byte => name_marks.has(byte)) else return cell
  ending = unicode.trim(cell[last_mark + 1..])
  if atlas.find(ending) is none { cell } else { ending }
}

const placeholders: List<Text> = ["NA", "N/A", "unknown", "?", "-", "–", "—"]

// Whether the cell gives no coordinates, or just says that there are none.
pub fn is_blank(cell: Str) -> Bool {
  cell.is_empty() or placeholders.any(word => cell.equals_no_case_ascii(word))
}

// Whether the cell is a number with no sign or letter. It may be out of range.
fn is_bare_number(cell: Str) -> Bool {
  outline = outlines.outline_of(cell)
  outline.flaw is none and outline.axis is none and outline.numbers.degrees.start == 0
}

fn with_letter(cell: Str, letter: Letter?) -> Text {
  if letter is some(given) and is_bare_number(cell) { "{cell} {given.capital}" } else { cell }
}

// Tidies a cell of a latitude or longitude column, whose heading may give a letter.
pub fn coordinate(cell: Str, letter: Letter? = none) -> Text {
  if is_blank(cell) { "" } else { with_letter(cell, letter) }
}

const pair_marks = ascii_set(",;/")

// Returns the two sides of the cut at this byte, if there is one. A run of spaces is cut at its
// first.
fn cut_at(cell: Str, at: Size) -> (Str, Str)? {
  from cell

  if pair_marks.has(cell[at]) {
    return (unicode.trim(cell[..at]), unicode.trim(cell[at + 1..]))
  }

  if not (try cell.bytes.decode_char(at)).0.is_space() { return none }

  var earlier = cell[..at]
  if (try earlier.next_back()).is_space() { return none }

  // Spaces before a comma are part of its cut, though ",5" could be read as a coordinate.
  second = unicode.trim(cell[at..])
  if second.starts_with(",") { none } else { (cell[..at], second) }
}

fn working_cut_at(cell: Str, at: Size) -> (Str, Str)? {
  from cell

  // Few cuts have a second side that can be read, so a long first side is seldom read again.
  (first, second) = try cut_at(cell, at)
  if notation.is_coordinate(second) and notation.is_coordinate(first) {
    (first, second)
  } else {
    none
  }
}

// Whether the cell could be one coordinate, or can be cut into two in several ways.
pub spec fn is_ambiguous(cell: Str) -> Bool {
  notation.is_coordinate(cell) or any one in 0..cell.size {
    any other in 0..one {
      working_cut_at(cell, one) is not none and working_cut_at(cell, other) is not none
    }
  }
}

// Returns the cell's two coordinates as they're typed, if there's just one way to read it.
fn cut_pair(cell: Str) -> (Str, Str)? {
  from cell

  claim if is_ambiguous(cell) { result is none }
  claim is_ambiguous(cell) or every at in 0..cell.size {
    working_cut_at(cell, at) is none or result == working_cut_at(cell, at)
  }

  claim result is none or any at in 0..cell.size { result == working_cut_at(cell, at) }

  if notation.is_coordinate(cell) { return none }

  var pair: (Str, Str)? = none
  spec var found_at = 0
  for at in 0..cell.size {
    invariant pair is none or 0 <= found_at < at and pair == working_cut_at(cell, found_at)
    invariant every other in 0..at {
      working_cut_at(cell, other) is none or pair is not none and other == found_at
    }

    sides = working_cut_at(cell, at) else continue
    if pair is not none { return none }
    pair = sides
    spec found_at = at
  }

  pair
}

pub fn is_pair(text: Str) -> Bool { cut_pair(unicode.trim(text)) is not none }

// The heading's letter counts here even for a signed number, which doesn't take it.
fn marked_axis(side: Str, letter: Letter?) -> Axis? {
  outlines.outline_of(side).axis else letter?.axis
}

// Whether the pair is cut at spaces alone, and its second side starts with a dash and a space. That
// dash may be a minus sign, or may just stand between the two.
fn has_loose_dash(cell: Str, first: Str, second: Str) -> Bool {
  outlines.minus_signs.any(
    dash => second.strip_prefix(dash) is some(rest)
      and rest.bytes.decode_char(0) is some((next, _))
      and next.is_space()
  ) and unicode.trim(cell.trim_suffix(second)) == first
}

// Whether it's marked S or W, by its own letter or else the heading's.
fn is_marked_negative(side: Str, letter: Letter?) -> Bool {
  outline = outlines.outline_of(side)
  if outline.axis is none { letter is some(:south | :west) } else { outline.is_negative }
}

// Returns the latitude and longitude in a cell that has both, or none if it can't be read.
pub fn coordinates(cell: Str, letters: Letters = Letters {}) -> (Text, Text)? {
  claim if not is_blank(cell) and is_ambiguous(cell) { result is none }

  if is_blank(cell) { return ("", "") }

  (first, second) = try cut_pair(cell)
  if has_loose_dash(cell, first, second) and not is_marked_negative(second, letters.second) {
    return none
  }

  is_reversed = marked_axis(first, letters.first) == :longitude
    and marked_axis(second, letters.second) == :latitude
  (one, other) = (with_letter(first, letters.first), with_letter(second, letters.second))
  if is_reversed { (other, one) } else { (one, other) }
}
