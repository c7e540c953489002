// Finds where the cells of ordinary rows start, 64 bytes at a time.
//
// It stops before any row that it isn't sure of, and leaves that to the CSV library: one with a
// line break inside quotes, a space beside a quoted cell, a lone CR or a fault.
import csv
import masks { bitmask_x32, bitmask_x64 }
import unicode
import cpu/filters
import cpu/simd512
import ./line_ends

// The most bytes that are looked at together. Twice an offset into them has to fit in a u16.
const window = 32 * 1024 - 64

// `find_rows` takes this many marks at a time, which is one vector of AVX-512.
const marks_per_step = 32

// Each byte gives at most one mark, but the lists need more room than that. The last block may run
// past the text, and whole vectors are stored past the last mark. Each of those takes up to 64
// more, and a third 64 covers the mark before the first row.
const spare_marks = 3 * 64

// A cell ends one byte before the next one starts, and each row's last cell keeps any CR.
pub type Grid {
  pub readonly cell_starts: List<u16> = [],  // Offsets from the start of the first row.
  pub readonly row_starts: List<u16> = [],   // Indexes into `cell_starts`.
  pub readonly row_count: Size = 0,
  has_suspect_cell: Bool = false,  // Whether any quoted cell may start with a separator or a space.
}

pub fn Grid.new() -> Grid { Grid {} }

// Returns the offset of a row, or of the end of the last one.
pub fn Grid.row_offset(self, row: Size) -> Size { @cell_starts[@row_starts[row]] }

pub fn Grid.size(self) -> Size { @row_offset(@row_count) }

pub inline fn Grid.cell_count(self, row: Size) -> Int {
  Int(@row_starts[row + 1]) - @row_starts[row]
}

// Which of a block's bytes are of each kind.
data Kinds {
  line_feeds: u64,
  quotes: u64,
  first_quotes: u64,  // Those that follow a separator or a line feed.
  after_spaces: u64,  // Any bytes that follow a space, a tab or the like.
  cell_ends: u64,     // Separators and line ends, which are what may follow a closing quote.
}

// What a block's quotes mean. `quoted` has each opening quote, and the bytes up to its closing one.
data Quoting { quoted: u64 = 0, closing: u64 = 0, doubts: u64 = 0 }

// Takes a quote that starts a cell as opening it, the next one as closing it, and the rest as marks
// for seconds. Subtracting an opening quote's bit borrows from the next quote, and sets those
// between.
inline fn with_bare_quotes(kinds: Kinds, before: Quoting) -> Quoting {
  others = kinds.quotes ^ kinds.first_quotes
  borrowed = others -% kinds.first_quotes -% (before.quoted >> 63)
  (quoted, closing) = (borrowed & ~others, others & ~borrowed)
  after_closing = (closing <<% 1) | (before.closing >> 63)
  doubts = (kinds.first_quotes & ~quoted)
    | (kinds.after_spaces & others)
    | (after_closing & ~kinds.cell_ends)
    | (kinds.line_feeds & quoted)
  Quoting { quoted, closing, doubts }
}

// Takes quotes as opening and closing in turn, as strict CSV does, which allows doubled ones.
inline fn with_strict_quotes(kinds: Kinds, before: Quoting) -> Quoting {
  var quoted = kinds.quotes ^ (before.quoted >> 63)
  for step in 0..6 { quoted ^= quoted <<% (1 << step) }

  (opening, closing) = (kinds.quotes & quoted, kinds.quotes & ~quoted)
  after_closing = (closing <<% 1) | (before.closing >> 63)
  doubts = (opening & ~(kinds.first_quotes | after_closing))
    | (after_closing & ~(kinds.cell_ends | kinds.quotes))
    | (kinds.line_feeds & quoted)
  Quoting { quoted, closing, doubts }
}

// A quick test of the encoding, in which each lane gathers what it has seen over many blocks.
data Encoding {
  // The top bit is set by a lone CR, or a character of the wrong length.
  wrong: [u8; 64] = [0; 64],
  highest: [u8; 64] = [0; 64],
  lowest: [u8; 64] = [255; 64],  // Zero after 0xc0, 0xc1 or 0xe0, which may start an overlong form.
}

// `block` starts with the two bytes that come before it.
inline fn Encoding.add(edit self, block: [u8]) {
  require block.size == 66

  for k in 0..64 {
    (two_back, one_back, byte) = (block[k], block[k + 1], block[k + 2])
    must_continue = two_back.saturating_sub(0xe0 - 0x80) | one_back.saturating_sub(0xc0 - 0x80)
    continues = byte & ~(byte <<% 1)
    @wrong[k] |= must_continue ^ continues
    @wrong[k] |= if (one_back == '\r') & (byte != '\n') { 0x80 } else { 0 }
    @highest[k] = max(@highest[k], byte)
    @lowest[k] = min(@lowest[k], min(byte ^ 0xe0, (byte ^ 0xc0) & 0xfe))
  }
}

// From 0xed up, there are surrogates and characters of four bytes, which need a closer look.
inline fn Encoding.is_surely_fine(self) -> Bool {
  bitmask_x64(k => (@wrong[k] >= 0x80) | (@highest[k] >= 0xed) | (@lowest[k] == 0)) == 0
}

// A ditto mark is followed by the separator or by some kind of space. This is true of the first
// byte of each.
inline fn may_follow_ditto(byte: u8, separator: u8) -> Bool {
  (byte == separator) | (byte <= ' ') | (byte == 0xc2) | (byte >= 0xe1)
}

// `is_fine` says that the text is surely UTF-8, with no lone CR.
data Marked { count: Size, is_fine: Bool, has_suspect_cell: Bool }

// Lists twice the offset after each cell's end, plus one if it's also a row's end. `text` starts
// two bytes early.
simd fn mark_cells(text: [u8], size: Size, separator: u8, edit marks: [u16]) -> Marked {
  require size <= window, size + 66 <= text.size

  simd512.enable()
  var count: Size = 0, before = Quoting {}, encoding = Encoding {}, packed = [u8(0); 128]
  var suspect_starts: u64 = 0
  for at in 0..size by 64 {
    block = text[at..at + 66]
    encoding.add(block)
    stops = bitmask_x64(k => (block[k + 2] == separator) | (block[k + 2] == '\n'))
    quotes = bitmask_x64(k => block[k + 2] == '"')
    kinds = Kinds {
      line_feeds: bitmask_x64(k => block[k + 2] == '\n'),
      quotes,
      first_quotes: bitmask_x64(
        k => (block[k + 2] == '"') & ((block[k + 1] == separator) | (block[k + 1] == '\n'))
      ),
      after_spaces: bitmask_x64(k => block[k + 1] <= ' '),
      cell_ends: stops | bitmask_x64(k => block[k + 2] == '\r'),
    }

    var quoting = with_bare_quotes(kinds, before), cuts = stops & ~quoting.quoted
    if quoting.doubts != 0 {
      strict = with_strict_quotes(kinds, before)
      if strict.doubts == 0 {
        (quoting, cuts) = (strict, stops & ~strict.quoted)
      } else {
        cuts &= (quoting.doubts -% 1) & ~quoting.doubts
      }
    }

    suspect_starts |= quoting.quoted
      & bitmask_x64(k => (block[k + 1] == '"') & may_follow_ditto(block[k + 2], separator))

    var block_marks = [u8(0); 64]
    for k in 0..64 {
      block_marks[k] = if block[k + 2] == '\n' { u8(2 * k + 3) } else { u8(2 * k + 2) }
    }

    found = filters.append_selected_u8(block_marks, cuts, edit packed, 0)
    edit out = marks[count..count + 64]
    for k in 0..16 { out[k] = u16(2 * at) +% u16(packed[k]) }
    if found > 16 {
      for k in 16..64 { out[k] = u16(2 * at) +% u16(packed[k]) }
    }

    count += found
    if quoting.doubts != 0 { break }
    before = quoting
  }

  Marked { count, is_fine: encoding.is_surely_fine(), has_suspect_cell: suspect_starts != 0 }
}

// Turns the marks into offsets, and lists the index of each that starts a row. Returns their
// number.
simd fn find_rows(edit marks: [u16], count: Size, edit row_starts: [u16]) -> Size {
  require count <= window + 1

  simd512.enable()
  var found: Size = 0
  for at in 0..count by marks_per_step {
    edit some_marks = marks[at..at + marks_per_step]
    var indexes = [u16(0); marks_per_step]
    for k in 0..marks_per_step { indexes[k] = u16(at) +% u16(k) }
    ends_row = bitmask_x32(k => some_marks[k] & 1 == 1)
    found = filters.append_selected_u16(indexes, u64(ends_row), edit row_starts, found)
    for k in 0..marks_per_step { some_marks[k] >>= 1 }
  }

  found
}

// Finds some of the first rows of `bytes[start..end]`, which are lines with a Feed's margins. There
// may be none.
pub fn Grid.cut(edit self, bytes: [u8], start: Size, end: Size, separator: csv.Separator) {
  claim @row_count == 0 or @size() <= end - start

  size = min(end - start, window)
  @cell_starts.grow_to(size + spare_marks, 0)
  @row_starts.grow_to(size + spare_marks, 0)

  // This is the mark of a row that ended just before offset 0, so the first row is found as the
  // others are.
  @cell_starts[0] = 1
  Marked { count, is_fine, has_suspect_cell } =
    mark_cells(bytes[start - 2..], size, separator, edit @cell_starts[1..])
  @has_suspect_cell = has_suspect_cell

  // `find_rows` reads past the last mark, where what's left from before could look like a row's
  // end.
  @cell_starts[count + 1..count + 1 + marks_per_step].fill(0)
  @row_count = find_rows(edit @cell_starts, count + 1, edit @row_starts) - 1

  // The last block may have run past the end.
  while @size() > size { @row_count -= 1 }
  if is_fine { return }

  is_usable = bytes[start..start + @size()].utf8() is some(text) and not line_ends.has_lone_cr(text)
  if not is_usable { @row_count = 0 }
}

// Puts the text of one of a Grid's cells in `out`, without its quotes or the CR of a line's end.
pub fn unquote(cell: [u8], edit out: Text) {
  text = (cell.utf8() else panic("a Grid's rows are UTF-8")).trim_suffix("\r")
  out.clear()
  if not text.starts_with("\"") { return out.add(text) }

  quoted = text[1..text.size - 1]
  if quoted.has('"') { out.add(quoted.replace("\"\"", "\"")) } else { out.add(quoted) }
}

// Returns what one of a Grid's cells says, without any space around it.
pub fn text_of(cell: [u8]) -> Text {
  var text = ""
  unquote(cell, edit text)
  unicode.trim(text)
}

// Puts a row's cells in `cells`. `text` starts at the first row.
pub fn Grid.read_row(self, text: [u8], row: Size, edit cells: List<Text>) {
  starts = @cell_starts[@row_starts[row]..@row_starts[row + 1] + 1]
  cells.truncate(starts.size - 1)
  cells.grow_to(starts.size - 1, "")
  for at, edit cell in cells { unquote(text[starts[at]..starts[at + 1] - 1], edit cell) }
}

// Returns a cell just as it's typed.
pub inline fn Grid.cell(self, text: [u8], row: Size, column: Size) -> [u8] {
  from text

  at = @row_starts[row] + column
  text[@cell_starts[at]..@cell_starts[at + 1] - 1]
}

// Whether the cell is quoted, and starts with the separator or a space.
inline fn may_be_dittos(cell: [u8], separator: csv.Separator) -> Bool {
  ['"', first, ..] = cell else return false
  if not may_follow_ditto(first, separator) { return false }

  (_, size) = cell.decode_char(1) else panic("a Grid's rows are UTF-8")
  first == separator or cell[1..1 + size].utf8()?.is_blank() == true
}

// A quick test, which is true of every row that has two ditto marks, and of few others.
pub inline fn Grid.may_have_dittos(self, text: [u8], row: Size, separator: csv.Separator) -> Bool {
  if not @has_suspect_cell { return false }

  for column in 0..@cell_count(row) {
    if may_be_dittos(@cell(text, row, column), separator) { return true }
  }

  false
}
