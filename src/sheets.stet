// Reads a table that was saved from a spreadsheet or pasted from a paper, and finds its columns by
// their headings.
import csv
import system
import unicode
import ./faults { Unusable, to_text }
import ./long_rows { Extent }
import ./quotes
import ./rows { Row }
import ./specimens { Layout }

pub type Sheet {
  text: Str,
  reader: csv.Reader,
  separator: csv.Separator,
  line_shift: Int = 0,  // From the reader's line to the table's.
  pub readonly headings: List<Text> = [],
  heading_line: Size = 1,
  width: Size = 0,        // The number of headings. A resumed Sheet has this, but no `headings`.
  line_breaks: Size = 0,  // Those within the current row.
}

const line_ends = ascii_set("\r\n")

// Authors type the mark for seconds as a bare quote, in a cell that isn't quoted.
const leniency = csv.Leniency { quotes: :allow_bare, trim_around_quotes: true }

// This has no early exit, so that it's vectorized.
pub simd fn has_lone_cr(text: [u8]) -> Bool {
  claim result == any at in 0..text.size { text[at] == '\r' and text.get(at + 1) != '\n' }

  var found: u8 = 0
  for at in 1..text.size { found |= u8((text[at - 1] == '\r') & (text[at] != '\n')) }
  found != 0 or text.last() == '\r'
}

// A CR that no LF follows ends a line, as it does in a spreadsheet. Making it an LF as the text is
// read leaves the rest of the program with one kind of line end to count and to cut at.
pub fn replace_lone_crs(edit text: [u8], is_lf_next: Bool) {
  if not has_lone_cr(text) { return }

  for at in 0..text.size {
    is_before_lf = if at + 1 < text.size { text[at + 1] == '\n' } else { is_lf_next }
    if text[at] == '\r' and not is_before_lf { text[at] = '\n' }
  }
}

// A table's text, or some of its rows, as strict CSV.
pub type Source { text: Text, pub readonly separator: csv.Separator }

fn Source.of_text(text: Str, separator: csv.Separator) -> Source {
  // Repairing takes longer than reading does, and most tables have nothing that it would change.
  if not text.has('"') { return Source { text, separator } }
  Source { text: csv.repair(text, separator, leniency), separator }
}

// `score` says how well some headings suit the table, which shows the separator that it uses.
pub fn Source.new(bytes: [u8], score: fn([Text]) -> Int) -> Source {
  var lines = copy bytes
  replace_lone_crs(edit lines, false)
  if lines.last() != '\n' { lines.push('\n') }

  separator = find_separator(lines, true, score) else panic("there are no more lines to wait for")
  Source.of_text(to_text(lines), separator)
}

// Repairs `lines`, which each end in an LF, up to the first row's end at or after `goal`. Returns
// where that is, or none if the lines end inside quotes.
fn repair_rows(edit repairer: csv.Repairer, lines: [u8], goal: Size, edit out: List<u8>) -> Size? {
  var start: Size = 0, end = goal.clamp(1, max(lines.size, 1))
  while start < lines.size {
    end += lines[end - 1..].find_or_end('\n')
    repairer.add(lines[start..end], edit out)
    if not repairer.is_in_quotes() { return end }
    (start, end) = (end, end + 1)
  }

  none
}

// Takes rows that come after the headings, from the start of `lines` to the first row's end at or
// after `goal`, and returns them with their size. Returns none if that needs more lines.
pub fn Source.of_rows(
  lines: [u8],
  goal: Size,
  separator: csv.Separator,
  is_last: Bool,
) -> (Source, Size)? {
  claim if succeeds and result is some(found) { found.1 <= lines.size }

  var repairer = csv.Repairer.new(separator, leniency, system.no_limit), out = List<u8>()

  // Only the start of a file may have a byte-order mark.
  repairer.add("\n", edit out)
  size = repair_rows(edit repairer, lines, goal, edit out)
    else if is_last { lines.size } else { return none }
  repairer.end(edit out)
  _ = to_text(lines[..size])  // This fails unless it's UTF-8.
  (Source { text: out.into_text() else panic("a repair keeps the characters"), separator }, size)
}

// For a Source that `of_rows` made. The rows follow, by `Sheet.next`.
pub fn Source.resume(self, lines_before: Size, width: Size) -> Sheet {
  Sheet {
    text: @text,
    reader: csv.reader(@text, @separator),
    separator: @separator,
    line_shift: lines_before - 1,
    width,
  }
}

fn Source.start(self) -> Sheet {
  Sheet { text: @text, reader: csv.reader(@text, @separator), separator: @separator }
}

// Reads the headings. The rows follow, by `Sheet.next`, which explains `is_trial`.
pub fn Source.open(self, is_trial: Bool = false) -> Sheet {
  var sheet = @start()
  if not sheet.next(is_trial) { fail Unusable { line: 1, reason: "the file is empty" } }
  sheet.headings = sheet.reader.row.map(heading => unicode.name_key(heading))
  (sheet.heading_line, sheet.width) = (sheet.line(), sheet.headings.size)
  sheet
}

// Returns some whole rows that include the first one that isn't blank, or none if that needs more
// lines.
fn head_with(separator: csv.Separator, lines: [u8], is_last: Bool) -> [u8]? {
  claim if succeeds and result is some(head) { head.is_prefix_of(lines) }

  var size: Size = 0
  while size < lines.size {
    var repairer = csv.Repairer.new(separator, leniency, system.no_limit), out = List<u8>()
    size = repair_rows(edit repairer, lines, 2 * size, edit out) else break
    source = Source.of_text(to_text(lines[..size]), separator)
    var sheet = source.start()
    if sheet.next(is_trial: true) { return lines[..size] }
  }

  if is_last { lines } else { none }
}

// Returns the score of the headings that this separator gives, or none if that needs more lines.
fn score_with(
  separator: csv.Separator,
  lines: [u8],
  is_last: Bool,
  score: fn([Text]) -> Int,
) -> Int? {
  source = Source.of_text(to_text(try head_with(separator, lines, is_last)), separator)
  sheet = source.open(is_trial: true)
  score(sheet.headings)
}

const separators: [csv.Separator; 4] = [',', ';', '\t', '|']

// Returns the separator whose headings have the best score, or none if that needs more lines.
fn find_separator(lines: [u8], is_last: Bool, score: fn([Text]) -> Int) -> csv.Separator? {
  // If none scores, the table will be refused, and this guess only decides the reason.
  first_line = to_text(lines).trim_prefix("\u{feff}").trim_start().cut_in(line_ends).0
  var best = csv.guess_separator(first_line), best_score = 0
  for separator in separators {
    // With the wrong separator, the quoting may well look broken. With the right one it really is,
    // and that's the reason to give.
    points = try (score_with(separator, lines, is_last, score) catch Unusable(_) {
      unquoted = first_line.split(separator).map(cell => unicode.name_key(cell.replace("\"", "")))
      if best_score == 0 and score(unquoted) > 0 { best = separator }
      continue
    })

    if points > best_score { (best, best_score) = (separator, points) }
  }

  best
}

// Given a table's first lines, returns some whole rows that include the headings, after which
// `Source.of_rows` can take over. Returns none if that needs more lines.
pub fn find_head(lines: [u8], is_last: Bool, score: fn([Text]) -> Int) -> [u8]? {
  claim if succeeds and result is some(head) { head.is_prefix_of(lines) }

  head_with(try find_separator(lines, is_last, score), lines, is_last)
}

// Counts the line breaks in the first quoted cell that has text after it. The CSV library only
// gives the line of its closing quote, which is often a good cell's opening one.
fn breaks_in_broken_cell(text: [u8], separator: csv.Separator) -> Size {
  var is_quoted = false, count: Size = 0
  for at, byte in text {
    if byte == '"' {
      is_quoted = not is_quoted
    } else if is_quoted {
      count += Int(byte == '\n')
    } else if byte == separator or line_ends.has(byte) {
      count = 0
    } else if text.get(at - 1) == '"' {
      break
    }
  }

  count
}

fn Sheet.fault(self, error: csv.ParseError) -> Unusable {
  Unusable {
    line: error.line + @line_shift,
    reason: "{error.kind.message()}",
    lines_in_quotes: if error.kind is :text_after_quote {
      breaks_in_broken_cell(@text, @separator)
    } else {
      0
    },
  }
}

// Moves to the next row that isn't blank, or returns false at the end. It fails at two ditto marks,
// except in a trial of a separator, where that would rule out the right one.
pub fn Sheet.next(edit self, is_trial: Bool = false) -> Bool {
  // It only moves past a row that it has found to be blank, and only gives up at the end.
  claim before csv.Reader.next(_) {
    Row.is_blank.calls.size == csv.Reader.next.calls.size
      and (Row.is_blank never called or last Row.is_blank returned true)
  }

  claim if succeeds and not result { last csv.Reader.next returned false }

  loop {
    has_row = @reader.next() catch e { fail @fault(e) }
    if not has_row { return false }
    if not is_trial { quotes.check_two_dittos(@row(), @line(), @separator) }
    if not @row().is_blank() { break }
  }

  // Looking for one is much quicker than counting them, and few cells have any.
  @line_breaks = @reader.row.sum(cell => if cell.has('\n') { cell.count("\n") } else { 0 })
  true
}

// See `quotes.check`.
pub fn Sheet.check_quotes(self, is_record: fn(Row) -> Bool, layout: Layout? = none) {
  // Nearly every row is one line with all its cells, and this saves looking through them again.
  if @line_breaks == 0 and @reader.row.size >= @width { return }

  quotes.check(@row(), @line(), @separator, @width, is_record, layout)
}

pub fn Sheet.line(self) -> Size { @reader.line + @line_shift }

pub fn Sheet.extent(self) -> Extent { Extent { first: @line(), last: @line() + @line_breaks } }

// Returns a Sheet whose columns are found by these names instead.
pub fn Sheet.with_headings(self, take headings: List<Text>) -> Sheet { Sheet { ..self, headings } }

// Returns the column for the first of `names` that the table has.
pub fn Sheet.find_column(self, names: [Text]) -> Size? {
  for name in names {
    column = @headings.find_where(heading => heading == name) else continue
    if @headings.count(heading => heading == name) > 1 {
      fail Unusable { line: @heading_line, reason: "two columns are headed \"{name}\"" }
    }

    return column
  }

  none
}

pub fn Sheet.column(self, names: [Text]) -> Size {
  require names.size > 0

  @find_column(names)
    else fail Unusable { line: @heading_line, reason: "no column is headed \"{names[0]}\"" }
}

pub fn Sheet.row(self) -> Row { Row { cells: @reader.row } }
