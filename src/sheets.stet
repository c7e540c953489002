// Reads a table that was saved from a spreadsheet or pasted from a paper, and finds its columns by
// their headings.
import csv
import unicode
import ./faults { Unusable, to_text }
import ./line_ends { line_end_bytes, replace_lone_crs }
import ./long_rows { Extent }
import ./quotes
import ./rows { Row }
import ./sources { Cutter, Source }
import ./specimens { Layout }

pub type Sheet {
  cutter: Cutter,
  pub readonly headings: List<Text> = [],
  heading_line: Size = 1,
  width: Size = 0,  // The number of headings. A resumed Sheet has this, but no `headings`.
  pub readonly extent: Extent = Extent { first: 0, last: 0 },  // The current row's lines.
}

// `score` says how well some headings suit the table, which shows the separator that it uses.
pub fn source_of(bytes: [u8], score: fn([Text]) -> Int) -> Source {
  var lines = copy bytes
  replace_lone_crs(edit lines, false)
  if lines.last() != '\n' { lines.push('\n') }

  separator = find_separator(lines, true, score) else panic("there are no more lines to wait for")
  Source.of_text(to_text(lines), separator)
}

// For a Source that `of_rows` made. The rows follow, by `Sheet.next`.
pub fn resume(source: Source, lines_before: Size, width: Size) -> Sheet {
  Sheet { cutter: source.cut(lines_before), width }
}

// Reads the headings. The rows follow, by `Sheet.next`, which explains `is_trial`.
pub fn open(source: Source, is_trial: Bool = false) -> Sheet {
  var sheet = Sheet { cutter: source.cut() }
  if not sheet.next(is_trial) { fail Unusable { line: 1, reason: "the file is empty" } }
  sheet.headings = sheet.row().cells.map(heading => unicode.name_key(heading))
  (sheet.heading_line, sheet.width) = (sheet.line(), sheet.headings.size)
  sheet
}

// Returns some whole rows that include the first one that isn't blank, or none if that needs more
// lines.
fn head_with(separator: csv.Separator, lines: [u8], is_last: Bool) -> [u8]? {
  claim if succeeds and result is some(head) { head.is_prefix_of(lines) }

  var size: Size = 0
  while size < lines.size {
    size = sources.row_end(lines, 2 * size, separator) else break
    source = Source.of_text(to_text(lines[..size]), separator)
    var sheet = Sheet { cutter: source.cut() }
    if sheet.next(is_trial: true) { return lines[..size] }
  }

  if is_last { lines } else { none }
}

// Returns the score of the headings that this separator gives, or none if that needs more lines.
fn score_with(
  separator: csv.Separator,
  lines: [u8],
  is_last: Bool,
  score: fn([Text]) -> Int,
) -> Int? {
  source = Source.of_text(to_text(try head_with(separator, lines, is_last)), separator)
  sheet = open(source, is_trial: true)
  score(sheet.headings)
}

const separators: [csv.Separator; 4] = [',', ';', '\t', '|']

// Returns the separator whose headings have the best score, or none if that needs more lines.
fn find_separator(lines: [u8], is_last: Bool, score: fn([Text]) -> Int) -> csv.Separator? {
  // If none scores, the table will be refused, and this guess only decides the reason.
  first_line = to_text(lines).trim_prefix("\u{feff}").trim_start().cut_in(line_end_bytes).0
  var best = csv.guess_separator(first_line), best_score = 0
  for separator in separators {
    // With the wrong separator, the quoting may well look broken. With the right one it really is,
    // and that's the reason to give.
    points = try (score_with(separator, lines, is_last, score) catch Unusable(_) {
      unquoted = first_line.split(separator).map(cell => unicode.name_key(cell.replace("\"", "")))
      if best_score == 0 and score(unquoted) > 0 { best = separator }
      continue
    })

    if points > best_score { (best, best_score) = (separator, points) }
  }

  best
}

// Given a table's first lines, returns some whole rows that include the headings, after which
// `Source.of_rows` can take over. Returns none if that needs more lines.
pub fn find_head(lines: [u8], is_last: Bool, score: fn([Text]) -> Int) -> [u8]? {
  claim if succeeds and result is some(head) { head.is_prefix_of(lines) }

  head_with(try find_separator(lines, is_last, score), lines, is_last)
}

// Moves to the next row that isn't blank, or returns false at the end. It fails at two ditto marks,
// except in a trial of a separator, where that would rule out the right one.
pub fn Sheet.next(edit self, is_trial: Bool = false) -> Bool {
  // It only moves past a row that it has found to be blank, and only gives up at the end.
  claim before csv.Reader.next(_) {
    Row.is_blank.calls.size == csv.Reader.next.calls.size
      and (Row.is_blank never called or last Row.is_blank returned true)
  }

  claim if succeeds and not result { last csv.Reader.next returned false }

  loop {
    if not @cutter.next() { return false }
    if not is_trial { quotes.check_two_dittos(@row(), @line(), @cutter.separator) }
    if not @row().is_blank() { break }
  }

  @extent = @cutter.extent()
  true
}

// See `quotes.check`.
pub fn Sheet.check_quotes(self, is_record: fn(Row) -> Bool, layout: Layout? = none) {
  // Nearly every row is one line with all its cells, and this saves looking through them again.
  if @extent.first == @extent.last and @row().cells.size >= @width { return }

  quotes.check(@row(), @line(), @cutter.separator, @width, is_record, layout)
}

pub fn Sheet.line(self) -> Size { @cutter.line() }

// Returns a Sheet whose columns are found by these names instead.
pub fn Sheet.with_headings(self, take headings: List<Text>) -> Sheet { Sheet { ..self, headings } }

// Returns the column for the first of `names` that the table has.
pub fn Sheet.find_column(self, names: [Text]) -> Size? {
  for name in names {
    column = @headings.find_where(heading => heading == name) else continue
    if @headings.count(heading => heading == name) > 1 {
      fail Unusable { line: @heading_line, reason: "two columns are headed \"{name}\"" }
    }

    return column
  }

  none
}

pub fn Sheet.column(self, names: [Text]) -> Size {
  require names.size > 0

  @find_column(names)
    else fail Unusable { line: @heading_line, reason: "no column is headed \"{names[0]}\"" }
}

pub fn Sheet.row(self) -> Row { @cutter.row() }
