// Finds the separator that a table uses, by trying each on its headings. A trial doesn't look for
// stray quotes, since one in the headings would then rule out the right separator.
import csv
import unicode
import ./faults { Unusable, to_text }
import ./headers { Header }
import ./line_ends { line_end_bytes, replace_lone_crs }
import ./sources { Source }

// Reads the first row that isn't blank, if there is one.
fn header_with(separator: csv.Separator, lines: [u8]) -> Header? {
  source = Source.of_text(to_text(lines), separator)
  var cutter = source.cut()
  while cutter.next() {
    if not cutter.row().is_blank() { return Header.of(cutter.row(), cutter.line()) }
  }

  none
}

// Returns some whole rows that include the first one that isn't blank, or none if that needs more
// lines.
fn head_with(separator: csv.Separator, lines: [u8], is_last: Bool) -> [u8]? {
  claim if succeeds and result is some(head) { head.is_prefix_of(lines) }

  var size: Size = 0
  while size < lines.size {
    size = sources.row_end(lines, 2 * size, separator) else break
    if header_with(separator, lines[..size]) is not none { return lines[..size] }
  }

  if is_last { lines } else { none }
}

// Returns the score of the headings that this separator gives, or none if that needs more lines.
fn score_with(
  separator: csv.Separator,
  lines: [u8],
  is_last: Bool,
  score: fn([Text]) -> Int,
) -> Int? {
  header = header_with(separator, try head_with(separator, lines, is_last)) else return 0
  score(header.headings)
}

const candidates: [csv.Separator; 4] = [',', ';', '\t', '|']

// Returns the separator whose headings have the best score, or none if that needs more lines.
fn find_separator(lines: [u8], is_last: Bool, score: fn([Text]) -> Int) -> csv.Separator? {
  // If none scores, the table will be refused, and this guess only decides the reason.
  first_line = to_text(lines).trim_prefix("\u{feff}").trim_start().cut_in(line_end_bytes).0
  var best = csv.guess_separator(first_line), best_score = 0
  for separator in candidates {
    // With the wrong separator, the quoting may well look broken. With the right one it really is,
    // and that's the reason to give.
    points = try (score_with(separator, lines, is_last, score) catch Unusable(_) {
      unquoted = first_line.split(separator).map(cell => unicode.name_key(cell.replace("\"", "")))
      if best_score == 0 and score(unquoted) > 0 { best = separator }
      continue
    })

    if points > best_score { (best, best_score) = (separator, points) }
  }

  best
}

// Given a table's first lines, returns some whole rows that include the headings, after which
// `Source.of_rows` can take over. Returns none if that needs more lines.
pub fn find_head(lines: [u8], is_last: Bool, score: fn([Text]) -> Int) -> [u8]? {
  claim if succeeds and result is some(head) { head.is_prefix_of(lines) }

  head_with(try find_separator(lines, is_last, score), lines, is_last)
}

// Takes a whole table, or its head. `score` says how well some headings suit the table, which shows
// the separator that it uses.
pub fn source_of(bytes: [u8], score: fn([Text]) -> Int) -> Source {
  var lines = copy bytes
  replace_lone_crs(edit lines, false)
  if lines.last() != '\n' { lines.push('\n') }

  separator = find_separator(lines, true, score) else panic("there are no more lines to wait for")
  Source.of_text(to_text(lines), separator)
}
