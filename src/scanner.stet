// Cuts lines into rows, and has each row tested.
import csv
import ./feed { Lines, Progress }
import ./regions { Atlas }
import ./sheets { Source, Unusable }
import ./specimens { Findings, Layout, Tally }

pub type Scanner { separator: csv.Separator, layout: Layout, tally: Tally = Tally.new() }

pub fn Scanner.of_head(head: [u8], atlas: Atlas) -> Scanner {
  source = Source.new(head)
  var sheet = source.open()
  var scanner = Scanner { separator: source.separator, layout: specimens.find_layout(sheet) }
  while sheet.next() {
    scanner.tally.add_row(sheet.row(), sheet.line(), scanner.layout, atlas)
  }

  scanner
}

// Reads rows with the CSV library, from `start` to the first row's end at or after `goal`. It makes
// no progress if that end isn't among the lines yet.
fn Scanner.add_stretch(
  edit self,
  lines: Lines,
  start: Size,
  goal: Size,
  lines_before: Size,
  atlas: Atlas,
) -> Progress {
  (source, size) = Source.of_rows(
    lines.bytes[start..lines.end],
    goal - start,
    @separator,
    lines.is_last,
  ) else return Progress { size: 0, line_count: 0 }

  var sheet = source.resume(lines_before)
  while sheet.next() { @tally.add_row(sheet.row(), sheet.line(), @layout, atlas) }
  Progress { size, line_count: lines.bytes[start..start + size].count(byte => byte == '\n') }
}

// Tests the rows that are complete. `lines_before` is the number of lines that came earlier.
pub fn Scanner.add(edit self, lines: Lines, lines_before: Size, atlas: Atlas) -> Progress {
  var at = lines.start, line_count = 0
  while at < lines.end {
    progress =
      @add_stretch(lines, at, min(at + 16 * 1024, lines.end), lines_before + line_count, atlas)
    if progress.size == 0 { break }
    at += progress.size
    line_count += progress.line_count
  }

  Progress { size: at - lines.start, line_count }
}

pub fn Scanner.finish(take self) -> Findings { @tally.into_findings() }
