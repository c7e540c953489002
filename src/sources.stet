// Repairs a table's text into strict CSV, and has the CSV library cut it into rows.
import csv
import system
import ./faults { Unusable, to_text }
import ./line_ends { line_end_bytes }
import ./long_rows { Extent }
import ./rows { Row }

// Authors type the mark for seconds as a bare quote, in a cell that isn't quoted.
const leniency = csv.Leniency { quotes: :allow_bare, trim_around_quotes: true }

// A table's text, or some of its rows, as strict CSV.
pub type Source {
  text: Text,
  pub readonly separator: csv.Separator,
  added_lines: Size = 0,  // Those at the start of `text` that aren't the table's.
}

pub fn Source.of_text(text: Str, separator: csv.Separator) -> Source {
  // Repairing takes longer than reading does, and most tables have nothing that it would change.
  if not text.has('"') { return Source { text, separator } }
  Source { text: csv.repair(text, separator, leniency), separator }
}

// Repairs `lines`, which each end in an LF, up to the first row's end at or after `goal`. Returns
// where that is, or none if the lines end inside quotes.
fn repair_rows(edit repairer: csv.Repairer, lines: [u8], goal: Size, edit out: List<u8>) -> Size? {
  var start: Size = 0, end = goal.clamp(1, max(lines.size, 1))
  while start < lines.size {
    end += lines[end - 1..].find_or_end('\n')
    repairer.add(lines[start..end], edit out)
    if not repairer.is_in_quotes() { return end }
    (start, end) = (end, end + 1)
  }

  none
}

// Returns the first row's end at or after `goal`, or none if the lines end inside quotes.
pub fn row_end(lines: [u8], goal: Size, separator: csv.Separator) -> Size? {
  var repairer = csv.Repairer.new(separator, leniency, system.no_limit), out = List<u8>()
  repair_rows(edit repairer, lines, goal, edit out)
}

// Takes rows that come after the headings, from the start of `lines` to the first row's end at or
// after `goal`, and returns them with their size. Returns none if that needs more lines.
pub fn Source.of_rows(
  lines: [u8],
  goal: Size,
  separator: csv.Separator,
  is_last: Bool,
) -> (Source, Size)? {
  claim if succeeds and result is some(found) { found.1 <= lines.size }

  var repairer = csv.Repairer.new(separator, leniency, system.no_limit), out = List<u8>()

  // The library drops a byte-order mark that starts its text, but only the start of a file may have
  // one. So these rows get an empty line before them.
  repairer.add("\n", edit out)
  size = repair_rows(edit repairer, lines, goal, edit out)
    else if is_last { lines.size } else { return none }
  repairer.end(edit out)
  _ = to_text(lines[..size])  // This fails unless it's UTF-8.
  text = out.into_text() else panic("a repair keeps the characters")
  (Source { text, separator, added_lines: 1 }, size)
}

// Goes through all of a Source's rows, including blank ones, and only refuses what isn't valid CSV.
pub type Cutter {
  text: Str,
  reader: csv.Reader,
  pub readonly separator: csv.Separator,
  line_shift: Int,  // From the reader's line to the table's.
}

// `lines_before` is the number of the table's lines that come before this Source.
pub fn Source.cut(self, lines_before: Size = 0) -> Cutter {
  Cutter {
    text: @text,
    reader: csv.reader(@text, @separator),
    separator: @separator,
    line_shift: lines_before - @added_lines,
  }
}

// Counts the line breaks in the first quoted cell that has text after it. The CSV library only
// gives the line of its closing quote, which is often a good cell's opening one.
fn breaks_in_broken_cell(text: [u8], separator: csv.Separator) -> Size {
  var is_quoted = false, count: Size = 0
  for at, byte in text {
    if byte == '"' {
      is_quoted = not is_quoted
    } else if is_quoted {
      count += Int(byte == '\n')
    } else if byte == separator or line_end_bytes.has(byte) {
      count = 0
    } else if text.get(at - 1) == '"' {
      break
    }
  }

  count
}

fn Cutter.fault(self, error: csv.ParseError) -> Unusable {
  Unusable {
    line: error.line + @line_shift,
    reason: "{error.kind.message()}",
    lines_in_quotes: if error.kind is :text_after_quote {
      breaks_in_broken_cell(@text, @separator)
    } else {
      0
    },
  }
}

// Moves to the next row, or returns false at the end.
pub fn Cutter.next(edit self) -> Bool {
  @reader.next() catch e { fail @fault(e) }
}

pub fn Cutter.row(self) -> Row { Row { cells: @reader.row } }

pub fn Cutter.line(self) -> Size { @reader.line + @line_shift }

pub fn Cutter.extent(self) -> Extent {
  // Looking for one is much quicker than counting them, and few cells have any.
  line_breaks = @reader.row.sum(cell => if cell.has('\n') { cell.count("\n") } else { 0 })
  Extent { first: @line(), last: @line() + line_breaks }
}
