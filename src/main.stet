// proofread [--paper] [--decimals N] --regions FILE TABLE...
//
// Exits with 0 if there's nothing to follow up, 1 if there is, 2 if an input can't be used, and 3
// if output was lost.
import cli
import io
import system
import ./faults { Unusable }
import ./printer { Printer }
import ./regions { Atlas }
import ./report
import ./review
import ./rounding { DecimalPlaces }
import ./tables { Section, TableReader }

// Finds specimens whose coordinates are outside their stated region, tests whether a typing slip
// would explain them, and writes queries for the author.
data Options {
  regions: cli.File,  // bounding boxes, under the headings region, south, north, west and east
  paper: Bool,        // read tables as papers print them, with locality and coordinates columns
  // give suggestions in decimal degrees, to N places, or more if needed to stay in the region
  decimals: DecimalPlaces?,
  // specimens, under region, latitude, longitude, and optionally specimen and batch
  tables: Tables,
}

type Tables = List<cli.FileOrDash> where it.size > 0

Options is cli.Cli {
  regions as "-r --regions FILE", decimals as "--decimals N", tables as "TABLE"
}

// The ways that a run can fail. A Text is the message for the user.
type Failure = bad_input(Text) | write_failed(Text) | output_closed

fn read_input<T: Owned>(name: Str, read: fn() -> T fails io.Error | Unusable) -> T {
  read() catch e {
    fail Failure.bad_input(match e {
      io.Error(error) => "{error}"
      Unusable(fault) => "{name}, {fault.message()}"
    })
  }
}

fn read_atlas(file: cli.File) -> Atlas {
  atlas = read_input(file.text(), () => regions.read_atlas(io.read(file.path())))
  for line in atlas.doubtful_lines {
    Log.line(
      "proofread: {system.unquoted_line(file.text())}, line {line}: warning: this box goes more than halfway around the globe, so check its west and east"
    )
  }

  atlas
}

// Returns whether there's anything to follow up.
fn write_reports(
  take named_tables: List<(Text, List<Section>)>,
  atlas: Atlas,
  decimals: DecimalPlaces?,
) -> Bool {
  proved require every named in named_tables {
    every section in named.1 { section.found.adds_up() }
  }

  var out = Printer.new(), needs_attention = false
  for at, (name, sections) in take named_tables {
    if at > 0 { out.add("\n") }
    reviewed = review.review(sections)
    if reviewed.needs_attention() { needs_attention = true }
    report.write(name, reviewed, take sections, atlas, decimals, edit out)
  }

  out.finish()
  needs_attention
}

// Returns whether there's anything to follow up.
fn run(options: Options) -> Bool {
  atlas = read_atlas(options.regions)
  reader = TableReader { atlas, dialect: if options.paper { :paper } else { :standard } }

  // Everything is read first, so that a bad file doesn't leave half a report.
  var named_tables = List<(Text, List<Section>)>()
  for file in options.tables {
    name = if file.path() is none { "standard input" } else { file.text() }
    named_tables.push((name, read_input(name, () => reader.read(file.path()))))
  }

  write_reports(named_tables, atlas, options.decimals) catch e {
    if e.reason is :closed { fail Failure.output_closed }
    fail Failure.write_failed("the output is incomplete: {e.text()}")
  }
}

// Prints the message on standard error, with any control characters escaped, and returns the code.
fn report_error(exit_code: u8, message: Str) -> u8 {
  io.report(exit_code, "proofread: {system.unquoted_line(message)}")
}

fn main() -> u8 {
  options = cli.read<Options>("proofread") catch e { return cli.report(e) }
  needs_attention = run(options) catch failure {
    return match failure {
      :bad_input(message) => report_error(2, message)
      :write_failed(message) => report_error(3, message)
      :output_closed => 141  // As if by SIGPIPE, after `| head`.
    }
  }

  if needs_attention { 1 } else { 0 }
}
