// Reads a table of specimens from a file or a stream, without holding it in memory.
//
// A long file is cut into sections, which are read on all cores. Each section guesses that a row
// starts after its first line feed. That's wrong if the line feed is inside quotes, so the guess is
// checked against where the section before it ended, and the section is read again if need be.
import cores
import io
import system { no_limit }
import ./dialects { Dialect }
import ./faults { Unusable }
import ./feed { Feed, Progress }
import ./line_ends
import ./regions { Atlas }
import ./scanner { Format, Scanner }
import ./separators
import ./tallies { Findings }

// Tests make these small, so that a short table is cut in many places.
pub data ReadSizes {
  buffer: Size = 256 * 1024,  // This fits in a core's own cache.
  min_section: Size = 1024 * 1024,
}

// What all of a run's tables are read with.
pub data TableReader {
  atlas: read Atlas,
  dialect: Dialect = :standard,
  sizes: ReadSizes = ReadSizes {},
}

// Cuts the offsets from `start` to `end` into spans that get shorter, so that the cores finish at
// nearly the same time.
fn spans_between(start: Size, end: Size, min_size: Size) -> List<(Size, Size)> {
  require min_size > 0
  claim start >= end or result.last()?.1 == end

  var spans = List<(Size, Size)>(), at = start
  while at < end {
    next = min(at + max((end - at) / (3 * cores.count()), min_size), end)
    spans.push((at, next))
    at = next
  }

  spans
}

// A section's findings count lines from its own start.
pub data Section {
  lines_before: Size,
  found: Findings,
  text: ProofOnly<List<u8>>,  // What its rows were read from.
  start: ProofOnly<Size>,     // Where that is in the input.
}

spec fn Section.end(self) -> Int { @start + @text.size }

// Whether they cover the input up to `end`, with no gap or overlap, and each one's counts add up.
spec fn reach(sections: [Section], end: Int) -> Bool {
  sections.size > 0
    and sections[0].start == 0
    and sections[sections.size - 1].end() == end
    and (every at in 1..sections.size { sections[at].start == sections[at - 1].end() })
    and every section in sections { section.found.adds_up() }
}

// Reads the headings, and any rows that have to be read with them.
fn TableReader.read_head(
  self,
  edit input: Feed,
  read: fn(Size, edit [u8]) -> Size fails io.Error,
) -> Scanner {
  claim if succeeds {
    result.is_for(@atlas) and input.has_used(result.taken, old input)
  }

  loop {
    input.refill(read)
    lines = input.lines()
    head = separators.find_head(lines.text(), lines.is_last, headings => @dialect.score(headings))
      else continue
    scanner = Scanner.of_head(head, @dialect, @atlas)
    input.skip(Progress { size: head.size, line_count: head.count(byte => byte == '\n') })
    return scanner
  }
}

spec fn has_passed_on(
  input: Feed,
  old_input: Feed,
  scanner: Scanner,
  old_scanner: Scanner,
) -> Bool {
  old_scanner.taken.is_prefix_of(scanner.taken)
    and input.has_used(scanner.taken[old_scanner.taken.size..], old_input)
}

// Reads the rows that start before the offset `limit`.
fn read_rows(
  edit input: Feed,
  edit scanner: Scanner,
  limit: Size,
  atlas: Atlas,
  read: fn(Size, edit [u8]) -> Size fails io.Error,
) {
  proved require scanner.is_for(atlas)
  claim if succeeds { input.offset >= limit or input.is_finished() }

  // The scanner gets each byte that leaves the buffer, once and in order.
  claim if succeeds { has_passed_on(input, old input, scanner, old scanner) }

  while input.offset < limit {
    progress = scanner.add(input.lines(), limit - input.offset, input.line_count, atlas)
    input.skip(progress)
    if input.is_finished() or input.offset >= limit { return }
    input.refill(read)
  }
}

// Text that isn't UTF-8 is reported before any other fault, wherever it is, since it may be the
// cause. So this looks through the rest of the input for some.
fn first_fault(
  fault: Unusable,
  lines_before: Size,
  edit input: Feed,
  read: fn(Size, edit [u8]) -> Size fails io.Error,
) -> Unusable {
  while not input.is_finished() {
    input.refill(read)
    text = input.lines().text()
    _ = faults.to_text(text) catch e { return e.after(lines_before + input.line_count) }
    input.skip(Progress { size: text.size, line_count: text.count(byte => byte == '\n') })
  }

  fault
}

// Reads the headings, and then the rows that start before `limit`.
fn TableReader.read_start(
  self,
  edit input: Feed,
  limit: Size,
  read: fn(Size, edit [u8]) -> Size fails io.Error,
) -> Scanner {
  claim if succeeds {
    input.has_used(result.taken, old input) and (input.offset >= limit or input.is_finished())
  }

  {
    var scanner = @read_head(edit input, read)
    read_rows(edit input, edit scanner, limit, @atlas, read)
    scanner
  } catch Unusable(fault) {
    fail first_fault(fault, 0, edit input, read)
  }
}

fn first_section(take scanner: Scanner) -> Section {
  claim reach([result], scanner.taken.size)

  text: ProofOnly<List<u8>> = scanner.taken
  Section { lines_before: 0, found: scanner.finish(), text, start: proof_only(0) }
}

fn fill_from_stream(edit reader: io.Reader, edit into: [u8]) -> Size {
  var size: Size = 0
  while size < into.size and reader.fill(1) > 0 {
    count = min(reader.buffered().size, into.size - size)
    into[size..size + count].copy_from(reader.buffered()[..count])
    reader.skip(count)
    size += count
  }

  is_lf_next = into[..size].last() == '\r' and reader.fill(1) > 0 and reader.buffered()[0] == '\n'
  line_ends.replace_lone_crs(edit into[..size], is_lf_next)
  size
}

fn TableReader.read_stream(self, take stream: io.Reader) -> List<Section> {
  claim if succeeds { result.size == 1 and reach(result, result[0].end()) }

  var input = Feed.new(0, @sizes.buffer)
  scanner =
    @read_start(edit input, no_limit, (_, edit into) => fill_from_stream(edit stream, edit into))
  [first_section(scanner)]
}

// It's only read up to the size that it had when it was opened, so that the input always ends.
data TableFile { file: read io.File, size: Size, reader: TableReader }

fn TableFile.fill(self, at: Size, edit into: [u8]) -> Size {
  size = (@size - at).clamp(0, into.size)
  if @file.read_at(at, edit into[..size]) < size { fail @file.error(:changed) }

  is_lf_next = into[..size].last() == '\r' and @file.read_exact(at + size, 1)?.first() == '\n'
  line_ends.replace_lone_crs(edit into[..size], is_lf_next)
  size
}

fn TableFile.feed(self, offset: Size) -> Feed {
  Feed.new(offset, min(@reader.sizes.buffer, @size + 1))
}

// The result of reading from one offset up to another. After a fault, `end` is somewhere before it.
type Attempt {
  start: Size,
  end: Size,
  line_count: Size,
  found: Findings,
  fault: Unusable?,
  text: ProofOnly<List<u8>>,
}
  claim @fault is not none or @found.adds_up() and @end == @start + @text.size

// Reads the rows that start after a line feed at or after `offset - 1`, and before `limit`.
fn TableFile.attempt(self, offset: Size, limit: Size, format: Format) -> Attempt {
  var input = @feed(offset - 1), scanner = Scanner.new(format), fault: Unusable? = none
  while input.offset < limit and not input.is_finished() {
    input.refill((at, edit into) => @fill(at, edit into))
    if input.skip_line() { break }
  }

  start = input.offset
  read_rows(
    edit input,
    edit scanner,
    limit,
    @reader.atlas,
    (at, edit into) => @fill(at, edit into),
  ) catch Unusable(e) {
    fault = e
  }

  text: ProofOnly<List<u8>> = scanner.taken
  Attempt {
    start,
    end: input.offset,
    line_count: input.line_count,
    found: scanner.finish(),
    fault,
    text,
  }
}

fn TableFile.read(self) -> List<Section> {
  // The sections cover the file, with no gap or overlap.
  claim if succeeds {
    result.last() is some(last) and last.end() >= @size and reach(result, last.end())
  }

  var input = @feed(0)
  is_short = @size < 2 * @reader.sizes.min_section
  head = @reader.read_start(
    edit input,
    if is_short { no_limit } else { 0 },
    (at, edit into) => @fill(at, edit into),
  )
  format = head.format
  var sections: List<Section> = [first_section(head)]
  var end = input.offset, lines_before = input.line_count
  if end >= @size { return sections }

  spans = spans_between(end, @size, @reader.sizes.min_section)
  attempts = cores.map(spans, span => @attempt(span.0, span.1, format))
  for n, guessed in take attempts {
    invariant reach(sections, end) and (n == 0 or end >= spans[n - 1].1)

    limit = spans[n].1
    if end >= limit { continue }

    attempt = if guessed.start == end { take guessed } else { @attempt(end, limit, format) }
    if attempt.fault is some(fault) {
      var rest = @feed(attempt.end)
      fail first_fault(
        fault,
        attempt.line_count,
        edit rest,
        (at, edit into) => @fill(at, edit into),
      ).after(lines_before)
    }

    // The line feed that ended the last section is gone, so the file changed while it was read.
    if attempt.start != end or attempt.end < limit { fail @file.error(:changed) }

    sections.push(Section {
      lines_before,
      found: take attempt.found,
      text: attempt.text,
      start: proof_only(attempt.start),
    })

    (end, lines_before) = (attempt.end, lines_before + attempt.line_count)
  }

  sections
}

// Reads standard input if there's no path.
pub fn TableReader.read(self, path: Path?) -> List<Section> {
  claim if succeeds { result.last() is some(last) and reach(result, last.end()) }

  file = if path is some(name) {
    io.open(name)
  } else {
    io.open_stdin() else return @read_stream(io.stdin())
  }

  // Some files, such as those in /proc, have contents but no size.
  stat = file.stat()
  if stat.kind is not :file or stat.size == 0 { return @read_stream(file.into_reader()) }

  sections = TableFile { file, size: stat.size, reader: self }.read()
  if file.stat() != stat { fail file.error(:changed) }
  sections
}
