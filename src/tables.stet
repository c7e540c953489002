// Reads a table of specimens from a file or a stream, without holding it in memory.
//
// A long file is cut into sections, which are read on all cores. Each section guesses that a row
// starts after its first line feed. That's wrong if the line feed is inside quotes, so the guess is
// checked against where the section before it ended, and the section is read again if need be.
import cores
import io
import system { no_limit }
import ./feed { Feed, Progress }
import ./regions { Atlas }
import ./scanner { Format, Scanner }
import ./sheets { Unusable }
import ./specimens { Findings }

// Tests make these small, so that a short table is cut in many places.
pub data Sizes {
  buffer: Size = 256 * 1024,  // This fits in a core's own cache.
  min_section: Size = 1024 * 1024,
}

// Cuts the offsets from `start` to `end` into spans that get shorter, so that the cores finish at
// nearly the same time.
fn spans_between(start: Size, end: Size, min_size: Size) -> List<(Size, Size)> {
  require min_size > 0

  var spans = List<(Size, Size)>(), at = start
  while at < end {
    next = min(at + max((end - at) / (3 * cores.count()), min_size), end)
    spans.push((at, next))
    at = next
  }

  spans
}

// A section's findings count lines from its own start.
pub data Section { lines_before: Size, found: Findings }

// Reads the headings, and any rows that have to be read with them.
fn read_head(
  edit input: Feed,
  atlas: Atlas,
  read: fn(Size, edit [u8]) -> Size fails io.Error,
) -> Scanner {
  claim if succeeds { result.is_for(atlas) }

  loop {
    input.refill(read)
    lines = input.lines()
    head = sheets.find_head(lines.text(), lines.is_last) else continue
    scanner = Scanner.of_head(head, atlas)
    input.skip(Progress { size: head.size, line_count: head.count(byte => byte == '\n') })
    return scanner
  }
}

// Reads the rows that start before the offset `limit`.
fn read_rows(
  edit input: Feed,
  edit scanner: Scanner,
  limit: Size,
  atlas: Atlas,
  read: fn(Size, edit [u8]) -> Size fails io.Error,
) {
  proved require scanner.is_for(atlas)

  while input.offset < limit {
    invariant scanner.is_for(atlas)

    progress = scanner.add(input.lines(), limit - input.offset, input.line_count, atlas)
    input.skip(progress)
    if input.is_finished() or input.offset >= limit { return }
    input.refill(read)
  }
}

// Text that isn't UTF-8 is reported before any other fault, wherever it is, since it may be the
// cause. So this looks through the rest of the input for some.
fn first_fault(
  fault: Unusable,
  lines_before: Size,
  edit input: Feed,
  read: fn(Size, edit [u8]) -> Size fails io.Error,
) -> Unusable {
  while not input.is_finished() {
    input.refill(read)
    text = input.lines().text()
    _ = sheets.to_text(text) catch e { return e.after(lines_before + input.line_count) }
    input.skip(Progress { size: text.size, line_count: text.count(byte => byte == '\n') })
  }

  fault
}

// Reads the headings, and then the rows that start before `limit`.
fn read_start(
  edit input: Feed,
  limit: Size,
  atlas: Atlas,
  read: fn(Size, edit [u8]) -> Size fails io.Error,
) -> Scanner {
  {
    var scanner = read_head(edit input, atlas, read)
    read_rows(edit input, edit scanner, limit, atlas, read)
    scanner
  } catch Unusable(fault) {
    fail first_fault(fault, 0, edit input, read)
  }
}

fn fill_from_stream(edit reader: io.Reader, edit into: [u8]) -> Size {
  var size: Size = 0
  while size < into.size and reader.fill(1) > 0 {
    count = min(reader.buffered().size, into.size - size)
    into[size..size + count].copy_from(reader.buffered()[..count])
    reader.skip(count)
    size += count
  }

  size
}

fn read_stream(take reader: io.Reader, atlas: Atlas, sizes: Sizes) -> List<Section> {
  var input = Feed.new(0, sizes.buffer)
  scanner = read_start(
    edit input,
    no_limit,
    atlas,
    (_, edit into) => fill_from_stream(edit reader, edit into),
  )
  [Section { lines_before: 0, found: scanner.finish() }]
}

// What's added to a file after it was opened is left out, so that the input always ends.
data TableFile { file: read io.File, size: Size, sizes: Sizes }

fn TableFile.fill(self, at: Size, edit into: [u8]) -> Size {
  size = (@size - at).clamp(0, into.size)
  if @file.read_at(at, edit into[..size]) < size { fail @file.error(:busy) }
  size
}

fn TableFile.feed(self, offset: Size) -> Feed { Feed.new(offset, min(@sizes.buffer, @size + 1)) }

// The result of reading from one offset up to another. After a fault, `end` is somewhere before it.
data Attempt { start: Size, end: Size, line_count: Size, found: Findings, fault: Unusable? }

// Reads the rows that start after a line feed at or after `offset - 1`, and before `limit`.
fn TableFile.attempt(self, offset: Size, limit: Size, format: Format, atlas: Atlas) -> Attempt {
  var input = @feed(offset - 1), scanner = Scanner.new(format), fault: Unusable? = none
  while input.offset < limit and not input.is_finished() {
    input.refill((at, edit into) => @fill(at, edit into))
    if input.skip_line() { break }
  }

  start = input.offset
  read_rows(
    edit input,
    edit scanner,
    limit,
    atlas,
    (at, edit into) => @fill(at, edit into),
  ) catch Unusable(e) {
    fault = e
  }

  Attempt { start, end: input.offset, line_count: input.line_count, found: scanner.finish(), fault }
}

fn TableFile.read(self, atlas: Atlas) -> List<Section> {
  var input = @feed(0)
  is_short = @size < 2 * @sizes.min_section
  head = read_start(
    edit input,
    if is_short { no_limit } else { 0 },
    atlas,
    (at, edit into) => @fill(at, edit into),
  )
  format = head.format
  var sections: List<Section> = [Section { lines_before: 0, found: head.finish() }]
  var end = input.offset, lines_before = input.line_count
  if end >= @size { return sections }

  spans = spans_between(end, @size, @sizes.min_section)
  attempts = cores.map(spans, span => @attempt(span.0, span.1, format, atlas))
  for n, guessed in take attempts {
    limit = spans[n].1
    if end >= limit { continue }

    attempt = if guessed.start == end { take guessed } else { @attempt(end, limit, format, atlas) }
    if attempt.fault is some(fault) {
      var rest = @feed(attempt.end)
      fail first_fault(
        fault,
        attempt.line_count,
        edit rest,
        (at, edit into) => @fill(at, edit into),
      ).after(lines_before)
    }

    sections.push(Section { lines_before, found: take attempt.found })
    (end, lines_before) = (attempt.end, lines_before + attempt.line_count)
  }

  sections
}

// Reads standard input if there's no path.
pub fn read(path: Path?, atlas: Atlas, sizes: Sizes = Sizes {}) -> List<Section> {
  file = if path is some(name) {
    io.open(name)
  } else {
    io.open_stdin() else return read_stream(io.stdin(), atlas, sizes)
  }

  // Some files, such as those in /proc, have contents but no size.
  stat = file.stat()
  if stat.kind is not :file or stat.size == 0 {
    return read_stream(file.into_reader(), atlas, sizes)
  }

  TableFile { file, size: stat.size, sizes }.read(atlas)
}
