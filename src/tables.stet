// Reads a table of specimens from a file or a stream, without holding it in memory.
import io
import ./feed { Feed, Progress }
import ./regions { Atlas }
import ./scanner { Scanner }
import ./sheets { Unusable }
import ./specimens { Findings }

// Tests make these small, so that a short table is cut in many places.
pub data Sizes {
  buffer: Size = 256 * 1024,  // This fits in a core's own cache.
}

// Reads the headings, and any rows that have to be read with them.
fn read_head(
  edit input: Feed,
  atlas: Atlas,
  read: fn(Size, edit [u8]) -> Size fails io.Error,
) -> Scanner {
  loop {
    input.refill(read)
    lines = input.lines()
    head = sheets.find_head(lines.text(), lines.is_last) else continue
    scanner = Scanner.of_head(head, atlas)
    input.skip(Progress { size: head.size, line_count: head.count(byte => byte == '\n') })
    return scanner
  }
}

fn read_rows(
  edit input: Feed,
  edit scanner: Scanner,
  atlas: Atlas,
  read: fn(Size, edit [u8]) -> Size fails io.Error,
) {
  loop {
    progress = scanner.add(input.lines(), input.line_count, atlas)
    input.skip(progress)
    if input.is_finished() { return }
    input.refill(read)
  }
}

// Text that isn't UTF-8 is reported before any other fault, wherever it is, since it may be the
// cause. So this looks through the rest of the input for some.
fn first_fault(
  fault: Unusable,
  edit input: Feed,
  read: fn(Size, edit [u8]) -> Size fails io.Error,
) -> Unusable {
  while not input.is_finished() {
    input.refill(read)
    text = input.lines().text()
    _ = sheets.to_text(text) catch e { return e.after(input.line_count) }
    input.skip(Progress { size: text.size, line_count: text.count(byte => byte == '\n') })
  }

  fault
}

fn read_in_order(
  atlas: Atlas,
  sizes: Sizes,
  read: fn(Size, edit [u8]) -> Size fails io.Error,
) -> Findings {
  var input = Feed.new(0, sizes.buffer)
  {
    var scanner = read_head(edit input, atlas, read)
    read_rows(edit input, edit scanner, atlas, read)
    scanner.finish()
  } catch Unusable(fault) {
    fail first_fault(fault, edit input, read)
  }
}

fn read_stream(edit reader: io.Reader, edit into: [u8]) -> Size {
  var size: Size = 0
  while size < into.size and reader.fill(1) > 0 {
    count = min(reader.buffered().size, into.size - size)
    into[size..size + count].copy_from(reader.buffered()[..count])
    reader.skip(count)
    size += count
  }

  size
}

// Reads standard input if there's no path.
pub fn read(path: Path?, atlas: Atlas, sizes: Sizes = Sizes {}) -> Findings {
  var reader = io.reader_or_stdin(path)
  read_in_order(atlas, sizes, (_, edit into) => read_stream(edit reader, edit into))
}
