// Writes to standard output in whole blocks.
import io

// Linux caches a file in larger pieces if it's written in whole, aligned blocks, which takes a
// fifth less time.
const block_size = 128 * 1024

// Until `finish`, this holds back whatever doesn't fill a block.
pub type Printer { pending: List<u8> = [] }

pub fn Printer.new() -> Printer { Printer {} }

pub fn Printer.add(edit self, text: [u8]) {
  start = text.first_items(block_size - @pending.size)
  @pending.extend(start)
  if @pending.size < block_size { return }

  end = start.size + (text.size - start.size) / block_size * block_size
  io.write_stdout(@pending)
  if end > start.size { io.write_stdout(text[start.size..end]) }
  @pending.clear()
  @pending.extend(text[end..])
}

pub fn Printer.finish(take self) { io.write_stdout(@pending) }
