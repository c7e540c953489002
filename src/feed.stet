// Passes an input through a small buffer, as whole lines.

// Vector code reads a little before and after the lines that it's given, so they have this many
// bytes on each side. The byte just before them is always a line feed.
pub const margin = 64

// The lines are `bytes[start..end]`, and each ends in a line feed, even if the input doesn't.
pub data Lines { bytes: [u8], start: Size, end: Size, is_last: Bool }

pub fn Lines.text(self) -> [u8] { @bytes[@start..@end] }

// Returns the end of the line that has the byte before `at`, or of the last line.
pub fn Lines.line_end(self, at: Int) -> Size {
  if at >= @end { @end } else { at + @bytes[at - 1..@end].find_or_end('\n') }
}

// How much of some lines has been dealt with.
pub data Progress { size: Size, line_count: Size }

// `bytes[start..filled]` has been read, but not yet used.
pub type Feed {
  bytes: List<u8>,
  start: Size = margin,
  filled: Size = margin,
  is_at_end: Bool = false,
  pub readonly offset: Size,          // Where the unused bytes are in the input.
  pub readonly line_count: Size = 0,  // The lines that have been used.
}

pub fn Feed.new(offset: Size, capacity: Size) -> Feed {
  require capacity > 0

  var bytes = List.filled(capacity + 2 * margin, u8(0))
  bytes[..margin].fill('\n')
  Feed { bytes, offset }
}

pub fn Feed.is_finished(self) -> Bool { @is_at_end and @start == @filled }

// `read` fills a buffer from an offset, and only returns a smaller size at the end of the input.
pub fn Feed.refill<E>(edit self, read: fn(Size, edit [u8]) -> Size fails E) {
  if @is_at_end { return }

  unused = @filled - @start
  @bytes.copy_items(@start, margin, unused)
  (@start, @filled) = (margin, margin + unused)

  // Doubling keeps a very long row from being looked at again and again.
  capacity = @bytes.size - 2 * margin
  if 2 * unused > capacity { @bytes.grow_by(capacity, 0) }

  end = @bytes.size - margin
  @filled += read(@offset + unused, edit @bytes[@filled..end])
  @is_at_end = @filled < end
  if @is_at_end and @bytes[@filled - 1] != '\n' {
    @bytes[@filled] = '\n'
    @filled += 1
  }
}

pub fn Feed.lines(self) -> Lines {
  end = if @bytes[@start..@filled].find_last('\n') is some(at) { @start + at + 1 } else { @start }
  Lines { bytes: @bytes, start: @start, end, is_last: @is_at_end }
}

pub fn Feed.skip(edit self, progress: Progress) {
  @start += progress.size
  @offset += progress.size
  @line_count += progress.line_count
}

// Drops the rest of the current line, without counting it. Returns false if there's more to drop.
pub fn Feed.skip_line(edit self) -> Bool {
  end = @bytes[@start..@filled].find('\n')
  @skip(Progress { size: if end is some(at) { at + 1 } else { @filled - @start }, line_count: 0 })
  end is not none
}
