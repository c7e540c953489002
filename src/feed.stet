// Passes an input through a small buffer, as whole lines.

// Vector code reads a little before and after the lines that it's given, so they have this many
// bytes on each side. The byte just before them is always a line feed.
pub const margin = 64

// The lines are `bytes[start..end]`, and each ends in a line feed, even if the input doesn't.
pub data Lines { bytes: [u8], start: Size, end: Size, is_last: Bool }

pub spec fn Lines.are_whole(self) -> Bool {
  @start <= @end <= @bytes.size and (@start == @end or @bytes[@end - 1] == '\n')
}

pub fn Lines.text(self) -> [u8] { @bytes[@start..@end] }

// Returns the end of the line that has the byte before `at`, or of the last line.
pub fn Lines.line_end(self, at: Int) -> Size {
  claim if @are_whole() and at >= @start { result <= @end }

  if at >= @end { @end } else { at + @bytes[at - 1..@end].find_or_end('\n') }
}

// How much of some lines has been dealt with.
pub data Progress { size: Size, line_count: Size }

// `bytes[start..filled]` has been read, but not yet used.
pub type Feed {
  bytes: List<u8>,
  start: Size = margin,
  filled: Size = margin,
  is_at_end: Bool = false,
  pub readonly offset: Size,          // Where the unused bytes are in the input.
  pub readonly line_count: Size = 0,  // The lines that have been used.
  // All that has been read, with any line feed that was added at the end, and what's been used.
  pub readonly received: ProofOnly<List<u8>> = proof_only([]),
  pub readonly used: ProofOnly<List<u8>> = proof_only([]),
}
  // Refilling the buffer loses no byte, and repeats none.
  claim margin <= @start <= @filled <= @bytes.size and @received == @used + @bytes[@start..@filled]

pub spec fn Feed.unused(self) -> [u8] { @bytes[@start..@filled] }

// Whether it has used these bytes since it was `earlier`, and no others.
pub spec fn Feed.has_used(self, text: [u8], earlier: Feed) -> Bool {
  @used == earlier.used + text and @offset == earlier.offset + text.size
}

pub fn Feed.new(offset: Size, capacity: Size) -> Feed {
  require capacity > 0
  claim result.offset == offset and result.received == []

  var bytes = List.filled(capacity + 2 * margin, u8(0))
  bytes[..margin].fill('\n')
  Feed { bytes, offset }
}

pub fn Feed.is_finished(self) -> Bool { @is_at_end and @start == @filled }

fn read_into<E>(edit space: [u8], offset: Size, read: fn(Size, edit [u8]) -> Size fails E) -> Size {
  claim if succeeds { result <= space.size }

  size = read(offset, edit space)
  if size > space.size { panic("a read stays within its buffer") }
  size
}

// `read` fills a buffer from an offset, and only returns a smaller size at the end of the input.
pub fn Feed.refill<E>(edit self, read: fn(Size, edit [u8]) -> Size fails E) {
  claim @has_used([], old self) and (old @received).is_prefix_of(@received)

  // It carries on from where the last read ended.
  claim before read_into(_, at, _) { at == (old self).offset + (old self).unused().size } except [
    read,
  ]

  if @is_at_end { return }

  unused = @filled - @start
  @bytes.copy_items(@start, margin, unused)
  (@start, @filled) = (margin, margin + unused)

  // Doubling keeps a very long row from being looked at again and again.
  capacity = @bytes.size - 2 * margin
  if 2 * unused > capacity { @bytes.grow_by(capacity, 0) }

  end = @bytes.size - margin
  @filled += read_into(edit @bytes[@filled..end], @offset + unused, read)
  @is_at_end = @filled < end
  if @is_at_end and @bytes[@filled - 1] != '\n' {
    @bytes[@filled] = '\n'
    @filled += 1
  }

  @received = proof_only(@received + @bytes[margin + unused..@filled])
}

pub fn Feed.lines(self) -> Lines {
  claim result.are_whole() and result.text().is_prefix_of(@unused())

  end = if @bytes[@start..@filled].find_last('\n') is some(at) { @start + at + 1 } else { @start }
  Lines { bytes: @bytes, start: @start, end, is_last: @is_at_end }
}

pub fn Feed.skip(edit self, progress: Progress) {
  proved require progress.size <= @unused().size
  claim @has_used((old self).unused()[..progress.size], old self) and @received == old @received
  claim @line_count == old @line_count + progress.line_count

  @used = proof_only(@used + @bytes[@start..@start + progress.size])
  @start += progress.size
  @offset += progress.size
  @line_count += progress.line_count
}

// Drops the rest of the current line, without counting it. Returns false if there's more to drop.
pub fn Feed.skip_line(edit self) -> Bool {
  end = @bytes[@start..@filled].find('\n')
  @skip(Progress { size: if end is some(at) { at + 1 } else { @filled - @start }, line_count: 0 })
  end is not none
}
