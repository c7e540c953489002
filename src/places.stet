// Finds a row's batch and region, by the spellings that a Tester has already seen.
part of blocks

// Returns none for a blank cell.
fn name_in(cell: [u8]) -> Text? {
  name = grid.text_of(cell)
  if name.is_empty() { none } else { name }
}

fn region_named(cell: [u8], atlas: Atlas) -> Size? { atlas.find(try name_in(cell)) }

// One spelling of a region's name, and where its next record goes.
data Place {
  name: Matcher = spellings.no_matcher,
  region: Size = 0,
  run: Int = -1,  // The last run of a batch that it was in, which `group` is for.
  group: Size = 0,
  next_lane: u16 = 0,  // It has no open block if this is a multiple of the width.
}

// Mixes the first and last eight bytes, without any that are past the end of a short name.
inline fn name_hash(text: [u8], size: Int) -> u64 {
  require text.size >= matcher_size, 0 <= size <= matcher_size

  tail = max(size - 8, 0)
  (text.load_le64(0) *% 31 +% text.load_le64(tail)) <<% ((8 * (tail - size)) & 63)
}

fn Tester.close_blocks(edit self) {
  claim @places.entries.size == (old @places.entries).size
  claim every at, place in @places.entries {
    place == Place { ..(old @places.entries)[at], next_lane: place.next_lane }
  }

  claim if (old self).has_open_blocks() { @has_closed_blocks() }

  for block in @blocks[..@block_count] { @places.entries[block.place].next_lane = 0 }
}

// Makes this cell's batch the current one.
fn Tester.start_run(edit self, text: [u8], start: Size, size: Int) {
  proved require @has_open_blocks()
  claim @has_open_blocks() and @batch_cell == text[start..start + size]
  claim keeps_places(@places.entries, old @places.entries)
  claim every atlas: Atlas {
    if are_places(old @places, atlas) { are_places(@places, atlas) }
  }

  claim every groups: Grouper {
    if (old self).knows_batch(groups) { @knows_batch(groups) }
  }

  cell = text[start..start + size]
  @batch_matcher = spellings.matcher_for(cell, false)
  if cell == @batch_cell { return }

  @close_blocks()
  @batch_cell.clear()
  @batch_cell.extend(cell)
  (@batch, @run) = (none, @run + 1)
}

// Returns the index of the place that this cell names, or none if that has no box.
fn Tester.find_place(edit self, text: [u8], start: Size, size: Int, atlas: Atlas) -> Size? {
  proved require are_places(@places, atlas)
  claim are_places(@places, atlas) and (old @places.entries).is_prefix_of(@places.entries)
  claim every at in (old @places.entries).size..@places.entries.size {
    @places.entries[at].next_lane == 0 and @places.entries[at].run == -1
  }

  claim if result is some(at) {
    at < @places.entries.size
      and region_named(text[start..start + size], atlas) == @places.entries[at].region
  }

  cell = text[start..start + size]
  at = @places.find(name_hash(text[start..], min(cell.size, matcher_size)), cell, () => Place {
    name: spellings.matcher_for(cell, false),
    region: try region_named(cell, atlas),
  })

  if at == 0 { none } else { at }
}

fn Tester.join_run(edit self, at: Size, edit tally: Tally) {
  proved require @knows_batch(tally.groups)
  claim @knows_batch(tally.groups) and tally.extends(old tally) and tally.has_same_rows(old tally)
  claim at < @places.entries.size
    and @places.entries == (old @places.entries).with_item_at(at, Place {
      ..(old @places.entries)[at],
      run: @run,
      group: @places.entries[at].group,
    })

  proof unfold batch_named(@batch_cell)
  batch = @batch else tally.batch(name_in(@batch_cell) else "")
  @batch = batch
  edit place = @places.entries[at]
  (place.run, place.group) = (@run, tally.group(batch, place.region))
}

// Returns the index of the row's place, or none if its region has no box.
inline fn Tester.place_of(
  edit self,
  rows: Grid,
  first_cell: Size,
  text: [u8],
  layout: Layout,
  atlas: Atlas,
) -> Size? {
  proved require are_places(@places, atlas) and @has_open_blocks() and @run >= 0
  proved require @batch_matcher == spellings.no_matcher or @batch_matcher.is_for(@batch_cell, false)
  claim are_places(@places, atlas)
    and @has_open_blocks()
    and keeps_places(@places.entries, old @places.entries)
  claim every groups: Grouper {
    if (old self).knows_batch(groups) { @knows_batch(groups) }
  }

  claim @batch_cell
    == if layout.batch is some(column) {
      cell_of(rows.cell_starts, text, first_cell + column)
    } else {
      old @batch_cell
    }

  claim if result is some(at) {
    at < @places.entries.size
      and region_named(cell_of(rows.cell_starts, text, first_cell + layout.region), atlas)
        == @places.entries[at].region
  }

  if layout.batch is some(column) {
    (start, size) = span(rows.cell_starts, first_cell + column)
    if not @batch_matcher.matches(text[start..start + matcher_size], size) {
      @start_run(text, start, size)
    }
  }

  (start, size) = span(rows.cell_starts, first_cell + layout.region)
  if 0 <= size <= matcher_size {
    name = text[start..start + matcher_size]
    at = @places.guess(name_hash(name, size))
    if @places.entries[at].name.matches(name, size) { return at }
  }

  @find_place(text, start, size, atlas)
}
