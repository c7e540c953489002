// Tests a Grid's ordinary rows, which is where nearly all of a long table's time goes.
//
// Each record's digits are put in a block of others from the same batch and region. Vector code
// then reads a whole block's coordinates and tests them. Only the rows that need more than a count
// are looked at again.
import hint
import masks { bitmask_x16 }
import unicode
import cpu/simd512
import ./batches { Inside }
import ./grid { Grid }
import ./lanes { Columns, Landings, Lane, nowhere, width }
import ./regions { Atlas }
import ./shapes { Digits, Shape }
import ./specimens { Layout, Tally }
import ./spellings { Key, Spellings, key_of }
import ./verdicts
import ./notation

// What's left to do for a row.
pub type Outcome =
  | unusual  // It hasn't been counted, and has to be read in the plain way.
  | wrong_letter
  | outside(group: Size, landings: Landings)

// The outcomes of some of a Grid's rows, which are added in any order.
pub type Outcomes { flags: List<u64> = [], by_row: List<Outcome> = [] }

fn Outcomes.reset(edit self, row_count: Size) {
  @flags.clear()
  @flags.grow_to(row_count.ceil_div(64), 0)
  @by_row.grow_to(row_count, :unusual)
}

fn Outcomes.add(edit self, row: Size, outcome: Outcome) {
  @flags[row / 64] |= u64(1) << (row % 64)
  @by_row[row] = outcome
}

// Visits the rows in order.
pub inline fn Outcomes.each_row(self, visit: fn(Size, Outcome)) {
  for at, flags in @flags {
    var rest = flags
    while rest != 0 {
      row = 64 * at + masks.first_set_bit(rest)
      visit(row, @by_row[row])
      rest = masks.clear_first_set_bit(rest)
    }
  }
}

const max_name_size = 64
type NameKey = Key<max_name_size>

// Blocks are tested once there are this many, while they're still in the fastest cache.
const block_count = 32
const lane_count = block_count * width
type LaneIndex = u16 where it <= lane_count

// One spelling of a region's name, and where its next record goes.
data Place {
  region: Size?,
  batch_and_group: (Size, Size)? = none,  // Those of its last block.
  next_lane: LaneIndex = 0,  // It has no open block if this is a multiple of the width.
}

data Block { place: Size = 0, region: Size = 0, group: Size = 0 }

const no_row = u16.max_value()

pub type Tester {
  pub readonly outcomes: Outcomes = Outcomes {},
  shapes: Spellings<32, Shape?> = Spellings.new(),
  places: Spellings<max_name_size, Place> = Spellings.new(),
  batch_key: NameKey = key_of<max_name_size>([u8(0); max_name_size], 0),
  batch: Size? = none,  // What `batch_key` names, once that has been looked up.
  blocks: List<Block> = [],
  first_open_block: Size = 0,  // Those before it are from earlier runs of a batch.
  rows: [u16; lane_count] = [no_row; lane_count],
  latitudes: [Digits; lane_count] = [[0; 16]; lane_count],
  longitudes: [Digits; lane_count] = [[0; 16]; lane_count],
}

pub fn Tester.new() -> Tester { Tester {} }

// Returns the text of a cell, given as a key.
fn text_of(key: [u8]) -> Text {
  var text = ""
  grid.unquote(key.cut('\n').0, edit text)
  unicode.trim(text)
}

fn Tester.learn_shape(edit self, key: Key<32>) -> Size? {
  hint.no_inline()
  if @shapes.is_full() { @shapes = Spellings.new() }
  shape = shapes.shape_of(
    key.bytes.cut('\n').0,
    cell => notation.parse(text_of(cell).bytes) catch _ { none },
  )
  @shapes.add(key, shape)
}

fn Tester.learn_place(edit self, key: NameKey, atlas: Atlas) -> Size? {
  hint.no_inline()
  name = text_of(key.bytes)
  @places.add(key, Place { region: if name.is_empty() { none } else { atlas.find(name) } })
}

fn Tester.close_blocks(edit self) {
  for block in @blocks[@first_open_block..] { @places.entries[block.place].value.next_lane = 0 }
  @first_open_block = @blocks.size
}

// Returns the first lane of a new block, or none if the place isn't a region with a box.
fn Tester.open_block(
  edit self,
  place: Size,
  lines_before: Size,
  edit tally: Tally,
  atlas: Atlas,
) -> LaneIndex? {
  hint.no_inline()
  region = try @places.entries[place].value.region
  if @blocks.size == block_count { @test_blocks(lines_before, edit tally, atlas) }

  batch = @batch else tally.batch(text_of(@batch_key.bytes))
  @batch = batch
  edit last = @places.entries[place].value.batch_and_group
  group = if last is some((last_batch, known)) and last_batch == batch {
    known
  } else {
    tally.group(batch, region)
  }

  last = (batch, group)

  lane = @blocks.size * width
  @blocks.push(Block { place, region, group })
  @rows[lane..lane + width].fill(no_row)
  u16(lane)
}

simd fn Tester.test_blocks(edit self, lines_before: Size, edit tally: Tally, atlas: Atlas) {
  simd512.enable()
  for index, block in @blocks {
    (rows, latitudes, longitudes) =
      (@rows.chunk(index, width), @latitudes.chunk(index, width), @longitudes.chunk(index, width))
    blank = [Lane(0); width]
    var columns = Columns {
      latitudes: blank,
      misread_latitudes: blank,
      longitudes: blank,
      misread_longitudes: blank,
    }

    var misplaced = [u32(0); width]
    for k in 0..width {
      (first, second) = (shapes.words_of(latitudes[k]), shapes.words_of(longitudes[k]))
      (latitude, longitude) = (shapes.angles_of(first), shapes.angles_of(second))
      (columns.latitudes[k], columns.misread_latitudes[k]) = (latitude.written, latitude.misread)
      (columns.longitudes[k], columns.misread_longitudes[k]) =
        (longitude.written, longitude.misread)
      misplaced[k] = u32(shapes.is_marked(first, :longitude) | shapes.is_marked(second, :latitude))
    }

    landings = columns.landings(atlas.regions[block.region].boxes)
    used = bitmask_x16(k => rows[k] != no_row)
    out_of_range = bitmask_x16(
      k => ((columns.latitudes[k] == nowhere) & (columns.misread_latitudes[k] == nowhere))
        | ((columns.longitudes[k] == nowhere) & (columns.misread_longitudes[k] == nowhere))
    )
    inside = used & bitmask_x16(k => verdicts.is_inside(landings[k]))
    if inside != 0 {
      var common = u32.max_value()
      for k in 0..width {
        common &= if (rows[k] != no_row) & verdicts.is_inside(landings[k]) {
          landings[k]
        } else {
          u32.max_value()
        }
      }

      first_line = lines_before + 1 + rows[inside.trailing_zeros()]
      tally.add_inside(block.group, Inside { count: inside.count_ones(), common }, first_line)
    }

    var rest = u64(used & (~inside | bitmask_x16(k => misplaced[k] != 0)))
    while rest != 0 {
      k = masks.first_set_bit(rest)
      outcome: Outcome = if (out_of_range >> k) & 1 == 1 {
        :unusual
      } else if (inside >> k) & 1 == 1 {
        :wrong_letter
      } else {
        :outside(block.group, landings[k])
      }

      @outcomes.add(rows[k], outcome)
      rest = masks.clear_first_set_bit(rest)
    }
  }

  @close_blocks()
  @blocks.clear()
  @first_open_block = 0
}

// The start and size of a cell, given those of its row's cells.
inline fn span(starts: [u16], column: Size) -> (Size, Int) {
  (starts[column], Int(starts[column + 1]) - starts[column] - 1)
}

inline fn Tester.digits_in(edit self, text: [u8], cell: (Size, Int)) -> Digits? {
  (start, size) = cell
  if not 0 <= size <= shapes.max_size { return none }

  key = key_of<32>(text[start..start + 32], size)
  at = @shapes.find(shapes.shape_key(key)) else {
    hint.cold_path()
    try @learn_shape(shapes.shape_key(key))
  }

  (try @shapes.entries[at].value).digits(key)
}

inline fn name_key(text: [u8], cell: (Size, Int)) -> NameKey? {
  (start, size) = cell
  if not 0 <= size <= max_name_size { return none }
  key_of<max_name_size>(text[start..start + max_name_size], size)
}

// Counts the rows that are inside their regions, and leaves the rest in `outcomes`. `text` starts
// at the first row, and has a Feed's margin after the last.
pub simd fn Tester.test_rows(
  edit self,
  rows: Grid,
  text: [u8],
  lines_before: Size,
  layout: Layout,
  edit tally: Tally,
  atlas: Atlas,
) {
  simd512.enable()
  @outcomes.reset(rows.row_count)
  if @places.is_full() { @places = Spellings.new() }
  min_cells = 1 + max(
    max(layout.latitude, layout.longitude),
    max(layout.region, max(layout.name else 0, layout.batch else 0)),
  )
  for row in 0..rows.row_count {
    starts = rows.cell_starts[rows.row_starts[row]..Int(rows.row_starts[row + 1]) + 1]
    if min_cells < starts.size <= layout.width + 1
        and @add_record(row, starts, text, lines_before, layout, edit tally, atlas) {
      continue
    }

    hint.cold_path()
    @outcomes.add(row, :unusual)
  }

  @test_blocks(lines_before, edit tally, atlas)
}

// Returns false if the row is unusual.
inline fn Tester.add_record(
  edit self,
  row: Size,
  starts: [u16],
  text: [u8],
  lines_before: Size,
  layout: Layout,
  edit tally: Tally,
  atlas: Atlas,
) -> Bool {
  if layout.batch is some(column) {
    key = name_key(text, span(starts, column)) else return false
    if not key.matches(@batch_key) {
      hint.cold_path()
      @close_blocks()
      (@batch_key, @batch) = (key, none)
    }
  }

  region_key = name_key(text, span(starts, layout.region)) else return false
  place = @places.find(region_key) else {
    hint.cold_path()
    @learn_place(region_key, atlas) else return false
  }

  latitude = @digits_in(text, span(starts, layout.latitude)) else return false
  longitude = @digits_in(text, span(starts, layout.longitude)) else return false
  var lane = @places.entries[place].value.next_lane
  if lane % width == 0 {
    hint.cold_path()
    lane = @open_block(place, lines_before, edit tally, atlas) else return false
  }

  (@latitudes[lane], @longitudes[lane]) = (latitude, longitude)
  @rows[lane] = u16(row)
  @places.entries[place].value.next_lane = lane + 1
  true
}
