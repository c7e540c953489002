// Tests a Grid's ordinary rows, which is where most of a long table's time goes.
//
// Each record is given a lane in a block of others from the same batch and region. Vector code then
// reads a whole block's coordinates and tests them, and only the rows that need more than a count
// are looked at again. Each stage is a short loop of its own, so that the processor can overlap
// many of its passes.
part places, proofs/judging, proofs/blocks

import masks { bitmask_x16 }
import cpu/simd512
import ./batches { Inside }
import ./grid { Grid }
import ./groups { Grouper, Tested }
import ./lanes { Columns, Landings, Lane, nowhere, width }
import ./layouts { Layout }
import ./notation { Axis }
import ./outcomes { Outcome, Outcomes }
import ./queries { Angles }
import ./regions { Atlas }
import ./shapes { Digits, Shapes, digits_of, is_marked, readings_in }
import ./slips { Position }
import ./spellings { Matcher, Spellings, matcher_size }
import ./tallies { Tally }
import ./verdicts { Outside, are_landings, is_inside }

// Blocks are tested once there are this many, while they're still in the fastest cache.
const max_blocks = 32
const lane_count = max_blocks * width
type LaneIndex = u16 where it < lane_count

// A row that has been given a lane. `first_cell` is an index into the Grid's `cell_starts`.
data Record { first_cell: u16 = 0, lane: LaneIndex = 0 }

data Block { place: Size = 0, group: Size = 0 }

// Returns where a cell starts, and its size.
inline fn span(cell_starts: [u16], cell: Size) -> (Size, Int) {
  next = cell_starts[cell + 1]
  (cell_starts[cell], Int(next) - cell_starts[cell] - 1)
}

// The latitudes or the longitudes of the records in all the blocks.
type Column {
  shapes: Shapes = Shapes.new(),
  digits: [Digits; lane_count] = [[0; 16]; lane_count],
  written: [Lane; lane_count] = [0; lane_count],
  misread: [Lane; lane_count] = [0; lane_count],
  wrong_letters: [u16; max_blocks] = [0; max_blocks],  // A bit for each lane.
}

// `starts` is the Grid's `cell_starts`, from this column's first cell on.
simd fn Column.read(
  edit self,
  records: [Record],
  block_count: Size,
  starts: [u16],
  text: [u8],
  other_axis: Axis,
) {
  require block_count <= max_blocks
  proved require every a in records {
    every b in records { a.lane != b.lane or a.first_cell == b.first_cell }
  }

  claim every record in records {
    @digits[record.lane] == digits_of(cell_of(starts, text, record.first_cell))
  }

  claim every lane in 0..block_count * width { @has_read(lane, other_axis) }

  simd512.enable()
  for done, record in records {
    invariant every each in records[..done] {
      @digits[each.lane] == digits_of(cell_of(starts, text, each.first_cell))
    }

    (start, size) = span(starts, record.first_cell)
    @digits[record.lane] = @shapes.digits_at(text, start, size)
  }

  wrong_flag = u32(shapes.flag_for(other_axis))
  for block in 0..block_count {
    invariant every lane in 0..block * width { @has_read(lane, other_axis) }

    digits = @digits[block * width..(block + 1) * width]
    var written = [Lane(0); width], misread = [Lane(0); width], flags = [u32(0); width]
    for k in 0..width {
      invariant every j in 0..k {
        written[j] == readings_in(digits[j]).written
          and misread[j] == readings_in(digits[j]).misread
          and flags[j] == shapes.words_of(digits[j])[3]
      }

      proof unfold readings_in(digits[k])
      words = shapes.words_of(digits[k])
      angles = shapes.readings_of(words)
      (written[k], misread[k], flags[k]) = (angles.written, angles.misread, words[3])
    }

    for k in 0..width { @written[block * width + k] = written[k] }
    for k in 0..width { @misread[block * width + k] = misread[k] }
    @wrong_letters[block] = bitmask_x16(k => flags[k] & wrong_flag != 0)
  }
}

inline fn Column.is_unread(self, lane: LaneIndex) -> Bool {
  (@written[lane] == nowhere) & (@misread[lane] == nowhere)
}

inline fn block_of(column: [Lane; lane_count], block: Size) -> [Lane; width] {
  require block < max_blocks

  var lanes = [Lane(0); width]
  for k in 0..width { lanes[k] = column[block * width + k] }
  lanes
}

const no_row = u16.max_value()

pub type Tester {
  pub readonly outcomes: Outcomes = Outcomes.new(),
  places: Spellings<Place> = Spellings.new(Place {}),
  batch_cell: List<u8> = [],
  batch_matcher: Matcher = spellings.no_matcher,
  batch: Size? = none,  // What `batch_cell` names, once that has been looked up.
  run: Int = 0,         // Goes up whenever the batch changes.
  records: [Record; lane_count] = [Record {}; lane_count],
  record_count: Size where it <= lane_count = 0,
  blocks: [Block; max_blocks] = [Block {}; max_blocks],
  block_count: Size where it <= max_blocks = 0,
  rows: [u16; lane_count] = [no_row; lane_count],
  lanes: ProofOnly<List<LaneIndex>> = proof_only([]),  // The last that each row was given.
  landings: [Landings; lane_count] = [0; lane_count],
  latitudes: Column = Column {},
  longitudes: Column = Column {},
}

// Whether all that it remembers is true, and it holds no records.
pub spec fn Tester.is_ready(self, layout: Layout, groups: Grouper, atlas: Atlas) -> Bool {
  are_places(@places, atlas)
    and @knows_batch(groups)
    and (layout.batch is not none or @batch_cell == [])
    and @has_closed_blocks()
    and every row in @rows { row == no_row }
}

pub fn Tester.new() -> Tester {
  claim every layout: Layout {
    every atlas: Atlas {
      every groups: Grouper { result.is_ready(layout, groups, atlas) }
    }
  }

  Tester {}
}

// Starts a block for a place that has no open one, and returns its first lane.
inline fn Tester.open_block(edit self, at: Size, edit tally: Tally) -> u16 {
  proved require @knows_batch(tally.groups) and @has_open_blocks() and @has_own_lanes()
  proved require at < @places.entries.size and @places.entries[at].next_lane % width == 0
  claim @knows_batch(tally.groups) and tally.extends(old tally) and tally.has_same_rows(old tally)
  claim @has_open_blocks()
    and @is_free(at, result)
    and result == old @block_count * width
    and @block_count == old @block_count + 1
  claim every block in 0..old @block_count { @blocks[block] == (old @blocks)[block] }
  claim keeps_places(@places.entries, old @places.entries)
  claim every atlas: Atlas {
    if are_places(old @places, atlas) { are_places(@places, atlas) }
  }

  if @places.entries[at].run != @run { @join_run(at, edit tally) }
  @blocks[@block_count] = Block { place: at, group: @places.entries[at].group }
  @block_count += 1
  u16((@block_count - 1) * width)
}

inline fn Tester.take_lane(edit self, at: Size, lane: u16, row: Size) {
  proved require @has_open_blocks() and @is_free(at, lane) and row < @lanes.size
  claim @has_open_blocks() and keeps_places(@places.entries, old @places.entries)
  claim every atlas: Atlas {
    if are_places(old @places, atlas) { are_places(@places, atlas) }
  }

  claim every groups: Grouper {
    if (old self).knows_batch(groups) { @knows_batch(groups) }
  }

  // The row goes into this lane, which was free, and the others are left alone.
  claim every each in 0..lane_count {
    @rows[each] == if each == lane { row } else { (old @rows)[each] }
  }

  claim @lanes == (old @lanes).with_item_at(row, lane)

  @places.entries[at].next_lane = lane + 1
  @rows[lane] = u16(row)
  @lanes = proof_only(@lanes.with_item_at(row, LaneIndex(lane)))
}

// Gives lanes to the rows from `first_row` on, until the blocks run out. Returns the next row.
simd fn Tester.assign_lanes(
  edit self,
  rows: Grid,
  first_row: Size,
  text: [u8],
  layout: Layout,
  edit tally: Tally,
  atlas: Atlas,
) -> Size {
  require rows.row_count < no_row, rows.row_count < rows.row_starts.size
  spec input = Input { rows, text, layout, atlas }
  proved require @is_ready(layout, tally.groups, atlas) and first_row <= rows.row_count
  proved require every row: Int { row < first_row or @outcomes.get(row) is none }
  claim first_row <= result <= rows.row_count and (result == rows.row_count or @record_count > 0)
  claim tally.extends(old tally) and tally.has_same_rows(old tally)
  claim are_places(@places, atlas)
    and @knows_batch(tally.groups)
    and (layout.batch is not none or @batch_cell == [])
  claim @has_open_blocks()

  // Each row gets a lane of its own in a block for its own batch and region, or is left as unusual.
  claim @has_own_lanes() and @has_placed(first_row, result)
  claim @has_own_blocks(input, tally.groups) and @has_records(@record_count, input)
  claim every row: Int {
    first_row <= row < result or @outcomes.get(row) == (old @outcomes).get(row)
  }

  claim @record_count > 0 or @block_count == 0

  simd512.enable()
  min_cells = layout.last_column() + 1
  var record_count: Size = 0
  @block_count = 0
  @lanes = proof_only(range_list(0, rows.row_count).map(_ => LaneIndex(0)))
  for row in first_row..rows.row_count {
    invariant tally.extends(old tally) and tally.has_same_rows(old tally)
    invariant are_places(@places, atlas)
      and @knows_batch(tally.groups)
      and (layout.batch is not none or @batch_cell == [])
    invariant @has_open_blocks() and @lanes.size == rows.row_count
    invariant @has_own_lanes() and @has_placed(first_row, row)
    invariant @has_own_blocks(input, tally.groups) and @has_records(record_count, input)
    invariant every other: Int {
      first_row <= other < row or @outcomes.get(other) == (old @outcomes).get(other)
    }

    invariant record_count > 0 or @block_count == 0

    first_cell = Int(rows.row_starts[row])
    is_usual = min_cells <= rows.row_starts[row + 1] - first_cell <= layout.width
    found = if is_usual { @place_of(rows, first_cell, text, layout, atlas) } else { none }
    at = found else {
      @outcomes.add(row, :unusual)
      continue
    }

    var lane = @places.entries[at].next_lane
    if lane % width == 0 {
      if @block_count == max_blocks {
        @record_count = record_count
        return row
      }

      lane = @open_block(at, edit tally)
    }

    @take_lane(at, lane, row)
    @records[record_count] = Record { first_cell: u16(first_cell), lane }
    record_count += 1
  }

  @record_count = record_count
  rows.row_count
}

simd fn Tester.find_landings(edit self, atlas: Atlas) {
  claim every lane in 0..@block_count * width { @has_landings(lane, atlas) }

  simd512.enable()
  for block in 0..@block_count {
    invariant every lane in 0..block * width { @has_landings(lane, atlas) }

    columns = Columns {
      latitudes: block_of(@latitudes.written, block),
      misread_latitudes: block_of(@latitudes.misread, block),
      longitudes: block_of(@longitudes.written, block),
      misread_longitudes: block_of(@longitudes.misread, block),
    }

    region = @places.entries[@blocks[block].place].region
    found = columns.landings(atlas.regions[region].boxes)
    prove every k in 0..width {
      are_landings(found[k], @position_in(block * width + k), atlas.boxes_of(region))
    }

    for k in 0..width { @landings[block * width + k] = found[k] }
  }
}

inline fn Tester.angles_in(self, lane: LaneIndex) -> Angles {
  (first, second) =
    (shapes.notations_of(@latitudes.digits[lane]), shapes.notations_of(@longitudes.digits[lane]))
  Angles {
    values: [
      @latitudes.written[lane],
      @latitudes.misread[lane],
      @longitudes.written[lane],
      @longitudes.misread[lane],
    ],
    notations: [first.0, first.1, second.0, second.1],
  }
}

// Counts a block's records that are inside, and returns their lanes.
inline fn Tester.count_inside(self, block: Size, lines_before: Size, edit tally: Tally) -> u16 {
  require block < max_blocks
  proved require @has_own_lanes()
  claim every k in 0..width { has_bit(result, k) == @holds_inside(block * width + k) }
  claim tally.extends(old tally) and tally.has_same_queries(old tally)
  claim @has_counted(tally, old tally, lines_before, block * width, (block + 1) * width)

  first = block * width
  (rows, landings) = (@rows[first..first + width], @landings[first..first + width])
  inside = bitmask_x16(k => rows[k] != no_row) & bitmask_x16(k => is_inside(landings[k]))
  if inside != 0 {
    group = @blocks[block].group
    first_line = lines_before + 1 + rows[inside.trailing_zeros()]
    spec records = tested_in(rows, landings, inside, group, lines_before, width)
    proof each_lane_is_listed_once(self, block, inside, lines_before, width)
    tally.add_inside(group, Inside.of_lanes(landings, inside), first_line, proof_only(records))
  }

  inside
}

// Adds the outcomes of a block's records, apart from those that only had to be counted.
inline fn Tester.add_outcomes(edit self, block: Size, inside: u16) {
  require block < max_blocks
  proved require @has_own_lanes()
    and every k in 0..width { has_bit(inside, k) == @holds_inside(block * width + k) }
  claim every row: Int {
    @outcomes.get(row)
      == if @lane_of(row) is some(lane)
          and lane / width == block
          and @outcome_in(lane) is some(outcome) {
            outcome
          } else {
            (old @outcomes).get(row)
          }
  }

  first = block * width
  (rows, landings) = (@rows[first..first + width], @landings[first..first + width])
  used = bitmask_x16(k => rows[k] != no_row)
  var rest =
    u64(used & (~inside | @latitudes.wrong_letters[block] | @longitudes.wrong_letters[block]))
  while rest != 0 {
    invariant every k in 0..64 {
      if has_bit(rest, k) {
        k < width and rows[k] != no_row and @outcome_in(first + k) is not none
      }
    }

    invariant every row: Int {
      @outcomes.get(row)
        == if @lane_of(row) is some(lane)
            and lane / width == block
            and not has_bit(rest, lane - first)
            and @outcome_in(lane) is some(outcome) {
              outcome
            } else {
              (old @outcomes).get(row)
            }
    }

    k = masks.first_set_bit(rest)
    lane = LaneIndex(first + k)
    outcome: Outcome = if @latitudes.is_unread(lane) | @longitudes.is_unread(lane) {
      :unusual
    } else if is_inside(landings[k]) {
      :wrong_letter
    } else {
      :outside(@blocks[block].group, landings[k], @angles_in(lane))
    }

    @outcomes.add(rows[k], outcome)
    rest = masks.clear_first_set_bit(rest)
  }
}

// Counts the records that are inside, adds the others' outcomes, and empties the blocks.
simd fn Tester.finish_blocks(edit self, lines_before: Size, edit tally: Tally) {
  proved require @has_open_blocks() and @has_own_lanes()
  claim tally.extends(old tally) and tally.has_same_queries(old tally)
  claim @has_closed_blocks() and every row in @rows { row == no_row }
  claim every atlas: Atlas {
    if are_places(old @places, atlas) { are_places(@places, atlas) }
  }

  claim every groups: Grouper {
    if (old self).knows_batch(groups) { @knows_batch(groups) }
  }

  // Each record is judged by its own verdict.
  claim (old self).has_counted(tally, old tally, lines_before, 0, lane_count)
  claim every row: Int {
    @outcomes.get(row)
      == if (old self).lane_of(row) is some(lane) and (old self).outcome_in(lane) is some(outcome) {
        outcome
      } else {
        (old @outcomes).get(row)
      }
  }

  simd512.enable()
  for block in 0..@block_count {
    invariant (old self).has_counted(tally, old tally, lines_before, 0, block * width)
    invariant every row: Int {
      @outcomes.get(row)
        == if (old self).lane_of(row) is some(lane)
            and lane / width < block
            and (old self).outcome_in(lane) is some(outcome) {
              outcome
            } else {
              (old @outcomes).get(row)
            }
    }

    inside = @count_inside(block, lines_before, edit tally)
    @add_outcomes(block, inside)
  }

  @close_blocks()
  @rows[..@block_count * width].fill(no_row)
}

// Reads and tests the records that have been given lanes.
inline fn Tester.test_lanes(
  edit self,
  rows: Grid,
  text: [u8],
  layout: Layout,
  atlas: Atlas,
  groups: ProofOnly<Grouper>,
) {
  spec input = Input { rows, text, layout, atlas }
  proved require @has_own_lanes()
    and @has_own_blocks(input, groups)
    and @has_records(@record_count, input)
  claim every lane in 0..lane_count { @rows[lane] == no_row or @is_right_in(lane, input, groups) }

  records = @records[..@record_count]
  @latitudes.read(records, @block_count, rows.cell_starts[layout.latitude..], text, :longitude)
  @longitudes.read(records, @block_count, rows.cell_starts[layout.longitude..], text, :latitude)
  proof {
    columns_are_offsets(rows.cell_starts, text, layout.latitude)
    columns_are_offsets(rows.cell_starts, text, layout.longitude)
  }

  @find_landings(atlas)
  prove every lane in 0..lane_count {
    if @rows[lane] != no_row { @is_right_in(lane, input, groups) }
  } by {
    lane_is_right(self, lane, input, groups)
  }
}

// Tests the rows from `first_row` on, until the blocks run out. Returns the next row.
inline fn Tester.test_blocks(
  edit self,
  rows: Grid,
  first_row: Size,
  text: [u8],
  lines_before: Size,
  layout: Layout,
  edit tally: Tally,
  atlas: Atlas,
) -> Size {
  spec input = Input { rows, text, layout, atlas }
  proved require @is_ready(layout, tally.groups, atlas) and first_row <= rows.row_count
  proved require every row: Int { row < first_row or @outcomes.get(row) is none }
  claim @is_ready(layout, tally.groups, atlas)
    and tally.extends(old tally)
    and tally.has_same_queries(old tally)
  claim first_row <= result <= rows.row_count
  claim every row: Int {
    first_row <= row < result or @outcomes.get(row) == (old @outcomes).get(row)
  }

  claim input.has_judged(first_row, result, @outcomes, tally, old tally, lines_before)

  end = @assign_lanes(rows, first_row, text, layout, edit tally, atlas)
  if @record_count == 0 { return end }  // These were all unusual, and may lack the columns.

  @test_lanes(rows, text, layout, atlas, proof_only(tally.groups))
  @finish_blocks(lines_before, edit tally)
  end
}

// Counts the rows that are inside their regions, and leaves the rest in `outcomes`. `text` starts
// at the first row, and has a Feed's margin after the last.
pub fn Tester.test_rows(
  edit self,
  rows: Grid,
  text: [u8],
  lines_before: Size,
  layout: Layout,
  edit tally: Tally,
  atlas: Atlas,
) {
  proved require @is_ready(layout, tally.groups, atlas)
  spec input = Input { rows, text, layout, atlas }
  claim @is_ready(layout, tally.groups, atlas)
    and tally.extends(old tally)
    and tally.has_same_queries(old tally)

  // Each row is either counted once, because it's inside, or else left with the right outcome.
  claim input.has_judged(0, rows.row_count, @outcomes, tally, old tally, lines_before)
  claim every row: Int { 0 <= row < rows.row_count or @outcomes.get(row) is none }

  // A paper's rows are never tested as they're typed.
  claim if layout.form is not :as_typed {
    every row in 0..rows.row_count { @outcomes.get(row) == :unusual }
  }

  @outcomes.reset(rows.row_count)

  // The blocks read cells just as they're typed, and a paper's have to be tidied first.
  if layout.form is not :as_typed {
    for row in 0..rows.row_count { @outcomes.add(row, :unusual) }
    return
  }

  if @places.is_full() { @places = Spellings.new(Place {}) }

  var row: Size = 0
  while row < rows.row_count {
    invariant @is_ready(layout, tally.groups, atlas)
      and tally.extends(old tally)
      and tally.has_same_queries(old tally)
    invariant row <= rows.row_count
      and input.has_judged(0, row, @outcomes, tally, old tally, lines_before)
    invariant every other: Int { 0 <= other < row or @outcomes.get(other) is none }

    row = @test_blocks(rows, row, text, lines_before, layout, edit tally, atlas)
  }
}
