// What a Tester's fields mean at each stage.
part of blocks

import ../outcomes

spec fn cell_of(starts: [u16], text: [u8], at: Int) -> [u8] {
  opaque

  if not 0 <= at < starts.size - 1 { return [] }
  shapes.cell_at(text, starts[at], starts[at + 1] - starts[at] - 1)
}

spec fn batch_named(cell: [u8]) -> [u8] {
  opaque

  if name_in(cell) is some(name) { name.bytes } else { [] }
}

// Whether each remembered spelling has the region that looking it up again would give.
spec fn are_places(places: Spellings<Place>, atlas: Atlas) -> Bool {
  places.entries.size > 0
    and places.entries[0].name == spellings.no_matcher
    and (every place in places.entries {
      place.name == spellings.no_matcher
        or place.name.is_for(place.name.example(), false)
          and region_named(place.name.example(), atlas) == place.region
    })
    and every spelling, at in places.by_spelling {
      at < places.entries.size
        and (at == 0 or region_named(spelling, atlas) == places.entries[at].region)
    }
}

// Whether what it remembers of the current batch is true.
spec fn Tester.knows_batch(self, groups: Grouper) -> Bool {
  (@batch_matcher == spellings.no_matcher or @batch_matcher.is_for(@batch_cell, false))
    and (if @batch is some(batch) { groups.is_batch(batch, batch_named(@batch_cell)) })
    and @run >= 0
    and every place in @places.entries {
      place.run < @run
        or place.run == @run
          and groups.is_group_for(place.group, batch_named(@batch_cell), place.region)
    }
}

// Whether the lane is in a block of this place's, which is empty from there on.
spec fn Tester.is_free(self, at: Int, lane: u16) -> Bool {
  block = lane / width
  0 <= at < @places.entries.size
    and block < @block_count
    and @blocks[block].place == at
    and @blocks[block].group == @places.entries[at].group
    and @places.entries[at].run == @run
    and every later in lane..(block + 1) * width { @rows[later] == no_row }
}

spec fn Tester.has_open_blocks(self) -> Bool {
  every at, place in @places.entries {
    place.next_lane % width == 0 or @is_free(at, place.next_lane)
  }
}

spec fn Tester.has_closed_blocks(self) -> Bool {
  every place in @places.entries { place.next_lane % width == 0 }
}

// Whether the two have the same regions at the places that `earlier` has.
spec fn keeps_places(places: [Place], earlier: [Place]) -> Bool {
  earlier.size <= places.size
    and every at in 0..earlier.size { places[at].region == earlier[at].region }
}

spec fn Tester.lane_of(self, row: Int) -> Int? {
  if not 0 <= row < @lanes.size or row == no_row { return none }
  if @rows[@lanes[row]] == row { @lanes[row] } else { none }
}

// Whether no row has two lanes, and those in use are in the blocks.
spec fn Tester.has_own_lanes(self) -> Bool {
  every lane in 0..lane_count {
    @rows[lane] == no_row or lane < @block_count * width and @lane_of(@rows[lane]) == lane
  }
}

// Whether each row from `first` to `end` has either a lane or the outcome `:unusual`, and no other
// row has a lane.
spec fn Tester.has_placed(self, first: Int, end: Int) -> Bool {
  (every lane in 0..lane_count { @rows[lane] == no_row or first <= @rows[lane] < end })
    and every row in first..end {
      if @lane_of(row) is none {
        @outcomes.get(row) == :unusual
      } else {
        @outcomes.get(row) is none
      }
    }
}

// Whether each lane's block is for its row's own batch and region.
spec fn Tester.has_own_blocks(self, input: Input, groups: Grouper) -> Bool {
  (every block in 0..@block_count { @blocks[block].place < @places.entries.size })
    and every lane in 0..lane_count {
      row = @rows[lane]
      Block { place, group } = @blocks[lane / width]
      row == no_row
        or place < @places.entries.size
          and input.is_usual(row)
          and input.region(row) == @places.entries[place].region
          and groups.is_group_for(group, input.batch(row), @places.entries[place].region)
    }
}

// Whether the records are those of the lanes in use, each with its own row's cells.
spec fn Tester.has_records(self, count: Int, input: Input) -> Bool {
  0 <= count <= lane_count
    and (every at in 0..count {
      @rows[@records[at].lane] != no_row
        and @records[at].first_cell == input.first_cell(@rows[@records[at].lane])
    })
    and every lane in 0..lane_count {
      @rows[lane] == no_row or any at in 0..count { @records[at].lane == lane }
    }
}

// Whether a lane has the readings of its own digits.
spec fn Column.has_read(self, lane: Int, other_axis: Axis) -> Bool {
  0 <= lane < lane_count
    and @written[lane] == readings_in(@digits[lane]).written
    and @misread[lane] == readings_in(@digits[lane]).misread
    and has_bit(@wrong_letters[lane / width], lane % width) == is_marked(@digits[lane], other_axis)
}

spec fn Tester.position_in(self, lane: Int) -> Position {
  require 0 <= lane < lane_count

  lanes.position_of(
    @latitudes.written[lane],
    @latitudes.misread[lane],
    @longitudes.written[lane],
    @longitudes.misread[lane],
  )
}

// Whether a lane has the plain version's verdict, for the region of its block.
spec fn Tester.has_landings(self, lane: Int, atlas: Atlas) -> Bool {
  if not 0 <= lane < lane_count { return false }
  place = @blocks[lane / width].place
  place < @places.entries.size
    and are_landings(
      @landings[lane],
      @position_in(lane),
      atlas.boxes_of(@places.entries[place].region),
    )
}

spec fn Tester.holds_inside(self, lane: Int) -> Bool {
  0 <= lane < lane_count and @rows[lane] != no_row and is_inside(@landings[lane])
}

// What's left to do for the record in a lane.
spec fn Tester.outcome_in(self, lane: Int) -> Outcome? {
  if not 0 <= lane < lane_count { return none }
  (block, k) = (lane / width, lane % width)
  has_wrong_letter =
    has_bit(@latitudes.wrong_letters[block], k) or has_bit(@longitudes.wrong_letters[block], k)
  if is_inside(@landings[lane]) and not has_wrong_letter { return none }
  if @latitudes.is_unread(LaneIndex(lane)) or @longitudes.is_unread(LaneIndex(lane)) {
    return :unusual
  }

  if is_inside(@landings[lane]) { return :wrong_letter }
  :outside(@blocks[block].group, @landings[lane], @angles_in(LaneIndex(lane)))
}

// Whether the record is that of a lane, and is inside.
spec fn Tester.is_in_lane(self, record: Tested, lines_before: Size) -> Bool {
  lane = @lane_of(record.line - lines_before - 1) else return false
  is_inside(record.landings)
    and record.landings == @landings[lane]
    and record.group == @blocks[lane / width].group
}

spec fn Tester.is_inside_between(self, row: Int, first: Int, end: Int) -> Bool {
  @lane_of(row) is some(lane) and first <= lane < end and is_inside(@landings[lane])
}

// Whether the tally has gained the records in these lanes that are inside, once each, and no
// others.
spec fn Tester.has_counted(
  self,
  tally: Tally,
  earlier: Tally,
  lines_before: Size,
  first: Int,
  end: Int,
) -> Bool {
  (every line: Int {
    tally.times_counted(line)
      == earlier.times_counted(line) + Int(@is_inside_between(line - lines_before - 1, first, end))
  })
    and earlier.groups.records.is_prefix_of(tally.groups.records)
    and every at in earlier.groups.records.size..tally.groups.records.size {
      @is_in_lane(tally.groups.records[at], lines_before)
    }
}

// The records in a block's first `end` lanes, for those that the mask has.
spec fn tested_in(
  rows: [u16],
  landings: [Landings],
  mask: u16,
  group: Size,
  lines_before: Size,
  end: Int,
) -> [Tested] {
  claim groups.are_all_in(result, group)
  claim if rows.size == landings.size {
    result.map(each => each.landings) == batches.selected(landings, mask, end)
  }

  if not 0 < end <= min(rows.size, landings.size) { return [] }
  earlier = tested_in(rows, landings, mask, group, lines_before, end - 1)
  if not has_bit(mask, end - 1) { return earlier }
  earlier + [Tested { line: lines_before + 1 + rows[end - 1], group, landings: landings[end - 1] }]
}

proof fn each_lane_is_listed_once(
  tester: Tester,
  block: Size,
  mask: u16,
  lines_before: Size,
  end: Int,
) {
  require block < max_blocks, 0 <= end <= width, tester.has_own_lanes()
  require every k in 0..width { has_bit(mask, k) == tester.holds_inside(block * width + k) }

  first = block * width
  records = tested_in(
    tester.rows[first..first + width],
    tester.landings[first..first + width],
    mask,
    tester.blocks[block].group,
    lines_before,
    end,
  )
  claim every record in records { tester.is_in_lane(record, lines_before) }
  claim every line: Int {
    records.count(each => each.line == line)
      == Int(tester.is_inside_between(line - lines_before - 1, first, first + end))
  }

  if end > 0 {
    each_lane_is_listed_once(tester, block, mask, lines_before, end - 1)
  }
}

proof fn columns_are_offsets(starts: [u16], text: [u8], column: Size) {
  require column <= starts.size
  claim every at: u16 {
    cell_of(starts[column..], text, at) == cell_of(starts, text, at + column)
  }
}

// Whether a lane's outcome is right for its row, and so is counting it if it's inside.
spec fn Tester.is_right_in(self, lane: Int, input: Input, groups: Grouper) -> Bool {
  if not 0 <= lane < lane_count { return false }
  (row, landings) = (@rows[lane], @landings[lane])
  input.allows(row, @outcome_in(lane), groups)
    and is_counted(@outcome_in(lane)) == is_inside(landings)
    and (not is_inside(landings)
      or input.is_right(row, @blocks[lane / width].group, landings, groups))
}

proof fn lane_is_right(tester: Tester, lane: Int, input: Input, groups: Grouper) {
  require 0 <= lane < lane_count, tester.rows[lane] != no_row, tester.has_own_blocks(input, groups)
  require tester.latitudes.has_read(lane, :longitude), tester.longitudes.has_read(lane, :latitude)
  require tester.latitudes.digits[lane] == input.digits(tester.rows[lane], :latitude)
  require tester.longitudes.digits[lane] == input.digits(tester.rows[lane], :longitude)
  require tester.has_landings(lane, input.atlas)
  claim tester.is_right_in(lane, input, groups)

  boxes = input.atlas.boxes_of(tester.places.entries[tester.blocks[lane / width].place].region)
  prove is_inside(tester.landings[lane]) == tester.position_in(lane).lands(slips.as_written, boxes)
}
