// What a Tester's fields mean at each stage.
part of blocks

spec fn cell_of(starts: [u16], text: [u8], at: Int) -> [u8] {
  opaque

  if not 0 <= at < starts.size - 1 { return [] }
  shapes.cell_at(text, starts[at], starts[at + 1] - starts[at] - 1)
}

spec fn batch_named(cell: [u8]) -> [u8] {
  opaque

  if name_in(cell) is some(name) { name.bytes } else { [] }
}

// Whether each remembered spelling has the region that looking it up again would give.
spec fn are_places(places: Spellings<Place>, atlas: Atlas) -> Bool {
  places.entries.size > 0
    and places.entries[0].name == spellings.no_pattern
    and (every place in places.entries {
      place.name == spellings.no_pattern
        or place.name.is_for(place.name.example(), false)
          and region_named(place.name.example(), atlas) == place.region
    })
    and every spelling, at in places.by_spelling {
      at < places.entries.size
        and (at == 0 or region_named(spelling, atlas) == places.entries[at].region)
    }
}

// Whether what it remembers of the current batch is true.
spec fn Tester.knows_batch(self, groups: Grouper) -> Bool {
  (@batch_pattern == spellings.no_pattern or @batch_pattern.is_for(@batch_cell, false))
    and (if @batch is some(batch) { groups.is_batch(batch, batch_named(@batch_cell)) })
    and @run >= 0
    and every place in @places.entries {
      place.run < @run
        or place.run == @run
          and groups.is_group_for(place.group, batch_named(@batch_cell), place.region)
    }
}

// Whether the lane is in a block of this place's, which is empty from there on.
spec fn Tester.is_free(self, at: Int, lane: u16) -> Bool {
  block = lane / width
  0 <= at < @places.entries.size
    and block < @block_count
    and @blocks[block].place == at
    and @blocks[block].group == @places.entries[at].group
    and @places.entries[at].run == @run
    and every later in lane..(block + 1) * width { @rows[later] == no_row }
}

spec fn Tester.has_open_blocks(self) -> Bool {
  every at, place in @places.entries {
    place.next_lane % width == 0 or @is_free(at, place.next_lane)
  }
}

spec fn Tester.has_closed_blocks(self) -> Bool {
  every place in @places.entries { place.next_lane % width == 0 }
}

// Whether the two have the same regions at the places that `earlier` has.
spec fn keeps_places(places: [Place], earlier: [Place]) -> Bool {
  earlier.size <= places.size
    and every at in 0..earlier.size { places[at].region == earlier[at].region }
}

spec fn Tester.lane_of(self, row: Int) -> Int? {
  if not 0 <= row < @lanes.size or row == no_row { return none }
  if @rows[@lanes[row]] == row { @lanes[row] } else { none }
}

// Whether no row has two lanes, and those in use are in the blocks.
spec fn Tester.has_own_lanes(self) -> Bool {
  every lane in 0..lane_count {
    @rows[lane] == no_row or lane < @block_count * width and @lane_of(@rows[lane]) == lane
  }
}

// Whether each row from `first` to `end` has either a lane or the outcome `:unusual`, and no other
// row has a lane.
spec fn Tester.has_sorted(self, first: Int, end: Int) -> Bool {
  (every lane in 0..lane_count { @rows[lane] == no_row or first <= @rows[lane] < end })
    and every row in first..end {
      if @lane_of(row) is none {
        @outcomes.get(row) == :unusual
      } else {
        @outcomes.get(row) is none
      }
    }
}

// Whether each lane's block is for its row's own batch and region.
spec fn Tester.has_own_blocks(self, input: Input, groups: Grouper) -> Bool {
  (every block in 0..@block_count { @blocks[block].place < @places.entries.size })
    and every lane in 0..lane_count {
      row = @rows[lane]
      Block { place, group } = @blocks[lane / width]
      row == no_row
        or place < @places.entries.size
          and input.is_usual(row)
          and input.region(row) == @places.entries[place].region
          and groups.is_group_for(group, input.batch(row), @places.entries[place].region)
    }
}

// Whether the records are those of the lanes in use, each with its own row's cells.
spec fn Tester.has_records(self, count: Int, input: Input) -> Bool {
  0 <= count <= lane_count
    and (every at in 0..count {
      @rows[@records[at].lane] != no_row
        and @records[at].first_cell == input.first_cell(@rows[@records[at].lane])
    })
    and every lane in 0..lane_count {
      @rows[lane] == no_row or any at in 0..count { @records[at].lane == lane }
    }
}
