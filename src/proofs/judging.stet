// What it means for a Tester to have judged a Grid's rows: each is counted as inside, or is left
// with the right outcome. Only claims use this.
part of blocks

import ../outcomes

// What `test_rows` is given, for claims.
pub spec data Input { rows: Grid, text: List<u8>, layout: Layout, atlas: Atlas }

pub spec fn Input.first_cell(self, row: Int) -> Int {
  if 0 <= row < @rows.row_starts.size { @rows.row_starts[row] } else { 0 }
}

// Whether the row has each column that's needed, and no more cells than there are headings.
pub spec fn Input.is_usual(self, row: Int) -> Bool {
  @layout.last_column() < @first_cell(row + 1) - @first_cell(row) <= @layout.width
}

pub spec fn Input.cell(self, row: Int, column: Size?) -> [u8] {
  if column is some(at) { cell_of(@rows.cell_starts, @text, @first_cell(row) + at) } else { [] }
}

pub spec fn Input.region(self, row: Int) -> Size? {
  region_named(@cell(row, @layout.region), @atlas)
}

pub spec fn Input.batch(self, row: Int) -> [u8] { batch_named(@cell(row, @layout.batch)) }

pub spec fn Input.digits(self, row: Int, axis: Axis) -> Digits {
  digits_of(@cell(row, if axis is :latitude { @layout.latitude } else { @layout.longitude }))
}

pub spec fn Input.angles(self, row: Int) -> Angles {
  angles_from(@digits(row, :latitude), @digits(row, :longitude))
}

spec fn angles_from(latitude: Digits, longitude: Digits) -> Angles {
  (first, second) = (readings_in(latitude), readings_in(longitude))
  (first_in, second_in) = (shapes.notations_of(latitude), shapes.notations_of(longitude))
  Angles {
    values: [first.written, first.misread, second.written, second.misread],
    notations: [first_in.0, first_in.1, second_in.0, second_in.1],
  }
}

// Whether these are the row's own group, and the plain version's verdict on its own coordinates
// and its own region's boxes.
pub spec fn Input.is_right(
  self,
  row: Int,
  group: Size,
  landings: Landings,
  groups: Grouper,
) -> Bool {
  region = @region(row) else return false
  @is_usual(row)
    and not shapes.are_unread(@digits(row, :latitude))
    and not shapes.are_unread(@digits(row, :longitude))
    and groups.is_group_for(group, @batch(row), region)
    and are_landings(landings, @angles(row).position(), @atlas.boxes_of(region))
}

pub spec fn Input.has_wrong_letter(self, row: Int) -> Bool {
  is_marked(@digits(row, :latitude), :longitude) or is_marked(@digits(row, :longitude), :latitude)
}

// Whether a row with this outcome has been counted as inside.
pub spec fn is_counted(outcome: Outcome?) -> Bool { outcome is none or outcome == :wrong_letter }

pub spec fn Input.allows(self, row: Int, outcome: Outcome?, groups: Grouper) -> Bool {
  match outcome {
    some(:unusual) => true
    some(:outside(group, landings, angles)) =>
      angles == @angles(row) and @is_right(row, group, landings, groups)
    some(:wrong_letter) => @has_wrong_letter(row)
    none => not @has_wrong_letter(row)
  }
}

// Whether the rows from `first` to `end` have their outcomes, and those without one, or with just a
// wrong letter, are what the tally has gained since `earlier`.
pub spec fn Input.has_judged(
  self,
  first: Int,
  end: Int,
  outcomes: Outcomes,
  tally: Tally,
  earlier: Tally,
  lines_before: Size,
) -> Bool {
  records = tally.groups.records
  (every row in first..end { @allows(row, outcomes.get(row), tally.groups) })
    and (every line: Int {
      row = line - lines_before - 1
      tally.times_counted(line)
        == earlier.times_counted(line) + Int(first <= row < end and is_counted(outcomes.get(row)))
    })
    and earlier.groups.records.is_prefix_of(records)
    and every at in earlier.groups.records.size..records.size {
      is_inside(records[at].landings)
        and @is_right(
          records[at].line - lines_before - 1,
          records[at].group,
          records[at].landings,
          tally.groups,
        )
    }
}
