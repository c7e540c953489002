import ./margins { cut_padded }

const layout = Layout { width: 4, name: none, batch: 0, region: 1, latitude: 2, longitude: 3 }

// Returns the number of rows that were counted as inside, and the others' outcomes.
fn test_text(text: Str, boxes: Str) -> (Size, List<(Size, Text)>) {
  atlas = regions.read_atlas("region,south,north,west,east\n{boxes}")
  var rows = Grid.new(), tester = Tester.new(), tally = Tally.new(), left = List<(Size, Text)>()
  padded = cut_padded(edit rows, text)
  expect rows.size() == text.size

  // The second time, the spellings are already known.
  tester.test_rows(rows, padded, 0, layout, edit tally, atlas)
  tester.test_rows(rows, padded, 0, layout, edit tally, atlas)
  var start: Size = 0
  while tester.outcomes.next_row(start) is some(row) {
    outcome: Text = match tester.outcomes.by_row[row] {
      :unusual => "unusual"
      :wrong_letter => "wrong letter"
      :outside(_, landings, _) => "outside, fits {landings & 0xff}"
    }

    left.push((row, outcome))
    start = row + 1
  }

  (tally.into_findings().counts.inside, left)
}

test "ordinary rows are answered by the vector code" {
  long_name = "B".repeat(2 * matcher_size)
  text = """
    Li,A,1.5,3
    Li,A,1°30'N,3°0'0"E
    {long_name},{long_name},-1.5,3
    {long_name},"A",-1.5,3
    Li,A,1E,3
    Li,A,181,3
    Li,A,1.123456789,3
    Li,A,,
    Li,C,1,3
    Li,A,1
    Li,A,1,3,x

    """
  (inside, left) = test_text(text, "A,1,2,3,4\n{long_name},-2,-1,3,4")
  expect inside == 2 * 4
  expect left[..2] == [(3, "outside, fits 4"), (4, "wrong letter")]
  expect left.size == 8 and left[2..].all(outcome => outcome.1 == "unusual")
}

test "no row is lost when there are more regions than blocks, or than can be remembered" {
  set_time_limit(120s)
  count = each(3 * max_blocks, 1100)
  boxes = List.filled_by(count, n => "R{n},{n % 90},{n % 90},0,0\n").join("")
  (inside, left) = test_text(List.filled_by(count, n => ",R{n},{n % 90},0\n").join(""), boxes)
  expect left.all(outcome => outcome.1 == "unusual") and left.size == max(count - 1024, 0)
  expect inside == 2 * (count - left.size)
}

test "once too many regions have been seen, room is made for those that come next" {
  set_time_limit(120s)
  boxes = List.filled_by(1100, n => "R{n},0,1,0,1\n").join("")
  atlas = regions.read_atlas("region,south,north,west,east\n{boxes}")
  var rows = Grid.new(), tester = Tester.new(), tally = Tally.new()
  for (first, count) in [(0, 1024), (1024, 76)] {
    text = List.filled_by(count, n => ",R{first + n},0,0\n").join("")
    padded = cut_padded(edit rows, text)
    tester.test_rows(rows, padded, first, layout, edit tally, atlas)
  }

  expect tally.into_findings().counts.inside == 1100
}
