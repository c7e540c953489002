import ./crowds { Small, SmallBox, SmallCells, position_of, region_of }

fn judge_cells(cells: SmallCells, boxes: [SmallBox]) -> Verdict {
  judge(position_of(cells), region_of(boxes))
}

fn Verdict.listed(self) -> List<Slips> {
  List.filled_by(slips.combinations, n => Slips(n)).filter(n => includes(@suggested, n))
}

// The model shares nothing with the code. It lists every point inside the region that the cells
// could stand for, with the number of its combination of slips.
fn model_fits(cells: SmallCells, boxes: [SmallBox]) -> List<(Int, Int, Int)> {
  var fits = List<(Int, Int, Int)>()
  for n in 0..32 {
    (swap, flip_y, flip_x, minutes_y, minutes_x) = (n % 2, n / 2 % 2, n / 4 % 2, n / 8 % 2, n / 16)
    y = Int(cells[2 * swap + minutes_y] else continue) * (1 - 2 * flip_y)
    x = Int(cells[2 * (1 - swap) + minutes_x] else continue) * (1 - 2 * flip_x)
    if boxes.any(b => b.south <= y <= b.north and b.west <= x <= b.east) { fits.push((n, y, x)) }
  }

  fits
}

test "verdicts match a plain model" (records: List<SmallCells>, boxes: List<SmallBox>) {
  for cells in records {
    verdict = judge_cells(cells, boxes)
    fits = model_fits(cells, boxes)
    fits_as_written = fits.any(fit => fit.0 == 0)
    needed = fits.filter(
      ((n, y, x)) => [1, 2, 4, 8, 16].all(bit => n / bit % 2 == 0 or not fits.has((n - bit, y, x)))
    )
    listed = verdict.listed().map(n => {
      point = position_of(cells).corrected(n) else panic("a suggestion has a point")
      (Int(n), Int(point.latitude), Int(point.longitude))
    })

    expect is_inside(verdict.landings) == fits_as_written
    expect listed == if fits_as_written { [] } else { needed }
  }
}

fn suggested(latitude: Small, longitude: Small, box: SmallBox) -> List<Slips> {
  judge_cells([latitude, none, longitude, none], [box]).listed()
}

test "a record that's inside gets nothing, even if every slip would fit" {
  expect suggested(1, 2, SmallBox { south: -3, north: 3, west: -3, east: 3 }) == []
}

test "a swap and a pair of wrong signs are both listed, though they give one point" {
  expect suggested(2, -2, SmallBox { south: -3, north: -1, west: 1, east: 3 }) == [1, 6]
}

test "the sign of zero isn't listed as a slip" {
  expect suggested(0, 2, SmallBox { south: -1, north: 1, west: -3, east: -2 }) == [4]
}
