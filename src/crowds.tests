// Positions and boxes for generated tests. With so few values, records often sit on an edge, on
// zero or on each other.
import ./globe { Bounds }
import ./slips { Position, Readings }

pub type Small = i32 where -3 <= it <= 3
pub data SmallBox { south: Small, north: Small, west: Small, east: Small }
pub type SmallCells = [Small?; 4]  // The latitude as written and misread, and then the longitude.

pub fn position_of(cells: SmallCells) -> Position {
  Position {
    latitude: Readings { written: cells[0], misread: cells[1] },
    longitude: Readings { written: cells[2], misread: cells[3] },
  }
}

pub fn region_of(boxes: [SmallBox]) -> List<Bounds> {
  boxes.map(box => Bounds { south: box.south, north: box.north, west: box.west, east: box.east })
}
