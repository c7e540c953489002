// Keeps the rows that need a query until the report is written. The summary comes before them, so
// none can be written until the whole table has been read, and they're most of the program's
// memory.

import ./lanes { Lane, to_lane }
import ./notation { Coordinate, Notation }
import ./slips { Position, Slips, has }

// A record's latitude as written and as misread, and then its longitude. They're kept since reading
// the cells again would take a third of the time of wording a query.
pub data Angles { values: [Lane; 4], notations: [Notation; 4] }

pub fn angles_of(latitude: Coordinate, longitude: Coordinate) -> Angles {
  (first, second) = (latitude.readings, longitude.readings)
  Angles {
    values: [
      to_lane(first.written),
      to_lane(first.misread),
      to_lane(second.written),
      to_lane(second.misread),
    ],
    notations: [
      latitude.written_in,
      latitude.misread_in,
      longitude.written_in,
      longitude.misread_in,
    ],
  }
}

pub inline fn Angles.position(self) -> Position {
  lanes.position_of(@values[0], @values[1], @values[2], @values[3])
}

// Which of the Angles gives one coordinate of a suggested point, and the sign that it then has.
pub data Choice { at: Size where it < 4, is_negative: Bool }

spec fn Angles.chosen(self, choice: Choice) -> Int {
  size = Int(@values[choice.at]).abs()
  if choice.is_negative { -size } else { size }
}

// Returns the latitude and longitude of `Position.corrected`, with no branch on each slip.
pub inline fn Angles.choose(self, combination: Slips) -> (Choice, Choice) {
  claim if @position().corrected(combination) is some(point) {
    point.latitude == @chosen(result.0) and point.longitude == @chosen(result.1)
  }

  swap = Int(has(combination, :swapped))
  y = 2 * swap + Int(has(combination, :latitude_minutes))
  x = 2 * (1 - swap) + Int(has(combination, :longitude_minutes))
  (
    Choice { at: y, is_negative: (@values[y] < 0) != has(combination, :latitude_sign) },
    Choice { at: x, is_negative: (@values[x] < 0) != has(combination, :longitude_sign) },
  )
}

pub type Reason =
  | extra_cells
  | too_few_cells
  | bad_cells
  | no_region
  | wrong_letter  // The numbers are inside the region, so nothing is suggested.
  | outside(region: Size, angles: Angles)

// A record's cells, as the author typed them, in UTF-8.
pub data Cells { name: [u8], latitude: [u8], longitude: [u8] }

const plain_reasons: [Reason; 5] = [
  :extra_cells,
  :too_few_cells,
  :bad_cells,
  :no_region,
  :wrong_letter,
]

// Adds seven bits in each byte, low bits first, and marks each byte but the last.
inline fn put_number(edit bytes: List<u8>, number: Int) {
  var rest = number
  while rest >= 128 {
    bytes.push(u8(128 + rest % 128))
    rest /= 128
  }

  bytes.push(u8(rest))
}

inline fn put_reason(edit bytes: List<u8>, reason: Reason) {
  :outside(region, angles) = reason else return put_number(
    edit bytes,
    plain_reasons.find(reason) else panic("the others are listed"),
  )

  put_number(edit bytes, plain_reasons.size + region)
  var notations = 0
  for k in 0..4 {
    bytes.put_le32(u32.wrap(angles.values[k]))
    notations += Int(angles.notations[k]) << (2 * k)
  }

  bytes.push(u8(notations))
}

type Cursor { bytes: [u8], at: Size = 0 }

inline fn Cursor.number(edit self) -> Int {
  var number = Int(@bytes[@at]), shift = 0
  while @bytes[@at] >= 128 {
    (@at, shift) = (@at + 1, shift + 7)
    number += (Int(@bytes[@at]) - 1) << shift  // This also takes off the mark of the byte before.
  }

  @at += 1
  number
}

inline fn Cursor.reason(edit self) -> Reason {
  code = @number()
  if code < plain_reasons.size { return plain_reasons[code] }

  packed = @bytes[@at..@at + 17]
  @at += 17
  var angles = Angles { values: [0; 4], notations: [:degrees; 4] }
  for k in 0..4 {
    angles.values[k] = i32.wrap(packed.load_le32(4 * k))
    angles.notations[k] = Notation.all[(packed[16] >> (2 * k)) & 3]
  }

  :outside(code - plain_reasons.size, angles)
}

// So that a short cell can be tested and copied as one vector, there are at least this many bytes
// from the start of any cell to the end of its page.
pub const padding = 32

// The cell is `padded[..size]`.
pub data PaddedCell { padded: [u8], size: Size }

pub fn PaddedCell.text(self) -> [u8] { @padded[..@size] }

inline fn Cursor.cell(edit self) -> PaddedCell {
  size = @number()
  @at += size
  PaddedCell { padded: @bytes[@at - size..], size }
}

pub data Query {
  line: Size,
  reason: Reason,
  name: PaddedCell,
  latitude: PaddedCell,
  longitude: PaddedCell,
}

// A page's queries are written out together, as about seven times this many bytes.
const page_size = 16 * 1024

// Some hundreds of queries, end to end in `bytes[..size]`. Each gives its line as a step from the
// one before.
pub type Page { bytes: List<u8> = [], pub readonly size: Size = 0, last_line: Size = 0 }

pub inline fn Page.each_query(self, lines_before: Size, visit: fn(Query)) {
  var cursor = Cursor { bytes: @bytes }, line = lines_before
  while cursor.at < @size {
    line += cursor.number()
    reason = cursor.reason()
    (name, latitude, longitude) = (cursor.cell(), cursor.cell(), cursor.cell())
    visit(Query { line, reason, name, latitude, longitude })
  }
}

pub type Queries { pub readonly pages: List<Page> = [] }

pub fn Queries.new() -> Queries { Queries {} }

pub fn Queries.into_pages(take self) -> List<Page> { take @pages }

// What a query takes at most, apart from its cells: five numbers, its Angles and the padding.
const max_overhead = 5 * 9 + 17 + padding

inline fn put_cell(edit bytes: List<u8>, cell: [u8]) {
  put_number(edit bytes, cell.size)
  bytes.extend(cell)
}

// Queries have to be added in the order of their lines.
pub fn Queries.add(edit self, line: Size, reason: Reason, cells: Cells) {
  size = max_overhead + cells.name.size + cells.latitude.size + cells.longitude.size
  if @pages.is_empty() or @pages[@pages.size - 1].size + size > page_size {
    var page = Page {}
    page.bytes.reserve_exact(page_size)
    @pages.push(page)
  }

  edit page = @pages[@pages.size - 1]
  page.bytes.truncate(page.size)
  put_number(edit page.bytes, line - page.last_line)
  put_reason(edit page.bytes, reason)
  put_cell(edit page.bytes, cells.name)
  put_cell(edit page.bytes, cells.latitude)
  put_cell(edit page.bytes, cells.longitude)
  (page.size, page.last_line) = (page.bytes.size, line)
  page.bytes.extend([u8(0); padding])
}
