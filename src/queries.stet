// Keeps the rows that need a query until the report is written. The summary comes before them, so
// none can be written until the whole table has been read, and they're most of the program's
// memory.

import ./lanes { Lane, to_lane }
import ./notation { Coordinate, Notation }
import ./slips { Position, Slips, has }

// A record's latitude as written and as misread, and then its longitude. They're kept since reading
// the cells again would take a third of the time of wording a query.
pub data Angles { values: [Lane; 4], notations: [Notation; 4] }

pub fn angles_of(latitude: Coordinate, longitude: Coordinate) -> Angles {
  (first, second) = (latitude.readings, longitude.readings)
  Angles {
    values: [
      to_lane(first.written),
      to_lane(first.misread),
      to_lane(second.written),
      to_lane(second.misread),
    ],
    notations: [
      latitude.written_in,
      latitude.misread_in,
      longitude.written_in,
      longitude.misread_in,
    ],
  }
}

pub inline fn Angles.position(self) -> Position {
  lanes.position_of(@values[0], @values[1], @values[2], @values[3])
}

// Which of the Angles gives one coordinate of a suggested point, and the sign that it then has.
pub data Choice { at: Size where it < 4, is_negative: Bool }

spec fn Angles.chosen(self, choice: Choice) -> Int {
  size = Int(@values[choice.at]).abs()
  if choice.is_negative { -size } else { size }
}

// Returns the latitude and longitude of `Position.corrected`, with no branch on each slip.
pub inline fn Angles.choose(self, combination: Slips) -> (Choice, Choice) {
  claim if @position().corrected(combination) is some(point) {
    point.latitude == @chosen(result.0) and point.longitude == @chosen(result.1)
  }

  swap = Int(has(combination, :swapped))
  y = 2 * swap + Int(has(combination, :latitude_minutes))
  x = 2 * (1 - swap) + Int(has(combination, :longitude_minutes))
  (
    Choice { at: y, is_negative: (@values[y] < 0) != has(combination, :latitude_sign) },
    Choice { at: x, is_negative: (@values[x] < 0) != has(combination, :longitude_sign) },
  )
}

pub type Reason =
  | extra_cells
  | too_few_cells
  | bad_cells
  | bad_pair  // Both coordinates share a cell, which is kept as the latitude.
  | no_region
  | wrong_letter  // The numbers are inside the region, so nothing is suggested.
  | outside(region: Size, angles: Angles)

// A record's cells, as the author typed them, in UTF-8.
pub data Cells { name: [u8], latitude: [u8], longitude: [u8] }

const plain_reasons: [Reason; 6] = [
  :extra_cells,
  :too_few_cells,
  :bad_cells,
  :bad_pair,
  :no_region,
  :wrong_letter,
]

// A number takes seven bits in each byte, low bits first, and each byte but the last is marked.
spec fn number_bytes(number: Int) -> [u8] {
  claim result.size >= 1

  if number < 128 {
    [u8.wrap(number)]
  } else {
    [u8.wrap(128 + number % 128)] + number_bytes(number / 128)
  }
}

inline fn put_number(edit bytes: List<u8>, number: Int) {
  claim number >= 0 and bytes == old bytes + number_bytes(number)

  var rest = number
  while rest >= 128 {
    // What's been added, and what's left to add, make the whole number.
    invariant bytes + number_bytes(rest) == old bytes + number_bytes(number)

    bytes.push(u8(128 + rest % 128))
    rest /= 128
  }

  bytes.push(u8(rest))
}

// Each value takes four bytes, and then the notations share one.
const packed_size = 17

inline fn pack(angles: Angles) -> [u8; packed_size] {
  var packed = [u8(0); packed_size], notations = 0
  for k in 0..4 {
    packed.store_le32(4 * k, u32.wrap(angles.values[k]))
    notations += Int(angles.notations[k]) << (2 * k)
  }

  packed[16] = u8(notations)
  packed
}

inline fn unpack(packed: [u8]) -> Angles {
  require packed.size == packed_size
  claim every angles: Angles {
    if packed == pack(angles) { result == angles }
  }

  var angles = Angles { values: [0; 4], notations: [:degrees; 4] }
  for k in 0..4 {
    angles.values[k] = i32.wrap(packed.load_le32(4 * k))
    angles.notations[k] = Notation.all[(packed[16] >> (2 * k)) & 3]
  }

  angles
}

spec fn reason_bytes(reason: Reason) -> [u8] {
  :outside(region, angles) = reason else return number_bytes(plain_reasons.find(reason) else 0)
  number_bytes(plain_reasons.size + region) + pack(angles)
}

inline fn put_reason(edit bytes: List<u8>, reason: Reason) {
  claim bytes == old bytes + reason_bytes(reason)

  :outside(region, angles) = reason else return put_number(
    edit bytes,
    plain_reasons.find(reason) else panic("the others are listed"),
  )

  put_number(edit bytes, plain_reasons.size + region)
  bytes.extend(pack(angles))
}

type Cursor { bytes: [u8], at: Size = 0 }

// Each reader is told what was written where it's about to read, and claims to return that.
inline fn Cursor.number(edit self, written: ProofOnly<Int>) -> Int {
  proved require written >= 0 and appears_at(@bytes, number_bytes(written), @at)
  claim result == written and @at == old @at + number_bytes(written).size and @bytes == old @bytes

  var number = Int(@bytes[@at]), shift = 0
  spec var rest = written
  while @bytes[@at] >= 128 {
    invariant rest >= 0 and shift >= 0 and appears_at(@bytes, number_bytes(rest), @at)
    invariant @at + number_bytes(rest).size == old @at + number_bytes(written).size
    invariant written == number + ((rest - @bytes[@at]) << shift)

    (@at, shift) = (@at + 1, shift + 7)
    spec rest /= 128
    number += (Int(@bytes[@at]) - 1) << shift  // This also takes off the mark of the byte before.
  }

  @at += 1
  number
}

spec fn code_of(reason: Reason) -> Int {
  if reason is :outside(region, _) {
    plain_reasons.size + region
  } else {
    plain_reasons.find(reason) else 0
  }
}

inline fn Cursor.reason(edit self, written: ProofOnly<Reason>) -> Reason {
  proved require appears_at(@bytes, reason_bytes(written), @at)
  claim result == written and @at == old @at + reason_bytes(written).size and @bytes == old @bytes

  code = @number(proof_only(code_of(written)))
  if code < plain_reasons.size { return plain_reasons[code] }

  packed = @bytes[@at..@at + packed_size]
  @at += packed_size
  :outside(code - plain_reasons.size, unpack(packed))
}

// So that a short cell can be tested and copied as one vector, there are at least this many bytes
// from the start of any cell to the end of its page.
pub const padding = 32

// The cell is `padded[..size]`.
pub data PaddedCell { padded: [u8], size: Size }

spec fn PaddedCell.spells(self, cell: [u8]) -> Bool {
  @size == cell.size and appears_at(@padded, cell, 0)
}

pub fn PaddedCell.text(self) -> [u8] { @padded[..@size] }

spec fn cell_bytes(cell: [u8]) -> [u8] { number_bytes(cell.size) + cell }

inline fn Cursor.cell(edit self, written: ProofOnly<List<u8>>) -> PaddedCell {
  proved require appears_at(@bytes, cell_bytes(written), @at)
  claim result.spells(written)
    and @at == old @at + cell_bytes(written).size
    and @bytes == old @bytes

  size = @number(proof_only(written.size))
  @at += size
  PaddedCell { padded: @bytes[@at - size..], size }
}

pub data Query {
  line: Size,
  reason: Reason,
  name: PaddedCell,
  latitude: PaddedCell,
  longitude: PaddedCell,
}

// A query as it was added.
pub spec data Added {
  line: Size,
  reason: Reason,
  name: List<u8>,
  latitude: List<u8>,
  longitude: List<u8>,
}

pub spec fn added(line: Size, reason: Reason, cells: Cells) -> Added {
  Added { line, reason, name: cells.name, latitude: cells.latitude, longitude: cells.longitude }
}

pub spec fn Query.equals_added(self, query: Added, lines_before: Int) -> Bool {
  @line == lines_before + query.line
    and @reason == query.reason
    and @name.spells(query.name)
    and @latitude.spells(query.latitude)
    and @longitude.spells(query.longitude)
}

spec fn query_bytes(query: Added, last_line: Int) -> [u8] {
  opaque

  claim result.size > 0

  number_bytes(query.line - last_line)
    + reason_bytes(query.reason)
    + cell_bytes(query.name)
    + cell_bytes(query.latitude)
    + cell_bytes(query.longitude)
}

inline fn Cursor.query(
  edit self,
  last_line: Size,
  lines_before: ProofOnly<Size>,
  written: ProofOnly<Added>,
) -> Query {
  proved require lines_before + written.line >= last_line >= lines_before
  proved require appears_at(@bytes, query_bytes(written, last_line - lines_before), @at)
  claim result.equals_added(written, lines_before) and @bytes == old @bytes
  claim @at == old @at + query_bytes(written, last_line - lines_before).size

  line = last_line + @number(proof_only(lines_before + written.line - last_line))
  reason = @reason(proof_only(written.reason))
  name = @cell(proof_only(written.name))
  latitude = @cell(proof_only(written.latitude))
  Query { line, reason, name, latitude, longitude: @cell(proof_only(written.longitude)) }
}

// The line of the query before the one at `at`.
spec fn line_before(held: [Added], at: Int) -> Int {
  if 0 < at <= held.size { held[at - 1].line } else { 0 }
}

// Where the query at `at` starts in its page.
spec fn offset_of(held: [Added], at: Int) -> Int {
  if not 0 < at <= held.size { return 0 }
  offset_of(held, at - 1) + query_bytes(held[at - 1], line_before(held, at - 1)).size
}

proof fn offsets_stay(held: [Added], query: Added) {
  claim every at in 0..held.size + 1 { offset_of(held + [query], at) == offset_of(held, at) }
}

// A page's queries are written out together, as about seven times this many bytes.
const page_size = 16 * 1024

// Some hundreds of queries, end to end in `bytes[..size]`. Each gives its line as a step from the
// one before.
pub type Page {
  bytes: List<u8> = [],
  pub readonly size: Size = 0,
  last_line: Size = 0,
  pub readonly held: ProofOnly<List<Added>> = proof_only([]),
}
  claim @size == offset_of(@held, @held.size) <= @bytes.size
    and @last_line == line_before(@held, @held.size)
  claim every at, query in @held {
    query.line >= line_before(@held, at)
      and appears_at(@bytes, query_bytes(query, line_before(@held, at)), offset_of(@held, at))
  }

// A claim can't name a closure's calls, but it can name this function's.
inline fn pass_on(query: Query, visit: fn(Query)) { visit(query) }

pub inline fn Page.each_query(self, lines_before: Size, visit: fn(Query)) {
  // Each query comes out just as it went in, once and in order.
  claim before pass_on(query, _) {
    pass_on.calls.size < @held.size and query.equals_added(@held[pass_on.calls.size], lines_before)
  } except [visit]

  claim if succeeds { pass_on.calls.size == @held.size } except [visit]

  var cursor = Cursor { bytes: @bytes }, line = lines_before
  spec var count = 0
  while cursor.at < @size {
    invariant pass_on.calls.size == count <= @held.size
      and cursor.at == offset_of(@held, count)
      and cursor.bytes == @bytes
    invariant line == lines_before + line_before(@held, count) >= lines_before

    query = cursor.query(line, proof_only(lines_before), proof_only(@held[count]))
    line = query.line
    pass_on(query, visit)
    spec count += 1
  }
}

pub type Queries { pub readonly pages: List<Page> = [] }

pub spec fn Queries.held(self) -> [Added] { @pages.flat_map(page => page.held) }

pub fn Queries.new() -> Queries {
  claim result.held() == []

  Queries {}
}

pub fn Queries.into_pages(take self) -> List<Page> { take @pages }

// An Int that isn't negative has 63 bits, and each byte takes seven.
const max_number_size = 9

// What a query takes at most, apart from its cells: five numbers, its Angles and the padding.
const max_overhead = 5 * max_number_size + packed_size + padding

inline fn put_cell(edit bytes: List<u8>, cell: [u8]) {
  claim bytes == old bytes + cell_bytes(cell)

  put_number(edit bytes, cell.size)
  bytes.extend(cell)
}

inline fn put_query(
  edit bytes: List<u8>,
  last_line: Size,
  line: Size,
  reason: Reason,
  cells: Cells,
) {
  claim line >= last_line
    and bytes == old bytes + query_bytes(added(line, reason, cells), last_line)

  put_number(edit bytes, line - last_line)
  put_reason(edit bytes, reason)
  put_cell(edit bytes, cells.name)
  put_cell(edit bytes, cells.latitude)
  put_cell(edit bytes, cells.longitude)
}

inline fn Page.add(edit self, line: Size, reason: Reason, cells: Cells) {
  claim @held == old @held + [added(line, reason, cells)]

  proof { offsets_stay(@held, added(line, reason, cells)) }

  @bytes.truncate(@size)
  put_query(edit @bytes, @last_line, line, reason, cells)
  (@size, @last_line) = (@bytes.size, line)
  @bytes.extend([u8(0); padding])
  @held = proof_only(@held + [added(line, reason, cells)])
}

// Queries have to be added in the order of their lines.
pub fn Queries.add(edit self, line: Size, reason: Reason, cells: Cells) {
  claim @held() == (old self).held() + [added(line, reason, cells)]

  size = max_overhead + cells.name.size + cells.latitude.size + cells.longitude.size
  if @pages.is_empty() or @pages[@pages.size - 1].size + size > page_size {
    var page = Page {}
    page.bytes.reserve_exact(page_size)
    @pages.push(page)
  }

  @pages[@pages.size - 1].add(line, reason, cells)
}
