// Keeps the rows that need a query until the report is written. The summary comes before them, so
// none can be written until the whole table has been read, and they're most of the program's
// memory.

pub type Reason =
  | extra_cells
  | too_few_cells
  | bad_cells
  | no_region
  | wrong_letter  // The numbers are inside the region, so nothing is suggested.
  | outside(region: Size)

// A record's cells, as the author typed them, in UTF-8.
pub data Cells { name: [u8], latitude: [u8], longitude: [u8] }

pub data Query { line: Size, reason: Reason, cells: Cells }

const plain_reasons: [Reason; 5] = [
  :extra_cells,
  :too_few_cells,
  :bad_cells,
  :no_region,
  :wrong_letter,
]

fn code_of(reason: Reason) -> Size {
  if reason is :outside(region) { return plain_reasons.size + region }
  plain_reasons.find(reason) else panic("every other reason is listed")
}

fn reason_of(code: Size) -> Reason {
  if code < plain_reasons.size { plain_reasons[code] } else { :outside(code - plain_reasons.size) }
}

// Adds seven bits in each byte, low bits first, and marks each byte but the last.
inline fn put_number(edit bytes: List<u8>, number: Size) {
  var rest = number
  while rest >= 128 {
    bytes.push(u8(128 + rest % 128))
    rest /= 128
  }

  bytes.push(u8(rest))
}

type Cursor { rest: [u8] }

inline fn Cursor.number(edit self) -> Size {
  var number: Size = 0, shift = 0
  loop {
    byte = @rest[0]
    @rest = @rest[1..]
    number += Int(byte % 128) << shift
    if byte < 128 { return number }
    shift += 7
  }
}

// A page's queries are written out together, as about ten times this many bytes.
const page_size = 16 * 1024

// Some hundreds of queries, end to end. Each gives its line as a step from the one before.
pub type Page { bytes: List<u8> = [], last_line: Size = 0 }

pub fn Page.size(self) -> Size { @bytes.size }

pub inline fn Page.each_query(self, lines_before: Size, visit: fn(Query)) {
  var cursor = Cursor { rest: @bytes }, line = lines_before
  while not cursor.rest.is_empty() {
    line += cursor.number()
    reason = reason_of(cursor.number())
    (name, latitude, longitude) = (cursor.number(), cursor.number(), cursor.number())
    text = cursor.rest
    cursor.rest = text[name + latitude + longitude..]
    cells = Cells {
      name: text[..name],
      latitude: text[name..name + latitude],
      longitude: text[name + latitude..name + latitude + longitude],
    }

    visit(Query { line, reason, cells })
  }
}

pub type Queries { pub readonly pages: List<Page> = [] }

pub fn Queries.new() -> Queries { Queries {} }

// The five numbers of a query take no more than this.
const max_numbers_size = 5 * 9

// Queries have to be added in the order of their lines.
pub fn Queries.add(edit self, query: Query) {
  Cells { name, latitude, longitude } = query.cells
  size = max_numbers_size + name.size + latitude.size + longitude.size
  if @pages.is_empty() or @pages[@pages.size - 1].bytes.size + size > page_size {
    var page = Page {}
    page.bytes.reserve_exact(page_size)
    @pages.push(page)
  }

  edit page = @pages[@pages.size - 1]
  put_number(edit page.bytes, query.line - page.last_line)
  put_number(edit page.bytes, code_of(query.reason))
  put_number(edit page.bytes, name.size)
  put_number(edit page.bytes, latitude.size)
  put_number(edit page.bytes, longitude.size)
  page.bytes.extend(name)
  page.bytes.extend(latitude)
  page.bytes.extend(longitude)
  page.last_line = query.line
}
