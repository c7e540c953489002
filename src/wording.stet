// Puts queries into words. A long table has so many that this is built for speed.
import printf
import ./lanes { Combinations }
import ./notation { Axis, Coordinate, Notation }
import ./output { Output, Snippet, snippet }
import ./queries { Cells, Page, Query }
import ./regions { Atlas, Region }
import ./slips { Position, Slips, combinations, has }
import ./verdicts
import ./globe

// Cells come from strangers, so they mustn't break a line or control the terminal.
pub fn printable(cell: Str) -> Text { printf.replace_control_chars(cell) }

inline fn is_surely_printable(cell: [u8]) -> Bool {
  var at = 0
  while at < cell.size {
    if cell[at] is ' '..='~' {
      at += 1
      continue
    }

    (char, size) = cell.decode_char(at) else return false
    if char.is_unsafe_to_print() { return false }
    at += size
  }

  true
}

// Needs room for three times the cell's size.
fn add_cell(edit out: Output, cell: [u8]) {
  if is_surely_printable(cell) { return out.add_bytes(cell) }
  out.add_bytes(printable(cell.utf8() else panic("the table was checked")).bytes)
}

// Returns the slip's name for one or both axes, as in "wrong sign in the latitude".
fn slip_name(slip: Str, axes: (Bool, Bool)) -> Text? {
  match axes {
    (false, false) => none
    (true, false) => "{slip} in the latitude"
    (false, true) => "{slip} in the longitude"
    (true, true) => "{slip} in both"
  }
}

// `are_decimal` says whether the cells behind the corrected latitude and longitude are in decimal
// degrees, which decides the way that their minutes were misread. A batch may have both kinds.
pub fn slip_names(combination: Slips, are_decimal: (Bool, Bool)?) -> Text {
  signs = (has(combination, :latitude_sign), has(combination, :longitude_sign))
  minutes = (has(combination, :latitude_minutes), has(combination, :longitude_minutes))
  var names = List<Text?>()
  if has(combination, :swapped) { names.push("latitude and longitude swapped") }
  names.push(slip_name("wrong sign", signs))
  if are_decimal is some(decimal) {
    names.push(
      slip_name("minutes typed as decimals", (minutes.0 and decimal.0, minutes.1 and decimal.1))
    )
    names.push(
      slip_name(
        "decimals typed as minutes",
        (minutes.0 and not decimal.0, minutes.1 and not decimal.1),
      )
    )
  } else {
    names.push(slip_name("minutes and decimals mixed up", minutes))
  }

  names.filter_map(name => name).join("; ")
}

// The end of a suggestion's line, for each combination and each value of `are_decimal`.
const explanations: List<Snippet<160>> = List.filled_by(
  4 * combinations,
  n => snippet<160>(" ({slip_names(u8(n / 4), (n % 2 == 1, n / 2 % 2 == 1))})?\n"),
)

// The simplest explanations come first.
const by_rank: List<Slips> =
  List.filled_by(combinations, n => Slips(n)).sorted_by(n => n.count_ones())

// For each byte of a set of combinations and each of its values, the set of their ranks.
const rank_sets: List<u32> = List.filled_by(4 * 256, n => ranks_of(u32(n % 256) << (n / 256 * 8)))

fn ranks_of(set: Combinations) -> u32 {
  var ranks: u32 = 0
  for rank, combination in by_rank {
    if lanes.includes(set, combination) { ranks |= u32(1) << rank }
  }

  ranks
}

const first_opening = snippet<16>("  Should it be ")
const later_opening = snippet<16>("  Or ")
const comma = snippet<2>(", ")

// The most that a query takes, apart from its cells and its region's name.
const max_query_size = 256 + combinations * (16 + 2 * notation.angle_room + 160)

inline fn add_suggestions(edit out: Output, suggested: Combinations, cells: [Coordinate; 2]) {
  var ranks: u32 = 0, opening = first_opening
  for k in 0..4 {
    ranks |= rank_sets[256 * k + Int((suggested >> (8 * k)) & 255)]
  }

  // These are indexed, since a branch on each slip would often be mispredicted.
  readings = [
    cells[0].readings.written,
    cells[0].readings.misread,
    cells[1].readings.written,
    cells[1].readings.misread,
  ]
  notations = [cells[0].written_in, cells[0].misread_in, cells[1].written_in, cells[1].misread_in]
  while ranks != 0 {
    combination = by_rank[ranks.trailing_zeros()]
    ranks &= ranks - 1

    swap = Int(has(combination, :swapped))
    y = 2 * swap + Int(has(combination, :latitude_minutes))
    x = 2 * (1 - swap) + Int(has(combination, :longitude_minutes))
    (some(latitude), some(longitude)) =
      (readings[y], readings[x]) else panic("only a possible reading lands")
    out.add(opening)
    notation.add_angle(
      edit out,
      if has(combination, :latitude_sign) { -latitude } else { latitude },
      notations[y],
      :latitude,
    )
    out.add(comma)
    notation.add_angle(
      edit out,
      if has(combination, :longitude_sign) { -longitude } else { longitude },
      notations[x],
      :longitude,
    )
    are_decimal =
      Int(notations[2 * swap] == :degrees) + 2 * Int(notations[2 * (1 - swap)] == :degrees)
    out.add(explanations[4 * Int(combination) + are_decimal])
    opening = later_opening
  }
}

fn parse_again(cell: [u8]) -> Coordinate {
  notation.parse(cell) catch _ { panic("a record that was tested has readable cells") }
}

fn is_possible(position: Position) -> Bool {
  position.latitude.written is some(angle)
    and globe.Latitude.of(angle) is not none
    and position.longitude.written is not none
}

inline fn add_coordinates(edit out: Output, cells: Cells) {
  add_cell(edit out, cells.latitude)
  out.add(comma)
  add_cell(edit out, cells.longitude)
}

const whereabouts: [Snippet<32>; 2] = [
  snippet<32>(" is not a possible position in "),
  snippet<32>(" is outside "),
]

simd fn add_outside(edit out: Output, cells: Cells, region: Region) {
  (first, second) = (parse_again(cells.latitude), parse_again(cells.longitude))
  position = Position { latitude: first.readings, longitude: second.readings }
  suggested = verdicts.judge(position, region.boxes).suggested

  out.make_room(
    max_query_size + 3 * (cells.latitude.size + cells.longitude.size + region.name.size)
  )
  add_coordinates(edit out, cells)
  out.add(whereabouts[Int(is_possible(position))])
  add_cell(edit out, region.name.bytes)
  out.add_bytes(".\n".bytes)
  if suggested == 0 {
    out.add_bytes(
      "  No common slip explains it. Could you check the coordinates and the region?\n".bytes
    )
  }

  add_suggestions(edit out, suggested, [first, second])
}

fn flaw_text(axis: Axis, cell: [u8]) -> Text? {
  _ = notation.parse(cell) catch notation.Flaw(flaw) {
    quoted = if flaw is :blank { "" } else { "\"{printable(cell.utf8_lossy())}\" " }
    return "the {axis.name} {quoted}{flaw.message}"
  }

  none
}

fn add_query(edit out: Output, query: Query, atlas: Atlas) {
  cells = query.cells
  out.make_room(max_query_size + 3 * (cells.name.size + cells.latitude.size + cells.longitude.size))
  out.add_bytes("\nLine ".bytes)
  out.add_number(query.line)
  if not cells.name.is_empty() {
    out.add(comma)
    add_cell(edit out, cells.name)
  }

  out.add_bytes(": ".bytes)
  match query.reason {
    :outside(region) => add_outside(edit out, cells, atlas.regions[region])
    :extra_cells => out.add_bytes(
      "the row has more cells than there are headings.\n  Is there a stray separator in it?\n"
    )
    :too_few_cells =>
      out.add_bytes("the row ends before its coordinates.\n  Is part of it missing?\n")
    :no_region => out.add_bytes("no region is given.\n  Where was it collected?\n")
    :bad_cells => {
      flaws = [flaw_text(:latitude, cells.latitude), flaw_text(:longitude, cells.longitude)]
      out.add_bytes(flaws.filter_map(flaw => flaw).join(", and "))
      out.add_bytes(".\n  Could you give the coordinates again?\n")
    }
    :wrong_letter => {
      add_coordinates(edit out, cells)
      out.add_bytes(" has a letter in the wrong column.\n")
      out.add_bytes("  Could you check that the latitude has N or S, and the longitude E or W?\n")
    }
  }
}

pub fn page_text(page: Page, lines_before: Size, atlas: Atlas) -> List<u8> {
  var out = Output.new()
  out.make_room(10 * page.size())
  page.each_query(lines_before, query => add_query(edit out, query, atlas))
  out.into_bytes()
}
