// Puts queries into words. A long table has so many that this is built for speed.
import masks
import printf
import ./lanes { Combinations }
import ./notation { AngleText, Axis }
import ./output { Output, Snippet, snippet }
import ./queries { Angles, Choice, PaddedCell, Page, Query }
import ./regions { Atlas, Region }
import ./rounding { DecimalPlaces }
import ./slips { Position, Slips, combinations, has }
import ./verdicts { Verdict }
import ./globe { Point }

// Cells come from strangers, so they mustn't break a line or control the terminal.
pub fn printable(cell: Str) -> Text { printf.replace_control_chars(cell) }

fn printable_cell(cell: PaddedCell) -> Text {
  printable(cell.text().utf8() else panic("the table was checked"))
}

// Bytes from a space up to `last_safe` are taken as safe to print.
inline fn add_cell(edit out: Output, cell: PaddedCell, last_safe: u8) {
  start = cell.padded[..queries.padding]
  doubts = masks.bitmask_x32(k => (start[k] < ' ') | (start[k] > last_safe))
  if cell.size <= doubts.trailing_zeros() { return out.add_start(start, cell.size) }

  out.add_bytes(printable_cell(cell))
}

// Returns the slip's name for one or both axes, as in "wrong sign in the latitude".
fn slip_name(slip: Str, axes: (Bool, Bool)) -> Text? {
  match axes {
    (false, false) => none
    (true, false) => "{slip} in the latitude"
    (false, true) => "{slip} in the longitude"
    (true, true) => "{slip} in both"
  }
}

// `are_decimal` says whether the cells behind the corrected latitude and longitude are in decimal
// degrees, which decides the way that their minutes were misread. A batch may have both kinds.
pub fn slip_names(combination: Slips, are_decimal: (Bool, Bool)?) -> Text {
  signs = (has(combination, :latitude_sign), has(combination, :longitude_sign))
  minutes = (has(combination, :latitude_minutes), has(combination, :longitude_minutes))
  var names = List<Text?>()
  if has(combination, :swapped) { names.push("latitude and longitude swapped") }
  names.push(slip_name("wrong sign", signs))
  if are_decimal is some(decimal) {
    names.push(
      slip_name("minutes typed as decimals", (minutes.0 and decimal.0, minutes.1 and decimal.1))
    )
    names.push(
      slip_name(
        "decimals typed as minutes",
        (minutes.0 and not decimal.0, minutes.1 and not decimal.1),
      )
    )
  } else {
    names.push(slip_name("minutes and decimals mixed up", minutes))
  }

  names.filter_map(name => name).join("; ")
}

// The end of a suggestion's line, for each combination and each value of `are_decimal`.
const explanations: List<Snippet<160>> = List.filled_by(
  4 * combinations,
  n => snippet<160>(" ({slip_names(u8(n / 4), (n % 2 == 1, n / 2 % 2 == 1))})?\n"),
)

// The simplest explanations come first.
const by_rank: List<Slips> =
  List.filled_by(combinations, n => Slips(n)).sorted_by(n => n.count_ones())

// For each byte of a set of combinations and each of its values, the set of their ranks.
const rank_sets: List<u32> = List.filled_by(4 * 256, n => ranks_of(u32(n % 256) << (n / 256 * 8)))

fn ranks_of(set: Combinations) -> u32 {
  var ranks: u32 = 0
  for rank, combination in by_rank {
    if lanes.includes(set, combination) { ranks |= u32(1) << rank }
  }

  ranks
}

// The set's combinations whose ranks are below `end`, in order.
spec fn ranked(set: Combinations, end: Int) -> [Slips] {
  if not 0 < end <= combinations { return [] }
  last = by_rank[end - 1]
  if lanes.includes(set, last) { ranked(set, end - 1) + [last] } else { ranked(set, end - 1) }
}

spec fn in_order(set: Combinations) -> [Slips] { ranked(set, combinations) }

// Putting a set in order loses none of its combinations, repeats none and adds none.
pub proof fn each_comes_out_once(set: Combinations, n: Slips) {
  claim in_order(set).count_of(n) == Int(lanes.includes(set, n))

  prove every end in 0..combinations + 1 {
    ranked(set, end).count_of(n)
      == if lanes.includes(set, n) { by_rank[..end].count_of(n) } else { 0 }
  }

  prove by_rank.count_of(n) == 1
}

inline fn rank_set(set: Combinations) -> u32 {
  claim every rank in 0..combinations {
    has_bit32(result, rank) == lanes.includes(set, by_rank[rank])
  }

  var ranks: u32 = 0
  for k in 0..4 { ranks |= rank_sets[256 * k + Int((set >> (8 * k)) & 255)] }

  ranks
}

const first_opening = snippet<16>("  Should it be ")
const later_opening = snippet<16>("  Or ")
const comma = snippet<2>(", ")

const latitude_letters = [
  snippet<4>("{Axis.latitude.positive}, "),
  snippet<4>("{Axis.latitude.negative}, "),
]

const longitude_letters = [snippet<4>(Axis.longitude.positive), snippet<4>(Axis.longitude.negative)]

// A reading that's impossible is never suggested, so its text doesn't matter.
inline fn reading_text(angles: Angles, at: Size) -> AngleText {
  notation.angle_text(lanes.from_lane(angles.values[at]) else 0, angles.notations[at])
}

inline fn reading_texts(angles: Angles) -> [AngleText; 4] {
  [
    reading_text(angles, 0),
    reading_text(angles, 1),
    reading_text(angles, 2),
    reading_text(angles, 3),
  ]
}

spec fn coordinate_text(size: AngleText, choice: Choice, axis: Axis) -> [u8] {
  size.text() + (if choice.is_negative { axis.negative } else { axis.positive }).bytes
}

// Each coordinate that's printed for a suggestion reads back as that of its point.
pub proof fn suggestions_read_back(angles: Angles, combination: Slips, axis: Axis, cell: [u8]) {
  choice = if axis is :latitude {
    angles.choose(combination).0
  } else {
    angles.choose(combination).1
  }

  require angles.position().corrected(combination) is not none
  require cell == coordinate_text(reading_texts(angles)[choice.at], choice, axis)

  claim not (notation.parse(cell) fails _)
  claim if notation.parse(cell) returns back
      and angles.position().corrected(combination) is some(point) {
    back.axis == axis
      and back.readings.written == if axis is :latitude { point.latitude } else { point.longitude }
  }

  angle = lanes.from_lane(angles.values[choice.at]) else 0
  notation.reads_back(cell, angle, angles.notations[choice.at], axis, choice.is_negative, 0)
}

// The text of a suggestion's latitude and longitude with `--decimals`. Their letters are those of
// the exact point, so one that comes to zero keeps its own.
fn rounded_texts(exact: Point, places: DecimalPlaces, region: Region) -> (AngleText, AngleText) {
  point = rounding.round_inside(exact, places, region.boxes)
  (
    notation.angle_text(point.latitude, :degrees, places),
    notation.angle_text(point.longitude, :degrees, places),
  )
}

// Each of those reads back as that of the rounded point, which is inside the region.
pub proof fn rounded_suggestions_read_back(
  angles: Angles,
  combination: Slips,
  exact: Point,
  places: DecimalPlaces,
  region: Region,
  axis: Axis,
  cell: [u8],
) {
  point = rounding.round_inside(exact, places, region.boxes)
  (angle, size, choice) = (
    if axis is :latitude { point.latitude } else { point.longitude },
    if axis is :latitude {
      rounded_texts(exact, places, region).0
    } else {
      rounded_texts(exact, places, region).1
    },
    if axis is :latitude { angles.choose(combination).0 } else { angles.choose(combination).1 },
  )

  require angles.position().lands(combination, region.boxes)
  require exact == angles.position().corrected(combination)
  require cell == coordinate_text(size, choice, axis)

  claim globe.is_inside(point, region.boxes)
  claim not (notation.parse(cell) fails _)
  claim if notation.parse(cell) returns back {
    back.axis == axis and back.readings.written == angle
  }

  notation.reads_back(cell, angle, :degrees, axis, choice.is_negative, places)
}

spec fn suggestion_text(
  combination: Slips,
  angles: Angles,
  texts: [AngleText; 4],
  decimals: DecimalPlaces?,
  region: Region,
) -> [u8] {
  opaque

  (y, x) = angles.choose(combination)
  (latitude, longitude) = if decimals is some(places)
      and angles.position().corrected(combination) is some(exact) {
    rounded_texts(exact, places, region)
  } else {
    (texts[y.at], texts[x.at])
  }

  coordinate_text(latitude, y, :latitude)
    + ", ".bytes
    + coordinate_text(longitude, x, :longitude)
    + explanations[explanation_index(combination, angles, y, x)].text()
}

spec fn suggestion_lines(
  listed: [Slips],
  angles: Angles,
  texts: [AngleText; 4],
  decimals: DecimalPlaces?,
  region: Region,
) -> [u8] {
  last = listed.last() else return []
  suggestion_lines(listed[..listed.size - 1], angles, texts, decimals, region)
    + (if listed.size == 1 { first_opening } else { later_opening }).text()
    + suggestion_text(last, angles, texts, decimals, region)
}

inline fn explanation_index(combination: Slips, angles: Angles, y: Choice, x: Choice) -> Int {
  // Each cell's written notation is at an even index.
  are_decimal =
    Int(angles.notations[y.at & 2] == :degrees) + 2 * Int(angles.notations[x.at & 2] == :degrees)
  4 * Int(combination) + are_decimal
}

inline fn add_suggestion(
  edit out: Output,
  combination: Slips,
  angles: Angles,
  texts: [AngleText; 4],
  decimals: DecimalPlaces?,
  region: Region,
) {
  claim out.bytes == old out.bytes + suggestion_text(combination, angles, texts, decimals, region)

  (y, x) = angles.choose(combination)
  (latitude, longitude) = if decimals is some(places) {
    exact = angles.position().corrected(combination) else panic("a suggestion is a position")
    rounded_texts(exact, places, region)
  } else {
    (texts[y.at], texts[x.at])
  }

  out.add(latitude)
  out.add(latitude_letters[Int(y.is_negative)])
  out.add(longitude)
  out.add(longitude_letters[Int(x.is_negative)])
  out.add(explanations[explanation_index(combination, angles, y, x)])
}

// `texts` has the text of each of the angles.
inline fn add_suggestions(
  edit out: Output,
  suggested: Combinations,
  angles: Angles,
  texts: [AngleText; 4],
  decimals: DecimalPlaces?,
  region: Region,
) {
  claim out.bytes
    == old out.bytes + suggestion_lines(in_order(suggested), angles, texts, decimals, region)

  var ranks = rank_set(suggested), opening = first_opening
  spec var done = 0
  while ranks != 0 {
    spec listed = ranked(suggested, done)

    invariant 0 <= done <= combinations
    invariant every rank in 0..combinations {
      has_bit32(ranks, rank) == (rank >= done and lanes.includes(suggested, by_rank[rank]))
    }

    invariant out.bytes == old out.bytes + suggestion_lines(listed, angles, texts, decimals, region)
    invariant opening == if listed.size == 0 { first_opening } else { later_opening }

    rank = ranks.trailing_zeros()
    prove every skipped in done..rank { not has_bit32(ranks, skipped) }
    prove every end in done..rank + 1 { ranked(suggested, end) == ranked(suggested, done) }

    // So this is the next combination in the list.
    prove ranked(suggested, rank + 1) == ranked(suggested, done) + [by_rank[rank]]
    ranks &= ranks - 1
    out.add(opening)
    add_suggestion(edit out, by_rank[rank], angles, texts, decimals, region)
    opening = later_opening
    spec done = rank + 1
  }

  prove every end in done..combinations + 1 { ranked(suggested, end) == ranked(suggested, done) }
}

fn is_possible(position: Position) -> Bool {
  position.latitude.written is some(angle)
    and globe.Latitude.of(angle) is not none
    and position.longitude.written is not none
}

// These cells could be read, so a tab is the only character in them that could be unsafe to print.
inline fn add_coordinates(edit out: Output, query: Query) {
  add_cell(edit out, query.latitude, 0xff)
  out.add(comma)
  add_cell(edit out, query.longitude, 0xff)
}

const whereabouts: [Snippet<32>; 2] = [
  snippet<32>(" is not a possible position in "),
  snippet<32>(" is outside "),
]

const no_suggestion =
  "  No common slip explains it. Could you check the coordinates and the region?\n"

// A query ends with a line for each of its verdict's suggestions, and has no others.
spec fn outside_text(
  angles: Angles,
  region: Region,
  verdict: Verdict,
  decimals: DecimalPlaces?,
) -> [u8] {
  whereabouts[Int(is_possible(angles.position()))].text()
    + region.printable_name.bytes
    + ".\n".bytes
    + (if verdict.suggested == 0 { no_suggestion } else { "" }).bytes
    + suggestion_lines(in_order(verdict.suggested), angles, reading_texts(angles), decimals, region)
}

inline fn add_outside(edit out: Output, angles: Angles, region: Region, decimals: DecimalPlaces?) {
  claim out.bytes
    == old out.bytes
      + outside_text(angles, region, verdicts.judge(angles.position(), region.boxes), decimals)

  texts = reading_texts(angles)
  position = angles.position()
  suggested = verdicts.judge(position, region.boxes).suggested
  out.add(whereabouts[Int(is_possible(position))])
  out.add_bytes(region.printable_name)
  out.add_bytes(".\n")
  if suggested == 0 { out.add_bytes(no_suggestion) }
  add_suggestions(edit out, suggested, angles, texts, decimals, region)
}

fn flaw_text(axis: Axis, cell: PaddedCell) -> Text? {
  _ = notation.parse(cell.text()) catch notation.Flaw(flaw) {
    quoted = if flaw is :blank { "" } else { "\"{printable_cell(cell)}\" " }
    return "the {axis.name} {quoted}{flaw.message}"
  }

  none
}

const ask_again = ".\n  Could you give the coordinates again?\n"

inline fn add_query(edit out: Output, query: Query, atlas: Atlas, decimals: DecimalPlaces?) {
  // A record is judged by its own angles, against its own region's boxes.
  claim before add_outside(_, angles, region, places) {
    query.reason is :outside(at, kept)
      and angles == kept
      and at < atlas.regions.size
      and region == atlas.regions[at]
      and places == decimals
  }

  claim add_outside.calls.size <= 1
  claim if succeeds and query.reason is :outside(_, _) { add_outside called }

  out.add_bytes("\nLine ")
  out.add_number(query.line)
  if query.name.size > 0 {
    out.add(comma)
    add_cell(edit out, query.name, '~')
  }

  out.add_bytes(": ")
  match query.reason {
    :outside(region, angles) => {
      add_coordinates(edit out, query)
      add_outside(edit out, angles, atlas.regions[region], decimals)
    }
    :wrong_letter => {
      add_coordinates(edit out, query)
      out.add_bytes(" has a letter in the wrong column.\n")
      out.add_bytes("  Could you check that the latitude has N or S, and the longitude E or W?\n")
    }
    :extra_cells => out.add_bytes(
      "the row has more cells than there are headings.\n  Is there a stray separator in it?\n"
    )
    :too_few_cells =>
      out.add_bytes("the row ends before its coordinates.\n  Is part of it missing?\n")
    :no_region => out.add_bytes("no region is given.\n  Where was it collected?\n")
    :bad_cells => {
      flaws = [flaw_text(:latitude, query.latitude), flaw_text(:longitude, query.longitude)]
      out.add_bytes(flaws.filter_map(flaw => flaw).join(", and "))
      out.add_bytes(ask_again)
    }
    :bad_pair => {
      out.add_bytes(
        "the coordinates \"{printable_cell(query.latitude)}\" can't be read as one pair"
      )
      out.add_bytes(ask_again)
    }
  }
}

pub simd fn page_text(
  page: Page,
  lines_before: Size,
  atlas: Atlas,
  decimals: DecimalPlaces?,
) -> List<u8> {
  claim if succeeds { add_query.calls.size == page.held.size }

  var out = Output.new(8 * page.size)

  // The first loop is inlined without the rounding, which would slow it even if it's unused.
  if decimals is none {
    page.each_query(lines_before, query => add_query(edit out, query, atlas, none))
  } else {
    page.each_query(lines_before, query => add_query(edit out, query, atlas, decimals))
  }

  out.into_bytes()
}
