// A plain version of the whole report, which the real one has to match byte for byte. It reads the
// table whole with the CSV library, and tests one record and one combination at a time.
import printf
import unicode
import ./dialects { Dialect }
import ./globe { Angle, Bounds, Point }
import ./headers { Header }
import ./layouts { SpecimenSchema }
import ./notation { Axis, Coordinate, Flaw, Notation }
import ./quotes { Schema }
import ./regions { Atlas }
import ./rows { Row }
import ./separators
import ./sheets { Sheet }
import ./slips { Position, Slips, as_written, has }

fn printable(cell: Str) -> Text { printf.replace_control_chars(cell) }

// Names match if they differ only in case, or in how their runs of spaces are typed.
fn key_of(name: Str) -> Text {
  var spaced = ""
  for char in name.chars {
    if not char.is_space() {
      spaced.push_char(char)
    } else if not spaced.ends_with(" ") {
      spaced.add(" ")
    }
  }

  unicode.name_key(spaced)
}

fn region_named(name: Str, atlas: Atlas) -> Size? {
  atlas.regions.find_where(region => key_of(region.name) == key_of(name))
}

fn all_slips() -> List<Slips> { List.filled_by(slips.combinations, n => u8(n)) }

// Returns as few decimals as will read back as exactly `size`.
fn decimals_of(size: Int, unit: Int) -> Text {
  if size == 0 { return "" }

  var places = 1, scale = 10
  loop {
    decimals = (2 * size * scale + unit) / (2 * unit)
    if (2 * decimals * unit + scale) / (2 * scale) == size { return ".{decimals.zero_pad(places)}" }
    (places, scale) = (places + 1, scale * 10)
  }
}

pub fn angle_text(angle: Angle, notation: Notation, axis: Axis) -> Text {
  var out = "", rest = Int(angle).abs()
  for part in Notation.all {
    out.add_padded(rest / part.unit, if part is :degrees { 1 } else { 2 })
    rest %= part.unit
    if part == notation { out.add(decimals_of(rest, part.unit)) }
    out.add(part.mark)
    if part == notation { break }
  }

  out + if angle < 0 { axis.negative } else { axis.positive }
}

fn fixed_text(angle: Angle, places: Int, axis: Axis) -> Text {
  scale = 10.pow(places)
  digits = (2 * Int(angle).abs() * scale + globe.degree) / (2 * globe.degree)
  letter = if angle < 0 { axis.negative } else { axis.positive }
  "{digits / scale}.{(digits % scale).zero_pad(places)}°{letter}"
}

fn read_back(cell: Str) -> Angle {
  written = notation.parse(cell).readings.written catch _ { none }
  written else panic("a suggestion can be read")
}

// Tries ever more places, until what's printed reads back as a point in the region.
fn rounded_texts(point: Point, places: Int, boxes: [Bounds]) -> (Text, Text) {
  var extra = 0
  loop {
    for share in 0..=extra {
      y = fixed_text(point.latitude, places + share, :latitude)
      x = fixed_text(point.longitude, places + extra - share, :longitude)
      if globe.is_inside(Point { latitude: read_back(y), longitude: read_back(x) }, boxes) {
        return (y, x)
      }
    }

    extra += 1
  }
}

fn slip_names(slip: Str, in_latitude: Bool, in_longitude: Bool) -> List<Text> {
  match (in_latitude, in_longitude) {
    (false, false) => []
    (true, false) => ["{slip} in the latitude"]
    (false, true) => ["{slip} in the longitude"]
    (true, true) => ["{slip} in both"]
  }
}

fn slips_text(n: Slips, are_decimal: (Bool, Bool)?) -> Text {
  var names = List<Text>()
  if has(n, :swapped) { names.push("latitude and longitude swapped") }
  names += slip_names("wrong sign", has(n, :latitude_sign), has(n, :longitude_sign))
  (y, x) = (has(n, :latitude_minutes), has(n, :longitude_minutes))
  if are_decimal is some(decimal) {
    names += slip_names("minutes typed as decimals", y and decimal.0, x and decimal.1)
    names += slip_names("decimals typed as minutes", y and not decimal.0, x and not decimal.1)
  } else {
    names += slip_names("minutes and decimals mixed up", y, x)
  }

  names.join("; ")
}

fn suggestion_text(
  n: Slips,
  first: Coordinate,
  second: Coordinate,
  decimals: Int?,
  boxes: [Bounds],
) -> Text {
  point = Position { latitude: first.readings, longitude: second.readings }.corrected(n)
    else panic("only a possible reading lands")
  (y, x) = if has(n, :swapped) { (second, first) } else { (first, second) }
  y_in = if has(n, :latitude_minutes) { y.misread_in } else { y.written_in }
  x_in = if has(n, :longitude_minutes) { x.misread_in } else { x.written_in }
  (latitude, longitude) = if decimals is some(places) {
    rounded_texts(point, places, boxes)
  } else {
    (angle_text(point.latitude, y_in, :latitude), angle_text(point.longitude, x_in, :longitude))
  }

  "{latitude}, {longitude} ({slips_text(n, (y.written_in == :degrees, x.written_in == :degrees))})"
}

fn flaw_texts(axis: Axis, cell: Str) -> List<Text> {
  _ = notation.parse(cell) catch Flaw(flaw) {
    quoted = if flaw is :blank { "" } else { "\"{printable(cell)}\" " }
    return ["the {axis.name} {quoted}{flaw.message}"]
  }

  []
}

// A record that was tested, with the combinations under which it's inside.
data Record { batch: Text, region: Size, fits: List<Slips> }

data Findings {
  row_count: Int = 0,
  explained: Int = 0,
  unexplained: Int = 0,
  untested: Int = 0,
  unlocated: Int = 0,
  unknown: Map<Text, List<(Text, Int)>> = Map(),
  long_rows: List<Text> = [],
  records: List<Record> = [],
  queries: Text = "",
}

data Layout {
  width: Size,
  name: Size?,
  batch: Size?,
  region: Size,
  latitude: Size,
  longitude: Size,
}

fn layout_of(header: Header) -> Layout {
  Layout {
    width: header.headings.size,
    name: header.find_column(["specimen", "id", "voucher", "catalognumber"]),
    batch: header.find_column(["batch"]),
    region: header.column(["region", "country"]),
    latitude: header.column(["latitude", "lat", "decimallatitude"]),
    longitude: header.column(["longitude", "lon", "long", "lng", "decimallongitude"]),
  }
}

// Quotes are checked as the program checks them, but this says for itself what a record is.
data PlainSchema { layout: Layout, real: SpecimenSchema }

PlainSchema is Schema {
  fn width(self) -> Size { @layout.width }

  fn region_column(self) -> Size { @layout.region }

  fn coordinate_cells(self, row: Row) -> List<Text>? { @real.coordinate_cells(row) }

  fn is_coordinate_cell(self, text: Str) -> Bool { @real.is_coordinate_cell(text) }

  fn is_record(self, row: Row) -> Bool {
    region_named(row.cell(@layout.region), @real.atlas) is not none
      and flaw_texts(:latitude, row.cell(@layout.latitude)).is_empty()
      and flaw_texts(:longitude, row.cell(@layout.longitude)).is_empty()
  }
}

fn problem_in(sheet: Sheet<PlainSchema>, layout: Layout) -> Text? {
  (latitude, longitude) = (sheet.row().cell(layout.latitude), sheet.row().cell(layout.longitude))
  if sheet.row().has_extra_cells(layout.width) {
    return "the row has more cells than there are headings.\n  Is there a stray separator in it?\n"
  }

  if not sheet.row().has_cell(min(layout.latitude, layout.longitude)) {
    return "the row ends before its coordinates.\n  Is part of it missing?\n"
  }

  if latitude.is_empty() and longitude.is_empty() { return none }
  flaws = flaw_texts(:latitude, latitude) + flaw_texts(:longitude, longitude)
  if not flaws.is_empty() {
    return "{flaws.join(", and ")}.\n  Could you give the coordinates again?\n"
  }

  if sheet.row().cell(layout.region).is_empty() {
    return "no region is given.\n  Where was it collected?\n"
  }

  none
}

fn Findings.note_lines(edit self, sheet: Sheet<PlainSchema>) {
  line_count = sheet.row().cells.join("").split('\n').count()
  if line_count > 1 {
    @long_rows.push("{sheet.line()}-{sheet.line() + line_count - 1}")
  }
}

// Returns what to ask about the row, if anything.
fn Findings.add_row(
  edit self,
  sheet: Sheet<PlainSchema>,
  layout: Layout,
  atlas: Atlas,
  decimals: Int?,
) -> Text? {
  @row_count += 1
  if problem_in(sheet, layout) is some(problem) {
    @untested += 1
    return problem
  }

  (latitude, longitude) = (sheet.row().cell(layout.latitude), sheet.row().cell(layout.longitude))
  if latitude.is_empty() {
    @unlocated += 1
    return none
  }

  name = sheet.row().cell(layout.region)
  region = region_named(name, atlas) else {
    @unknown.get_or_insert(key_of(name), []).push((name, sheet.line()))
    return none
  }

  (first, second) = (notation.parse(latitude), notation.parse(longitude)) catch _ {
    panic("neither cell has a flaw")
  }

  position = Position { latitude: first.readings, longitude: second.readings }
  fits = all_slips().filter(n => position.lands(n, atlas.regions[region].boxes))
  @records.push(Record { batch: sheet.row().cell(layout.batch), region, fits })

  var text = "{printable(latitude)}, {printable(longitude)}"
  if fits.has(as_written) {
    if first.axis != :longitude and second.axis != :latitude { return none }
    return "{text} has a letter in the wrong column.\n"
      + "  Could you check that the latitude has N or S, and the longitude E or W?\n"
  }

  is_possible =
    position.corrected(as_written) is some(point) and globe.Latitude.of(point.latitude) is not none
  text.add(if is_possible { " is outside " } else { " is not a possible position in " })
  text.add("{printable(atlas.regions[region].name)}.\n")
  listed = fits.filter(n => not position.has_idle_slip(n)).sorted_by(n => n.count_ones())
  if listed.is_empty() {
    @unexplained += 1
    text.add("  No common slip explains it. Could you check the coordinates and the region?\n")
  } else {
    @explained += 1
  }

  for at, n in listed {
    suggestion = suggestion_text(n, first, second, decimals, atlas.regions[region].boxes)
    text.add("  {if at == 0 { "Should it be" } else { "Or" }} {suggestion}?\n")
  }

  text
}

// Returns each combination that the records share, with the words for it.
fn shared_by(records: [Record]) -> List<(Slips, Text)> {
  inside = records.filter(record => record.fits.has(as_written))
  outside = records.filter(record => not record.fits.has(as_written))
  explained = all_slips().map(n => outside.count(record => record.fits.has(n)))
  shared = all_slips().filter(
    n => 2 * explained[n] > outside.size
      and all_slips()
        .all(part => part == n or part & n != part or explained[n] >= explained[part] + 2)
  )

  shared.sorted_by(n => -explained[n]).map(n => {
    var text = "{slips_text(n, none)}.\n  This would explain {explained[n].with_commas()}"
    text.add(" of the {outside.size.with_commas()} records outside")
    if inside.size > 0 {
      text.add(", with {inside.size.with_commas()} more inside as written")
    }

    text.add(".\n")
    if inside.size > 0 and inside.all(record => record.fits.has(n)) {
      text.add("  It wouldn't show in those inside, so please check how they were all typed.\n")
    }

    (n, text)
  })
}

fn patterns_text(records: [Record], atlas: Atlas) -> Text {
  var out = ""
  batches = records.group_by(record => key_of(record.batch))
  for _, batch in batches {
    title = if not batch[0].batch.is_empty() {
      "Batch {printable(batch[0].batch)}"
    } else if batches.size == 1 {
      "The table"
    } else {
      "Rows with no batch"
    }

    whole = shared_by(batch)
    for (_, text) in whole { out.add("\n{title}: {text}") }
    for region, share in batch.group_by(record => record.region) {
      for (n, text) in shared_by(share) {
        if whole.any(known => known.0 == n) { continue }
        out.add("\n{title}, in {printable(atlas.regions[region].name)}: {text}")
      }
    }
  }

  out
}

fn count_line(count: Int, label: Str) -> Text {
  if count > 0 { "  {count.with_commas()} {label}\n" } else { "" }
}

fn long_rows_line(rows: [Text]) -> Text {
  if rows.is_empty() { return "" }
  more = if rows.size > 10 { " and {(rows.size - 10).with_commas()} more" } else { "" }
  "  Rows of several lines, which may hide records: lines {rows.first_items(10).join(", ")}{more}\n"
}

// Returns the report, and whether there's anything to follow up.
pub fn report(name: Str, bytes: [u8], atlas: Atlas, decimals: Int? = none) -> (Text, Bool) {
  source = separators.source_of(bytes, headings => Dialect.standard.score(headings))
  var sheet = sheets.open(source, header => PlainSchema {
    layout: layout_of(header),
    real: SpecimenSchema { layout: Dialect.standard.find_layout(header), atlas },
  })

  layout = sheet.schema.layout
  var found = Findings {}
  found.note_lines(sheet)
  while sheet.next() {
    found.note_lines(sheet)
    query = found.add_row(sheet, layout, atlas, decimals) else continue
    specimen = sheet.row().cell(layout.name)
    found.queries.add("\nLine {sheet.line()}")
    if not specimen.is_empty() { found.queries.add(", {printable(specimen)}") }
    found.queries.add(": {query}")
  }

  inside = found.records.count(record => record.fits.has(as_written))
  var out = "{printable(name)}: {found.row_count.with_noun("record")}\n"
  out.add(count_line(inside, "inside the stated region"))
  out.add(count_line(found.explained, "outside, where a slip would explain it"))
  out.add(count_line(found.unexplained, "outside, where no slip would"))
  out.add(count_line(found.untested, "unreadable or incomplete"))
  out.add(count_line(found.unlocated, "without coordinates"))
  for _, rows in found.unknown {
    (region, line) = rows[0]
    label = "not checked, as there's no box for \"{printable(region)}\" (first on line {line})"
    out.add(count_line(rows.size, label))
  }

  out.add(long_rows_line(found.long_rows))
  patterns = patterns_text(found.records, atlas)
  if not patterns.is_empty() { out.add("\nSlips shared by a batch\n{patterns}") }
  if not found.queries.is_empty() { out.add("\nQueries for the author\n{found.queries}") }
  (out, not (found.queries.is_empty() and found.unknown.is_empty() and found.long_rows.is_empty()))
}
