// Generates tables that favor whatever a fast reader could get wrong.
import sim

pub const boxes = """
  region,south,north,west,east
  Kenya,-4.7,5.1,33.9,41.9
  Perú,-18.4,0,-81.4,-68.6
  Fiji,-21,-12.4,176.8,-178
  Gulf of Guinea,-2,6,-2,9
  "Congo, Republic of the",-5,3.7,11.2,18.7
  The islands whose name is too long to fit in even the widest of vectors,1,5,1,5
  """

fn is_rare(one_in: Int) -> Bool { Sim.below(one_in) == 0 }

fn pick(choices: [Str]) -> Text { choices[Sim.below(choices.size)] }

fn digits(count: Int) -> Text {
  List.filled_by(count, _ => pick(["0", "0", "5", "6", "9", "{Sim.below(10)}"])).join("")
}

fn any_decimals() -> Text {
  if is_rare(3) {
    ""
  } else {
    pick([".", ".", ".", ","]) + digits(1 + Sim.below(1 + Sim.below(12)))
  }
}

fn any_sixtieths() -> Text {
  pick(["0", "00", "5", "30", "59", "60", "61", "99", digits(2), digits(3)])
}

// Returns a cell that's usually a coordinate.
pub fn any_coordinate() -> Text {
  if is_rare(20) {
    return pick(["", "", " ", "?", "12.", "-12N", "1\u{0}", "1e5", ".5", "\u{a0}"])
  }

  degrees = pick(["0", "1", "3", "4", "04", "13", "17", "36", "70", "179", "180", "181", "0003"])
  space = pick(["", "", "", "", " ", "\t", "\u{a0}"])
  minutes = "{degrees}{pick(["°", "°", "º", ":", " "])}{space}{any_sixtieths()}"
  mark = pick(["'", "′", " "])
  size = match Sim.below(4) {
    0 => "{minutes}{any_decimals()}{mark}"
    1 => "{minutes}{mark}{any_sixtieths()}{any_decimals()}{pick(["\"", "\"", "\u{2033}", "''"])}"
    else => degrees + any_decimals()
  }

  match Sim.below(5) {
    0 => "{size}{space}{pick(["N", "S", "E", "W", "s"])}"
    1 => "{pick(["-", "−", "+", "S ", "E"])}{size}"
    2 => "-{size}"
    else => size
  }
}

fn any_region() -> Text {
  if not is_rare(4) { return pick(["Gulf of Guinea", "Kenya"]) }
  pick([
    "Perú",
    "PERÚ",
    " kenya",
    "Fiji",
    "Gulf\u{a0}of  Guinea",
    "gulf\tof\nguinea",
    "Gulfof Guinea",
    "Gulfof\u{2009} Guinea",
    "Congo, Republic of the",
    "Chad",
    "chad ",
    "",
    "\u{200b}",
    "The islands whose name is too long to fit in even the widest of vectors",
  ])
}

fn any_words() -> Text {
  if not is_rare(4) { return pick(["A-1", "Carabus auratus", "Cusco, 3 km N"]) }
  pick([
    "",
    " B ",
    "Å",
    "D\u{a0}",
    "\u{feff}C",
    "a;b|c",
    "5\" pipe",
    "the \"old\" road,",
    "two\nlines",
    "\u{7f}",
    "x\r\n1,2,Kenya,3\n",
    "\u{202e}\u{1b}",
    "ไทย 한 🐞",
    "long ".repeat(Sim.below(60)),
  ])
}

fn any_batch() -> Text {
  pick([
    "Li",
    "LI ",
    "Wu",
    "Åberg",
    "åBERG",
    "\u{1b}",
    "",
    "O\"Neil, J",
    "O\"Neil,\u{a0} J",
    "batch ".repeat(12),
  ])
}

// How one table is typed.
data Style { separator: Text, line_end: Text, quotes_all: Bool, doubles_quotes: Bool }

fn Style.typed(self, cell: Str) -> Text {
  needs_quotes = cell.contains(@separator) or cell.has('\n') or (@doubles_quotes and cell.has('"'))
  if not needs_quotes and not @quotes_all { return cell }
  quoted = "\"{cell.replace("\"", "\"\"")}\""
  if is_rare(30) { pick([" {quoted}", "{quoted}\t"]) } else { quoted }
}

fn Style.line(self, cells: [Text]) -> Text {
  cells.map(cell => @typed(cell)).join(@separator) + @line_end
}

// Returns a table that's usually valid.
pub fn any_table(row_count: Int) -> List<u8> {
  style = Style {
    separator: pick([",", ",", ";", "\t"]),
    line_end: if is_rare(20) { pick(["\r", "\r\r\n"]) } else { pick(["\n", "\n", "\r\n"]) },
    quotes_all: is_rare(5),
    doubles_quotes: is_rare(3),
  }

  var headings: List<Text> = ["region", "lat", "lon"]
  for heading in ["id", "batch", "notes"] {
    if not is_rare(4) { headings.insert(Sim.below(headings.size + 1), heading) }
  }

  var text = pick(["", "", "", "\u{feff}", "\n \n"]) + style.line(headings), batch = any_batch()
  for _ in 0..row_count {
    if is_rare(8) { batch = any_batch() }
    var cells = headings.map(heading => match heading {
      "region" => any_region()
      "lat" | "lon" => any_coordinate()
      "batch" => batch
      else => any_words()
    })

    if is_rare(30) { cells.truncate(Sim.below(cells.size)) }
    if is_rare(30) { cells.push(pick(["", " ", "x"])) }
    if is_rare(40) { cells = cells.map(_ => pick(["", "", "\u{200b}"])) }
    text.add(style.line(cells))
  }

  var bytes = text.into_bytes()
  if is_rare(3) { bytes.pop() }
  while is_rare(4) {
    damage: [u8] = ['"', '"', '"', '\r', '\n', ',', ' ', 0x80, 0xc3, 0xe0, 0xff]
    bytes.insert(Sim.below(bytes.size + 1), damage[Sim.below(damage.size)])
  }

  bytes
}

// The rest make simple tables, for a test to alter in a way whose answer it knows.

pub fn any_headings() -> List<Text> {
  var headings: List<Text> = ["region", "lat", "lon"]
  for n in 0..1 + Sim.below(4) { headings.insert(Sim.below(headings.size + 1), "notes {n}") }
  headings
}

// Returns a record that can be tested, with `notes` in its other cells.
pub fn any_record(headings: [Text], notes: [Str]) -> List<Text> {
  headings.map(heading => match heading {
    "region" => sim.one_of(["Kenya", "Fiji"])
    "lat" | "lon" => sim.one_of(["1", "36.5", "1°2'3", "1°2'3\""])
    else => sim.one_of(notes)
  })
}

pub fn typed(rows: [List<Text>], separator: Str) -> Text {
  line_end = sim.one_of(["\n", "\r\n", "\r"])
  rows.map(row => row.join(separator) + line_end).join("")
}
