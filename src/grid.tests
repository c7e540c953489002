import sim
import ./margins { cut_padded }

// Returns the rows that the vector code finds, and their size.
fn cut_rows(
  text: [u8],
  separator: csv.Separator = ',',
  after: [u8] = [],
) -> (List<List<Text>>, Size) {
  var grid = Grid.new(), rows = List<List<Text>>(), cells = List<Text>()
  _ = cut_padded(edit grid, text, separator, after)
  for row in 0..grid.row_count {
    grid.read_row(text, row, edit cells)
    rows.push(cells)
  }

  (rows, grid.size())
}

// Each row is tried at every place in a block.
fn second_row(line: [u8]) -> List<Text>? {
  rows = cut_rows(concat(["x".repeat(each(0..66)), "\n", line, "\n"])).0
  expect rows.size >= 1
  rows.get(1)
}

test "ordinary rows are answered by the vector code" {
  (line, cells) = each(
    ("a,,b\r", "a||b"),
    (`"Cusco, Perú",12°30'45"S,""`, `Cusco, Perú|12°30'45"S|`),
    (`"12°30'45""S","a,"," b "` + "\r", `12°30'45"S|a,| b `),
    ("ไทย,🐞", "ไทย|🐞"),
    (",".repeat(70), "|".repeat(70)),
  )
  expect second_row(line.bytes)?.join("|") == cells
}

test "doubtful rows are left to the library" {
  expect second_row(each("\"a\nb\"", `a, "b"`, `"a" ,b`, `"a"b`, `"a`).bytes) is none
}

test "lone CRs and bytes that aren't UTF-8 are left to the library" {
  wrong: List<List<u8>> = [
    ['\r', 'a'],
    [0x80],
    [0xc3],
    [0xc3, 0xa9, 0xa9],
    [0xe2, 0x80],
    [0xc0, 0x80],
    [0xc1, 0xbf],
    [0xe0, 0x80, 0x80],
    [0xed, 0xa0, 0x80],
    [0xf4, 0x90, 0x80, 0x80],
    [0xf0, 0x9f, 0x90],
    [0xff],
  ]
  expect cut_rows(concat(["x".repeat(each(0..66)), each(wrong), "\n"])).0 == []
}

test "a long text is cut a window at a time" {
  (rows, size) = cut_rows("\n".repeat(window + 1).bytes)
  expect rows.size == window and size == window
  expect cut_rows(("x".repeat(window) + "\n").bytes).0 == []
}

test "no kind of space is missed after an opening quote" {
  for code in 0..=0xffff {
    char = Char.of(u32(code)) else continue
    if "{char}".is_blank() { expect may_follow_ditto("{char}"[0], ',') }
  }
}

test "two ditto marks are noticed at every place in a block" {
  cell = each(`","`, `",a,"`, `" , "`, "\"\u{a0},\u{3000}\"", `","","`)
  text = "x".repeat(each(0..66)) + ",{cell},\n\"Åberg, J\",\"a,\",\"\",5\",\n"
  var grid = Grid.new()
  _ = cut_padded(edit grid, text)
  expect grid.row_count == 0 or grid.may_have_dittos(text, 0, ',')
  expect grid.row_count < 2 or not grid.may_have_dittos(text, 1, ',')
}

fn any_cell(separator: Str) -> Text {
  words = List
    .filled_by(Sim.below(4), _ => sim.one_of([
      "a",
      "é",
      "\"",
      " ",
      "\t",
      separator,
      "some more words",
    ]))
    .join("")
  match Sim.below(12) {
    0 => words
    1 => "\"{words}\"{sim.one_of(["", "\r", "\n", " "])}"
    2..=5 => "\"{words.replace("\"", "\"\"")}\""
    6 | 7 => "1'2\"S"
    else => "plain"
  }
}

test "the rows that are found are the library's" (cell_count: u8, after: List<u8>) {
  separator = sim.one_of([csv.Separator(','), csv.Separator('\t')])
  var text = ""
  for _ in 0..cell_count % 64 {
    text.add(any_cell("{Char(separator)}"))
    text.add(sim.one_of(["\n", "\r\n", "{Char(separator)}", "{Char(separator)}"]))
  }

  text.add("\n")
  trace(text)
  (rows, size) = cut_rows(text.bytes, separator, after)
  leniency = csv.Leniency { quotes: :allow_bare, trim_around_quotes: true }
  strict = csv.repair("\n{text[..size]}", separator, leniency)
  expect rows.filter(row => row != [""]) == csv.rows(strict, separator).filter(row => row != [""])
  expect rows.size == text[..size].count("\n")
}
