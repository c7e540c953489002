table Piece | text: Str {
  letter    | "a"
  word      | "a longer word"
  line_feed | "\n"
}

type Capacity = Int where 1 <= it <= 20

test "every byte comes through once, in whole lines" (pieces: List<Piece>, capacity: Capacity) {
  input = pieces.map(piece => piece.text).join("")
  var feed = Feed.new(0, capacity), seen = List<u8>()
  while not feed.is_finished() {
    feed.refill((at, edit into) => {
      more = input.bytes[at..].first_items(into.size)
      into[..more.size].copy_from(more)
      more.size
    })

    lines = feed.lines()
    expect lines.bytes[lines.start - 1] == '\n' and lines.bytes[lines.end - 1] == '\n'
    expect lines.start >= margin and lines.end + margin <= lines.bytes.size
    seen.extend(lines.text())
    feed.skip(Progress { size: lines.text().size, line_count: 0 })
  }

  expect seen
    == (if input.is_empty() or input.ends_with("\n") { input } else { input + "\n" }).bytes
}
