fn key_for(cell: Str) -> Key<32> { key_of<32>((cell + ",".repeat(32)).bytes, cell.size) }

test "a key is found only for the same cell" {
  var known = Spellings<32, Int>.new()
  cells = ["", "a", "a\u{0}", "a,", "x".repeat(32)]
  for at, cell in cells {
    expect known.find(key_for(cell)) is none
    expect known.add(key_for(cell), at) == at
  }

  for at, cell in cells { expect known.find(key_for(cell)) == at }
}

test "keys are declined when they crowd a slot or the table, and never confused" {
  var known = Spellings<32, Int>.new()
  prefix = each("", "x".repeat(24))
  added = List.filled_by(2 * max_entries, n => known.add(key_for("{prefix}{n}"), n))
  expect known.entries.size == if prefix.is_empty() { max_entries } else { max_probes }
  for n, at in added {
    expect known.find(key_for("{prefix}{n}")) == at
    expect at is not some(index) or known.entries[index].value == n
  }
}
