fn fits(cell: Str, example: Str, any_digits: Bool) -> Bool {
  matcher_for(example.bytes, any_digits).matches((cell + ",".repeat(32)).bytes, cell.size)
}

test "a name's matcher accepts only the same cell" {
  cells = ["", "a", "a\u{0}", "a,", "a0", "a1", "x".repeat(32)]
  (cell, example) = (each(cells), each(cells))
  expect fits(cell, example, false) == (cell == example)
  expect not no_matcher.matches([u8(0); 32], each(0..=32))
  expect not fits("x".repeat(33), "x".repeat(33), false)
}

test "a shape's matcher accepts any digits, and nothing else" {
  expect fits(each("-0.0", "-9.5"), "-0.0", true)
  expect not fits(each("-/.0", "-:.0", "+1.0", "-1,0", "-1.00", "-1."), "-0.0", true)
}

test "spellings that share a hash are never confused, and are declined when the table is full" {
  var known = Spellings<Int>.new(-1)
  for _ in 0..2 {
    for n in 0..2 * max_entries {
      at = known.find(u64(n % 3), "{n}".bytes, () => if n % 5 == 0 { none } else { n })
      expect known.entries[at] == if n < max_entries and n % 5 != 0 { n } else { -1 }
      expect at == 0 or known.guess(u64(n % 3)) == at
    }
  }
}
