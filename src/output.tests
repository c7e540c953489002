fn written(number: Size) -> List<u8> {
  var out = Output.new(0)
  out.add_number(number)
  out.into_bytes()
}

test "numbers are written in full" (number: Size, small: u32) {
  for n in [number, small % 100_000_000, 0, 10, 99_999_999, 100_000_000] {
    expect written(n) == "{n}".bytes
  }
}

test "every group of digits is written rightly" {
  for n in 1..10_000 { expect written(n * 10_001) == "{n * 10_001}".bytes }
}

test "padding is left out" {
  var out = Output.new(0)
  out.add(snippet<8>("é"))
  out.add_bytes("b".bytes)
  out.add(snippet<16>(""))
  var piece = snippet<16>("")
  piece.add_word(0x6463, 1)
  out.add(piece)
  expect out.into_bytes() == "ébc".bytes
}
