import system { FakeStdout }

with Stdout, Console = FakeStdout.new()

test "pieces of any size come out whole and in order" {
  sizes = [each(0, 1, block_size - 1, block_size), each(1, block_size, 2 * block_size + 1), 5]
  var out = Printer.new(), expected = List<u8>()
  for at, size in sizes {
    piece = "{at}".repeat(size)
    out.add(piece.bytes)
    expected.extend(piece)
  }

  out.finish()
  expect Stdout.write_unbuffered.calls.flat_map(call => copy call.args.data) == expected
}
