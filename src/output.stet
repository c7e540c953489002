// Builds text from many short pieces. Each piece is stored whole, with its padding, and the next
// one overwrites the padding, so there's no branch on how long it is.

// A short text, padded to n bytes.
pub data Snippet<n> { bytes: [u8; n], size: u8 }

pub spec fn Snippet.text<n>(self) -> [u8] { @bytes[..min(Int(@size), n)] }

pub fn snippet<n>(text: Str) -> Snippet<n> {
  require text.size <= n < 256

  var bytes = [u8(0); n]
  bytes[..text.size].copy_from(text.bytes)
  Snippet { bytes, size: u8(text.size) }
}

pub spec fn byte_of(word: u64, at: Int) -> Int {
  require 0 <= at < 8

  (word >> (8 * at)) & 255
}

// Adds the first `size` bytes of a word, lowest first. There has to be room for all eight.
pub inline fn Snippet.add_word<n>(edit self, word: u64, size: Int) {
  claim @size == old @size + size and old @size + 8 <= n
  claim every at in 0..old @size { @bytes[at] == (old @bytes)[at] }
  claim every k in 0..8 { @bytes[old @size + k] == byte_of(word, k) }

  @bytes.store_le64(@size, word)
  @size += u8(size)
}

pub type Output { pub readonly bytes: List<u8> }

pub fn Output.new(expected_size: Size) -> Output {
  var bytes = List<u8>()
  bytes.reserve(expected_size)
  Output { bytes }
}

// Adds the first `size` bytes of `padded`.
pub inline fn Output.add_start(edit self, padded: [u8], size: Size) {
  end = @bytes.size + size
  @bytes.extend(padded)
  @bytes.truncate(end)
}

pub inline fn Output.add<n>(edit self, piece: Snippet<n>) {
  claim @bytes == old @bytes + piece.text()

  @add_start(piece.bytes, piece.size)
}

pub inline fn Output.add_bytes(edit self, text: [u8]) { @bytes.extend(text) }

pub fn Output.into_bytes(take self) -> List<u8> { take @bytes }

pub const zeros: u64 = 0x3030_3030_3030_3030

const digit_triples: List<u32> =
  List.filled_by(1000, n => u32(n / 100 + n / 10 % 10 * 256 + n % 10 * 65_536))

// The number that a word's bytes make, as eight digits.
pub spec fn number_in(word: u64) -> Int {
  10_000_000 * byte_of(word, 0)
    + 1_000_000 * byte_of(word, 1)
    + 100_000 * byte_of(word, 2)
    + 10_000 * byte_of(word, 3)
    + 1000 * byte_of(word, 4)
    + 100 * byte_of(word, 5)
    + 10 * byte_of(word, 6)
    + byte_of(word, 7)
}

pub spec fn spells(word: u64, number: Int) -> Bool {
  number_in(word) == number and every k in 0..8 { byte_of(word, k) <= 9 }
}

// These return the digits' values, with the first in the lowest byte. `zeros` makes them text.
pub inline fn three_digits(number: u32) -> u64 {
  claim number < 1000 and result < 1 << 24 and spells(result, number * 100_000)

  digit_triples[number]
}

pub inline fn six_digits(number: u32) -> u64 {
  claim result < 1 << 48 and spells(result, number * 100)

  three_digits(number / 1000) | (three_digits(number % 1000) << 24)
}

pub inline fn eight_digits(number: u32) -> u64 {
  require number < 100_000_000
  claim spells(result, number)

  (three_digits(number / 1_000_000) >> 8) | (six_digits(number % 1_000_000) << 16)
}

pub inline fn Output.add_number(edit self, number: Size) {
  if number >= 100_000_000 { return @add_bytes("{number}".bytes) }

  digits = eight_digits(u32(number))
  skipped = min(digits.trailing_zeros() / 8, 7)
  var piece = Snippet { bytes: [u8(0); 8], size: 0 }
  piece.add_word((digits | zeros) >> (8 * skipped), 8 - skipped)
  @add(piece)
}
