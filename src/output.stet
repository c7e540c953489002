// Builds text from many short pieces. Each piece is stored whole, with its padding, and the next
// one overwrites the padding, so there's no branch on how long it is.

// A short text, padded to n bytes.
pub data Snippet<n> { bytes: [u8; n], size: u8 }

pub fn snippet<n>(text: Str) -> Snippet<n> {
  require text.size <= n < 256

  var bytes = [u8(0); n]
  bytes[..text.size].copy_from(text.bytes)
  Snippet { bytes, size: u8(text.size) }
}

// The text is `bytes[..size]`. Whatever adds to it has to call `make_room` first, and count
// padding.
pub type Output { bytes: List<u8> = [], size: Size = 0 }

pub fn Output.new() -> Output { Output {} }

pub inline fn Output.make_room(edit self, more: Size) {
  if @size + more > @bytes.size { @bytes.grow_to(@size + more + @size / 4, 0) }
}

pub inline fn Output.add<n>(edit self, piece: Snippet<n>) {
  @bytes[@size..@size + n].copy_from(piece.bytes)
  @size += piece.size
}

// Adds the first `size` bytes of a word, lowest first.
pub inline fn Output.add_word(edit self, word: u64, size: Int) {
  require 0 <= size <= 8

  @bytes.store_le64(@size, word)
  @size += size
}

pub inline fn Output.add_bytes(edit self, text: [u8]) {
  @bytes[@size..@size + text.size].copy_from(text)
  @size += text.size
}

pub fn Output.into_bytes(take self) -> List<u8> {
  var bytes = take @bytes
  bytes.truncate(@size)
  bytes
}

pub const zeros: u64 = 0x3030_3030_3030_3030

// Returns the values of the eight digits, with the first in the lowest byte. Each multiplication
// divides several fields at once, by 100 and then by 10.
pub inline fn eight_digits(number: u32) -> u64 {
  require number < 100_000_000

  fours = u64(number / 10_000) | (u64(number % 10_000) << 32)
  hundreds = ((fours * 10_486) >> 20) & 0x7f_0000_007f
  pairs = hundreds | ((fours -% hundreds * 100) <<% 16)
  tens = ((pairs *% 103) >> 10) & 0x000f_000f_000f_000f
  tens | ((pairs -% tens * 10) <<% 8)
}

// Needs 24 bytes of room.
pub inline fn Output.add_number(edit self, number: Size) {
  if number >= 100_000_000 { return @add_bytes("{number}".bytes) }

  digits = eight_digits(u32(number))
  skipped = min(digits.trailing_zeros() / 8, 7)
  @add_word((digits | zeros) >> (8 * skipped), 8 - skipped)
}
