// Remembers something about each short cell that has been seen, and finds it again with one hash
// and one vector comparison.
import masks

// A Matcher is one vector of AVX2.
pub const matcher_size = 32

// Matches the cells of one size whose every byte is from `lowest` to `lowest + spread`.
pub data Matcher { lowest: [u8; matcher_size], spread: [u8; matcher_size], size: Int }

pub const no_matcher = Matcher {
  lowest: [0; matcher_size],
  spread: [0; matcher_size],
  size: Int.min_value(),
}

// The cell that it was made from.
pub spec fn Matcher.example(self) -> [u8] {
  if 0 <= @size <= matcher_size { @lowest[..@size] } else { [] }
}

pub spec fn Matcher.is_for(self, cell: [u8], any_digits: Bool) -> Bool {
  @size == cell.size <= matcher_size and @example() == cell and every k in 0..matcher_size {
    @spread[k] == if k >= cell.size { 255 } else if any_digits and cell[k] == '0' { 9 } else { 0 }
  }
}

// With `any_digits`, each of the cell's zeros stands for any digit. A long cell's matcher accepts
// nothing.
pub fn matcher_for(cell: [u8], any_digits: Bool) -> Matcher {
  claim if cell.size > matcher_size {
    result == no_matcher
  } else {
    result.is_for(cell, any_digits)
  }

  if cell.size > matcher_size { return no_matcher }

  var matcher = Matcher { ..no_matcher, spread: [255; matcher_size], size: cell.size }
  for k, byte in cell {
    matcher.lowest[k] = byte
    matcher.spread[k] = if any_digits and byte == '0' { 9 } else { 0 }
  }

  matcher
}

// `text` starts with a cell of `size` bytes, and may go on past it.
pub inline fn Matcher.matches(self, text: [u8], size: Int) -> Bool {
  require text.size >= matcher_size
  claim result
    == (size == @size and every k in 0..matcher_size { text[k] -% @lowest[k] <= @spread[k] })

  // A name's matcher accepts only that name.
  claim if result and @is_for(@example(), false) { text[..size] == @example() }

  masks.bitmask_x32(k => text[k] -% @lowest[k] <= @spread[k]) == u32.max_value() and size == @size
}

const slot_bits = 12
const slot_count = 1 << slot_bits
const max_entries = slot_count / 4

pub inline fn slot_for(hash: u64) -> Int {
  Int((hash *% 0x9e37_79b9_7f4a_7c15) >> (64 - slot_bits))
}

// A slot holds the entry that was last asked for with its hash. That's only a guess, which the
// caller checks by a Matcher, so a poor hash can cost time but can't give a wrong answer.
pub type Spellings<T> {
  slots: [u16; slot_count] = [0; slot_count],
  pub readonly by_spelling: Map<List<u8>, u16> = Map(),
  pub entries: List<T>,
}

// `blank` is the entry at index 0, which stands for any spelling that there's no entry for.
pub fn Spellings.new<T>(take blank: T) -> Spellings<T> { Spellings { entries: [blank] } }

pub inline fn Spellings.guess<T>(self, hash: u64) -> u16 { @slots[slot_for(hash)] }

pub fn Spellings.is_full<T>(self) -> Bool { @by_spelling.size >= max_entries }

// Returns the index of the spelling's entry, and makes that the guess for its hash.
pub fn Spellings.find<T>(edit self, hash: u64, spelling: [u8], make: fn() -> T?) -> Size {
  at = @by_spelling.get(spelling) else {
    if @is_full() { return 0 }
    var added: u16 = 0
    if make() is some(entry) {
      added = u16(@entries.size)
      @entries.push(entry)
    }

    @by_spelling[spelling] = added
    added
  }

  if at != 0 { @slots[slot_for(hash)] = at }
  at
}
