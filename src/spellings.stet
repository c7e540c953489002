// Remembers something about each short cell that has been seen, and finds it again with one hash
// and one vector comparison.
import hint

// A cell of up to n bytes, padded with line feeds, which no cell of a Grid has.
pub data Key<n> { bytes: [u8; n] }

// `text` starts with the cell, and may go on past it.
pub inline fn key_of<n>(text: [u8], size: Int) -> Key<n> {
  require n <= 64, 0 <= size <= n, text.size >= n

  var bytes = [u8(0); n]
  for k in 0..n {
    bytes[k] = if u8(k) < u8(size) { text[k] } else { '\n' }
  }

  Key { bytes }
}

pub inline fn Key.matches<n>(self, other: Key<n>) -> Bool {
  var differences: u64 = 0
  for k in 0..n {
    differences |= if @bytes[k] != other.bytes[k] { u64(1) << k } else { 0 }
  }

  differences == 0
}

const slot_bits = 12
const slot_count = 1 << slot_bits
const max_entries = slot_count / 4

// Only a key's first bytes are hashed, so many keys could share a slot. The rest aren't remembered.
const max_probes = 8

inline fn Key.slot<n>(self) -> Size {
  require n >= 24

  words =
    @bytes.load_le64(0) ^ @bytes.load_le64(8).rotate_left(21) ^ @bytes.load_le64(16).rotate_left(42)
  Int((words *% 0x9e37_79b9_7f4a_7c15) >> (64 - slot_bits))
}

pub data Entry<n, V> { key: Key<n>, value: V }

// This is only a cache, so it may decline a key.
pub type Spellings<n, V> {
  slots: [u16; slot_count] = [0; slot_count],  // One more than an index into `entries`, or zero.
  pub entries: List<Entry<n, V>> = [],
}

pub fn Spellings.new<n, V>() -> Spellings<n, V> { Spellings {} }

// Returns an index into `entries`.
pub inline fn Spellings.find<n, V>(self, key: Key<n>) -> Size? {
  home = key.slot()
  var slot = home
  while slot < home + max_probes {
    at = Int(@slots[slot % slot_count]) - 1
    if at < 0 { return none }
    if @entries[at].key.matches(key) { return at }
    hint.cold_path()
    slot += 1
  }

  none
}

pub fn Spellings.is_full<n, V>(self) -> Bool { @entries.size == max_entries }

// Returns the new entry's index, if there's room for it.
pub fn Spellings.add<n, V>(edit self, key: Key<n>, take value: V) -> Size? {
  if @is_full() { return none }

  for slot in key.slot()..key.slot() + max_probes {
    if @slots[slot % slot_count] != 0 { continue }
    @entries.push(Entry { key, value })
    @slots[slot % slot_count] = u16(@entries.size)
    return @entries.size - 1
  }

  none
}
