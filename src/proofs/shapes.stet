// Shows that the vector code reads a cell as its Figures say, and so as the plain parser does.
part of shapes

spec fn digits_in(text: [u8]) -> [u8] { text.filter(byte => byte.is_digit()) }

proof fn digits_keep_their_order(text: [u8]) {
  claim every at, byte in text {
    if byte.is_digit() {
      digits_in(text[..at]).size < digits_in(text).size
        and digits_in(text)[digits_in(text[..at]).size] == byte
    }
  } by {
    prove digits_in(text)
      == digits_in(text[..at]) + digits_in([text[at]]) + digits_in(text[at + 1..])
  }
}

// Whether the shape takes the digit for a place from where it is in the cell.
spec fn Shape.takes(self, place: Int, cell: [u8], text: [u8], outline: Outline) -> Bool {
  require 0 <= place < place_count

  source = figures.source_of(outline.numbers, place) else return @kept[place] == 0
  at = Int(@sources[place])
  @kept[place] == 15
    and source < text.size
    and at < cell.size
    and cell[at].is_digit()
    and digits_in(cell[..at]).size == digits_in(text[..source]).size
}

spec fn Shape.reads(self, cell: [u8], text: [u8], outline: Outline) -> Bool {
  outline.flaw is none and have_places(outline.numbers) and every k in 0..16 {
    @fixed[k] == (if k == flags_place { flags_for(outline) } else { 0 })
      and if k < place_count { @takes(k, cell, text, outline) } else { @kept[k] == 0 }
  }
}

spec fn byte_of(word: u32, at: Int) -> Int {
  require 0 <= at < 4

  (word >> (8 * at)) & 255
}

spec fn has_four_digits(word: u32) -> Bool {
  byte_of(word, 0) <= 9
    and byte_of(word, 1) <= 9
    and byte_of(word, 2) <= 9
    and byte_of(word, 3) <= 9
}

spec fn figures_of(words: [u32; 4]) -> Figures {
  Figures {
    whole: 1000 * byte_of(words[0], 0)
      + 100 * byte_of(words[0], 1)
      + 10 * byte_of(words[0], 2)
      + byte_of(words[0], 3),
    first_pair: 10 * byte_of(words[1], 0) + byte_of(words[1], 1),
    second_pair: 10 * byte_of(words[1], 2) + byte_of(words[1], 3),
    rest: 1000 * byte_of(words[2], 0)
      + 100 * byte_of(words[2], 1)
      + 10 * byte_of(words[2], 2)
      + byte_of(words[2], 3),
  }
}

spec fn notation_in(flags: u32) -> Notation {
  if has(flags, in_seconds) {
    :seconds
  } else if has(flags, in_minutes) {
    :minutes
  } else {
    :degrees
  }
}

spec fn LanePair.follows(self, figures: Figures, notation: Notation, is_below_zero: Bool) -> Bool {
  @written == (signed(figures.written(notation), is_below_zero) else nowhere)
    and @misread == (signed(figures.misread(notation), is_below_zero) else nowhere)
}
