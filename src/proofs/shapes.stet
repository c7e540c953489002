// Shows that the vector code reads a cell as its Figures say, and so as the plain parser does.
part of shapes

spec fn digits_in(text: [u8]) -> [u8] { text.filter(byte => byte.is_digit()) }

proof fn digits_keep_their_order(text: [u8]) {
  claim every at, byte in text {
    if byte.is_digit() {
      digits_in(text[..at]).size < digits_in(text).size
        and digits_in(text)[digits_in(text[..at]).size] == byte
    }
  }
}

spec fn shape_of(cell: [u8]) -> [u8] {
  cell.map(byte => if byte.is_digit() { u8('0') } else { byte })
}

// Whether it matches the cells of this shape, and takes nothing from them but digits.
spec fn Shape.is_for(self, cell: [u8]) -> Bool {
  @matcher.is_for(cell, true) and every k in 0..16 {
    @kept[k] == 0
      or @kept[k] == 15
        and @fixed[k] == 0
        and @sources[k] < cell.size
        and cell[@sources[k]].is_digit()
  }
}

spec fn Shape.is_learned(self) -> Bool {
  example = @matcher.example()
  example.size > 0 and has_shape(example, example) and @is_for(example) and learn(example) == self
}

spec fn Shape.pick(self, cell: [u8], k: Int) -> u8 {
  require 0 <= k < 16

  if @kept[k] != 0 and @sources[k] < cell.size { cell[@sources[k]] -% '0' } else { @fixed[k] }
}

spec fn Shape.pick_all(self, cell: [u8]) -> Digits {
  claim every k in 0..16 { result[k] == @pick(cell, k) }

  var digits = unread
  for k in 0..16 { digits[k] = @pick(cell, k) }
  digits
}

proof fn picks_its_digits(shape: Shape, text: [u8], size: Int) {
  require shape.is_learned(), 0 < size <= text.size == matcher_size
  require shape_of(text[..size]) == shape.matcher.example()
  claim shape.digits(text) == digits_of(text[..size])

  prove every k in 0..16 { shape.digits(text)[k] == shape.pick(text[..size], k) }
}

// Whether the shape takes the digit for a place from where it is in the cell.
spec fn Shape.takes(self, place: Int, cell: [u8], text: [u8], outline: Outline) -> Bool {
  require 0 <= place < place_count

  source = figures.source_of(outline.numbers, place) else return @kept[place] == 0
  at = Int(@sources[place])
  @kept[place] == 15
    and source < text.size
    and at < cell.size
    and cell[at].is_digit()
    and digits_in(cell[..at]).size == digits_in(text[..source]).size
}

spec fn Shape.reads(self, cell: [u8], text: [u8], outline: Outline) -> Bool {
  outline.flaw is none and have_places(outline.numbers) and every k in 0..16 {
    @fixed[k] == (if k == flags_place { flags_for(outline) } else { 0 })
      and if k < place_count { @takes(k, cell, text, outline) } else { @kept[k] == 0 }
  }
}

spec fn byte_of(word: u32, at: Int) -> Int {
  require 0 <= at < 4

  (word >> (8 * at)) & 255
}

spec fn has_four_digits(word: u32) -> Bool {
  byte_of(word, 0) <= 9
    and byte_of(word, 1) <= 9
    and byte_of(word, 2) <= 9
    and byte_of(word, 3) <= 9
}

spec fn figures_of(words: [u32; 4]) -> Figures {
  Figures {
    whole: 1000 * byte_of(words[0], 0)
      + 100 * byte_of(words[0], 1)
      + 10 * byte_of(words[0], 2)
      + byte_of(words[0], 3),
    first_pair: 10 * byte_of(words[1], 0) + byte_of(words[1], 1),
    second_pair: 10 * byte_of(words[1], 2) + byte_of(words[1], 3),
    rest: 1000 * byte_of(words[2], 0)
      + 100 * byte_of(words[2], 1)
      + 10 * byte_of(words[2], 2)
      + byte_of(words[2], 3),
  }
}

spec fn notation_in(flags: u32) -> Notation {
  if has(flags, in_seconds) {
    :seconds
  } else if has(flags, in_minutes) {
    :minutes
  } else {
    :degrees
  }
}

spec fn LanePair.follows(self, figures: Figures, notation: Notation, is_below_zero: Bool) -> Bool {
  @written == (signed(figures.written(notation), is_below_zero) else nowhere)
    and @misread == (signed(figures.misread(notation), is_below_zero) else nowhere)
}

proof fn shapes_have_as_many_digits(cell: [u8], shape: [u8]) {
  require has_shape(cell, shape)
  claim every end in 0..cell.size + 1 {
    digits_in(cell[..end]).size == digits_in(shape[..end]).size
  }
}

proof fn takes_the_right_digit(
  shape: Shape,
  cell: [u8],
  text: [u8],
  shape_text: [u8],
  outline: Outline,
  place: Int,
) {
  require 0 <= place < place_count, shape.fixed[place] == 0, outline.numbers.are_in(text)
  require shape.takes(place, shape_of(cell), shape_text, outline)
  require has_shape(text, shape_text), digits_in(text) == digits_in(cell)
  claim shape.pick(cell, place) == digit_in(text, outline.numbers, place)

  shapes_have_as_many_digits(cell, shape_of(cell))
  shapes_have_as_many_digits(text, shape_text)
  digits_keep_their_order(cell)
  digits_keep_their_order(text)
}

proof fn words_have_their_bytes(digits: Digits) {
  claim every k in 0..16 { byte_of(words_of(digits)[k / 4], k % 4) == digits[k] }
}

proof fn follows_its_figures(digits: Digits, text: [u8], outline: Outline) {
  require outline.flaw is none,
    have_places(outline.numbers),
    digits[flags_place] == flags_for(outline)
  require every place in 0..place_count { digits[place] == digit_in(text, outline.numbers, place) }
  claim are_unread(digits) == notation.is_out_of_range(text, outline)
  claim every plain: Coordinate {
    if plain.is_read_from(text, outline) { are_read_as(digits, plain) }
  }

  words_have_their_bytes(digits)
  words = words_of(digits)
  prove has_four_digits(words[0]) and has_four_digits(words[1]) and has_four_digits(words[2])
  prove figures_of(words) == figures_in(text, outline.numbers)
  prove words[3] & 255 == flags_for(outline)
  prove notation_in(words[3]) == outline.numbers.last
    and has(words[3], is_negative) == outline.is_negative
  prove is_marked(digits, :latitude) == (outline.axis == :latitude)
  prove is_marked(digits, :longitude) == (outline.axis == :longitude)
  prove notations_of(digits)
    == (outline.numbers.last, figures_in(text, outline.numbers).misread_in(outline.numbers))
}
