// Shows that an Outline doesn't depend on which digits a cell has, and what it is for a printed
// angle.
part of outlines

spec fn have_no_digits(marks: [Text]) -> Bool {
  every mark in marks {
    mark.size > 0 and every byte in mark.bytes { not byte.is_digit() }
  }
}

// From here on there's a lemma for each of the parser's functions, with a step for each call that
// the function makes. The prover could do without some of those, but they show why it holds.
proof fn same_mark(cell: [u8], shape: [u8], at: Int, marks: [Text]) {
  require has_shape(cell, shape), have_no_digits(marks)
  claim mark_end(cell, at, marks) == mark_end(shape, at, marks)

  if marks.size > 0 {
    prove appears_at(cell, marks[0].bytes, at) == appears_at(shape, marks[0].bytes, at)
    same_mark(cell, shape, at, marks[1..])
  }
}

proof fn same_spaces(cell: [u8], shape: [u8], at: Int) {
  require has_shape(cell, shape)
  claim spaces_end(cell, at) == spaces_end(shape, at)
  decreases max(cell.size - at, 0)

  same_mark(cell, shape, at, spaces)
  if mark_end(cell, at, spaces) != at { same_spaces(cell, shape, mark_end(cell, at, spaces)) }
}

proof fn same_digits(cell: [u8], shape: [u8], at: Size) {
  require has_shape(cell, shape)
  claim skip_digits(cell, at) == skip_digits(shape, at)
}

proof fn same_number(cell: [u8], shape: [u8], at: Size) {
  require has_shape(cell, shape)
  claim number_at(cell, at) == number_at(shape, at)

  same_digits(cell, shape, at)
  if skip_digits(cell, at) < cell.size { same_digits(cell, shape, skip_digits(cell, at) + 1) }
}

proof fn same_unit(cell: [u8], shape: [u8], number: Span, marks: [Text]) {
  require has_shape(cell, shape), have_no_digits(marks)
  claim skip_unit(cell, number, marks) == skip_unit(shape, number, marks)

  at = spaces_end(cell, number.end)
  same_spaces(cell, shape, number.end)
  same_mark(cell, shape, at, marks)
  same_spaces(cell, shape, mark_end(cell, at, marks))
}

proof fn same_numbers(cell: [u8], shape: [u8], start: Size) {
  require has_shape(cell, shape)
  claim numbers_at(cell, start) == numbers_at(shape, start)

  same_number(cell, shape, start)
  if number_at(cell, start) is some(degrees) {
    same_unit(cell, shape, degrees, degree_marks)
    second = skip_unit(cell, degrees, degree_marks)
    same_number(cell, shape, second)
    if number_at(cell, second) is some(minutes) {
      same_unit(cell, shape, minutes, minute_marks)
      third = skip_unit(cell, minutes, minute_marks)
      same_number(cell, shape, third)
      if number_at(cell, third) is some(seconds) { same_unit(cell, shape, seconds, second_marks) }
    }
  }
}

proof fn same_hemisphere(cell: [u8], shape: [u8], at: Size) {
  require has_shape(cell, shape)
  claim hemisphere_at(cell, at) == hemisphere_at(shape, at)

  same_spaces(cell, shape, at + 1)
}

proof fn same_sign(cell: [u8], shape: [u8], at: Size) {
  require has_shape(cell, shape)
  claim sign_at(cell, at) == sign_at(shape, at)

  same_spaces(cell, shape, at + 1)
  same_mark(cell, shape, at, minus_signs)
  same_spaces(cell, shape, mark_end(cell, at, minus_signs))
}

pub proof fn same_outline(cell: [u8], shape: [u8]) {
  require has_shape(cell, shape)
  claim outline_of(cell) == outline_of(shape)

  same_spaces(cell, shape, 0)
  start = skip_spaces(cell, 0)
  same_hemisphere(cell, shape, start)
  sign_start = hemisphere_at(cell, start).1
  same_sign(cell, shape, sign_start)
  numbers_start = sign_at(cell, sign_start).1
  same_numbers(cell, shape, numbers_start)
  if numbers_at(cell, numbers_start).1 is some(after) { same_hemisphere(cell, shape, after) }
}

proof fn finds_printed_number(cell: [u8], span: Span, mark: Str, marks: [Text]) {
  require span.is_printed_in(cell, span.start, mark), span.end + mark.size < cell.size
  require (mark, marks) == ("°", degree_marks)
    or (mark, marks) == ("′", minute_marks)
    or (mark, marks) == ("\u{2033}", second_marks)
  require cell[span.end + mark.size] is '0'..='9' | 'A'..='Z'
  claim number_at(cell, span.start) == span and skip_unit(cell, span, marks) == span.end + mark.size

  prove skip_digits(cell, span.start) == span.point
  prove span.end == span.point or skip_digits(cell, span.point + 1) == span.end
  prove mark_end(cell, span.end, spaces) == span.end by { unfold mark_end 6 }
  prove mark_end(cell, span.end, marks) == span.end + mark.size by { unfold mark_end 3 }
  prove mark_end(cell, span.end + mark.size, spaces) == span.end + mark.size by {
    unfold mark_end 6
  }
}

pub proof fn finds_printed_numbers(cell: [u8], numbers: Numbers, axis: Axis, is_negative: Bool) {
  require 0 < cell.size <= 64, numbers.are_printed_in(cell[..cell.size - 1])
  require cell[cell.size - 1] == (if is_negative { axis.negative } else { axis.positive })[0]
  claim outline_of(cell) == Outline { numbers, is_negative, axis }

  finds_printed_number(cell, numbers.degrees, "°", degree_marks)
  if numbers.last is not :degrees {
    finds_printed_number(cell, numbers.minutes, "′", minute_marks)
  }

  if numbers.last is :seconds {
    finds_printed_number(cell, numbers.seconds, "\u{2033}", second_marks)
  }

  prove mark_end(cell, 0, spaces) == 0 by { unfold mark_end 6 }
  prove mark_end(cell, 0, minus_signs) == 0 by { unfold mark_end 4 }
  prove numbers_at(cell, 0) == (numbers, some(cell.size - 1))
}
