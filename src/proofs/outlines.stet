// Shows that an Outline doesn't depend on which digits a cell has.
part of outlines

spec fn have_no_digits(marks: [Text]) -> Bool {
  every mark in marks {
    mark.size > 0 and every byte in mark.bytes { not byte.is_digit() }
  }
}

proof fn same_mark(cell: [u8], shape: [u8], at: Int, marks: [Text]) {
  require has_shape(cell, shape), have_no_digits(marks)
  claim mark_end(cell, at, marks) == mark_end(shape, at, marks)

  if marks.size > 0 {
    prove appears_at(cell, marks[0].bytes, at) == appears_at(shape, marks[0].bytes, at)
    same_mark(cell, shape, at, marks[1..])
  }
}

proof fn same_spaces(cell: [u8], shape: [u8], at: Int) {
  require has_shape(cell, shape)
  claim spaces_end(cell, at) == spaces_end(shape, at)
  decreases max(cell.size - at, 0)

  same_mark(cell, shape, at, spaces)
  if mark_end(cell, at, spaces) != at { same_spaces(cell, shape, mark_end(cell, at, spaces)) }
}

proof fn same_digits(cell: [u8], shape: [u8], at: Size) {
  require has_shape(cell, shape)
  claim skip_digits(cell, at) == skip_digits(shape, at)
}

proof fn same_number(cell: [u8], shape: [u8], at: Size) {
  require has_shape(cell, shape)
  claim number_at(cell, at) == number_at(shape, at)

  same_digits(cell, shape, at)
  if skip_digits(cell, at) < cell.size { same_digits(cell, shape, skip_digits(cell, at) + 1) }
}

proof fn same_unit(cell: [u8], shape: [u8], number: Span, marks: [Text]) {
  require has_shape(cell, shape), have_no_digits(marks)
  claim skip_unit(cell, number, marks) == skip_unit(shape, number, marks)

  at = spaces_end(cell, number.end)
  same_spaces(cell, shape, number.end)
  same_mark(cell, shape, at, marks)
  same_spaces(cell, shape, mark_end(cell, at, marks))
}

proof fn same_numbers(cell: [u8], shape: [u8], start: Size) {
  require has_shape(cell, shape)
  claim numbers_at(cell, start) == numbers_at(shape, start)

  same_number(cell, shape, start)
  if number_at(cell, start) is some(degrees) {
    same_unit(cell, shape, degrees, degree_marks)
    second = skip_unit(cell, degrees, degree_marks)
    same_number(cell, shape, second)
    if number_at(cell, second) is some(minutes) {
      same_unit(cell, shape, minutes, minute_marks)
      third = skip_unit(cell, minutes, minute_marks)
      same_number(cell, shape, third)
      if number_at(cell, third) is some(seconds) { same_unit(cell, shape, seconds, second_marks) }
    }
  }
}

proof fn same_hemisphere(cell: [u8], shape: [u8], at: Size) {
  require has_shape(cell, shape)
  claim hemisphere_at(cell, at) == hemisphere_at(shape, at)

  same_spaces(cell, shape, at + 1)
}

proof fn same_sign(cell: [u8], shape: [u8], at: Size) {
  require has_shape(cell, shape)
  claim sign_at(cell, at) == sign_at(shape, at)

  same_spaces(cell, shape, at + 1)
  same_mark(cell, shape, at, minus_signs)
  same_spaces(cell, shape, mark_end(cell, at, minus_signs))
}

pub proof fn same_outline(cell: [u8], shape: [u8]) {
  require has_shape(cell, shape)
  claim outline_of(cell) == outline_of(shape)

  same_spaces(cell, shape, 0)
  start = skip_spaces(cell, 0)
  same_hemisphere(cell, shape, start)
  sign_start = hemisphere_at(cell, start).1
  same_sign(cell, shape, sign_start)
  numbers_start = sign_at(cell, sign_start).1
  same_numbers(cell, shape, numbers_start)
  if numbers_at(cell, numbers_start).1 is some(after) { same_hemisphere(cell, shape, after) }
}
