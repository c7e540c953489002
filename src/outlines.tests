// A query prints a readable cell as it is, unless it has a tab.
test "no character of a coordinate but a tab is unsafe to print" {
  for mark in spaces + minus_signs + degree_marks + minute_marks + second_marks {
    expect mark == "\t" or not mark.char_list().any(char => char.is_unsafe_to_print())
  }
}
