test "a heading loses its ending in brackets, and then a full stop" {
  expect heading_name(
    each("lat", "lat.", "lat(s)", "lat. (wgs84)", "lat\n()", "lat .\u{a0}(°)", "lat (deg. (wgs84))")
  ) == "lat"
  expect heading_name("lat..") == "lat."
  expect heading_name("lat (s).") == "lat (s)"
  expect heading_name("lat (s) (wgs84)") == "lat (s)"
}

test "other brackets stay" {
  heading = each("", ")", "lat (s", "lat s)", "lat (s))", "(s) lat", "lat [s]")
  expect heading_name(heading) == heading
}

test "a cell that just says there are no coordinates is blank" {
  expect coordinate(each("", "NA", "na", "N/A", "n/A", "Unknown", "?", "-", "–", "—")) == ""

  cell = each("N.A.", "N / A", "??", "--", "−", "unknown?", "none", "-1")
  expect coordinate(cell) == cell
}
