import ../rules/glass { Glass }
import ../rules/helpers { nobody, pour_line }

test "each label is in its own pane" (corners: [(i8, i8); 6]) {
  set_time_limit(120s)
  var window = Glass(nobody)
  pour_line(edit window, corners.map(corner => Point(F64(corner.0), F64(corner.1))))
  for pane, spot in roomiest_points(window.panes, []) {
    expect window.panes.in_cell(cell_at(spot)) == pane
  }
}

test "a label keeps clear of a resident" {
  expect roomiest_points(Glass(nobody).panes, [])[0].length() < 20.0
  expect roomiest_points(Glass(nobody).panes, [Point {}])[0].length() > 35.0
}
