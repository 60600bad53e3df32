// On a phone that's 360 pixels wide, these are the sizes of a count with a warning and without.
fn on_a_phone(x: i8, y: i8, has_warning: Bool) -> Plate {
  (width, height) = if has_warning { (86.0, 22.0) } else { (50.0, 11.0) }
  Plate { centre: Point(F64(x), F64(y)) * 0.8, width, height }
}

fn share_room(one: Plate, other: Plate) -> Bool {
  (a, b) = (Point(one.width, one.height) / 2.0, Point(other.width, other.height) / 2.0)
  max(one.centre.x - a.x, other.centre.x - b.x) < min(one.centre.x + a.x, other.centre.x + b.x)
    and max(one.centre.y - a.y, other.centre.y - b.y)
      < min(one.centre.y + a.y, other.centre.y + b.y)
}

fn check_spacing(labels: [(i8, i8, Bool)]) {
  wanted = labels.map(it => on_a_phone(it.0, it.1, it.2))
  spaced = space_out(wanted, 123.0)
  expect spaced.map(it => (it.width, it.height)) == wanted.map(it => (it.width, it.height))
  for i, plate in spaced {
    expect plate.centre.x.abs() + plate.width / 2.0 <= 123.0
    expect plate.centre.y.abs() + plate.height / 2.0 <= 123.0
    expect not spaced[..i].any(other => share_room(plate, other))
  }
}

// No town asks for more than seven panes.
test "wherever eight panes are, each label is whole, and none covers another" (
  labels: [(i8, i8, Bool); 8],
) {
  check_spacing(labels)
}

test "a column of warnings down the middle makes room for two more" {
  heights: List<i8> = [-120, -72, -24, 24, 72, 120, 0, -89]
  check_spacing(heights.map(y => (i8(0), y, true)))
}

test "a label that has room stays put, and one that hasn't goes no further than it must" {
  wanted = [on_a_phone(0, 0, true), on_a_phone(0, 60, false), on_a_phone(5, -20, true)]
  spaced = space_out(wanted, 123.0)
  expect spaced[1..] == wanted[1..]
  expect spaced[0].centre == Point(0, 6.5)
}
