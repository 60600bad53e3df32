import ../rules/glass { Glass }
import ../rules/grid { cell_at, cell_count, centre_of }
import ../rules/helpers { band_loop, driven, fountain_cut, pour_line }
import ../rules/panes { Panes, Quorum }
import ../rules/rounds { all }
import ./glazing { strips_of }
import ./roomiest { roomiest_points }

// On a phone that's 360 pixels wide, these are the sizes of a count with a warning and without.
fn on_a_phone(x: i8, y: i8, has_warning: Bool) -> Plate {
  (width, height) = if has_warning { (86.0, 22.0) } else { (50.0, 11.0) }
  Plate { centre: Point(F64(x), F64(y)) * 0.8, width, height }
}

fn share_room(one: Plate, other: Plate) -> Bool {
  (a, b) = (Point(one.width, one.height) / 2.0, Point(other.width, other.height) / 2.0)
  max(one.centre.x - a.x, other.centre.x - b.x) < min(one.centre.x + a.x, other.centre.x + b.x)
    and max(one.centre.y - a.y, other.centre.y - b.y)
      < min(one.centre.y + a.y, other.centre.y + b.y)
}

fn check_spacing(labels: [(i8, i8, Bool)]) {
  wanted = labels.map(it => on_a_phone(it.0, it.1, it.2))
  check_whole_and_apart(wanted, space_out(wanted, 123.0))
}

fn check_whole_and_apart(wanted: [Plate], spaced: [Plate]) {
  expect spaced.map(it => (it.width, it.height)) == wanted.map(it => (it.width, it.height))
  for i, plate in spaced {
    expect plate.centre.x.abs() + plate.width / 2.0 <= 123.0
    expect plate.centre.y.abs() + plate.height / 2.0 <= 123.0
    expect not spaced[..i].any(other => share_room(plate, other))
  }
}

// No town asks for more than seven panes.
test "wherever eight panes are, each label is whole, and none covers another" (
  labels: [(i8, i8, Bool); 8],
) {
  check_spacing(labels)
}

test "a column of warnings down the middle makes room for two more" {
  heights: List<i8> = [-120, -72, -24, 24, 72, 120, 0, -89]
  check_spacing(heights.map(y => (i8(0), y, true)))
}

test "a label that has room stays put, and one that hasn't goes no further than it must" {
  wanted = [on_a_phone(0, 0, true), on_a_phone(0, 60, false), on_a_phone(5, -20, true)]
  spaced = space_out(wanted, 123.0)
  expect spaced[1..] == wanted[1..]
  expect spaced[0].centre == Point(0, 6.5)
}

// A square pane of nearly 1,000 cells, with this label in its middle.
fn small_pane(label: Plate) -> List<Plate> { [Plate { ..label, width: 31.0, height: 31.0 }] }

test "wherever eight panes are, each small one's label is clear of it, and all can be read" (
  labels: [(i8, i8, Bool, Bool); 8],
) {
  check_standing_clear(labels)
}

test "a label that a column of others hems in finds room once they've moved" {
  heights: List<i8> = [1, 0, 0, 0, 0, 0, 1, 0]
  check_standing_clear(heights.map(y => (i8(0), y, true, false)))
}

// Each has its place, whether it has a warning, and whether its pane is large.
fn check_standing_clear(labels: [(i8, i8, Bool, Bool)]) {
  wanted = labels.map(it => on_a_phone(it.0, it.1, it.2))
  panes = List.filled_by(8, i => if labels[i].3 { [] } else { small_pane(wanted[i]) })
  spaced = space_out(wanted, 123.0)
  moved = stand_clear(wanted, panes, 123.0)
  check_whole_and_apart(wanted, moved)
  for i, plate in moved {
    expect if panes[i].is_empty() { plate == spaced[i] } else { not share_room(plate, panes[i][0]) }
  }
}

test "a label stands close by its pane, but not on a small one next door" {
  wanted = [on_a_phone(0, 0, false), on_a_phone(0, each(60, -60), false)]
  panes = wanted.map(small_pane)
  for i, plate in stand_clear(wanted, panes, 123.0) {
    expect plate.centre.distance_to(wanted[i].centre) < 27.0
    expect not panes.any(pane => share_room(plate, pane[0]))
  }
}

test "with no room to stand clear, a label stays whole and apart, on its own glass" {
  wanted = [on_a_phone(0, -15, true), on_a_phone(0, 15, true)]
  expect stand_clear(wanted, wanted.map(small_pane), 44.0) == wanted
}

test "a label stands clear of a pane that's long and thin, or that runs right round the window" {
  set_time_limit(120s)
  sliver: List<Point> = [Point(-80, -78), Point(78, 80), Point(80, 77), Point(-77, -80)]
  ring = List.filled_by(41, i => polar(tau * F64(i) / 40.0, 60.0))

  // Glass this thin is only a pane if it has its people.
  is_sliver = each(true, false)
  resident = if is_sliver { Point(0, 0) } else { Point(61.8, 0) }
  var window = Glass(Quorum { cells: [cell_at(resident)], fewest: 1 })
  if is_sliver {
    pour_line(edit window, sliver)
  } else {
    for scale in [1.0, 1.06] { pour_line(edit window, ring.map(point => point * scale)) }
  }

  check_clear_of_glass(window.panes, 1, 86.0, 22.0)
}

test "the label of the loop round the band covers none of its glass" {
  // These are a label's sizes at 1280 by 800, and at 390 by 800.
  (width, height) = each((32.5, 7.0), (46.0, 9.9))
  check_clear_of_glass(driven(all[1], [band_loop, fountain_cut]).glass.panes, 2, width, height)
}

fn check_clear_of_glass(panes: Panes, small: Int, width: F64, height: F64) {
  expect panes.area(small) < 1000
  wanted = roomiest_points(panes, []).map(centre => Plate { centre, width, height })
  strips =
    List.filled_by(panes.count, pane => if pane == small { strips_of(panes)[pane] } else { [] })
  plates = stand_clear(wanted, strips, 123.0)
  check_whole_and_apart(wanted, plates)
  for cell in 0..cell_count {
    square = Plate { centre: centre_of(cell), width: 1.0, height: 1.0 }
    expect panes.in_cell(cell) != some(small) or not share_room(plates[small], square)
  }
}
