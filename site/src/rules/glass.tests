import math { pi }
import ./helpers { nobody, pour_line, three_bands }
import ./point { polar }

test "an untouched window is one pane, and a line that stops short leaves it so" {
  var glass = Glass(nobody)
  expect glass.panes.count == 1
  pour_line(edit glass, [Point(-100, 0), Point(95, 0)])
  expect glass.panes.count == 1
}

test "panes are numbered from the top down" {
  panes = three_bands().panes
  expect panes.count == 3
  expect [Point(0, -60), Point(80, 0), Point(-10, 90)].map(point => panes.at(point)) == [0, 1, 2]
}

test "someone on the lead, on the frame or outside it is counted in the nearest pane" {
  panes = three_bands().panes
  expect panes.in_cell(cell_at(Point(5, 30.2))) is none
  expect panes.at(Point(5, 30.2)) == 1 and panes.at(Point(5, 30.8)) == 2
  expect panes.at(Point(100, 0)) == 1 and panes.at(Point(0, 250)) == 2
}

test "a wide loop is a pane, and a tight one fills with solder" {
  (width, count) = each((19.0, 1), (20.0, 2))
  var glass = Glass(nobody)
  pour_line(edit glass, [
    Point(0, 0),
    Point(width, 0),
    Point(width, width),
    Point(0, width),
    Point(0, 0),
  ])
  expect glass.panes.count == count
  expect glass.panes.at(Point(9, 9)) == count - 1
  expect (glass.panes.in_cell(cell_at(Point(9, 9))) is none) == (count == 1)
}

test "lead that has closed no shape still sends whoever is on it to the nearest pane" {
  var glass = three_bands()
  pour_line(edit glass, [Point(-100, 29.5), Point(20, 29.5), Point(20, 28.5), Point(-20, 28.5)])

  // The glass now stops at y = 28, and starts again at y = 31.
  expect glass.panes.at(Point(5, 29.2)) == 1 and glass.panes.at(Point(5, 29.8)) == 2
}

test "a pane that lead wears down to a scrap fills with solder at once" {
  // The loop holds 361 cells, and a spur inside it covers some of them.
  (spur, count) = each((11.0, 2), (12.0, 1))
  var glass = Glass(nobody)
  pour_line(edit glass, [Point(0, 0), Point(20, 0), Point(20, 20), Point(0, 20), Point(0, 0)])
  pour_line(edit glass, [Point(0, 10), Point(spur, 10)])
  expect glass.panes.count == count
}

fn strip(length: F64, width: F64) -> Glass {
  var glass = Glass(nobody)
  (left, right) = (-length / 2.0, length / 2.0)
  pour_line(edit glass, [
    Point(left, 0),
    Point(right, 0),
    Point(right, width),
    Point(left, width),
    Point(left, 0),
  ])
  glass
}

test "a long strip is a pane if it's five cells wide, and solder if it's four" {
  expect strip(160, 6).panes.count == 2 and strip(160, 5).panes.count == 1
}

test "a pane turns to solder at the drop that spoils its last square, and isn't recut before" {
  // It's 119 cells by 5, and a spur runs down its middle from either end.
  (way, last_x) = each((1.0, 54.5), (-1.0, -53.5))
  var glass = strip(120, 6)
  for back in reverse 0..114 { expect not glass.pour(Point(last_x - way * F64(back), 3.5)) }
  expect glass.panes.count == 2 and glass.panes.area(1) == 481
  expect glass.pour(Point(last_x + way, 3.5)) and glass.panes.count == 1
}

// A slow model of the pieces. Each cell of glass ends up with the lowest cell that it can reach.
fn lowest_reachable(lead: [Bool]) -> List<Int> {
  var lowest: List<Int> = List.filled_by(cell_count, cell => cell), is_settled = false
  while not is_settled {
    is_settled = true
    for pass in 0..2 * cell_count {
      cell = if pass < cell_count { pass } else { 2 * cell_count - 1 - pass }
      if lead[cell] { continue }
      for next in [cell - 1, cell + 1, cell - side, cell + side] {
        if not lead[next] and lowest[next] < lowest[cell] {
          lowest[cell] = lowest[next]
          is_settled = false
        }
      }
    }
  }

  lowest
}

test "after any scribble, each pane is exactly one piece of glass" (corners: [(i8, i8); 6]) {
  set_time_limit(120s)
  var glass = Glass(nobody)
  pour_line(edit glass, corners.map(corner => Point(F64(corner.0), F64(corner.1))))

  lowest = lowest_reachable(glass.lead)
  var piece_of_pane = Map<Int, Int>()
  for cell in 0..cell_count {
    if glass.lead[cell] { continue }
    expect glass.panes.in_cell(cell) == glass.panes.in_cell(lowest[cell])
    pane = glass.panes.in_cell(cell) else continue
    expect piece_of_pane.get_or_insert(pane, lowest[cell]) == lowest[cell]
  }

  expect piece_of_pane.size == glass.panes.count
}

// The ring holds 361 cells.
const wide_ring = [Point(0, 0), Point(20, 0), Point(20, 20), Point(0, 20), Point(0, 0)]

test "a pane that's worn down stays one if it has enough people, who may share a cell" {
  (fewest, count) = each((3, 2), (4, 1))
  people = [Point(5, 5), Point(5, 5), Point(15, 15), Point(3, 10), Point(0, 4)]
  var glass = Glass(Quorum { cells: people.map(cell_at), fewest })
  pour_line(edit glass, wide_ring)

  // The spur covers the fourth person's cell, and the fifth is on the ring.
  pour_line(edit glass, [Point(0, 10), Point(15, 10)])
  expect glass.panes.count == count
}

// A slow model, which tries a square of 5 by 5 round each of a piece's cells.
fn has_room(lowest: [Int], piece: Int) -> Bool {
  for middle in 0..cell_count {
    if lowest[middle] != piece { continue }
    square = List.filled_by(25, i => middle + (i / 5 - 2) * side + i % 5 - 2)
    if square.all(cell => lowest[cell] == piece) { return true }
  }

  false
}

// Every piece of glass is solder just when it's small or thin, and is short of people too.
fn check_solder(glass: Glass, quorum: Quorum) {
  lowest = lowest_reachable(glass.lead)
  for cell in 0..cell_count {
    if glass.lead[cell] or lowest[cell] != cell { continue }
    people = quorum.cells.count(it => lowest[it] == cell)
    is_large = lowest.count(it => it == cell) >= 350 and has_room(lowest, cell)
    is_scrap = not is_large and people < quorum.fewest
    expect (glass.panes.in_cell(cell) is none) == is_scrap
  }
}

fn in_wide_ring(place: (u8, u8)) -> Point { Point(F64(place.0 % 21), F64(place.1 % 21)) }

test "in a crowded ring, the same pieces are solder whatever order the lead is laid in" (
  people: [(u8, u8); 12],
  corners: [(u8, u8); 4],
  limit: u8,
) {
  set_time_limit(120s)
  quorum = Quorum { cells: people.map(it => cell_at(in_wide_ring(it))), fewest: 1 + Int(limit % 8) }
  scribble = corners.map(in_wide_ring)
  var ring_first = Glass(quorum), ring_last = Glass(quorum)
  pour_line(edit ring_first, wide_ring)
  pour_line(edit ring_first, scribble)
  check_solder(ring_first, quorum)

  for i in reverse 0..3 { pour_line(edit ring_last, scribble[i..i + 2]) }
  pour_line(edit ring_last, wide_ring)
  for cell in 0..cell_count {
    expect (ring_last.panes.in_cell(cell) is none) == (ring_first.panes.in_cell(cell) is none)
  }
}

test "a long strip at any slant is solder just when it's thin and short of people, as it's worn" (
  slant: u8,
  width: u8,
  offset: u8,
  worn: u8,
  people: u8,
) {
  set_time_limit(120s)
  (along, across) = (polar(F64(slant) / 20.0, 1.0), polar(F64(slant) / 20.0 + pi / 2.0, 1.0))
  (start, end, far_side) = (along * -80.0, along * 80.0, across * (4.0 + F64(width % 14) / 2.0))
  crowd = List.filled_by(people % 3, i => cell_at(along * (9.0 * F64(i)) + far_side / 2.0))
  quorum = Quorum { cells: crowd, fewest: 2 }
  var glass = Glass(quorum)
  pour_line(edit glass, [start, end, end + far_side, start + far_side, start])
  check_solder(glass, quorum)

  // A spur runs down the strip, and stops up to 9 units short of its end.
  aside = far_side * (F64(1 + offset % 7) / 8.0)
  pour_line(edit glass, [start + aside, end + aside - along * F64(worn % 10)])
  check_solder(glass, quorum)
}
