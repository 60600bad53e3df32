import ./glass { Glass }
import ./grid { is_frame }
import ./helpers { nobody, pour_line }

// A slow model, which measures from the point to every cell of each pane.
fn distances_to_panes(panes: Panes, point: Point) -> List<F64> {
  var distances = List.filled(panes.count, F64.infinity())
  for cell in 0..cell_count {
    pane = panes.in_cell(cell) else continue
    distances[pane] = min(distances[pane], point.distance_to(centre_of(cell)))
  }

  distances
}

test "solder between two panes is shared down its middle" {
  // The line across the window forks round a scrap, which is from y = -6 to y = 9 with its lead.
  var glass = Glass(nobody)
  for y in [-5.5, 8.5] {
    pour_line(edit glass, [
      Point(-100, 0),
      Point(-10, 0),
      Point(-10, y),
      Point(10, y),
      Point(10, 0),
      Point(100, 0),
    ])
  }

  expect glass.panes.count == 2
  for (y, pane) in [(-5.5, 0), (-3.0, 0), (1.4, 0), (1.6, 1), (6.0, 1), (8.5, 1)] {
    expect glass.panes.in_cell(cell_at(Point(0, y))) is none
    expect glass.panes.at(Point(0, y)) == pane
  }
}

test "in a wide field of solder, the nearest pane is found however far off it is" {
  // Between x = -40 and x = 60, every other cell is lead.
  lead = List.filled_by(cell_count, cell => {
    is_frame(cell) or (-40.0 < centre_of(cell).x < 60.0 and cell % 2 == 0)
  })

  panes = Panes(lead, nobody)
  expect panes.count == 2
  expect [-39.0, -25.0, 9.0, 10.0, 45.0, 58.0].map(x => panes.at(Point(x, 0))) == [0, 0, 0, 1, 1, 1]
}

test "after any scribble, whoever is on lead or solder counts in the nearest pane" (
  corners: [(i8, i8); 6],
  skip: u8,
) {
  set_time_limit(120s)

  // The first three lines always leave a triangle of solder, with panes all round it.
  var glass = Glass(nobody)
  pour_line(edit glass, [Point(-110, 7), Point(110, 7)])
  pour_line(edit glass, [Point(-50, -101), Point(65, 99)])
  pour_line(edit glass, [Point(50, -101), Point(-65, 99)])
  pour_line(edit glass, corners.map(corner => Point(F64(corner.0), F64(corner.1))))

  var tried = 0
  for cell in 0..cell_count {
    point = centre_of(cell) + Point(0.3, -0.2)
    spacing = if point.length() < 15.0 { 23 } else { 997 }
    if glass.panes.in_cell(cell) is not none or (cell + skip) % spacing != 0 { continue }
    distances = distances_to_panes(glass.panes, point)
    expect distances.all(distance => distance >= distances[glass.panes.at(point)])
    tried += 1
  }

  expect tried > 10
}
