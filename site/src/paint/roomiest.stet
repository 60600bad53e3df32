// Finds a place for each pane's label.
import ../rules/grid { cell_at, cell_count, centre_of, side }
import ../rules/panes { Panes }
import ../rules/point { Point }

// The steps to the neighbours that come before a cell, and their lengths. A label is wider than
// it's tall, so room at the sides counts for less.
const steps = [(1, 2), (side, 3), (side - 1, 4), (side + 1, 4)]

// For each pane, the point that is furthest from its edges and from all of `obstacles`.
pub fn roomiest_points(panes: Panes, obstacles: [Point]) -> List<Point> {
  var room: List<Int> =
    List.filled_by(cell_count, cell => if panes.in_cell(cell) is none { 0 } else { cell_count })
  for obstacle in obstacles { room[cell_at(obstacle)] = 0 }
  for cell in 0..cell_count { shorten(edit room, cell, -1) }
  for cell in reverse 0..cell_count { shorten(edit room, cell, 1) }

  var best: List<Int> = List.filled(panes.count, 0)
  for cell in 0..cell_count {
    if panes.in_cell(cell) is some(pane) and room[cell] > room[best[pane]] { best[pane] = cell }
  }

  best.map(centre_of)
}

fn shorten(edit room: List<Int>, cell: Int, direction: Int) {
  if room[cell] == 0 { return }
  for (step, length) in steps {
    room[cell] = min(room[cell], room[cell + direction * step] + length)
  }
}
