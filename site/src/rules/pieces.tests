import ./grid { cell_at, centre_of, is_frame }
import ./point { Point }

fn lead_where(is_lead: fn(Point) -> Bool) -> List<Bool> {
  List.filled_by(cell_count, cell => is_frame(cell) or is_lead(centre_of(cell)))
}

test "a diagonal line one cell thick divides the glass" {
  pieces = find_pieces(lead_where(at => at.x == at.y))
  expect pieces.areas.size == 2 and pieces.areas[0] == pieces.areas[1]
  expect pieces.numbers[cell_at(Point(1.5, 0.5))] != pieces.numbers[cell_at(Point(0.5, 1.5))]
  expect pieces.numbers[cell_at(Point(0.5, 0.5))] == no_piece
}

test "a line with a gap of one cell divides nothing" {
  expect find_pieces(lead_where(at => at.x == 0.5 and at.y != 20.5)).areas.size == 1
}

test "a closed square is a piece of its own" {
  pieces = find_pieces(lead_where(at => max(at.x.abs(), at.y.abs()) == 5.5))
  expect pieces.areas.size == 2 and pieces.areas[1] == 100
}
