// The panes of a window, which are the town's voting districts.
import ./grid {
  Cell, cell_at, cell_count, centre_of, distances_to_cells, is_in_reach, line_of, side,
}
import ./pieces { changes_only_at, find_pieces, has_one_piece_each, is_joined }
import ./point { Point }
import ./squares { finds_square, finds_square_without, has_square, keeps_square }

// A piece of glass this large, which is about a hundredth of the window, is a pane whoever is in
// it, if it's also wide enough to be seen. Any other needs a quorum, so a wobble, an empty loop or
// a sliver doesn't make a district.
const large_area = 350

const no_pane = -1

// `cells` has the cell where each resident will stand at the bell. Any piece of glass is a pane if
// it has at least `fewest` of them.
pub data Quorum { cells: List<Cell>, fewest: Int } where fewest >= 1

// Panes are numbered from 0, from the top of the window down.
pub type Panes {
  numbers: List<Int>,
  areas: List<Int>,
  pub readonly count: Size,
  pub readonly quorum: Quorum,
}
  claim @numbers.size == cell_count
  claim every number in @numbers { no_pane <= number < @areas.size }
  // No scrap is a district, and there's no district without glass, unless it's the only one.
  claim @count == max(@areas.size, 1)
  claim every pane, area in @areas {
    area == @numbers.count_of(pane) and not is_cramped_and_short(@numbers, pane, @quorum)
  }

pub fn Panes.new(lead: [Bool], take quorum: Quorum) -> Panes {
  require lead.size == cell_count
  claim result.are_parted_only_by(lead) and result.are_each_one_piece(lead)
  claim result.solder_only_scraps(lead) and result.leave_out(lead)
  claim identical(result.quorum, quorum)

  pieces = find_pieces(lead)
  var pane_of_piece = List<Int>(), areas = List<Int>()
  for done, area in pieces.areas {
    invariant pane_of_piece.size == done
    invariant every pane in 0..areas.size { pane_of_piece.has(pane) }
    invariant every number in pane_of_piece { no_pane <= number < areas.size }
    invariant every piece, pane in pane_of_piece {
      (pane == no_pane) == is_cramped_and_short(pieces.numbers, piece, quorum)
        and (pane == no_pane or areas[pane] == pieces.areas[piece])
        and (every earlier in 0..piece { pane == no_pane or pane_of_piece[earlier] < pane })
    }

    people = quorum.cells.count(cell => pieces.numbers[cell] == done)
    if people < quorum.fewest and (area < large_area or not finds_square(pieces.numbers, done)) {
      pane_of_piece.push(no_pane)
    } else {
      pane_of_piece.push(areas.size)
      areas.push(area)
    }
  }

  // A window that was all solder would still be one district.
  numbers = pieces.numbers.map(piece => pane_of_piece.get(piece) else no_pane)
  prove every piece, pane in pane_of_piece {
    pane == no_pane or numbers.count_of(pane) == pieces.numbers.count_of(piece)
  }

  prove every piece, pane in pane_of_piece {
    if pane != no_pane and has_square(pieces.numbers, piece) { has_square(numbers, pane) }
  } by {
    keeps_square(pieces.numbers, piece, numbers, pane)
  }

  Panes { count: max(areas.size, 1), numbers, areas, quorum }
}

// Without this cell, its pane would still be more than a scrap.
pub fn Panes.can_spare(self, cell: Cell) -> Bool {
  pane = @in_cell(cell) else return true
  @quorum.cells.count(other => other != cell and @numbers[other] == pane) >= @quorum.fewest
    or (@areas[pane] > large_area and finds_square_without(@numbers, pane, cell))
}

// Takes a cell out of its pane, if it's in one.
pub fn Panes.cover(edit self, cell: Cell) {
  proved require @can_spare(cell)
  claim @numbers == (old @numbers).with_item_at(cell, no_pane) and @count == old @count
  claim identical(@quorum, old @quorum)

  pane = @in_cell(cell) else return
  @areas[pane] -= 1
  @numbers[cell] = no_pane
}

// Two cells that lie side by side are in the same pane, unless one of them is lead.
pub spec fn Panes.are_parted_only_by(self, lead: [Bool]) -> Bool {
  every cell in 0..cell_count { lead[cell] or is_joined(lead, @numbers, cell) }
}

// Glass that the lead has cut apart is never in the same pane.
pub spec fn Panes.are_each_one_piece(self, lead: [Bool]) -> Bool {
  has_one_piece_each(lead, @numbers)
}

// Lead is in no pane, so it adds to no pane's size, and whoever stands on it goes to the nearest.
pub spec fn Panes.leave_out(self, lead: [Bool]) -> Bool {
  every cell in 0..cell_count { not lead[cell] or @numbers[cell] == no_pane }
}

// All the glass is in a pane, unless the lead fences it in with too little room and too few people.
pub spec fn Panes.solder_only_scraps(self, lead: [Bool]) -> Bool {
  every cell in 0..cell_count {
    lead[cell] or @numbers[cell] != no_pane or is_scrap(lead, cell, @quorum)
  }
}

spec fn is_scrap(lead: [Bool], cell: Int, quorum: Quorum) -> Bool {
  any marks: List<Int> {
    changes_only_at(lead, marks) and is_cramped_and_short(marks, marks[cell], quorum)
  }
}

// The cells with this mark are under 350 or have no room for a square, and too few people will
// stand on them at the bell.
spec fn is_cramped_and_short(marks: [Int], mark: Int, quorum: Quorum) -> Bool {
  (marks.count_of(mark) < 350 or not has_square(marks, mark))
    and quorum.cells.count(cell => marks[cell] == mark) < quorum.fewest
}

// The pane has some glass, but no room for a square.
pub spec fn Panes.is_thin(self, pane: Int) -> Bool {
  @numbers.has(pane) and not has_square(@numbers, pane)
}

// The pane whose glass is in this cell. Lead and solder have none.
pub fn Panes.in_cell(self, cell: Int) -> Int? {
  if @numbers[cell] == no_pane { none } else { @numbers[cell] }
}

// How many cells of glass a pane has. If only scraps are left, the one district has none.
pub fn Panes.area(self, pane: Int) -> Int {
  claim if pane >= 0 { result == @numbers.count_of(pane) }

  @areas.get(pane) else 0
}

// The pane in which someone who stands here is counted. On lead or solder, that's the nearest.
pub fn Panes.at(self, point: Point) -> Int {
  claim 0 <= result < @count
  claim if @numbers[cell_at(point)] != no_pane { result == @numbers[cell_at(point)] }
  claim if @numbers[cell_at(point)] == no_pane and point.length() <= 101.5 and @count > 1 {
    any cell in 0..cell_count { @numbers[cell] == result and @is_nearest_glass(cell, point) }
  }

  if @in_cell(cell_at(point)) is some(pane) { return pane }

  // Glass is nearly always close by, so the quick searches come first.
  proof if point.length() <= 101.5 { distances_to_cells(point, 0) }
  cell = @nearest(point, 3) else @nearest(point, 20) else @nearest(point, 2 * side) else return 0
  @numbers[cell]
}

// The nearest cell that's in a pane, if there is any within `reach`.
fn Panes.nearest(self, point: Point, reach: Int) -> Cell? {
  proved require 0 <= reach <= 1000
  claim if result is some(cell) { @numbers[cell] != no_pane }
  claim if point.length() <= 101.5 and result is some(cell) { @is_nearest_glass(cell, point) }
  claim if point.length() <= 101.5 and result is none { @have_no_glass_within(F64(reach), point) }

  var best: Cell? = none, best_distance = F64(reach)
  (column, row) = (line_of(point.x), line_of(point.y))
  for y in max(row - reach, 0)..min(row + reach + 1, side) {
    invariant @is_best_before(y * side, point, reach, best, best_distance)

    for x in max(column - reach, 0)..min(column + reach + 1, side) {
      invariant @is_best_before(y * side + x, point, reach, best, best_distance)

      cell = y * side + x
      if @in_cell(cell) is none { continue }
      distance = point.distance_to(centre_of(cell))
      if distance < best_distance {
        best = cell
        best_distance = distance
      }
    }
  }

  proof if point.length() <= 101.5 { distances_to_cells(point, reach) }
  best
}

spec fn Panes.is_nearest_glass(self, cell: Cell, point: Point) -> Bool {
  @have_no_glass_within(point.distance_to(centre_of(cell)), point)
}

spec fn Panes.have_no_glass_within(self, distance: F64, point: Point) -> Bool {
  every cell in 0..cell_count { not @is_glass_within(cell, distance, point) }
}

spec fn Panes.is_glass_within(self, cell: Cell, distance: F64, point: Point) -> Bool {
  @numbers[cell] != no_pane and point.distance_to(centre_of(cell)) < distance
}

// The search has got as far as the cell `next`, and has passed no glass that's nearer than `best`.
spec fn Panes.is_best_before(
  self,
  next: Int,
  point: Point,
  reach: Int,
  best: Cell?,
  distance: F64,
) -> Bool {
  is_its_distance = match best {
    some(cell) => @is_glass_within(cell, F64(reach), point)
      and identical(distance, point.distance_to(centre_of(cell)))
    none => identical(distance, F64(reach))
  }

  is_its_distance
    and (every cell in 0..cell_count {
      if cell < next and is_in_reach(point, reach, cell) {
        not @is_glass_within(cell, distance, point)
      }
    })
}
