// A window's glass, and the lead that has been poured on it.
import ./grid { Cell, cell_at, cell_count, has_eight_neighbours, is_frame, side }
import ./panes { Panes, Quorum }
import ./pieces { are_connected, changes_only_at }
import ./point { Point }

part proofs/glass

// The steps to a cell's eight neighbours, in order round it.
const ring = [-side - 1, -side, -side + 1, 1, side + 1, side, side - 1, -1]

pub type Glass { pub readonly lead: List<Bool>, pub readonly panes: Panes }
  // There is no boundary between districts that the player didn't draw.
  claim @lead.size == cell_count and @panes.are_parted_only_by(@lead)
  // Every boundary that the player did draw takes effect, from the drop that closes it.
  claim @panes.are_each_one_piece(@lead)
  claim @panes.solder_only_scraps(@lead) and @panes.leave_out(@lead)
  claim every cell in 0..cell_count { @lead[cell] or has_eight_neighbours(cell) }

pub fn Glass.new(quorum: Quorum) -> Glass {
  claim every cell in 0..cell_count { result.lead[cell] == is_frame(cell) }
  claim identical(result.panes.quorum, quorum)

  lead = List.filled_by(cell_count, is_frame)
  Glass { panes: Panes(lead, quorum), lead }
}

// Drops lead on a point. Drops that are less than a unit apart make an unbroken line. Returns
// whether the panes had to be recut, because it closed a shape or turned a pane into a scrap.
pub fn Glass.pour(edit self, point: Point) -> Bool {
  claim result or @keeps_panes_of(old self)
  claim if (old @lead)[cell_at(point)] { identical(self, old self) }
  claim @lead == (old @lead).with_item_at(cell_at(point), true)
  claim identical(@panes.quorum, old @panes.quorum)

  cell = cell_at(point)
  if @lead[cell] { return false }
  must_recut = closes_shape(@lead, cell) or not @panes.can_spare(cell)
  @lead[cell] = true
  if must_recut { @panes = Panes(@lead, @panes.quorum) } else { @panes.cover(cell) }
  prove if not must_recut { stays_connected(old @lead, @lead) } by {
    cuts_nothing(old @lead, @lead, cell)
  }

  must_recut
}

// Returns whether any of the drops recut the panes.
pub fn Glass.pour_all(edit self, drops: [Point]) -> Bool {
  claim result or @keeps_panes_of(old self)
  claim if @lead == old @lead { identical(self, old self) }
  claim identical(@panes.quorum, old @panes.quorum)
  claim every cell in 0..cell_count {
    @lead[cell] == ((old @lead)[cell] or (any drop in drops { cell_at(drop) == cell }))
  }

  var is_recut = false
  for done, drop in drops {
    invariant every cell in 0..cell_count {
      @lead[cell] == ((old @lead)[cell] or (any i in 0..done { cell_at(drops[i]) == cell }))
    }

    if @pour(drop) { is_recut = true }
  }

  is_recut
}

// There are as many panes as there were, and all the glass that's left is in the one that it was.
pub spec fn Glass.keeps_panes_of(self, earlier: Glass) -> Bool {
  @panes.count == earlier.panes.count
    and (every cell in 0..cell_count {
      @lead[cell] or @panes.in_cell(cell) == earlier.panes.in_cell(cell)
    })
}

// Lead in a cell can only divide the glass if two separate stretches of glass touch its sides.
// Testing for that saves flooding the whole window at every drop.
fn closes_shape(lead: [Bool], cell: Cell) -> Bool {
  proved require has_eight_neighbours(cell) and lead.size == cell_count
  claim result or has_way_round(lead, cell)

  var stretches = 0
  for i in 1..8 by 2 {
    goes_on = not lead[cell + ring[(i + 1) % 8]] and not lead[cell + ring[(i + 2) % 8]]
    if not lead[cell + ring[i]] and not goes_on { stretches += 1 }
  }

  stretches >= 2
}

// Going round the cell, the glass at its sides comes to an end at most once.
spec fn has_way_round(lead: [Bool], cell: Int) -> Bool {
  if not has_eight_neighbours(cell) { return false }
  on_the_right = ends(lead, cell, -side, 1) + ends(lead, cell, 1, side)
  on_the_left = ends(lead, cell, side, -1) + ends(lead, cell, -1, -side)
  on_the_right + on_the_left <= 1
}

// This is 1 if there's glass a step `from` the cell, but no way round the corner to a step `to`.
spec fn ends(lead: [Bool], cell: Int, from: Int, to: Int) -> Int {
  if not lead[cell + from] and (lead[cell + from + to] or lead[cell + to]) { 1 } else { 0 }
}
