// A window's glass, and the lead that has been poured on it.
import ./grid { Cell, cell_at, cell_count, is_frame, side }
import ./panes { Panes }
import ./point { Point }

// The steps to a cell's eight neighbours, in order round it.
const ring = [-side - 1, -side, -side + 1, 1, side + 1, side, side - 1, -1]

pub type Glass { lead: List<Bool>, pub readonly panes: Panes }
  // There is no boundary between districts that the player didn't draw.
  claim @lead.size == cell_count and @panes.are_parted_only_by(@lead)

pub fn Glass.new() -> Glass {
  lead = List.filled_by(cell_count, is_frame)
  Glass { panes: Panes(lead), lead }
}

// Drops lead on a point, and returns whether that closed a shape. Drops that are less than a unit
// apart make an unbroken line.
pub fn Glass.pour(edit self, point: Point) -> Bool {
  claim result or identical(@panes, old @panes)

  cell = cell_at(point)
  if @lead[cell] { return false }
  closes = closes_shape(@lead, cell)
  @lead[cell] = true
  if closes { @panes = Panes(@lead) }
  closes
}

// Lead in a cell can only divide the glass if two separate stretches of glass touch its sides.
// Testing for that saves flooding the whole window at every drop.
fn closes_shape(lead: [Bool], cell: Cell) -> Bool {
  var stretches = 0
  for i in 1..8 by 2 {
    goes_on = not lead[cell + ring[(i + 1) % 8]] and not lead[cell + ring[(i + 2) % 8]]
    if not lead[cell + ring[i]] and not goes_on { stretches += 1 }
  }

  stretches >= 2
}
