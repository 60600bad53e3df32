// Finds the pieces into which the lead divides the glass.
import ./grid { Cell, cell_count, side }

pub const no_piece = -1

// `numbers` says which piece each cell is in, and `areas` how many cells each piece has.
pub data Pieces { numbers: List<Int>, areas: List<Int> }

pub fn find_pieces(lead: [Bool]) -> Pieces {
  require lead.size == cell_count
  claim result.numbers.size == cell_count
  claim every cell in 0..cell_count { lead[cell] or is_joined(lead, result.numbers, cell) }

  var numbers = List.filled(cell_count, no_piece), areas = List<Int>()
  for start in 0..cell_count {
    if not lead[start] and numbers[start] == no_piece {
      areas.push(flood(lead, edit numbers, start, areas.size))
    }
  }

  Pieces { numbers, areas }
}

// Gives a number to all the glass that can be reached from `start`, and returns its area.
fn flood(lead: [Bool], edit numbers: List<Int>, start: Cell, number: Size) -> Int {
  proved require lead.size == cell_count and numbers.size == cell_count
  proved require not lead[start] and numbers[start] == no_piece
  proved require every cell in 0..cell_count { is_settled(lead, numbers, cell) }
  claim numbers.size == cell_count and numbers[start] == number
  claim every cell in 0..cell_count { is_settled(lead, numbers, cell) }
  claim keeps_numbers(old numbers, numbers)

  var waiting: List<Cell> = [start], area = 0
  numbers[start] = number
  while waiting.pop() is some(here) {
    invariant numbers.size == cell_count and numbers[start] == number
    invariant keeps_numbers(old numbers, numbers)
    invariant every cell in waiting { not lead[cell] and numbers[cell] == number }
    invariant every cell in 0..cell_count { waiting.has(cell) or is_settled(lead, numbers, cell) }

    area += 1
    for next in [here - 1, here + 1, here - side, here + side] {
      if 0 <= next < cell_count and not lead[next] and numbers[next] == no_piece {
        numbers[next] = number
        waiting.push(next)
      }
    }
  }

  area
}

// All the glass beside this cell has the same number as it does.
pub spec fn is_joined(lead: [Bool], numbers: [Int], cell: Int) -> Bool {
  every next in [cell - 1, cell + 1, cell - side, cell + side] {
    if 0 <= next < cell_count and not lead[next] { numbers[next] == numbers[cell] }
  }
}

// Either no flood has come to this cell, or it's glass that a flood has finished with.
spec fn is_settled(lead: [Bool], numbers: [Int], cell: Int) -> Bool {
  numbers[cell] == no_piece or (not lead[cell] and is_joined(lead, numbers, cell))
}

spec fn keeps_numbers(before: [Int], after: [Int]) -> Bool {
  every cell in 0..cell_count { before[cell] == no_piece or after[cell] == before[cell] }
}
