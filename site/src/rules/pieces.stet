// Finds the pieces into which the lead divides the glass.
import ./grid { Cell, cell_count, side }

pub const no_piece = -1

// `numbers` says which piece each cell is in, and `areas` how many cells each piece has.
pub data Pieces { numbers: List<Int>, areas: List<Int> }

pub fn find_pieces(lead: [Bool]) -> Pieces {
  require lead.size == cell_count
  claim changes_only_at(lead, result.numbers) and has_one_piece_each(lead, result.numbers)
  claim every cell, number in result.numbers {
    if lead[cell] { number == no_piece } else { 0 <= number < result.areas.size }
  }

  claim every piece, area in result.areas { area == result.numbers.count_of(piece) }

  var numbers = List.filled(cell_count, no_piece), areas = List<Int>()
  for start in 0..cell_count {
    // Each flood takes a new number, so it leaves the earlier pieces and their areas as they were.
    invariant has_one_piece_each(lead, numbers)
    invariant every number in numbers { no_piece <= number < areas.size }
    invariant every piece, area in areas { area == numbers.count_of(piece) }

    if not lead[start] and numbers[start] == no_piece {
      areas.push(flood(lead, edit numbers, start, areas.size))
    }
  }

  Pieces { numbers, areas }
}

// Gives a number to all the glass that can be reached from `start`, and returns its area.
fn flood(lead: [Bool], edit numbers: List<Int>, start: Cell, number: Size) -> Int {
  proved require lead.size == cell_count and numbers.size == cell_count
  proved require not lead[start] and numbers[start] == no_piece
  proved require every cell in 0..cell_count { is_settled(lead, numbers, cell) }
  claim numbers.size == cell_count and numbers[start] == number
  claim every cell in 0..cell_count { is_settled(lead, numbers, cell) }
  claim keeps_numbers(old numbers, numbers)
  claim every cell, now in numbers {
    now == (old numbers)[cell] or (now == number and are_connected(lead, start, cell))
  }

  claim grows_by(old numbers, numbers, number, result)

  var waiting: List<Cell> = [start], area = 0
  numbers[start] = number
  while waiting.pop() is some(here) {
    invariant numbers.size == cell_count and numbers[start] == number
    invariant keeps_numbers(old numbers, numbers)
    invariant every cell in waiting {
      not lead[cell] and numbers[cell] == number and are_connected(lead, start, cell)
    }

    invariant every cell, now in numbers {
      now == (old numbers)[cell] or (now == number and are_connected(lead, start, cell))
    }

    invariant grows_by(old numbers, numbers, number, area + waiting.size)
    invariant every cell in 0..cell_count { waiting.has(cell) or is_settled(lead, numbers, cell) }

    area += 1
    for next in [here - 1, here + 1, here - side, here + side] {
      if 0 <= next < cell_count and not lead[next] and numbers[next] == no_piece {
        numbers[next] = number
        waiting.push(next)
      }
    }
  }

  area
}

// All the glass beside this cell has the same number as it does.
pub spec fn is_joined(lead: [Bool], numbers: [Int], cell: Int) -> Bool {
  every next in [cell - 1, cell + 1, cell - side, cell + side] {
    if 0 <= next < cell_count and not lead[next] { numbers[next] == numbers[cell] }
  }
}

// Each cell has a mark, and two cells of glass that lie side by side have the same one.
pub spec fn changes_only_at(lead: [Bool], marks: [Int]) -> Bool {
  marks.size == cell_count
    and (every cell in 0..cell_count { lead[cell] or is_joined(lead, marks, cell) })
}

// You could walk from one cell to the other without crossing lead. If you couldn't, then marking
// all that you can reach would tell the two apart.
pub spec fn are_connected(lead: [Bool], one: Int, other: Int) -> Bool {
  every marks: List<Int> {
    if changes_only_at(lead, marks) { marks[one] == marks[other] }
  }
}

// All the glass that has one number is connected. A negative number stands for none.
pub spec fn has_one_piece_each(lead: [Bool], numbers: [Int]) -> Bool {
  every one in 0..cell_count {
    every other in 0..cell_count {
      if not lead[one]
          and not lead[other]
          and numbers[one] >= 0
          and numbers[one] == numbers[other] {
        are_connected(lead, one, other)
      }
    }
  }
}

// Either no flood has come to this cell, or it's glass that a flood has finished with.
spec fn is_settled(lead: [Bool], numbers: [Int], cell: Int) -> Bool {
  numbers[cell] == no_piece or (not lead[cell] and is_joined(lead, numbers, cell))
}

spec fn keeps_numbers(before: [Int], after: [Int]) -> Bool {
  every cell in 0..cell_count { before[cell] == no_piece or after[cell] == before[cell] }
}

// One piece has gained `area` cells, and the others are as large as they were.
spec fn grows_by(before: [Int], after: [Int], number: Int, area: Int) -> Bool {
  after.count_of(number) == before.count_of(number) + area
    and (every other in 0..number { after.count_of(other) == before.count_of(other) })
}
