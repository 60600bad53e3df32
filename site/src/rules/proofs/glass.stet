// Why the panes needn't be found again after a drop that has a way round it.
part of glass

spec fn stays_connected(before: [Bool], after: [Bool]) -> Bool {
  every one in 0..cell_count {
    every other in 0..cell_count {
      if not after[one] and not after[other] and are_connected(before, one, other) {
        are_connected(after, one, other)
      }
    }
  }
}

// Any marks that tell two cells apart after the drop would have done so before it, if the drop's
// cell had the mark of the glass beside it.
proof fn cuts_nothing(before: [Bool], after: [Bool], drop: Int) {
  require before.size == cell_count and has_way_round(before, drop)
  require after == before.with_item_at(drop, true)
  claim stays_connected(before, after)

  prove every marks: List<Int> {
    if changes_only_at(after, marks) {
      changes_only_at(before, marks.with_item_at(drop, marks[glass_beside(after, drop)]))
    }
  }
}

spec fn glass_beside(lead: [Bool], cell: Int) -> Int {
  if not lead[cell - side] { return cell - side }
  if not lead[cell + side] { return cell + side }
  if not lead[cell - 1] { cell - 1 } else { cell + 1 }
}
