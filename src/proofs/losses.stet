part of losses

proof fn count_finds_another(cells: [Cell], cell: Cell, test: fn(Cell) -> Bool) {
  require cells.all_distinct(each => each) and cells.has(cell) and test(cell)
  claim (cells.count(test) > 1) == cells.any(other => other != cell and test(other))
}

pub proof fn blocked_cells_stay_lost(stuck: [Cell], lost: [Cell]) {
  require block_each_other(stuck) and stuck.all(cell => lost.has(cell))
  claim every cell in stuck { is_beyond_repair(cell, lost) }

  prove every order: List<Cell> {
    if is_repair_order(order, lost) {
      every cell in stuck { not order.has(cell) }
    }
  } by {
    none_goes_first(stuck, lost, order, order.size)
  }
}

proof fn none_goes_first(stuck: [Cell], lost: [Cell], order: [Cell], turns: Int) {
  require block_each_other(stuck) and stuck.all(cell => lost.has(cell))
  require is_repair_order(order, lost) and 0 <= turns <= order.size
  claim every turn in 0..turns { not stuck.has(order[turn]) }

  if turns > 0 { none_goes_first(stuck, lost, order, turns - 1) }
}
