part of losses

proof fn count_finds_another(cells: [Cell], cell: Cell, test: fn(Cell) -> Bool) {
  require cells.all_distinct(each => each) and cells.has(cell) and test(cell)
  claim (cells.count(test) > 1) == cells.any(other => other != cell and test(other))

  at = cells.find(cell) else return
  count_differs_at(cells, at, test, other => other != cell and test(other))
  count_range(cells, other => other != cell and test(other))
}

proof fn blocked_cells_stay_lost(stuck: [Cell], damaged: Layout) {
  require block_each_other(stuck) and stuck.all(cell => damaged.lacks(cell))
  claim every cell in stuck { is_beyond_repair(cell, damaged) }

  prove every order: List<Cell> {
    if is_repair_order(order, damaged) {
      every cell in stuck { not order.has(cell) }
    }
  } by {
    none_goes_first(stuck, damaged, order, order.size)
  }
}

proof fn none_goes_first(stuck: [Cell], damaged: Layout, order: [Cell], turns: Int) {
  require block_each_other(stuck) and stuck.all(cell => damaged.lacks(cell))
  require is_repair_order(order, damaged) and 0 <= turns <= order.size
  claim every turn in 0..turns { not stuck.has(order[turn]) }

  if turns > 0 { none_goes_first(stuck, damaged, order, turns - 1) }
}
