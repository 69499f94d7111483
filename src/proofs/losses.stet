part of losses

proof fn count_finds_another(cells: [Cell], cell: Cell, test: fn(Cell) -> Bool) {
  require cells.all_distinct(each => each) and cells.has(cell) and test(cell)
  claim (cells.count(test) > 1) == cells.any(other => other != cell and test(other))
}

pub proof fn blocked_cells_stay_lost(stuck: [Cell], lost: [Cell]) {
  require block_each_other(stuck) and stuck.all(cell => lost.has(cell))
  claim every cell in stuck { is_beyond_repair(cell, lost) }

  prove every order: List<Cell> {
    if is_repair_order(order, lost) {
      every cell in stuck { not order.has(cell) }
    }
  } by {
    none_goes_first(stuck, lost, order, order.size)
  }
}

proof fn none_goes_first(stuck: [Cell], lost: [Cell], order: [Cell], turns: Int) {
  require block_each_other(stuck) and stuck.all(cell => lost.has(cell))
  require is_repair_order(order, lost) and 0 <= turns <= order.size
  claim every turn in 0..turns { not stuck.has(order[turn]) }

  if turns > 0 { none_goes_first(stuck, lost, order, turns - 1) }
}

pub spec fn has_no_deadlock(lost: [Cell]) -> Bool {
  every stuck: List<Cell> {
    if block_each_other(stuck) and stuck.all(cell => lost.has(cell)) { stuck.is_empty() }
  }
}

proof fn deadlock_is_empty(stuck: [Cell], lost: [Cell]) {
  require has_no_deadlock(lost) and stuck.size <= Size.max_items()
  require block_each_other(stuck) and stuck.all(cell => lost.has(cell))
  claim stuck.is_empty()
}

// Takes any cell that isn't blocked, and then does the same with the rest.
spec fn greedy_order(lost: [Cell]) -> [Cell] {
  claim result.size <= lost.size

  at = lost.find_where(cell => not is_blocked_by(cell, lost)) else return []
  [lost[at]] + greedy_order(lost.without(at))
}

proof fn unblocked_cells_come_back(lost: [Cell]) {
  require has_no_deadlock(lost) and lost.size <= Size.max_items()
  claim is_full_repair(greedy_order(lost), lost) and is_recoverable(lost)

  at = lost.find_where(cell => not is_blocked_by(cell, lost)) else {
    deadlock_is_empty(lost, lost)
    prove greedy_order(lost) == []
    return
  }

  rest = lost.without(at)
  unblocked_cells_come_back(rest)
  one_goes_first(lost[at], greedy_order(rest), rest, lost)
}

proof fn one_goes_first(first: Cell, order: [Cell], rest: [Cell], lost: [Cell]) {
  require every cell: Cell { lost.has(cell) == (cell == first or rest.has(cell)) }
  require not is_blocked_by(first, lost) and is_repair_order(order, rest)
  claim is_repair_order([first] + order, lost)
}
