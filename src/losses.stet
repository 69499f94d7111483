// Explains why some of a grid's fragments have no repair in the plan.
part proofs/losses

import ./grid { Axis, Cell, Shape }
import ./layout { Layout }

pub data Losses {
  grid: Size,
  unrecoverable: List<Cell>,  // No order of row and column repairs would reach these.
  // Parity would do, but there's no home for these or for what they need.
  short_of_homes: List<Cell>,
}

pub spec fn Losses.has(self, cell: Cell) -> Bool {
  @unrecoverable.has(cell) or @short_of_homes.has(cell)
}

// The cells can be rebuilt in this order. When each one's turn comes, everything else that was lost
// from its row is back, or else everything from its column.
pub spec fn is_repair_order(order: [Cell], lost: [Cell]) -> Bool {
  every turn, cell in order {
    is_last_gap(cell, :row, order[..turn], lost) or is_last_gap(cell, :column, order[..turn], lost)
  }
}

pub spec fn is_last_gap(cell: Cell, axis: Axis, rebuilt: [Cell], lost: [Cell]) -> Bool {
  every other: Cell {
    if lost.has(other) and cell.is_in_line_with(other, axis) { rebuilt.has(other) }
  }
}

// The cell is lost, and no order of row and column repairs would bring it back.
pub spec fn is_beyond_repair(cell: Cell, lost: [Cell]) -> Bool {
  lost.has(cell) and every order: List<Cell> {
    if is_repair_order(order, lost) { not order.has(cell) }
  }
}

// Some order of row and column repairs brings back every one of them.
pub spec fn is_recoverable(lost: [Cell]) -> Bool {
  any order: List<Cell> { is_full_repair(order, lost) }
}

pub spec fn is_full_repair(order: [Cell], lost: [Cell]) -> Bool {
  is_repair_order(order, lost) and every cell: Cell { order.has(cell) == lost.has(cell) }
}

// Each of them has another in its row and another in its column, so none can be the first.
pub spec fn block_each_other(cells: [Cell]) -> Bool {
  every cell in cells { is_blocked_by(cell, cells) }
}

pub spec fn is_blocked_by(cell: Cell, others: [Cell]) -> Bool {
  others.any(other => cell.is_in_line_with(other, :row))
    and others.any(other => cell.is_in_line_with(other, :column))
}

// Takes a layout whose repairs have been planned, and returns none if it's whole.
pub fn diagnose(planned: Layout) -> Losses? {
  claim every cell: Cell {
    planned.lacks(cell) == (result is some(left) and left.has(cell))
  }

  claim if result is some(left) {
    left.grid == planned.grid
      and not (left.unrecoverable.is_empty() and left.short_of_homes.is_empty())
  }

  // Only the fragments that no order of repairs would reach are called unrecoverable.
  claim if result is some(left) {
    block_each_other(left.unrecoverable)
      and every cell in left.unrecoverable { is_beyond_repair(cell, planned.lost()) }
  }

  // No fragments that block each other are put down to a lack of homes.
  claim if result is some(left) {
    every stuck: List<Cell> {
      if block_each_other(stuck) and stuck.all(cell => planned.lacks(cell)) {
        stuck.all(cell => not left.short_of_homes.has(cell))
      }
    }
  }

  claim if result is some(left) and planned.is_stuck() { left.short_of_homes.is_empty() }

  lost = planned.lost()
  prove if planned.is_stuck() { block_each_other(lost) }
  if lost.is_empty() { return none }

  unrecoverable = beyond_parity(lost, planned.shape)
  proof blocked_cells_stay_lost(unrecoverable, lost)
  blocked = Set.of(unrecoverable)
  Losses {
    grid: planned.grid,
    unrecoverable,
    short_of_homes: lost.filter(cell => not blocked.has(cell)),
  }
}

// Whether some order of repairs would bring back all of these cells of one grid.
pub fn can_rebuild(lost: [Cell], shape: Shape) -> Bool {
  proved require lost.all_distinct(cell => cell)
  proved require every a in lost {
    every b in lost { a.grid == b.grid }
  }

  claim result == is_recoverable(lost)
  claim if has_no_deadlock(lost) { result }

  // It takes four cells to block each other, and in a large cluster most racks have fewer.
  stuck = if lost.size < 4 { List<Cell>() } else { beyond_parity(lost, shape) }
  proof blocked_cells_stay_lost(stuck, lost)
  prove if stuck.is_empty() { is_recoverable(lost) } by { unblocked_cells_come_back(lost) }
  stuck.is_empty()
}

// Drops each cell that's the only one lost in its row or its column, until there are no more.
fn beyond_parity(lost: [Cell], shape: Shape) -> List<Cell> {
  proved require lost.all_distinct(cell => cell)
  proved require every a in lost {
    every b in lost { a.grid == b.grid }
  }

  claim result.all(cell => lost.has(cell)) and result.all_distinct(cell => cell)
  claim block_each_other(result)
  claim every stuck: List<Cell> {
    if block_each_other(stuck) and stuck.all(cell => lost.has(cell)) {
      stuck.all(cell => result.has(cell))
    }
  }

  var left = copy lost
  loop {
    invariant left.all(cell => lost.has(cell)) and left.all_distinct(cell => cell)
    invariant every stuck: List<Cell> {
      if block_each_other(stuck) and stuck.all(cell => lost.has(cell)) {
        stuck.all(cell => left.has(cell))
      }
    }

    in_row = tally(left, shape.rows, cell => cell.row)
    in_column = tally(left, shape.columns, cell => cell.column)
    blocked = left.filter(cell => in_row[cell.row] > 1 and in_column[cell.column] > 1)
    prove every cell in left { blocked.has(cell) == is_blocked_by(cell, left) } by {
      count_finds_another(left, cell, other => other.row == cell.row)
      count_finds_another(left, cell, other => other.column == cell.column)
      prove in_row[cell.row] == left.count(other => other.row == cell.row)
      prove in_column[cell.column] == left.count(other => other.column == cell.column)
    }

    if blocked.size == left.size { return left }
    left = blocked
  }
}

// Counts the cells in each of that many rows, or columns.
fn tally(cells: [Cell], lines: Size, line_of: fn(Cell) -> Size) -> List<Int> {
  claim result.size == lines
  claim every line in 0..lines { result[line] == cells.count(cell => line_of(cell) == line) }

  var counts = List.filled(lines, 0)
  for cell in cells { counts[line_of(cell)] += 1 }
  counts
}
