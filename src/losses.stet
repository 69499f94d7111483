// Explains why some of a grid's fragments have no repair in the plan.
import ./grid { Cell }
import ./layout { Layout }

pub data Losses {
  grid: Size,
  unrecoverable: List<Cell>,  // No order of row and column repairs would reach these.
  unplaced: List<Cell>,  // Parity would do, but there's no home for these or for what they need.
}

// Takes a layout whose repairs have been planned, and returns none if it's whole.
pub fn diagnose(planned: Layout) -> Losses? {
  lost = planned.lost()
  if lost.is_empty() { return none }

  unrecoverable = beyond_parity(lost)
  blocked = Set.of(unrecoverable)
  Losses { grid: planned.grid, unrecoverable, unplaced: lost.filter(cell => not blocked.has(cell)) }
}

// Drops each cell that's the only one lost in its row or its column, until there are no more.
fn beyond_parity(lost: [Cell]) -> List<Cell> {
  var left = copy lost
  loop {
    by_row = left.group_by(cell => cell.row)
    by_column = left.group_by(cell => cell.column)
    blocked = left.filter(cell => by_row[cell.row].size > 1 and by_column[cell.column].size > 1)
    if blocked.size == left.size { return left }
    left = blocked
  }
}
