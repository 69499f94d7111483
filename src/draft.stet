// Makes a layout from rows that aren't proved to keep the nodes apart, by checking each one.
import ./cluster { NodeId }
import ./grid { Axis, Cell, Shape }
import ./layout { Layout }

// A whole grid's layout that's being written down, a row at a time.
pub type Draft {
  pub readonly rows: List<List<NodeId>> = [],
  in_columns: Set<(Size, NodeId)> = Set(),  // Each column, with each node that it has.
}
  claim every row in @rows { row.size == @rows[0].size and row.all_distinct(node => node) }
  claim every row in @rows {
    every column, node in row { @in_columns.has((column, node)) }
  }

  claim every a, lower in @rows {
    every b in 0..a {
      every column, node in lower { @rows[b].get(column) != node }
    }
  }

pub data Repeat { node: NodeId, axis: Axis }

pub fn Draft.new() -> Draft { Draft {} }

pub fn Draft.height(self) -> Size { @rows.size }

// Fails, and changes nothing, if a node would have two fragments from the same row or column.
pub fn Draft.add_row(edit self, take row: List<NodeId>) {
  require @rows.is_empty() or row.size == @rows[0].size
  claim @rows == if succeeds { old @rows + [old row] } else { old @rows }

  var in_row = Set<NodeId>()
  for column, node in row {
    if not in_row.add(node) { fail Repeat { node, axis: :row } }
    if @in_columns.has((column, node)) { fail Repeat { node, axis: :column } }
  }

  for column, node in row { @in_columns.add((column, node)) }
  @rows.push(row)
}

pub fn Draft.finish(self, grid: Size) -> Layout {
  claim result.grid == grid
  claim result.shape.rows == @rows.size and result.shape.columns == @rows[0].size
  claim every cell: Cell {
    if result.shape.has(cell) {
      result.homes[cell.row][cell.column] == @rows[cell.row][cell.column]
    }
  }

  shape = Shape { rows: @rows.size, columns: @rows[0].size }
  Layout.of(grid, shape, @rows.map(row => row.map(node => some(node))))
}
