// Which node holds each fragment of one grid.
part proofs/layout

import ./cluster { NodeId }
import ./grid { Axis, Cell, Shape }

pub type Layout {
  pub readonly grid: Size,
  pub readonly shape: Shape,
  pub readonly homes: List<List<NodeId?>>,  // By row and column. A lost fragment has none.
}
  claim @homes.size == @shape.rows and @homes.all(row => row.size == @shape.columns)

  // No node has two fragments from the same row.
  claim every row in 0..@shape.rows {
    every a in 0..@shape.columns {
      every b in 0..a { @homes[row][a] is none or @homes[row][a] != @homes[row][b] }
    }
  }

  // No node has two fragments from the same column.
  claim every column in 0..@shape.columns {
    every a in 0..@shape.rows {
      every b in 0..a {
        @homes[a][column] is none or @homes[a][column] != @homes[b][column]
      }
    }
  }

pub fn Layout.empty(grid: Size, shape: Shape) -> Layout {
  row: List<NodeId?> = List.filled(shape.columns, none)
  Layout { grid, shape, homes: List.filled(shape.rows, row) }
}

// No node has two of these cells in the same row or column.
pub spec fn are_apart(homes: [List<NodeId?>], shape: Shape) -> Bool {
  homes.size == shape.rows
    and homes.all(row => row.size == shape.columns)
    and every row in 0..shape.rows {
      every column in 0..shape.columns {
        if homes[row][column] is some(node) {
          every left in 0..column { homes[row][left] != node }
            and every above in 0..row { homes[above][column] != node }
        }
      }
    }
}

pub fn Layout.of(grid: Size, shape: Shape, take homes: List<List<NodeId?>>) -> Layout {
  proved require are_apart(homes, shape)

  Layout { grid, shape, homes }
}

pub fn Layout.home(self, cell: Cell) -> NodeId? { @homes[cell.row][cell.column] }

pub spec fn Layout.holds(self, cell: Cell, node: NodeId) -> Bool {
  cell.grid == @grid and @shape.has(cell) and @homes[cell.row][cell.column] == node
}

pub spec fn Layout.lacks(self, cell: Cell) -> Bool {
  cell.grid == @grid and @shape.has(cell) and @homes[cell.row][cell.column] is none
}

// Nothing else is lost from this cell's row, or from its column.
pub spec fn Layout.surrounds(self, cell: Cell, axis: Axis) -> Bool {
  every other: Cell {
    if cell.is_in_line_with(other, axis) { not @lacks(other) }
  }
}

// Nothing that's lost could be repaired next, even if it had a home.
pub spec fn Layout.is_stuck(self) -> Bool {
  every cell: Cell {
    if @lacks(cell) { not @surrounds(cell, :row) and not @surrounds(cell, :column) }
  }
}

// The node has another fragment from this cell's row or column.
pub spec fn Layout.rules_out(self, cell: Cell, node: NodeId) -> Bool {
  any other: Cell { cell.is_neighbor_of(other) and @holds(other, node) }
}

// Every fragment that had a home in the earlier layout is still there.
pub spec fn Layout.extends(self, earlier: Layout) -> Bool {
  @grid == earlier.grid and @shape == earlier.shape and every row in 0..@shape.rows {
    every column in 0..@shape.columns {
      earlier.homes[row][column] is none or @homes[row][column] == earlier.homes[row][column]
    }
  }
}

pub fn Layout.is_whole(self) -> Bool { @homes.all(row => row.all(home => home is not none)) }

pub fn Layout.uses_slots_below(self, limit: Size) -> Bool {
  @homes.all(row => row.all(home => if home is some(node) { node.slot < limit } else { true }))
}

pub fn Layout.lost(self) -> List<Cell> {
  claim every cell: Cell { result.has(cell) == @lacks(cell) }
  claim result.all_distinct(cell => cell)

  @shape.cells(@grid).filter(cell => @home(cell) is none)
}

// Returns the nodes that have a fragment from this cell's row or column.
pub fn Layout.ruled_out(self, cell: Cell) -> Set<NodeId> {
  claim if @lacks(cell) {
    every node: NodeId { result.has(node) == @rules_out(cell, node) }
  }

  prove if @lacks(cell) {
    every column in 0..@shape.columns {
      if @homes[cell.row][column] is some(node) {
        @holds(Cell { ..cell, column }, node) and @rules_out(cell, node)
      }
    }
  }

  prove if @lacks(cell) {
    every row in 0..@shape.rows {
      if @homes[row][cell.column] is some(node) {
        @holds(Cell { ..cell, row }, node) and @rules_out(cell, node)
      }
    }
  }

  var nodes = Set.of(@homes[cell.row].filter_map(home => home))
  nodes.extend(@homes.filter_map(row => row[cell.column]))
  nodes
}

pub fn Layout.place(edit self, cell: Cell, node: NodeId) {
  proved require @lacks(cell) and not @rules_out(cell, node)
  claim @grid == old @grid and @shape == old @shape
  claim @homes
    == (old @homes).with_item_at(cell.row, (old @homes)[cell.row].with_item_at(cell.column, node))

  prove every column in 0..@shape.columns { not @holds(Cell { ..cell, column }, node) }
  prove every row in 0..@shape.rows { not @holds(Cell { ..cell, row }, node) }
  @homes[cell.row][cell.column] = node
}

// Forgets the fragments that were on these nodes.
pub fn Layout.lose(edit self, failed: Set<NodeId>) {
  claim @grid == old @grid and @shape == old @shape
  claim every cell: Cell {
    every node: NodeId {
      @holds(cell, node) == ((old self).holds(cell, node) and not failed.has(node))
    }
  }

  cells = @shape.cells(@grid)
  for done, cell in cells {
    invariant every each: Cell {
      every node: NodeId {
        @holds(each, node)
          == ((old self).holds(each, node) and not (failed.has(node) and cells[..done].has(each)))
      }
    }

    if @home(cell) is some(node) and failed.has(node) { @forget(cell) }
  }
}

pub fn Layout.forget(edit self, cell: Cell) { @homes[cell.row][cell.column] = none }
