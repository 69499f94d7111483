part of layout

// A row and a column have only so many other cells, so they can't rule out more nodes than that.
pub proof fn few_are_ruled_out(layout: Layout, cell: Cell, nodes: [NodeId]) {
  require layout.lacks(cell) and nodes.all_distinct(node => node)
  require every node in nodes { layout.rules_out(cell, node) }
  claim nodes.size < layout.shape.span()

  // Each of the nodes is the home of a different one of these.
  in_row = layout.homes[cell.row].without(cell.column)
  in_column = layout.homes.map(row => row.get(cell.column) else none).without(cell.row)
  pigeonhole(nodes, node => some(node), in_row + in_column)
}

pub proof fn neighbors_differ(layout: Layout, a: Cell, b: Cell) {
  require a.is_neighbor_of(b) and layout.shape.has(a)
  claim if layout.homes[a.row][a.column] is some(node) { not layout.holds(b, node) }

  if layout.shape.has(b) and a.row != b.row {
    rows_differ(layout, a.column, min(a.row, b.row), max(a.row, b.row))
  }
}

proof fn rows_differ(layout: Layout, column: Size, upper: Size, lower: Size) {
  require upper < lower < layout.shape.rows and column < layout.shape.columns
  claim layout.homes[lower][column] is none
    or layout.homes[lower][column] != layout.homes[upper][column]
}
