// The geometry of a grid: which fragments there are, and which rows and columns they share.

pub type Count = Int where 1 <= it <= 1 << 48

// The size of every grid. Its last row and its last column hold parity, and are counted here.
pub data Shape { rows: Count, columns: Count }

// Names one fragment of one grid.
pub data Cell { grid: Size, row: Size, column: Size }

pub type Axis = row | column

// A whole row or column. Its members, parity included, XOR to zero, so the others can recreate any
// one of them. A member's position is its distance from the start of the line.
pub data Line { grid: Size, axis: Axis, index: Size, length: Count }

pub fn Shape.has(self, cell: Cell) -> Bool { cell.row < @rows and cell.column < @columns }

// How many cells a row and a column have between them.
pub spec fn Shape.span(self) -> Int { @rows + @columns - 1 }

// Returns one grid's cells, row by row.
pub fn Shape.cells(self, grid: Size) -> List<Cell> {
  claim result.all(cell => cell.grid == grid and @has(cell))
  claim every cell: Cell {
    if cell.grid == grid and @has(cell) { result.has(cell) }
  }

  claim result.all_distinct(cell => cell)

  var cells = List<Cell>()
  for row in 0..@rows {
    for column in 0..@columns {
      invariant every cell: Cell {
        cells.has(cell)
          == (cell.grid == grid
            and @has(cell)
            and (cell.row < row or (cell.row == row and cell.column < column)))
      }

      cells.push(Cell { grid, row, column })
    }
  }

  cells
}

pub fn Shape.line_through(self, cell: Cell, axis: Axis) -> Line {
  match axis {
    :row => Line { grid: cell.grid, axis, index: cell.row, length: @columns }
    :column => Line { grid: cell.grid, axis, index: cell.column, length: @rows }
  }
}

// Returns this cell's position in its row or its column.
pub fn Cell.position(self, axis: Axis) -> Size {
  match axis {
    :row => @column
    :column => @row
  }
}

// They're two different cells of the same row, or of the same column.
pub spec fn Cell.is_in_line_with(self, other: Cell, axis: Axis) -> Bool {
  @grid == other.grid and match axis {
    :row => @row == other.row and @column != other.column
    :column => @column == other.column and @row != other.row
  }
}

pub spec fn Cell.is_neighbor_of(self, other: Cell) -> Bool {
  @is_in_line_with(other, :row) or @is_in_line_with(other, :column)
}

pub fn Line.member(self, position: Size) -> Cell {
  match @axis {
    :row => Cell { grid: @grid, row: @index, column: position }
    :column => Cell { grid: @grid, row: position, column: @index }
  }
}

test "a cell is a member of its row and its column" (shape: Shape, cell: Cell, axis: Axis) {
  expect shape.line_through(cell, axis).member(cell.position(axis)) == cell
}

test "a row is as long as the grid is wide" {
  shape = Shape { rows: 2, columns: 3 }
  cell = Cell { grid: 7, row: 1, column: 2 }
  expect shape.line_through(cell, :row).length == 3
  expect shape.line_through(cell, :column).length == 2
  expect shape.cells(7).size == 6 and shape.cells(7).last() == cell
}
