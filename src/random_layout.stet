// Draws the default layout, in which each cell gets a random node that its row and column lack.
//
// Nodes go by their numbers, which are only ever drawn evenly and compared for equality, so none is
// favored, alone or with others. Arithmetic on them would make a pattern, which more grids don't
// average out.
import random
import ./cluster { Cluster, NodeId }
import ./grid { Cell, Shape }
import ./layout { Layout }

// Spreads a grid over the nodes at random, favoring no node and no set of nodes.
pub fn draw(grid: Size, shape: Shape, cluster: Cluster, edit rng: random.Rng) -> Layout {
  require cluster.size() >= max(shape.rows, shape.columns)
  claim result.grid == grid and result.shape == shape
  claim every cell: Cell { not result.lacks(cell) }
  claim every cell: Cell {
    every node: NodeId {
      if result.holds(cell, node) { node.slot < cluster.nodes_per_rack }
    }
  }

  var sketch = Sketch.new(shape)
  for row in 0..shape.rows {
    for column in 0..shape.columns {
      invariant every r in 0..shape.rows {
        every c in 0..shape.columns {
          (sketch.numbers[r][c] is not none) == (r < row or (r == row and c < column))
        }
      }

      sketch.draw(row, column, cluster.size(), edit rng)
    }
  }

  homes = sketch.numbers.map(row => row.map(number => some(cluster.node_at(try number))))
  Layout.of(grid, shape, homes)
}

// A grid that's being filled in with the nodes' numbers.
type Sketch {
  shape: Shape,
  numbers: List<List<Size?>>,
  in_rows: List<Map<Size, Size>>,     // Each row's numbers, with the columns that they're in.
  in_columns: List<Map<Size, Size>>,  // Each column's numbers, with the rows that they're in.
}
  claim @numbers.size == @shape.rows and @numbers.all(row => row.size == @shape.columns)
  claim @in_rows.size == @shape.rows and @in_columns.size == @shape.columns

  // The maps agree with the cells. A map has one place for a number, so no line has any twice.
  claim every row in 0..@shape.rows {
    every column in 0..@shape.columns {
      if @numbers[row][column] is some(number) {
        @in_rows[row].get(number) == column and @in_columns[column].get(number) == row
      }
    }
  }

  claim every row in 0..@shape.rows {
    every number: Size {
      if @in_rows[row].get(number) is some(column) {
        column < @shape.columns and @numbers[row][column] == number
      }
    }
  }

  claim every column in 0..@shape.columns {
    every number: Size {
      if @in_columns[column].get(number) is some(row) {
        row < @shape.rows and @numbers[row][column] == number
      }
    }
  }

fn Sketch.new(shape: Shape) -> Sketch {
  claim result.shape == shape and result.numbers.all(row => row.all(number => number is none))

  blank: List<Size?> = List.filled(shape.columns, none)
  Sketch {
    shape,
    numbers: List.filled(shape.rows, blank),
    in_rows: List.filled_by(shape.rows, _ => with_room_for(shape.columns)),
    in_columns: List.filled_by(shape.columns, _ => with_room_for(shape.rows)),
  }
}

fn with_room_for(count: Size) -> Map<Size, Size> {
  claim result.is_empty()

  var line = Map<Size, Size>()
  line.reserve(count)
  line
}

spec fn Sketch.is_blank(self, row: Int, column: Int) -> Bool {
  0 <= row < @shape.rows and 0 <= column < @shape.columns and @numbers[row][column] is none
}

// This cell has been filled in, and just the same others are blank.
spec fn Sketch.has_filled(self, row: Size, column: Size, before: Sketch) -> Bool {
  @shape == before.shape and every r in 0..@shape.rows {
    every c in 0..@shape.columns {
      @is_blank(r, c) == (before.is_blank(r, c) and not (r == row and c == column))
    }
  }
}

// Gives a blank cell a number below the limit.
fn Sketch.draw(edit self, row: Size, column: Size, limit: Size, edit rng: random.Rng) {
  proved require @is_blank(row, column)
  claim @has_filled(row, column, old self)

  for _ in 0..limit {
    number = Size(rng.below(limit))
    if not @in_rows[row].has(number) and not @in_columns[column].has(number) {
      return @put(row, column, number)
    }
  }

  // The two lines have all the numbers between them, or nearly, but each of them lacks one.
  number = unused_in(@in_rows[row], limit, edit rng)
  @put_by_swapping(row, column, number, unused_in(@in_columns[column], limit, edit rng))
}

fn unused_in(line: Map<Size, Size>, limit: Size, edit rng: random.Rng) -> Size {
  claim not line.has(result)

  loop {
    number = Size(rng.below(limit))
    if not line.has(number) { return number }
  }
}

// Gives a blank cell a number that its row lacks. If its column has that number, the cell there
// gets the other one instead, which the column lacks. If that cell's row has the other one already,
// it's erased there, which leaves a new blank to be filled in the same way.
fn Sketch.put_by_swapping(
  edit self,
  start_row: Size,
  start_column: Size,
  number: Size,
  other: Size,
) {
  proved require @is_blank(start_row, start_column)
  proved require not @in_rows[start_row].has(number) and not @in_columns[start_column].has(other)
  claim @has_filled(start_row, start_column, old self)

  var row = start_row, column = start_column
  loop {
    invariant @shape == old @shape and @is_blank(row, column)
    invariant not @in_rows[row].has(number) and not @in_columns[column].has(other)
    invariant every r in 0..@shape.rows {
      every c in 0..@shape.columns {
        (@is_blank(r, c) and not (r == row and c == column))
          == ((old self).is_blank(r, c) and not (r == start_row and c == start_column))
      }
    }

    next_row = @in_columns[column].get(number) else return @put(row, column, number)
    @erase(next_row, column, number)
    @put(row, column, number)
    row = next_row

    next_column = @in_rows[row].get(other) else return @put(row, column, other)
    @erase(row, next_column, other)
    @put(row, column, other)
    column = next_column
  }
}

fn Sketch.put(edit self, row: Size, column: Size, number: Size) {
  proved require @is_blank(row, column)
  proved require not @in_rows[row].has(number) and not @in_columns[column].has(number)
  claim @shape == old @shape
  claim @numbers
    == (old @numbers).with_item_at(row, (old @numbers)[row].with_item_at(column, number))

  @numbers[row][column] = number
  @in_rows[row][number] = column
  @in_columns[column][number] = row
}

fn Sketch.erase(edit self, row: Size, column: Size, number: Size) {
  proved require row < @shape.rows and column < @shape.columns and @numbers[row][column] == number
  claim @shape == old @shape
  claim @numbers == (old @numbers).with_item_at(row, (old @numbers)[row].with_item_at(column, none))

  @numbers[row][column] = none
  @in_rows[row].swap_remove(number)
  @in_columns[column].swap_remove(number)
}
