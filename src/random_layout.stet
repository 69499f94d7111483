// Draws the default layout, in which each cell gets a random node that its row and column lack.
//
// Nodes go by their numbers, which are only ever drawn evenly and compared for equality, so none is
// favored, alone or with others. Arithmetic on them would make a pattern, which more grids don't
// average out.
import random
import ./cluster { Cluster, NodeId }
import ./grid { Cell, Shape }
import ./layout { Draft, Layout }

// Spreads a grid over the nodes at random, favoring no node and no set of nodes.
pub fn draw(grid: Size, shape: Shape, cluster: Cluster, edit rng: random.Rng) -> Layout {
  require cluster.size() >= max(shape.rows, shape.columns)
  claim result.grid == grid and result.shape == shape
  claim every cell: Cell { not result.lacks(cell) }
  claim every cell: Cell {
    every node: NodeId {
      if result.holds(cell, node) { node.slot < cluster.nodes_per_rack }
    }
  }

  numbers = fill(shape, cluster.size(), edit rng)
  var draft = Draft.new()
  for row in 0..shape.rows {
    invariant draft.rows.size == row and draft.rows.all(nodes => nodes.size == shape.columns)
    invariant draft.rows.all(nodes => nodes.all(node => node.slot < cluster.nodes_per_rack))

    nodes = List.filled_by(shape.columns, column => cluster.node_at(numbers[row][column]))
    draft.add_row(nodes) catch _ { panic("no number comes up twice in a line") }
  }

  draft.finish(grid)
}

// A grid that's being filled in, row by row.
type Sketch {
  numbers: List<List<Size>>,
  in_rows: List<Map<Size, Size>>,     // Each row's numbers, with the columns that they're in.
  in_columns: List<Map<Size, Size>>,  // Each column's numbers, with the rows that they're in.
}

// Returns a number below the limit for each cell, by row and column.
fn fill(shape: Shape, limit: Size, edit rng: random.Rng) -> List<List<Size>> {
  require limit >= max(shape.rows, shape.columns)

  var sketch = Sketch {
    numbers: List.filled(shape.rows, List.filled(shape.columns, Size(0))),
    in_rows: List.filled_by(shape.rows, _ => with_room_for(shape.columns)),
    in_columns: List.filled_by(shape.columns, _ => with_room_for(shape.rows)),
  }

  for row in 0..shape.rows {
    for column in 0..shape.columns { sketch.draw(row, column, limit, edit rng) }
  }

  sketch.numbers
}

fn with_room_for(count: Size) -> Map<Size, Size> {
  var line = Map<Size, Size>()
  line.reserve(count)
  line
}

fn Sketch.draw(edit self, row: Size, column: Size, limit: Size, edit rng: random.Rng) {
  for _ in 0..limit {
    number = Size(rng.below(limit))
    if not @in_rows[row].has(number) and not @in_columns[column].has(number) {
      return @put(row, column, number)
    }
  }

  // The two lines have all the numbers between them, or nearly, but each of them lacks one.
  number = unused_in(@in_rows[row], limit, edit rng)
  @swap_along_chain(column, number, unused_in(@in_columns[column], limit, edit rng))
  @put(row, column, number)
}

fn unused_in(line: Map<Size, Size>, limit: Size, edit rng: random.Rng) -> Size {
  loop {
    number = Size(rng.below(limit))
    if not line.has(number) { return number }
  }
}

// Rids a column of a number, in exchange for one that it lacks. That can clash in the cell's row,
// and mending that can clash in another column, so the two are swapped along the whole chain. It
// enters a row only where the first number is, so a row that lacks that one is left alone.
fn Sketch.swap_along_chain(edit self, start: Size, number: Size, other: Size) {
  var chain = List<(Size, Size, Size)>(), column = start
  while @in_columns[column].get(number) is some(row) {
    chain.push((row, column, other))
    column = @in_rows[row].get(other) else break
    chain.push((row, column, number))
  }

  for (row, at, _) in chain { @erase(row, at) }
  for (row, at, swapped) in chain { @put(row, at, swapped) }
}

fn Sketch.put(edit self, row: Size, column: Size, number: Size) {
  @numbers[row][column] = number
  @in_rows[row][number] = column
  @in_columns[column][number] = row
}

fn Sketch.erase(edit self, row: Size, column: Size) {
  @in_rows[row].swap_remove(@numbers[row][column])
  @in_columns[column].swap_remove(@numbers[row][column])
}
