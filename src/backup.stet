// The data as it was before any disk failed. Rebuilt fragments are judged against it.
import random
import ./grid { Axis, Cell, Count, Shape }
import ./parity { Fragment }

pub type Backup {
  pub readonly shape: Shape,
  pub readonly fragment_size: Count,
  pub readonly grids: List<List<List<Fragment>>>,
}
  claim every rows in @grids { parity.has_parity(rows, @shape, @fragment_size) }

// Fills the grids with random data, and adds their parity.
pub fn generate(
  shape: Shape,
  fragment_size: Count,
  grid_count: Size,
  edit rng: random.Rng,
) -> Backup {
  claim result.shape == shape and result.fragment_size == fragment_size
  claim result.grids.size == grid_count

  var grids = List<List<List<Fragment>>>()
  for _ in 0..grid_count {
    content = List.filled_by(shape.rows - 1, _ => {
      List.filled_by(shape.columns - 1, _ => rng.bytes(fragment_size))
    })

    grids.push(parity.encode(content, shape, fragment_size))
  }

  Backup { shape, fragment_size, grids }
}

pub fn Backup.has(self, cell: Cell) -> Bool { cell.grid < @grids.size and @shape.has(cell) }

pub fn Backup.fragment(self, cell: Cell) -> read Fragment {
  require @has(cell)

  @grids[cell.grid][cell.row][cell.column]
}

// These are exactly the bytes that were backed up in this cell.
pub spec fn Backup.matches(self, cell: Cell, bytes: [u8]) -> Bool {
  @has(cell) and bytes == @grids[cell.grid][cell.row][cell.column]
}

// The fragments in a cell's row or column, or none if there's no such cell.
pub spec fn Backup.members(self, cell: Cell, axis: Axis) -> [Fragment] {
  if not @has(cell) { return [] }
  match axis {
    :row => @grids[cell.grid][cell.row]
    :column => parity.column_of(@grids[cell.grid], cell.column)
  }
}

pub proof fn line_is_balanced(backup: Backup, cell: Cell, axis: Axis) {
  require backup.has(cell)
  claim parity.is_balanced(backup.members(cell, axis), backup.fragment_size)
  claim backup.members(cell, axis).size == backup.shape.line_through(cell, axis).length
  claim backup.matches(cell, backup.members(cell, axis)[cell.position(axis)])
}

test "a seed gives the same data each time, and every cell has a fragment" {
  shape = Shape { rows: 3, columns: 4 }
  var first = random.new(7), second = random.new(7)
  backup = generate(shape, 16, 2, edit first)
  expect backup.grids == generate(shape, 16, 2, edit second).grids
  expect backup.grids[0] != backup.grids[1]
  expect shape.cells(1).all(cell => backup.fragment(cell).size == 16)
}
