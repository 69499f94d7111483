// Draws a rack-safe layout for racks of several nodes, by giving each rack a staircase of cells.
//
// A cell's place on a ring is its row's offset plus its column's. Each rack has two places that are
// side by side, so it gets at most two cells of a line. In order of their offsets, the rows make
// those cells into a staircase, which could only close on itself by passing through every row
// offset. No row gets the last one, so a staircase always has a free end to be repaired from.
part proofs/staircases

import random
import ./cluster { Cluster, NodeId }
import ./draft { Draft }
import ./grid { Cell, Shape }
import ./layout { Layout }
import ./losses
import ./safety { has_no_deadlock_in }

data Ring { size: Size, row_offsets: List<Size>, column_offsets: List<Size> }

fn Ring.place(self, cell: Cell) -> Size {
  rotate(@row_offsets[cell.row], @column_offsets[cell.column], @size)
}

fn Ring.rack(self, cell: Cell) -> Size { @place(cell) / 2 }

// How far along its rack's staircase the cell is. Its neighbors there are one step from it.
fn Ring.step(self, cell: Cell) -> Int { 2 * @row_offsets[cell.row] - @place(cell) % 2 }

pub fn draw(grid: Size, shape: Shape, cluster: Cluster, edit rng: random.Rng) -> Layout {
  require 2 * cluster.racks > max(shape.rows, shape.columns) and cluster.nodes_per_rack > 1
  claim result.grid == grid and result.shape == shape
  claim every cell: Cell { not result.lacks(cell) }
  claim result.uses_slots_below(cluster.nodes_per_rack)
  claim every rack: Size { has_no_deadlock_in(result, rack) }

  size = 2 * cluster.racks
  ring = Ring {
    size,
    row_offsets: distinct_offsets(shape.rows, size - 1, edit rng),
    column_offsets: distinct_offsets(shape.columns, size, edit rng),
  }

  slots = deal(ring, shape, cluster.nodes_per_rack, edit rng)
  var draft = Draft.new()
  for row in 0..shape.rows {
    invariant draft.rows.size == row and every done, nodes in draft.rows {
      nodes.size == shape.columns
        and every column, node in nodes { node.rack == ring.rack(Cell { grid, row: done, column }) }
    }

    invariant draft.rows.all(nodes => nodes.all(node => node.slot < cluster.nodes_per_rack))

    nodes = List.filled_by(shape.columns, column => {
      NodeId { rack: ring.rack(Cell { grid, row, column }), slot: slots[row][column] }
    })

    draft.add_row(nodes) catch _ {
      panic("neighbors in a staircase are dealt to different nodes")
    }
  }

  drawn = draft.finish(grid)
  prove every rack: Size { has_no_deadlock_in(drawn, rack) } by {
    prove every stuck: List<Cell> {
      if safety.is_deadlock_in(stuck, drawn, rack) { stuck.is_empty() }
    } by {
      staircase_has_a_free_end(ring, shape, stuck, rack)
    }
  }

  drawn
}

fn distinct_offsets(count: Size, limit: Size, edit rng: random.Rng) -> List<Size> {
  require count <= limit
  claim result.size == count and result.all(offset => offset < limit)
  claim every a in 0..count {
    every b in 0..a { result[a] != result[b] }
  }

  var offsets = List<Size>()
  while offsets.size < count {
    offset = rng.below(limit)
    if not offsets.has(offset) { offsets.push(offset) }
  }

  offsets
}

// Adds two offsets on a ring.
fn rotate(a: Size, b: Size, ring_size: Size) -> Size {
  if a + b < ring_size { a + b } else { a + b - ring_size }
}

// Deals each staircase to its rack's nodes in turn, starting from any of them. That keeps their
// shares even, and neighbors apart. Returns each cell's slot, by row and column.
fn deal(ring: Ring, shape: Shape, nodes_per_rack: Size, edit rng: random.Rng) -> List<List<Size>> {
  require nodes_per_rack > 0
  claim result.all(row => row.all(slot => slot < nodes_per_rack))

  var slots = List.filled(shape.rows, List.filled(shape.columns, Size(0)))
  var next_slots = Map<Size, Size>()
  for cell in shape.cells(0).sorted_by(cell => ring.step(cell)) {
    invariant every _, slot in next_slots { slot < nodes_per_rack }

    edit next = next_slots.get_or_insert_by(ring.rack(cell), () => Size(rng.below(nodes_per_rack)))
    slots[cell.row][cell.column] = next
    next = (next + 1) % nodes_per_rack
  }

  slots
}
