// Draws a layout that survives the loss of any one rack.
//
// A rack of one node never has two fragments of a line, so the default drawing is safe for it.
// Larger racks need a pattern.
part proofs/safe_layout

import random
import ./cluster { Cluster, NodeId }
import ./grid { Cell, Shape }
import ./layout { Layout }
import ./losses
import ./random_layout
import ./safety { has_no_deadlock_in }
import ./staircases

// There have to be more racks than half the longest line.
pub fn racks_needed(shape: Shape) -> Size { max(shape.rows, shape.columns) / 2 + 1 }

pub fn draw(grid: Size, shape: Shape, cluster: Cluster, edit rng: random.Rng) -> Layout {
  require cluster.racks >= racks_needed(shape)
  claim result.grid == grid and result.shape == shape
  claim every cell: Cell { not result.lacks(cell) }
  claim result.uses_slots_below(cluster.nodes_per_rack)
  claim every rack: Size { has_no_deadlock_in(result, rack) }

  if cluster.nodes_per_rack > 1 {
    staircases.draw(grid, shape, cluster, edit rng)
  } else {
    drawn = random_layout.draw(grid, shape, cluster, edit rng)
    proof racks_of_one_node_are_safe(drawn)
    drawn
  }
}
