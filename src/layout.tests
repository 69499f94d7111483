import random
import ./cluster { Cluster }
import ./random_layout

test "a node is allowed only outside the rows and columns that it has a part of" {
  node = NodeId { rack: 0, slot: 0 }
  var layout = Layout.empty(0, Shape { rows: 2, columns: 3 })
  layout.place(Cell { grid: 0, row: 0, column: 1 }, node)
  allowed = layout.shape.cells(0).filter(cell => not layout.ruled_out(cell).has(node))
  expect allowed.map(cell => (cell.row, cell.column)) == [(1, 0), (1, 2)]
}

test "a failed node loses its fragments, and nobody else does" (seed: u16) {
  var rng = random.new(seed)
  cluster = Cluster { racks: 2, nodes_per_rack: 3 }
  failed = cluster.node_at(1)
  before = random_layout.draw(3, Shape { rows: 4, columns: 5 }, cluster, edit rng)
  var after = copy before
  after.lose(Set.of([failed]))
  expect after.lost() == before.shape.cells(3).filter(cell => before.home(cell) == failed)
}
