import ./fixtures { judge }

fn expect_sound(grid: Layout, cluster: Cluster) {
  cells = grid.shape.cells(grid.grid)
  homes = cells.filter_map(cell => grid.home(cell))
  expect homes.size == cells.size and Set.of(cluster.nodes()).has_all(Set.of(homes))
  expect judge(cells, cluster.racks, cell => grid.home(cell)) == :rack_safe

  lines = cells.group_by(cell => cell.row).values() + cells.group_by(cell => cell.column).values()
  for line in lines {
    nodes = line.filter_map(cell => grid.home(cell))
    expect Set.of(nodes).size == line.size
    expect nodes.all(node => nodes.count(other => other.rack == node.rack) <= 2)
  }

  for _, nodes in cluster.nodes().group_by(node => node.rack) {
    shares = nodes.map(node => homes.count(home => home == node)).sorted()
    expect shares[shares.size - 1] - shares[0] <= 1
  }
}

test "every shape is drawn soundly, on the fewest racks or more, with any number of nodes" {
  var rng = random.new(1)
  for size in (Shape { rows: 10, columns: 10 }).cells(0) {
    shape = Shape { rows: size.row + 2, columns: size.column + 2 }
    longest = max(shape.rows, shape.columns)
    for racks in [longest / 2 + 1, longest / 2 + 2, longest, 3 * longest] {
      for nodes_per_rack in [1, 2, 3, 4, 7, 30] {
        cluster = Cluster { racks, nodes_per_rack }
        if cluster.size() >= longest { expect_sound(draw(5, shape, cluster, edit rng), cluster) }
      }
    }
  }
}

test "rack-safe grids vary, and each cell is as likely to be on one node as on another" {
  cluster = each(
    Cluster { racks: 3, nodes_per_rack: 4 },
    Cluster { racks: 6, nodes_per_rack: 2 },
    Cluster { racks: 12, nodes_per_rack: 1 },
  )
  shape = Shape { rows: 4, columns: 5 }
  var rng = random.new(1)
  grids = List.filled_by(6000, grid => draw(grid, shape, cluster, edit rng))
  expect Set.of(grids[..100].map(grid => grid.homes)).size > 95

  // A fair share is 500, with a standard deviation of 21.
  for cell in shape.cells(0) {
    for node in cluster.nodes() {
      expect 410 < grids.count(grid => grid.home(cell) == node) < 590
    }
  }
}
