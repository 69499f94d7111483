import ./drill { Drill, default_drill, first_layouts }
import ./losses

type Side = Int where 1 <= it <= 6
type UpToFive = Int where 0 <= it <= 5

fn has_no_repeats(homes: [NodeId?]) -> Bool { Set.of(homes).size == homes.size }

test "the default layout needs no more nodes than the longest line has members" (
  rows: Side,
  columns: Side,
  extra_nodes: UpToFive,
  seed: u16,
) {
  var rng = random.new(seed)
  cluster = Cluster { racks: 1, nodes_per_rack: max(rows, columns) + extra_nodes }
  layout = draw(0, Shape { rows, columns }, cluster, edit rng)
  expect layout.lost().is_empty()
  expect layout.homes.all(row => has_no_repeats(row))
  for column in 0..columns { expect has_no_repeats(layout.homes.map(row => row[column])) }
}

// A slow model of a random layout. Each cell gets any node that its row and column don't have yet,
// and it starts again if there's none.
fn drawn_cell_by_cell(shape: Shape, cluster: Cluster, edit rng: random.Rng) -> Layout {
  var homes = Layout.empty(0, shape)
  for cell in shape.cells(0) {
    taken = homes.ruled_out(cell)
    home = rng.choice(cluster.nodes().filter(id => not taken.has(id)))
      else return drawn_cell_by_cell(shape, cluster, edit rng)

    homes.place(cell, home)
  }

  homes
}

// Returns how many of the grids are made unrecoverable by each set of that many disks.
fn costs_of_failures(grids: [Layout], cluster: Cluster, count: Size) -> List<Int> {
  nodes = cluster.nodes()
  var sets: List<List<Size>> = [[]]
  for _ in 0..count {
    sets = sets.flat_map(set => {
      List
        .filled_by(nodes.size, at => at)
        .filter(at => set.all(earlier => earlier < at))
        .map(at => set + [at])
    })
  }

  var costs = List.filled(sets.size, 0)
  for grid in grids {
    cells = grid.shape.cells(0)
    held = nodes.map(id => cells.filter(cell => grid.home(cell) == id))
    for at, set in sets {
      if not losses.can_rebuild(set.flat_map(disk => held[disk]), grid.shape) { costs[at] += 1 }
    }
  }

  costs
}

// A pattern can hide in a cluster of one size and show in another, so these have odd, even and
// prime sizes, down to the fewest nodes that the grid takes.
test "any failed disks cost about as many grids as any others would, in a random layout" {
  (racks, nodes_per_rack, rack_safe) = each(
    (5, 1, false),
    (2, 3, false),
    (1, 7, false),
    (4, 2, false),
    (3, 3, false),
    (7, 1, true),
    (8, 1, true),
  )
  cluster = Cluster { racks, nodes_per_rack }
  shape = each(Shape { rows: 4, columns: 4 }, Shape { rows: 2, columns: 5 })
  grids = first_layouts(Drill { ..default_drill(), cluster, shape, grid_count: 2000, rack_safe })
  var rng = random.new(1)
  model = List.filled_by(grids.size, _ => drawn_cell_by_cell(shape, cluster, edit rng))
  for count in 2..=3 {
    usual = costs_of_failures(model, cluster, count)
    mean = usual.sum() / usual.size

    // The standard deviation is at most the square root of the mean.
    for cost in costs_of_failures(grids, cluster, count) {
      expect (cost - mean).abs() <= 4 * mean.isqrt()
    }
  }
}

test "each pair of the 24 default disks costs 10 to 65 of 10,000 grids" {
  set_time_limit(120s)
  drill = Drill { ..default_drill(), grid_count: 10_000 }
  costs = costs_of_failures(first_layouts(drill), drill.cluster, 2)
  expect costs.size == 276
  for cost in costs { expect 10 <= cost <= 65 }
}
