import ./fixtures { earliest_rounds, judge, node, random_spares }
import ./random_layout

// Small drills of every kind, from roomy clusters to those with just enough nodes.
data Sample {
  racks: Few,
  extra_slots: UpToFive,
  rows: Side,
  columns: Side,
  failures: UpToFive,
  max_running: Few,
  spares: Few?,
  seed: u16,
}

type Few = Int where 1 <= it <= 4
type UpToFive = Int where 0 <= it <= 5
type Side = Int where 2 <= it <= 5

fn Sample.drill(self, faults: Faults, time_limit: Duration = 1h) -> Drill {
  cluster = Cluster {
    racks: @racks,
    nodes_per_rack: max(@rows, @columns).ceil_div(@racks) + @extra_slots,
  }

  var rng = random.new(@seed)
  Drill {
    cluster,
    shape: Shape { rows: @rows, columns: @columns },
    grid_count: 3,
    fragment_size: 4,
    failed: Set.of(rng.sample(cluster.nodes(), @failures)),
    faults,
    max_running: @max_running,
    time_limit,
    seed: @seed,
    spares: random_spares(cluster, @spares else 0, edit rng),
  }
}

// The command's default cluster and grid, with less data, and with no faults in the network.
pub fn default_drill() -> Drill {
  Drill {
    cluster: Cluster { racks: 4, nodes_per_rack: 6 },
    shape: Shape { rows: 7, columns: 7 },
    grid_count: 10,
    fragment_size: 4,
    failed: Set.of([node(0, 0), node(1, 1), node(3, 0)]),
    faults: Faults {},
    max_running: 32,
    time_limit: 1h,
    seed: 1,
  }
}

pub fn first_layouts(drill: Drill) -> List<Layout> {
  var rng = rng_for(drill.seed, :placement)
  List.filled_by(drill.grid_count, grid => drill.first_layout(grid, edit rng))
}

// What other modules' tests may see of a drill's plan.
pub data Planned { working: List<NodeId>, repairs: List<Repair>, layouts: List<Layout> }

pub fn plan_of(drill: Drill) -> Planned {
  plan = drill.plan()
  Planned { working: drill.working_nodes(), repairs: plan.repairs, layouts: plan.layouts }
}

fn Outcome.accounts_for_every_fragment(self) -> Bool {
  var cells = (@restored + @unfinished).map(repair => repair.target)
  for each in @losses { cells.append(each.unrecoverable + each.short_of_homes) }
  cells.size == @lost_count and Set.of(cells).size == @lost_count
}

test "without faults, a repair sends one piece out of each other rack that it reads" (
  sample: Sample,
) {
  expect_least_traffic(sample.drill(Faults {}))
}

test "a repair sends one piece out of each other rack, even in long lines and with many at once" {
  expect_least_traffic(Drill {
    ..default_drill(),
    cluster: each(
      Cluster { racks: 4, nodes_per_rack: 6 },
      Cluster { racks: 12, nodes_per_rack: 2 },
    ),
    shape: each(Shape { rows: 7, columns: 7 }, Shape { rows: 12, columns: 20 }),
    max_running: each(1, 1000),
  })
}

fn expect_least_traffic(drill: Drill) {
  outcome = drill.run()
  expect outcome.unfinished.is_empty() and outcome.accounts_for_every_fragment()

  var crossings = 0, inputs = 0
  for repair in outcome.restored {
    for rack in 0..drill.cluster.racks {
      is_read = repair.sources.any(source => source.node.rack == rack)
      if is_read and rack != repair.home.rack { crossings += 1 }
    }

    inputs += repair.sources.size
  }

  expect outcome.traffic.bytes_between_racks == 4 * crossings
  expect outcome.traffic.bytes_within_racks == 4 * (inputs - crossings)
  expect outcome.traffic.sent == 2 * (inputs + outcome.restored.size)
}

// Whether a drill ends in time under heavier loss is luck. The next test covers those.
type Survivable = Int where 0 <= it <= 80

test "a faulty network restores just what a sound one does" (
  sample: Sample,
  loss: Survivable,
  duplicate: network.Percent,
  late: network.Percent,
) {
  faulty = sample.drill(Faults { loss, duplicate, late }).run()
  expect faulty.unfinished.is_empty()
  expect faulty.restored == sample.drill(Faults {}).run().restored
}

test "a drill that's cut short accounts for every fragment" (
  sample: Sample,
  faults: Faults,
  ms: u8,
) {
  outcome = sample.drill(faults, Duration.from_ms(Int(ms) * 10)).run()
  expect outcome.accounts_for_every_fragment()
  if faults.loss == 100 or ms == 0 { expect outcome.restored.is_empty() }
}

test "safety is judged before the failures, and by just what was restored in time" (
  sample: Sample,
  ms: u8,
) {
  drill = sample.drill(Faults { loss: 20 }, Duration.from_ms(Int(ms) * 2))
  outcome = drill.run()
  restored = Map.of(outcome.restored, repair => (repair.target, repair.home))
  var placing = rng_for(drill.seed, :placement)
  for grid in 0..drill.grid_count {
    first = random_layout.draw(grid, drill.shape, drill.cluster, edit placing)
    cells = drill.shape.cells(grid)
    expect outcome.safety_before[grid] == judge(cells, sample.racks, cell => first.home(cell))
    expect outcome.safety_after[grid] == judge(cells, sample.racks, cell => {
      home = try first.home(cell)
      if drill.failed.has(home) { restored.get(cell) } else { home }
    })
  }
}

// An order, a question and its answer take at least a millisecond each.
test "nothing is delivered after the time limit, even between two ticks" {
  outcome = Drill { ..default_drill(), time_limit: 2ms }.run()
  expect outcome.restored.is_empty() and not outcome.unfinished.is_empty()
}

test "new homes work, and one is always found among as many nodes as a row and column span" (
  sample: Sample,
) {
  drill = sample.drill(Faults {})
  outcome = drill.run()
  expect outcome.restored.all(repair => not drill.failed.has(repair.home))
  working = drill.cluster.size() - drill.failed.size + drill.spares.size
  if working >= sample.rows + sample.columns - 1 {
    expect outcome.losses.all(each => each.short_of_homes.is_empty())
  }
}

test "long chains finish after a rack fails, when most messages come twice and many are lost" {
  outcome = Drill {
    cluster: Cluster { racks: 4, nodes_per_rack: 6 },
    shape: Shape { rows: 7, columns: 7 },
    grid_count: 30,
    fragment_size: 16,
    failed: Set.of(List.filled_by(6, slot => node(0, slot))),
    faults: Faults { loss: 30, duplicate: 90, late: 30 },
    max_running: 32,
    time_limit: 1h,
    seed: 1,
  }.run()

  expect outcome.unfinished.is_empty() and outcome.accounts_for_every_fragment()
  expect outcome.restored.any(repair => repair.stage >= 3) and not outcome.losses.is_empty()
}

type Failures = Int where 1 <= it <= 8

// The model works from the first layouts alone, so it also covers what the proofs leave out: that
// the repairs finish, and that each is in the earliest stage that it could be.
test "on the default grid, a faulty network restores just what the model says can be" (
  failures: Failures,
  seed: u16,
) {
  var rng = random.new(seed), placing = rng_for(seed, :placement)
  drill = Drill {
    ..default_drill(),
    failed: Set.of(rng.sample(default_drill().cluster.nodes(), failures)),
    faults: Faults { loss: 20, duplicate: 30, late: 20 },
    seed,
  }

  var stages = Map<Cell, Size>(), stuck = List<Cell>()
  for grid in 0..drill.grid_count {
    first = random_layout.draw(grid, drill.shape, drill.cluster, edit placing)
    lost =
      drill.shape.cells(grid).filter(cell => first.home(cell) is some(id) and drill.failed.has(id))
    rounds = earliest_rounds(lost)
    for cell in lost {
      if rounds.get(cell) is some(round) { stages[cell] = round } else { stuck.push(cell) }
    }
  }

  outcome = drill.run()
  expect outcome.lost_count == stages.size + stuck.size and outcome.accounts_for_every_fragment()
  expect Map.of(outcome.restored, repair => (repair.target, repair.stage)) == stages
  expect outcome.losses.flat_map(each => each.unrecoverable) == stuck
  expect outcome.is_complete() == stuck.is_empty()
}

test "spares start out empty, and change neither what's lost nor where the rest is" (
  sample: Sample,
  rack_safe: Bool,
) {
  usual = sample.drill(Faults {})
  can_draw = sample.racks >= safe_layout.racks_needed(usual.shape)
  drill = Drill { ..usual, rack_safe: rack_safe and can_draw }
  plan = drill.plan()
  var without = Drill { ..drill, spares: Set() }.plan()
  for id in drill.spares { without.holdings[id] = [] }
  expect plan.holdings == without.holdings and plan.lost == without.lost
}
