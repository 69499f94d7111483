import ./fixtures { earliest_rounds, judge, node, random_spares }
import ./risks { Risks }
import ./random_layout

// Small drills of every kind, from roomy clusters to those with just enough nodes.
data Sample {
  racks: Few,
  extra_slots: UpToFive,
  rows: Side,
  columns: Side,
  failures: UpToFive,
  max_running: Few,
  spares: Few?,
  seed: u16,
}

type Few = Int where 1 <= it <= 4
type UpToFive = Int where 0 <= it <= 5
type Side = Int where 2 <= it <= 5

fn Sample.drill(self, faults: Faults, time_limit: Duration = 1h) -> Drill {
  cluster = Cluster {
    racks: @racks,
    nodes_per_rack: max(@rows, @columns).ceil_div(@racks) + @extra_slots,
  }

  var rng = random.new(@seed)
  Drill {
    cluster,
    shape: Shape { rows: @rows, columns: @columns },
    grid_count: 3,
    fragment_size: 4,
    failed: Set.of(rng.sample(cluster.nodes(), @failures)),
    faults,
    max_running: @max_running,
    time_limit,
    seed: @seed,
    spares: random_spares(cluster, @spares else 0, edit rng),
  }
}

// The command's default cluster and grid, with less data, and with no faults in the network.
pub fn default_drill() -> Drill {
  Drill {
    cluster: Cluster { racks: 4, nodes_per_rack: 6 },
    shape: Shape { rows: 7, columns: 7 },
    grid_count: 10,
    fragment_size: 4,
    failed: Set.of([node(0, 0), node(1, 1), node(3, 0)]),
    faults: Faults {},
    max_running: 32,
    time_limit: 1h,
    seed: 1,
  }
}

pub fn first_layouts(drill: Drill) -> List<Layout> {
  var rng = rng_for(drill.seed, :placement)
  List.filled_by(drill.grid_count, grid => drill.first_layout(grid, edit rng))
}

fn Outcome.accounts_for_every_fragment(self) -> Bool {
  var cells = (@restored + @unfinished).map(repair => repair.target)
  for each in @losses { cells.append(each.unrecoverable + each.short_of_homes) }
  cells.size == @lost_count and Set.of(cells).size == @lost_count
}

test "without faults, a repair sends one piece out of each other rack that it reads" (
  sample: Sample,
) {
  expect_least_traffic(sample.drill(Faults {}))
}

test "that's so for long lines too, and however many repairs run at once" {
  expect_least_traffic(Drill {
    ..default_drill(),
    cluster: each(
      Cluster { racks: 4, nodes_per_rack: 6 },
      Cluster { racks: 12, nodes_per_rack: 2 },
    ),
    shape: each(Shape { rows: 7, columns: 7 }, Shape { rows: 12, columns: 20 }),
    max_running: each(1, 1000),
  })
}

fn expect_least_traffic(drill: Drill) {
  outcome = drill.run()
  expect outcome.unfinished.is_empty() and outcome.accounts_for_every_fragment()

  var crossings = 0, inputs = 0
  for repair in outcome.restored {
    for rack in 0..drill.cluster.racks {
      is_read = repair.sources.any(source => source.node.rack == rack)
      if is_read and rack != repair.home.rack { crossings += 1 }
    }

    inputs += repair.sources.size
  }

  expect outcome.traffic.bytes_between_racks == 4 * crossings
  expect outcome.traffic.bytes_within_racks == 4 * (inputs - crossings)
  expect outcome.traffic.sent == 2 * (inputs + outcome.restored.size)
}

// Whether a drill ends in time under heavier loss is luck. The next test covers those.
type Survivable = Int where 0 <= it <= 80

test "a faulty network restores just what a sound one does" (
  sample: Sample,
  loss: Survivable,
  duplicate: network.Percent,
  late: network.Percent,
) {
  faulty = sample.drill(Faults { loss, duplicate, late }).run()
  expect faulty.unfinished.is_empty()
  expect faulty.restored == sample.drill(Faults {}).run().restored
}

test "a drill that's cut short accounts for every fragment" (
  sample: Sample,
  faults: Faults,
  ms: u8,
) {
  outcome = sample.drill(faults, Duration.from_ms(Int(ms) * 10)).run()
  expect outcome.accounts_for_every_fragment()
  if faults.loss == 100 or ms == 0 { expect outcome.restored.is_empty() }
}

test "safety is judged before the failures, and by just what was restored in time" (
  sample: Sample,
  ms: u8,
) {
  drill = sample.drill(Faults { loss: 20 }, Duration.from_ms(Int(ms) * 2))
  outcome = drill.run()
  restored = Map.of(outcome.restored, repair => (repair.target, repair.home))
  var placing = rng_for(drill.seed, :placement)
  for grid in 0..drill.grid_count {
    first = random_layout.draw(grid, drill.shape, drill.cluster, edit placing)
    cells = drill.shape.cells(grid)
    expect outcome.safety_before[grid] == judge(cells, sample.racks, cell => first.home(cell))
    expect outcome.safety_after[grid] == judge(cells, sample.racks, cell => {
      home = try first.home(cell)
      if drill.failed.has(home) { restored.get(cell) } else { home }
    })
  }
}

// An order, a question and its answer take at least a millisecond each.
test "nothing is delivered after the time limit, even between two ticks" {
  outcome = Drill { ..default_drill(), time_limit: 2ms }.run()
  expect outcome.restored.is_empty() and not outcome.unfinished.is_empty()
}

test "new homes work, and one is always found among as many nodes as a row and column span" (
  sample: Sample,
) {
  drill = sample.drill(Faults {})
  outcome = drill.run()
  expect outcome.restored.all(repair => not drill.failed.has(repair.home))
  working = drill.cluster.size() - drill.failed.size + drill.spares.size
  if working >= sample.rows + sample.columns - 1 {
    expect outcome.losses.all(each => each.short_of_homes.is_empty())
  }
}

test "long chains finish after a rack fails, when most messages come twice and many are lost" {
  outcome = Drill {
    cluster: Cluster { racks: 4, nodes_per_rack: 6 },
    shape: Shape { rows: 7, columns: 7 },
    grid_count: 30,
    fragment_size: 16,
    failed: Set.of(List.filled_by(6, slot => node(0, slot))),
    faults: Faults { loss: 30, duplicate: 90, late: 30 },
    max_running: 32,
    time_limit: 1h,
    seed: 1,
  }.run()

  expect outcome.unfinished.is_empty() and outcome.accounts_for_every_fragment()
  expect outcome.restored.any(repair => repair.stage >= 3) and not outcome.losses.is_empty()
}

type Failures = Int where 1 <= it <= 8

// The model works from the first layouts alone, so it also covers what the proofs leave out: that
// the repairs finish, and that each is in the earliest stage that it could be.
test "on the default grid, a faulty network restores just what the model says can be" (
  failures: Failures,
  seed: u16,
) {
  var rng = random.new(seed), placing = rng_for(seed, :placement)
  drill = Drill {
    ..default_drill(),
    failed: Set.of(rng.sample(default_drill().cluster.nodes(), failures)),
    faults: Faults { loss: 20, duplicate: 30, late: 20 },
    seed,
  }

  var stages = Map<Cell, Size>(), stuck = List<Cell>()
  for grid in 0..drill.grid_count {
    first = random_layout.draw(grid, drill.shape, drill.cluster, edit placing)
    lost =
      drill.shape.cells(grid).filter(cell => first.home(cell) is some(id) and drill.failed.has(id))
    rounds = earliest_rounds(lost)
    for cell in lost {
      if rounds.get(cell) is some(round) { stages[cell] = round } else { stuck.push(cell) }
    }
  }

  outcome = drill.run()
  expect outcome.lost_count == stages.size + stuck.size and outcome.accounts_for_every_fragment()
  expect Map.of(outcome.restored, repair => (repair.target, repair.stage)) == stages
  expect outcome.losses.flat_map(each => each.unrecoverable) == stuck
  expect outcome.is_complete() == stuck.is_empty()
}

type LongSide = Int where 2 <= it <= 9

// With the fewest racks, three nodes in each are so few that homes have to be reserved.
test "a drawn grid is rack-safe again once it's restored, if every rack has three working nodes" (
  rows: LongSide,
  columns: LongSide,
  seed: u16,
) {
  var rng = random.new(seed)
  shape = Shape { rows, columns }
  for nodes_per_rack in 4..=6 {
    cluster = Cluster { racks: max(rows, columns) / 2 + rng.between(1, 2), nodes_per_rack }
    racks = cluster.nodes().group_by(id => id.rack).values()
    failed = Set.of(racks.flat_map(nodes => rng.sample(nodes, nodes_per_rack - 3)))
    expect_safe_again(Drill { ..default_drill(), cluster, shape, failed, seed, rack_safe: true })
  }
}

fn expect_safe_again(drill: Drill) {
  outcome = drill.run()
  expect outcome.safety_before.all(safety => safety is :rack_safe)
  expect outcome.losses.all(left => left.short_of_homes.is_empty())
    and outcome.unfinished.is_empty()
  for grid, safety in outcome.safety_after {
    is_whole = outcome.losses.all(left => left.grid != grid)
    expect safety == if is_whole { :rack_safe } else { :unrecoverable }
  }
}

// Each rack gets the spares that it needs to have three working nodes, and some get one more.
fn drawn_with_spares(shape: Shape, seed: u16, edit rng: random.Rng) -> Drill {
  longest = max(shape.rows, shape.columns)
  racks = longest / 2 + rng.between(1, 2)
  cluster = Cluster { racks, nodes_per_rack: longest.ceil_div(racks) + rng.below(4) }
  failed = Set.of(rng.sample(cluster.nodes(), rng.between(1, racks + 1)))
  var spares = Set<NodeId>()
  for rack in 0..racks {
    working = cluster.nodes_per_rack - failed.count(id => id.rack == rack)
    count = max(3 - working, 0) + if rng.below(3) == 0 { 1 } else { 0 }
    spares.extend(List.filled_by(count, at => node(rack, cluster.nodes_per_rack + at)))
  }

  Drill { ..default_drill(), cluster, shape, failed, seed, rack_safe: true, spares }
}

test "that's so with spares, even if they're among the three" (
  rows: LongSide,
  columns: LongSide,
  seed: u16,
) {
  var rng = random.new(seed)
  for _ in 0..3 {
    expect_safe_again(drawn_with_spares(Shape { rows, columns }, seed, edit rng))
  }
}

test "that's so where the homes that were reserved at first would push a fragment off its rack" {
  outcome = Drill {
    ..default_drill(),
    cluster: Cluster { racks: 4, nodes_per_rack: 4 },
    failed: Set.of(List.filled_by(4, rack => node(rack, 0))),
    seed: each(80, 124, 131, 137),
    rack_safe: true,
  }.run()

  expect outcome.safety_after.has(:rack_safe)
  expect outcome.safety_after.all(safety => safety is not :exposed(_))
}

test "spares start out empty, and change neither what's lost nor where the rest is" (
  sample: Sample,
  rack_safe: Bool,
) {
  usual = sample.drill(Faults {})
  can_draw = sample.racks >= safe_layout.racks_needed(usual.shape)
  drill = Drill { ..usual, rack_safe: rack_safe and can_draw }
  plan = drill.plan()
  var without = Drill { ..drill, spares: Set() }.plan()
  for id in drill.spares { without.holdings[id] = [] }
  expect plan.holdings == without.holdings and plan.lost == without.lost
}

// A slow model of the spare that stands in for a failed disk, in the grid with this first layout.
fn Drill.stand_in(self, disk: NodeId, first: Layout) -> NodeId? {
  for rack in 0..@cluster.racks {
    if @spares.count(id => id.rack == rack) < @failed.count(id => id.rack == rack) { return none }
  }

  before = judge(@shape.cells(first.grid), @cluster.racks, cell => first.home(cell))
  if @rack_safe and before is :exposed(_) { return none }

  lower = @failed.count(id => id.rack == disk.rack and id.slot < disk.slot)
  @spares.keys().filter(id => id.rack == disk.rack).sorted_by(id => id.slot)[lower]
}

// A grid without stand-ins has the plan that the usual order of homes gives, unless it has to end
// up rack-safe and wouldn't. Even then, it has the same repairs in the same stages.
fn expect_usual_order_unless_at_risk(drill: Drill) {
  plan = drill.plan()
  without = Drill { ..drill, spares: Set() }.plan().layouts
  working = drill.working_nodes()
  racks = working.group_by(id => id.rack)
  has_room = racks.size == drill.cluster.racks and racks.all((_, nodes) => nodes.size >= 3)

  var planner = Planner.new(working, drill.spares)
  for grid, first in first_layouts(drill) {
    var damaged = copy first
    damaged.lose(drill.failed)
    var ordered = copy damaged, trial = copy planner
    guide: Guide = if drill.rack_safe { :safest(Risks.new(first, drill.failed)) } else { :cheapest }
    usual = trial.plan(edit ordered, guide)
    repairs = plan.repairs.filter(repair => repair.target.grid == grid)
    must_be_safe = drill.is_whole_and_safe(without[grid])
      or (drill.given is none and has_room and ordered.is_whole())
    is_at_risk = drill.rack_safe and must_be_safe and not drill.is_whole_and_safe(ordered)
    if is_at_risk or drill.failed.any(disk => drill.stand_in(disk, first) is not none) {
      expect repairs.map(each => (each.target, each.stage))
        == usual.map(each => (each.target, each.stage))
      _ = planner.plan(edit damaged, :assigned(Map.of(repairs, each => (each.target, each.home))))
    } else {
      expect repairs == usual
      planner = trial
    }
  }
}

test "a grid leaves the usual order of homes only if it has to end up rack-safe, and wouldn't" (
  rows: LongSide,
  columns: LongSide,
  seed: u16,
) {
  var rng = random.new(seed)
  shape = Shape { rows, columns }
  for _ in 0..3 {
    expect_usual_order_unless_at_risk(drawn_with_spares(shape, seed, edit rng))
    expect_usual_order_unless_at_risk(any_with_spares(shape, seed, edit rng))
  }
}

// A square grid with an odd side leaves the fewest racks almost no room. This has one spare.
fn tight_drill(side: Size, nodes_per_rack: Size, failed: [NodeId], spare_rack: Size) -> Drill {
  Drill {
    ..default_drill(),
    cluster: Cluster { racks: side / 2 + 1, nodes_per_rack },
    shape: Shape { rows: side, columns: side },
    failed: Set.of(failed),
    rack_safe: true,
    spares: Set.of([node(spare_rack, nodes_per_rack)]),
  }
}

// In some of these grids, a fragment that's safe on the spare would take the place of a later one.
test "every grid ends up safe, and no other fragment could be moved to the spare safely" {
  drill = Drill {
    ..tight_drill(each(3, 5, 7, 9), 4, [node(0, 3), node(1, 1)], spare_rack: 1),
    grid_count: 40,
    seed: each(388, 3396),
  }

  expect_safe_again(drill)
  [spare] = drill.spares.keys() else panic("expected one spare")
  plan = drill.plan()
  for repair in plan.repairs {
    last = plan.layouts[repair.target.grid]
    if not last.is_whole() or last.ruled_out(repair.target).has(spare) { continue }
    expect judge(drill.shape.cells(last.grid), drill.cluster.racks, cell => {
      if cell == repair.target { spare } else { last.home(cell) }
    }) is :exposed(_)
  }
}

test "another rack's fragment isn't put on a spare that a later one needs for its return" {
  failed = [node(0, 1), node(1, 0), node(2, 1), node(2, 3)]
  expect_safe_again(Drill { ..tight_drill(5, 4, failed, spare_rack: 2), seed: 3758 })
}

// A drill with --rack-safe and a few spares, in a cluster that may be crowded. Its layout is drawn
// for safety, or else it's given and has grids that are safe and grids that are exposed.
fn any_with_spares(shape: Shape, seed: u16, edit rng: random.Rng) -> Drill {
  longest = max(shape.rows, shape.columns)
  racks = longest / 2 + rng.between(1, 4)
  cluster = Cluster { racks, nodes_per_rack: longest.ceil_div(racks) + rng.below(4) }
  emptied = rng.below(2 * racks)  // Half the time, there's no such rack.
  var failed = Set.of(rng.sample(cluster.nodes(), rng.between(1, 3)))
  failed.extend(cluster.nodes().filter(id => id.rack == emptied))
  spares = random_spares(cluster, rng.between(1, 3), edit rng)
  drill = Drill { ..default_drill(), cluster, shape, failed, seed, rack_safe: true, spares }
  if rng.chance(0.5) { return drill }

  Drill { ..drill, given: first_layouts(Drill { ..drill, rack_safe: rng.chance(0.5) }) }
}

fn Drill.is_whole_and_safe(self, last: Layout) -> Bool {
  last.is_whole()
    and judge(@shape.cells(last.grid), @cluster.racks, cell => last.home(cell)) == :rack_safe
}

type MidSide = Int where 2 <= it <= 7

test "a grid that would be wholly restored and rack-safe without the spares is so with them" (
  rows: MidSide,
  columns: MidSide,
  seed: u16,
) {
  var rng = random.new(seed)
  for _ in 0..10 {
    drill = any_with_spares(Shape { rows, columns }, seed, edit rng)
    with_spares = drill.plan().layouts
    for grid, without in Drill { ..drill, spares: Set() }.plan().layouts {
      if drill.is_whole_and_safe(without) { expect drill.is_whole_and_safe(with_spares[grid]) }
    }
  }
}

// Each rack gets a spare for each of its failed disks, and some get one more.
fn any_with_replacements(shape: Shape, rack_safe: Bool, seed: u16, edit rng: random.Rng) -> Drill {
  drill = any_with_spares(shape, seed, edit rng)
  var spares = List<NodeId>()
  for rack in 0..drill.cluster.racks {
    count = drill.failed.count(id => id.rack == rack) + rng.below(2)
    spares.append(List.filled_by(count, at => node(rack, drill.cluster.nodes_per_rack + at)))
  }

  rng.shuffle(edit spares)
  Drill { ..drill, rack_safe, spares: Set.of(spares) }
}

test "when every failed disk is replaced, a rack-safe grid is restored to spares, and is safe again" (
  rows: MidSide,
  columns: MidSide,
  rack_safe: Bool,
  seed: u16,
) {
  var rng = random.new(seed)
  for _ in 0..5 {
    drill = any_with_replacements(Shape { rows, columns }, rack_safe, seed, edit rng)
    outcome = drill.run()
    for grid, before in outcome.safety_before {
      if before is not :rack_safe { continue }
      expect outcome.restored.all(each => each.target.grid != grid or drill.spares.has(each.home))
      expect outcome.losses.all(left => left.grid != grid or left.short_of_homes.is_empty())
      is_whole = outcome.losses.all(left => left.grid != grid)
      expect outcome.safety_after[grid] == if is_whole { :rack_safe } else { :unrecoverable }
    }
  }
}

test "each fragment goes to its disk's stand-in, as early as it can, and by the cheaper line" (
  rows: MidSide,
  columns: MidSide,
  rack_safe: Bool,
  seed: u16,
) {
  var rng = random.new(seed)
  for _ in 0..3 {
    drill = any_with_replacements(Shape { rows, columns }, rack_safe, seed, edit rng)
    plan = drill.plan()
    for grid, first in first_layouts(drill) {
      cells = drill.shape.cells(grid)
      disks = Map.of(cells, cell => (cell, first.home(cell) else panic("it starts out whole")))
      lost = cells.filter(cell => drill.failed.has(disks[cell]))
      rounds = earliest_rounds(lost)
      for target, round in rounds {
        home = drill.stand_in(disks[target], first) else continue
        var costs = List<(Size, Axis)>()
        for axis in Axis.all {
          line = drill.shape.line_through(target, axis)
          others =
            cells.filter(cell => cell != target and drill.shape.line_through(cell, axis) == line)
          if others.all(cell => not lost.has(cell) or (rounds.get(cell) is some(n) and n < round)) {
            costs.push((Set.of(others.map(cell => disks[cell].rack) + [home.rack]).size, axis))
          }
        }

        repair = plan.repairs.first_where(each => each.target == target)
        expect repair?.home == home and repair?.stage == round
        expect repair?.axis == costs.min_by(cost => cost.0)?.1
      }
    }
  }
}

test "an exposed grid has no stand-ins with --rack-safe, and none has if a rack is a spare short" (
  rows: MidSide,
  columns: MidSide,
  rack_safe: Bool,
  seed: u16,
) {
  var rng = random.new(seed)
  for _ in 0..3 {
    drill = any_with_replacements(Shape { rows, columns }, rack_safe, seed, edit rng)
    expect_usual_order_unless_at_risk(drill)
    spares = Set.of(rng.sample(drill.spares.keys(), drill.spares.size - 1))
    expect_usual_order_unless_at_risk(Drill { ..drill, spares })
  }
}
