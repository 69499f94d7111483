import random
import ./drill { Drill, default_drill, first_layouts, plan_of }
import ./fixtures { earliest_rounds, judge, node, random_spares }
import ./grid { Axis, Shape }

type MidSide = Int where 2 <= it <= 7
type LongSide = Int where 2 <= it <= 9

// Each rack gets the spares that it needs to have three working nodes, and some get one more.
fn drawn_with_spares(shape: Shape, seed: u16, edit rng: random.Rng) -> Drill {
  longest = max(shape.rows, shape.columns)
  racks = longest / 2 + rng.between(1, 2)
  cluster = Cluster { racks, nodes_per_rack: longest.ceil_div(racks) + rng.below(4) }
  failed = Set.of(rng.sample(cluster.nodes(), rng.between(1, racks + 1)))
  var spares = Set<NodeId>()
  for rack in 0..racks {
    working = cluster.nodes_per_rack - failed.count(id => id.rack == rack)
    count = max(3 - working, 0) + if rng.below(3) == 0 { 1 } else { 0 }
    spares.extend(List.filled_by(count, at => node(rack, cluster.nodes_per_rack + at)))
  }

  Drill { ..default_drill(), cluster, shape, failed, seed, rack_safe: true, spares }
}

// A drill with --rack-safe and a few spares, in a cluster that may be crowded. Its layout is drawn
// for safety, or else it's given and has grids that are safe and grids that are exposed.
fn any_with_spares(shape: Shape, seed: u16, edit rng: random.Rng) -> Drill {
  longest = max(shape.rows, shape.columns)
  racks = longest / 2 + rng.between(1, 4)
  cluster = Cluster { racks, nodes_per_rack: longest.ceil_div(racks) + rng.below(4) }
  emptied = rng.below(2 * racks)  // Half the time, there's no such rack.
  var failed = Set.of(rng.sample(cluster.nodes(), rng.between(1, 3)))
  failed.extend(cluster.nodes().filter(id => id.rack == emptied))
  spares = random_spares(cluster, rng.between(1, 3), edit rng)
  drill = Drill { ..default_drill(), cluster, shape, failed, seed, rack_safe: true, spares }
  if rng.chance(0.5) { return drill }

  Drill { ..drill, given: first_layouts(Drill { ..drill, rack_safe: rng.chance(0.5) }) }
}

// Each rack gets a spare for each of its failed disks, and some get one more.
fn any_with_replacements(shape: Shape, rack_safe: Bool, seed: u16, edit rng: random.Rng) -> Drill {
  drill = any_with_spares(shape, seed, edit rng)
  var spares = List<NodeId>()
  for rack in 0..drill.cluster.racks {
    count = drill.failed.count(id => id.rack == rack) + rng.below(2)
    spares.append(List.filled_by(count, at => node(rack, drill.cluster.nodes_per_rack + at)))
  }

  rng.shuffle(edit spares)
  Drill { ..drill, rack_safe, spares: Set.of(spares) }
}

// A square grid with an odd side leaves the fewest racks almost no room. This has one spare.
fn tight_drill(side: Size, nodes_per_rack: Size, failed: [NodeId], spare_rack: Size) -> Drill {
  Drill {
    ..default_drill(),
    cluster: Cluster { racks: side / 2 + 1, nodes_per_rack },
    shape: Shape { rows: side, columns: side },
    failed: Set.of(failed),
    rack_safe: true,
    spares: Set.of([node(spare_rack, nodes_per_rack)]),
  }
}

fn expect_safe_again(drill: Drill) {
  outcome = drill.run()
  expect outcome.safety_before.all(safety => safety is :rack_safe)
  expect outcome.losses.all(left => left.short_of_homes.is_empty())
    and outcome.unfinished.is_empty()
  for grid, safety in outcome.safety_after {
    is_whole = outcome.losses.all(left => left.grid != grid)
    expect safety == if is_whole { :rack_safe } else { :unrecoverable }
  }
}

// With the fewest racks, three nodes in each are so few that homes have to be reserved.
test "a drawn grid is rack-safe again once it's restored, if every rack has three working nodes" (
  rows: LongSide,
  columns: LongSide,
  seed: u16,
) {
  var rng = random.new(seed)
  shape = Shape { rows, columns }
  for nodes_per_rack in 4..=6 {
    cluster = Cluster { racks: max(rows, columns) / 2 + rng.between(1, 2), nodes_per_rack }
    racks = cluster.nodes().group_by(id => id.rack).values()
    failed = Set.of(racks.flat_map(nodes => rng.sample(nodes, nodes_per_rack - 3)))
    expect_safe_again(Drill { ..default_drill(), cluster, shape, failed, seed, rack_safe: true })
  }
}

test "a drawn grid is rack-safe again once it's restored, if spares make up each rack's three nodes" (
  rows: LongSide,
  columns: LongSide,
  seed: u16,
) {
  var rng = random.new(seed)
  for _ in 0..3 {
    expect_safe_again(drawn_with_spares(Shape { rows, columns }, seed, edit rng))
  }
}

test "a drawn grid isn't left exposed when a reserved home would push a fragment off its rack" {
  outcome = Drill {
    ..default_drill(),
    cluster: Cluster { racks: 4, nodes_per_rack: 4 },
    failed: Set.of(List.filled_by(4, rack => node(rack, 0))),
    seed: each(80, 124, 131, 137),
    rack_safe: true,
  }.run()

  expect outcome.safety_after.has(:rack_safe)
  expect outcome.safety_after.all(safety => safety is not :exposed(_))
}

// In some of these grids, a fragment that's safe on the spare would take the place of a later one.
test "in the fewest racks, a drawn grid ends up safe, and its spare could safely take no more" {
  drill = Drill {
    ..tight_drill(each(3, 5, 7, 9), 4, [node(0, 3), node(1, 1)], spare_rack: 1),
    grid_count: 40,
    seed: each(388, 3396),
  }

  expect_safe_again(drill)
  [spare] = drill.spares.keys() else panic("expected one spare")
  plan = plan_of(drill)
  for repair in plan.repairs {
    last = plan.layouts[repair.target.grid]
    if not last.is_whole() or last.ruled_out(repair.target).has(spare) { continue }
    expect judge(drill.shape.cells(last.grid), drill.cluster.racks, cell => {
      if cell == repair.target { spare } else { last.home(cell) }
    }) is :exposed(_)
  }
}

test "another rack's fragment isn't put on a spare that a later one needs for its return" {
  failed = [node(0, 1), node(1, 0), node(2, 1), node(2, 3)]
  expect_safe_again(Drill { ..tight_drill(5, 4, failed, spare_rack: 2), seed: 3758 })
}

fn Drill.is_whole_and_safe(self, last: Layout) -> Bool {
  last.is_whole()
    and judge(@shape.cells(last.grid), @cluster.racks, cell => last.home(cell)) == :rack_safe
}

test "a grid that would be wholly restored and rack-safe without the spares is so with them" (
  rows: MidSide,
  columns: MidSide,
  seed: u16,
) {
  var rng = random.new(seed)
  for _ in 0..10 {
    drill = any_with_spares(Shape { rows, columns }, seed, edit rng)
    with_spares = plan_of(drill).layouts
    for grid, without in plan_of(Drill { ..drill, spares: Set() }).layouts {
      if drill.is_whole_and_safe(without) { expect drill.is_whole_and_safe(with_spares[grid]) }
    }
  }
}

// A slow model of the spare that stands in for a failed disk, in the grid with this first layout.
fn Drill.stand_in(self, disk: NodeId, first: Layout) -> NodeId? {
  for rack in 0..@cluster.racks {
    if @spares.count(id => id.rack == rack) < @failed.count(id => id.rack == rack) { return none }
  }

  before = judge(@shape.cells(first.grid), @cluster.racks, cell => first.home(cell))
  if @rack_safe and before is :exposed(_) { return none }

  lower = @failed.count(id => id.rack == disk.rack and id.slot < disk.slot)
  @spares.keys().filter(id => id.rack == disk.rack).sorted_by(id => id.slot)[lower]
}

test "when every failed disk is replaced, a rack-safe grid is restored to spares, and is safe again" (
  rows: MidSide,
  columns: MidSide,
  rack_safe: Bool,
  seed: u16,
) {
  var rng = random.new(seed)
  for _ in 0..5 {
    drill = any_with_replacements(Shape { rows, columns }, rack_safe, seed, edit rng)
    outcome = drill.run()
    for grid, before in outcome.safety_before {
      if before is not :rack_safe { continue }
      expect outcome.restored.all(each => each.target.grid != grid or drill.spares.has(each.home))
      expect outcome.losses.all(left => left.grid != grid or left.short_of_homes.is_empty())
      is_whole = outcome.losses.all(left => left.grid != grid)
      expect outcome.safety_after[grid] == if is_whole { :rack_safe } else { :unrecoverable }
    }
  }
}

test "each fragment goes to its disk's stand-in, as early as it can, and by the cheaper line" (
  rows: MidSide,
  columns: MidSide,
  rack_safe: Bool,
  seed: u16,
) {
  var rng = random.new(seed)
  for _ in 0..3 {
    drill = any_with_replacements(Shape { rows, columns }, rack_safe, seed, edit rng)
    plan = plan_of(drill)
    for grid, first in first_layouts(drill) {
      cells = drill.shape.cells(grid)
      disks = Map.of(cells, cell => (cell, first.home(cell) else panic("it starts out whole")))
      lost = cells.filter(cell => drill.failed.has(disks[cell]))
      rounds = earliest_rounds(lost)
      for target, round in rounds {
        home = drill.stand_in(disks[target], first) else continue
        var costs = List<(Size, Axis)>()
        for axis in Axis.all {
          line = drill.shape.line_through(target, axis)
          others =
            cells.filter(cell => cell != target and drill.shape.line_through(cell, axis) == line)
          if others.all(cell => not lost.has(cell) or (rounds.get(cell) is some(n) and n < round)) {
            costs.push((Set.of(others.map(cell => disks[cell].rack) + [home.rack]).size, axis))
          }
        }

        repair = plan.repairs.first_where(each => each.target == target)
        expect repair?.home == home and repair?.stage == round
        expect repair?.axis == costs.min_by(cost => cost.0)?.1
      }
    }
  }
}

// A grid without stand-ins has the plan that the usual order of homes gives, unless it has to end
// up rack-safe and wouldn't. Even then, it has the same repairs in the same stages.
fn expect_usual_order_unless_at_risk(drill: Drill) {
  plan = plan_of(drill)
  without = plan_of(Drill { ..drill, spares: Set() }).layouts
  working = plan.working
  racks = working.group_by(id => id.rack)
  has_room = racks.size == drill.cluster.racks and racks.all((_, nodes) => nodes.size >= 3)

  var planner = Planner.new(working, drill.spares)
  for grid, first in first_layouts(drill) {
    var damaged = copy first
    damaged.lose(drill.failed)
    var ordered = copy damaged, trial = copy planner
    guide: Guide = if drill.rack_safe { :safest(Risks.new(first, drill.failed)) } else { :cheapest }
    usual = trial.plan(edit ordered, guide)
    repairs = plan.repairs.filter(repair => repair.target.grid == grid)
    must_be_safe = drill.is_whole_and_safe(without[grid])
      or (drill.given is none and has_room and ordered.is_whole())
    is_at_risk = drill.rack_safe and must_be_safe and not drill.is_whole_and_safe(ordered)
    if is_at_risk or drill.failed.any(disk => drill.stand_in(disk, first) is not none) {
      expect repairs.map(each => (each.target, each.stage))
        == usual.map(each => (each.target, each.stage))
      _ = planner.plan(edit damaged, :assigned(Map.of(repairs, each => (each.target, each.home))))
    } else {
      expect repairs == usual
      planner = trial
    }
  }
}

test "a grid leaves the usual order of homes only if it has to end up rack-safe, and wouldn't" (
  rows: LongSide,
  columns: LongSide,
  seed: u16,
) {
  var rng = random.new(seed)
  shape = Shape { rows, columns }
  for _ in 0..3 {
    expect_usual_order_unless_at_risk(drawn_with_spares(shape, seed, edit rng))
    expect_usual_order_unless_at_risk(any_with_spares(shape, seed, edit rng))
  }
}

test "an exposed grid has no stand-ins with --rack-safe, and none has if a rack is a spare short" (
  rows: MidSide,
  columns: MidSide,
  rack_safe: Bool,
  seed: u16,
) {
  var rng = random.new(seed)
  for _ in 0..3 {
    drill = any_with_replacements(Shape { rows, columns }, rack_safe, seed, edit rng)
    expect_usual_order_unless_at_risk(drill)
    spares = Set.of(rng.sample(drill.spares.keys(), drill.spares.size - 1))
    expect_usual_order_unless_at_risk(Drill { ..drill, spares })
  }
}
