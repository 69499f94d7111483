import random
import ./cluster { Cluster, NodeId }
import ./fixtures { Trial, cell, drawn, earliest_rounds, node, random_spares }
import ./grid { Shape }
import ./planner { Planner, Repair }
import ./random_layout

fn losses_after_planning(take layout: Layout, working: [NodeId]) -> Losses? {
  var planner = Planner.new(working)
  _ = planner.plan(edit layout)
  diagnose(layout)
}

test "a lack of homes isn't blamed on the parity" {
  // Only a0 works, and it has a part of the first row. The second row's fragment can go there.
  losses = losses_after_planning(drawn(["-- -- a0", "-- a1 a2", "a3 a4 a5"]), [node(0, 0)])
  expect losses == Losses { grid: 0, unrecoverable: [], short_of_homes: [cell(0, 0), cell(0, 1)] }
}

test "a grid isn't short of homes if other choices would fit every fragment in" {
  rows = ["-- d1 a1 --", "a0 -- -- --", "d1 a1 b1 --", "d0 a0 -- b1"]
  working = [node(0, 0), node(0, 1), node(1, 1), node(3, 0), node(3, 1)]
  expect losses_after_planning(drawn(rows), working) == none
}

test "a fragment that joins two rectangles is stuck with them" {
  rows = ["-- -- -- a0", "-- -- a0 a1", "a0 a1 -- --", "a1 a0 -- --"]
  losses = losses_after_planning(drawn(rows), [node(1, 0)]) else panic("expected losses")
  expect losses.unrecoverable == drawn(rows).lost()
}

// The model describes a set of cells in a grid of 3 rows and 4 columns by a bit for each.
const row_masks = [0x00f, 0x0f0, 0xf00]
const column_masks = [0x111, 0x222, 0x444, 0x888]

// A set is a deadlock if no row or column has exactly one of its cells. No repair can be the first
// to rebuild one of them, so the cells that can't be recovered are those in a lost deadlock.
fn is_deadlock(set: Int) -> Bool {
  row_masks.all(mask => (set & mask).count_ones() != 1)
    and column_masks.all(mask => (set & mask).count_ones() != 1)
}

fn has_cell(set: Int, each: Cell) -> Bool { (set & (1 << (each.row * 4 + each.column))) != 0 }

test "for every way to damage a small grid, the plan leaves only what no order could repair" {
  shape = Shape { rows: 3, columns: 4 }
  nodes = Cluster { racks: 3, nodes_per_rack: 4 }.nodes()
  deadlocks = List.filled_by(4096, set => set).filter(set => is_deadlock(set))
  for lost in 0..4096 {
    var stuck = 0
    for deadlock in deadlocks {
      if (deadlock & lost) == deadlock { stuck |= deadlock }
    }

    var layout = Layout.empty(0, shape)
    for index, each in shape.cells(0) {
      if not has_cell(lost, each) { layout.place(each, nodes[index]) }
    }

    unrecoverable = shape.cells(0).filter(each => has_cell(stuck, each))
    expected: Losses? = if stuck == 0 {
      none
    } else {
      Losses { grid: 0, unrecoverable, short_of_homes: [] }
    }

    expect losses_after_planning(layout, nodes) == expected

    // With nowhere to put anything, the same cells are the ones that parity can't reach.
    expect (losses_after_planning(layout, [])?.unrecoverable else []) == unrecoverable
  }
}

// Plans a grid that has lost these cells, compares the result with the model's, and returns the
// length of the longest chain. There are just enough nodes for every fragment to be sure of a home.
fn longest_checked_chain(shape: Shape, lost: [Cell]) -> Size {
  nodes = List.filled_by(shape.rows + shape.columns - 1, slot => node(slot % 3, slot))
  var layout = Layout.empty(0, shape), planner = Planner.new(nodes)
  for each in shape.cells(0) {
    if not lost.has(each) { layout.place(each, nodes[each.row + each.column]) }
  }

  rounds = earliest_rounds(lost)
  stuck = shape.cells(0).filter(each => lost.has(each) and not rounds.has(each))
  expect (diagnose(layout)?.unrecoverable else []) == stuck

  repairs = planner.plan(edit layout)
  expect repairs.size == rounds.size
  expect Map.of(repairs, repair => (repair.target, repair.stage)) == rounds
  expect diagnose(layout)
    == if stuck.is_empty() {
      none
    } else {
      Losses { grid: 0, unrecoverable: stuck, short_of_homes: [] }
    }

  rounds.values().max() else 0
}

type Side = Int where 1 <= it <= 9

test "in a grid of any shape, each repair is planned as early as it could be" (
  rows: Side,
  columns: Side,
  seed: u16,
) {
  shape = Shape { rows, columns }
  var rng = random.new(seed)
  for count in 0..=min(rows * columns, 2 * (rows + columns)) {
    _ = longest_checked_chain(shape, rng.sample(shape.cells(0), count))
  }
}

// Chains are longest when about as many cells are lost as there are rows and columns.
test "the default grid agrees with the model, where the damage is close to what it can bear" {
  shape = Shape { rows: 7, columns: 7 }
  var rng = random.new(1)
  chains = List.filled_by(600, trial => {
    longest_checked_chain(shape, rng.sample(shape.cells(0), 10 + trial % 8))
  })

  expect Set.of(chains).has_all(Set.of([0, 1, 2, 3, 4, 5, 6]))
}

test "a staircase is repaired from its free ends, a step at a time" {
  side = each(4, 7, 20)
  shape = Shape { rows: side, columns: side }
  stairs = shape.cells(0).filter(step => 0 <= step.column - step.row <= 1)
  expect longest_checked_chain(shape, stairs) == side

  // This closes a rectangle at the top, which leaves only one end free.
  expect longest_checked_chain(shape, stairs + [cell(1, 0)]) == 2 * side - 4

  // This joins the two ends, in a ring that has no rectangle.
  expect longest_checked_chain(shape, stairs + [cell(side - 1, 0)]) == 0
}

// Returns the repairs that are planned with no regard for safety or spares.
fn plain_repairs(take damaged: Layout, working: [NodeId]) -> List<Repair> {
  var planner = Planner.new(working)
  planner.plan(edit damaged)
}

// Whether the cells can all be given homes in this layout. It tries every way.
fn can_house(cells: [Cell], layout: Layout, working: [NodeId]) -> Bool {
  next = cells.last() else return true
  working.any(home => {
    if layout.ruled_out(next).has(home) { return false }
    var housed = copy layout
    housed.place(next, home)
    can_house(cells[..cells.size - 1], housed, working)
  })
}

// Any fragment that could be repaired next must be one that doesn't fit, however the repaired ones
// are moved around. It follows that a grid is restored whenever there's any way to restore it.
fn expect_no_needless_shortage(damaged: Layout, working: [NodeId], repairs: [Repair]) {
  repaired = repairs.map(repair => repair.target)
  for left, round in earliest_rounds(damaged.lost().filter(each => not repaired.has(each))) {
    if round == 1 { expect not can_house(repaired + [left], damaged, working) }
  }
}

type SmallSide = Int where 3 <= it <= 6

test "when disks fail in a small cluster, a fragment lacks a home only if no choices would fit it" (
  rows: SmallSide,
  columns: SmallSide,
  seed: u16,
) {
  var rng = random.new(seed)
  for _ in 0..40 {
    cluster = Cluster { racks: 2, nodes_per_rack: max(rows, columns).ceil_div(2) + rng.below(3) }
    failed = Set.of(rng.sample(cluster.nodes(), rng.between(2, 3)))
    var damaged = random_layout.draw(0, Shape { rows, columns }, cluster, edit rng)
    damaged.lose(failed)
    working = cluster.nodes().filter(id => not failed.has(id))
    expect_no_needless_shortage(damaged, working, plain_repairs(damaged, working))
  }
}

// Here many fragments of one line can be lost, which would take as many failed disks.
test "that's so for any damage, and any few working nodes" (
  rows: SmallSide,
  columns: SmallSide,
  seed: u16,
) {
  var rng = random.new(seed)
  shape = Shape { rows, columns }
  cluster = Cluster { racks: 2, nodes_per_rack: rows + columns }
  for _ in 0..40 {
    whole = random_layout.draw(0, shape, cluster, edit rng)
    lost = rng.sample(shape.cells(0), rng.between(rows, rows + columns))
    var damaged = Layout.empty(0, shape)
    for each in shape.cells(0) {
      if not lost.has(each) and whole.home(each) is some(home) { damaged.place(each, home) }
    }

    working = rng.sample(cluster.nodes(), rng.between(2, 5))
    expect_no_needless_shortage(damaged, working, plain_repairs(damaged, working))
  }
}

// Safety and spares change neither which repairs there are nor their stages, and each home ranks
// best among those that would leave room for the repairs after it.
fn expect_best_homes_that_fit(trial: Trial) {
  var now = trial.damaged()
  repairs = trial.repairs()
  expect_no_needless_shortage(now, trial.working, repairs)
  expect repairs.map(each => (each.target, each.stage))
    == plain_repairs(now, trial.working).map(each => (each.target, each.stage))

  for turn, repair in repairs {
    later = repairs[turn + 1..].map(each => each.target)
    rank = trial.rank_of(repair.home, repair.target, now)
    for home in trial.working.filter(id => not now.ruled_out(repair.target).has(id)) {
      if trial.rank_of(home, repair.target, now) >= rank { continue }
      var better = copy now
      better.place(repair.target, home)
      expect not can_house(later, better, trial.working)
    }

    now.place(repair.target, repair.home)
  }
}

test "in a small cluster, a safer home is passed over only if it would cost a repair" (
  rows: SmallSide,
  columns: SmallSide,
  seed: u16,
) {
  var rng = random.new(seed)
  for _ in 0..40 {
    racks = rng.between(2, 4)
    cluster = Cluster { racks, nodes_per_rack: max(rows, columns).ceil_div(racks) + rng.below(2) }
    failed = Set.of(rng.sample(cluster.nodes(), rng.between(1, 3)))
    first = random_layout.draw(0, Shape { rows, columns }, cluster, edit rng)
    working = cluster.nodes().filter(id => not failed.has(id))
    expect_best_homes_that_fit(Trial { first, failed, working, rack_safe: true })
  }
}

test "that's so when many fragments of a line compete for a few nodes" (
  rows: SmallSide,
  columns: SmallSide,
  seed: u16,
) {
  var rng = random.new(seed)
  cluster = Cluster { racks: 3, nodes_per_rack: rows + columns }
  for _ in 0..40 {
    first = random_layout.draw(0, Shape { rows, columns }, cluster, edit rng)
    failed = Set.of(rng.sample(cluster.nodes(), rng.between(rows, rows + columns)))
    survivors = cluster.nodes().filter(id => not failed.has(id))
    working = rng.sample(survivors, rng.between(2, 5))
    expect_best_homes_that_fit(Trial { first, failed, working, rack_safe: true })
  }
}

test "in a small cluster, a spare is passed over only for a safer home, or to save a repair" (
  rows: SmallSide,
  columns: SmallSide,
  rack_safe: Bool,
  seed: u16,
) {
  var rng = random.new(seed)
  cluster = Cluster { racks: 3, nodes_per_rack: max(rows, columns).ceil_div(3) + rng.below(2) }
  for _ in 0..40 {
    failed = Set.of(rng.sample(cluster.nodes(), rng.between(2, 4)))
    spares = random_spares(cluster, rng.between(1, 2), edit rng)
    var working = cluster.nodes().filter(id => not failed.has(id)) + spares.keys()
    rng.shuffle(edit working)
    first = random_layout.draw(0, Shape { rows, columns }, cluster, edit rng)
    expect_best_homes_that_fit(Trial { first, failed, working, spares, rack_safe })
  }
}
