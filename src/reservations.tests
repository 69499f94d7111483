import random
import ./cluster { Cluster }
import ./fixtures { Trial, drawn, earliest_rounds, node, random_spares }
import ./losses { losses_after_planning }
import ./planner { Planner, Repair }
import ./random_layout

// Returns the repairs that are planned with no regard for safety or spares.
fn plain_repairs(take damaged: Layout, working: [NodeId]) -> List<Repair> {
  var planner = Planner.new(working)
  planner.plan(edit damaged)
}

// Whether the cells can all be given homes in this layout. It tries every way.
fn can_house(cells: [Cell], layout: Layout, working: [NodeId]) -> Bool {
  next = cells.last() else return true
  working.any(home => {
    if layout.ruled_out(next).has(home) { return false }
    var housed = copy layout
    housed.place(next, home)
    can_house(cells[..cells.size - 1], housed, working)
  })
}

// Any fragment that could be repaired next must be one that doesn't fit, however the repaired ones
// are moved around. It follows that a grid is restored whenever there's any way to restore it.
fn expect_no_needless_shortage(damaged: Layout, working: [NodeId], repairs: [Repair]) {
  repaired = repairs.map(repair => repair.target)
  for left, round in earliest_rounds(damaged.lost().filter(each => not repaired.has(each))) {
    if round == 1 { expect not can_house(repaired + [left], damaged, working) }
  }
}

test "a grid isn't short of homes if other choices would fit every fragment in" {
  rows = ["-- d1 a1 --", "a0 -- -- --", "d1 a1 b1 --", "d0 a0 -- b1"]
  working = [node(0, 0), node(0, 1), node(1, 1), node(3, 0), node(3, 1)]
  expect losses_after_planning(drawn(rows), working) == none
}

type SmallSide = Int where 3 <= it <= 6

test "when disks fail in a small cluster, a fragment lacks a home only if no choices would fit it" (
  rows: SmallSide,
  columns: SmallSide,
  seed: u16,
) {
  var rng = random.new(seed)
  for _ in 0..40 {
    cluster = Cluster { racks: 2, nodes_per_rack: max(rows, columns).ceil_div(2) + rng.below(3) }
    failed = Set.of(rng.sample(cluster.nodes(), rng.between(2, 3)))
    var damaged = random_layout.draw(0, Shape { rows, columns }, cluster, edit rng)
    damaged.lose(failed)
    working = cluster.nodes().filter(id => not failed.has(id))
    expect_no_needless_shortage(damaged, working, plain_repairs(damaged, working))
  }
}

// Here many fragments of one line can be lost, which would take as many failed disks.
test "for any damage and any few nodes, a fragment lacks a home only if no choices would fit it" (
  rows: SmallSide,
  columns: SmallSide,
  seed: u16,
) {
  var rng = random.new(seed)
  shape = Shape { rows, columns }
  cluster = Cluster { racks: 2, nodes_per_rack: rows + columns }
  for _ in 0..40 {
    whole = random_layout.draw(0, shape, cluster, edit rng)
    lost = rng.sample(shape.cells(0), rng.between(rows, rows + columns))
    var damaged = Layout.empty(0, shape)
    for each in shape.cells(0) {
      if not lost.has(each) and whole.home(each) is some(home) { damaged.place(each, home) }
    }

    working = rng.sample(cluster.nodes(), rng.between(2, 5))
    expect_no_needless_shortage(damaged, working, plain_repairs(damaged, working))
  }
}

// Safety and spares change neither which repairs there are nor their stages, and each home ranks
// best among those that would leave room for the repairs after it.
fn expect_best_homes_that_fit(trial: Trial) {
  var now = trial.damaged()
  repairs = trial.repairs()
  expect_no_needless_shortage(now, trial.working, repairs)
  expect repairs.map(each => (each.target, each.stage))
    == plain_repairs(now, trial.working).map(each => (each.target, each.stage))

  for turn, repair in repairs {
    later = repairs[turn + 1..].map(each => each.target)
    rank = trial.rank_of(repair.home, repair.target, now)
    for home in trial.working.filter(id => not now.ruled_out(repair.target).has(id)) {
      if trial.rank_of(home, repair.target, now) >= rank { continue }
      var better = copy now
      better.place(repair.target, home)
      expect not can_house(later, better, trial.working)
    }

    now.place(repair.target, repair.home)
  }
}

test "in a small cluster, a safer home is passed over only if it would cost a repair" (
  rows: SmallSide,
  columns: SmallSide,
  seed: u16,
) {
  var rng = random.new(seed)
  for _ in 0..40 {
    racks = rng.between(2, 4)
    cluster = Cluster { racks, nodes_per_rack: max(rows, columns).ceil_div(racks) + rng.below(2) }
    failed = Set.of(rng.sample(cluster.nodes(), rng.between(1, 3)))
    first = random_layout.draw(0, Shape { rows, columns }, cluster, edit rng)
    working = cluster.nodes().filter(id => not failed.has(id))
    expect_best_homes_that_fit(Trial { first, failed, working, rack_safe: true })
  }
}

test "when a line's fragments compete for few nodes, each gets the safest home that costs no repair" (
  rows: SmallSide,
  columns: SmallSide,
  seed: u16,
) {
  var rng = random.new(seed)
  cluster = Cluster { racks: 3, nodes_per_rack: rows + columns }
  for _ in 0..40 {
    first = random_layout.draw(0, Shape { rows, columns }, cluster, edit rng)
    failed = Set.of(rng.sample(cluster.nodes(), rng.between(rows, rows + columns)))
    survivors = cluster.nodes().filter(id => not failed.has(id))
    working = rng.sample(survivors, rng.between(2, 5))
    expect_best_homes_that_fit(Trial { first, failed, working, rack_safe: true })
  }
}

test "in a small cluster, a spare is passed over only for a safer home, or to save a repair" (
  rows: SmallSide,
  columns: SmallSide,
  rack_safe: Bool,
  seed: u16,
) {
  var rng = random.new(seed)
  cluster = Cluster { racks: 3, nodes_per_rack: max(rows, columns).ceil_div(3) + rng.below(2) }
  for _ in 0..40 {
    failed = Set.of(rng.sample(cluster.nodes(), rng.between(2, 4)))
    spares = random_spares(cluster, rng.between(1, 2), edit rng)
    var working = cluster.nodes().filter(id => not failed.has(id)) + spares.keys()
    rng.shuffle(edit working)
    first = random_layout.draw(0, Shape { rows, columns }, cluster, edit rng)
    expect_best_homes_that_fit(Trial { first, failed, working, spares, rack_safe })
  }
}
