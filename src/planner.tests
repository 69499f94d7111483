import random
import ./cluster { Cluster }
import ./fixtures { Trial, cell, drawn, node, random_spares }
import ./grid { Shape }
import ./random_layout

// Plans a drawing's repairs, on three racks of five nodes unless others are given.
fn plan_for(
  rows: [Str],
  working: [NodeId] = Cluster { racks: 3, nodes_per_rack: 5 }.nodes(),
) -> List<Repair> {
  var layout = drawn(rows), planner = Planner.new(working)
  planner.plan(edit layout)
}

test "an intact grid needs no repairs" { expect plan_for(["a0 a1", "a1 a0"]).is_empty() }

test "one repair unlocks the next" {
  repairs = plan_for(["-- -- a0", "a0 -- --", "a1 a2 a3"])
  expect repairs.map(repair => (repair.target, repair.stage))
    == [(cell(0, 0), 1), (cell(1, 2), 1), (cell(0, 1), 2), (cell(1, 1), 2)]

  // The second stage reads from the homes that the first one picked.
  expect repairs[2].sources.has(Source { position: 0, node: repairs[0].home })
}

test "four corners of a rectangle block each other, but not the rest" {
  repairs = plan_for(["-- -- a0", "-- -- a1", "a2 a3 --"])
  expect repairs.map(repair => repair.target) == [cell(2, 2)]
}

test "the line and the home are those that send the least between racks" {
  [by_row] = plan_for(["-- c0 c1", "a0 a1 a2", "b0 b1 b2"]) else panic("expected one repair")
  expect by_row.axis == :row and by_row.home == node(2, 2) and by_row.remote_racks().is_empty()

  [by_column] = plan_for(["-- a0 c0", "b0 a1 a2", "b1 c1 c2"]) else panic("expected one repair")
  expect by_column.axis == :column and by_column.home == node(1, 2)
}

test "repairs that cost the same go to the quieter rack, and to the less used node" {
  var planner = Planner.new(Cluster { racks: 3, nodes_per_rack: 5 }.nodes()), homes = List<NodeId>()
  between_a_and_c = ["-- a0 c0", "a1 c0 a0", "c1 a1 c2"]
  between_a_and_b = ["-- a0 b0", "a1 b0 a0", "b1 a1 b2"]
  for drawing in [between_a_and_c, between_a_and_b, between_a_and_b] {
    var layout = drawn(drawing)
    homes.extend(planner.plan(edit layout).map(repair => repair.home))
  }

  expect homes == [node(0, 2), node(1, 2), node(1, 3)]
}

test "a fragment stays lost if every node has a part of its row or column" {
  expect plan_for(["-- a0", "a1 a2"], [node(0, 0), node(0, 1)]).is_empty()
  expect plan_for(["-- a0", "a1 a2"], [node(0, 0), node(0, 1), node(0, 2)])[0].home == node(0, 2)
}

test "a repair pays for more traffic sooner than take another fragment's only home" {
  // The first fragment would be cheapest on a1, but b0 is in the second one's column.
  repairs = plan_for(["-- -- a0", "a2 b0 a3"], [node(0, 1), node(1, 0)])
  expect repairs.map(repair => repair.home) == [node(1, 0), node(0, 1)]

  // The same holds with the rows and columns swapped.
  swapped = plan_for(["-- a2", "-- b0", "a0 a3"], [node(0, 1), node(1, 0)])
  expect swapped.map(repair => repair.home) == [node(1, 0), node(0, 1)]
}

type Racks = Int where 2 <= it <= 8

// There are so many nodes that none is reserved for another fragment.
fn roomy_trial(
  racks: Racks,
  failures: Size,
  spare_count: Size,
  rack_safe: Bool,
  seed: u16,
) -> Trial {
  var rng = random.new(seed)
  cluster = Cluster { racks, nodes_per_rack: 18.ceil_div(racks) }
  first = random_layout.draw(0, Shape { rows: 5, columns: 7 }, cluster, edit rng)
  failed = Set.of(rng.sample(cluster.nodes(), failures))
  spares = random_spares(cluster, spare_count, edit rng)
  working = cluster.nodes().filter(id => not failed.has(id)) + spares.keys()
  Trial { first, failed, working, spares, rack_safe }
}

// Tries every line and every home for each repair. None may rank better, or rank as well and send
// less between racks.
fn expect_best_of_all_choices(trial: Trial) {
  var now = trial.damaged(), stages = Map<Cell, Size>()
  for repair in trial.repairs() {
    target = repair.target
    others = now.shape.cells(0).filter(each => each != target)
    row = others.filter(each => each.row == target.row)
    column = others.filter(each => each.column == target.column)
    allowed = trial.working.filter(id => (row + column).all(each => now.home(each) != id))
    expect allowed.has(repair.home)

    var costs = List<(Int, Int)>()
    for line in [row, column] {
      sources = line.filter_map(each => now.home(each)?.rack)
      if sources.size < line.size
          or line.any(each => stages.get(each) is some(stage) and stage >= repair.stage) {
        continue
      }

      for home in allowed {
        costs.push((trial.rank_of(home, target, now), Set.of(sources + [home.rack]).size - 1))
      }
    }

    expect costs.min() == (trial.rank_of(repair.home, target, now), repair.remote_racks().size)
    now.place(target, repair.home)
    stages[target] = repair.stage
  }
}

test "no other line or home would send less between racks" (racks: Racks, seed: u16) {
  expect_best_of_all_choices(
    roomy_trial(racks, failures: 4, spare_count: 0, rack_safe: false, seed)
  )
}

test "a spare is chosen whenever one is allowed, and the cheapest of them" (
  racks: Racks,
  seed: u16,
) {
  for spare_count in 1..=4 {
    expect_best_of_all_choices(roomy_trial(racks, failures: 4, spare_count, rack_safe: false, seed))
  }
}

// The layouts run from safe to hopeless.
test "a home is in a safe rack first, then a spare, then in its former rack, and then the cheapest" (
  racks: Racks,
  seed: u16,
) {
  for spare_count in 0..=3 {
    expect_best_of_all_choices(roomy_trial(racks, failures: 5, spare_count, rack_safe: true, seed))
  }
}

test "a spare is passed over if it's another fragment's only home, and not otherwise" {
  // The second fragment has b0 in its column, so it can only go to the spare.
  spare = node(2, 5)
  var layout = drawn(["-- -- a0", "a2 b0 a3"])
  var planner = Planner.new([node(1, 0), spare], Set.of([spare]))
  expect planner.plan(edit layout).map(repair => repair.home) == [node(1, 0), spare]

  layout = drawn(["-- -- a0", "b0 a2 a3"])
  expect planner.plan(edit layout).map(repair => repair.home) == [spare, node(1, 0)]
}
