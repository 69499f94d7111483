import random
import ./cluster { Cluster, NodeId }
import ./fixtures { cell, drawn, earliest_rounds, node }
import ./grid { Shape }
import ./planner { Planner }

pub fn losses_after_planning(take layout: Layout, working: [NodeId]) -> Losses? {
  var planner = Planner.new(working)
  _ = planner.plan(edit layout)
  diagnose(layout)
}

test "a lack of homes isn't blamed on the parity" {
  // Only a0 works, and it has a part of the first row. The second row's fragment can go there.
  losses = losses_after_planning(drawn(["-- -- a0", "-- a1 a2", "a3 a4 a5"]), [node(0, 0)])
  expect losses == Losses { grid: 0, unrecoverable: [], short_of_homes: [cell(0, 0), cell(0, 1)] }
}

test "a fragment that joins two rectangles is stuck with them" {
  rows = ["-- -- -- a0", "-- -- a0 a1", "a0 a1 -- --", "a1 a0 -- --"]
  losses = losses_after_planning(drawn(rows), [node(1, 0)]) else panic("expected losses")
  expect losses.unrecoverable == drawn(rows).lost()
}

// The model describes a set of cells in a grid of 3 rows and 4 columns by a bit for each.
const row_masks = [0x00f, 0x0f0, 0xf00]
const column_masks = [0x111, 0x222, 0x444, 0x888]

// A set is a deadlock if no row or column has exactly one of its cells. No repair can be the first
// to rebuild one of them, so the cells that can't be recovered are those in a lost deadlock.
fn is_deadlock(set: Int) -> Bool {
  row_masks.all(mask => (set & mask).count_ones() != 1)
    and column_masks.all(mask => (set & mask).count_ones() != 1)
}

fn has_cell(set: Int, each: Cell) -> Bool { (set & (1 << (each.row * 4 + each.column))) != 0 }

test "for every way to damage a small grid, the plan leaves only what no order could repair" {
  shape = Shape { rows: 3, columns: 4 }
  nodes = Cluster { racks: 3, nodes_per_rack: 4 }.nodes()
  deadlocks = List.filled_by(4096, set => set).filter(set => is_deadlock(set))
  for lost in 0..4096 {
    var stuck = 0
    for deadlock in deadlocks {
      if (deadlock & lost) == deadlock { stuck |= deadlock }
    }

    var layout = Layout.empty(0, shape)
    for index, each in shape.cells(0) {
      if not has_cell(lost, each) { layout.place(each, nodes[index]) }
    }

    unrecoverable = shape.cells(0).filter(each => has_cell(stuck, each))
    expected: Losses? = if stuck == 0 {
      none
    } else {
      Losses { grid: 0, unrecoverable, short_of_homes: [] }
    }

    expect losses_after_planning(layout, nodes) == expected

    // With nowhere to put anything, the same cells are the ones that parity can't reach.
    expect (losses_after_planning(layout, [])?.unrecoverable else []) == unrecoverable
  }
}

// Plans a grid that has lost these cells, compares the result with the model's, and returns the
// length of the longest chain. There are just enough nodes for every fragment to be sure of a home.
fn longest_checked_chain(shape: Shape, lost: [Cell]) -> Size {
  nodes = List.filled_by(shape.rows + shape.columns - 1, slot => node(slot % 3, slot))
  var layout = Layout.empty(0, shape), planner = Planner.new(nodes)
  for each in shape.cells(0) {
    if not lost.has(each) { layout.place(each, nodes[each.row + each.column]) }
  }

  rounds = earliest_rounds(lost)
  stuck = shape.cells(0).filter(each => lost.has(each) and not rounds.has(each))
  expect (diagnose(layout)?.unrecoverable else []) == stuck

  repairs = planner.plan(edit layout)
  expect repairs.size == rounds.size
  expect Map.of(repairs, repair => (repair.target, repair.stage)) == rounds
  expect diagnose(layout)
    == if stuck.is_empty() {
      none
    } else {
      Losses { grid: 0, unrecoverable: stuck, short_of_homes: [] }
    }

  rounds.values().max() else 0
}

type Side = Int where 1 <= it <= 9

test "in a grid of any shape, each repair is planned as early as it could be" (
  rows: Side,
  columns: Side,
  seed: u16,
) {
  shape = Shape { rows, columns }
  var rng = random.new(seed)
  for count in 0..=min(rows * columns, 2 * (rows + columns)) {
    _ = longest_checked_chain(shape, rng.sample(shape.cells(0), count))
  }
}

// Chains are longest when about as many cells are lost as there are rows and columns.
test "the default grid agrees with the model, where the damage is close to what it can bear" {
  shape = Shape { rows: 7, columns: 7 }
  var rng = random.new(1)
  chains = List.filled_by(600, trial => {
    longest_checked_chain(shape, rng.sample(shape.cells(0), 10 + trial % 8))
  })

  expect Set.of(chains).has_all(Set.of([0, 1, 2, 3, 4, 5, 6]))
}

test "a staircase is repaired from its free ends, a step at a time" {
  side = each(4, 7, 20)
  shape = Shape { rows: side, columns: side }
  stairs = shape.cells(0).filter(step => 0 <= step.column - step.row <= 1)
  expect longest_checked_chain(shape, stairs) == side

  // This closes a rectangle at the top, which leaves only one end free.
  expect longest_checked_chain(shape, stairs + [cell(1, 0)]) == 2 * side - 4

  // This joins the two ends, in a ring that has no rectangle.
  expect longest_checked_chain(shape, stairs + [cell(side - 1, 0)]) == 0
}
