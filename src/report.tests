import ./cluster { Cluster }
import ./fixtures { cell, node }
import ./grid { Shape }
import ./network { Faults, Traffic }
import ./planner { Source }

fn example_drill() -> Drill {
  Drill {
    cluster: Cluster { racks: 3, nodes_per_rack: 3 },
    shape: Shape { rows: 3, columns: 3 },
    grid_count: 9,
    fragment_size: 1000,
    failed: Set.of([node(2, 2), node(0, 1)]),
    faults: Faults {},
    max_running: 1,
    time_limit: 1s,
    seed: 0,
  }
}

// Both of its sources are in rack 1, and its home is in rack 0.
fn repair(target: Cell, stage: Size) -> Repair {
  sources: List<Source> = [
    Source { position: 1, node: node(1, 0) },
    Source { position: 2, node: node(1, 1) },
  ]
  Repair { target, axis: :row, sources, home: node(0, 0), stage }
}

fn mixed_outcome() -> Outcome {
  Outcome {
    lost_count: 8,
    restored: [repair(cell(0, 0), 1), repair(cell(1, 0), 2)],
    unfinished: [repair(cell(2, 0), 1)],
    losses: [
      Losses {
        grid: 4,
        unrecoverable: [cell(0, 0), cell(0, 1), cell(1, 0), cell(1, 1)],
        short_of_homes: [],
      },
      Losses { grid: 7, unrecoverable: [], short_of_homes: [cell(2, 1)] },
    ],
    traffic: Traffic {
      sent: 40,
      lost: 3,
      duplicated: 2,
      late: 1,
      bytes_within_racks: 5000,
      bytes_between_racks: 4000,
      bytes_by_link: Map.of_pairs([(2, 1000), (1, 4000), (0, 3000)]),
    },
    safety_before: List.filled(9, Safety.rack_safe),
    safety_after: [
      :rack_safe,
      :exposed([2]),
      :exposed([0, 1]),
      :rack_safe,
      :unrecoverable,
      :rack_safe,
      :rack_safe,
      :exposed([1, 2]),
      :rack_safe,
    ],
  }
}

test "the summary has every kind of ending" {
  expect summary(example_drill(), mixed_outcome()) == """
    Failed disks     r0n1 r2n2
    Lost             8 fragments, 8,000 bytes
    Restored         2 fragments, 2,000 bytes
    Chained repairs  1, in chains of up to 2
    Unrecoverable    4 fragments, 4,000 bytes in 1 grid
    Short of homes   1 fragment, 1,000 bytes
    Out of time      1 fragment, 1,000 bytes
    Rack-safe grids  9 before, 5 after
    Worst rack       r1, 2 grids

    Within racks       5,000 bytes
    Between racks      4,000 bytes
      as planned       3,000 bytes
      if not combined  6,000 bytes
    Busiest link       r1, 4,000 bytes
    Messages           40 sent, 3 lost, 2 duplicated, 1 late

    grid 4 is unrecoverable: (0,0) (0,1) (1,0) (1,1)
    grid 7 is short of homes: (2,1)

    """
}

test "repairs are listed by stage" {
  expect repairs(mixed_outcome()).lines() == [
    "grid 0 stage 1: (0,0) to r0n0 by row from r1n0 r1n1",
    "grid 0 stage 1: (2,0) to r0n0 by row from r1n0 r1n1 (unfinished)",
    "grid 0 stage 2: (1,0) to r0n0 by row from r1n0 r1n1",
  ]
}

test "the worst rack has the most grids exposed to it, and is the lowest on a tie" {
  expect worst_rack([:rack_safe, :unrecoverable]) == "none"
  expect worst_rack([:exposed([10]), :exposed([9])]) == "r9, 1 grid"
  expect worst_rack([:exposed([0, 3]), :exposed([3])]) == "r3, 2 grids"
}

test "a rack-safe drill lists the exposed grids, after the other lines about grids" {
  exposed = "grid 1 is exposed to: r2\ngrid 2 is exposed to: r0 r1\ngrid 7 is exposed to: r1 r2\n"
  expect summary(Drill { ..example_drill(), rack_safe: true }, mixed_outcome())
    == summary(example_drill(), mixed_outcome()) + exposed
}

test "a drill with spares has one more row, even if they hold nothing" {
  (on_spares, row) = each(
    (0, "  on spares      0 fragments, 0 bytes"),
    (1, "  on spares      1 fragment, 1,000 bytes"),
  )
  drill = Drill { ..example_drill(), spares: Set.of([node(0, 3)]) }
  usual = summary(example_drill(), mixed_outcome()).lines().map(line => "{line}")
  expect summary(drill, Outcome { ..mixed_outcome(), on_spares })
    == "{usual[..3].join("\n")}\n{row}\n{usual[3..].join("\n")}\n"
}
