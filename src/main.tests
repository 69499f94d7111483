// Reading the options. The tests of the whole command are in command/, by subject.
import server/scenarios { CommandResult, run_command }

// Runs a scene on a simulated machine, whose command is the real main.
pub fn with_tool(scene: fn()) { scenarios.run(main, autostart: false, scene) }

// Stands in for main, since only a real command line can be read into options that name a file.
fn expect_each_option() -> u8 {
  expect cli.read<Options>("parity-rebuild").drill() == Drill {
    cluster: Cluster { racks: 6, nodes_per_rack: 7 },
    shape: Shape { rows: 4, columns: 5 },
    grid_count: 2,
    fragment_size: 5,
    failed: Set.of([NodeId { rack: 5, slot: 6 }]),
    faults: Faults { loss: 8, duplicate: 9, late: 10 },
    max_running: 11,
    time_limit: 12s,
    seed: 13,
    spares: Set.of([
      NodeId { rack: 5, slot: 7 },
      NodeId { rack: 5, slot: 8 },
      NodeId { rack: 0, slot: 7 },
    ]),
  }

  0
}

test "each option sets its own part of the drill" with scenarios {
  words = "--grids 2 --rows 3 --columns 4 --fragment-size 5 --racks 6 --nodes-per-rack 7 --loss 8"
    + " --duplicate 9 --late 10 --parallel 11 --time-limit 12s --seed 13 --fail r5n6"
    + " --spare r5 --spare r0 --spare r5"
  scenarios.run(expect_each_option, autostart: false, () => {
    expect run_command(words) == CommandResult {}
  })
}
