// These tests run the real main on a simulated machine.
import server/scenarios { CommandResult, run_command, write_file }

const small = "--grids 1 --rows 3 --columns 3 --racks 3 --nodes-per-rack 3 --fragment-size 10"

// Writes a layout of that size, and returns the options for a drill that fails one of its racks.
fn small_rack_failure() -> Text {
  write_file(
    "small.txt",
    """
      r2n0 r0n0 r0n2 r1n0
      r0n2 r1n2 r2n1 r2n2
      r1n0 r2n0 r2n2 r0n0
      r1n1 r2n1 r0n0 r0n1
      """,
  )
  "--layout small.txt --racks 3 --nodes-per-rack 3 --fragment-size 10 --fail r1"
}

fn with_tool(scene: fn()) { scenarios.run(main, autostart: false, scene) }

fn refusal(message: Str) -> CommandResult {
  CommandResult { exit_code: 2, stderr: "parity-rebuild: {message} (see --help)\n" }
}

test "a rack is rebuilt over a sound network, with just the traffic that was planned"
    with scenarios {
  stdout = """
    grid 0 stage 1: (0,3) to r2n1 by row from r2n0 r0n0 r0n2
    grid 0 stage 1: (1,1) to r0n1 by row from r0n2 r2n1 r2n2
    grid 0 stage 1: (2,0) to r0n1 by row from r2n0 r2n2 r0n0
    grid 0 stage 1: (3,0) to r2n2 by row from r2n1 r0n0 r0n1

    Failed disks     r1n0 r1n1 r1n2
    Lost             4 fragments, 40 bytes
    Restored         4 fragments, 40 bytes
    Chained repairs  none
    Unrecoverable    0 fragments, 0 bytes in 0 grids
    Rack-safe grids  1 before, 0 after
    Worst rack       r0, 1 grid

    Within racks       80 bytes
    Between racks      40 bytes
      as planned       40 bytes
      if not combined  80 bytes
    Busiest link       r0, 40 bytes
    Messages           32 sent, 0 lost, 0 duplicated, 0 late

    """
  with_tool(() => {
    expect run_command("{small_rack_failure()} --plan {sound_network}") == CommandResult { stdout }
  })
}

test "it exits with 1 for each reason that a fragment can stay lost" with scenarios {
  tiny = "--grids 1 --rows 1 --columns 1 --racks 1 --nodes-per-rack 2"
  with_tool(() => {
    for (arguments, line) in [
      ("{tiny} --fail r0", "grid 0 is unrecoverable: (0,0) (0,1) (1,0) (1,1)\n"),
      ("{tiny} --fail r0n0", "Short of homes   2 fragments, 8,192 bytes\n"),
      (
        "{small_rack_failure()} --loss 100 --time-limit 5s",
        "Out of time      4 fragments, 40 bytes\n",
      ),
    ] {
      result = run_command(arguments)
      expect result.exit_code == 1 and result.stdout.contains(line)
    }
  })
}

test "a grid is restored on nine working nodes, where the cheapest homes would strand a fragment"
    with scenarios {
  text = """
    r2n2 r2n0 r1n1 r0n1 r0n2 r1n3 r1n0
    r2n1 r1n3 r1n0 r0n0 r0n1 r1n2 r0n3
    r0n0 r2n2 r1n3 r0n3 r1n0 r2n1 r1n2
    r1n2 r1n0 r0n1 r2n1 r2n2 r0n3 r0n0
    r0n1 r2n3 r2n0 r1n0 r1n1 r2n2 r1n3
    r1n1 r0n3 r0n0 r2n0 r2n1 r0n2 r2n3
    r0n2 r0n0 r2n1 r1n1 r1n2 r2n3 r2n0
    """
  with_tool(() => {
    result = run_layout(text, "--fail r1n2 --fail r2n0 --fail r2n3", nodes_per_rack: 4)
    expect result.stdout.contains("Restored         11 fragments") and result.exit_code == 0
  })
}

test "named failures take the place of the random ones, unless both are asked for" with scenarios {
  with_tool(() => {
    for (arguments, count) in [
      ("", 3),
      ("--fail r0n1", 1),
      ("--fail r0n1 --fail r0", 3),
      ("--fail r0 --fail-random 6", 9),
    ] {
      expect run_command("{small} {arguments}").stdout.lines()[0].words().count() == 2 + count
    }

    intact = run_command("{small} --fail-random 0")
    expect intact.exit_code == 0 and intact.stdout.starts_with("Failed disks     none\n")
  })
}

// Stands in for main, since only a real command line can be read into options that name a file.
fn expect_each_option() -> u8 {
  expect cli.read<Options>("parity-rebuild").drill() == Drill {
    cluster: Cluster { racks: 6, nodes_per_rack: 7 },
    shape: Shape { rows: 4, columns: 5 },
    grid_count: 2,
    fragment_size: 5,
    failed: Set.of([NodeId { rack: 5, slot: 6 }]),
    faults: Faults { loss: 8, duplicate: 9, late: 10 },
    max_running: 11,
    time_limit: 12s,
    seed: 13,
    spares: Set.of([
      NodeId { rack: 5, slot: 7 },
      NodeId { rack: 5, slot: 8 },
      NodeId { rack: 0, slot: 7 },
    ]),
  }

  0
}

test "each option sets its own part of the drill" with scenarios {
  words = "--grids 2 --rows 3 --columns 4 --fragment-size 5 --racks 6 --nodes-per-rack 7 --loss 8"
    + " --duplicate 9 --late 10 --parallel 11 --time-limit 12s --seed 13 --fail r5n6"
    + " --spare r5 --spare r0 --spare r5"
  scenarios.run(expect_each_option, autostart: false, () => {
    expect run_command(words) == CommandResult {}
  })
}

test "a seed repeats its run" with scenarios {
  with_tool(() => {
    first = run_command("{small} --seed 5 --plan")
    expect run_command("{small} --seed 5 --plan") == first
    expect run_command("{small} --seed 6 --plan") != first
  })
}

test "drills that can't be run are refused" with scenarios {
  with_tool(() => {
    expect run_command("--fail r4") == refusal("there's no node or rack called r4")
    expect run_command("--fail r0 --fail-random 19") == refusal("can't fail 19 of 18 working disks")
    expect run_command("--racks 1")
      == refusal("it takes 7 nodes to keep a row's or a column's fragments apart")
    for side in ["--rows", "--columns"] {
      expect run_command("{side} 24")
        == refusal("it takes 25 nodes to keep a row's or a column's fragments apart")
    }

    expect run_command("--rows 281474976710656")
      == refusal("the backup is too large to hold in memory")
    expect run_command("--racks 281474976710656 --nodes-per-rack 281474976710656")
      == refusal("there are too many nodes to hold in memory")
    expect run_command("--loss 101") == refusal("--loss must be 0 to 100")
  })
}

const sound_network = "--loss 0 --duplicate 0 --late 0"

// Runs a drill from this layout, with fragments of 100 bytes and a sound network.
fn run_layout(text: Str, arguments: Str, racks: Int = 3, nodes_per_rack: Int = 3) -> CommandResult {
  write_file("layout.txt", text)
  nodes = "--racks {racks} --nodes-per-rack {nodes_per_rack}"
  run_command("--layout layout.txt {nodes} --fragment-size 100 {sound_network} {arguments}")
}

const safe_grid = "r0n0 r1n0 r1n1\nr1n0 r1n1 r2n0\nr2n0 r2n1 r0n1\n"
const exposed_grid = "r0n0 r0n1 r1n0\nr0n1 r0n2 r2n0\nr1n0 r2n0 r1n1\n"

test "the cheapest repairs can leave a rack-safe layout exposed" with scenarios {
  stdout = """
    grid 0 stage 1: (0,0) to r1n2 by row from r1n0 r1n1
    grid 1 stage 1: (0,0) to r0n2 by row from r0n1 r1n0

    Failed disks     r0n0
    Lost             2 fragments, 200 bytes
    Restored         2 fragments, 200 bytes
    Chained repairs  none
    Unrecoverable    0 fragments, 0 bytes in 0 grids
    Rack-safe grids  1 before, 0 after
    Worst rack       r0, 1 grid

    Within racks       300 bytes
    Between racks      100 bytes
      as planned       100 bytes
      if not combined  100 bytes
    Busiest link       r0, 100 bytes
    Messages           12 sent, 0 lost, 0 duplicated, 0 late

    """
  with_tool(() => {
    expect run_layout("{safe_grid}\n{exposed_grid}", "--fail r0n0 --plan")
      == CommandResult { stdout }
  })
}

test "a layout is refused if it's faulty or unreadable, or if its shape is given too"
    with scenarios {
  with_tool(() => {
    expect run_layout("r0n0 r1n0\nr1n0 r0n0\n\nr0n0 r1n0\nr2n0 r1n0\n", "")
      == refusal("line 5 of the layout: node r1n0 is already in this column")
    expect run_layout("\n", "") == refusal("the layout has no grids")
    expect run_command("--layout absent.txt")
      == refusal("can't read the layout \"absent.txt\": no such file or folder")

    write_file("latin.txt", concat(["r0n0 r1n0\nr1n0 r", [0xe9]]))
    expect run_command("--layout latin.txt")
      == refusal("line 2 of the layout: there's no node called \"r\u{fffd}\"")

    // These are refused even if they agree with the file, or with the default.
    for option in ["--grids 1", "--grids 100", "--rows 2", "--rows 6", "--columns 6"] {
      expect run_layout(safe_grid, option)
        == refusal("--grids, --rows and --columns can't be used with --layout, which sets them")
    }

    write_file("layout.txt", safe_grid)
    expect run_command("--layout layout.txt --fragment-size 281474976710656")
      == refusal("the backup is too large to hold in memory")
  })
}

test "every grid that's drawn is rack-safe" with scenarios {
  stdout = """
    Failed disks     none
    Lost             0 fragments, 0 bytes
    Restored         0 fragments, 0 bytes
    Chained repairs  none
    Unrecoverable    0 fragments, 0 bytes in 0 grids
    Rack-safe grids  1,000 before, 1,000 after
    Worst rack       none

    Within racks       0 bytes
    Between racks      0 bytes
      as planned       0 bytes
      if not combined  0 bytes
    Busiest link       none
    Messages           0 sent, 0 lost, 0 duplicated, 0 late

    """
  with_tool(() => {
    expect run_command("--rack-safe --grids 1000 --fragment-size 1 --fail-random 0")
      == CommandResult { stdout }
  })
}

test "the default grids all survive the loss of any rack, once they're drawn for it"
    with scenarios {
  with_tool(() => {
    for rack in 0..4 {
      result = run_command("--rack-safe --grids 20 --fragment-size 1 --fail r{rack}")
      expect result.exit_code == 0 and result.stdout.contains("20 before, 0 after")
    }
  })
}

test "drawing takes more racks than half the longest line, and as many nodes as ever"
    with scenarios {
  with_tool(() => {
    for (arguments, racks) in [
      ("--racks 3", 4),
      ("--racks 1", 4),
      ("--rows 2 --columns 7 --racks 4", 5),
      ("--rows 8 --columns 2 --racks 4", 5),
    ] {
      expect run_command("--rack-safe {arguments}")
        == refusal("it takes {racks} racks to draw a rack-safe layout")
    }

    expect run_command("--rack-safe --nodes-per-rack 1")
      == refusal("it takes 7 nodes to keep a row's or a column's fragments apart")
  })
}

test "neither a layout nor rack safety changes which disks fail" with scenarios {
  with_tool(() => {
    write_file("layout.txt", safe_grid)
    for seed in 1..4 {
      failed = run_command("--seed {seed} --grids 1").stdout.lines()[0]
      for option in ["--rack-safe --grids 1", "--layout layout.txt"] {
        expect run_command("--seed {seed} {option}").stdout.lines()[0] == failed
      }
    }
  })
}

test "a fragment returns to its rack if that's safe, or else goes to one that is" with scenarios {
  stdout = """
    grid 0 stage 1: (0,0) to r0n1 by row from r1n0 r1n1
    grid 1 stage 1: (0,0) to r2n0 by row from r0n1 r1n0

    Failed disks     r0n0
    Lost             2 fragments, 200 bytes
    Restored         2 fragments, 200 bytes
    Chained repairs  none
    Unrecoverable    0 fragments, 0 bytes in 0 grids
    Rack-safe grids  1 before, 2 after
    Worst rack       none

    Within racks       100 bytes
    Between racks      300 bytes
      as planned       300 bytes
      if not combined  400 bytes
    Busiest link       r0, 200 bytes
    Messages           12 sent, 0 lost, 0 duplicated, 0 late

    """
  with_tool(() => {
    expect run_layout("{safe_grid}\n{exposed_grid}", "--fail r0n0 --rack-safe --plan")
      == CommandResult { stdout }
  })
}

test "the homes that are already planned count toward a rack's safety" with scenarios {
  text = """
    r0n0 r0n1 r1n0
    r2n0 r0n0 r0n1
    r1n0 r2n1 r0n0

    r0n0 r0n1 r1n0
    r0n1 r0n0 r2n0
    r1n0 r2n0 r2n1

    """
  stdout = """
    grid 0 stage 1: (0,0) to r1n1 by column from r2n0 r1n0
    grid 0 stage 1: (2,2) to r2n0 by row from r1n0 r2n1
    grid 0 stage 2: (0,1) to r1n2 by row from r1n1 r1n0
    grid 0 stage 2: (1,2) to r2n1 by column from r1n0 r2n0
    grid 0 stage 3: (1,1) to r1n0 by row from r2n0 r2n1

    Failed disks     r0n0 r0n1 r0n2
    Lost             9 fragments, 900 bytes
    Restored         5 fragments, 500 bytes
    Chained repairs  3, in chains of up to 3
    Unrecoverable    4 fragments, 400 bytes in 1 grid
    Rack-safe grids  1 before, 1 after
    Worst rack       none

    Within racks       600 bytes
    Between racks      400 bytes
      as planned       400 bytes
      if not combined  500 bytes
    Busiest link       r1, 400 bytes
    Messages           30 sent, 0 lost, 0 duplicated, 0 late

    grid 1 is unrecoverable: (0,0) (0,1) (1,0) (1,1)

    """
  with_tool(() => {
    expect run_layout(text, "--fail r0 --rack-safe --plan")
      == CommandResult { exit_code: 1, stdout }
  })
}

test "a layout can be checked without failing anything, and exposure isn't an error"
    with scenarios {
  text = "\n  r2n0\tr2n1   r0n0 r0n1 \nr0n0 r2n0 r2n1 r1n0\nr2n1 r1n0 r2n0 r0n0\n\n\n"
    + "r0n0 r0n1 r1n0 r1n1\nr1n0 r1n1 r2n0 r2n1\nr2n0 r2n1 r0n0 r0n1\n\n"
    + "r0n0 r0n1 r1n0 r1n1\nr0n1 r0n0 r1n1 r1n0\nr2n0 r2n1 r0n0 r0n1"
  stdout = """
    Failed disks     none
    Lost             0 fragments, 0 bytes
    Restored         0 fragments, 0 bytes
    Chained repairs  none
    Unrecoverable    0 fragments, 0 bytes in 0 grids
    Rack-safe grids  1 before, 1 after
    Worst rack       r0, 1 grid

    Within racks       0 bytes
    Between racks      0 bytes
      as planned       0 bytes
      if not combined  0 bytes
    Busiest link       none
    Messages           0 sent, 0 lost, 0 duplicated, 0 late

    grid 0 is exposed to: r2
    grid 2 is exposed to: r0 r1

    """
  with_tool(() => {
    expect run_layout(text, "--fail-random 0 --rack-safe", nodes_per_rack: 2)
      == CommandResult { stdout }
  })
}

test "a repair that was only planned doesn't make its grid safe" with scenarios {
  stdout = """
    grid 0 stage 1: (0,0) to r0n1 by row from r1n0 r1n1 (unfinished)

    Failed disks     r0n0
    Lost             1 fragment, 100 bytes
    Restored         0 fragments, 0 bytes
    Chained repairs  none
    Unrecoverable    0 fragments, 0 bytes in 0 grids
    Out of time      1 fragment, 100 bytes
    Rack-safe grids  1 before, 0 after
    Worst rack       r1, 1 grid

    Within racks       0 bytes
    Between racks      0 bytes
      as planned       100 bytes
      if not combined  200 bytes
    Busiest link       none
    Messages           0 sent, 0 lost, 0 duplicated, 0 late

    grid 0 is exposed to: r1

    """
  with_tool(() => {
    expect run_layout(safe_grid, "--fail r0n0 --rack-safe --plan --time-limit 0ms")
      == CommandResult { exit_code: 1, stdout }
  })
}

test "a spare is refused unless it names one of the cluster's racks" with scenarios {
  with_tool(() => {
    for name in ["r4", "r01", "r1n6", "r1n0", "1"] {
      expect run_command("--spare r1 --spare {name}") == refusal("there's no rack called {name}")
    }
  })
}

test "a spare isn't there yet when the fragments are laid out, or when the disks fail"
    with scenarios {
  with_tool(() => {
    expect run_command("--spare r1 --fail r1n6") == refusal("there's no node or rack called r1n6")
    expect run_command("--spare r1 --fail-random 25")
      == refusal("can't fail 25 of 24 working disks")
    expect run_layout("r0n0 r1n0\nr1n6 r0n0\n", "--spare r1", nodes_per_rack: 6)
      == refusal("line 2 of the layout: there's no node called r1n6")
    expect run_command("--racks 1 --spare r0")
      == refusal("it takes 7 nodes to keep a row's or a column's fragments apart")

    for seed in 1..4 {
      for option in ["", "--rack-safe", "--fail r1 --fail-random 2"] {
        drill = "--grids 3 --fragment-size 1 --seed {seed} {option}"
        expect run_command("{drill} --spare r1 --spare r3").stdout.lines()[..2]
          == run_command(drill).stdout.lines()[..2]
      }
    }
  })
}

test "spares work in a rack that has failed, and house what would be short of homes"
    with scenarios {
  with_tool(() => {
    text = "r0n0 r1n0\nr1n0 r0n0\n"
    arguments = "--fail r0 --fail r2"
    expect run_layout(text, arguments, nodes_per_rack: 1).exit_code == 1
    result = run_layout(text, "{arguments} --spare r0 --plan", nodes_per_rack: 1)
    expect result.exit_code == 0 and result.stdout.contains("(1,1) to r0n1 by row")
    expect result.stdout.contains("\n  on spares      2 fragments, 200 bytes\n")

    late = run_layout(text, "{arguments} --spare r0 --time-limit 0ms", nodes_per_rack: 1)
    expect late.stdout.contains("\n  on spares      0 fragments, 0 bytes\n")
  })
}

const diagonal_grid = "r0n0 r1n0 r2n0\nr1n1 r2n1 r0n0\nr2n2 r0n0 r1n2\n"

test "a failed disk is rebuilt onto a spare" with scenarios {
  stdout = """
    grid 0 stage 1: (0,0) to r0n3 by row from r1n0 r2n0
    grid 0 stage 1: (1,2) to r0n3 by row from r1n1 r2n1
    grid 0 stage 1: (2,1) to r0n3 by row from r2n2 r1n2

    Failed disks     r0n0
    Lost             3 fragments, 300 bytes
    Restored         3 fragments, 300 bytes
      on spares      3 fragments, 300 bytes
    Chained repairs  none
    Unrecoverable    0 fragments, 0 bytes in 0 grids
    Rack-safe grids  1 before, 1 after
    Worst rack       none

    Within racks       0 bytes
    Between racks      600 bytes
      as planned       600 bytes
      if not combined  600 bytes
    Busiest link       r0, 600 bytes
    Messages           18 sent, 0 lost, 0 duplicated, 0 late

    """
  with_tool(() => {
    expect run_layout(diagonal_grid, "--fail r0n0 --spare r0 --plan") == CommandResult { stdout }
  })
}

test "a spare comes first, even if that sends more between racks" with scenarios {
  stdout = """
    grid 0 stage 1: (0,0) to r3n3 by row from r1n0 r2n0
    grid 0 stage 1: (1,2) to r3n3 by row from r1n1 r2n1
    grid 0 stage 1: (2,1) to r3n3 by row from r2n2 r1n2

    Failed disks     r0n0
    Lost             3 fragments, 300 bytes
    Restored         3 fragments, 300 bytes
      on spares      3 fragments, 300 bytes
    Chained repairs  none
    Unrecoverable    0 fragments, 0 bytes in 0 grids
    Rack-safe grids  1 before, 1 after
    Worst rack       none

    Within racks       0 bytes
    Between racks      600 bytes
      as planned       600 bytes
      if not combined  600 bytes
    Busiest link       r3, 600 bytes
    Messages           18 sent, 0 lost, 0 duplicated, 0 late

    """
  with_tool(() => {
    expect run_layout(diagonal_grid, "--fail r0n0 --spare r3 --plan", racks: 4)
      == CommandResult { stdout }
  })
}

test "among the spares, the cheapest and then the least used comes first" with scenarios {
  stdout = """
    grid 0 stage 1: (0,0) to r1n3 by row from r1n0 r2n0
    grid 0 stage 1: (1,2) to r1n4 by row from r1n1 r2n1
    grid 0 stage 1: (2,1) to r1n3 by row from r2n2 r1n2
    grid 1 stage 1: (0,1) to r1n4 by row from r1n0 r2n1
    grid 1 stage 1: (1,0) to r1n3 by row from r2n0 r1n1

    Failed disks     r0n0
    Lost             5 fragments, 500 bytes
    Restored         5 fragments, 500 bytes
      on spares      5 fragments, 500 bytes
    Chained repairs  none
    Unrecoverable    0 fragments, 0 bytes in 0 grids
    Rack-safe grids  2 before, 1 after
    Worst rack       r1, 1 grid

    Within racks       500 bytes
    Between racks      500 bytes
      as planned       500 bytes
      if not combined  500 bytes
    Busiest link       r1, 500 bytes
    Messages           30 sent, 0 lost, 0 duplicated, 0 late

    """
  with_tool(() => {
    text = "{diagonal_grid}\nr1n0 r0n0 r2n1\nr0n0 r2n0 r1n1\nr2n1 r1n2 r0n1\n"
    expect run_layout(text, "--fail r0n0 --spare r3 --spare r1 --spare r1 --plan", racks: 4)
      == CommandResult { stdout }
  })
}

test "a failed rack is rebuilt onto a spare in its place" with scenarios {
  stdout = """
    grid 0 stage 1: (0,2) to r1n3 by row from r0n0 r0n1
    grid 0 stage 1: (1,0) to r1n3 by row from r2n0 r2n1
    grid 0 stage 1: (2,1) to r1n3 by row from r2n1 r0n2

    Failed disks     r1n0 r1n1 r1n2
    Lost             3 fragments, 300 bytes
    Restored         3 fragments, 300 bytes
      on spares      3 fragments, 300 bytes
    Chained repairs  none
    Unrecoverable    0 fragments, 0 bytes in 0 grids
    Rack-safe grids  1 before, 1 after
    Worst rack       none

    Within racks       200 bytes
    Between racks      400 bytes
      as planned       400 bytes
      if not combined  600 bytes
    Busiest link       r1, 400 bytes
    Messages           18 sent, 0 lost, 0 duplicated, 0 late

    """
  with_tool(() => {
    text = "r0n0 r0n1 r1n0\nr1n0 r2n0 r2n1\nr2n1 r1n0 r0n2\n"
    expect run_layout(text, "--fail r1 --spare r1 --plan") == CommandResult { stdout }
  })
}

test "a repair that was only planned isn't on its spare" with scenarios {
  stdout = """
    grid 0 stage 1: (0,0) to r0n3 by row from r1n0 r2n0 (unfinished)
    grid 0 stage 1: (1,2) to r0n3 by row from r1n1 r2n1 (unfinished)
    grid 0 stage 1: (2,1) to r0n3 by row from r2n2 r1n2 (unfinished)

    Failed disks     r0n0
    Lost             3 fragments, 300 bytes
    Restored         0 fragments, 0 bytes
      on spares      0 fragments, 0 bytes
    Chained repairs  none
    Unrecoverable    0 fragments, 0 bytes in 0 grids
    Out of time      3 fragments, 300 bytes
    Rack-safe grids  1 before, 0 after
    Worst rack       r1, 1 grid

    Within racks       0 bytes
    Between racks      0 bytes
      as planned       600 bytes
      if not combined  600 bytes
    Busiest link       none
    Messages           0 sent, 0 lost, 0 duplicated, 0 late

    """
  with_tool(() => {
    expect run_layout(diagonal_grid, "--fail r0n0 --spare r0 --time-limit 0ms --plan")
      == CommandResult { exit_code: 1, stdout }
  })
}

test "a drawn grid is rebuilt onto a spare in the failed disk's rack" with scenarios {
  stdout = """
    grid 0 stage 1: (1,1) to r2n6 by row from r1n1 r2n1 r0n0
    grid 1 stage 1: (2,2) to r2n6 by column from r0n4 r1n1 r1n2

    Failed disks     r2n2
    Lost             2 fragments, 200 bytes
    Restored         2 fragments, 200 bytes
      on spares      2 fragments, 200 bytes
    Chained repairs  none
    Unrecoverable    0 fragments, 0 bytes in 0 grids
    Rack-safe grids  2 before, 2 after
    Worst rack       none

    Within racks       200 bytes
    Between racks      400 bytes
      as planned       400 bytes
      if not combined  500 bytes
    Busiest link       r2, 400 bytes
    Messages           16 sent, 0 lost, 0 duplicated, 0 late

    """
  with_tool(() => {
    drill = "--rack-safe --grids 2 --rows 3 --columns 3 --fragment-size 100 --seed 11"
    expect run_command("{drill} --fail-random 1 --spare r2 --plan {sound_network}")
      == CommandResult { stdout }
  })
}

test "a tie between spares goes to the lower rack, even if all its own nodes have failed"
    with scenarios {
  with_tool(() => {
    for spares in ["--spare r0 --spare r3", "--spare r3 --spare r0"] {
      result = run_layout(diagonal_grid, "--fail r0 {spares} --plan", racks: 4)
      expect result.stdout.starts_with("grid 0 stage 1: (0,0) to r0n3 by row")
    }
  })
}

test "safety chooses among the spares, and then the fragment's former rack does" with scenarios {
  with_tool(() => {
    // In r1, the fragment closes a rectangle.
    for (spares, home) in [("--spare r2", "r2n3"), ("--spare r2 --spare r0", "r0n3")] {
      result = run_layout(safe_grid, "--rack-safe --fail r0n0 --spare r1 {spares} --plan")
      expect result.stdout.contains("(0,0) to {home} ")
        and result.stdout.contains("1 before, 1 after")
    }
  })
}

test "a drawn grid holds back from an unsafe spare, however many working nodes its racks have"
    with scenarios {
  with_tool(() => {
    for (nodes, restored, on_spares, after) in [(4, 61, 14, 20), (3, 82, 49, 0)] {
      drill = "--rack-safe --grids 20 --fragment-size 1 --nodes-per-rack {nodes}"
      stdout = run_command("{drill} --fail r0n0 --spare r1").stdout
      expect stdout.contains("Restored         {restored} fragments")
      expect stdout.contains("on spares      {on_spares} fragments")
      expect stdout.contains("20 before, {after} after")
    }
  })
}

test "with --rack-safe, a safe home comes before a spare" with scenarios {
  stdout = """
    grid 0 stage 1: (0,0) to r0n1 by row from r1n0 r1n1

    Failed disks     r0n0
    Lost             1 fragment, 100 bytes
    Restored         1 fragment, 100 bytes
      on spares      0 fragments, 0 bytes
    Chained repairs  none
    Unrecoverable    0 fragments, 0 bytes in 0 grids
    Rack-safe grids  1 before, 1 after
    Worst rack       none

    Within racks       100 bytes
    Between racks      100 bytes
      as planned       100 bytes
      if not combined  200 bytes
    Busiest link       r0, 100 bytes
    Messages           6 sent, 0 lost, 0 duplicated, 0 late

    """
  with_tool(() => {
    expect run_layout(safe_grid, "--rack-safe --fail r0n0 --spare r1 --plan")
      == CommandResult { stdout }
  })
}

test "without it, the spare comes first" with scenarios {
  stdout = """
    grid 0 stage 1: (0,0) to r1n3 by row from r1n0 r1n1

    Failed disks     r0n0
    Lost             1 fragment, 100 bytes
    Restored         1 fragment, 100 bytes
      on spares      1 fragment, 100 bytes
    Chained repairs  none
    Unrecoverable    0 fragments, 0 bytes in 0 grids
    Rack-safe grids  1 before, 0 after
    Worst rack       r1, 1 grid

    Within racks       200 bytes
    Between racks      0 bytes
      as planned       0 bytes
      if not combined  0 bytes
    Busiest link       none
    Messages           6 sent, 0 lost, 0 duplicated, 0 late

    """
  with_tool(() => {
    expect run_layout(safe_grid, "--fail r0n0 --spare r1 --plan") == CommandResult { stdout }
  })
}

test "a spare takes fragments for as long as its rack stays safe" with scenarios {
  text = "r0n2 r2n2 r1n1\nr1n0 r0n0 r1n2\nr0n0 r2n0 r1n0\n"
  stdout = """
    grid 0 stage 1: (1,1) to r1n3 by row from r1n0 r1n2
    grid 0 stage 1: (2,0) to r0n1 by column from r0n2 r1n0

    Failed disks     r0n0
    Lost             2 fragments, 200 bytes
    Restored         2 fragments, 200 bytes
      on spares      1 fragment, 100 bytes
    Chained repairs  none
    Unrecoverable    0 fragments, 0 bytes in 0 grids
    Rack-safe grids  1 before, 1 after
    Worst rack       none

    Within racks       300 bytes
    Between racks      100 bytes
      as planned       100 bytes
      if not combined  100 bytes
    Busiest link       r0, 100 bytes
    Messages           12 sent, 0 lost, 0 duplicated, 0 late

    """
  with_tool(() => {
    expect run_layout(text, "--rack-safe --fail r0n0 --spare r1 --plan") == CommandResult { stdout }
  })
}

test "if no home is safe, a spare is still first" with scenarios {
  stdout = """
    grid 0 stage 1: (1,1) to r1n4 by row from r0n1 r1n2

    Failed disks     r0n0
    Lost             1 fragment, 100 bytes
    Restored         1 fragment, 100 bytes
      on spares      1 fragment, 100 bytes
    Chained repairs  none
    Unrecoverable    0 fragments, 0 bytes in 0 grids
    Rack-safe grids  0 before, 0 after
    Worst rack       r1, 1 grid

    Within racks       100 bytes
    Between racks      100 bytes
      as planned       100 bytes
      if not combined  100 bytes
    Busiest link       r0, 100 bytes
    Messages           6 sent, 0 lost, 0 duplicated, 0 late

    grid 0 is exposed to: r1

    """
  with_tool(() => {
    text = "r1n0 r0n3 r1n1\nr0n1 r0n0 r1n2\nr1n2 r0n2 r1n0\n"
    expect run_layout(
      text,
      "--rack-safe --fail r0n0 --spare r1 --plan",
      racks: 2,
      nodes_per_rack: 4,
    ) == CommandResult { stdout }
  })
}

// Returns how many grids are rack-safe at the end of a drill that restores everything.
fn safe_after(arguments: Str) -> Int? {
  result = run_command("--fragment-size 1 {arguments}")
  expect result.exit_code == 0
  row = try result.stdout.lines().first_where(line => line.starts_with("Rack-safe grids"))
  (try row.words().get(4)).to_int()
}

test "a spare in another rack doesn't make drawn grids less safe" with scenarios {
  with_tool(() => {
    for (drill, safe) in [
      ("--rack-safe --racks 8 --fail r0", 100),
      ("--rack-safe --fail r0n0 --fail r0n1 --fail r0n2 --fail r0n3", 86),
    ] {
      expect safe_after(drill) == safe
      expect safe_after("{drill} --spare r1") is some(with_spare) and with_spare >= safe
    }
  })
}

test "each fragment goes to the spare that stands in for its disk" with scenarios {
  text = "r0n1 r2n0 r0n0\nr1n2 r0n0 r1n0\nr2n0 r1n2 r1n1\n"
  stdout = """
    grid 0 stage 1: (0,2) to r0n3 by row from r0n1 r2n0
    grid 0 stage 1: (1,1) to r0n3 by column from r2n0 r1n2
    grid 0 stage 2: (1,2) to r1n3 by row from r1n2 r0n3

    Failed disks     r0n0 r1n0
    Lost             3 fragments, 300 bytes
    Restored         3 fragments, 300 bytes
      on spares      3 fragments, 300 bytes
    Chained repairs  1, in chains of up to 2
    Unrecoverable    0 fragments, 0 bytes in 0 grids
    Rack-safe grids  1 before, 1 after
    Worst rack       none

    Within racks       200 bytes
    Between racks      400 bytes
      as planned       400 bytes
      if not combined  400 bytes
    Busiest link       r0, 400 bytes
    Messages           18 sent, 0 lost, 0 duplicated, 0 late

    """
  with_tool(() => {
    expect run_layout(text, "--fail r0n0 --fail r1n0 --spare r0 --spare r1 --plan")
      == CommandResult { stdout }
  })
}

test "a rack's spares stand in for its failed disks in order" with scenarios {
  text = "r2n1 r0n0 r2n0 r0n1\nr1n0 r1n1 r0n1 r2n1\nr2n0 r1n0 r1n1 r0n0\nr0n1 r2n1 r1n0 r2n0\n"
  stdout = """
    grid 0 stage 1: (1,0) to r1n2 by column from r2n1 r2n0 r0n1
    grid 0 stage 1: (3,2) to r1n2 by row from r0n1 r2n1 r2n0
    grid 0 stage 2: (1,1) to r1n3 by row from r1n2 r0n1 r2n1
    grid 0 stage 2: (2,2) to r1n3 by column from r2n0 r0n1 r1n2
    grid 0 stage 3: (2,1) to r1n2 by row from r2n0 r1n3 r0n0

    Failed disks     r1n0 r1n1
    Lost             5 fragments, 500 bytes
    Restored         5 fragments, 500 bytes
      on spares      5 fragments, 500 bytes
    Chained repairs  3, in chains of up to 3
    Unrecoverable    0 fragments, 0 bytes in 0 grids
    Rack-safe grids  1 before, 1 after
    Worst rack       none

    Within racks       500 bytes
    Between racks      1,000 bytes
      as planned       1,000 bytes
      if not combined  1,200 bytes
    Busiest link       r1, 1,000 bytes
    Messages           40 sent, 0 lost, 0 duplicated, 0 late

    """
  with_tool(() => {
    expect run_layout(text, "--rack-safe --fail r1 --spare r1 --spare r1 --plan", nodes_per_rack: 2)
      == CommandResult { stdout }
  })
}

test "an extra spare gets nothing, and with --rack-safe an exposed grid has no stand-ins"
    with scenarios {
  text = "{safe_grid}\n{exposed_grid}\n{safe_grid}"
  stdout = """
    grid 0 stage 1: (0,0) to r0n3 by row from r1n0 r1n1
    grid 1 stage 1: (0,0) to r2n0 by row from r0n1 r1n0
    grid 2 stage 1: (0,0) to r0n3 by row from r1n0 r1n1

    Failed disks     r0n0
    Lost             3 fragments, 300 bytes
    Restored         3 fragments, 300 bytes
      on spares      2 fragments, 200 bytes
    Chained repairs  none
    Unrecoverable    0 fragments, 0 bytes in 0 grids
    Rack-safe grids  2 before, 3 after
    Worst rack       none

    Within racks       200 bytes
    Between racks      400 bytes
      as planned       400 bytes
      if not combined  600 bytes
    Busiest link       r0, 300 bytes
    Messages           18 sent, 0 lost, 0 duplicated, 0 late

    """
  with_tool(() => {
    expect run_layout(text, "--rack-safe --fail r0n0 --spare r0 --spare r0 --plan")
      == CommandResult { stdout }
  })
}

test "a stand-in takes a fragment of every line, when no other node could" with scenarios {
  drill = "--racks 7 --nodes-per-rack 1 --grids 1000 --fragment-size 1"
  stdout = """
    Failed disks     r3n0
    Lost             7,000 fragments, 7,000 bytes
    Restored         7,000 fragments, 7,000 bytes
      on spares      7,000 fragments, 7,000 bytes
    Chained repairs  none
    Unrecoverable    0 fragments, 0 bytes in 0 grids
    Rack-safe grids  1,000 before, 1,000 after
    Worst rack       none

    Within racks       0 bytes
    Between racks      42,000 bytes
      as planned       42,000 bytes
      if not combined  42,000 bytes
    Busiest link       r3, 42,000 bytes
    Messages           98,000 sent, 0 lost, 0 duplicated, 0 late

    """
  with_tool(() => {
    expect run_command("{drill} --fail r3 --spare r3 {sound_network}") == CommandResult { stdout }
  })
}

test "replacing each failed disk puts every rebuilt fragment on a spare" with scenarios {
  whole_rack = "--rack-safe --nodes-per-rack 2 --fail r1 --spare r1 --spare r1"
  with_tool(() => {
    expect safe_after(whole_rack) == 100
    for drill in [whole_rack, "--fail r0n0 --fail r1n0 --spare r0 --spare r1"] {
      rows = run_command("--fragment-size 1 {drill}").stdout.lines().map(row => row.words().list())
      expect rows[3][..2] == ["on", "spares"] and rows[3][2..] == rows[2][1..]
    }
  })
}
