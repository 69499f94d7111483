// What an ordinary drill restores and reports.
import server/scenarios { CommandResult, run_command, write_file }
import /src/main { with_tool }
import ./helpers { run_layout, small, sound_network }

// Writes a small layout, and returns the options for a drill that fails one of its racks.
fn small_rack_failure() -> Text {
  write_file(
    "small.txt",
    """
      r2n0 r0n0 r0n2 r1n0
      r0n2 r1n2 r2n1 r2n2
      r1n0 r2n0 r2n2 r0n0
      r1n1 r2n1 r0n0 r0n1
      """,
  )
  "--layout small.txt --racks 3 --nodes-per-rack 3 --fragment-size 10 --fail r1"
}

test "a rack is rebuilt over a sound network, with just the traffic that was planned"
    with scenarios {
  stdout = """
    grid 0 stage 1: (0,3) to r2n1 by row from r2n0 r0n0 r0n2
    grid 0 stage 1: (1,1) to r0n1 by row from r0n2 r2n1 r2n2
    grid 0 stage 1: (2,0) to r0n1 by row from r2n0 r2n2 r0n0
    grid 0 stage 1: (3,0) to r2n2 by row from r2n1 r0n0 r0n1

    Failed disks     r1n0 r1n1 r1n2
    Lost             4 fragments, 40 bytes
    Restored         4 fragments, 40 bytes
    Chained repairs  none
    Unrecoverable    0 fragments, 0 bytes in 0 grids
    Rack-safe grids  1 before, 0 after
    Worst rack       r0, 1 grid

    Within racks       80 bytes
    Between racks      40 bytes
      as planned       40 bytes
      if not combined  80 bytes
    Busiest link       r0, 40 bytes
    Messages           32 sent, 0 lost, 0 duplicated, 0 late

    """
  with_tool(() => {
    expect run_command("{small_rack_failure()} --plan {sound_network}") == CommandResult { stdout }
  })
}

test "the command exits with 1 for each reason that a fragment can stay lost" with scenarios {
  tiny = "--grids 1 --rows 1 --columns 1 --racks 1 --nodes-per-rack 2"
  with_tool(() => {
    for (arguments, line) in [
      ("{tiny} --fail r0", "grid 0 is unrecoverable: (0,0) (0,1) (1,0) (1,1)\n"),
      ("{tiny} --fail r0n0", "Short of homes   2 fragments, 8,192 bytes\n"),
      (
        "{small_rack_failure()} --loss 100 --time-limit 5s",
        "Out of time      4 fragments, 40 bytes\n",
      ),
    ] {
      result = run_command(arguments)
      expect result.exit_code == 1 and result.stdout.contains(line)
    }
  })
}

test "a grid is restored on nine working nodes, where the cheapest homes would strand a fragment"
    with scenarios {
  text = """
    r2n2 r2n0 r1n1 r0n1 r0n2 r1n3 r1n0
    r2n1 r1n3 r1n0 r0n0 r0n1 r1n2 r0n3
    r0n0 r2n2 r1n3 r0n3 r1n0 r2n1 r1n2
    r1n2 r1n0 r0n1 r2n1 r2n2 r0n3 r0n0
    r0n1 r2n3 r2n0 r1n0 r1n1 r2n2 r1n3
    r1n1 r0n3 r0n0 r2n0 r2n1 r0n2 r2n3
    r0n2 r0n0 r2n1 r1n1 r1n2 r2n3 r2n0
    """
  with_tool(() => {
    result = run_layout(text, "--fail r1n2 --fail r2n0 --fail r2n3", nodes_per_rack: 4)
    expect result.stdout.contains("Restored         11 fragments") and result.exit_code == 0
  })
}

test "a seed repeats its run" with scenarios {
  with_tool(() => {
    first = run_command("{small} --seed 5 --plan")
    expect run_command("{small} --seed 5 --plan") == first
    expect run_command("{small} --seed 6 --plan") != first
  })
}

test "a fragment that no working node may hold is short of a home, and the rest are restored"
    with scenarios {
  text = "r0n0 r0n1 r1n0\nr1n1 r0n0 r0n1\n\nr0n0 r0n1 r1n0\nr1n0 r1n1 r0n1\n"
  stdout = """
    grid 0 stage 1: (1,1) to r1n0 by row from r1n1 r0n1
    grid 1 stage 1: (0,0) to r1n1 by column from r1n0

    Failed disks     r0n0
    Lost             3 fragments, 300 bytes
    Restored         2 fragments, 200 bytes
    Chained repairs  none
    Unrecoverable    0 fragments, 0 bytes in 0 grids
    Short of homes   1 fragment, 100 bytes
    Rack-safe grids  2 before, 2 after
    Worst rack       none

    Within racks       200 bytes
    Between racks      100 bytes
      as planned       100 bytes
      if not combined  100 bytes
    Busiest link       r0, 100 bytes
    Messages           10 sent, 0 lost, 0 duplicated, 0 late

    grid 0 is short of homes: (0,0)

    """
  with_tool(() => {
    expect run_layout(text, "--fail r0n0 --plan", racks: 2, nodes_per_rack: 2)
      == CommandResult { exit_code: 1, stdout }
  })
}

test "a chain of repairs finishes on as few nodes as a row has fragments" with scenarios {
  text = "r2n1 r0n0 r0n1\nr2n0 r0n1 r1n1\n"
  stdout = """
    grid 0 stage 1: (0,0) to r1n0 by row from r0n0 r0n1
    grid 0 stage 1: (1,2) to r1n0 by column from r0n1
    grid 0 stage 2: (1,0) to r0n0 by row from r0n1 r1n0

    Failed disks     r1n1 r2n0 r2n1
    Lost             3 fragments, 300 bytes
    Restored         3 fragments, 300 bytes
    Chained repairs  1, in chains of up to 2
    Unrecoverable    0 fragments, 0 bytes in 0 grids
    Rack-safe grids  1 before, 1 after
    Worst rack       none

    Within racks       200 bytes
    Between racks      300 bytes
      as planned       300 bytes
      if not combined  400 bytes
    Busiest link       r0, 300 bytes
    Messages           16 sent, 0 lost, 0 duplicated, 0 late

    """
  with_tool(() => {
    expect run_layout(text, "--fail r2 --fail r1n1 --plan", nodes_per_rack: 2)
      == CommandResult { stdout }
  })
}

test "chained repairs finish one at a time, when messages are lost, doubled and late"
    with scenarios {
  text = "r0n0 r0n1 r1n0\nr2n0 r0n0 r0n1\nr1n0 r2n1 r0n0\n"
  stdout = """
    grid 0 stage 1: (0,0) to r1n1 by column from r2n0 r1n0
    grid 0 stage 1: (2,2) to r1n2 by row from r1n0 r2n1
    grid 0 stage 2: (0,1) to r1n2 by row from r1n1 r1n0
    grid 0 stage 2: (1,2) to r1n1 by column from r1n0 r1n2
    grid 0 stage 3: (1,1) to r1n0 by row from r2n0 r1n1

    Failed disks     r0n0 r0n1 r0n2
    Lost             5 fragments, 500 bytes
    Restored         5 fragments, 500 bytes
    Chained repairs  3, in chains of up to 3
    Unrecoverable    0 fragments, 0 bytes in 0 grids
    Rack-safe grids  1 before, 0 after
    Worst rack       r1, 1 grid

    Within racks       1,800 bytes
    Between racks      600 bytes
      as planned       300 bytes
      if not combined  300 bytes
    Busiest link       r1, 600 bytes
    Messages           63 sent, 17 lost, 46 duplicated, 19 late

    """
  with_tool(() => {
    write_file("layout.txt", text)
    drill = "--layout layout.txt --racks 3 --nodes-per-rack 3 --fragment-size 100 --fail r0"
    expect run_command("{drill} --plan --loss 30 --duplicate 100 --late 20 --parallel 1")
      == CommandResult { stdout }
  })
}
