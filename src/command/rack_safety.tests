// How grids are judged, and what --rack-safe does when there are no spares.
import server/scenarios { CommandResult, run_command }
import /src/main { with_tool }
import ./helpers { exposed_grid, run_layout, safe_grid }

test "the cheapest repairs can leave a rack-safe layout exposed" with scenarios {
  stdout = """
    grid 0 stage 1: (0,0) to r1n2 by row from r1n0 r1n1
    grid 1 stage 1: (0,0) to r0n2 by row from r0n1 r1n0

    Failed disks     r0n0
    Lost             2 fragments, 200 bytes
    Restored         2 fragments, 200 bytes
    Chained repairs  none
    Unrecoverable    0 fragments, 0 bytes in 0 grids
    Rack-safe grids  1 before, 0 after
    Worst rack       r0, 1 grid

    Within racks       300 bytes
    Between racks      100 bytes
      as planned       100 bytes
      if not combined  100 bytes
    Busiest link       r0, 100 bytes
    Messages           12 sent, 0 lost, 0 duplicated, 0 late

    """
  with_tool(() => {
    expect run_layout("{safe_grid}\n{exposed_grid}", "--fail r0n0 --plan")
      == CommandResult { stdout }
  })
}

test "a layout can be checked without failing anything, and exposure isn't an error"
    with scenarios {
  text = "\n  r2n0\tr2n1   r0n0 r0n1 \nr0n0 r2n0 r2n1 r1n0\nr2n1 r1n0 r2n0 r0n0\n\n\n"
    + "r0n0 r0n1 r1n0 r1n1\nr1n0 r1n1 r2n0 r2n1\nr2n0 r2n1 r0n0 r0n1\n\n"
    + "r0n0 r0n1 r1n0 r1n1\nr0n1 r0n0 r1n1 r1n0\nr2n0 r2n1 r0n0 r0n1"
  stdout = """
    Failed disks     none
    Lost             0 fragments, 0 bytes
    Restored         0 fragments, 0 bytes
    Chained repairs  none
    Unrecoverable    0 fragments, 0 bytes in 0 grids
    Rack-safe grids  1 before, 1 after
    Worst rack       r0, 1 grid

    Within racks       0 bytes
    Between racks      0 bytes
      as planned       0 bytes
      if not combined  0 bytes
    Busiest link       none
    Messages           0 sent, 0 lost, 0 duplicated, 0 late

    grid 0 is exposed to: r2
    grid 2 is exposed to: r0 r1

    """
  with_tool(() => {
    expect run_layout(text, "--fail-random 0 --rack-safe", nodes_per_rack: 2)
      == CommandResult { stdout }
  })
}

test "a repair that was only planned doesn't make its grid safe" with scenarios {
  stdout = """
    grid 0 stage 1: (0,0) to r0n1 by row from r1n0 r1n1 (unfinished)

    Failed disks     r0n0
    Lost             1 fragment, 100 bytes
    Restored         0 fragments, 0 bytes
    Chained repairs  none
    Unrecoverable    0 fragments, 0 bytes in 0 grids
    Out of time      1 fragment, 100 bytes
    Rack-safe grids  1 before, 0 after
    Worst rack       r1, 1 grid

    Within racks       0 bytes
    Between racks      0 bytes
      as planned       100 bytes
      if not combined  200 bytes
    Busiest link       none
    Messages           0 sent, 0 lost, 0 duplicated, 0 late

    grid 0 is exposed to: r1

    """
  with_tool(() => {
    expect run_layout(safe_grid, "--fail r0n0 --rack-safe --plan --time-limit 0ms")
      == CommandResult { exit_code: 1, stdout }
  })
}

test "every grid that --rack-safe draws is rack-safe" with scenarios {
  stdout = """
    Failed disks     none
    Lost             0 fragments, 0 bytes
    Restored         0 fragments, 0 bytes
    Chained repairs  none
    Unrecoverable    0 fragments, 0 bytes in 0 grids
    Rack-safe grids  1,000 before, 1,000 after
    Worst rack       none

    Within racks       0 bytes
    Between racks      0 bytes
      as planned       0 bytes
      if not combined  0 bytes
    Busiest link       none
    Messages           0 sent, 0 lost, 0 duplicated, 0 late

    """
  with_tool(() => {
    expect run_command("--rack-safe --grids 1000 --fragment-size 1 --fail-random 0")
      == CommandResult { stdout }
  })
}

test "the default grids all survive the loss of any rack, once they're drawn for it"
    with scenarios {
  with_tool(() => {
    for rack in 0..4 {
      result = run_command("--rack-safe --grids 20 --fragment-size 1 --fail r{rack}")
      expect result.exit_code == 0 and result.stdout.contains("20 before, 0 after")
    }
  })
}

test "a fragment returns to its rack if that's safe, or else goes to one that is" with scenarios {
  stdout = """
    grid 0 stage 1: (0,0) to r0n1 by row from r1n0 r1n1
    grid 1 stage 1: (0,0) to r2n0 by row from r0n1 r1n0

    Failed disks     r0n0
    Lost             2 fragments, 200 bytes
    Restored         2 fragments, 200 bytes
    Chained repairs  none
    Unrecoverable    0 fragments, 0 bytes in 0 grids
    Rack-safe grids  1 before, 2 after
    Worst rack       none

    Within racks       100 bytes
    Between racks      300 bytes
      as planned       300 bytes
      if not combined  400 bytes
    Busiest link       r0, 200 bytes
    Messages           12 sent, 0 lost, 0 duplicated, 0 late

    """
  with_tool(() => {
    expect run_layout("{safe_grid}\n{exposed_grid}", "--fail r0n0 --rack-safe --plan")
      == CommandResult { stdout }
  })
}

test "the homes that are already planned count toward a rack's safety" with scenarios {
  text = """
    r0n0 r0n1 r1n0
    r2n0 r0n0 r0n1
    r1n0 r2n1 r0n0

    r0n0 r0n1 r1n0
    r0n1 r0n0 r2n0
    r1n0 r2n0 r2n1

    """
  stdout = """
    grid 0 stage 1: (0,0) to r1n1 by column from r2n0 r1n0
    grid 0 stage 1: (2,2) to r2n0 by row from r1n0 r2n1
    grid 0 stage 2: (0,1) to r1n2 by row from r1n1 r1n0
    grid 0 stage 2: (1,2) to r2n1 by column from r1n0 r2n0
    grid 0 stage 3: (1,1) to r1n0 by row from r2n0 r2n1

    Failed disks     r0n0 r0n1 r0n2
    Lost             9 fragments, 900 bytes
    Restored         5 fragments, 500 bytes
    Chained repairs  3, in chains of up to 3
    Unrecoverable    4 fragments, 400 bytes in 1 grid
    Rack-safe grids  1 before, 1 after
    Worst rack       none

    Within racks       600 bytes
    Between racks      400 bytes
      as planned       400 bytes
      if not combined  500 bytes
    Busiest link       r1, 400 bytes
    Messages           30 sent, 0 lost, 0 duplicated, 0 late

    grid 1 is unrecoverable: (0,0) (0,1) (1,0) (1,1)

    """
  with_tool(() => {
    expect run_layout(text, "--fail r0 --rack-safe --plan")
      == CommandResult { exit_code: 1, stdout }
  })
}
