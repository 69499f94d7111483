// Which fragments go to spares, without --rack-safe.
import server/scenarios { CommandResult }
import /src/main { with_tool }
import ./helpers { diagonal_grid, run_layout, safe_grid }

test "a failed disk is rebuilt onto a spare" with scenarios {
  stdout = """
    grid 0 stage 1: (0,0) to r0n3 by row from r1n0 r2n0
    grid 0 stage 1: (1,2) to r0n3 by row from r1n1 r2n1
    grid 0 stage 1: (2,1) to r0n3 by row from r2n2 r1n2

    Failed disks     r0n0
    Lost             3 fragments, 300 bytes
    Restored         3 fragments, 300 bytes
      on spares      3 fragments, 300 bytes
    Chained repairs  none
    Unrecoverable    0 fragments, 0 bytes in 0 grids
    Rack-safe grids  1 before, 1 after
    Worst rack       none

    Within racks       0 bytes
    Between racks      600 bytes
      as planned       600 bytes
      if not combined  600 bytes
    Busiest link       r0, 600 bytes
    Messages           18 sent, 0 lost, 0 duplicated, 0 late

    """
  with_tool(() => {
    expect run_layout(diagonal_grid, "--fail r0n0 --spare r0 --plan") == CommandResult { stdout }
  })
}

test "a failed rack is rebuilt onto a spare in its place" with scenarios {
  stdout = """
    grid 0 stage 1: (0,2) to r1n3 by row from r0n0 r0n1
    grid 0 stage 1: (1,0) to r1n3 by row from r2n0 r2n1
    grid 0 stage 1: (2,1) to r1n3 by row from r2n1 r0n2

    Failed disks     r1n0 r1n1 r1n2
    Lost             3 fragments, 300 bytes
    Restored         3 fragments, 300 bytes
      on spares      3 fragments, 300 bytes
    Chained repairs  none
    Unrecoverable    0 fragments, 0 bytes in 0 grids
    Rack-safe grids  1 before, 1 after
    Worst rack       none

    Within racks       200 bytes
    Between racks      400 bytes
      as planned       400 bytes
      if not combined  600 bytes
    Busiest link       r1, 400 bytes
    Messages           18 sent, 0 lost, 0 duplicated, 0 late

    """
  with_tool(() => {
    text = "r0n0 r0n1 r1n0\nr1n0 r2n0 r2n1\nr2n1 r1n0 r0n2\n"
    expect run_layout(text, "--fail r1 --spare r1 --plan") == CommandResult { stdout }
  })
}

test "spares work in a rack that has failed, and house what would be short of homes"
    with scenarios {
  with_tool(() => {
    text = "r0n0 r1n0\nr1n0 r0n0\n"
    arguments = "--fail r0 --fail r2"
    expect run_layout(text, arguments, nodes_per_rack: 1).exit_code == 1
    result = run_layout(text, "{arguments} --spare r0 --plan", nodes_per_rack: 1)
    expect result.exit_code == 0 and result.stdout.contains("(1,1) to r0n1 by row")
    expect result.stdout.contains("\n  on spares      2 fragments, 200 bytes\n")

    late = run_layout(text, "{arguments} --spare r0 --time-limit 0ms", nodes_per_rack: 1)
    expect late.stdout.contains("\n  on spares      0 fragments, 0 bytes\n")
  })
}

test "a repair that was only planned isn't on its spare" with scenarios {
  stdout = """
    grid 0 stage 1: (0,0) to r0n3 by row from r1n0 r2n0 (unfinished)
    grid 0 stage 1: (1,2) to r0n3 by row from r1n1 r2n1 (unfinished)
    grid 0 stage 1: (2,1) to r0n3 by row from r2n2 r1n2 (unfinished)

    Failed disks     r0n0
    Lost             3 fragments, 300 bytes
    Restored         0 fragments, 0 bytes
      on spares      0 fragments, 0 bytes
    Chained repairs  none
    Unrecoverable    0 fragments, 0 bytes in 0 grids
    Out of time      3 fragments, 300 bytes
    Rack-safe grids  1 before, 0 after
    Worst rack       r1, 1 grid

    Within racks       0 bytes
    Between racks      0 bytes
      as planned       600 bytes
      if not combined  600 bytes
    Busiest link       none
    Messages           0 sent, 0 lost, 0 duplicated, 0 late

    """
  with_tool(() => {
    expect run_layout(diagonal_grid, "--fail r0n0 --spare r0 --time-limit 0ms --plan")
      == CommandResult { exit_code: 1, stdout }
  })
}

test "a spare comes first, even if that sends more between racks" with scenarios {
  stdout = """
    grid 0 stage 1: (0,0) to r3n3 by row from r1n0 r2n0
    grid 0 stage 1: (1,2) to r3n3 by row from r1n1 r2n1
    grid 0 stage 1: (2,1) to r3n3 by row from r2n2 r1n2

    Failed disks     r0n0
    Lost             3 fragments, 300 bytes
    Restored         3 fragments, 300 bytes
      on spares      3 fragments, 300 bytes
    Chained repairs  none
    Unrecoverable    0 fragments, 0 bytes in 0 grids
    Rack-safe grids  1 before, 1 after
    Worst rack       none

    Within racks       0 bytes
    Between racks      600 bytes
      as planned       600 bytes
      if not combined  600 bytes
    Busiest link       r3, 600 bytes
    Messages           18 sent, 0 lost, 0 duplicated, 0 late

    """
  with_tool(() => {
    expect run_layout(diagonal_grid, "--fail r0n0 --spare r3 --plan", racks: 4)
      == CommandResult { stdout }
  })
}

test "without --rack-safe, a spare comes first even if that leaves the grid exposed"
    with scenarios {
  stdout = """
    grid 0 stage 1: (0,0) to r1n3 by row from r1n0 r1n1

    Failed disks     r0n0
    Lost             1 fragment, 100 bytes
    Restored         1 fragment, 100 bytes
      on spares      1 fragment, 100 bytes
    Chained repairs  none
    Unrecoverable    0 fragments, 0 bytes in 0 grids
    Rack-safe grids  1 before, 0 after
    Worst rack       r1, 1 grid

    Within racks       200 bytes
    Between racks      0 bytes
      as planned       0 bytes
      if not combined  0 bytes
    Busiest link       none
    Messages           6 sent, 0 lost, 0 duplicated, 0 late

    """
  with_tool(() => {
    expect run_layout(safe_grid, "--fail r0n0 --spare r1 --plan") == CommandResult { stdout }
  })
}

test "among the spares, the cheapest and then the least used comes first" with scenarios {
  stdout = """
    grid 0 stage 1: (0,0) to r1n3 by row from r1n0 r2n0
    grid 0 stage 1: (1,2) to r1n4 by row from r1n1 r2n1
    grid 0 stage 1: (2,1) to r1n3 by row from r2n2 r1n2
    grid 1 stage 1: (0,1) to r1n4 by row from r1n0 r2n1
    grid 1 stage 1: (1,0) to r1n3 by row from r2n0 r1n1

    Failed disks     r0n0
    Lost             5 fragments, 500 bytes
    Restored         5 fragments, 500 bytes
      on spares      5 fragments, 500 bytes
    Chained repairs  none
    Unrecoverable    0 fragments, 0 bytes in 0 grids
    Rack-safe grids  2 before, 1 after
    Worst rack       r1, 1 grid

    Within racks       500 bytes
    Between racks      500 bytes
      as planned       500 bytes
      if not combined  500 bytes
    Busiest link       r1, 500 bytes
    Messages           30 sent, 0 lost, 0 duplicated, 0 late

    """
  with_tool(() => {
    text = "{diagonal_grid}\nr1n0 r0n0 r2n1\nr0n0 r2n0 r1n1\nr2n1 r1n2 r0n1\n"
    expect run_layout(text, "--fail r0n0 --spare r3 --spare r1 --spare r1 --plan", racks: 4)
      == CommandResult { stdout }
  })
}

test "a tie between spares goes to the lower rack, even if all its own nodes have failed"
    with scenarios {
  with_tool(() => {
    for spares in ["--spare r0 --spare r3", "--spare r3 --spare r0"] {
      result = run_layout(diagonal_grid, "--fail r0 {spares} --plan", racks: 4)
      expect result.stdout.starts_with("grid 0 stage 1: (0,0) to r0n3 by row")
    }
  })
}
