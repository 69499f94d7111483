// Drills in which each failed disk has a spare to stand in for it.
import server/scenarios { CommandResult, run_command }
import /src/main { with_tool }
import ./helpers { exposed_grid, run_layout, safe_after, safe_grid, sound_network }

test "each fragment goes to the spare that stands in for its disk" with scenarios {
  text = "r0n1 r2n0 r0n0\nr1n2 r0n0 r1n0\nr2n0 r1n2 r1n1\n"
  stdout = """
    grid 0 stage 1: (0,2) to r0n3 by row from r0n1 r2n0
    grid 0 stage 1: (1,1) to r0n3 by column from r2n0 r1n2
    grid 0 stage 2: (1,2) to r1n3 by row from r1n2 r0n3

    Failed disks     r0n0 r1n0
    Lost             3 fragments, 300 bytes
    Restored         3 fragments, 300 bytes
      on spares      3 fragments, 300 bytes
    Chained repairs  1, in chains of up to 2
    Unrecoverable    0 fragments, 0 bytes in 0 grids
    Rack-safe grids  1 before, 1 after
    Worst rack       none

    Within racks       200 bytes
    Between racks      400 bytes
      as planned       400 bytes
      if not combined  400 bytes
    Busiest link       r0, 400 bytes
    Messages           18 sent, 0 lost, 0 duplicated, 0 late

    """
  with_tool(() => {
    expect run_layout(text, "--fail r0n0 --fail r1n0 --spare r0 --spare r1 --plan")
      == CommandResult { stdout }
  })
}

test "a rack's spares stand in for its failed disks in order" with scenarios {
  text = "r2n1 r0n0 r2n0 r0n1\nr1n0 r1n1 r0n1 r2n1\nr2n0 r1n0 r1n1 r0n0\nr0n1 r2n1 r1n0 r2n0\n"
  stdout = """
    grid 0 stage 1: (1,0) to r1n2 by column from r2n1 r2n0 r0n1
    grid 0 stage 1: (3,2) to r1n2 by row from r0n1 r2n1 r2n0
    grid 0 stage 2: (1,1) to r1n3 by row from r1n2 r0n1 r2n1
    grid 0 stage 2: (2,2) to r1n3 by column from r2n0 r0n1 r1n2
    grid 0 stage 3: (2,1) to r1n2 by row from r2n0 r1n3 r0n0

    Failed disks     r1n0 r1n1
    Lost             5 fragments, 500 bytes
    Restored         5 fragments, 500 bytes
      on spares      5 fragments, 500 bytes
    Chained repairs  3, in chains of up to 3
    Unrecoverable    0 fragments, 0 bytes in 0 grids
    Rack-safe grids  1 before, 1 after
    Worst rack       none

    Within racks       500 bytes
    Between racks      1,000 bytes
      as planned       1,000 bytes
      if not combined  1,200 bytes
    Busiest link       r1, 1,000 bytes
    Messages           40 sent, 0 lost, 0 duplicated, 0 late

    """
  with_tool(() => {
    expect run_layout(text, "--rack-safe --fail r1 --spare r1 --spare r1 --plan", nodes_per_rack: 2)
      == CommandResult { stdout }
  })
}

test "an extra spare gets nothing, and with --rack-safe an exposed grid has no stand-ins"
    with scenarios {
  text = "{safe_grid}\n{exposed_grid}\n{safe_grid}"
  stdout = """
    grid 0 stage 1: (0,0) to r0n3 by row from r1n0 r1n1
    grid 1 stage 1: (0,0) to r2n0 by row from r0n1 r1n0
    grid 2 stage 1: (0,0) to r0n3 by row from r1n0 r1n1

    Failed disks     r0n0
    Lost             3 fragments, 300 bytes
    Restored         3 fragments, 300 bytes
      on spares      2 fragments, 200 bytes
    Chained repairs  none
    Unrecoverable    0 fragments, 0 bytes in 0 grids
    Rack-safe grids  2 before, 3 after
    Worst rack       none

    Within racks       200 bytes
    Between racks      400 bytes
      as planned       400 bytes
      if not combined  600 bytes
    Busiest link       r0, 300 bytes
    Messages           18 sent, 0 lost, 0 duplicated, 0 late

    """
  with_tool(() => {
    expect run_layout(text, "--rack-safe --fail r0n0 --spare r0 --spare r0 --plan")
      == CommandResult { stdout }
  })
}

test "a stand-in takes a fragment of every line, when no other node could" with scenarios {
  drill = "--racks 7 --nodes-per-rack 1 --grids 1000 --fragment-size 1"
  stdout = """
    Failed disks     r3n0
    Lost             7,000 fragments, 7,000 bytes
    Restored         7,000 fragments, 7,000 bytes
      on spares      7,000 fragments, 7,000 bytes
    Chained repairs  none
    Unrecoverable    0 fragments, 0 bytes in 0 grids
    Rack-safe grids  1,000 before, 1,000 after
    Worst rack       none

    Within racks       0 bytes
    Between racks      42,000 bytes
      as planned       42,000 bytes
      if not combined  42,000 bytes
    Busiest link       r3, 42,000 bytes
    Messages           98,000 sent, 0 lost, 0 duplicated, 0 late

    """
  with_tool(() => {
    expect run_command("{drill} --fail r3 --spare r3 {sound_network}") == CommandResult { stdout }
  })
}

test "replacing each failed disk puts every rebuilt fragment on a spare" with scenarios {
  whole_rack = "--rack-safe --nodes-per-rack 2 --fail r1 --spare r1 --spare r1"
  with_tool(() => {
    expect safe_after(whole_rack) == 100
    for drill in [whole_rack, "--fail r0n0 --fail r1n0 --spare r0 --spare r1"] {
      rows = run_command("--fragment-size 1 {drill}").stdout.lines().map(row => row.words().list())
      expect rows[3][..2] == ["on", "spares"] and rows[3][2..] == rows[2][1..]
    }
  })
}

test "a fragment goes to its stand-in even in a grid that's unrecoverable" with scenarios {
  text = "r0n0 r0n1 r1n0\nr0n1 r0n0 r2n0\nr1n0 r2n0 r0n1\n"
  stdout = """
    grid 0 stage 1: (2,2) to r0n3 by row from r1n0 r2n0

    Failed disks     r0n0 r0n1
    Lost             5 fragments, 500 bytes
    Restored         1 fragment, 100 bytes
      on spares      1 fragment, 100 bytes
    Chained repairs  none
    Unrecoverable    4 fragments, 400 bytes in 1 grid
    Rack-safe grids  0 before, 0 after
    Worst rack       none

    Within racks       0 bytes
    Between racks      200 bytes
      as planned       200 bytes
      if not combined  200 bytes
    Busiest link       r0, 200 bytes
    Messages           6 sent, 0 lost, 0 duplicated, 0 late

    grid 0 is unrecoverable: (0,0) (0,1) (1,0) (1,1)

    """
  with_tool(() => {
    expect run_layout(text, "--fail r0 --spare r0 --spare r0 --plan", nodes_per_rack: 2)
      == CommandResult { exit_code: 1, stdout }
  })
}

test "a stand-in brings back a default layout that's drawn on the fewest nodes" with scenarios {
  stdout = """
    grid 0 stage 1: (0,0) to r1n2 by row from r0n0 r1n1 r0n1
    grid 0 stage 1: (1,2) to r1n2 by row from r1n1 r0n1 r0n0
    grid 0 stage 1: (2,3) to r1n2 by row from r0n0 r1n1 r0n1
    grid 0 stage 1: (3,1) to r1n2 by row from r0n1 r0n0 r1n1
    grid 1 stage 1: (0,0) to r1n2 by row from r0n1 r1n1 r0n0
    grid 1 stage 1: (1,2) to r1n2 by row from r0n1 r0n0 r1n1
    grid 1 stage 1: (2,3) to r1n2 by row from r0n0 r1n1 r0n1
    grid 1 stage 1: (3,1) to r1n2 by row from r1n1 r0n0 r0n1

    Failed disks     r1n0
    Lost             8 fragments, 800 bytes
    Restored         8 fragments, 800 bytes
      on spares      8 fragments, 800 bytes
    Chained repairs  none
    Unrecoverable    0 fragments, 0 bytes in 0 grids
    Rack-safe grids  0 before, 0 after
    Worst rack       r0, 2 grids

    Within racks       1,600 bytes
    Between racks      800 bytes
      as planned       800 bytes
      if not combined  1,600 bytes
    Busiest link       r0, 800 bytes
    Messages           64 sent, 0 lost, 0 duplicated, 0 late

    """
  with_tool(() => {
    drill = "--grids 2 --rows 3 --columns 3 --racks 2 --nodes-per-rack 2 --fragment-size 100"
    expect run_command("{drill} --seed 7 --fail r1n0 --spare r1 --plan {sound_network}")
      == CommandResult { stdout }
  })
}
