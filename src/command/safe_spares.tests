// Which fragments go to spares, with --rack-safe.
import server/scenarios { CommandResult, run_command }
import /src/main { with_tool }
import ./helpers { run_layout, safe_after, safe_grid, sound_network }

test "a drawn grid is rebuilt onto a spare in the failed disk's rack" with scenarios {
  stdout = """
    grid 0 stage 1: (1,1) to r2n6 by row from r1n1 r2n1 r0n0
    grid 1 stage 1: (2,2) to r2n6 by column from r0n4 r1n1 r1n2

    Failed disks     r2n2
    Lost             2 fragments, 200 bytes
    Restored         2 fragments, 200 bytes
      on spares      2 fragments, 200 bytes
    Chained repairs  none
    Unrecoverable    0 fragments, 0 bytes in 0 grids
    Rack-safe grids  2 before, 2 after
    Worst rack       none

    Within racks       200 bytes
    Between racks      400 bytes
      as planned       400 bytes
      if not combined  500 bytes
    Busiest link       r2, 400 bytes
    Messages           16 sent, 0 lost, 0 duplicated, 0 late

    """
  with_tool(() => {
    drill = "--rack-safe --grids 2 --rows 3 --columns 3 --fragment-size 100 --seed 11"
    expect run_command("{drill} --fail-random 1 --spare r2 --plan {sound_network}")
      == CommandResult { stdout }
  })
}

test "with --rack-safe, a safe home comes before a spare" with scenarios {
  stdout = """
    grid 0 stage 1: (0,0) to r0n1 by row from r1n0 r1n1

    Failed disks     r0n0
    Lost             1 fragment, 100 bytes
    Restored         1 fragment, 100 bytes
      on spares      0 fragments, 0 bytes
    Chained repairs  none
    Unrecoverable    0 fragments, 0 bytes in 0 grids
    Rack-safe grids  1 before, 1 after
    Worst rack       none

    Within racks       100 bytes
    Between racks      100 bytes
      as planned       100 bytes
      if not combined  200 bytes
    Busiest link       r0, 100 bytes
    Messages           6 sent, 0 lost, 0 duplicated, 0 late

    """
  with_tool(() => {
    expect run_layout(safe_grid, "--rack-safe --fail r0n0 --spare r1 --plan")
      == CommandResult { stdout }
  })
}

test "a spare takes fragments for as long as its rack stays safe" with scenarios {
  text = "r0n2 r2n2 r1n1\nr1n0 r0n0 r1n2\nr0n0 r2n0 r1n0\n"
  stdout = """
    grid 0 stage 1: (1,1) to r1n3 by row from r1n0 r1n2
    grid 0 stage 1: (2,0) to r0n1 by column from r0n2 r1n0

    Failed disks     r0n0
    Lost             2 fragments, 200 bytes
    Restored         2 fragments, 200 bytes
      on spares      1 fragment, 100 bytes
    Chained repairs  none
    Unrecoverable    0 fragments, 0 bytes in 0 grids
    Rack-safe grids  1 before, 1 after
    Worst rack       none

    Within racks       300 bytes
    Between racks      100 bytes
      as planned       100 bytes
      if not combined  100 bytes
    Busiest link       r0, 100 bytes
    Messages           12 sent, 0 lost, 0 duplicated, 0 late

    """
  with_tool(() => {
    expect run_layout(text, "--rack-safe --fail r0n0 --spare r1 --plan") == CommandResult { stdout }
  })
}

test "with --rack-safe, a spare comes first if no home is safe" with scenarios {
  stdout = """
    grid 0 stage 1: (1,1) to r1n4 by row from r0n1 r1n2

    Failed disks     r0n0
    Lost             1 fragment, 100 bytes
    Restored         1 fragment, 100 bytes
      on spares      1 fragment, 100 bytes
    Chained repairs  none
    Unrecoverable    0 fragments, 0 bytes in 0 grids
    Rack-safe grids  0 before, 0 after
    Worst rack       r1, 1 grid

    Within racks       100 bytes
    Between racks      100 bytes
      as planned       100 bytes
      if not combined  100 bytes
    Busiest link       r0, 100 bytes
    Messages           6 sent, 0 lost, 0 duplicated, 0 late

    grid 0 is exposed to: r1

    """
  with_tool(() => {
    text = "r1n0 r0n3 r1n1\nr0n1 r0n0 r1n2\nr1n2 r0n2 r1n0\n"
    expect run_layout(
      text,
      "--rack-safe --fail r0n0 --spare r1 --plan",
      racks: 2,
      nodes_per_rack: 4,
    ) == CommandResult { stdout }
  })
}

test "safety chooses among the spares, and then the fragment's former rack does" with scenarios {
  with_tool(() => {
    // In r1, the fragment closes a rectangle.
    for (spares, home) in [("--spare r2", "r2n3"), ("--spare r2 --spare r0", "r0n3")] {
      result = run_layout(safe_grid, "--rack-safe --fail r0n0 --spare r1 {spares} --plan")
      expect result.stdout.contains("(0,0) to {home} ")
        and result.stdout.contains("1 before, 1 after")
    }
  })
}

test "a drawn grid holds back from an unsafe spare, however many working nodes its racks have"
    with scenarios {
  with_tool(() => {
    for (nodes, restored, on_spares, after) in [(4, 61, 14, 20), (3, 82, 49, 0)] {
      drill = "--rack-safe --grids 20 --fragment-size 1 --nodes-per-rack {nodes}"
      stdout = run_command("{drill} --fail r0n0 --spare r1").stdout
      expect stdout.contains("Restored         {restored} fragments")
      expect stdout.contains("on spares      {on_spares} fragments")
      expect stdout.contains("20 before, {after} after")
    }
  })
}

test "a spare in another rack doesn't make drawn grids less safe" with scenarios {
  with_tool(() => {
    for (drill, safe) in [
      ("--rack-safe --racks 8 --fail r0", 100),
      ("--rack-safe --fail r0n0 --fail r0n1 --fail r0n2 --fail r0n3", 86),
    ] {
      expect safe_after(drill) == safe
      expect safe_after("{drill} --spare r1") is some(with_spare) and with_spare >= safe
    }
  })
}

test "a grid passes over a spare, if it's rack-safe only with the homes it would have without one"
    with scenarios {
  text = "r1n0 r0n1 r0n0\nr0n2 r1n0 r1n2\nr1n2 r0n2 r0n1\n"
  stdout = """
    grid 0 stage 1: (1,0) to r0n0 by row from r1n0 r1n2
    grid 0 stage 1: (2,1) to r1n1 by row from r1n2 r0n1

    Failed disks     r0n2
    Lost             2 fragments, 200 bytes
    Restored         2 fragments, 200 bytes
      on spares      0 fragments, 0 bytes
    Chained repairs  none
    Unrecoverable    0 fragments, 0 bytes in 0 grids
    Rack-safe grids  0 before, 1 after
    Worst rack       none

    Within racks       200 bytes
    Between racks      200 bytes
      as planned       200 bytes
      if not combined  300 bytes
    Busiest link       r0, 200 bytes
    Messages           12 sent, 0 lost, 0 duplicated, 0 late

    """
  with_tool(() => {
    expect run_layout(text, "--rack-safe --fail r0n2 --spare r1 --plan", racks: 2)
      == CommandResult { stdout }
  })
}

test "a drawn grid passes over a spare, to leave each fragment a way back to its own rack"
    with scenarios {
  stdout = """
    grid 0 stage 1: (0,3) to r3n0 by column from r2n1 r1n0 r0n2 r1n3 r3n1 r2n0
    grid 0 stage 1: (3,5) to r3n1 by row from r3n3 r2n2 r1n0 r0n2 r2n1 r1n1
    grid 0 stage 1: (4,5) to r0n4 by row from r3n0 r2n3 r2n0 r1n3 r3n1 r1n2
    grid 0 stage 1: (5,2) to r0n4 by row from r1n0 r0n2 r3n1 r1n1 r2n2 r3n0
    grid 0 stage 1: (6,4) to r0n4 by row from r0n2 r3n0 r3n1 r2n0 r1n1 r2n3
    grid 0 stage 2: (0,2) to r0n2 by row from r2n0 r1n3 r3n0 r1n2 r2n3 r0n1
    grid 0 stage 2: (2,5) to r0n2 by column from r2n3 r1n2 r3n1 r0n4 r2n2 r1n1
    grid 0 stage 3: (1,2) to r3n0 by column from r0n2 r2n1 r1n0 r2n0 r0n4 r3n1
    grid 0 stage 3: (2,4) to r3n0 by row from r0n1 r3n3 r2n1 r1n0 r0n2 r2n2
    grid 0 stage 4: (1,4) to r0n2 by row from r1n3 r0n1 r3n0 r2n1 r1n2 r3n3

    Failed disks     r0n0 r0n3 r3n2
    Lost             10 fragments, 1,000 bytes
    Restored         10 fragments, 1,000 bytes
      on spares      3 fragments, 300 bytes
    Chained repairs  5, in chains of up to 4
    Unrecoverable    0 fragments, 0 bytes in 0 grids
    Rack-safe grids  1 before, 1 after
    Worst rack       none

    Within racks       3,000 bytes
    Between racks      3,000 bytes
      as planned       3,000 bytes
      if not combined  5,100 bytes
    Busiest link       r0, 2,200 bytes
    Messages           140 sent, 0 lost, 0 duplicated, 0 late

    """
  with_tool(() => {
    drill = "--rack-safe --nodes-per-rack 4 --grids 1 --fragment-size 100 --seed 15"
    failures = "--fail r0n0 --fail r0n3 --fail r3n2"
    expect run_command("{drill} {failures} --spare r0 --plan {sound_network}")
      == CommandResult { stdout }
  })
}
