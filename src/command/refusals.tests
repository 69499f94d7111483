// Options and layout files that are refused.
import server/scenarios { run_command, write_file }
import /src/main { with_tool }
import ./helpers { refusal, run_layout, safe_grid }

test "drills that can't be run are refused" with scenarios {
  with_tool(() => {
    expect run_command("--fail r4") == refusal("there's no node or rack called r4")
    expect run_command("--fail r0 --fail-random 19") == refusal("can't fail 19 of 18 working disks")
    expect run_command("--racks 1")
      == refusal("it takes 7 nodes to keep a row's or a column's fragments apart")
    for side in ["--rows", "--columns"] {
      expect run_command("{side} 24")
        == refusal("it takes 25 nodes to keep a row's or a column's fragments apart")
    }

    expect run_command("--rows 281474976710656")
      == refusal("the backup is too large to hold in memory")
    expect run_command("--racks 281474976710656 --nodes-per-rack 281474976710656")
      == refusal("there are too many nodes to hold in memory")
    expect run_command("--loss 101") == refusal("--loss must be 0 to 100")
  })
}

test "a layout is refused if it's faulty or unreadable, or if its shape is given too"
    with scenarios {
  with_tool(() => {
    expect run_layout("r0n0 r1n0\nr1n0 r0n0\n\nr0n0 r1n0\nr2n0 r1n0\n", "")
      == refusal("line 5 of the layout: node r1n0 is already in this column")
    expect run_layout("\n", "") == refusal("the layout has no grids")
    expect run_command("--layout absent.txt")
      == refusal("can't read the layout \"absent.txt\": no such file or folder")

    write_file("latin.txt", concat(["r0n0 r1n0\nr1n0 r", [0xe9]]))
    expect run_command("--layout latin.txt")
      == refusal("line 2 of the layout: there's no node called \"r\u{fffd}\"")

    // These are refused even if they agree with the file, or with the default.
    shape_refused =
      refusal("--grids, --rows and --columns can't be used with --layout, which sets them")
    for option in ["--grids 1", "--grids 100", "--rows 2", "--rows 6", "--columns 6"] {
      expect run_layout(safe_grid, option) == shape_refused
    }

    write_file("layout.txt", "r0n0 r0n1 r1n0\nr2n0 r0n0 r0n1\nr1n0 r2n1 r0n0\n")
    expect run_command("--layout layout.txt --rows 2") == shape_refused

    write_file("layout.txt", safe_grid)
    expect run_command("--layout layout.txt --fragment-size 281474976710656")
      == refusal("the backup is too large to hold in memory")
  })
}

test "--rack-safe needs more racks than half the longest line, and a node for each of its cells"
    with scenarios {
  with_tool(() => {
    for (arguments, racks) in [
      ("--racks 3", 4),
      ("--racks 1", 4),
      ("--rows 2 --columns 7 --racks 4", 5),
      ("--rows 8 --columns 2 --racks 4", 5),
    ] {
      expect run_command("--rack-safe {arguments}")
        == refusal("it takes {racks} racks to draw a rack-safe layout")
    }

    expect run_command("--rack-safe --nodes-per-rack 1")
      == refusal("it takes 7 nodes to keep a row's or a column's fragments apart")
  })
}

test "a spare is refused unless it names one of the cluster's racks" with scenarios {
  with_tool(() => {
    for name in ["r4", "r01", "r1n6", "r1n0", "1"] {
      expect run_command("--spare r1 --spare {name}") == refusal("there's no rack called {name}")
    }
  })
}
