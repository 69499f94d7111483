// Which disks fail.
import server/scenarios { run_command, write_file }
import /src/main { with_tool }
import ./helpers { refusal, run_layout, safe_grid, small }

test "named failures take the place of the random ones, unless both are asked for" with scenarios {
  with_tool(() => {
    for (arguments, count) in [
      ("", 3),
      ("--fail r0n1", 1),
      ("--fail r0n1 --fail r0", 3),
      ("--fail r0 --fail-random 6", 9),
    ] {
      expect run_command("{small} {arguments}").stdout.lines()[0].words().count() == 2 + count
    }

    intact = run_command("{small} --fail-random 0")
    expect intact.exit_code == 0 and intact.stdout.starts_with("Failed disks     none\n")
  })
}

test "neither a layout nor rack safety changes which disks fail" with scenarios {
  with_tool(() => {
    write_file("layout.txt", safe_grid)
    for seed in 1..4 {
      failed = run_command("--seed {seed} --grids 1").stdout.lines()[0]
      for option in ["--rack-safe --grids 1", "--layout layout.txt"] {
        expect run_command("--seed {seed} {option}").stdout.lines()[0] == failed
      }
    }
  })
}

test "a spare isn't there yet when the fragments are laid out, or when the disks fail"
    with scenarios {
  with_tool(() => {
    expect run_command("--spare r1 --fail r1n6") == refusal("there's no node or rack called r1n6")
    expect run_command("--spare r1 --fail-random 25")
      == refusal("can't fail 25 of 24 working disks")
    expect run_layout("r0n0 r1n0\nr1n6 r0n0\n", "--spare r1", nodes_per_rack: 6)
      == refusal("line 2 of the layout: there's no node called r1n6")
    expect run_command("--racks 1 --spare r0")
      == refusal("it takes 7 nodes to keep a row's or a column's fragments apart")

    for seed in 1..4 {
      for option in ["", "--rack-safe", "--fail r1 --fail-random 2"] {
        drill = "--grids 3 --fragment-size 1 --seed {seed} {option}"
        expect run_command("{drill} --spare r1 --spare r3").stdout.lines()[..2]
          == run_command(drill).stdout.lines()[..2]
      }
    }
  })
}
