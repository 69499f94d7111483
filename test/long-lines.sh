#!/bin/sh
# Checks that the built program, $PROGRAM, plans long lines in good time, however crowded the
# cluster is. Each drill takes a second or two, or minutes if the time grows with the line's cube.
set -eu
. "$(dirname "$0")/helpers/drills.sh"
max_seconds=40

# Takes the exit code, the grid's short side and the cluster, and tries the grid both ways round.
run_both_ways() {
  exit_code=$1
  short=$2
  shift 2
  for shape in "--rows 6000 --columns $short" "--rows $short --columns 6000"; do
    run_drill "$exit_code" --grids 1 --fragment-size 1 $shape "$@"
    expect_line 'Restored  *[1-9]'
  done
}

run_both_ways 1 1 --racks 10 --nodes-per-rack 650 --fail r0                      # Too few homes.
run_both_ways 1 1 --racks 2 --nodes-per-rack 4500 --fail r0                      # Half have failed.
run_both_ways 1 2 --racks 10 --nodes-per-rack 750 --fail r0 --fail r1 --fail r2  # Three long lines.
run_both_ways 0 1 --racks 10 --nodes-per-rack 650 --fail r0n0                    # Little to do.

# Plenty of homes. A random layout would lose both cells of many short lines, and so the grid.
for shape in "6001 2" "2 6001"; do
  write_layout 1 $shape 10 6000
  run_drill 0 --fragment-size 1 --layout layout.txt --racks 10 --nodes-per-rack 6000 --fail r0
  expect_line 'Restored  *[1-9]'
done

# On the fewest nodes, a random layout often has to swap earlier cells to fit the next one in.
run_drill 0 --grids 1 --fragment-size 1 --rows 499 --columns 499 \
  --racks 10 --nodes-per-rack 50 --fail-random 0
