#!/bin/sh
# Checks that the built program, $PROGRAM, plans long lines in good time, however crowded the
# cluster is. Each drill takes a second or two, or minutes if the time grows with the line's cube.
set -eu
. "$(dirname "$0")/layouts.sh"

# Takes the exit code, the grid's short side and the cluster, and tries the grid both ways round.
expect_prompt() {
  expected=$1
  short=$2
  shift 2
  for shape in "--rows 6000 --columns $short" "--rows $short --columns 6000"; do
    code=0
    timeout 40 "$PROGRAM" --grids 1 --fragment-size 1 $shape "$@" > out || code=$?
    [ "$code" = "$expected" ] || { echo "$shape $*: exit code $code"; exit 1; }
    grep -q '^Restored  *[1-9]' out
  done
}

expect_prompt 1 1 --racks 10 --nodes-per-rack 650 --fail r0                      # Too few homes.
expect_prompt 1 1 --racks 2 --nodes-per-rack 4500 --fail r0                      # Half have failed.
expect_prompt 1 2 --racks 10 --nodes-per-rack 750 --fail r0 --fail r1 --fail r2  # Three long lines.
expect_prompt 0 1 --racks 10 --nodes-per-rack 650 --fail r0n0                    # Little to do.

# Plenty of homes. A random layout would lose both cells of many short lines, and so the grid.
for shape in "6001 2" "2 6001"; do
  write_layout 1 $shape 10 6000
  timeout 40 "$PROGRAM" --fragment-size 1 --layout layout.txt --racks 10 --nodes-per-rack 6000 \
    --fail r0 > out
  grep -q '^Restored  *[1-9]' out
done

# With no node to spare, a random layout often has to move earlier cells to make way for the next.
timeout 40 "$PROGRAM" --grids 1 --fragment-size 1 --rows 499 --columns 499 \
  --racks 10 --nodes-per-rack 50 --fail-random 0 > out
