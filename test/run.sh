#!/bin/sh
# Runs the built program, $PROGRAM, on drills that are large in each direction.
set -eu

# Runs a drill, and checks that it lost something and restored all of it.
expect_restored() {
  "$PROGRAM" "$@" > out || { echo "$*: exit code $?"; cat out; exit 1; }
  lost=$(sed -n 's/^Lost  *//p' out)
  restored=$(sed -n 's/^Restored  *//p' out)
  if [ "$lost" != "$restored" ] || [ "$lost" = "0 fragments, 0 bytes" ]; then
    echo "$*: lost '$lost', and restored '$restored'"
    exit 1
  fi
}

# One disk never has two fragments of a line, so its loss can always be repaired. A rack among
# a thousand hardly ever has the four that it takes to block a repair.
expect_restored --fail r0n0 --grids 20000 --fragment-size 64
expect_restored --fail r0n0 --grids 20 --fragment-size 262144
expect_restored --fail r0n0 --grids 1 --rows 300 --columns 300 --fragment-size 16 \
  --racks 20 --nodes-per-rack 40
expect_restored --fail r0 --grids 20000 --rows 2 --columns 2 --fragment-size 16 \
  --racks 1000 --nodes-per-rack 100
expect_restored --fail r0n0 --loss 80 --duplicate 100 --late 50

code=0
"$PROGRAM" --fail r1 > out || code=$?
[ "$code" = 1 ]
grep -q '^grid [0-9]* is unrecoverable: ' out
