#!/bin/sh
# Checks that the built program, $PROGRAM, gives about the same answer whichever two disks fail.
set -eu
. "$(dirname "$0")/helpers/drills.sh"

# On a random layout, two of 24 disks cost about 33 of 10,000 grids.
expect_usual_cost() {
  run_drill 1 --grids 10000 --fragment-size 1 "$@"
  lost=$(grep -c 'is unrecoverable' out || true)
  [ "$lost" -ge 10 ] && [ "$lost" -le 65 ] || fail "$lost grids are unrecoverable"
}

expect_usual_cost --fail r0n0 --fail r2n0
expect_usual_cost --fail r0n0 --fail r2n1
expect_usual_cost --rack-safe --racks 24 --nodes-per-rack 1 --fail r0 --fail r12
expect_usual_cost --rack-safe --racks 24 --nodes-per-rack 1 --fail r0 --fail r13
