#!/bin/sh
# Checks that the built program, $PROGRAM, gives about the same answer whichever two disks fail.
set -eu

# On a random layout, two of 24 disks cost about 33 of 10,000 grids.
expect_usual_cost() {
  "$PROGRAM" --grids 10000 --fragment-size 1 "$@" > out || [ $? = 1 ]
  lost=$(grep -c 'is unrecoverable' out || true)
  [ "$lost" -ge 10 ] && [ "$lost" -le 65 ] || { echo "$*: $lost grids are unrecoverable"; exit 1; }
}

expect_usual_cost --fail r0n0 --fail r2n0
expect_usual_cost --fail r0n0 --fail r2n1
expect_usual_cost --rack-safe --racks 24 --nodes-per-rack 1 --fail r0 --fail r12
expect_usual_cost --rack-safe --racks 24 --nodes-per-rack 1 --fail r0 --fail r13
