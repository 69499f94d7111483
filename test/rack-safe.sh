#!/bin/sh
# Runs the built program, $PROGRAM, on large drawn layouts and on large layout files.
set -eu
. "$(dirname "$0")/layouts.sh"

# Takes the exit code, the counts of rack-safe grids, and the drill.
expect_safe() {
  expected=$1
  counts=$2
  shift 2
  code=0
  timeout 60 "$PROGRAM" --rack-safe --fragment-size 1 "$@" > out || code=$?
  [ "$code" = "$expected" ] || { echo "$*: exit code $code"; exit 1; }
  grep -q "^Rack-safe grids  $counts\$" out || { echo "$*"; grep '^Rack-safe' out; exit 1; }
}

expect_safe 0 "10,000 before, 10,000 after" --grids 10000 --fail r0n0
expect_safe 0 "1 before, 1 after" --grids 1 --rows 300 --columns 300 --racks 151 --fail r0n0

# The other three racks can't hold 49 fragments safely, but they do get them all back.
expect_safe 0 "100 before, 0 after" --fail r1

write_layout 10000 7 7 7 3
expect_safe 0 "10,000 before, 10,000 after" --layout layout.txt --racks 7 --fail r0n0

# Long lines, with too few homes for them.
for shape in "6000 2" "2 6000"; do
  write_layout 1 $shape 10 650
  expect_safe 1 "1 before, 0 after" --layout layout.txt --racks 10 --nodes-per-rack 650 --fail r0
  grep -q '^Short of homes' out
done
