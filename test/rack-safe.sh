#!/bin/sh
# Runs the built program, $PROGRAM, on large drawn layouts and on large layout files.
set -eu

# Takes the exit code, the counts of rack-safe grids, and the drill.
expect_safe() {
  expected=$1
  counts=$2
  shift 2
  code=0
  timeout 60 "$PROGRAM" --rack-safe --fragment-size 1 "$@" > out || code=$?
  [ "$code" = "$expected" ] || { echo "$*: exit code $code"; exit 1; }
  grep -q "^Rack-safe grids  $counts\$" out || { echo "$*"; grep '^Rack-safe' out; exit 1; }
}

# Takes the grids, rows, columns, racks and nodes per rack. Each cell is on the next rack along from
# the one above it, and from the one to its left.
write_layout() {
  awk -v grids="$1" -v rows="$2" -v columns="$3" -v racks="$4" -v slots="$5" 'BEGIN {
    for (grid = 0; grid < grids; grid++) {
      for (row = 0; row < rows; row++) {
        for (column = 0; column < columns; column++) {
          at = (grid + row + column) % (racks * slots)
          printf "r%dn%d ", at % racks, int(at / racks)
        }
        print ""
      }
      print ""
    }
  }' > layout.txt
}

expect_safe 0 "10,000 before, 10,000 after" --grids 10000 --fail r0n0
expect_safe 0 "1 before, 1 after" --grids 1 --rows 300 --columns 300 --racks 151 --fail r0n0

# The other three racks can't hold 49 fragments safely, but they do get them all back.
expect_safe 0 "100 before, 0 after" --fail r1

write_layout 10000 7 7 7 3
expect_safe 0 "10,000 before, 10,000 after" --layout layout.txt --racks 7 --fail r0n0

# Long lines, with too few homes for them.
for shape in "6000 2" "2 6000"; do
  write_layout 1 $shape 10 650
  expect_safe 1 "1 before, 0 after" --layout layout.txt --racks 10 --nodes-per-rack 650 --fail r0
  grep -q '^Short of homes' out
done
