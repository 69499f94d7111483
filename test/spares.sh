#!/bin/sh
# Runs the built program, $PROGRAM, on large drills with spares.
set -eu
. "$(dirname "$0")/layouts.sh"

# Takes the exit code, a pattern for a line of the report, and the drill.
expect_line() {
  expected=$1
  line=$2
  shift 2
  code=0
  timeout 60 "$PROGRAM" --fragment-size 1 "$@" > out || code=$?
  [ "$code" = "$expected" ] || { echo "$*: exit code $code"; exit 1; }
  grep -q "^$line" out || { echo "$*: no '$line'"; head -n 10 out; exit 1; }
}

# Checks that the last drill rebuilt all that it lost onto spares.
expect_all_on_spares() {
  [ "$(sed -n 's/^Lost  *//p' out)" = "$(sed -n 's/^  on spares  *//p' out)" ] || {
    head -n 10 out
    exit 1
  }
}

# Prints the options for that many spares in a rack.
spares() { yes -- "--spare $2" | head -n "$1"; }

# One disk never has two fragments of a line, so one spare can take them all.
expect_line 0 '  on spares  *[1-9]' --grids 20000 --fail r0n0 --spare r2
expect_all_on_spares

# Every failed disk has a stand-in, in racks too small to be safe with any other homes.
expect_line 0 'Rack-safe grids  10,000 before, 10,000 after' \
  --rack-safe --grids 10000 --nodes-per-rack 2 --fail r1 $(spares 2 r1)
expect_all_on_spares

# Three spares are enough to take all that was in a rack of a drawn layout.
expect_line 0 'Rack-safe grids  2,000 before, 2,000 after' \
  --rack-safe --grids 2000 --fail r1 $(spares 3 r1)
expect_all_on_spares

# Here the spares can't take everything safely.
expect_line 0 'Rack-safe grids  10,000 before, 10,000 after' \
  --rack-safe --grids 10000 --nodes-per-rack 4 --fail r0n0 --fail r0n1 --fail r1n0 --spare r0
expect_line 0 'Rack-safe grids  1 before, 1 after' \
  --rack-safe --grids 1 --rows 300 --columns 300 --racks 151 --fail r0n0 --fail r1n0 --spare r1

# Here many grids are safe only with the homes that they'd have had without the spare.
drill="--rack-safe --grids 10000 --fail r0n0 --fail r0n1 --fail r0n2 --fail r0n3"
safe_after() { sed -n 's/^Rack-safe.*, \(.*\) after$/\1/p' out | tr -d ,; }
expect_line 0 'Rack-safe grids' $drill
without=$(safe_after)
expect_line 0 '  on spares  *[1-9]' $drill --spare r1
[ "$(safe_after)" -ge "$without" ]

# Long lines, with too few homes for them, and then with a whole rack of spares.
for shape in "6001 2" "2 6001"; do
  write_layout 1 $shape 10 650
  drill="--layout layout.txt --racks 10 --nodes-per-rack 650 --fail r0"
  expect_line 1 '  on spares  *100 fragments' $drill $(spares 50 r0)
  expect_line 0 '  on spares  *[1-9]' $drill $(spares 650 r0)
  expect_all_on_spares
done
