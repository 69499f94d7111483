#!/bin/sh
# Runs the built program, $PROGRAM, on large drills with spares.
set -eu
. "$(dirname "$0")/helpers/drills.sh"

tiny="--fragment-size 1"

# Checks that the last drill rebuilt all that it lost onto spares.
expect_all_on_spares() {
  [ "$(row 'on spares')" = "$(row Lost)" ] || fail "not all that was lost is on spares"
}

# Prints the options for that many spares in a rack.
spares() { yes -- "--spare $2" | head -n "$1"; }

# One disk never has two fragments of a line, so one spare can take them all.
run_drill 0 $tiny --grids 20000 --fail r0n0 --spare r2
expect_line '  on spares  *[1-9]'
expect_all_on_spares

# Every failed disk has a stand-in, in racks too small to be safe with any other homes.
run_drill 0 $tiny --rack-safe --grids 10000 --nodes-per-rack 2 --fail r1 $(spares 2 r1)
expect_line 'Rack-safe grids  10,000 before, 10,000 after'
expect_all_on_spares

# Three spares are enough to take all that was in a rack of a drawn layout.
run_drill 0 $tiny --rack-safe --grids 2000 --fail r1 $(spares 3 r1)
expect_line 'Rack-safe grids  2,000 before, 2,000 after'
expect_all_on_spares

# Here the spares can't take everything safely.
run_drill 0 $tiny --rack-safe --grids 10000 --nodes-per-rack 4 \
  --fail r0n0 --fail r0n1 --fail r1n0 --spare r0
expect_line 'Rack-safe grids  10,000 before, 10,000 after'
run_drill 0 $tiny --rack-safe --grids 1 --rows 300 --columns 300 --racks 151 \
  --fail r0n0 --fail r1n0 --spare r1
expect_line 'Rack-safe grids  1 before, 1 after'

# Here many grids are safe only with the homes that they'd have had without the spare.
drill="--rack-safe --grids 10000 --fail r0n0 --fail r0n1 --fail r0n2 --fail r0n3"
safe_after() { sed -n 's/^Rack-safe.*, \(.*\) after$/\1/p' out | tr -d ,; }
run_drill 0 $tiny $drill
expect_line 'Rack-safe grids'
without=$(safe_after)
run_drill 0 $tiny $drill --spare r1
expect_line '  on spares  *[1-9]'
[ "$(safe_after)" -ge "$without" ]

# Long lines, with too few homes for them, and then with a whole rack of spares.
for shape in "6001 2" "2 6001"; do
  write_layout 1 $shape 10 650
  drill="--layout layout.txt --racks 10 --nodes-per-rack 650 --fail r0"
  run_drill 1 $tiny $drill $(spares 50 r0)
  expect_line '  on spares  *100 fragments'
  run_drill 0 $tiny $drill $(spares 650 r0)
  expect_line '  on spares  *[1-9]'
  expect_all_on_spares
done
