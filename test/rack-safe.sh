#!/bin/sh
# Runs the built program, $PROGRAM, on large drawn layouts and on large layout files.
set -eu
. "$(dirname "$0")/helpers/drills.sh"

safe="--rack-safe --fragment-size 1"

run_drill 0 $safe --grids 10000 --fail r0n0
expect_line 'Rack-safe grids  10,000 before, 10,000 after$'
run_drill 0 $safe --grids 1 --rows 300 --columns 300 --racks 151 --fail r0n0
expect_line 'Rack-safe grids  1 before, 1 after$'

# The other three racks can't hold 49 fragments safely, but they do get them all back.
run_drill 0 $safe --fail r1
expect_line 'Rack-safe grids  100 before, 0 after$'

write_layout 10000 7 7 7 3
run_drill 0 $safe --layout layout.txt --racks 7 --fail r0n0
expect_line 'Rack-safe grids  10,000 before, 10,000 after$'

# Long lines, with too few homes for them.
for shape in "6000 2" "2 6000"; do
  write_layout 1 $shape 10 650
  run_drill 1 $safe --layout layout.txt --racks 10 --nodes-per-rack 650 --fail r0
  expect_line 'Rack-safe grids  1 before, 0 after$'
  expect_line 'Short of homes'
done
