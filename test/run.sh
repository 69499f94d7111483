#!/bin/sh
# Runs the built program, $PROGRAM, on drills that are large in each direction.
set -eu
. "$(dirname "$0")/helpers/drills.sh"

# Runs a drill, and checks that it lost something and restored all of it.
expect_restored() {
  run_drill 0 "$@"
  expect_line 'Lost  *[1-9]'
  [ "$(row Restored)" = "$(row Lost)" ] || fail "not all that was lost is restored"
}

# One disk never has two fragments of a line, so its loss can always be repaired. A rack among
# a thousand hardly ever has the four that it takes to block a repair.
expect_restored --fail r0n0 --grids 20000 --fragment-size 64
expect_restored --fail r0n0 --grids 20 --fragment-size 262144
expect_restored --fail r0n0 --grids 1 --rows 300 --columns 300 --fragment-size 16 \
  --racks 20 --nodes-per-rack 40
expect_restored --fail r0 --grids 20000 --rows 2 --columns 2 --fragment-size 16 \
  --racks 1000 --nodes-per-rack 100
expect_restored --fail r0n0 --loss 80 --duplicate 100 --late 50

run_drill 1 --fail r1
expect_line 'grid [0-9]* is unrecoverable: '

# The default run prints what README.md shows. Its network is faulty, so this also pins the retries.
run_drill 1
diff - out <<'END'
Failed disks     r1n4 r1n5 r2n5
Lost             640 fragments, 2,621,440 bytes
Restored         622 fragments, 2,547,712 bytes
Chained repairs  134, in chains of up to 4
Unrecoverable    18 fragments, 73,728 bytes in 4 grids
Rack-safe grids  0 before, 0 after
Worst rack       r0, 83 grids

Within racks       12,177,408 bytes
Between racks      7,024,640 bytes
  as planned       5,935,104 bytes
  if not combined  10,866,688 bytes
Busiest link       r0, 3,543,040 bytes
Messages           11,825 sent, 589 lost, 577 duplicated, 565 late

grid 1 is unrecoverable: (5,2) (5,4) (6,2) (6,4)
grid 47 is unrecoverable: (4,4) (4,6) (5,4) (5,6)
grid 78 is unrecoverable: (2,5) (2,6) (5,1) (5,6) (6,1) (6,5)
grid 93 is unrecoverable: (2,2) (2,6) (4,2) (4,6)
END

# A report that couldn't be written isn't a success.
if [ -c /dev/full ]; then
  code=0
  "$PROGRAM" --fail r0n0 --grids 1 > /dev/full 2> err || code=$?
  [ "$code" = 3 ]
  grep -q 'the output is incomplete' err
fi
