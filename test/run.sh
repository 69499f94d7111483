#!/bin/sh
# Runs the built program, $PROGRAM, on drills that are large in each direction.
set -eu

# Runs a drill, and checks that it lost something and restored all of it.
expect_restored() {
  "$PROGRAM" "$@" > out || { echo "$*: exit code $?"; cat out; exit 1; }
  lost=$(sed -n 's/^Lost  *//p' out)
  restored=$(sed -n 's/^Restored  *//p' out)
  if [ "$lost" != "$restored" ] || [ "$lost" = "0 fragments, 0 bytes" ]; then
    echo "$*: lost '$lost', and restored '$restored'"
    exit 1
  fi
}

# One disk never has two fragments of a line, so its loss can always be repaired. A rack among
# a thousand hardly ever has the four that it takes to block a repair.
expect_restored --fail r0n0 --grids 20000 --fragment-size 64
expect_restored --fail r0n0 --grids 20 --fragment-size 262144
expect_restored --fail r0n0 --grids 1 --rows 300 --columns 300 --fragment-size 16 \
  --racks 20 --nodes-per-rack 40
expect_restored --fail r0 --grids 20000 --rows 2 --columns 2 --fragment-size 16 \
  --racks 1000 --nodes-per-rack 100
expect_restored --fail r0n0 --loss 80 --duplicate 100 --late 50

code=0
"$PROGRAM" --fail r1 > out || code=$?
[ "$code" = 1 ]
grep -q '^grid [0-9]* is unrecoverable: ' out

# The default run prints what README.md shows. Its network is faulty, so this also pins the retries.
code=0
"$PROGRAM" > out || code=$?
[ "$code" = 1 ]
diff - out <<'END'
Failed disks     r1n4 r1n5 r2n5
Lost             620 fragments, 2,539,520 bytes
Restored         602 fragments, 2,465,792 bytes
Chained repairs  125, in chains of up to 4
Unrecoverable    18 fragments, 73,728 bytes in 3 grids
Rack-safe grids  0 before, 0 after
Worst rack       r0, 89 grids

Within racks       11,665,408 bytes
Between racks      6,852,608 bytes
  as planned       5,808,128 bytes
  if not combined  10,530,816 bytes
Busiest link       r3, 3,436,544 bytes
Messages           11,444 sent, 574 lost, 562 duplicated, 548 late

grid 6 is unrecoverable: (1,2) (1,6) (2,0) (2,6) (4,0) (4,2)
grid 40 is unrecoverable: (4,0) (4,1) (5,1) (5,5) (6,0) (6,5)
grid 69 is unrecoverable: (0,0) (0,4) (2,2) (2,4) (3,0) (3,2)
END

# A report that couldn't be written isn't a success.
if [ -c /dev/full ]; then
  code=0
  "$PROGRAM" --fail r0n0 --grids 1 > /dev/full 2> err || code=$?
  [ "$code" = 3 ]
  grep -q 'the output is incomplete' err
fi
