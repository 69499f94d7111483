#!/bin/sh
# Checks that the built program, $PROGRAM, plans long lines in good time. The drill takes about a
# second, or minutes if the planner reads a whole line for each node that it considers.
set -eu

code=0
timeout 40 "$PROGRAM" --grids 1 --fragment-size 1 --rows 6000 --columns 1 \
  --racks 10 --nodes-per-rack 650 --fail r0 > out || code=$?
[ "$code" = 1 ] || { echo "exit code $code"; exit 1; }
grep -q '^Short of homes' out
