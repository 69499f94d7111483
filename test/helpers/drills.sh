# What the scripts in test/ share.

# How long a drill may take. A script can set its own limit.
max_seconds=60

# Takes the exit code to expect, and the options. Runs $PROGRAM, and saves its report in out.
run_drill() {
  expected=$1
  shift
  last_drill=$*
  code=0
  timeout "$max_seconds" "$PROGRAM" "$@" > out || code=$?
  [ "$code" = "$expected" ] || fail "exit code $code"
}

# Takes a pattern, and checks that a line of the last report starts with it.
expect_line() { grep -q "^$1" out || fail "no '$1'"; }

# Says what's wrong with the last drill, and stops the script.
fail() {
  echo "$last_drill: $1"
  head -n 10 out
  exit 1
}

# Takes a row's label, and prints the rest of that row of the last report.
row() { sed -n "s/^ *$1  *//p" out; }

# Writes layout.txt. Takes the grids, rows, columns, racks and nodes per rack. Each cell is on the
# next rack along from the one above it, and from the one to its left.
write_layout() {
  awk -v grids="$1" -v rows="$2" -v columns="$3" -v racks="$4" -v slots="$5" 'BEGIN {
    for (grid = 0; grid < grids; grid++) {
      for (row = 0; row < rows; row++) {
        for (column = 0; column < columns; column++) {
          at = (grid + row + column) % (racks * slots)
          printf "r%dn%d ", at % racks, int(at / racks)
        }
        print ""
      }
      print ""
    }
  }' > layout.txt
}
