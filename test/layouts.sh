# A helper for the scripts that need a large layout file, which it writes to layout.txt.

# Takes the grids, rows, columns, racks and nodes per rack. Each cell is on the next rack along from
# the one above it, and from the one to its left.
write_layout() {
  awk -v grids="$1" -v rows="$2" -v columns="$3" -v racks="$4" -v slots="$5" 'BEGIN {
    for (grid = 0; grid < grids; grid++) {
      for (row = 0; row < rows; row++) {
        for (column = 0; column < columns; column++) {
          at = (grid + row + column) % (racks * slots)
          printf "r%dn%d ", at % racks, int(at / racks)
        }
        print ""
      }
      print ""
    }
  }' > layout.txt
}
