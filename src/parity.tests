import random

test "a small grid, worked out by hand" {
  encoded = encode([[[1], [2]], [[4], [8]]], Shape { rows: 3, columns: 3 }, 1)
  expect encoded == [[[1], [2], [3]], [[4], [8], [12]], [[5], [10], [15]]]
}

type Side = Int where 1 <= it <= 4

test "every row and column XORs to zero" (height: Side, width: Side, seed: u16) {
  var rng = random.new(seed)
  content = List.filled_by(height, _ => List.filled_by(width, _ => rng.bytes(3)))
  rows = encode(content, Shape { rows: height + 1, columns: width + 1 }, 3)
  for at in 0..3 {
    var by_row = List.filled(height + 1, u8(0)), by_column = List.filled(width + 1, u8(0))
    for row, fragments in rows {
      for column, fragment in fragments {
        by_row[row] ^= fragment[at]
        by_column[column] ^= fragment[at]
      }
    }

    expect (by_row + by_column).all(byte => byte == 0)
  }
}
