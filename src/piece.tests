// One line: three data fragments and their parity.
const line: List<Fragment> = [[1, 16], [2, 32], [4, 64], [7, 112]]

type Position = Int where 0 <= it <= 3

fn piece_of(positions: [Size]) -> Piece {
  var piece = Piece.empty(2, proof_only(line))
  for position in positions {
    _ = piece.add(Piece.of(position, line[position], proof_only(line)))
  }

  piece
}

test "the rest of a line recreates a member, in any order and however often its pieces come" (
  missing: Position,
  arrivals: List<Position>,
) {
  var positions = List<Size>()
  for position in arrivals + [0, 1, 2, 3] {
    if position != missing { positions.push(position) }
  }

  piece = piece_of(positions)
  expect piece.recreates(missing, 4) and piece.bytes == line[missing]
}

test "a piece that overlaps only in part is refused whole" {
  var piece = piece_of([0, 1])
  expect not piece.add(piece_of([1, 2]))
  expect piece.bytes == [3, 48] and piece.positions == Set.of([0, 1])
}

test "too few members, or the missing one itself, recreate nothing" {
  expect not piece_of([0, 1]).recreates(3, 4)
  expect not piece_of([0, 1, 3]).recreates(3, 4)
  expect not piece_of([0, 1, 2, 3]).recreates(3, 4)
}
