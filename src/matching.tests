import ./fixtures { cell, node }

test "fragments move along to make room, until none of them can" {
  [a, b, c] = [node(0, 0), node(0, 1), node(0, 2)]
  var line = Matching.new()
  expect line.add(cell(0, 0), [a, b]) and line.add(cell(0, 1), [b, c])
  expect line.can_do_without(a) and line.can_do_without(b) and line.can_do_without(c)

  expect line.add(cell(0, 2), [a])
  expect not line.can_do_without(each(a, b, c))
  expect not line.add(cell(0, 3), [a, b, c])
  expect List.filled_by(4, column => line.home(cell(0, column))) == [b, c, a, none]
}
