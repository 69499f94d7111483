import random
import ./cluster { Cluster }
import ./fixtures { drawn, judge }
import ./grid { Shape }
import ./random_layout

test "a grid is exposed to a rack whose fragments make a ring, with or without those it has lost" {
  expect assess(drawn(["a0 a1", "a1 b0"])) == :rack_safe
  expect assess(drawn(["a0 a1", "a1 --"])) == :exposed([0])
  expect assess(drawn(["c0 c1 a0 a1", "c1 c0 a1 a0"])) == :exposed([0, 2])

  // This ring has no rectangle in it.
  expect assess(drawn(["b0 b1 a0", "a0 b0 b1", "b1 a0 b0"])) == :exposed([1])
}

test "a grid that's already unrecoverable is exposed to no rack" {
  expect assess(drawn(["-- -- a0", "-- -- a1"])) == :unrecoverable
}

type Side = Int where 1 <= it <= 7

test "any grid is judged as the model judges it" (rows: Side, columns: Side, seed: u16) {
  var rng = random.new(seed)
  for racks in 1..=8 {
    cluster = Cluster { racks, nodes_per_rack: 7 }
    var grid = random_layout.draw(0, Shape { rows, columns }, cluster, edit rng)
    for cell in rng.sample(grid.shape.cells(0), rng.below(rows + columns)) { grid.forget(cell) }
    expect assess(grid) == judge(grid.shape.cells(0), racks, cell => grid.home(cell))
  }
}
