import random
import ./fixtures { drawn }
import ./grid { Shape }
import ./random_layout

const three_by_three = Cluster { racks: 3, nodes_per_rack: 3 }

fn refusal(text: Str) -> Text {
  _ = parse(text, three_by_three) catch e { return "{e.message}" }
  "accepted"
}

test "extra spaces, tabs and blank lines are ignored, and so is the kind of line ending" {
  text = "\n \t\n  r0n0\tr1n0   r2n2 \r\nr1n0 r0n0 r0n1\r\n\r\n\t\n\nr0n0 r0n1 r0n2\nr2n0 r2n1 r2n2"
  layouts = parse(text + each("", "\n", "\n\n "), three_by_three)
  expect layouts.map(each => (each.grid, each.homes))
    == [(0, drawn(["a0 b0 c2", "b0 a0 a1"]).homes), (1, drawn(["a0 a1 a2", "c0 c1 c2"]).homes)]
}

test "a file needs a grid" {
  expect refusal(each("", "\n", " \n\t\n")) == "the layout has no grids"
}

test "each fault is refused, with its line" {
  good = "\nr0n0 r1n0\nr1n0 r0n0\n\n\n"
  for (text, line, problem) in [
    ("r0n0 r3n0", 1, "there's no node called r3n0"),
    ("{good}r0n0 r1n0\nr1n0 r0", 7, "there's no node called r0"),
    ("{good}r0n0 r0n0", 6, "node r0n0 is already in this row"),
    ("r0n0 r1n0\nr2n0 r2n1\nr0n1 r1n0", 3, "node r1n0 is already in this column"),
    ("\nr0n0\nr1n0", 2, "a row needs at least two names"),
    ("r0n0 r1n0 r2n0\nr1n0 r0n0", 2, "this row has 2 names, but the first has 3"),
    ("{good}r0n0 r1n0 r2n0", 6, "this row has 3 names, but the first has 2"),
    ("\nr0n0 r1n0\n{good}", 2, "a grid needs at least two rows"),
    ("{good}r0n0 r1n0", 6, "a grid needs at least two rows"),
    ("{good}r0n0 r1n0\nr1n0 r2n0\nr2n0 r0n0\n", 6, "this grid has 3 rows, but the first has 2"),
    ("r0n0 r1n0\nr1n0 r2n0\nr2n0 r0n0\n{good}", 5, "this grid has 2 rows, but the first has 3"),
    ("r0n0 r1n0\nr0n0 r2n0\nnonsense", 2, "node r0n0 is already in this column"),
  ] {
    expect refusal(text) == "line {line} of the layout: {problem}"
  }
}

type Side = Int where 2 <= it <= 9

test "any layout can be written down and read back" (rows: Side, columns: Side, seed: u16) {
  var rng = random.new(seed)
  shape = Shape { rows, columns }
  layouts = List.filled_by(3, grid => random_layout.draw(grid, shape, three_by_three, edit rng))
  grids = layouts.map(each => {
    each.homes.map(row => row.filter_map(home => home?.text()).join(" ")).join("\n")
  })

  expect parse(grids.join("\n\n"), three_by_three) == layouts
}
