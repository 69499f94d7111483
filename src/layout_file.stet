// Reads a layout file. Each line is a row of node names, and blank lines separate grids.
import ./cluster { Cluster, NodeId }
import ./draft { Draft }
import ./layout { Layout }

const separators = ascii_set(" \t")

// Its message names the line at fault, if there is one.
pub data BadLayout { message: LogLine }

fn bad_line(number: Int, problem: LogLine) -> BadLayout {
  BadLayout { message: "line {number} of the layout: {problem}" }
}

// The first row sets the width of every grid, and the first grid sets the height.
pub fn parse(text: Str, cluster: Cluster) -> List<Layout> {
  var layouts = List<Layout>(), draft = Draft.new(), width: Size? = none

  // The extra line ends the last grid.
  for index, line in text.lines() + [""] {
    number = index + 1
    row = parse_row(line, number, cluster)
    if not row.is_empty() {
      expected = width else row.size
      width = expected
      if row.size == 1 { fail bad_line(number, "a row needs at least two names") }
      if row.size != expected {
        fail bad_line(number, "this row has {row.size} names, but the first has {expected}")
      }

      draft.add_row(row) catch e {
        fail bad_line(number, "node {e.node} is already in this {e.axis}")
      }
    } else if draft.height() > 0 {
      height = draft.height()
      start = number - height
      if height == 1 { fail bad_line(start, "a grid needs at least two rows") }
      if layouts.first() is some(first) and height != first.shape.rows {
        fail bad_line(start, "this grid has {height} rows, but the first has {first.shape.rows}")
      }

      layouts.push(replace(edit draft, Draft.new()).finish(layouts.size))
    }
  }

  if layouts.is_empty() { fail BadLayout { message: "the layout has no grids" } }
  layouts
}

fn parse_row(line: Str, number: Int, cluster: Cluster) -> List<NodeId> {
  line.split_in(separators).filter(name => not name.is_empty()).map(name => {
    cluster.node_called(name) else fail bad_line(number, "there's no node called {name}")
  })
}
