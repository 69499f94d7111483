// Says which racks are safe homes for a grid's lost fragments, as their repairs are planned.
//
// Think of each fragment as joining its row to its column. A rack's fragments could all be rebuilt
// unless some of them make a ring, and one more makes a ring if its lines are already joined.
import graph { UnionFind }
import ./cluster { NodeId }
import ./grid { Axis, Cell, Line }
import ./layout { Layout }

pub type Risks {
  first: Layout,                                // Before the failures.
  numbers: Map<Line, Map<Size, Size>> = Map(),  // A number for each line, in each rack that has it.
  count: Size = 0,
  joined: UnionFind = UnionFind.new(),
  with_rings: Set<Size> = Set(),
}

// What one fragment has to consider. By default, no rack is better than another.
pub data Risk { unsafe_racks: Set<Size> = Set(), former_rack: Size? = none }

// Whether the home's rack would be unsafe, whether the fragment would be new to it, and whether the
// home isn't a spare. Lower is better.
pub type Rank = (Bool, Bool, Bool)

pub fn Risk.rank(self, rack: Size, is_spare: Bool) -> Rank {
  (@unsafe_racks.has(rack), @former_rack != rack, not is_spare)
}

pub fn Risks.new(first: Layout, failed: Set<NodeId>) -> Risks {
  var risks = Risks { first }
  for cell in first.shape.cells(first.grid) {
    if first.home(cell) is some(node) and not failed.has(node) { risks.add(cell, node.rack) }
  }

  risks
}

// Records that the rack has this fragment, or is going to.
pub fn Risks.add(edit self, cell: Cell, rack: Size) {
  row = @number(cell, :row, rack)
  column = @number(cell, :column, rack)
  if not @joined.union(row, column) { @with_rings.add(rack) }
}

fn Risks.number(edit self, cell: Cell, axis: Axis, rack: Size) -> Size {
  edit by_rack = @numbers.get_or_insert(@first.shape.line_through(cell, axis), Map())
  if not by_rack.has(rack) {
    by_rack[rack] = @count
    @count += 1
  }

  by_rack[rack]
}

pub fn Risks.of(edit self, cell: Cell) -> Risk {
  var unsafe_racks = copy @with_rings
  if @numbers.get(@first.shape.line_through(cell, :row)) is some(in_row)
      and @numbers.get(@first.shape.line_through(cell, :column)) is some(in_column) {
    for rack, row in in_row {
      column = in_column.get(rack) else continue
      if @joined.find(row) == @joined.find(column) { unsafe_racks.add(rack) }
    }
  }

  Risk { unsafe_racks, former_rack: @first.home(cell)?.rack }
}
