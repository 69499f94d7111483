// Says which racks are safe homes for a grid's lost fragments, as their repairs are planned.
//
// Think of each fragment as joining its row to its column. A rack's fragments could all be rebuilt
// unless some of them make a ring, and one more makes a ring if its lines are already joined.
import graph { UnionFind }
import ./cluster { NodeId }
import ./grid { Axis, Cell, Line }
import ./layout { Layout }
import ./ranking { Ranking }

pub type Risks {
  first: Layout,  // Before the failures.
  keeps_places: Bool = false,  // Whether each rack still counts the fragments that it lost.
  awaited: Map<Cell, Size> = Map(),  // Each crowded rack's fragments that have no home yet.
  numbers: Map<Line, Map<Size, Size>> = Map(),  // A number for each line, in each rack that has it.
  count: Size = 0,
  joined: UnionFind = UnionFind.new(),
  with_rings: Set<Size> = Set(),
}

// A rack is safe for a fragment if, with that one, its fragments could all be rebuilt if they alone
// were lost.
pub fn Risks.new(first: Layout, failed: Set<NodeId>) -> Risks {
  var risks = Risks { first }
  for cell in first.shape.cells(first.grid) {
    if first.home(cell) is some(node) and not failed.has(node) { risks.join(cell, node.rack) }
  }

  risks
}

// Here every fragment also keeps a safe way back to its former rack. The crowded racks need their
// spares to make up three nodes, so another rack's fragment could be in the way there.
pub fn Risks.with_room_to_return(first: Layout, failed: Set<NodeId>, crowded: Set<Size>) -> Risks {
  var risks = Risks { first, keeps_places: true }
  for cell in first.shape.cells(first.grid) {
    node = first.home(cell) else continue
    risks.join(cell, node.rack)
    if failed.has(node) and crowded.has(node.rack) { risks.awaited[cell] = node.rack }
  }

  risks
}

// Records that a lost fragment is going to this rack.
pub fn Risks.add(edit self, cell: Cell, rack: Size) {
  @awaited.swap_remove(cell)
  if @kept_place(cell) != rack { @join(cell, rack) }
}

// Returns the rack that already counts this lost fragment as its own, if there is one.
fn Risks.kept_place(self, cell: Cell) -> Size? {
  if @keeps_places { @first.home(cell)?.rack } else { none }
}

fn Risks.join(edit self, cell: Cell, rack: Size) {
  row = @number(cell, :row, rack)
  column = @number(cell, :column, rack)
  if not @joined.union(row, column) { @with_rings.add(rack) }
}

fn Risks.number(edit self, cell: Cell, axis: Axis, rack: Size) -> Size {
  edit by_rack = @numbers.get_or_insert(@first.shape.line_through(cell, axis), Map())
  if not by_rack.has(rack) {
    by_rack[rack] = @count
    @count += 1
  }

  by_rack[rack]
}

pub fn Risks.ranking_for(edit self, cell: Cell) -> Ranking {
  var unsafe_racks = copy @with_rings
  if @numbers.get(@first.shape.line_through(cell, :row)) is some(in_row)
      and @numbers.get(@first.shape.line_through(cell, :column)) is some(in_column) {
    for rack, row in in_row {
      column = in_column.get(rack) else continue
      if @joined.find(row) == @joined.find(column) { unsafe_racks.add(rack) }
    }
  }

  for other, rack in @awaited {
    if other.row == cell.row or other.column == cell.column { unsafe_racks.add(rack) }
  }

  if @kept_place(cell) is some(rack) { unsafe_racks.swap_remove(rack) }
  Ranking { unsafe_racks, former_rack: @first.home(cell)?.rack }
}
