// Sets homes aside in a small cluster, so that no repair takes one that a later repair needs.
//
// Trying every choice isn't necessary. A fragment is repaired from a line in which it's the last
// one lost, so the repairs depend on each other as the branches of a tree do, with no cycles. Going
// up the tree, each fragment keeps just the homes that those before it in that line could do
// without. Coming back down, each takes one of those, and the fragments before it make way.
import ./cluster { NodeId }
import ./grid { Axis, Cell, Line, Shape }
import ./layout { Layout }
import ./matching { Matching }
import ./ranking { Rank }

// A fragment, the line in which it's the last one lost, and the other line that it's in.
data Turn { cell: Cell, completes: Line, crosses: Line }

// Returns a home for each repair that its neighbors could otherwise leave with none. If the repairs
// can't all fit, a fragment is passed over only if it can't fit with those that come before it.
pub fn reserve(layout: Layout, working: [NodeId]) -> Map<Cell, NodeId> {
  // A row and a column can't rule out this many nodes.
  if working.size >= layout.shape.rows + layout.shape.columns - 1 { return Map() }

  var lines = Map<Line, Matching>()
  turns = fit_in(layout, layout.lost(), working, edit lines)
  homes = settle(turns, edit lines)

  // A fragment with more options than rivals is sure of a home, so it needn't hold one back.
  homes.filter((cell, _) => {
    rivals = Axis.all.sum(axis => lines[layout.shape.line_through(cell, axis)].size() - 1)
    options(layout, cell, working).size <= rivals
  })
}

// Returns the homes that are reserved for the fragments still lost from the target's row and
// column.
pub fn needed_by_neighbors(
  layout: Layout,
  target: Cell,
  reserved: Map<Cell, NodeId>,
) -> Set<NodeId> {
  Set.of(reserved.filter_map((cell, home) => {
    is_neighbor = cell != target and (cell.row == target.row or cell.column == target.column)
    if is_neighbor and layout.home(cell) is none { home } else { none }
  }))
}

// Moves the reservations around, so that the target's neighbors leave it the best-ranked home that
// they can do without. Every fragment that had a reservation still has one.
pub fn make_way(
  edit reserved: Map<Cell, NodeId>,
  layout: Layout,
  target: Cell,
  working: [NodeId],
  rank: fn(NodeId) -> Rank,
) {
  needed = needed_by_neighbors(layout, target, reserved)
  if needed.is_empty() { return }
  allowed = options(layout, target, working)
  best = allowed.min_by(node => (rank(node), needed.has(node))) else return
  if not needed.has(best) { return }

  // With the target at the top of the tree, its two lines know just which nodes they can give up.
  waiting = reserved.keys().filter(cell => cell != target and layout.home(cell) is none)
  var lines = Map<Line, Matching>()
  turns = fit_in(layout, waiting + [target], working, edit lines, held_back: target)
  if turns.size != waiting.size { panic("the fragments that had reservations still fit") }

  own_lines =
    Axis.all.map(axis => layout.shape.line_through(target, axis)).filter(line => lines.has(line))
  free = allowed.filter(node => own_lines.all(line => lines[line].can_do_without(node)))
  home = free.min_by(rank) else panic("the target had a home of its own")
  for line in own_lines {
    if not lines[line].add(target, [home]) { panic("its line can do without that node") }
  }

  reserved = settle(turns, edit lines)
}

// Returns the turns of the fragments that fit, and adds each to the line that it crosses. They come
// in the planner's order, so that one that's passed over here finds every home taken there.
fn fit_in(
  layout: Layout,
  take lost: List<Cell>,
  working: [NodeId],
  edit lines: Map<Line, Matching>,
  held_back: Cell? = none,  // This one never gets a turn, so the others have to work toward it.
) -> List<Turn> {
  var turns = List<Turn>(), left = lost
  loop {
    var fitted = Set<Cell>()
    for turn in next_stage(layout.shape, left) {
      if turn.cell == held_back { continue }
      edit before = lines.get_or_insert(turn.completes, Matching.new())
      usable = options(layout, turn.cell, working).filter(node => before.can_do_without(node))
      if lines.get_or_insert(turn.crosses, Matching.new()).add(turn.cell, usable) {
        fitted.add(turn.cell)
        turns.push(turn)
      }
    }

    if fitted.is_empty() { return turns }
    left.retain(cell => not fitted.has(cell))
  }
}

// Comes back down the tree, and returns each fragment's home.
fn settle(turns: [Turn], edit lines: Map<Line, Matching>) -> Map<Cell, NodeId> {
  var homes = Map<Cell, NodeId>()
  for turn in turns.reversed() {
    home = lines[turn.crosses].home(turn.cell) else panic("a fragment that fits has a node")
    if not lines[turn.completes].add(turn.cell, [home]) {
      panic("its line can do without that node")
    }

    homes[turn.cell] = home
  }

  homes
}

// Returns a turn for each of these fragments that's alone in its row or its column.
fn next_stage(shape: Shape, lost: [Cell]) -> List<Turn> {
  var gaps = Map<Line, Int>()
  for cell in lost {
    for axis in Axis.all { gaps.increment(shape.line_through(cell, axis)) }
  }

  lost.filter_map(cell => {
    row = shape.line_through(cell, :row)
    column = shape.line_through(cell, :column)
    if gaps[row] == 1 { return Turn { cell, completes: row, crosses: column } }
    if gaps[column] == 1 { return Turn { cell, completes: column, crosses: row } }
    none
  })
}

fn options(layout: Layout, cell: Cell, working: [NodeId]) -> List<NodeId> {
  ruled_out = layout.ruled_out(cell)
  working.filter(node => not ruled_out.has(node))
}
