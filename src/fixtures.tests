// Helpers that several modules' tests share.
import random
import ./cluster { Cluster, NodeId }
import ./grid { Cell, Shape }
import ./layout { Layout }
import ./planner { Guide, Planner, Repair }
import ./risks { Risks }
import ./safety { Safety }

pub fn cell(row: Size, column: Size) -> Cell { Cell { grid: 0, row, column } }

pub fn node(rack: Size, slot: Size) -> NodeId { NodeId { rack, slot } }

// Reads a drawing of grid 0, with a text for each row. "b2" is rack 1's node 2, and "--" is lost.
pub fn drawn(rows: [Str]) -> Layout {
  var layout = Layout.empty(0, Shape { rows: rows.size, columns: rows[0].words().count() })
  for row, text in rows {
    for column, name in text.words().list() {
      if name != "--" {
        layout.place(cell(row, column), node(name[0] - 'a', name[1] - '0'))
      }
    }
  }

  layout
}

// A slow model of row and column repair, for any shape. It returns the first round in which each
// lost cell could be rebuilt, and leaves out those that never could be.
pub fn earliest_rounds(lost: [Cell]) -> Map<Cell, Size> {
  var rounds = Map<Cell, Size>()
  for round in 1..=lost.size {
    left = lost.filter(each => not rounds.has(each))
    ready = left.filter(each => {
      left.count(other => other.row == each.row) == 1
        or left.count(other => other.column == each.column) == 1
    })

    if ready.is_empty() { break }
    for each in ready { rounds[each] = round }
  }

  rounds
}

pub fn all_come_back(lost: [Cell]) -> Bool { earliest_rounds(lost).size == lost.size }

// A slow model of one grid's safety, which tries losing each rack in turn.
pub fn judge(cells: [Cell], racks: Size, home: fn(Cell) -> NodeId?) -> Safety {
  if not all_come_back(cells.filter(each => home(each) is none)) { return :unrecoverable }

  var fatal = List<Size>()
  for rack in 0..racks {
    lost = cells.filter(each => home(each) is none or home(each)?.rack == rack)
    if not all_come_back(lost) { fatal.push(rack) }
  }

  if fatal.is_empty() { :rack_safe } else { :exposed(fatal) }
}

pub fn random_spares(cluster: Cluster, count: Size, edit rng: random.Rng) -> Set<NodeId> {
  Set.of(List.filled_by(count, at => node(rng.below(cluster.racks), cluster.nodes_per_rack + at)))
}

// One grid's failures, and what its repairs have to choose from.
pub data Trial {
  first: Layout,
  failed: Set<NodeId>,
  working: List<NodeId>,
  spares: Set<NodeId> = Set(),
  rack_safe: Bool,
}

pub fn Trial.damaged(self) -> Layout {
  var damaged = copy @first
  damaged.lose(@failed)
  damaged
}

// Returns what the real planner does, in the usual order of homes.
pub fn Trial.repairs(self) -> List<Repair> {
  guide: Guide = if @rack_safe { :safest(Risks.new(@first, @failed)) } else { :cheapest }
  var planner = Planner.new(@working, @spares), planned = @damaged()
  planner.plan(edit planned, guide)
}

// A slow model of the preference for a home, given where the other fragments are. Lower is better.
pub fn Trial.rank_of(self, home: NodeId, target: Cell, now: Layout) -> Int {
  for_spare = if @spares.has(home) { 0 } else { 2 }
  if not @rack_safe { return for_spare }

  in_rack = now.shape.cells(now.grid).filter(each => now.home(each)?.rack == home.rack)
  (if all_come_back(in_rack + [target]) { 0 } else { 4 })
    + for_spare
    + (if @first.home(target)?.rack == home.rack { 0 } else { 1 })
}
