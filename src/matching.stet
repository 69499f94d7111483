// Gives each of one line's lost fragments a different node, moving them around to make room.
import ./cluster { NodeId }
import ./grid { Cell }

pub type Matching {
  tenants: Map<NodeId, Tenant>,

  // The nodes that are known to lead to no vacancy. More tenants can't change that, so they're
  // never searched again.
  dead_ends: Set<NodeId> = Set(),
}

data Tenant { cell: Cell, options: List<NodeId> }

pub fn Matching.new() -> Matching { Matching { tenants: Map() } }

pub fn Matching.size(self) -> Size { @tenants.size }

pub fn Matching.home(self, cell: Cell) -> NodeId? {
  for node, tenant in @tenants {
    if tenant.cell == cell { return node }
  }

  none
}

// Whether the fragments could all do without this node.
pub fn Matching.can_do_without(edit self, node: NodeId) -> Bool {
  @way_to_vacancy([node]) is not none
}

// Gives the fragment one of these nodes. Returns false, and changes nothing, if it can't fit.
pub fn Matching.add(edit self, cell: Cell, take options: List<NodeId>) -> Bool {
  way = @way_to_vacancy(options) else return false
  var moving = Tenant { cell, options }
  for node in way { moving = @tenants.put(node, moving) else break }

  true
}

// Finds nodes that lead from one of these to a vacant one, where each tenant can move to the next.
fn Matching.way_to_vacancy(edit self, starts: [NodeId]) -> List<NodeId>? {
  if @vacancy_among(starts) is some(vacant) { return [vacant] }

  // The search is breadth first, and this map is its queue too.
  var reached_from = Map<NodeId, NodeId?>(), next = 0
  for node in starts {
    if not @dead_ends.has(node) { reached_from[node] = none }
  }

  while next < reached_from.size {
    node = reached_from.key_at(next)
    options = @tenants[node].options
    if @vacancy_among(options) is some(vacant) {
      var way: List<NodeId> = [vacant, node]
      while reached_from[way[way.size - 1]] is some(earlier) { way.push(earlier) }
      return way.reversed()
    }

    for option in options {
      if not reached_from.has(option) and not @dead_ends.has(option) { reached_from[option] = node }
    }

    next += 1
  }

  @dead_ends.extend(reached_from.keys())
  none
}

fn Matching.vacancy_among(self, nodes: [NodeId]) -> NodeId? {
  nodes.first_where(node => not @tenants.has(node))
}
