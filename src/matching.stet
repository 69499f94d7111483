// Gives each of one line's lost fragments a different node, moving them around to make room.
import ./cluster { NodeId }
import ./grid { Cell }

pub type Matching { tenants: Map<NodeId, Tenant> }

data Tenant { cell: Cell, options: List<NodeId> }

pub fn Matching.new() -> Matching { Matching { tenants: Map() } }

pub fn Matching.size(self) -> Size { @tenants.size }

pub fn Matching.home(self, cell: Cell) -> NodeId? {
  for node, tenant in @tenants {
    if tenant.cell == cell { return node }
  }

  none
}

// Whether the fragments could all do without this node.
pub fn Matching.can_spare(self, node: NodeId) -> Bool { @way_to_vacancy([node]) is not none }

// Gives the fragment one of these nodes. Returns false, and changes nothing, if it can't fit.
pub fn Matching.add(edit self, cell: Cell, take options: List<NodeId>) -> Bool {
  way = @way_to_vacancy(options) else return false
  var moving = Tenant { cell, options }
  for node in way { moving = @tenants.put(node, moving) else break }

  true
}

// Finds nodes that lead from one of these to a vacant one, where each tenant can move to the next.
fn Matching.way_to_vacancy(self, starts: [NodeId]) -> List<NodeId>? {
  // The search is breadth first, and this map is its queue too.
  var reached_from = Map<NodeId, NodeId?>(), next = 0
  for node in starts { reached_from[node] = none }

  while next < reached_from.size {
    node = reached_from.key_at(next)
    tenant = @tenants.get(node) else {
      var way: List<NodeId> = [node]
      while reached_from[way[way.size - 1]] is some(earlier) { way.push(earlier) }
      return way.reversed()
    }

    for option in tenant.options {
      if not reached_from.has(option) { reached_from[option] = node }
    }

    next += 1
  }

  none
}
