// Decides how each grid's homes are to be chosen.
//
// If every failed disk has a spare to stand in for it, the first layout is simply brought back.
// Otherwise fragments choose in turn, and one that's safe on a spare can take a place that a later
// one needed. So a grid that has to end up rack-safe is rehearsed, and falls back if it wouldn't.
import ./cluster { Cluster, NodeId }
import ./grid { Cell }
import ./layout { Layout }
import ./planner { Guide, Planner }
import ./risks { Risks }
import ./safety

// A drawn grid has at most two of a fragment's neighbors in its rack, so with this many working
// nodes there, the fragment can always return.
const nodes_for_return = 3

// The spare for each failed disk.
type StandIns = Map<NodeId, NodeId>

// A drill follows just one of these.
type Strategy =
  | cheapest
  | safest
  | stand_ins(StandIns)

  // Falls back on leaving each fragment room to return to its rack. That takes a drawn layout, and
  // enough nodes in every rack. The crowded racks have enough only with their spares.
  | safest_or_returning(crowded: Set<Size>)

  // Falls back on the homes that another planner gives the same drill without its spares. If there
  // are stand-ins, they come first, for each grid that wasn't exposed to begin with.
  | safest_or_without_spares(other: Planner, stand_ins: StandIns?)

pub type Policy { failed: Set<NodeId>, strategy: Strategy }

pub fn Policy.new(
  cluster: Cluster,
  failed: Set<NodeId>,
  spares: Set<NodeId>,
  rack_safe: Bool,
  is_drawn: Bool,
) -> Policy {
  stand_ins = pair_up(failed, spares)
  strategy: Strategy = if stand_ins is some(pairs) and (is_drawn or not rack_safe) {
    :stand_ins(pairs)
  } else if not rack_safe {
    :cheapest
  } else if spares.is_empty() {
    :safest
  } else {
    survivors = cluster.nodes().filter(id => not failed.has(id))
    if is_drawn and crowded_racks(cluster, survivors + spares.keys()).is_empty() {
      :safest_or_returning(crowded_racks(cluster, survivors))
    } else {
      :safest_or_without_spares(Planner.new(survivors), stand_ins)
    }
  }

  Policy { failed, strategy }
}

// Pairs each rack's failed disks with its spares, lowest first. Returns none if any has too few.
fn pair_up(failed: Set<NodeId>, spares: Set<NodeId>) -> StandIns? {
  spares_by_rack = in_order_by_rack(spares)
  var stand_ins = Map<NodeId, NodeId>()
  for rack, disks in in_order_by_rack(failed) {
    for at, disk in disks { stand_ins[disk] = try (try spares_by_rack.get(rack)).get(at) }
  }

  stand_ins
}

fn in_order_by_rack(nodes: Set<NodeId>) -> Map<Size, List<NodeId>> {
  nodes.keys().sorted_by(id => id.slot).group_by(id => id.rack)
}

// Returns the racks in which these nodes are too few for every fragment to return.
fn crowded_racks(cluster: Cluster, nodes: [NodeId]) -> Set<Size> {
  var counts = List.filled(cluster.racks, 0), racks = Set<Size>()
  for id in nodes { counts[id.rack] += 1 }
  for rack, count in counts {
    if count < nodes_for_return { racks.add(rack) }
  }

  racks
}

// Takes each grid's first layout in turn, just before the planner plans that grid.
pub fn Policy.guide_for(edit self, first: Layout, edit planner: Planner) -> Guide {
  claim every id: NodeId { planner.can_use(id) == (old planner).can_use(id) }

  match edit @strategy {
    :cheapest => :cheapest
    :safest => safest(first, @failed)
    :stand_ins(stand_ins) => onto_stand_ins(first, stand_ins)
    :safest_or_returning(crowded) => {
      usual = safest(first, @failed)
      last = planner.rehearse(after_failures(first, @failed), usual)
      if safety.assess(last) is not :exposed(_) { return usual }
      :safest(Risks.with_room_to_return(first, @failed, crowded))
    }
    :safest_or_without_spares(other, stand_ins) => {
      // The other planner has to see every grid, since its choices depend on its earlier ones.
      fallback = safe_homes(edit other, first, @failed)

      // Bringing back an exposed layout would waste the chance to make it safe.
      if stand_ins is some(pairs) and safety.assess(first) is not :exposed(_) {
        return onto_stand_ins(first, pairs)
      }

      usual = safest(first, @failed)
      homes = fallback else return usual
      last = planner.rehearse(after_failures(first, @failed), usual)
      if is_whole_and_safe(last) { usual } else { :assigned(homes) }
    }
  }
}

fn safest(first: Layout, failed: Set<NodeId>) -> Guide { :safest(Risks.new(first, failed)) }

fn onto_stand_ins(first: Layout, stand_ins: StandIns) -> Guide {
  var homes = Map<Cell, NodeId>()
  for cell in first.shape.cells(first.grid) {
    if first.home(cell) is some(disk) and stand_ins.get(disk) is some(spare) { homes[cell] = spare }
  }

  :assigned(homes)
}

// Plans the grid for safety, and returns the new homes if they make it whole and safe.
fn safe_homes(edit planner: Planner, first: Layout, failed: Set<NodeId>) -> Map<Cell, NodeId>? {
  var last = after_failures(first, failed)
  repairs = planner.plan(edit last, safest(first, failed))
  if is_whole_and_safe(last) { Map.of(repairs, each => (each.target, each.home)) } else { none }
}

fn after_failures(take first: Layout, failed: Set<NodeId>) -> Layout {
  first.lose(failed)
  first
}

fn is_whole_and_safe(last: Layout) -> Bool { last.is_whole() and safety.assess(last) is :rack_safe }
