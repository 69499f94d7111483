// Decides how each grid's homes are to be chosen.
//
// If every failed disk has a spare to stand in for it, the first layout is simply brought back.
// Otherwise fragments choose in turn, and one that's safe on a spare can take a place that a later
// one needed. So a grid that has to end up rack-safe is rehearsed, and falls back if it wouldn't.
import ./cluster { Cluster, NodeId }
import ./grid { Cell }
import ./layout { Layout }
import ./planner { Guide, Planner }
import ./risks { Risks }
import ./safety

// A drawn grid has at most two of a fragment's neighbors in its rack, so with this many working
// nodes there, the fragment can always return.
const nodes_for_return = 3

// Whether homes are chosen for safety, and if so, whether the first layout was drawn for it too.
pub type Aim = least_traffic | safe_homes | safe_layout

pub type Policy {
  aim: Aim,
  failed: Set<NodeId>,
  stand_ins: Map<NodeId, NodeId>?,  // The spare for each failed disk, if they all have one.

  // If every fragment of a drawn grid could return to its rack, the racks that need spares for it.
  crowded: Set<Size>? = none,

  // If that can't be relied on, this plans the same drill without its spares. It has to see every
  // grid, since its choices depend on the work that it has already given out.
  without_spares: Planner? = none,
}

pub fn Policy.new(aim: Aim, cluster: Cluster, failed: Set<NodeId>, spares: Set<NodeId>) -> Policy {
  var policy = Policy { aim, failed, stand_ins: pair_up(failed, spares) }
  if aim is :least_traffic or spares.is_empty() { return policy }
  if aim is :safe_layout and policy.stand_ins is not none { return policy }  // No grid is at risk.

  survivors = cluster.nodes().filter(id => not failed.has(id))
  if aim is :safe_layout and crowded_racks(cluster, survivors + spares.keys()).is_empty() {
    policy.crowded = crowded_racks(cluster, survivors)
  } else {
    policy.without_spares = Planner.new(survivors)
  }

  policy
}

// Pairs each rack's failed disks with its spares, lowest first. Returns none if any has too few.
fn pair_up(failed: Set<NodeId>, spares: Set<NodeId>) -> Map<NodeId, NodeId>? {
  spares_by_rack = in_order_by_rack(spares)
  var stand_ins = Map<NodeId, NodeId>()
  for rack, disks in in_order_by_rack(failed) {
    for at, disk in disks { stand_ins[disk] = try (try spares_by_rack.get(rack)).get(at) }
  }

  stand_ins
}

fn in_order_by_rack(nodes: Set<NodeId>) -> Map<Size, List<NodeId>> {
  nodes.keys().sorted_by(id => id.slot).group_by(id => id.rack)
}

// Returns the racks in which these nodes are too few for every fragment to return.
fn crowded_racks(cluster: Cluster, nodes: [NodeId]) -> Set<Size> {
  var counts = List.filled(cluster.racks, 0), racks = Set<Size>()
  for id in nodes { counts[id.rack] += 1 }
  for rack, count in counts {
    if count < nodes_for_return { racks.add(rack) }
  }

  racks
}

// Takes each grid's first layout in turn, just before the planner plans that grid.
pub fn Policy.guide_for(edit self, first: Layout, edit planner: Planner) -> Guide {
  claim every id: NodeId { planner.can_use(id) == (old planner).can_use(id) }

  fallback = @safe_homes_without_spares(first)
  if @homes_on_stand_ins(first) is some(homes) { return :assigned(homes) }
  if @aim is :least_traffic { return :cheapest }

  usual = Guide.safest(Risks.new(first, @failed))
  if fallback is none and @crowded is none { return usual }

  rehearsed = planner.rehearse(after_failures(first, @failed), usual)
  if fallback is some(homes) and not is_whole_and_safe(rehearsed) { return :assigned(homes) }
  if @crowded is some(crowded) and safety.assess(rehearsed) is :exposed(_) {
    return :safest(Risks.new(first, @failed, :room_to_return(crowded)))
  }

  usual
}

// Returns each lost fragment's stand-in, if this grid has them.
fn Policy.homes_on_stand_ins(self, first: Layout) -> Map<Cell, NodeId>? {
  stand_ins = try @stand_ins

  // Bringing back an exposed layout would waste the chance to make it safe.
  if @aim is :safe_homes and safety.assess(first) is :exposed(_) { return none }

  var homes = Map<Cell, NodeId>()
  for cell in first.shape.cells(first.grid) {
    if first.home(cell) is some(disk) and stand_ins.get(disk) is some(spare) { homes[cell] = spare }
  }

  homes
}

// Plans the next grid without the spares, and returns the homes if they make it whole and safe.
fn Policy.safe_homes_without_spares(edit self, first: Layout) -> Map<Cell, NodeId>? {
  edit other = @without_spares else return none
  var last = after_failures(first, @failed)
  repairs = other.plan(edit last, :safest(Risks.new(first, @failed)))
  if is_whole_and_safe(last) { Map.of(repairs, each => (each.target, each.home)) } else { none }
}

fn after_failures(take first: Layout, failed: Set<NodeId>) -> Layout {
  first.lose(failed)
  first
}

fn is_whole_and_safe(last: Layout) -> Bool { last.is_whole() and safety.assess(last) is :rack_safe }
