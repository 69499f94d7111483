// Decides how each grid's homes are to be chosen.
//
// With --rack-safe, a fragment that's safe on a spare can still take a place that a later one
// needed. So a grid that has to end up rack-safe is rehearsed, and has a fallback if it wouldn't.
import ./cluster { Cluster, NodeId }
import ./layout { Layout }
import ./planner { Guide, Planner }
import ./risks { Risks }
import ./safety

// A drawn grid has at most two of a fragment's neighbors in its rack, so with this many working
// nodes there, the fragment can always return.
const nodes_for_return = 3

// Whether homes are chosen for safety, and if so, whether the first layout was drawn for it too.
pub type Aim = least_traffic | safe_homes | safe_layout

pub type Policy {
  aim: Aim,
  failed: Set<NodeId>,

  // If every fragment of a drawn grid could return to its rack, the racks that need spares for it.
  crowded: Set<Size>? = none,

  // Otherwise, this plans the same drill without its spares. It has to see every grid, since its
  // choices depend on the work that it has already given out.
  without_spares: Planner? = none,
}

pub fn Policy.new(aim: Aim, cluster: Cluster, failed: Set<NodeId>, spares: Set<NodeId>) -> Policy {
  var policy = Policy { aim, failed }
  if aim is :least_traffic or spares.is_empty() { return policy }

  survivors = cluster.nodes().filter(id => not failed.has(id))
  if aim is :safe_layout and crowded_racks(cluster, survivors + spares.keys()).is_empty() {
    policy.crowded = crowded_racks(cluster, survivors)
  } else {
    policy.without_spares = Planner.new(survivors)
  }

  policy
}

// Returns the racks in which these nodes are too few for every fragment to return.
fn crowded_racks(cluster: Cluster, nodes: [NodeId]) -> Set<Size> {
  var counts = List.filled(cluster.racks, 0), racks = Set<Size>()
  for id in nodes { counts[id.rack] += 1 }
  for rack, count in counts {
    if count < nodes_for_return { racks.add(rack) }
  }

  racks
}

// Takes each grid's first layout in turn, just before the planner plans that grid.
pub fn Policy.guide_for(edit self, first: Layout, edit planner: Planner) -> Guide {
  claim every id: NodeId { planner.can_use(id) == (old planner).can_use(id) }

  if @aim is :least_traffic { return :cheapest }

  var damaged = copy first
  damaged.lose(@failed)
  usual = Guide.safest(Risks.new(first, @failed))
  if edit @without_spares is some(other) {
    var baseline = copy damaged
    repairs = other.plan(edit baseline, usual)
    if is_whole_and_safe(baseline) and not is_whole_and_safe(planner.rehearse(damaged, usual)) {
      return :assigned(Map.of(repairs, repair => (repair.target, repair.home)))
    }
  }

  if @crowded is some(crowded) and safety.assess(planner.rehearse(damaged, usual)) is :exposed(_) {
    return :safest(Risks.new(first, @failed, :room_to_return(crowded)))
  }

  usual
}

fn is_whole_and_safe(last: Layout) -> Bool { last.is_whole() and safety.assess(last) is :rack_safe }
