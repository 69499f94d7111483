// The racks, and the nodes in them. Each node has one disk.
import ./grid { Count }

pub data NodeId { rack: Size, slot: Size }

pub NodeId is Shown {
  fn text(self) -> Text { "r{@rack}n{@slot}" }
}

pub data Cluster { racks: Count, nodes_per_rack: Count }

pub fn Cluster.size(self) -> Size { @racks * @nodes_per_rack }

// Numbers the nodes rack by rack.
pub fn Cluster.node_at(self, index: Size) -> NodeId {
  claim result.rack * @nodes_per_rack + result.slot == index

  NodeId { rack: index / @nodes_per_rack, slot: index % @nodes_per_rack }
}

pub fn Cluster.nodes(self) -> List<NodeId> { List.filled_by(@size(), index => @node_at(index)) }

expect Cluster { racks: 2, nodes_per_rack: 2 }.nodes().map(node => node.text()).join(" ")
  == "r0n0 r0n1 r1n0 r1n1"
