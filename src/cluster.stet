// The racks, and the nodes in them. Each node has one disk.
import ./grid { Count }

pub data NodeId { rack: Size, slot: Size }

pub NodeId is Shown {
  fn text(self) -> Text { "r{@rack}n{@slot}" }
}

pub data Cluster { racks: Count, nodes_per_rack: Count }

pub fn Cluster.size(self) -> Size { @racks * @nodes_per_rack }

pub spec fn Cluster.has(self, node: NodeId) -> Bool {
  node.rack < @racks and node.slot < @nodes_per_rack
}

// Numbers the nodes rack by rack.
pub fn Cluster.node_at(self, index: Size) -> NodeId {
  claim result.rack * @nodes_per_rack + result.slot == index

  NodeId { rack: index / @nodes_per_rack, slot: index % @nodes_per_rack }
}

pub fn Cluster.nodes(self) -> List<NodeId> {
  claim every node: NodeId { result.has(node) == @has(node) }
  claim result.all_distinct(node => node) and result.size == @racks * @nodes_per_rack

  nodes = List.filled_by(@size(), index => @node_at(index))
  prove every node: NodeId {
    if @has(node) { nodes.has(node) }
  } by {
    prove nodes[node.rack * @nodes_per_rack + node.slot] == node
  }

  nodes
}

// Returns the node that's called r2n5, say, or all the nodes in r2. Any other name matches none.
pub fn Cluster.named(self, name: Str) -> List<NodeId> {
  @nodes().filter(node => name == node.text() or name == "r{node.rack}")
}

// Finds the rack that's called r2, say.
pub fn Cluster.rack_called(self, name: Str) -> Size? { @node_called("{name}n0")?.rack }

// Finds one node by its name, without looking through them all.
pub fn Cluster.node_called(self, name: Str) -> NodeId? {
  (rack, slot) = (try name.strip_prefix("r")).cut('n')
  node = NodeId {
    rack: try Size.of(try rack.parse_digits(10)),
    slot: try Size.of(try (try slot).parse_digits(10)),
  }

  if node.rack < @racks and node.slot < @nodes_per_rack and name == node.text() {
    node
  } else {
    none
  }
}

expect Cluster { racks: 2, nodes_per_rack: 2 }.nodes().map(node => node.text()).join(" ")
  == "r0n0 r0n1 r1n0 r1n1"

test "a name means one node or one rack, and not those whose names start with it" {
  cluster = Cluster { racks: 12, nodes_per_rack: 12 }
  expect cluster.named("r1n1") == [NodeId { rack: 1, slot: 1 }]
  expect cluster.named("r1") == List.filled_by(12, slot => NodeId { rack: 1, slot })
  expect cluster.named(each("", "r", "r12", "r1n12", "r1n", "1")).is_empty()
}

test "a node is called by just the name that the report gives it" {
  cluster = Cluster { racks: 11, nodes_per_rack: 12 }
  expect cluster.nodes().all(node => cluster.node_called(node.text()) == node)
  expect cluster.node_called(each("", "r1", "r1n", "rn1", "r11n0", "r0n12", "r01n0", "r1n+1"))
    == none
  expect cluster.node_called(each("R1n1", "r1n1n1", "r99999999999999999999n0")) == none
}

test "so is a rack" {
  cluster = Cluster { racks: 11, nodes_per_rack: 1 }
  expect cluster.rack_called("r0") == 0 and cluster.rack_called("r10") == 10
  expect cluster.rack_called(each("", "r", "1", "r11", "r01", "r+1", "R1", "r1n", "r1n0")) == none
}
