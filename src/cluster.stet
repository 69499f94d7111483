// The racks, and the nodes in them. Each node has one disk.
import ./grid { Count }

pub data NodeId { rack: Size, slot: Size }

pub NodeId is Shown {
  fn text(self) -> Text { "r{@rack}n{@slot}" }
}

pub data Cluster { racks: Count, nodes_per_rack: Count }

pub fn Cluster.size(self) -> Size { @racks * @nodes_per_rack }

pub spec fn Cluster.has(self, node: NodeId) -> Bool {
  node.rack < @racks and node.slot < @nodes_per_rack
}

// Numbers the nodes rack by rack.
pub fn Cluster.node_at(self, index: Size) -> NodeId {
  claim result.rack * @nodes_per_rack + result.slot == index

  NodeId { rack: index / @nodes_per_rack, slot: index % @nodes_per_rack }
}

pub fn Cluster.nodes(self) -> List<NodeId> {
  claim every node: NodeId { result.has(node) == @has(node) }
  claim result.all_distinct(node => node) and result.size == @racks * @nodes_per_rack

  nodes = List.filled_by(@size(), index => @node_at(index))
  prove every node: NodeId {
    if @has(node) { nodes.has(node) }
  } by {
    prove nodes[node.rack * @nodes_per_rack + node.slot] == node
  }

  nodes
}

// Finds the rack that's called r2, say.
pub fn Cluster.rack_called(self, name: Str) -> Size? {
  number_below(@racks, try name.strip_prefix("r"))
}

// Finds the node that's called r2n5, say.
pub fn Cluster.node_called(self, name: Str) -> NodeId? {
  (rack, slot) = name.cut('n')
  NodeId { rack: try @rack_called(rack), slot: try number_below(@nodes_per_rack, try slot) }
}

// Returns the node with this name, or all the nodes in the rack with this name, or else no nodes.
pub fn Cluster.nodes_called(self, name: Str) -> List<NodeId> {
  if @node_called(name) is some(node) { return [node] }
  rack = @rack_called(name) else return []
  List.filled_by(@nodes_per_rack, slot => NodeId { rack, slot })
}

// Reads a number only as the report would write it, with no sign and no leading zero.
fn number_below(limit: Count, digits: Str) -> Size? {
  if digits.size > 1 and digits.starts_with("0") { return none }
  number = try Size.of(try digits.parse_digits(10))
  if number < limit { number } else { none }
}

expect Cluster { racks: 2, nodes_per_rack: 2 }.nodes().map(node => node.text()).join(" ")
  == "r0n0 r0n1 r1n0 r1n1"

test "a name means one node or one rack, and not those whose names start with it" {
  cluster = Cluster { racks: 12, nodes_per_rack: 12 }
  expect cluster.nodes_called("r1n1") == [NodeId { rack: 1, slot: 1 }]
  expect cluster.nodes_called("r1") == List.filled_by(12, slot => NodeId { rack: 1, slot })
  expect cluster.nodes_called(each("", "r", "r12", "r1n12", "r1n", "1", "r01", "r1n01")).is_empty()
}

test "a node is called by just the name that the report gives it" {
  cluster = Cluster { racks: 11, nodes_per_rack: 12 }
  expect cluster.nodes().all(node => cluster.node_called(node.text()) == node)
  expect cluster.node_called(each("", "r1", "r1n", "rn1", "r11n0", "r0n12", "r01n0", "r1n+1"))
    == none
  expect cluster.node_called(each("R1n1", "r1n1n1", "r99999999999999999999n0")) == none
}

test "a rack is called by just the name that the report gives it" {
  cluster = Cluster { racks: 11, nodes_per_rack: 1 }
  expect cluster.rack_called("r0") == 0 and cluster.rack_called("r10") == 10
  expect cluster.rack_called(each("", "r", "1", "r11", "r01", "r+1", "R1", "r1n", "r1n0")) == none
}
