// Runs the coordinator and the nodes against the simulated network.
import ./backup { Backup }
import ./cluster { NodeId }
import ./coordinator { Coordinator }
import ./grid { Cell }
import ./messages { Envelope }
import ./network { Network }
import ./node { Node }

// A repair takes six messages in a row, so without faults it's never overdue.
const tick_interval = network.longest_usual_delay * 10

pub type Simulation {
  pub readonly nodes: Map<NodeId, Node>,
  pub readonly network: Network,
  coordinator: Coordinator,
  busy: Set<NodeId> = Set(),  // The nodes that are waiting for pieces. Only they need ticks.
}
  claim every _, each in @nodes { each.original == @network.original }

// Starts a node for each of `holdings`, and runs until all is quiet or the time is up.
pub fn run(
  original: Backup,
  holdings: Map<NodeId, List<Cell>>,
  take coordinator: Coordinator,
  take network: Network,
  time_limit: Duration,
) -> Simulation {
  proved require network.original == original

  // Whatever the network does, every fragment on every disk matches the original byte for byte.
  claim every _, each in result.nodes {
    every cell, bytes in each.disk { original.matches(cell, bytes) }
  }

  var nodes = Map<NodeId, Node>()
  for id, cells in holdings { nodes[id] = Node.new(id, original, cells) }

  var simulation = Simulation { nodes, network, coordinator }
  while simulation.network.now < time_limit and not simulation.is_quiet() {
    simulation.tick()
    simulation.deliver_until(min(simulation.network.now + tick_interval, time_limit))
  }

  simulation
}

pub fn Simulation.holds(self, id: NodeId, cell: Cell) -> Bool {
  @nodes.get(id) is some(holder) and holder.disk.has(cell)
}

fn Simulation.is_quiet(self) -> Bool {
  @network.is_empty() and @coordinator.is_idle() and @busy.is_empty()
}

fn Simulation.tick(edit self) {
  claim @network.original == old @network.original

  @send_all(@coordinator.tick())
  for id in @busy.keys() { @send_all(@nodes[id].tick()) }
}

fn Simulation.deliver_until(edit self, deadline: Duration) {
  claim @network.original == old @network.original

  while @network.next_arrival(deadline) is some(envelope) {
    replies = match envelope.to {
      :coordinator => @coordinator.receive(envelope)
      :node(id) => {
        sent = @nodes[id].receive(envelope)
        if @nodes[id].is_idle() { @busy.swap_remove(id) } else { @busy.add(id) }
        sent
      }
    }

    @send_all(replies)
  }
}

fn Simulation.send_all(edit self, take envelopes: List<Envelope>) {
  proved require envelopes.all(envelope => envelope.is_genuine(@network.original))
  claim @network.original == old @network.original

  for envelope in take envelopes {
    @check_inputs(envelope)
    @network.send(envelope)
  }
}

// The coordinator goes by what it's been told. This holds each of its orders up to the real disks.
fn Simulation.check_inputs(self, envelope: Envelope) {
  :rebuild(order) = envelope.message else return
  line = @coordinator.shape.line_through(order.target, order.axis)
  if not order.sources.all(source => @holds(source.node, line.member(source.position))) {
    panic("a repair starts only when all its inputs exist")
  }
}
