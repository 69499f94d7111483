// Runs the coordinator and the nodes against the simulated network.
part proofs/simulation

import ./backup { Backup }
import ./cluster { NodeId }
import ./coordinator { Coordinator }
import ./grid { Axis, Cell, Shape }
import ./messages { Envelope, Request }
import ./network { Network }
import ./node { Node }
import ./placement { Placement }
import ./planner

// A repair takes six messages in a row, so without faults it's never overdue.
const tick_interval = network.longest_usual_delay * 10

pub type Simulation {
  pub readonly nodes: Map<NodeId, Node>,
  pub readonly network: Network,
  coordinator: Coordinator,
  busy: Set<NodeId> = Set(),  // The nodes that are waiting for pieces. Only they need ticks.
  pub readonly homes: ProofOnly<Placement>,  // Where the plan puts each fragment.
}
  claim every _, each in @nodes { each.original == @network.original }
  claim every id, each in @nodes { each.is_idle() or @busy.has(id) }

  // A node is given only the fragments that the plan has for it.
  claim every id, each in @nodes {
    every cell: Cell {
      if each.is_given(cell) { @homes.home(cell) == id }
    }
  }
  claim @coordinator.plan.all(repair => @homes.calls_for(repair))
  claim @network.carried().all(envelope => goes_home(envelope, @homes))

  // The coordinator's records are never ahead of the disks, and nor is any message.
  claim @homes.layouts.all(layout => layout.shape == @coordinator.shape)
  claim lists_every_gap(@coordinator.missing, @nodes, @homes)
  claim @network.carried()
    .all(envelope => is_true_of_disks(envelope, @nodes, @coordinator.shape, @homes))

  // No node comes or goes, and no disk loses a fragment.
  claim every method { is_kept(old @nodes, @nodes) and @homes == old @homes }

// If it's an order to rebuild a fragment, it's addressed to that fragment's planned home.
spec fn goes_home(envelope: Envelope, homes: Placement) -> Bool {
  if envelope.message is :rebuild(order) {
    envelope.to is :node(id) and homes.home(order.target) == id
  }
}

// Whatever isn't listed as missing is on the disk where the plan has it.
spec fn lists_every_gap(missing: Set<Cell>, nodes: Map<NodeId, Node>, homes: Placement) -> Bool {
  every cell: Cell {
    if homes.home(cell) is some(id) { missing.has(cell) or is_on_disk(nodes, id, cell) }
  }
}

// An order's inputs are all there, and so is a fragment that's reported as rebuilt.
spec fn is_true_of_disks(
  envelope: Envelope,
  nodes: Map<NodeId, Node>,
  shape: Shape,
  homes: Placement,
) -> Bool {
  match envelope.message {
    :rebuild(order) => inputs_exist(order, nodes, shape)
    :rebuilt(cell) => homes.home(cell) is some(id) and is_on_disk(nodes, id, cell)
    :gather(_) | :piece(_, _, _) => true
  }
}

// The order names every other member of the line, and each is on the disk of the node that it
// names.
spec fn inputs_exist(order: Request, nodes: Map<NodeId, Node>, shape: Shape) -> Bool {
  line = shape.line_through(order.target, order.axis)
  every source in order.sources { is_on_disk(nodes, source.node, line.member(source.position)) }
    and every position in 0..line.length {
      line.member(position) == order.target
        or order.sources.any(source => source.position == position)
    }
}

pub spec fn is_on_disk(nodes: Map<NodeId, Node>, id: NodeId, cell: Cell) -> Bool {
  nodes.get(id) is some(holder) and holder.disk.has(cell)
}

spec fn is_kept(before: Map<NodeId, Node>, after: Map<NodeId, Node>) -> Bool {
  every id: NodeId { after.has(id) == before.has(id) } and every id: NodeId {
    every cell: Cell {
      if is_on_disk(before, id, cell) { is_on_disk(after, id, cell) }
    }
  }
}

// Starts a node for each of `holdings`, and runs until all is quiet or the time is up.
pub fn run(
  original: Backup,
  holdings: Map<NodeId, List<Cell>>,
  take coordinator: Coordinator,
  take network: Network,
  time_limit: Duration,
  homes: ProofOnly<Placement>,
) -> Simulation {
  proved require network.original == original and network.carried().is_empty()
  proved require every id, cells in holdings { cells.all(cell => homes.home(cell) == id) }
  proved require coordinator.plan.all(repair => homes.calls_for(repair))
  proved require homes.layouts.all(layout => layout.shape == coordinator.shape)

  // The coordinator starts out knowing of every fragment that isn't where the plan has it.
  proved require every cell: Cell {
    if homes.home(cell) is some(id) {
      coordinator.missing.has(cell) or (holdings.has(id) and holdings[id].has(cell))
    }
  }

  // That includes those that have no repair.
  proved require every cell: Cell {
    if original.has(cell) and homes.home(cell) is none { coordinator.missing.has(cell) }
  }

  claim result.homes == homes
  claim every id: NodeId { result.nodes.has(id) == holdings.has(id) }

  // No node is given two fragments from the same row or column.
  claim every _, each in result.nodes { each.has_no_neighbors() }

  // Every fragment that survived is still on its disk.
  claim every id, cells in holdings { cells.all(cell => is_on_disk(result.nodes, id, cell)) }

  // Whatever the network does, every fragment on every disk matches the original byte for byte.
  claim every _, each in result.nodes {
    every cell, bytes in each.disk { original.matches(cell, bytes) }
  }

  // It stops early only if no message is on its way, and nobody has any work in hand.
  claim if result.network.now < time_limit {
    result.network.carried().is_empty()
      and result.coordinator.is_idle()
      and every _, each in result.nodes { each.is_idle() }
  }

  var nodes = Map<NodeId, Node>()
  for id, cells in holdings {
    invariant every done: NodeId {
      nodes.has(done) == (holdings.has(done) and not _rest.has(done))
    }

    invariant every done, each in nodes {
      each.original == original and each.is_idle() and every cell: Cell {
        each.disk.has(cell) == holdings[done].has(cell)
          and each.is_given(cell) == holdings[done].has(cell)
      }
    }

    nodes[id] = Node.new(id, original, cells)
  }

  var simulation = Simulation { nodes, network, coordinator, homes }
  spec started = simulation
  while simulation.network.now < time_limit and not simulation.is_quiet() {
    invariant is_kept(started.nodes, simulation.nodes) and simulation.homes == homes

    simulation.tick()
    simulation.deliver_until(min(simulation.network.now + tick_interval, time_limit))
  }

  prove every _, each in simulation.nodes { each.has_no_neighbors() } by {
    prove every a: Cell {
      every b: Cell {
        if each.is_given(a) and each.is_given(b) and a.is_neighbor_of(b) { false }
      }
    } by {
      placement.keeps_neighbors_apart(homes, a, b)
    }
  }

  simulation
}

pub fn Simulation.holds(self, id: NodeId, cell: Cell) -> Bool {
  @nodes.get(id) is some(holder) and holder.disk.has(cell)
}

fn Simulation.is_quiet(self) -> Bool {
  @network.is_empty() and @coordinator.is_idle() and @busy.is_empty()
}

fn Simulation.tick(edit self) {
  claim @network.original == old @network.original

  orders = @coordinator.tick()
  proof orders_are_sound(orders, @coordinator, @nodes, @homes)
  @send_all(orders)
  for id in @busy.keys() { @send_all(@nodes[id].tick()) }
}

fn Simulation.deliver_until(edit self, deadline: Duration) {
  claim @network.original == old @network.original

  while @network.next_arrival(deadline) is some(envelope) {
    replies = match envelope.to {
      :coordinator => {
        orders = @coordinator.receive(envelope)
        proof orders_are_sound(orders, @coordinator, @nodes, @homes)
        orders
      }
      :node(id) => {
        sent = @nodes[id].receive(envelope)
        if @nodes[id].is_idle() { @busy.swap_remove(id) } else { @busy.add(id) }
        sent
      }
    }

    @send_all(replies)
  }
}

fn Simulation.send_all(edit self, take envelopes: List<Envelope>) {
  proved require envelopes.all(envelope => envelope.is_genuine(@network.original))
  proved require envelopes.all(envelope => goes_home(envelope, @homes))

  // A repair starts only when all its inputs exist.
  proved require envelopes.all(
    envelope => is_true_of_disks(envelope, @nodes, @coordinator.shape, @homes)
  )
  claim @network.original == old @network.original
  claim identical(@nodes, old @nodes) and identical(@coordinator, old @coordinator)

  for envelope in take envelopes {
    @check_inputs(envelope)
    @network.send(envelope)
  }
}

// The coordinator goes by what it's been told. This holds each of its orders up to the real disks.
fn Simulation.check_inputs(self, envelope: Envelope) {
  :rebuild(order) = envelope.message else return
  line = @coordinator.shape.line_through(order.target, order.axis)
  if not order.sources.all(source => @holds(source.node, line.member(source.position))) {
    panic("a repair starts only when all its inputs exist")
  }
}
