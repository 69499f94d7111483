import random
import ./fixtures { cell, node }
import ./planner { Source }

// These tests rebuild the first fragment in a row of five, on r0n0. Of the others, one is in the
// home's rack and three are in rack 1.
const home = node(0, 0)
const target = cell(0, 0)
const holders = [node(0, 1), node(1, 0), node(1, 1), node(1, 2)]

fn original() -> Backup {
  var rng = random.new(1)
  backup.generate(Shape { rows: 2, columns: 5 }, 8, 1, edit rng)
}

fn fresh_nodes() -> Map<NodeId, Node> {
  var nodes = Map.of_pairs([(home, Node.new(home, original(), []))])
  for index, id in holders { nodes[id] = Node.new(id, original(), [cell(0, index + 1)]) }
  nodes
}

fn order() -> Envelope {
  sources = List.filled_by(4, index => Source { position: index + 1, node: holders[index] })
  message: Message = :rebuild(Request { target, axis: :row, sources })
  Envelope { from: :coordinator, to: :node(home), message }
}

fn deliver(edit nodes: Map<NodeId, Node>, envelope: Envelope) -> List<Envelope> {
  if envelope.to is :node(id) { nodes[id].receive(envelope) } else { [] }
}

// Delivers these messages and all that follow from them, in order, and returns them all.
fn settle(edit nodes: Map<NodeId, Node>, take log: List<Envelope>) -> List<Envelope> {
  var next = 0
  while next < log.size {
    log.append(deliver(edit nodes, log[next]))
    next += 1
  }

  log
}

fn summary(envelope: Envelope) -> Text {
  to = if envelope.to is :node(id) { id.text() } else { "coordinator" }
  match envelope.message {
    :rebuild(_) => "rebuild to {to}"
    :gather(request) => "gather {request.sources.map(source => source.position)} to {to}"
    :piece(_, _, piece) => "piece {piece.positions.keys()} to {to}"
    :rebuilt(_) => "rebuilt to {to}"
  }
}

test "a rack's three fragments cross to the home as one piece" {
  var nodes = fresh_nodes()
  expect settle(edit nodes, [order()]).map(sent => summary(sent)) == [
    "rebuild to r0n0",
    "gather [1] to r0n1",
    "gather [2, 3, 4] to r1n0",
    "piece [1] to r0n0",
    "gather [3] to r1n1",
    "gather [4] to r1n2",
    "piece [3] to r1n0",
    "piece [4] to r1n0",
    "piece [2, 3, 4] to r0n0",
    "rebuilt to coordinator",
  ]
  expect nodes[home].disk[target] == original().fragment(target)

  // The order comes again if the report is lost. That costs no more work.
  expect deliver(edit nodes, order()).map(sent => summary(sent)) == ["rebuilt to coordinator"]
}

test "a piece that arrives twice counts once, and only what's missing is asked for again" {
  var nodes = fresh_nodes()
  questions = deliver(edit nodes, order())
  answer = deliver(edit nodes, questions[0])[0]
  for _ in 0..2 { expect deliver(edit nodes, answer).is_empty() }

  expect nodes[home].tick().is_empty()
  again = nodes[home].tick()
  expect again.map(sent => summary(sent)) == ["gather [2, 3, 4] to r1n0"]
  _ = settle(edit nodes, again)
  expect nodes[home].disk[target] == original().fragment(target)
}

// Any message that was ever sent can arrive at any time, any number of times, or never.
type Step = deliver(u8) | deliver_newest | tick

test "whatever the network does, the right bytes are stored once it behaves" (steps: List<Step>) {
  var nodes = fresh_nodes(), sent: List<Envelope> = [order()]
  for step in steps {
    match step {
      :deliver(pick) => sent.append(deliver(edit nodes, sent[Int(pick) % sent.size]))
      :deliver_newest => sent.append(deliver(edit nodes, sent[sent.size - 1]))
      :tick => for _, edit each in nodes { sent.append(each.tick()) }
    }
  }

  var retries: List<Envelope> = [order()]
  for _, edit each in nodes { retries.append(each.tick() + each.tick()) }
  _ = settle(edit nodes, retries)
  expect nodes[home].disk[target] == original().fragment(target)
  expect nodes.all((_, each) => each.is_idle() and each.disk.size == 1)
}
