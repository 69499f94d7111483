import ./cluster { NodeId }
import ./fixtures { cell, node }
import ./grid { Shape }
import ./piece { Piece }

fn network_with(faults: Faults) -> Network {
  var rng = random.new(1)
  original = backup.generate(Shape { rows: 2, columns: 2 }, 1, 1, edit rng)
  Network.new(faults, rng, proof_only(original))
}

// Sends messages that are numbered from 0.
fn Network.send_numbers(edit self, count: Size) {
  for number in 0..count {
    @send(Envelope {
      from: :node(node(0, 0)),
      to: :coordinator,
      message: :rebuilt(cell(number, 0)),
    })
  }
}

fn Network.numbers_by(edit self, deadline: Duration) -> List<Size> {
  var numbers = List<Size>()
  while @next_arrival(deadline) is some(envelope) {
    if envelope.message is :rebuilt(numbered) { numbers.push(numbered.row) }
  }

  numbers
}

test "with no faults, each message arrives once and in time, but not in order" {
  var network = network_with(Faults {})
  network.send_numbers(100)
  numbers = network.numbers_by(longest_usual_delay)
  expect numbers.sorted() == List.filled_by(100, number => number) and not numbers.is_sorted()
}

test "the faults that the network counts are those that happen" (faults: Faults) {
  var network = network_with(faults)
  network.send_numbers(100)
  prompt = network.numbers_by(longest_usual_delay)
  tardy = network.numbers_by(longest_usual_delay + longest_extra_delay)
  traffic = network.traffic
  expect network.is_empty() and traffic.sent == 100
  expect Set.of(prompt + tardy).size == 100 - traffic.lost
  expect prompt.size + tardy.size == 100 - traffic.lost + traffic.duplicated
  expect tardy.size <= traffic.late
}

test "each fault happens about as often as it's asked to" {
  var network = network_with(Faults { loss: 50, duplicate: 20, late: 10 })
  network.send_numbers(10_000)
  _ = network.numbers_by(longest_usual_delay)
  expect 4800 < network.traffic.lost < 5200
  expect 900 < network.traffic.duplicated < 1100
  expect 500 < network.numbers_by(2s).size < 700
}

fn Network.send_piece(edit self, from: NodeId, to: NodeId) {
  piece = Piece.empty(10, proof_only([]))
  @send(Envelope { from: :node(from), to: :node(to), message: :piece(cell(0, 0), :row, piece) })
}

test "a piece that leaves its rack loads two links, even if it's lost" {
  var network = network_with(Faults { loss: 100 })
  network.send_piece(node(0, 0), node(0, 1))
  network.send_piece(node(0, 0), node(1, 0))
  network.send_piece(node(2, 0), node(1, 0))
  expect network.traffic.bytes_within_racks == 10 and network.traffic.bytes_between_racks == 20
  expect network.traffic.bytes_by_link == Map.of_pairs([(0, 10), (1, 20), (2, 10)])
}
