// A simulated network that loses, duplicates, delays and reorders messages, and measures traffic.
import random
import ./backup { Backup }
import ./messages { Envelope }

pub const longest_usual_delay = 10ms
const longest_extra_delay = 1s

pub type Percent = Int where 0 <= it <= 100

// The chance of each fault, for each message.
pub data Faults { loss: Percent = 0, duplicate: Percent = 0, late: Percent = 0 }

// Bytes are those of pieces, counted each time that a node sends one, whatever becomes of it.
pub data Traffic {
  sent: Int = 0,
  lost: Int = 0,
  duplicated: Int = 0,
  late: Int = 0,
  bytes_within_racks: Int = 0,
  bytes_between_racks: Int = 0,
  bytes_by_link: Map<Size, Int> = Map(),  // What entered or left each rack.
}

pub type Network {
  pub readonly now: Duration = 0s,
  pub readonly traffic: Traffic = Traffic {},
  pub readonly original: ProofOnly<Backup>,
  faults: Faults,
  rng: random.Rng,
  in_flight: Heap<Flight> = Heap(),
}
  claim every flight in @in_flight.items() { flight.envelope.is_genuine(@original) }

type Flight { arrival: Duration, envelope: Envelope }

fn arrives_first(a: Flight, b: Flight) -> Bool { a.arrival < b.arrival }

pub fn Network.new(faults: Faults, rng: random.Rng, original: ProofOnly<Backup>) -> Network {
  claim result.original == original and result.carried().is_empty()

  Network { faults, rng, original }
}

// The messages that are on their way.
pub spec fn Network.carried(self) -> [Envelope] {
  @in_flight.items().map(flight => flight.envelope)
}

pub spec fn is_among(envelope: Envelope, others: [Envelope]) -> Bool {
  others.any(other => identical(other, envelope))
}

pub fn Network.is_empty(self) -> Bool { @in_flight.is_empty() }

pub fn Network.send(edit self, take envelope: Envelope) {
  proved require envelope.is_genuine(@original)
  claim @original == old @original
  claim every each in @carried() {
    identical(each, old envelope) or is_among(each, (old self).carried())
  }

  @traffic.count(envelope)
  if @rng.below(100) < @faults.loss {
    @traffic.lost += 1
    return
  }

  if @rng.below(100) < @faults.duplicate {
    @traffic.duplicated += 1
    @launch(envelope)
  }

  @launch(envelope)
}

// Moves the clock to the next arrival and returns it, or to the deadline if there's none by then.
pub fn Network.next_arrival(edit self, deadline: Duration) -> Envelope? {
  claim @original == old @original
  claim if result is some(envelope) { envelope.is_genuine(@original) }

  // It never makes a message up, or alters one.
  claim if result is some(envelope) { is_among(envelope, (old self).carried()) }
  claim every each in @carried() { is_among(each, (old self).carried()) }

  if @in_flight.peek() is some(first) and first.arrival <= deadline {
    flight = @in_flight.pop(arrives_first) else panic("there's a message in flight")
    @now = flight.arrival
    return flight.envelope
  }

  @now = deadline
  none
}

fn Network.launch(edit self, take envelope: Envelope) {
  proved require envelope.is_genuine(@original)
  claim @original == old @original
  claim every each in @carried() {
    identical(each, old envelope) or is_among(each, (old self).carried())
  }

  var arrival = @now + Duration.from_ms(@rng.between(1, longest_usual_delay.ms()))
  if @rng.below(100) < @faults.late {
    @traffic.late += 1
    arrival += Duration.from_ms(@rng.between(1, longest_extra_delay.ms()))
  }

  @in_flight.push(Flight { arrival, envelope }, arrives_first)
}

fn Traffic.count(edit self, envelope: Envelope) {
  @sent += 1
  (:node(from), :node(to)) = (envelope.from, envelope.to) else return
  :piece(_, _, piece) = envelope.message else return
  if from.rack == to.rack {
    @bytes_within_racks += piece.bytes.size
  } else {
    @bytes_between_racks += piece.bytes.size
    for rack in [from.rack, to.rack] { @bytes_by_link.get_or_insert(rack, 0) += piece.bytes.size }
  }
}
