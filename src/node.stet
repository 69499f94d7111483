// The rules that every node follows, as a repair's new home or as one of its helpers.
//
// A repair is a tree. The home asks each source in its own rack, and one source in each other rack.
// That one asks its neighbors, and sends a single combined piece over the rack's link. Whoever asks
// a question repeats it until it's answered.
import ./backup { Backup }
import ./cluster { NodeId }
import ./grid { Axis, Cell, Count, Shape }
import ./messages { Address, Envelope, Message, Request }
import ./parity { Fragment }
import ./piece { Piece }

pub type Node {
  pub readonly id: NodeId,
  pub readonly disk: Map<Cell, Fragment> = Map(),
  pub readonly original: ProofOnly<Backup>,
  shape: Shape,
  grid_count: Size,
  fragment_size: Count,
  jobs: Map<Cell, Job> = Map(),  // By target. A node has at most one part in each repair.
}
  // Every fragment on the disk matches the original byte for byte.
  claim every cell, bytes in @disk { @original.matches(cell, bytes) }
  claim every target, job in @jobs { job.request.target == target and job.is_genuine(@original) }
  claim @shape == @original.shape and @grid_count == @original.grids.size
  claim @fragment_size == @original.fragment_size

// A request that's waiting for pieces.
type Job {
  request: Request,
  asker: Address,
  purpose: Purpose,
  sum: Piece,
  is_overdue: Bool = false,
}

type Purpose = keep | pass_on

spec fn Job.is_genuine(self, original: Backup) -> Bool {
  original.has(@request.target)
    and @sum.members == original.members(@request.target, @request.axis)
    and @sum.bytes.size == original.fragment_size
}

// Starts with the backup's fragments for these cells, and knows nothing of the others.
pub fn Node.new(id: NodeId, original: Backup, cells: [Cell]) -> Node {
  claim result.id == id and result.original == original and result.is_idle()
  claim every cell: Cell {
    result.disk.has(cell) == cells.has(cell) and result.is_given(cell) == cells.has(cell)
  }

  var disk = Map<Cell, Fragment>()
  for cell in cells { disk[cell] = original.fragment(cell) }

  Node {
    id,
    disk,
    original: proof_only(original),
    shape: original.shape,
    grid_count: original.grids.size,
    fragment_size: original.fragment_size,
  }
}

// The fragment is on its disk, or it has taken an order to rebuild it.
pub spec fn Node.is_given(self, cell: Cell) -> Bool {
  @disk.has(cell) or (@jobs.get(cell) is some(job) and job.purpose is :keep)
}

// No two of the fragments that it has been given share a row or a column.
pub spec fn Node.has_no_neighbors(self) -> Bool {
  every a: Cell {
    every b: Cell {
      if @is_given(a) and @is_given(b) { not a.is_neighbor_of(b) }
    }
  }
}

pub fn Node.is_idle(self) -> Bool { @jobs.is_empty() }

// For each repair, these messages ask any rack but the asker's for at most one piece. A helper is
// asked only for what's in its own rack, so it has no need to ask another.
pub spec fn asks_each_rack_once(messages: [Envelope], asker: NodeId) -> Bool {
  every sent in messages {
    if sent.message is :gather(request) {
      sent.to is :node(helper) and request.sources.all(source => source.node.rack == helper.rack)
    }
  }
    and every a in 0..messages.size {
      every b in 0..a { not ask_same_link(messages[a], messages[b], asker) }
    }
}

spec fn ask_same_link(a: Envelope, b: Envelope, asker: NodeId) -> Bool {
  (a.message, b.message) is (:gather(first), :gather(second))
    and first.target == second.target
    and (a.to, b.to) is (:node(one), :node(other))
    and one.rack == other.rack
    and one.rack != asker.rack
}

// Handles one message, and returns those to send.
pub fn Node.receive(edit self, envelope: Envelope) -> List<Envelope> {
  proved require envelope.is_genuine(@original)
  claim @original == old @original and result.all(sent => sent.is_genuine(@original))

  // A fragment is reported as rebuilt only when it's on the disk, and it stays there.
  claim every sent in result {
    if sent.message is :rebuilt(cell) { @disk.has(cell) }
  }

  claim every cell, _ in old @disk { @disk.has(cell) }

  // It keeps only what it's ordered to rebuild, and gives no such orders itself.
  claim every cell: Cell {
    if @is_given(cell) {
      (old self).is_given(cell) or (envelope.message is :rebuild(order) and order.target == cell)
    }
  }

  claim result.all(sent => sent.message is not :rebuild(_))
  claim asks_each_rack_once(result, @id)

  job = match envelope.message {
    :rebuild(request) if @disk.has(request.target) => {
      return [letter(@id, envelope.from, :rebuilt(request.target))]
    }
    :rebuild(request) | :gather(request) if @jobs.has(request.target) => return []
    :rebuild(request) => @start(request, envelope.from, :keep)
    :gather(request) => @start(request, envelope.from, :pass_on)
    :piece(target, axis, piece) => return @add_piece(target, axis, piece)
    :rebuilt(_) => panic("only the coordinator is told of a finished repair")
  }

  if job.is_complete() { return [@finish(job)] }
  questions = job.questions(@id)
  @jobs[job.request.target] = job
  questions
}

// Call this at regular intervals. It asks again for pieces that have taken a whole interval.
pub fn Node.tick(edit self) -> List<Envelope> {
  claim @original == old @original and identical(@disk, old @disk)
  claim @is_idle() == (old self).is_idle()
  claim every cell: Cell { @is_given(cell) == (old self).is_given(cell) }
  claim result.all(sent => sent.message is :gather(_)) and asks_each_rack_once(result, @id)

  var questions = List<Envelope>()
  for _, edit job in @jobs {
    invariant asks_each_rack_once(questions, @id)
    invariant every sent in questions {
      sent.message is :gather(request) and not _rest.has(request.target)
    }

    if job.is_overdue { questions.append(job.questions(@id)) }
    job.is_overdue = true
  }

  questions
}

// Begins a job with what's on this node's own disk.
fn Node.start(self, request: Request, asker: Address, purpose: Purpose) -> Job {
  require request.target.grid < @grid_count and @shape.has(request.target)
  claim result.request == request and result.purpose == purpose and result.is_genuine(@original)

  spec members = @original.members(request.target, request.axis)
  line = @shape.line_through(request.target, request.axis)
  var sum = Piece.empty(@fragment_size, proof_only(members))
  for source in request.sources {
    if source.node != @id { continue }
    fragment = @disk.get(line.member(source.position))
      else panic("a repair starts only when all its inputs exist")
    _ = sum.add(Piece.of(source.position, fragment, proof_only(members)))
  }

  Job { request, asker, purpose, sum }
}

fn Node.add_piece(edit self, target: Cell, axis: Axis, piece: Piece) -> List<Envelope> {
  proved require piece.members == @original.members(target, axis)
  claim @original == old @original and result.all(sent => sent.is_genuine(@original))
  claim every sent in result {
    if sent.message is :rebuilt(cell) { @disk.has(cell) }
  }

  claim every cell, _ in old @disk { @disk.has(cell) }
  claim every cell: Cell {
    if @is_given(cell) { (old self).is_given(cell) }
  }

  claim result.all(sent => sent.message is :piece(_, _, _) | :rebuilt(_))

  var job = @jobs.swap_remove(target) else return []  // The job has already finished.
  if job.request.axis != axis { panic("all the pieces of a repair come from one line") }
  _ = job.sum.add(piece)  // This refuses a second copy.
  if job.is_complete() { return [@finish(job)] }
  @jobs[target] = job
  []
}

// A helper forgets its piece once it's sent. If that gets lost, the helper will be asked again.
fn Node.finish(edit self, take job: Job) -> Envelope {
  proved require job.is_genuine(@original)
  claim @original == old @original and result.is_genuine(@original)
  claim if result.message is :rebuilt(cell) { @disk.has(cell) }
  claim every cell: Cell {
    @disk.has(cell)
      == ((old @disk).has(cell) or (old job.purpose is :keep and cell == old job.request.target))
  }

  claim identical(@jobs, old @jobs) and result.message is :piece(_, _, _) | :rebuilt(_)

  Request { target, axis, .. } = job.request
  if job.purpose is :pass_on { return letter(@id, job.asker, :piece(target, axis, job.sum)) }

  // The line XORs to zero, so the XOR of its other members is the target.
  proof backup.line_is_balanced(@original, target, axis)
  if not job.sum.recreates(target.position(axis), @shape.line_through(target, axis).length) {
    panic("an order to rebuild names every other member of the line")
  }

  @disk[target] = job.sum.bytes
  letter(@id, job.asker, :rebuilt(target))
}

fn Job.is_complete(self) -> Bool {
  @request.sources.all(source => @sum.positions.has(source.position))
}

// Asks for what's still missing: from each neighbor in the rack, and from each other rack as a
// whole.
fn Job.questions(self, asker: NodeId) -> List<Envelope> {
  claim result.all(sent => sent.message is :gather(request) and request.target == @request.target)
  claim asks_each_rack_once(result, asker)

  missing = @request.sources.filter(source => not @sum.positions.has(source.position))
  groups = missing.group_by(source => {
    if source.node.rack == asker.rack { source.node } else { NodeId { ..source.node, slot: 0 } }
  })

  groups.map((_, sources) => {
    request = Request { target: @request.target, axis: @request.axis, sources }
    letter(asker, :node(sources[0].node), :gather(request))
  })
}

fn letter(from: NodeId, to: Address, take message: Message) -> Envelope {
  Envelope { from: :node(from), to, message }
}
