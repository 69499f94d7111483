// Carries out a plan. It orders each repair once its inputs exist, and repeats the order until the
// new home reports that it's done.
import ./grid { Axis, Cell, Count, Shape }
import ./messages { Envelope, Request }
import ./planner { Repair }

pub type Coordinator {
  pub readonly shape: Shape,
  pub readonly missing: Set<Cell>,  // Lost, and not yet reported as rebuilt.
  pub readonly plan: ProofOnly<List<Repair>>,
  max_running: Count,
  queue: Deque<Repair>,
  blocked: Map<Cell, List<Repair>> = Map(),  // By an input that they're waiting for.
  running: Map<Cell, Running> = Map(),       // By target.
}
  claim every _, each in @running {
    has_inputs(@missing, @shape, each.repair.target, each.repair.axis)
  }
  claim @running.size <= @max_running
  claim every method { @shape == old @shape and identical(@plan, old @plan) }
  claim every repair in @queue { @plan.has(repair) }
  claim every _, repairs in @blocked { repairs.all(repair => @plan.has(repair)) }
  claim every _, each in @running { @plan.has(each.repair) }

type Running { repair: Repair, is_overdue: Bool = false }

// Nothing but the target is missing from its row or column.
pub spec fn has_inputs(missing: Set<Cell>, shape: Shape, target: Cell, axis: Axis) -> Bool {
  line = shape.line_through(target, axis)
  every position in 0..line.length {
    line.member(position) == target or not missing.has(line.member(position))
  }
}

// It orders a repair whose inputs all exist.
pub spec fn is_safe_order(envelope: Envelope, missing: Set<Cell>, shape: Shape) -> Bool {
  envelope.message is :rebuild(request) and has_inputs(missing, shape, request.target, request.axis)
}

// It orders one of these repairs, just as that was planned.
pub spec fn is_planned_order(envelope: Envelope, plan: [Repair]) -> Bool {
  plan.any(repair => is_order_for(envelope, repair))
}

pub spec fn is_order_for(envelope: Envelope, repair: Repair) -> Bool {
  envelope.to is :node(home)
    and home == repair.home
    and envelope.message is :rebuild(request)
    and request.target == repair.target
    and request.axis == repair.axis
    and request.sources == repair.sources
}

// `lost` includes the fragments that have no repair. The repairs can be in any order.
pub fn Coordinator.new(
  shape: Shape,
  lost: [Cell],
  repairs: [Repair],
  max_running: Count,
) -> Coordinator {
  claim every cell in lost { result.missing.has(cell) }
  claim result.shape == shape and result.plan == repairs

  Coordinator {
    shape,
    missing: Set.of(lost),
    plan: proof_only(repairs),
    max_running,
    queue: Deque.of(copy repairs),
  }
}

// There's no repair under way, and none that could start.
pub fn Coordinator.is_idle(self) -> Bool { @running.is_empty() and @queue.is_empty() }

// Handles a home's report, and returns the orders for the repairs that can now start.
pub fn Coordinator.receive(edit self, envelope: Envelope) -> List<Envelope> {
  claim result.all(sent => is_safe_order(sent, @missing, @shape))
  claim result.all(sent => is_planned_order(sent, @plan))

  // A fragment counts as missing until it's reported as rebuilt.
  claim every cell in old @missing {
    @missing.has(cell) or (envelope.message is :rebuilt(reported) and reported == cell)
  }

  :rebuilt(cell) = envelope.message else panic("the coordinator is only sent reports")
  if @running.swap_remove(cell) is none { return [] }  // It was reported before.
  @missing.swap_remove(cell)
  for repair in (@blocked.swap_remove(cell) else []) { @queue.push_front(repair) }
  @start_repairs()
}

// Call this at the start, and then at regular intervals. It repeats the orders that have taken a
// whole interval, and starts what it can.
pub fn Coordinator.tick(edit self) -> List<Envelope> {
  claim result.all(sent => is_safe_order(sent, @missing, @shape))
  claim result.all(sent => is_planned_order(sent, @plan))
  claim identical(@missing, old @missing)

  var orders = List<Envelope>()
  for _, edit each in @running {
    if each.is_overdue { orders.push(order_for(each.repair)) }
    each.is_overdue = true
  }

  orders + @start_repairs()
}

fn Coordinator.start_repairs(edit self) -> List<Envelope> {
  claim result.all(sent => is_safe_order(sent, @missing, @shape))
  claim result.all(sent => is_planned_order(sent, @plan))
  claim identical(@missing, old @missing)

  var orders = List<Envelope>()
  while @running.size < @max_running {
    repair = @queue.pop_front() else break
    if missing_input(@missing, @shape, repair) is some(input) {
      @blocked.get_or_insert(input, []).push(repair)
    } else {
      orders.push(order_for(repair))
      @running[repair.target] = Running { repair }
    }
  }

  orders
}

fn missing_input(missing: Set<Cell>, shape: Shape, repair: Repair) -> Cell? {
  claim (result is none) == has_inputs(missing, shape, repair.target, repair.axis)

  line = shape.line_through(repair.target, repair.axis)
  for position in 0..line.length {
    member = line.member(position)
    if member != repair.target and missing.has(member) { return member }
  }

  none
}

fn order_for(repair: Repair) -> Envelope {
  request = Request { target: repair.target, axis: repair.axis, sources: repair.sources }
  Envelope { from: :coordinator, to: :node(repair.home), message: :rebuild(request) }
}
