import ./fixtures { cell, node }

// A chain in a grid of 3 by 3. The first two repairs read only survivors, and the last needs both.
const first = cell(0, 0)
const second = cell(0, 2)
const last = cell(0, 1)

fn repair(target: Cell, axis: Axis) -> Repair {
  Repair { target, axis, sources: [], home: node(0, 0), stage: 1 }
}

fn chain(max_running: Count) -> Coordinator {
  repairs = [repair(last, :row), repair(first, :column), repair(second, :column)]
  Coordinator.new(Shape { rows: 3, columns: 3 }, [first, second, last], repairs, max_running)
}

fn targets(orders: [Envelope]) -> List<Cell> {
  orders.filter_map(order => if order.message is :rebuild(request) { request.target } else { none })
}

fn Coordinator.hear(edit self, rebuilt: Cell) -> List<Cell> {
  targets(@receive(Envelope {
    from: :node(node(0, 0)),
    to: :coordinator,
    message: :rebuilt(rebuilt),
  }))
}

test "a repair waits for all its inputs, and a repeated report doesn't stand in for one" {
  var coordinator = chain(8)
  expect targets(coordinator.tick()) == [first, second]
  expect coordinator.hear(first).is_empty()
  expect coordinator.hear(first).is_empty()
  expect coordinator.hear(second) == [last]
  expect not coordinator.is_idle()
  expect coordinator.hear(last).is_empty()
  expect coordinator.is_idle() and coordinator.missing.is_empty()
}

test "an order is repeated once it has taken a whole interval" {
  var coordinator = chain(8)
  _ = coordinator.tick()
  expect coordinator.tick().is_empty()
  _ = coordinator.hear(first)
  expect targets(coordinator.tick()) == [second]
}

test "only so many repairs run at once" {
  var coordinator = chain(1)
  expect targets(coordinator.tick()) == [first]
  expect coordinator.hear(first) == [second]
  expect coordinator.hear(second) == [last]
}
