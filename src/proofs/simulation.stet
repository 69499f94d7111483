part of simulation

// An order that's safe by the coordinator's records is safe by the disks.
proof fn orders_are_sound(
  orders: [Envelope],
  sender: Coordinator,
  nodes: Map<NodeId, Node>,
  homes: Placement,
) {
  require orders.all(sent => coordinator.is_safe_order(sent, sender.missing, sender.shape))
  require orders.all(sent => coordinator.is_planned_order(sent, sender.plan))
  require sender.plan.all(repair => homes.calls_for(repair))
  require homes.layouts.all(layout => layout.shape == sender.shape)
  require lists_every_gap(sender.missing, nodes, homes)
  claim orders.all(sent => sent.message is :rebuild(_) and goes_home(sent, homes))
  claim orders.all(sent => is_true_of_disks(sent, nodes, sender.shape, homes))

  prove every sent in orders { is_true_of_disks(sent, nodes, sender.shape, homes) } by {
    if sent.message is :rebuild(order) {
      order_has_inputs(order, sender.missing, nodes, sender.shape, homes)
    }
  }
}

proof fn order_has_inputs(
  order: Request,
  missing: Set<Cell>,
  nodes: Map<NodeId, Node>,
  shape: Shape,
  homes: Placement,
) {
  require order.target.grid < homes.layouts.size and homes.layouts[order.target.grid].shape == shape
  require planner.are_inputs(
    order.sources,
    homes.layouts[order.target.grid],
    order.target,
    order.axis,
  )
  require coordinator.has_inputs(missing, shape, order.target, order.axis)
  require lists_every_gap(missing, nodes, homes)
  claim inputs_exist(order, nodes, shape)

  line = shape.line_through(order.target, order.axis)
  prove every source in order.sources {
    is_on_disk(nodes, source.node, line.member(source.position))
  } by {
    input_is_not_missing(missing, shape, order.target, order.axis, source.position)
  }
}

proof fn input_is_not_missing(
  missing: Set<Cell>,
  shape: Shape,
  target: Cell,
  axis: Axis,
  position: Size,
) {
  require coordinator.has_inputs(missing, shape, target, axis)
  require position < shape.line_through(target, axis).length and position != target.position(axis)
  claim not missing.has(shape.line_through(target, axis).member(position))
}
