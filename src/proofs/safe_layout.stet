part of safe_layout

proof fn racks_of_one_node_are_safe(drawn: Layout) {
  require every cell: Cell { not drawn.lacks(cell) }
  require drawn.uses_slots_below(1)
  claim every rack: Size { has_no_deadlock_in(drawn, rack) }

  prove every rack: Size { has_no_deadlock_in(drawn, rack) } by {
    prove every stuck: List<Cell> {
      if safety.is_deadlock_in(stuck, drawn, rack) { stuck.is_empty() }
    } by {
      lone_nodes_never_block(drawn, stuck, rack)
    }
  }
}

proof fn lone_nodes_never_block(drawn: Layout, stuck: [Cell], rack: Size) {
  require losses.block_each_other(stuck)
  require every cell in stuck { drawn.holds(cell, NodeId { rack, slot: 0 }) }
  claim stuck.is_empty()
}
