part of planner

// With as many nodes as a row and a column have cells between them, there's always a home.
pub proof fn enough_nodes_leave_no_repair(planner: Planner, planned: Layout, working: [NodeId]) {
  require every cell: Cell {
    if planned.lacks(cell) { planner.must_leave(cell, planned) }
  }

  require working.all_distinct(id => id) and working.all(id => planner.can_use(id))
  claim if working.size >= planned.shape.span() { planned.is_stuck() }

  prove every cell: Cell {
    if planned.lacks(cell) and planner.has_no_home_for(cell, planned) {
      working.size < planned.shape.span()
    }
  } by {
    layout.few_are_ruled_out(planned, cell, working)
  }
}
