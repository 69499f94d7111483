// Whether a grid could be rebuilt after the loss of a whole rack.
part proofs/safety

import ./grid { Cell }
import ./layout { Layout }
import ./losses { is_recoverable }

pub type Safety =
  | rack_safe
  | exposed(List<Size>)  // Losing any one of these racks would make it unrecoverable.
  | unrecoverable

// The racks that the grid is exposed to, lowest first.
pub fn Safety.threats(self) -> List<Size> {
  match self {
    :exposed(racks) => racks
    :rack_safe | :unrecoverable => []
  }
}

// The fragment is lost, or it's in this rack.
pub spec fn is_gone(cell: Cell, layout: Layout, rack: Size?) -> Bool {
  cell.grid == layout.grid
    and layout.shape.has(cell)
    and if layout.homes[cell.row][cell.column] is some(node) { node.rack == rack }
}

// Some order of repairs would make the grid whole, after the loss of this rack or of none.
pub spec fn survives(layout: Layout, rack: Size?) -> Bool {
  any order: List<Cell> { rebuilds(order, layout, rack) }
}

pub spec fn rebuilds(order: [Cell], layout: Layout, rack: Size?) -> Bool {
  losses.is_repair_order(order, order)
    and every cell: Cell { order.has(cell) == is_gone(cell, layout, rack) }
}

pub spec fn Safety.is_true_of(self, layout: Layout) -> Bool {
  match self {
    :rack_safe => survives(layout, none) and every rack: Size { survives(layout, rack) }
    :exposed(racks) => survives(layout, none)
      and not racks.is_empty()
      and racks.all_distinct(rack => rack)
      and every rack: Size { racks.has(rack) == not survives(layout, rack) }
    :unrecoverable => not survives(layout, none)
  }
}

pub spec fn is_deadlock_in(stuck: [Cell], layout: Layout, rack: Size) -> Bool {
  losses.block_each_other(stuck) and stuck.all(cell => is_gone(cell, layout, rack))
}

// No fragments would block each other if this rack were lost.
pub spec fn has_no_deadlock_in(layout: Layout, rack: Size) -> Bool {
  every stuck: List<Cell> {
    if is_deadlock_in(stuck, layout, rack) { stuck.is_empty() }
  }
}

pub fn assess(layout: Layout) -> Safety {
  claim result.is_true_of(layout)
  claim if every rack: Size { has_no_deadlock_in(layout, rack) } { result is :rack_safe }

  lost = layout.lost()
  proof survives_if_recoverable(layout, none, lost)
  prove if has_no_deadlock_in(layout, 0) { losses.has_no_deadlock(lost) }
  if not losses.can_rebuild(lost, layout.shape) { return :unrecoverable }

  var racks = List<Size>()
  by_rack = layout.shape.cells(layout.grid).group_by(cell => layout.home(cell)?.rack)
  for key, cells in by_rack {
    invariant racks.all_distinct(rack => rack) and every rack: Size {
      racks.has(rack) == (by_rack.has(rack) and not _rest.has(rack) and not survives(layout, rack))
    }

    invariant if every rack: Size { has_no_deadlock_in(layout, rack) } { racks.is_empty() }

    rack = key else continue
    gone = cells + copy lost
    proof survives_if_recoverable(layout, rack, gone)
    prove if has_no_deadlock_in(layout, rack) { losses.has_no_deadlock(gone) }
    if not losses.can_rebuild(gone, layout.shape) { racks.push(rack) }
  }

  prove every rack: Size {
    if not by_rack.has(rack) { survives(layout, rack) }
  } by {
    survives_if_recoverable(layout, rack, lost)
  }

  if racks.is_empty() { :rack_safe } else { :exposed(racks.sorted()) }
}
