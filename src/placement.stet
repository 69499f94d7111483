// Which node holds each fragment of every grid. Only proofs use this.
import ./cluster { NodeId }
import ./grid { Cell, Shape }
import ./layout { Layout }
import ./planner { Repair }
import ./safety { Safety }

pub spec data Placement { layouts: List<Layout> }

// It has a layout for each of that many grids, in order.
pub spec fn Placement.covers(self, grid_count: Int, shape: Shape) -> Bool {
  @layouts.size == grid_count
    and every grid, layout in @layouts { layout.grid == grid and layout.shape == shape }
}

pub spec fn Placement.home(self, cell: Cell) -> NodeId? {
  if cell.grid < @layouts.size
      and @layouts[cell.grid].grid == cell.grid
      and @layouts[cell.grid].shape.has(cell) {
    @layouts[cell.grid].homes[cell.row][cell.column]
  } else {
    none
  }
}

// The repair reads and writes where this says.
pub spec fn Placement.calls_for(self, repair: Repair) -> Bool {
  repair.target.grid < @layouts.size and repair.follows(@layouts[repair.target.grid])
}

// There's a verdict for each grid, and it's the right one.
pub spec fn Placement.is_judged_by(self, verdicts: [Safety]) -> Bool {
  verdicts.size == @layouts.size
    and every grid, each in verdicts { each.is_true_of(@layouts[grid]) }
}

pub spec fn Placement.with_grid(self, layout: Layout) -> Placement {
  Placement { layouts: @layouts + [layout] }
}

pub proof fn keeps_neighbors_apart(homes: Placement, a: Cell, b: Cell) {
  require a.is_neighbor_of(b) and homes.home(a) is not none
  claim homes.home(a) != homes.home(b)

  layout.neighbors_differ(homes.layouts[a.grid], a, b)
}
