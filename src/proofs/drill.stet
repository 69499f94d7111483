// What stays true of a plan as each grid is added to it.
part of drill

spec fn is_held(holdings: Map<NodeId, List<Cell>>, id: NodeId, cell: Cell) -> Bool {
  holdings.get(id) is some(cells) and cells.has(cell)
}

// Each fragment is lost if its node has failed, and otherwise stays there. No node has any others.
spec fn Plan.records_failures(self, failed: Set<NodeId>) -> Bool {
  @lost.all_distinct(cell => cell)
    and every cell: Cell {
      @lost.has(cell) == (@first.home(cell) is some(id) and failed.has(id))
    }
    and every cell: Cell {
      if @last().home(cell) is not none { @first.home(cell) is not none }
    }
    and every cell: Cell {
      if @first.home(cell) is some(id) and not failed.has(id) {
        is_held(@holdings, id, cell) and @last().home(cell) == id
      }
    }
    and every cell: Cell {
      every id: NodeId {
        if is_held(@holdings, id, cell) { @first.home(cell) == id }
      }
    }
}

// Each repair has a lost fragment of its own, and puts it on a working node.
spec fn Plan.has_sound_repairs(self) -> Bool {
  @repairs.all_distinct(repair => repair.target) and every repair in @repairs {
    @last().calls_for(repair) and @lost.has(repair.target) and @holdings.has(repair.home)
  }
}

// The losses are the lost fragments that have no repair, each listed under its own grid.
spec fn Plan.explains_losses(self) -> Bool {
  every cell in @lost {
    @repairs.any(repair => repair.target == cell) or @losses.any(left => left.has(cell))
  }
    and every left in @losses {
      block_each_other(left.unrecoverable) and every cell: Cell {
        if left.has(cell) {
          cell.grid == left.grid and @lost.has(cell) and @last().home(cell) is none
        }
      }
    }
}

// These repairs' fragments have no homes any more, and nothing else has changed.
spec fn keeps_all_but(repairs: [Repair], before: [Layout], after: [Layout]) -> Bool {
  after.size == before.size
    and every grid, each in after {
      each.grid == before[grid].grid and each.shape == before[grid].shape
    }
    and every cell: Cell {
      Placement { layouts: after }.home(cell)
        == if repairs.any(repair => repair.target == cell) {
          none
        } else {
          Placement { layouts: before }.home(cell)
        }
    }
}
