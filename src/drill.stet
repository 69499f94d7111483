// One whole exercise: back data up, fail some disks, plan, rebuild, and inspect the result.
part proofs/drill

import random
import ./backup { Backup }
import ./cluster { Cluster, NodeId }
import ./coordinator { Coordinator }
import ./grid { Axis, Cell, Count, Line, Shape }
import ./layout { Layout }
import ./losses { Losses, block_each_other, is_beyond_repair }
import ./network { Faults, Network, Traffic }
import ./node { Node }
import ./placement { Placement }
import ./planner { Guide, Planner, Repair, enough_nodes_leave_no_repair }
import ./policy { Policy }
import ./safe_layout
import ./safety { Safety }
import ./simulation { Simulation, is_on_disk }
import ./random_layout

pub data Drill {
  cluster: Cluster,
  shape: Shape,
  grid_count: Size,
  fragment_size: Count,
  failed: Set<NodeId>,
  faults: Faults,
  max_running: Count,
  time_limit: Duration,
  seed: Int,
  given: List<Layout>? = none,  // Where the fragments start out, if that isn't left to chance.
  rack_safe: Bool = false,      // Whether to choose homes that survive the loss of a rack.
  spares: Set<NodeId> = Set(),  // Empty nodes that are plugged in after the failures.
}
  where spares.all(id => id.slot >= cluster.nodes_per_rack and not failed.has(id)),
    if given is some(layouts) {
      layouts.size == grid_count and every grid, each in layouts {
        each.grid == grid
          and each.shape == shape
          and each.is_whole()
          and each.uses_slots_below(cluster.nodes_per_rack)
      }
    }

// Each lost fragment is in exactly one of `restored`, `unfinished` and `losses`.
pub data Outcome {
  lost_count: Size,
  on_spares: Size = 0,  // How many of the restored fragments are on spares.
  restored: List<Repair>,
  unfinished: List<Repair>,  // These were planned, but the time ran out.
  losses: List<Losses>,
  traffic: Traffic,
  safety_before: List<Safety>,  // Of each grid, before any disk failed.
  safety_after: List<Safety>,   // At the end, when whatever wasn't restored counts as lost.

  // What really happened, for the claims to hold the rest up to.
  first: ProofOnly<Placement> = proof_only(Placement { layouts: [] }),  // Before the failures.
  lost: ProofOnly<List<Cell>> = proof_only([]),
  nodes: ProofOnly<Map<NodeId, Node>> = proof_only(Map()),             // As they were at the end.
  last: ProofOnly<Placement> = proof_only(Placement { layouts: [] }),  // What those nodes have.
}

pub fn Outcome.is_complete(self) -> Bool { @restored.size == @lost_count }

// Each use of chance has a stream of its own, so that other faults leave the same layout and plan.
pub type Chance = contents | placement | failures | delivery

pub fn rng_for(seed: Int, purpose: Chance) -> random.Rng { random.stream(seed, Int(purpose)) }

// What's left after the failures, and what to do about it.
data Plan {
  holdings: Map<NodeId, List<Cell>>,
  lost: List<Cell> = [],
  repairs: List<Repair> = [],
  losses: List<Losses> = [],
  safety_before: List<Safety> = [],
  layouts: List<Layout> = [],                                           // After all the repairs.
  first: ProofOnly<Placement> = proof_only(Placement { layouts: [] }),  // Before the failures.
}

spec fn Plan.last(self) -> Placement { Placement { layouts: @layouts } }

pub spec fn Drill.has(self, cell: Cell) -> Bool { cell.grid < @grid_count and @shape.has(cell) }

pub spec fn Drill.is_working(self, id: NodeId) -> Bool {
  (@cluster.has(id) and not @failed.has(id)) or @spares.has(id)
}

pub spec fn Drill.has_enough_nodes(self) -> Bool {
  @cluster.nodes().filter(id => not @failed.has(id)).size + @spares.size >= @shape.span()
}

pub spec fn Drill.draws_for_safety(self) -> Bool { @rack_safe and @given is none }

pub fn Drill.run(self) -> Outcome {
  // Every fragment had a home, and those on the failed nodes are the ones that count as lost.
  claim every cell: Cell { (result.first.home(cell) is not none) == @has(cell) }
  claim every cell: Cell {
    result.lost.has(cell) == (result.first.home(cell) is some(id) and @failed.has(id))
  }

  claim result.lost.all_distinct(cell => cell) and result.lost_count == result.lost.size

  // Only working nodes have anything, and none has two fragments from the same row or column.
  claim every id: NodeId { result.nodes.has(id) == @is_working(id) }
  claim every _, each in result.nodes { each.has_no_neighbors() }

  // A fragment that wasn't lost is still where it was.
  claim every cell: Cell {
    if result.first.home(cell) is some(id) and not @failed.has(id) {
      is_on_disk(result.nodes, id, cell)
    }
  }

  // Nothing is reported as restored unless it was lost and is on a working disk, and nothing twice.
  claim result.restored.all_distinct(repair => repair.target)
  claim every repair in result.restored {
    result.lost.has(repair.target)
      and @is_working(repair.home)
      and is_on_disk(result.nodes, repair.home, repair.target)
  }

  claim every repair in result.unfinished {
    not is_on_disk(result.nodes, repair.home, repair.target)
  }

  // No lost fragment goes unreported.
  claim every cell in result.lost {
    result.restored.any(repair => repair.target == cell)
      or result.unfinished.any(repair => repair.target == cell)
      or result.losses.any(left => left.has(cell))
  }

  // What's reported as unrecoverable or short of homes was lost, and is on no disk.
  claim every left in result.losses {
    every cell: Cell {
      if left.has(cell) {
        result.lost.has(cell) and every _, each in result.nodes { not each.disk.has(cell) }
      }
    }
  }

  // A fragment is called unrecoverable only if no order of repairs would bring it back.
  claim every left in result.losses {
    every cell in left.unrecoverable {
      cell.grid == left.grid and is_beyond_repair(cell, result.lost)
    }
  }

  // With enough nodes, every other lost fragment has a repair.
  claim if @has_enough_nodes() { result.losses.all(left => left.short_of_homes.is_empty()) }

  // The command reports success only if the whole backup is on working disks.
  claim if result.is_complete() {
    every cell: Cell {
      if @has(cell) {
        any id: NodeId { @is_working(id) and is_on_disk(result.nodes, id, cell) }
      }
    }
  }

  // A layout that's given is the one that the drill starts from.
  claim if @given is some(layouts) { result.first.layouts == layouts }

  // Every grid that's drawn for safety survives the loss of any one rack.
  claim if @draws_for_safety() { result.safety_before.all(each => each is :rack_safe) }

  // Each grid's safety is told truly: at first, and by what's really on the disks at the end.
  claim result.first.covers(@grid_count, @shape) and result.last.covers(@grid_count, @shape)
  claim result.first.is_judged_by(result.safety_before)
  claim result.last.is_judged_by(result.safety_after)
  claim every cell: Cell {
    every id: NodeId {
      (result.last.home(cell) == id) == is_on_disk(result.nodes, id, cell)
    }
  }

  // No fragment starts out on a spare. A spare ends up with just the fragments that are reported as
  // restored to it, and those are the ones that are counted.
  claim every cell: Cell {
    if result.first.home(cell) is some(id) { not @spares.has(id) }
  }

  claim every id in @spares {
    every cell: Cell {
      is_on_disk(result.nodes, id, cell)
        == result.restored.any(repair => repair.target == cell and repair.home == id)
    }
  }

  claim result.on_spares == result.restored.count(repair => @spares.has(repair.home))

  var rng = rng_for(@seed, :contents)
  original = backup.generate(@shape, @fragment_size, @grid_count, edit rng)
  var plan = @plan()
  ended = simulation.run(
    original,
    plan.holdings,
    Coordinator.new(@shape, plan.lost, plan.repairs, @max_running),
    Network.new(@faults, rng_for(@seed, :delivery), proof_only(original)),
    @time_limit,
    proof_only(plan.last()),
  )
  check_disks(ended, original)

  restored = plan.repairs.filter(repair => ended.holds(repair.home, repair.target))
  proof pigeonhole(restored, repair => repair.target, plan.lost)
  prove every left in plan.losses {
    every cell in left.unrecoverable { is_beyond_repair(cell, plan.lost) }
  } by {
    losses.blocked_cells_stay_lost(left.unrecoverable, plan.lost)
  }

  unfinished = plan.repairs.filter(repair => not ended.holds(repair.home, repair.target))
  if not unfinished.is_empty() and ended.network.now < @time_limit {
    panic("a repair is left unfinished only when the time runs out")
  }

  forget_unfinished(edit plan.layouts, unfinished)

  Outcome {
    lost_count: plan.lost.size,
    on_spares: restored.count(repair => @spares.has(repair.home)),
    restored,
    unfinished,
    losses: plan.losses,
    traffic: ended.network.traffic,
    safety_before: plan.safety_before,
    safety_after: plan.layouts.map(homes => safety.assess(homes)),
    first: plan.first,
    lost: proof_only(plan.lost),
    nodes: proof_only(ended.nodes),
    last: proof_only(plan.last()),
  }
}

fn Drill.plan(self) -> Plan {
  claim every id: NodeId { result.holdings.has(id) == @is_working(id) }
  claim result.first.covers(@grid_count, @shape) and result.last().covers(@grid_count, @shape)
  claim every cell: Cell { (result.first.home(cell) is not none) == @has(cell) }
  claim every cell: Cell {
    if result.first.home(cell) is some(id) { not @spares.has(id) }
  }

  claim result.records_failures(@failed)
  claim result.has_sound_repairs()
  claim result.explains_losses()
  claim if @draws_for_safety() { result.safety_before.all(each => each is :rack_safe) }
  claim result.first.is_judged_by(result.safety_before)
  claim if @given is some(layouts) { result.first.layouts == layouts }
  claim if @has_enough_nodes() { result.losses.all(left => left.short_of_homes.is_empty()) }

  working = @working_nodes()
  var plan = Plan { holdings: Map.of(working, id => (id, List<Cell>())) }
  var planner = Planner.new(working, @spares), rng = rng_for(@seed, :placement)
  var policy = Policy.new(@cluster, @failed, @spares, @rack_safe, is_drawn: @given is none)
  for grid in 0..@grid_count {
    invariant every id: NodeId {
      plan.holdings.has(id) == working.has(id) and planner.can_use(id) == working.has(id)
    }

    invariant plan.first.covers(grid, @shape) and plan.last().covers(grid, @shape)
    invariant every cell: Cell {
      (plan.first.home(cell) is not none) == (cell.grid < grid and @shape.has(cell))
    }

    invariant every cell: Cell {
      if plan.first.home(cell) is some(id) { not @spares.has(id) }
    }

    invariant plan.records_failures(@failed)
    invariant plan.has_sound_repairs()
    invariant plan.explains_losses()
    invariant plan.first.is_judged_by(plan.safety_before)

    homes = @first_layout(grid, edit rng)
    guide = policy.guide_for(homes, edit planner)
    plan.add_grid(homes, @failed, guide, proof_only(working), edit planner)
  }

  plan
}

// They're in order of rack and number, which is how the planner breaks ties.
fn Drill.working_nodes(self) -> List<NodeId> {
  claim every id: NodeId { result.has(id) == @is_working(id) }
  claim result.all_distinct(id => id) and (result.size >= @shape.span()) == @has_enough_nodes()

  var nodes = @cluster.nodes().filter(id => not @failed.has(id))
  nodes.append(@spares.keys())
  nodes.sort_by(id => (id.rack, id.slot))
  nodes
}

fn Drill.first_layout(self, grid: Size, edit rng: random.Rng) -> Layout {
  claim result.grid == grid and result.shape == @shape
  claim every cell: Cell { not result.lacks(cell) }
  claim result.uses_slots_below(@cluster.nodes_per_rack)
  claim if @given is some(layouts) { result == layouts[grid] }
  claim if @draws_for_safety() {
    every rack: Size { safety.has_no_deadlock_in(result, rack) }
  }

  if @given is some(layouts) { return layouts[grid] }
  if @rack_safe { return safe_layout.draw(grid, @shape, @cluster, edit rng) }
  random_layout.draw(grid, @shape, @cluster, edit rng)
}

// Takes a grid's first layout, and plans for the loss of the failed nodes.
fn Plan.add_grid(
  edit self,
  take homes: Layout,
  failed: Set<NodeId>,
  take guide: Guide,
  working: ProofOnly<List<NodeId>>,
  edit planner: Planner,
) {
  proved require @first.covers(homes.grid, homes.shape) and @last().covers(homes.grid, homes.shape)
  proved require every cell: Cell { not homes.lacks(cell) }
  proved require every id: NodeId { planner.can_use(id) == @holdings.has(id) }
  proved require every id, _ in @holdings { not failed.has(id) }
  proved require @records_failures(failed) and @has_sound_repairs() and @explains_losses()
  proved require working.all_distinct(id => id) and working.all(id => planner.can_use(id))
  claim @first == (old @first).with_grid(old homes)
    and @last().covers(old homes.grid + 1, old homes.shape)
  claim every id: NodeId {
    planner.can_use(id) == @holdings.has(id) and @holdings.has(id) == (old @holdings).has(id)
  }

  claim @records_failures(failed)
  claim @has_sound_repairs()
  claim @explains_losses()
  claim @safety_before == old @safety_before + [safety.assess(old homes)]
  claim if working.size >= old homes.shape.span()
      and (old @losses).all(left => left.short_of_homes.is_empty()) {
    @losses.all(left => left.short_of_homes.is_empty())
  }

  @first = proof_only(@first.with_grid(homes))
  @safety_before.push(safety.assess(homes))
  homes.lose(failed)
  spec damaged = homes
  hand_out(edit @holdings, homes)
  @lost.append(homes.lost())
  @repairs.append(planner.plan(edit homes, guide))
  proof enough_nodes_leave_no_repair(planner, homes, working)
  if losses.diagnose(homes) is some(left) { @losses.push(left) }
  @layouts.push(copy homes)

  prove every cell: Cell {
    @first.home(cell)
      == if cell.grid == homes.grid and homes.shape.has(cell) {
        (old homes).home(cell)
      } else {
        (old @first).home(cell)
      }
  }

  prove every cell: Cell {
    @last().home(cell)
      == if cell.grid == homes.grid and homes.shape.has(cell) {
        homes.home(cell)
      } else {
        (old self).last().home(cell)
      }
  }

  prove every cell: Cell {
    @lost.has(cell) == ((old @lost).has(cell) or damaged.lacks(cell))
  }

  prove every cell in old @lost { cell.grid < homes.grid }
  prove every cell: Cell {
    damaged.lacks(cell)
      == (cell.grid == homes.grid and @first.home(cell) is some(id) and failed.has(id))
  }
}

// Adds each fragment that has a home to that node's holdings.
fn hand_out(edit holdings: Map<NodeId, List<Cell>>, homes: Layout) {
  claim every id: NodeId { holdings.has(id) == (old holdings).has(id) }
  claim every cell: Cell {
    every id: NodeId {
      is_held(holdings, id, cell) == (is_held(old holdings, id, cell) or homes.holds(cell, id))
    }
  }

  cells = homes.shape.cells(homes.grid)
  for done, cell in cells {
    invariant every id: NodeId { holdings.has(id) == (old holdings).has(id) }
    invariant every each: Cell {
      every id: NodeId {
        is_held(holdings, id, each)
          == (is_held(old holdings, id, each)
            or (homes.holds(each, id) and cells[..done].has(each)))
      }
    }

    if homes.home(cell) is some(id) { holdings[id].push(cell) }
  }
}

// Takes back the homes that were planned for fragments that never got there.
fn forget_unfinished(edit layouts: List<Layout>, unfinished: [Repair]) {
  claim keeps_all_but(unfinished, old layouts, layouts)

  for done, repair in unfinished {
    invariant keeps_all_but(unfinished[..done], old layouts, layouts)

    layouts[repair.target.grid].forget(repair.target)
  }
}

// Looks at what the nodes really hold, so that a bug can't end in a report that all is well.
fn check_disks(ended: Simulation, original: Backup) {
  for _, node in ended.nodes {
    var lines = Set<Line>()
    for cell, bytes in node.disk {
      if bytes != original.fragment(cell) { panic("a fragment matches the original") }
      for axis in Axis.all {
        if not lines.add(original.shape.line_through(cell, axis)) {
          panic("no node has two fragments from the same row or column")
        }
      }
    }
  }
}
