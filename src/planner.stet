// Finds which repairs unlock others, and picks a line and a new home for each.
part proofs/planner

import ./cluster { NodeId }
import ./grid { Axis, Cell }
import ./layout { Layout }
import ./ranking { Cost, Rank, Ranking }
import ./reservations
import ./risks { Risks }

// One input of a repair: a member of the line, and the node that holds it.
pub data Source { position: Size, node: NodeId }

pub data Repair {
  target: Cell,
  axis: Axis,
  sources: List<Source>,
  home: NodeId,
  stage: Size,  // Stage 1 reads only survivors. Each later stage needs the one before it.
}

// The sources are the whole of the target's line but for the target, each on the node that has it.
pub spec fn are_inputs(sources: [Source], layout: Layout, target: Cell, axis: Axis) -> Bool {
  line = layout.shape.line_through(target, axis)
  every source in sources {
    source.position != target.position(axis)
      and layout.holds(line.member(source.position), source.node)
  }
    and every position in 0..line.length {
      position == target.position(axis) or sources.any(source => source.position == position)
    }
}

// It reads and writes where the layout says.
pub spec fn Repair.follows(self, layout: Layout) -> Bool {
  layout.holds(@target, @home) and are_inputs(@sources, layout, @target, @axis)
}

// How one grid's homes are chosen. The drill's Policy picks one for each grid.
pub type Guide =
  | cheapest                     // A spare first, and then whatever sends the least.
  | safest(Risks)                // A safe rack before either of those.
  | assigned(Map<Cell, NodeId>)  // Every fragment that can be repaired has one that's set already.

// The work that's planned is remembered from one grid to the next, so that it can be spread out.
pub type Planner {
  working: List<NodeId>,
  by_rack: Map<Size, List<NodeId>>,     // The same nodes.
  spares: Set<NodeId>,                  // Those of them that are spares.
  spare_racks: Set<Size>,               // The racks that have any.
  link_load: Map<Size, Int> = Map(),    // The pieces that will enter or leave each rack.
  node_load: Map<NodeId, Int> = Map(),  // The fragments that each node will be given.
}
  claim every rack, nodes in @by_rack { nodes.all(node => node.rack == rack) }

// A line whose other members all have homes.
data Route { axis: Axis, sources: List<Source> }

// A lost fragment that's ready for repair in this stage, by any of these routes.
data Gap { target: Cell, routes: List<Route>, stage: Size } where not routes.is_empty()

fn Gap.repair(self, route: Route, home: NodeId) -> Repair {
  Repair { target: @target, axis: route.axis, sources: route.sources, home, stage: @stage }
}

pub fn Planner.new(working: [NodeId], spares: Set<NodeId> = Set()) -> Planner {
  claim every node: NodeId { result.can_use(node) == working.has(node) }

  spare_racks = Set.of(spares.map(node => node.rack))
  Planner { working, by_rack: working.group_by(node => node.rack), spares, spare_racks }
}

pub spec fn Planner.can_use(self, node: NodeId) -> Bool {
  @by_rack.get(node.rack) is some(nodes) and nodes.has(node)
}

// There's one repair for each fragment that has gained a home, and none for any other.
pub spec fn fills_gaps(repairs: [Repair], before: Layout, after: Layout) -> Bool {
  repairs.all_distinct(repair => repair.target)
    and every repair in repairs { before.lacks(repair.target) }
    and every cell: Cell {
      if before.lacks(cell) {
        after.lacks(cell) or repairs.any(repair => repair.target == cell)
      }
    }
}

// Its row and its column both lack another fragment, or else no working node may be given it.
pub spec fn Planner.must_leave(self, cell: Cell, layout: Layout) -> Bool {
  not (layout.surrounds(cell, :row) or layout.surrounds(cell, :column))
    or @has_no_home_for(cell, layout)
}

pub spec fn Planner.has_no_home_for(self, cell: Cell, layout: Layout) -> Bool {
  every node: NodeId {
    if @can_use(node) { layout.rules_out(cell, node) }
  }
}

// Returns the layout that planning this grid next would lead to, and leaves the loads as they were.
// It plans for real and then takes the work back, since a copy of the planner would hold every node
// in the cluster, and making one for each grid could cost far more than planning it.
pub fn Planner.rehearse(edit self, take layout: Layout, take guide: Guide) -> Layout {
  claim identical(@by_rack, old @by_rack)

  for repair in @plan(edit layout, guide) { @add_load(repair, -1) }
  layout
}

// Plans every repair that it can in one grid, and records the new homes in the layout. Each repair
// is listed after those that it needs.
pub fn Planner.plan(edit self, edit layout: Layout, take guide: Guide = :cheapest) -> List<Repair> {
  // The layout ends up with the survivors and the new homes, so its rule covers them all together.
  claim layout.extends(old layout)
  claim every repair in result { repair.follows(layout) and @can_use(repair.home) }
  claim fills_gaps(result, old layout, layout)
  claim every cell: Cell {
    if layout.lacks(cell) { @must_leave(cell, layout) }
  }

  claim identical(@by_rack, old @by_rack)

  var reserved = if guide is :assigned(_) {
    Map<Cell, NodeId>()
  } else {
    reservations.reserve(layout, @working)
  }

  var repairs = List<Repair>(), stage = 1
  loop {
    invariant layout.extends(old layout) and identical(@by_rack, old @by_rack)
    invariant every repair in repairs { repair.follows(layout) and @can_use(repair.home) }
    invariant fills_gaps(repairs, old layout, layout)

    planned = @plan_stage(edit layout, edit reserved, edit guide, stage)
    if planned.is_empty() { return repairs }
    repairs.append(planned)
    stage += 1
  }
}

fn Planner.plan_stage(
  edit self,
  edit layout: Layout,
  edit reserved: Map<Cell, NodeId>,
  edit guide: Guide,
  stage: Size,
) -> List<Repair> {
  claim layout.extends(old layout)
  claim every repair in result {
    layout.holds(repair.target, repair.home) and @can_use(repair.home)
  }

  claim every repair in result {
    are_inputs(repair.sources, old layout, repair.target, repair.axis)
  }

  claim fills_gaps(result, old layout, layout)
  claim if result.is_empty() {
    every cell: Cell {
      if layout.lacks(cell) { @must_leave(cell, layout) }
    }
  }

  claim identical(@by_rack, old @by_rack)

  // A stage reads only what existed when it began, which keeps the chains as short as they can be.
  before = copy layout
  var repairs = List<Repair>()
  cells = before.shape.cells(before.grid)
  for done, target in cells {
    invariant if repairs.is_empty() {
      identical(layout, before) and every cell in cells[..done] {
        if before.lacks(cell) { @must_leave(cell, before) }
      }
    }

    if layout.home(target) is not none { continue }
    routes = Axis.all.filter_map(axis => route_to(before, target, axis))
    if routes.is_empty() { continue }
    gap = Gap { target, routes, stage }
    repair = @choose_repair(gap, layout, edit reserved, edit guide) else continue
    layout.place(target, repair.home)
    @add_load(repair, 1)
    repairs.push(repair)
  }

  repairs
}

fn route_to(layout: Layout, target: Cell, axis: Axis) -> Route? {
  claim if layout.lacks(target) and result is none { not layout.surrounds(target, axis) }
  claim if layout.lacks(target) and result is some(route) {
    route.axis == axis and are_inputs(route.sources, layout, target, axis)
  }

  line = layout.shape.line_through(target, axis)
  var sources = List<Source>()
  for position in 0..line.length {
    if position == target.position(axis) { continue }
    sources.push(Source { position, node: try layout.home(line.member(position)) })
  }

  Route { axis, sources }
}

// The repair takes one of the gap's routes, to a working node that may be given the fragment.
spec fn Planner.may_fill(self, gap: Gap, repair: Repair, layout: Layout) -> Bool {
  repair.target == gap.target
    and not layout.rules_out(gap.target, repair.home)
    and @can_use(repair.home)
    and gap.routes.any(route => route.axis == repair.axis and route.sources == repair.sources)
}

// Picks a route and a home as the guide says, and has the guide remember the choice.
fn Planner.choose_repair(
  self,
  gap: Gap,
  layout: Layout,
  edit reserved: Map<Cell, NodeId>,
  edit guide: Guide,
) -> Repair? {
  proved require layout.lacks(gap.target)
  claim if result is none { @has_no_home_for(gap.target, layout) }
  claim if result is some(repair) { @may_fill(gap, repair, layout) }

  match edit guide {
    :assigned(homes) => @repair_onto(homes[gap.target], gap, layout)
    :cheapest => @cheapest_repair(Ranking {}, gap, layout, edit reserved)
    :safest(risks) => {
      repair = try @cheapest_repair(risks.ranking_for(gap.target), gap, layout, edit reserved)
      risks.add(gap.target, repair.home.rack)
      repair
    }
  }
}

// Picks the line that sends the least between racks, for a home that's set already.
fn Planner.repair_onto(self, home: NodeId, gap: Gap, layout: Layout) -> Repair {
  proved require layout.lacks(gap.target)
  claim @may_fill(gap, result, layout)

  if not @by_rack[home.rack].has(home) or layout.ruled_out(gap.target).has(home) {
    panic("an assigned home works, and has nothing else from the fragment's row or column")
  }

  route = gap.routes.min_by(each => racks_of(each.sources).count(rack => rack != home.rack))
    else panic("there's a route")
  gap.repair(route, home)
}

// Picks the route and the home with the lowest Cost.
fn Planner.cheapest_repair(
  self,
  ranking: Ranking,
  gap: Gap,
  layout: Layout,
  edit reserved: Map<Cell, NodeId>,
) -> Repair? {
  proved require layout.lacks(gap.target)
  claim if result is none { @has_no_home_for(gap.target, layout) }
  claim if result is some(repair) { @may_fill(gap, repair, layout) }

  // The reservations are only worth moving if some homes outrank others.
  target = gap.target
  if ranking.favors_any_rack() or not @spares.is_empty() {
    reservations.make_way(edit reserved, layout, target, @working, home => {
      ranking.rank(home.rack, is_spare: @spares.has(home))
    })
  }

  needed = reservations.needed_by_neighbors(layout, target, reserved)
  ruled_out = layout.ruled_out(target)
  var best: Repair? = none, lowest: Cost? = none
  for tried, route in gap.routes {
    invariant if best is none and tried > 0 { @has_no_home_for(target, layout) }

    source_racks = racks_of(route.sources)
    for rack, nodes in @by_rack {
      invariant (best is none) == (lowest is none)
      invariant if best is none {
        every node: NodeId {
          if @can_use(node) and not _rest.has(node.rack) { layout.rules_out(target, node) }
        }
      }

      has_spares = @spare_racks.has(rack)
      at_best = Cost {
        is_reserved: false,
        rank: ranking.rank(rack, is_spare: has_spares),
        crossings: source_racks.size - if source_racks.has(rack) { 1 } else { 0 },
        link_load: @link_load.get(rack) else 0,
        node_load: 0,
      }

      // Even an unused node in this rack wouldn't win, so there's no need to look at any.
      if lowest is some(to_beat) and at_best >= to_beat { continue }

      spec had_none = best is none
      for at, home in nodes {
        invariant if best is none { had_none }
        invariant if best is none { nodes[..at].all(node => layout.rules_out(target, node)) }

        cost = Cost {
          ..at_best,
          is_reserved: needed.has(home),
          rank: Rank { ..at_best.rank, is_not_spare: not (has_spares and @spares.has(home)) },
          node_load: @node_load.get(home) else 0,
        }

        if lowest is some(to_beat) and cost >= to_beat { continue }
        if ruled_out.has(home) { continue }
        best = gap.repair(route, home)
        lowest = cost
      }
    }
  }

  best
}

fn Planner.add_load(edit self, repair: Repair, times: Int) {
  claim identical(@by_rack, old @by_rack)

  @node_load.get_or_insert(repair.home, 0) += times
  for rack in repair.remote_racks() {
    @link_load.get_or_insert(rack, 0) += times
    @link_load.get_or_insert(repair.home.rack, 0) += times
  }
}

fn racks_of(sources: [Source]) -> Set<Size> { Set.of(sources.map(source => source.node.rack)) }

// Each of these racks has to send the home one combined piece.
pub fn Repair.remote_racks(self) -> Set<Size> {
  racks_of(@sources).filter(rack => rack != @home.rack)
}
