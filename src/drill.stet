// One whole exercise: back data up, fail some disks, plan, rebuild, and inspect the result.
import random
import ./backup { Backup }
import ./cluster { Cluster, NodeId }
import ./coordinator { Coordinator }
import ./grid { Axis, Cell, Count, Line, Shape }
import ./layout
import ./losses { Losses }
import ./network { Faults, Network, Traffic }
import ./planner { Planner, Repair }
import ./simulation { Simulation }

pub data Drill {
  cluster: Cluster,
  shape: Shape,
  grid_count: Size,
  fragment_size: Count,
  failed: Set<NodeId>,
  faults: Faults,
  max_running: Count,
  time_limit: Duration,
  seed: Int,
}

// Each lost fragment is in exactly one of `restored`, `unfinished` and `losses`.
pub data Outcome {
  lost_count: Size,
  restored: List<Repair>,
  unfinished: List<Repair>,  // These were planned, but the time ran out.
  losses: List<Losses>,
  traffic: Traffic,
}

pub fn Outcome.is_complete(self) -> Bool { @restored.size == @lost_count }

// Each use of chance has a stream of its own, so that other faults leave the same layout and plan.
pub type Chance = contents | placement | failures | delivery

pub fn rng_for(seed: Int, purpose: Chance) -> random.Rng { random.stream(seed, Int(purpose)) }

// What's left after the failures, and what to do about it.
data Plan {
  holdings: Map<NodeId, List<Cell>>,
  lost: List<Cell> = [],
  repairs: List<Repair> = [],
  losses: List<Losses> = [],
}

pub fn Drill.run(self) -> Outcome {
  var rng = rng_for(@seed, :contents)
  original = backup.generate(@shape, @fragment_size, @grid_count, edit rng)
  plan = @plan()
  ended = simulation.run(
    original,
    plan.holdings,
    Coordinator.new(@shape, plan.lost, plan.repairs, @max_running),
    Network.new(@faults, rng_for(@seed, :delivery), proof_only(original)),
    @time_limit,
  )
  check_disks(ended, original)

  Outcome {
    lost_count: plan.lost.size,
    restored: plan.repairs.filter(repair => ended.holds(repair.home, repair.target)),
    unfinished: plan.repairs.filter(repair => not ended.holds(repair.home, repair.target)),
    losses: plan.losses,
    traffic: ended.network.traffic,
  }
}

fn Drill.plan(self) -> Plan {
  working = @cluster.nodes().filter(id => not @failed.has(id))
  var plan = Plan { holdings: Map.of(working, id => (id, List<Cell>())) }
  var planner = Planner.new(working), rng = rng_for(@seed, :placement)
  for grid in 0..@grid_count {
    var homes = layout.scatter(grid, @shape, @cluster, edit rng)
    homes.lose(@failed)
    for cell in @shape.cells(grid) {
      if homes.home(cell) is some(id) { plan.holdings[id].push(cell) } else { plan.lost.push(cell) }
    }

    plan.repairs.append(planner.plan(edit homes))
    if losses.diagnose(homes) is some(left) { plan.losses.push(left) }
  }

  plan
}

// Looks at what the nodes really hold, so that a bug can't end in a report that all is well.
fn check_disks(ended: Simulation, original: Backup) {
  for _, node in ended.nodes {
    var lines = Set<Line>()
    for cell, bytes in node.disk {
      if bytes != original.fragment(cell) { panic("a fragment matches the original") }
      for axis in Axis.all {
        if not lines.add(original.shape.line_through(cell, axis)) {
          panic("no node has two fragments from the same row or column")
        }
      }
    }
  }
}
