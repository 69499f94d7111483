// The command: reads a drill from its options, runs it, and prints the report.
import cli
import io
import ./cluster { Cluster, NodeId }
import ./drill { Drill }
import ./grid { Count, Shape }
import ./layout { Layout }
import ./layout_file
import ./network { Faults, Percent }
import ./report
import ./safe_layout

const default_failures = 3
const default_grids = 100
const default_side = 6

// Backs up random data on simulated nodes, fails some of their disks, and rebuilds what was lost
// from row and column parity. Exits with 1 if anything is still missing.
data Options {
  grids: Size?,                 // how many grids to back up (100 by default)
  rows: Count?,                 // rows of data in a grid, before parity (6 by default)
  columns: Count?,              // columns of data in a grid, before parity (6 by default)
  layout: cli.File?,            // start from these grids, a row of node names to a line
  rack_safe: Bool,              // choose homes that survive the loss of a rack
  fragment_size: Count = 4096,  // bytes in a fragment
  racks: Count = 4,             // how many racks there are
  nodes_per_rack: Count = 6,    // how many nodes each rack has
  named_failures: List<Text>,   // fail a node such as r0n2, or a rack such as r1
  fail_random: Size?,           // also fail N random disks (3 if there's no --fail)
  spare_racks: List<Text>,      // then add an empty node to a rack such as r1, to rebuild onto
  loss: Percent = 5,            // how many messages are lost
  duplicate: Percent = 5,       // how many arrive twice
  late: Percent = 5,            // how many are held up, for as much as a second
  parallel: Count = 32,         // how many repairs may run at once
  time_limit: Duration = 24h,   // when to give up, in simulated time
  seed: Int = 1,                // the same seed repeats the same run
  plan: Bool,                   // list every repair
}

Options is cli.Cli {
  layout as "--layout FILE",
  named_failures as "--fail NAME",
  spare_racks as "--spare RACK",
  loss as "--loss PERCENT",
  duplicate as "--duplicate PERCENT",
  late as "--late PERCENT"
}

fn invalid(message: LogLine) -> cli.Error { cli.invalid("parity-rebuild", message) }

// Whether that many things could ever be held in memory.
fn is_addressable(factors: [Int]) -> Bool {
  var product = 1
  for factor in factors {
    product = product.checked_mul(factor) else return false
    if Count.of(product) is none { return false }
  }

  true
}

fn Options.drill(self) -> Drill {
  cluster = Cluster { racks: @racks, nodes_per_rack: @nodes_per_rack }
  given = @read_layout(cluster)
  grid_count = given?.size else @grids else default_grids
  (rows, columns) = if given is some(layouts) {
    (layouts[0].shape.rows, layouts[0].shape.columns)
  } else {
    ((@rows else default_side) + 1, (@columns else default_side) + 1)
  }

  if not is_addressable([rows, columns, @fragment_size, max(grid_count, 1)]) {
    fail invalid("the backup is too large to hold in memory")
  }

  if not is_addressable([@racks, @nodes_per_rack]) {
    fail invalid("there are too many nodes to hold in memory")
  }

  shape = Shape { rows, columns }
  racks = safe_layout.racks_needed(shape)
  if @rack_safe and given is none and @racks < racks {
    fail invalid("it takes {racks} racks to draw a rack-safe layout")
  }

  needed = max(shape.rows, shape.columns)
  if cluster.size() < needed {
    fail invalid("it takes {needed} nodes to keep a row's or a column's fragments apart")
  }

  Drill {
    cluster,
    shape,
    grid_count,
    fragment_size: @fragment_size,
    failed: @failures(cluster),
    faults: Faults { loss: @loss, duplicate: @duplicate, late: @late },
    max_running: @parallel,
    time_limit: @time_limit,
    seed: @seed,
    given,
    rack_safe: @rack_safe,
    spares: @spares(cluster),
  }
}

fn Options.read_layout(self, cluster: Cluster) -> List<Layout>? {
  file = try @layout
  if @grids is not none or @rows is not none or @columns is not none {
    fail invalid("--grids, --rows and --columns can't be used with --layout, which sets them")
  }

  bytes = io.read(file.path()) catch e { fail invalid("can't read the layout {e}") }
  layout_file.parse(bytes.utf8_lossy(), cluster) catch e { fail invalid(e.message) }
}

fn Options.failures(self, cluster: Cluster) -> Set<NodeId> {
  var failed = Set<NodeId>()
  for name in @named_failures {
    nodes = cluster.nodes_called(name)
    if nodes.is_empty() { fail invalid("there's no node or rack called {name}") }
    failed.extend(nodes)
  }

  working = cluster.nodes().filter(node => not failed.has(node))
  count = @fail_random else if @named_failures.is_empty() { default_failures } else { 0 }
  if count > working.size {
    fail invalid("can't fail {count} of {working.size} working disks")
  }

  var rng = drill.rng_for(@seed, :failures)
  failed.extend(rng.sample(working, count))
  failed
}

// Each spare takes its rack's next number.
fn Options.spares(self, cluster: Cluster) -> Set<NodeId> {
  var spares = Set<NodeId>(), added = Map<Size, Size>()
  for name in @spare_racks {
    rack = cluster.rack_called(name) else fail invalid("there's no rack called {name}")
    edit earlier = added.get_or_insert(rack, 0)
    spares.add(NodeId { rack, slot: cluster.nodes_per_rack + earlier })
    earlier += 1
  }

  spares
}

fn main() -> u8 {
  options = cli.read<Options>("parity-rebuild") catch e { return cli.report(e) }
  exercise = options.drill() catch e { return cli.report(e) }
  outcome = exercise.run()

  listing = if options.plan { report.repairs(outcome) } else { "" }
  gap = if listing.is_empty() { "" } else { "\n" }
  io.with_stdout(add => add("{listing}{gap}{report.summary(exercise, outcome)}")) catch e {
    return io.report(3, "parity-rebuild: the output is incomplete: {e}")
  }

  if outcome.is_complete() { 0 } else { 1 }
}
