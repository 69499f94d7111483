// Puts a drill's outcome into words.
import unicode
import ./drill { Drill, Outcome }
import ./grid { Cell }
import ./losses { Losses }
import ./planner { Repair }
import ./safety { Safety }

// Returns a line for each repair in the plan, stage by stage within each grid.
pub fn repairs(outcome: Outcome) -> Text {
  planned = outcome.restored.map(repair => (repair, ""))
    + outcome.unfinished.map(repair => (repair, " (unfinished)"))
  var text = ""
  for (repair, remark) in planned.sorted_by(((each, _)) => (each.target.grid, each.stage)) {
    sources = repair.sources.map(source => source.node.text()).join(" ")
    text.add("grid {repair.target.grid} stage {repair.stage}: {cell_list([repair.target])}")
    text.add(" to {repair.home} by {repair.axis} from {sources}{remark}\n")
  }

  text
}

pub fn summary(drill: Drill, outcome: Outcome) -> Text {
  exposures = if drill.rack_safe { list_exposed(outcome.safety_after) } else { "" }
  sections = [
    unicode.format_table(results(drill, outcome), []),
    unicode.format_table(traffic(drill, outcome), []),
    outcome.losses.map(each => explain(each)).join("") + exposures,
  ]
  sections.filter(section => not section.is_empty()).join("\n")
}

fn results(drill: Drill, outcome: Outcome) -> List<List<Text>> {
  failed = drill.cluster.nodes().filter(node => drill.failed.has(node)).map(node => node.text())
  size = drill.fragment_size
  unrecoverable = outcome.losses.sum(each => each.unrecoverable.size)
  broken_grids = outcome.losses.count(each => not each.unrecoverable.is_empty())
  var rows: List<List<Text>> = [
    ["Failed disks", if failed.is_empty() { "none" } else { failed.join(" ") }],
    ["Lost", amount(outcome.lost_count, size)],
    ["Restored", amount(outcome.restored.size, size)],
  ]

  if not drill.spares.is_empty() { rows.push(["  on spares", amount(outcome.on_spares, size)]) }
  rows.append([
    ["Chained repairs", chains(outcome.restored)],
    ["Unrecoverable", "{amount(unrecoverable, size)} in {broken_grids.with_noun("grid", "grids")}"],
  ])

  short_of_homes = outcome.losses.sum(each => each.short_of_homes.size)
  if short_of_homes > 0 { rows.push(["Short of homes", amount(short_of_homes, size)]) }
  if not outcome.unfinished.is_empty() {
    rows.push(["Out of time", amount(outcome.unfinished.size, size)])
  }

  before = outcome.safety_before.count(each => each is :rack_safe)
  after = outcome.safety_after.count(each => each is :rack_safe)
  rows.push(["Rack-safe grids", "{before.with_commas()} before, {after.with_commas()} after"])
  rows.push(["Worst rack", worst_rack(outcome.safety_after)])
  rows
}

fn worst_rack(grids: [Safety]) -> Text {
  var exposed = Map<Size, Int>()
  for rack in grids.flat_map(each => each.threats()) { exposed.increment(rack) }
  worst = exposed.entry_list().min_by(rack => (-rack.value, rack.key)) else return "none"
  "r{worst.key}, {worst.value.with_noun("grid", "grids")}"
}

fn chains(restored: [Repair]) -> Text {
  chained = restored.filter(repair => repair.stage > 1)
  longest = chained.map(repair => repair.stage).max() else return "none"
  "{chained.size.with_commas()}, in chains of up to {longest}"
}

fn traffic(drill: Drill, outcome: Outcome) -> List<List<Text>> {
  counted = outcome.traffic
  planned = outcome.restored + outcome.unfinished
  combined = planned.sum(repair => repair.remote_racks().size)
  separate = planned.sum(repair => repair.sources.count(each => each.node.rack != repair.home.rack))
  busiest = counted.bytes_by_link.entry_list().min_by(link => (-link.value, link.key))
  faults = "{counted.lost.with_commas()} lost, {counted.duplicated.with_commas()} duplicated"
    + ", {counted.late.with_commas()} late"
  [
    ["Within racks", bytes(counted.bytes_within_racks)],
    ["Between racks", bytes(counted.bytes_between_racks)],
    ["  as planned", bytes(combined * drill.fragment_size)],
    ["  if not combined", bytes(separate * drill.fragment_size)],
    ["Busiest link", busiest.map(link => "r{link.key}, {bytes(link.value)}") else "none"],
    ["Messages", "{counted.sent.with_commas()} sent, {faults}"],
  ]
}

fn explain(losses: Losses) -> Text {
  var text = ""
  if not losses.unrecoverable.is_empty() {
    text.add("grid {losses.grid} is unrecoverable: {cell_list(losses.unrecoverable)}\n")
  }

  if not losses.short_of_homes.is_empty() {
    text.add("grid {losses.grid} is short of homes: {cell_list(losses.short_of_homes)}\n")
  }

  text
}

fn list_exposed(grids: [Safety]) -> Text {
  var text = ""
  for grid, each in grids {
    if each is :exposed(racks) {
      text.add("grid {grid} is exposed to: {racks.map(rack => "r{rack}").join(" ")}\n")
    }
  }

  text
}

fn cell_list(cells: [Cell]) -> Text { cells.map(cell => "({cell.row},{cell.column})").join(" ") }

fn amount(fragments: Int, fragment_size: Int) -> Text {
  "{fragments.with_noun("fragment", "fragments")}, {bytes(fragments * fragment_size)}"
}

fn bytes(count: Int) -> Text { count.with_noun("byte", "bytes") }
