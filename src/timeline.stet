// The lines that the command prints.
import ./ballots { fast_ballot, is_majority }
import ./faults { Fault }
import ./layout { Layout }
import ./membership { PanelId }
import ./simulation { ChangeRecord, Scenario, Simulation }

// Runs the scenario until `end`, and passes `print` each line as it happens.
pub fn narrate(scenario: Scenario, layout: Layout, end: Duration, print: fn(Str)) {
  claim before Simulation.new(given) { given == scenario }

  var simulation = Simulation(scenario)
  print(line(0s, "membership 1: {scenario.panel_count.with_noun("panel", "panels")}"))
  for (at, notice) in fault_notices(scenario.faults, layout) {
    if at > end { break }
    advance(edit simulation, layout, at, print)
    print(line(at, notice))
  }

  advance(edit simulation, layout, end, print)
  for text in summary(simulation, scenario, layout) { print(line(end, text)) }
}

fn advance(edit simulation: Simulation, layout: Layout, end: Duration, print: fn(Str)) {
  while simulation.now < end {
    printed = simulation.changes.size
    simulation.run_until(min(simulation.now + 1s, end))
    for change in simulation.changes[printed..] { print(line(change.at, describe(change, layout))) }
  }
}

fn line(at: Duration, text: Str) -> Text {
  "{at.float_seconds().to_fixed(1).pad_start(6)}s  {text}"
}

fn fault_notices(faults: [Fault], layout: Layout) -> List<(Duration, Text)> {
  var notices = List<(Duration, Text)>()
  for fault in faults {
    trouble = match fault.trouble {
      :outage => "outage"
      :split => "split"
      :flaky(percent) => "{percent}% loss"
      :power_cut => "power cut"
    }

    subject = "{trouble} on {layout.describe(fault.place.panels())}"
    notices.push((fault.start, "{subject} begins"))
    if fault.end is some(end) { notices.push((end, "{subject} ends")) }
  }

  notices.sorted_by(notice => notice.0)
}

fn describe(change: ChangeRecord, layout: Layout) -> Text {
  left = change.membership.ring.size.with_noun("panel", "panels")
  deeds = [("removed", change.removed), ("added", change.added)]
    .filter(((_, group)) => not group.is_empty())
    .map(((verb, group)) => "{verb} {group.size.with_commas()} ({layout.describe(group)})")
  vote = if change.ballot == fast_ballot { "fast" } else { "recovery" }
  "membership {change.membership.number}: {left}, {deeds.join(", ")}, "
    + "proposed by {change.proposers.with_commas()}, {vote} vote"
}

fn summary(simulation: Simulation, scenario: Scenario, layout: Layout) -> List<Text> {
  latest = simulation.latest()
  changes = simulation.changes.size.with_noun("change", "changes")
  removed = simulation.changes.sum(change => change.removed.size).with_noun("panel", "panels")
  added = simulation.changes.sum(change => change.added.size).with_commas()
  deeds = "removed {removed}" + if scenario.rejoin is none { "" } else { " and added {added}" }
  holders = latest.ring.count(id => simulation.building.panels[id].number() == latest.number)
  share = "{holders.with_commas()} of {latest.ring.size.with_commas()} members"
  var lines: List<Text> = ["end: {changes} {deeds}, and {share} have membership {latest.number}"]

  active = scenario.faults.filter(fault => fault.is_active(simulation.now))
  outages = active.filter(fault => fault.trouble is :outage)
  stranded = latest.ring.filter(
    id => not simulation.building.has_power[id] or outages.any(outage => outage.place.has(id))
  )
  if not stranded.is_empty() {
    lines.push("cut off, but still listed: {layout.describe(stranded)}")
  }

  absent = simulation.building.first.ring.filter(id => not latest.ring.has(id))
  if scenario.rejoin is not none and not absent.is_empty() {
    lines.push("not listed: {layout.describe(absent)}")
  }

  working = latest.ring.filter(id => not stranded.has(id))
  largest = largest_group(working, active.filter(fault => fault.trouble is :split))
  if not is_majority(largest, latest.ring.size) {
    group = "{largest.with_commas()} of {latest.ring.size.with_commas()} members"
    lines.push("no majority: at most {group} can reach each other")
  }

  lines
}

// The most panels that are on the same side of every split.
fn largest_group(panels: [PanelId], splits: [Fault]) -> Int {
  var sizes = Map<List<Bool>, Int>()
  for id in panels { sizes.increment(splits.map(split => split.place.has(id))) }
  sizes.values().max() else 0
}
