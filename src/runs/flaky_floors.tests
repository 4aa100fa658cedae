// Rule 10 of NOTES.md: badly flaky floors leave in time, as does a dead floor beside them. The last
// tests are of the other flaky floors, for which no time is promised.
import random
import ../faults { Fault, Percent }
import ../layout { Layout }
import ../simulation {
  Scenario, Simulation, draw_seed, fault, high_rise, is_in_step, is_listed, read_faults,
  run_to_first_change, story_until, tower, tower_with, usual_scenario, wait_for,
}
import ../tally { Thresholds }

test "a very flaky floor leaves in one change, without the panels that it reports" {
  var simulation = tower_with(["4@10s:70%"], each(0..10))
  expect story_until(edit simulation, 2m) == ["-floor 4"] and is_in_step(simulation)
}

// Expects that just the faults' panels leave, within 90 s of the last fault, and that those whose
// faults began together leave in one change.
fn expect_to_leave_in_time(scenario: Scenario) {
  troubled = scenario.faults.flat_map(each => each.place.panels()).sorted()
  deadline = (scenario.faults.map(each => each.start).max() else panic("no fault")) + 90s
  var simulation = Simulation(scenario)
  wait_for(edit simulation, deadline, run => not troubled.any(id => is_listed(run, id)))

  expect simulation.changes.flat_map(change => change.removed).sorted() == troubled
  for one in scenario.faults {
    together = scenario.faults.filter(other => other.start == one.start)
    group = Set.of(together.flat_map(other => other.place.panels()))
    expect simulation.changes.count(change => change.removed.any(id => group.has(id))) == 1
  }
}

// Up to a third of the floors lose 50% or more. Some may begin later, or lose another share, and
// another floor may die.
fn draw_bad_riser(layout: Layout, edit rng: random.Rng) -> Scenario {
  flaky = rng.between(rng.between(1, layout.floors / 3), layout.floors / 3)
  early = if rng.chance(0.5) { flaky } else { rng.between(1, flaky) }
  later = if rng.chance(0.5) { 10s } else { 1ms * rng.between(10_000, 50_000) }
  var troubles: List<Text> = ["1-{early}@10s"]
  if early < flaky { troubles.push("{early + 1}-{flaky}@{later.ms()}ms") }

  var faults = List<Fault>()
  for text in troubles {
    percent = if rng.chance(0.2) { 50 } else { rng.between(50, 100) }
    faults.push(fault("{text}:{percent}%", layout))
  }

  if rng.chance(0.7) {
    death = "{layout.floors}@{rng.below(40_000)}ms"
    faults.push(fault(death, layout))
  }

  loss: Percent = if rng.chance(0.5) { 2 } else { 0 }
  usual_scenario(faults, draw_seed(edit rng), loss, layout: layout)
}

test "up to a third of the floors leave in time if they're badly flaky, and take nobody sound" {
  layout = each(tower, Layout { floors: 15, per_floor: 4 }, Layout { floors: 7, per_floor: 9 })
  var rng = random.new(each(0..60))
  expect_to_leave_in_time(draw_bad_riser(layout, edit rng))
}

// A larger ring has more places where several flaky panels stand close together.
test "among 300 panels, badly flaky floors leave in time, and take nobody sound" {
  set_time_limit(120s)
  var rng = random.new(each(0..20))
  expect_to_leave_in_time(draw_bad_riser(high_rise, edit rng))
}

// One panel's flaky observers had reported it, but its stand-ins had yet to miss five probes in a
// row.
test "a floor that turns flaky while others are being reported isn't split" {
  (troubles, seed): (List<Text>, Int) = each(
    (["1-2@0s:50%", "3@11s:50%"], 185),
    (["1-2@0s:50%", "3@15s:50%"], 1592),
    (["1-2@0s:50%", "3@19s:50%"], 1248),
  )
  faults = read_faults(troubles)
  expect_to_leave_in_time(usual_scenario(faults, seed))
}

// The vote once took up to a minute, since the flaky panels kept starting ballots of their own.
test "floors that turn flaky during the vote on a dead one don't keep it listed" {
  (troubles, loss, seed): (List<Text>, Percent, Int) = each(
    (["12@1.8s", "1-4@10s:80%"], 2, 1862),
    (["12@1.5s", "1-4@10s:95%"], 0, 1129),
    (["12@0.6s", "1-4@10s:85%"], 0, 979),
  )
  layout = Layout { floors: 12, per_floor: 5 }
  var simulation =
    Simulation(usual_scenario(read_faults(troubles, layout), seed, loss, layout: layout))
  simulation.run_until(40s)
  expect simulation.changes.first().map(change => layout.describe(change.removed)) == "floor 12"
}

// Their reports once made suspects of nearly all the sound panels, which left too few observers.
test "four very flaky floors leave, and don't hold up a dead panel for good" {
  var simulation = tower_with(["1-4@0s:55%", "7.01@10s"], each(0..10))
  simulation.run_until(2m)
  gone = simulation.changes.flat_map(change => change.removed)
  expect tower.describe(gone) == "floors 1-4, panel 7.01"
}

// Seconded reports once lapsed so soon that the flaky panels never all settled at once.
test "mildly flaky floors don't hold up a dead one for good" {
  var simulation = tower_with(["1-3@0s:25%", "7@20s"], each(0..10))
  run_to_first_change(edit simulation)
  first = simulation.changes.first() else panic("nothing was removed")
  expect first.removed.count(id => id / 6 + 1 == 7) == 6 and first.at < 3m
}

// Flaky panels cross close thresholds so often that the group is never the same for long.
test "with close thresholds, flaky floors don't hold up a dead one for good" {
  thresholds = Thresholds { observers: 10, low: 3, high: each(3, 4) }
  scenario = usual_scenario(read_faults(["1-2@0s:25%", "7@10s"]), each(0..10))
  var simulation = Simulation(Scenario { ..scenario, thresholds })
  simulation.run_until(3m)
  first = simulation.changes.first() else panic("nothing was removed")
  expect first.removed.count(id => id / 6 + 1 == 7) == 6
}
