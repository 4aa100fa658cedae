// Rule 13 of NOTES.md: what a power cut does, and what still happens after one.
import random
import ../faults { Fault, Trouble }
import ../layout { Layout, Place }
import ../simulation {
  Scenario, Simulation, draw_building, draw_seed, fault, is_in_step, largest_group, story_until,
  tower, tower_with, usual, usual_scenario,
}

// The cuts are on a coarse grid, so that they often overlap, touch or begin at the very start.
test "a panel is off just while some power cut covers it, and does nothing in that time" {
  var rng = random.new(each(0..100))
  var faults = List<Fault>()
  for _ in 0..rng.between(1, 5) {
    (first, start) = (rng.below(12), 500ms * rng.below(24))
    end: Duration? = if rng.chance(0.8) { start + 500ms * rng.between(1, 16) } else { none }
    place = Place { first, last: rng.between(first, 11) }
    faults.push(Fault { trouble: :power_cut, place, start, end })
  }

  var simulation = Simulation(Scenario { panel_count: 12, thresholds: usual, faults })
  for step in 0..80 {
    before = copy simulation.building.panels
    simulation.run_until(250ms * step)
    for id, panel in simulation.building.panels {
      is_off = faults.any(cut => cut.place.has(id) and cut.is_active(simulation.now))
      expect simulation.building.has_power[id] != is_off
      if is_off and step % 2 == 1 {
        expect panel.board.silence(id) == before[id].board.silence(id)
      }

      if is_off and step % 2 == 1 { expect panel.board.latest == before[id].board.latest }
    }
  }
}

test "a power cut restarts a panel, however short it is" {
  var simulation = tower_with(["1-5@0s", "cut 9@20s..20.000001s"])
  simulation.run_until(19.999999s)
  expect simulation.building.panels[48..54].all(panel => not panel.board.latest.is_empty())
  simulation.run_until(20.000001s)
  expect simulation.building.panels[48..54].all(panel => panel.board.latest.is_empty())
}

test "a run is the same up to its first power cut" {
  troubles: List<Text> = ["4@5s..20s", "7@0s:30%", "split 9@30s"]
  seed = each(0..5)
  var without = tower_with(troubles, seed, loss: 2, rejoin: 2s)
  var with_cut = tower_with(troubles + ["cut 1-10@90s..95s"], seed, loss: 2, rejoin: 2s)
  without.run_until(89.999s)
  with_cut.run_until(89.999s)
  expect not without.changes.is_empty() and without.changes == with_cut.changes
  for id, panel in without.building.panels {
    expect panel.board.latest == with_cut.building.panels[id].board.latest
  }
}

// Cuts the power of the whole tower, or of any part of it.
fn draw_power_cut(start: Duration, length: Duration, edit rng: random.Rng) -> Fault {
  first = rng.below(60)
  part = Place { first, last: rng.between(first, 59) }
  place = if rng.chance(0.4) { Place { first: 0, last: 59 } } else { part }
  Fault { trouble: :power_cut, place, start, end: start + length }
}

test "a power cut of up to 3 s gets nobody reported, let alone removed" {
  var rng = random.new(each(0..150))
  length = if rng.chance(0.5) { 3s } else { 1ms * rng.between(1, 3000) }
  faults: List<Fault> = [draw_power_cut(1ms * rng.below(5000), length, edit rng)]
  var simulation = Simulation(usual_scenario(faults, draw_seed(edit rng)))
  simulation.run_until(20s)
  expect simulation.changes == []
  expect simulation.building.panels.all(panel => panel.board.latest.is_empty())
}

test "a group without power leaves in one change and comes back in one, whatever the thresholds" {
  var rng = random.new(each(0..100))
  building = draw_building(edit rng)
  place = Place { first: 0, last: rng.below(largest_group(building)) }
  faults: List<Fault> = [Fault { trouble: :power_cut, place, start: 3s, end: 4m }]
  var simulation = Simulation(Scenario { ..building, faults, rejoin: 5s })
  simulation.run_until(5m)
  expect simulation.changes.map(change => (change.removed.sorted(), change.added.sorted()))
    == [(place.panels(), []), ([], place.panels())]
  expect is_in_step(simulation)
}

test "without --rejoin, a floor that was removed while it was off learns that, and stays out" {
  var simulation = tower_with(["cut 4@10s..60s"], each(0..5))
  expect story_until(edit simulation, 2m) == ["-floor 4"]
  expect simulation.building.panels.all(panel => panel.number() == 2)
}

// A run is the same up to its first cut, so one without any shows when each vote ends. Half of the
// cuts come within 30 ms of that, when some panels have decided and others haven't.
test "a short power cut at any stage of a removal or a return neither stops it nor splits it" {
  var rng = random.new(each(0..200))
  faults: List<Fault> = [fault(if rng.chance(0.5) { "10@3s..60s" } else { "7-10@3s..60s" })]
  floors = tower.describe(faults[0].place.panels())
  scenario = usual_scenario(faults, draw_seed(edit rng), rejoin: 5s)

  var undisturbed = Simulation(scenario)
  undisturbed.run_until(90s)

  lead = 1ms * if rng.chance(0.5) { rng.between(-30, 30) } else { rng.below(8000) }
  start = undisturbed.changes[rng.below(2)].at - lead
  cut = draw_power_cut(start, 1ms * rng.between(1, 3000), edit rng)
  var simulation = Simulation(Scenario { ..scenario, faults: faults + [cut] })
  expect story_until(edit simulation, 110s) == ["-{floors}", "+{floors}"] and is_in_step(simulation)
}

test "after any power cuts, the dead floor has left and everyone else is listed" {
  var rng = random.new(each(0..100))
  var faults: List<Fault> = [
    fault("10@{rng.below(20)}s"),
    fault("9@{rng.below(10)}s..{rng.between(25, 60)}s"),
  ]
  for _ in 0..rng.between(1, 5) {
    length = 1ms * rng.between(1, if rng.chance(0.5) { 3000 } else { 30_000 })
    faults.push(draw_power_cut(1ms * rng.below(80_000), length, edit rng))
  }

  var simulation = Simulation(usual_scenario(faults, draw_seed(edit rng), loss: 2, rejoin: 5s))

  simulation.run_until(4m)
  expect tower.describe(simulation.latest().ring) == "floors 1-9" and is_in_step(simulation)
}

test "a wait that has doubled is still doubled after a cut of the whole building" {
  var simulation =
    tower_with(["4@5s..30s", "4@70s..100s", "cut 1-10@110s..120s"], each(0..5), rejoin: 20s)
  expect story_until(edit simulation, 160s) == ["-floor 4", "+floor 4", "-floor 4"]
  expect story_until(edit simulation, 175s) == ["-floor 4", "+floor 4", "-floor 4", "+floor 4"]
}

// A panel with two sponsors that restart has too few vouches until they have waited again.
test "when sponsors restart in a long wait, a panel is left out only after 30 s, and not for good" {
  var simulation = tower_with(["10@5s..30s", "cut 1@76s..77s"], each(0..30), rejoin: 1m)
  simulation.run_until(120s)
  expect simulation.changes[1..].all(change => change.added.size == 6)

  simulation.run_until(210s)
  expect simulation.latest().ring.size == 60
    and simulation.changes[1..].all(change => change.removed.is_empty())
}

// The earlier trouble may be too short to be reported, and may end before the cut or during it.
test "up to 3 s of a power cut or an outage cost a floor nothing, whenever others were mended" {
  var rng = random.new(each(0..400))
  last = if rng.chance(0.7) { 53 } else { rng.between(5, 53) }
  mend = 1ms * rng.between(7000, if rng.chance(0.5) { 12_000 } else { 40_000 })
  earlier = match rng.below(6) {
    0 => Trouble.power_cut
    1 => :flaky(rng.between(60, 100))
    else => :outage
  }

  start = mend + 1ms * rng.between(-7000, 7000)
  end = start + if rng.chance(0.5) { 3s } else { 1ms * rng.between(1, 3000) }
  trouble = if rng.chance(0.5) { Trouble.outage } else { :power_cut }
  faults: List<Fault> = [
    Fault { trouble: earlier, place: Place { first: 0, last }, start: 6s, end: mend },
    Fault { trouble, place: Place { first: 54, last: 59 }, start, end },
  ]
  var simulation = Simulation(usual_scenario(faults, draw_seed(edit rng)))
  simulation.run_until(mend + 45s)
  expect simulation.changes.all(change => change.removed.all(id => id <= last))
}

// Off for up to 3 s and on for 2 s or more, until `end`. The rhythm may be regular or not.
fn draw_restarts(place: Place, end: Duration, edit rng: random.Rng) -> List<Fault> {
  longest = rng.between(2000, if rng.chance(0.6) { 8000 } else { 45_000 })
  shortest = if rng.chance(0.5) { longest } else { 2000 }
  var cuts = List<Fault>(), start = 1ms * rng.below(10_000)
  while start < end {
    back = start + if rng.chance(0.5) { 3s } else { 1ms * rng.between(1, 3000) }
    cuts.push(Fault { trouble: :power_cut, place, start, end: back })
    start = back + 1ms * rng.between(shortest, longest)
  }

  cuts
}

test "while a tenth of the floors keep restarting, a dead one leaves whole and alone within 90 s" {
  layout = each(tower, Layout { floors: 20, per_floor: 3 }, Layout { floors: 30, per_floor: 3 })
  var rng = random.new(each(0..80))
  death = 1ms * rng.below(40_000)
  outage = fault("{layout.floors}@{death.ms()}ms", layout)
  var faults: List<Fault> = [outage]
  for floor in 1..=layout.floors / 10 {
    place = layout.parse_place("{floor}") else panic("bad floor")
    faults.append(draw_restarts(place, death + 90s, edit rng))
  }

  var simulation = Simulation(usual_scenario(faults, draw_seed(edit rng), layout: layout))
  simulation.run_until(death + 90s)
  expect simulation.changes.map(change => change.removed.sorted()) == [outage.place.panels()]
}

test "a dead floor leaves though the whole building restarts every twenty seconds" {
  cuts = List.filled_by(6, at => "cut 1-10@{20 * at}s..{20 * at + 1}s")
  var simulation = tower_with(cuts + ["10@45s"], each(0..5))
  expect story_until(edit simulation, 2m) == ["-floor 10"]
}
