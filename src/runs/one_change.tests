// Rule 5 of NOTES.md: panels that fail together leave together, in one change.
import random
import ../ballots { fast_ballot }
import ../faults { Fault, Trouble }
import ../layout { Place }
import ../simulation {
  Scenario, Simulation, draw_building, draw_cut_off, draw_seed, fault, is_in_step, is_listed,
  largest_group, read_faults, run_to_first_change, story_until, tower_with, usual_scenario,
  wait_for,
}
import ../tally { Thresholds }

test "a floor leaves in one fast vote, within twenty seconds" {
  var simulation = tower_with(["4@10s"], each(0..10))
  expect story_until(edit simulation, 2m) == ["-floor 4"] and is_in_step(simulation)
  expect simulation.changes[0].ballot == fast_ballot and simulation.changes[0].at < 30s
}

test "four floors in ten leave in one recovery vote" {
  var simulation = tower_with([each("4-7@10s", "split 4-7@10s")], each(0..10))
  expect story_until(edit simulation, 2m) == ["-floors 4-7"] and is_in_step(simulation)
  expect simulation.changes[0].ballot != fast_ballot
}

test "outages that overlap are one change, and a later one is another" {
  var simulation = tower_with(["2@10s", "9@12s", "5@60s"], each(0..10), loss: 3)
  expect story_until(edit simulation, 2m) == ["-floor 2, floor 9", "-floor 5"]
    and is_in_step(simulation)
}

test "a floor that comes back learns that it was removed" {
  var simulation = tower_with(["4@10s..60s"], each(0..5))
  expect story_until(edit simulation, 2m) == ["-floor 4"]
  expect simulation.building.panels.all(panel => panel.number() == 2)
}

// Fails the first `dead` panels together, and expects one change that removes just them.
fn expect_one_change(building: Scenario, trouble: Trouble, dead: Size) {
  place = Place { first: 0, last: dead - 1 }
  failure = Fault { trouble, place, start: 3s, end: none }
  var simulation = Simulation(Scenario { ..building, faults: [failure] })
  run_to_first_change(edit simulation)
  simulation.run_until(simulation.now + 30s)
  expect simulation.changes.map(change => change.removed.sorted()) == [place.panels()]
  expect is_in_step(simulation)
}

test "a group leaves in one change, in every setting of up to ten panels" {
  panel_count = each(3..=10)
  trouble = each(Trouble.outage, :split)
  for observers in 1..panel_count {
    for high in 1..=observers {
      for low in 1..=high {
        building = Scenario { panel_count, thresholds: Thresholds { observers, low, high } }
        for dead in 1..=largest_group(building) { expect_one_change(building, trouble, dead) }
      }
    }
  }
}

test "a group leaves in one change, whatever the thresholds" {
  var rng = random.new(each(0..300))
  building = draw_building(edit rng)
  most = largest_group(building)
  dead = if rng.chance(0.5) { most } else { rng.between(1, most) }
  expect_one_change(building, draw_cut_off(edit rng), dead)
}

// Such a group once left in pieces, as the stand-ins found them.
test "a group leaves in one change even with no room between the thresholds" {
  (thresholds, dead) = each(
    (Thresholds { observers: 10, low: 9, high: 9 }, 60),
    (Thresholds { observers: 3, low: 2, high: 2 }, 96),
  )
  expect_one_change(Scenario { panel_count: 300, thresholds }, :outage, dead)
}

// No dead panel here has `low` working observers, so none was suspected, and the group never left.
test "a large group leaves even if the low threshold is nearly all of the observers" {
  (panel_count, thresholds, seed) = each(
    (65, Thresholds { observers: 14, low: 13, high: 14 }, 97),
    (16, Thresholds { observers: 9, low: 8, high: 8 }, 205),
    (60, Thresholds { observers: 20, low: 18, high: 20 }, 1),
  )
  expect_one_change(Scenario { panel_count, thresholds, seed }, :outage, (panel_count - 1) / 2)
}

test "floors that falter before they die still leave" {
  (troubles, seed, gone): (List<Text>, Int, Str) = each(
    (["1-2@0s:81%", "1-2@12.7s"], 10, "floors 1-2"),
    (["split 3@11.4s..17.4s", "4@12.5s..21.6s", "split 1-3@20.2s"], 454, "floors 1-3"),
  )
  var simulation = tower_with(troubles, seed)
  expect story_until(edit simulation, 2m) == ["-{gone}"]
}

test "a group that's cut off for good leaves, whatever its links did before" {
  var rng = random.new(each(0..150))
  place = Place { first: 0, last: rng.between(5, 28) }
  death = 1ms * rng.between(7000, 15_000)
  var faults: List<Fault> = [
    Fault { trouble: draw_cut_off(edit rng), place, start: death, end: none },
  ]
  for _ in 0..rng.between(1, 2) {
    trouble = if rng.chance(0.7) {
      Trouble.flaky(rng.between(40, 90))
    } else {
      draw_cut_off(edit rng)
    }

    part = Place { first: rng.below(5), last: place.last }
    faults.push(Fault { trouble, place: part, start: 0s, end: death - 1ms * rng.below(1000) })
  }

  var simulation = Simulation(usual_scenario(faults, draw_seed(edit rng)))
  wait_for(edit simulation, death + 1m, run => not run.latest().ring.any(id => place.has(id)))
  expect simulation.changes.flat_map(change => change.removed).sorted() == place.panels()
}

test "floors that come back for a moment and fail again leave in one change" {
  var simulation = tower_with(["split 1-2@5s..12.5s", "split 1-2@16s"], 125)
  expect story_until(edit simulation, 2m) == ["-floors 1-2"]
}

test "a large group that comes back for a moment waits for the last of it to be found" {
  troubles: List<Text> = ["split 1-5.03@5s..12.7s", "1-5.03@14.3s"]
  var simulation = tower_with(troubles, 1471)
  expect story_until(edit simulation, 2m) == ["-floors 1-4, panels 5.01 5.02 5.03"]
}

test "floors that come back as they're about to be proposed aren't removed in part" {
  var simulation = tower_with(["split 1@5s..16.5s"], 1307)
  story = story_until(edit simulation, 2m)
  expect story == [] or story == ["-floor 1"]
}

// Cuts off the first `dead` of 60 panels, and brings them back for a moment as they're being found.
fn expect_one_change_after_relapse(dead: Size, edit rng: random.Rng) {
  place = Place { first: 0, last: dead - 1 }
  back = 1ms * rng.between(8000, 13_000)
  relapse = back + 1ms * rng.between(1000, 4500)
  faults: List<Fault> = [
    Fault { trouble: draw_cut_off(edit rng), place, start: 3s, end: back },
    Fault { trouble: draw_cut_off(edit rng), place, start: relapse, end: none },
  ]
  var simulation = Simulation(usual_scenario(faults, draw_seed(edit rng)))
  run_to_first_change(edit simulation)
  expect simulation.changes.map(change => change.removed.sorted()) == [place.panels()]
}

test "a group that comes back for a moment still leaves in one change" {
  var rng = random.new(each(0..150))
  expect_one_change_after_relapse(rng.between(1, 29), edit rng)
}

// A switch that's out so briefly that only some observers report it, comes back, and then dies.
fn draw_restart_and_death(place: Place, start: Duration, edit rng: random.Rng) -> List<Fault> {
  // The group's tallies differ most if about half of the observers miss five probes.
  back = start
    + 1ms * if rng.chance(0.7) { rng.between(4450, 4650) } else { rng.between(4000, 5000) }
  death = back + 1ms * rng.between(3000, 5000)
  [
    Fault { trouble: draw_cut_off(edit rng), place, start, end: back },
    Fault { trouble: draw_cut_off(edit rng), place, start: death, end: none },
  ]
}

// Expects that one change removes all of `place` from 60 panels, whoever else goes.
fn expect_to_leave_together(place: Place, take faults: List<Fault>, seed: Int) {
  var simulation = Simulation(usual_scenario(faults, seed))
  wait_for(edit simulation, 5m, run => not place.panels().all(id => is_listed(run, id)))
  expect not place.panels().any(id => is_listed(simulation, id))
}

test "a group that only some observers had reported leaves in one change when it dies" {
  var rng = random.new(each(0..400))
  place = Place { first: 0, last: rng.between(5, rng.between(11, 28)) }
  faults = draw_restart_and_death(place, 1s, edit rng)
  expect_to_leave_together(place, faults, draw_seed(edit rng))
}

test "a group whose switch restarts and then dies leaves whole, even while another removal waits" {
  var rng = random.new(each(0..150))
  place = Place { first: 0, last: rng.between(5, 11) }
  others: List<Fault> = if rng.chance(0.5) {
    [fault("7-8@5s")]
  } else {
    [fault("7@5s"), fault("9@0s:{rng.between(20, 40)}%")]
  }

  start = 1ms * rng.between(1000, 15_000)
  faults = others + draw_restart_and_death(place, start, edit rng)
  expect_to_leave_together(place, faults, draw_seed(edit rng))
}

test "a short outage during another removal's hold-up doesn't use up a floor's later wait" {
  (troubles, seed): (List<Text>, Int) = each(
    (["1@10.91s..16.1s", "7@5s", "1@24.14s..28.7s", "1@33.67s", "9@0s:26%"], 267693),
    (["1@7.09s..12.12s", "7@5s", "1@20.42s..25.44s", "1@29.82s", "9@0s:20%"], 443461),
  )
  expect_to_leave_together(Place { first: 0, last: 5 }, read_faults(troubles), seed)
}
