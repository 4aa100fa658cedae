// Rules 7 and 8 of NOTES.md: a mended panel comes back after its whole wait, and with its group.
import random
import ../faults { Fault }
import ../layout { Place }
import ../simulation {
  Scenario, Simulation, draw_building, draw_cut_off, draw_seed, fault, is_in_step, largest_group,
  read_faults, run_to_first_change, story_until, tower_with, usual, usual_scenario, wait_for,
}

test "with --rejoin, a run is the same up to and including its first change" {
  faults = read_faults(["4@10s..{each(15, 18, 40)}s", "7@5s:30%"])
  scenario = usual_scenario(faults, each(0..5), loss: 2)
  var without = Simulation(scenario)
  var rejoining_too = Simulation(Scenario { ..scenario, rejoin: 1s })
  run_to_first_change(edit without)
  run_to_first_change(edit rejoining_too)
  expect without.changes == rejoining_too.changes
}

test "the wait doubles with each removal of a panel, up to eight times the first" {
  // Floor 2 is out for the first 30 s of every five minutes, and floor 9 just once, at the end.
  troubles = List.filled_by(5, at => "2@{5 * at}m..{300 * at + 30}s") + ["9@25m..1530s"]
  var simulation = tower_with(troubles, 1, rejoin: 30s)
  simulation.run_until(27m)
  returns = simulation.changes.filter(change => not change.added.is_empty())
  expect returns.size == 6
  for at, wait in [30s, 60s, 120s, 240s, 240s, 30s] {
    expect wait < returns[at].at - (5m * at + 30s) < wait + 15s
  }
}

test "a short blip doesn't restart the wait, but five misses do" {
  (blip, start) = each(("4@60s..62s", 30s), ("4@60s..66s", 66s))
  var simulation = tower_with(["4@5s..30s", blip], each(0..10), rejoin: 1m)
  expect story_until(edit simulation, start + 1m) == ["-floor 4"]
  expect story_until(edit simulation, start + 75s) == ["-floor 4", "+floor 4"]
}

test "another floor's return restarts a wait" {
  var simulation = tower_with(["4@5s..40s", "5@5s..70s"], each(0..5), rejoin: 1m)
  expect story_until(edit simulation, 115s) == ["-floors 4-5", "+floor 4"]
  restart = simulation.changes[1].at
  expect story_until(edit simulation, restart + 1m) == ["-floors 4-5", "+floor 4"]
  expect story_until(edit simulation, restart + 90s) == ["-floors 4-5", "+floor 4", "+floor 5"]
}

test "a floor whose loss is mended waits from then, and comes back together" {
  var simulation = tower_with(["4@5s..30s", "4@20s..3m:25%"], each(0..20), rejoin: 2m)
  expect story_until(edit simulation, 290s) == ["-floor 4"]
  expect story_until(edit simulation, 330s) == ["-floor 4", "+floor 4"]
}

test "floors that are mended together come back together, after their wait and within 30 s more" {
  trouble = each("3-6@5s..50s", "split 3-6@5s..50s", "3-6@5s..50s:80%")
  (wait, loss) = each((1s, 0), (10s, 0), (10s, 2), (90s, 2))
  var simulation = tower_with([trouble], each(0..5), loss, rejoin: wait)
  expect story_until(edit simulation, 50s + wait) == ["-floors 3-6"]
  expect story_until(edit simulation, 80s + wait) == ["-floors 3-6", "+floors 3-6"]
  expect is_in_step(simulation) and simulation.latest().ring == simulation.building.first.ring
}

test "a mended group comes back in one change, whatever the thresholds" {
  var rng = random.new(each(0..150))
  building = draw_building(edit rng)
  place = Place { first: 0, last: rng.below(largest_group(building)) }
  end = 1ms * rng.between(20_000, 90_000)
  faults: List<Fault> = [Fault { trouble: draw_cut_off(edit rng), place, start: 0s, end }]
  var simulation =
    Simulation(Scenario { ..building, faults, rejoin: 1ms * rng.between(1000, 9000) })
  simulation.run_until(end + 1m)
  removed = simulation.changes.flat_map(change => change.removed)
  expect simulation.changes.filter(change => change.added != []).map(change => change.added)
    == if removed.is_empty() { [] } else { [removed] }
}

test "floors that left in different changes come back in one, though they outnumber the members" {
  var simulation = tower_with(
    ["1-4@5s..2m", "split 5-6@45s..2m", "7@75s..2m", "8@95s..2m"],
    each(0..10),
    loss: 2,
    rejoin: 10s,
  )
  expect story_until(edit simulation, 160s)
    == ["-floors 1-4", "-floors 5-6", "-floor 7", "-floor 8", "+floors 1-8"]
  expect is_in_step(simulation)
}

test "a panel comes back even if every other member of its last list has gone" {
  troubles: List<Text> = [
    "1-4@5s..3m",
    "5-6@45s..3m",
    "7.01@80s..7m",
    "7.02-8@4m",
    "9-10@5m",
  ]
  var simulation = tower_with(troubles, each(0..5), rejoin: 10s)
  expect story_until(edit simulation, 7m + 40s)[3..]
    == ["+floors 1-6", "-floor 8, panels 7.02 7.03 7.04 7.05 7.06", "-floors 9-10", "+panel 7.01"]
}

// Learning of them a round trip at a time once made the first panel too late for the second.
test "panels come back together though one has missed hundreds of changes more" {
  var faults: List<Fault> = [fault("1.01@0s..100m"), fault("1.02@99m..100m")]
  for at in 0..140 { faults.push(fault("2.01@{40 * at + 15}s..{40 * at + 30}s")) }
  var simulation = Simulation(Scenario {
    panel_count: 14,
    thresholds: usual,
    faults,
    loss: 2,
    rejoin: 1s,
    seed: each(0..2),
  })

  story = story_until(edit simulation, 100m + 31s)
  expect story.size > 250 and story[story.size - 1] == "+panels 1.01 1.02"
}

test "floors that are mended one after another each come back whole" {
  var rng = random.new(each(0..60))
  var troubles = List<Text>(), mend = 50s
  for floor in 1..=3 {
    troubles.push("{floor}@5s..{mend.ms()}ms")
    mend += 1ms * rng.below(18_000)
  }

  // A flaky floor makes the members' patience run out, at any moment in the others' arrival.
  troubles.extend(["4@5s..50s", "4@40s:25%"])
  var simulation = tower_with(troubles, draw_seed(edit rng), loss: 2, rejoin: 10s)
  story = story_until(edit simulation, 200s)
  expect not story.any(line => line.contains("panel")) and simulation.latest().ring.size == 54
}

test "a floor that still loses a quarter stays out, and holds up another for 30 s at most" {
  var simulation = tower_with(["3-4@5s..40s", "4@30s:25%"], each(0..20), rejoin: 10s)
  expect story_until(edit simulation, 85s) == ["-floors 3-4", "+floor 3"]
  expect story_until(edit simulation, 10m) == ["-floors 3-4", "+floor 3"]
}

test "a floor with one slow panel isn't split when patience with a flaky floor runs out" {
  troubles: List<Text> = ["1@5s..50s", "2@5s..56.67s", "3@5s..73.77s", "4@5s..50s", "4@40s:25%"]
  var simulation = tower_with(troubles, 76, loss: 2, rejoin: 10s)
  expect story_until(edit simulation, 150s) == ["-floors 1-4", "+floors 1-2", "+floor 3"]
}

// A panel with two flaky sponsors has too few vouches until one of them is replaced.
test "beside flaky members, a panel is left out only after a 30 s hold-up, and not for good" {
  (trouble, wait) = each(("3@30s:15%", 10s), ("3@30s:15%", 2m), ("3@30s..4m:22%", 80s))
  var simulation = tower_with(["7@0s..60s", trouble], each(0..10), rejoin: wait)
  simulation.run_until(60s + wait + 30s)
  expect simulation.latest().ring.size == 54 or simulation.changes[1].added.size == 6

  wait_for(edit simulation, 30m, run => run.latest().ring.size == 60)
  expect simulation.latest().ring.size == 60
    and simulation.changes[1..].all(change => change.removed.is_empty())
}
