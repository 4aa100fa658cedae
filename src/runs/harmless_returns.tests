// Rule 9 of NOTES.md: a return harms no member.
import random
import ../faults { Fault }
import ../layout { Place }
import ../simulation {
  Simulation, draw_cut_off, draw_seed, story_until, tower_with, usual_scenario,
}

test "a removal doesn't wait for a panel with too few vouches, or for one that's still waiting" {
  (trouble, wait) = each(("4@30s:25%", 10s), ("4@30s:15%", 20s), ("4@30s:0%", 1m))
  var simulation = tower_with(["4@5s..40s", trouble, "8@55s"], each(0..10), rejoin: wait)
  expect story_until(edit simulation, 71s) == ["-floor 4", "-floor 8"]
}

test "a returning panel reports nobody for what it missed while it was cut off" {
  var simulation = tower_with(["1-4@5s..50s"], each(0..5), rejoin: 10s)
  while simulation.now < 90s {
    simulation.run_until(simulation.now + 100ms)
    for panel in simulation.building.panels {
      expect panel.number() < 3 or panel.board.latest.is_empty()
    }
  }

  expect story_until(edit simulation, 90s) == ["-floors 1-4", "+floors 1-4"]
}

test "a group that fails just as a return is decided leaves in one change, and takes nobody else" {
  var rng = random.new(each(0..300))
  mended = Place { first: 0, last: rng.between(5, 27) }
  dead = Place { first: 59 - rng.between(1, rng.between(1, 12)), last: 59 }
  faults: List<Fault> = [
    Fault { trouble: :outage, place: mended, start: 0s, end: 45s },
    Fault {
      trouble: draw_cut_off(edit rng),
      place: dead,
      start: 1ms * rng.between(55_000, 66_000),
      end: none,
    },
  ]
  var simulation = Simulation(usual_scenario(faults, draw_seed(edit rng), rejoin: 10s))

  simulation.run_until(130s)
  removals =
    simulation.changes.map(change => change.removed.sorted()).filter(group => not group.is_empty())
  returns =
    simulation.changes.map(change => change.added.sorted()).filter(group => not group.is_empty())
  expect removals == [mended.panels(), dead.panels()] and returns == [mended.panels()]
}

// If observers keep their count through the return, a panel with many new ones is left behind.
test "a few panels whose observers are about to be replaced by newcomers leave together" {
  (floors, trouble, seed) =
    each(("1-3", "split 10.05-10@99.25s", 3637), ("1-4", "10.05-10@99.18s", 3888))
  var simulation = tower_with(["{floors}@0s..85s", trouble], seed, loss: 2, rejoin: 10s)
  expect story_until(edit simulation, 140s)
    == ["-floors {floors}", "+floors {floors}", "-panels 10.05 10.06"]
}

test "a floor that fails again during the vote is added, and then removed as usual" {
  var simulation = tower_with(["4@5s..40s", "4@57s"], each(0..10), rejoin: 10s)
  expect story_until(edit simulation, 80s) == ["-floor 4", "+floor 4", "-floor 4"]
}
