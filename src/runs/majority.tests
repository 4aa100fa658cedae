// Rule 11 of NOTES.md: a change needs a majority, and a building that has lost half keeps its list.
import random
import ../faults { Fault }
import ../layout { Place }
import ../simulation { Simulation, draw_seed, is_in_step, story_until, tower_with, usual_scenario }

test "the smaller side of a split removes nobody" {
  var simulation = tower_with(["split 1-6@10s"], each(0..5))
  expect story_until(edit simulation, 2m) == ["-floors 7-10"]
  expect simulation.building.panels[36..].all(panel => panel.number() == 1)
}

test "a building that has lost half waits, and is whole again once it's mended" {
  var simulation = tower_with([each("split 1-5@10s..60s", "1-5@10s..60s"), "9@90s"], each(0..10))
  expect story_until(edit simulation, 2m) == ["-floor 9"] and is_in_step(simulation)
}

test "a building that's half without power waits, and is whole again once that's back" {
  var rng = random.new(each(0..60))
  place = Place { first: 0, last: rng.between(29, 59) }
  end = 1ms * rng.between(8000, 45_000)
  faults: List<Fault> = [Fault { trouble: :power_cut, place, start: 3s, end }]
  var simulation = Simulation(usual_scenario(faults, draw_seed(edit rng)))
  simulation.run_until(end + 40s)
  expect simulation.changes == []
}
