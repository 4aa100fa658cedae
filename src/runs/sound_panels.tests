// Rule 6 of NOTES.md: a panel whose own links work isn't removed because of other panels' trouble.
import random
import ../faults { Fault }
import ../layout { Place }
import ../membership { Group, PanelId }
import ../simulation {
  Scenario, Simulation, draw_building, draw_cut_off, fault, high_rise, is_listed, largest_group,
  next_tick, read_faults, story_until, tower_with, usual_scenario,
}
import ../tally { Tallies, Thresholds }

test "a blip, or a slightly lossy link, removes nobody" {
  var simulation = tower_with([each("4@10s..14s", "4@0s:10%")], each(0..10), loss: 2)
  expect story_until(edit simulation, 2m) == []
}

test "a floor that's partly flaky doesn't block a dead one, or take sound panels with it" {
  var simulation = tower_with(["2@0s:{each(20, 30, 40)}%", "7@30s"], each(0..5))
  simulation.run_until(2m)
  ring = simulation.latest().ring
  expect ring.count(id => id / 6 + 1 == 7) == 0
  expect ring.count(id => id / 6 + 1 != 2) == 48
}

test "in any mix of faults on up to four floors, the dead leave and the sound stay" {
  seed = each(0..100)
  var rng = random.new(seed)
  var troubles = List<Text>(), troubled = List<Int>(), dead = List<Int>()
  for floor in rng.sample(List.filled_by(10, at => at + 1), rng.between(1, 4)) {
    start = rng.below(30)
    end = if rng.chance(0.4) { "..{start + rng.between(1, 30)}s" } else { "" }
    where_and_when = "{floor}@{start}s{end}"
    is_flaky = rng.chance(0.5)
    troubles.push(
      if is_flaky {
        "{where_and_when}:{rng.between(5, 90)}%"
      } else if rng.chance(0.5) {
        "split {where_and_when}"
      } else {
        where_and_when
      }
    )

    troubled.push(floor)
    if not is_flaky and end == "" { dead.push(floor) }
  }

  var simulation = tower_with(troubles, seed)
  simulation.run_until(2m)
  for id in 0..60 {
    floor = id / 6 + 1
    if dead.has(floor) { expect not is_listed(simulation, id) }
    if not troubled.has(floor) { expect is_listed(simulation, id) }
  }
}

// The cut-off side once proposed the sound panels that it had missed, and won after the mend.
test "a fault that's mended at any moment costs no sound panel, whatever the thresholds" {
  var rng = random.new(each(0..300))
  building = draw_building(edit rng)
  place = Place { first: 0, last: rng.below(largest_group(building)) }
  trouble = draw_cut_off(edit rng)
  end = 1ms * rng.between(4000, 30_000)
  var simulation =
    Simulation(Scenario { ..building, faults: [Fault { trouble, place, start: 3s, end }] })
  simulation.run_until(end + 40s)
  expect simulation.changes.size <= 1
  expect simulation.changes.all(change => change.removed.all(id => place.has(id)))
}

// The hold-ups that one panel has seen, counted apart from its own count.
type SeenHoldUps { removal: Group = [], seconds: Map<PanelId, Int> = Map() }

// Call this at each of the panel's ticks. Returns those that have held up a removal for 30 s.
fn SeenHoldUps.count(edit self, tallies: Tallies) -> List<PanelId> {
  if not Set.of(@removal).has_any(Set.of(tallies.failed + tallies.unsettled)) { @seconds = Map() }
  if tallies.failed.is_empty() { return [] }

  @removal = tallies.failed
  for id in tallies.unsettled { @seconds.increment(id) }
  tallies.unsettled.filter(id => (@seconds.get(id) else 0) >= 30)
}

// The sound panels that a run removed, by whether rule 6's exception covers them.
data SoundLosses { excused: List<PanelId>, unexcused: List<PanelId> }

// Runs a scenario tick by tick, and expects that a sound panel reports another only after it has
// itself seen that one hold up a removal for 30 s.
fn audit(scenario: Scenario, end: Duration) -> SoundLosses {
  var simulation = Simulation(scenario)
  everyone = simulation.building.first.ring
  sound = Set.of(everyone.filter(id => not scenario.faults.any(each => each.place.has(id))))
  var hold_ups = Map<(PanelId, Size), SeenHoldUps>(), excuses = Set<(PanelId, PanelId)>()

  while next_tick(simulation) is some((due, id)) and due <= end {
    simulation.run_until(due)
    if sound.has(id) {
      panel = simulation.building.panels[id]
      for subject in panel.board.latest.get(id)?.subjects else [] {
        expect not sound.has(subject) or excuses.has((id, subject))
      }

      edit seen = hold_ups.get_or_insert((id, panel.number()), SeenHoldUps {})
      for subject in seen.count(Tallies.of(panel.board, scenario.thresholds)) {
        excuses.add((id, subject))
      }
    }
  }

  lost = simulation.changes.flat_map(change => change.removed).filter(id => sound.has(id))
  excused = lost.filter(id => excuses.any(excuse => excuse.1 == id))
  SoundLosses { excused, unexcused: lost.filter(id => not excused.has(id)) }
}

// These are runs of `--outage 7@10s --flaky 1-4@0s:25%` in which a panel has several flaky
// observers.
test "among 300 panels, a sound one goes only after it has held up a removal for 30 s" {
  set_time_limit(300s)
  faults = read_faults(["7@10s", "1-4@0s:25%"], high_rise)
  losses = audit(usual_scenario(faults, each(3, 6, 18), layout: high_rise), 170s)
  expect losses.excused == [] and losses.unexcused == []
}

test "beside flaky floors, a sound panel goes only after it has held up a removal for 30 s" {
  troubles: List<Text> = ["1-3@0s:{each(20, 25, 30, 50)}%", "7@10s..30s", "7@50s"]
  faults = read_faults(troubles)
  scenario = usual_scenario(faults, each(0..10))
  expect audit(scenario, 150s).unexcused == []
}

test "whatever the thresholds, a sound panel reports another only after a 30 s hold-up" {
  var rng = random.new(each(0..150))
  building = draw_building(edit rng)
  dead = Place { first: 0, last: 0 }
  flaky = Place { first: 1, last: rng.between(1, largest_group(building)) }
  faults: List<Fault> = [
    Fault { trouble: :outage, place: dead, start: 10s, end: none },
    Fault { trouble: :flaky(rng.between(10, 50)), place: flaky, start: 0s, end: none },
  ]
  losses = audit(Scenario { ..building, faults }, 100s)
  expect losses.unexcused == [] or flaky.panels().size >= building.thresholds.high
}

// Rule 6 in NOTES.md names this limit.
test "if one report is enough, one flaky observer can get a sound panel removed" {
  thresholds = Thresholds { observers: 1, low: 1, high: 1 }
  scenario = Scenario { ..usual_scenario([fault("1@0s:25%")]), thresholds }
  expect audit(scenario, 2m).unexcused != []
}
