// Rule 12 of NOTES.md: trouble that's over holds up no change, and gets nobody removed late.
import random
import ../faults { Fault, Percent, Trouble }
import ../layout { Layout, Place }
import ../simulation {
  ChangeRecord, Scenario, Simulation, draw_seed, fault, high_rise, read_faults, tower, tower_with,
  usual, usual_scenario, wait_for,
}

// Seconded reports once kept each other alive, and removed panels long after they had recovered.
test "nobody is removed long after a fault is mended" {
  faults: List<Fault> = [fault(each("split 1-3@5s..14s", "split 1-4@5s..20s", "4-6@5s..14s"))]
  var simulation = Simulation(usual_scenario(faults, each(0..50)))

  // Reports are withdrawn within 7 s, but a proposal that was made by then can't be taken back.
  simulation.run_until((faults[0].end else panic("it's mended")) + 7s)
  proposed = simulation.building.panels.filter_map(panel => panel.elections[0].proposal?.removed)
  simulation.run_until(2m)
  expect simulation.changes.all(change => change.at < 32s or proposed.has(change.removed))
}

// Expects that the last fault's panels, which die, leave within 90 s of that or of the end of the
// others' loss. A minute after that end, no member that works reports another, and none is removed.
fn expect_loss_to_leave_no_trace(scenario: Scenario) {
  death = scenario.faults.last() else panic("no fault")
  end = scenario.faults.filter_map(each => each.end).max() else panic("no loss ends")
  var simulation = Simulation(scenario)
  simulation.run_until(end + 1m)
  working = simulation.latest().ring.filter(id => not death.place.has(id))
  for id in working {
    expect simulation.building.panels[id].watch.down().all(subject => death.place.has(subject))
  }

  simulation.run_until(max(end, death.start) + 90s)
  expect simulation.latest().ring == working
  expect_no_late_removal(simulation, scenario.faults)
}

fn expect_no_late_removal(simulation: Simulation, faults: [Fault]) {
  for change in simulation.changes {
    mended = faults.filter(each => each.end is some(end) and end + 1m <= change.at)
    expect not mended.any(each => change.removed.any(id => each.place.has(id)))
  }
}

// Up to a third of the floors lose packets for a while, some at other times than the rest, and the
// top floor dies. Most of the shares are those at which panels keep crossing the thresholds.
fn draw_passing_loss(layout: Layout, edit rng: random.Rng) -> Scenario {
  flaky = rng.between(rng.between(1, layout.floors / 3), layout.floors / 3)
  early = if rng.chance(0.6) { flaky } else { rng.between(1, flaky) }
  var places: List<Text> = ["1-{early}"]
  if early < flaky { places.push("{early + 1}-{flaky}") }

  var faults = List<Fault>()
  for place in places {
    start = rng.below(15_000)
    times = "{start}ms..{start + rng.between(3000, 60_000)}ms"
    percent = if rng.chance(0.7) { rng.between(20, 40) } else { rng.between(1, 100) }
    faults.push(fault("{place}@{times}:{percent}%", layout))
  }

  death = "{layout.floors}@{rng.below(rng.between(1, 60_000))}ms"
  faults.push(fault(death, layout))
  loss: Percent = if rng.chance(0.7) { 2 } else { rng.below(2) }
  usual_scenario(faults, draw_seed(edit rng), loss, layout: layout)
}

test "loss that has ended keeps no dead floor listed, and is forgotten within a minute" {
  layout = each(tower, Layout { floors: 15, per_floor: 4 }, Layout { floors: 6, per_floor: 10 })
  var rng = random.new(each(0..60))
  expect_loss_to_leave_no_trace(draw_passing_loss(layout, edit rng))
}

// The more panels have been unsettled, the less likely that all of them settle by chance.
test "among 300 panels, loss that has ended keeps no dead floor listed, and is forgotten" {
  set_time_limit(120s)
  var rng = random.new(each(0..6))
  expect_loss_to_leave_no_trace(draw_passing_loss(high_rise, edit rng))
}

test "in drawn runs, loss that has ended gets nobody removed late beside floors that stay flaky" {
  var rng = random.new(each(0..60))
  end = rng.between(15, 40)
  faults = read_faults([
    "1@10s..{end}s:{rng.between(25, 70)}%",
    "2-3@0s:{rng.between(10, 30)}%",
    "10@{rng.below(end)}s",
  ])
  var simulation = Simulation(usual_scenario(faults, draw_seed(edit rng), loss: 2))
  simulation.run_until(1s * end + 2m)
  expect_no_late_removal(simulation, faults)
}

// Their flaky observers had reported them during the loss, and had yet to get five answers in a
// row.
test "panels whose loss has ended aren't removed a minute later, beside floors that stay flaky" {
  (layout, mended, flaky, dead, loss, seed): (Layout, Str, Str, Str, Percent, Int) = each(
    (Layout { floors: 12, per_floor: 5 }, "1@10s..19.6s:48%", "2-4@0s:21%", "12@19s", 2, 857917),
    (Layout { floors: 6, per_floor: 10 }, "1@10s..24.3s:46%", "2@6s:22%", "6@25s", 0, 426396),
  )
  faults = read_faults([dead, mended, flaky], layout)
  var simulation = Simulation(usual_scenario(faults, seed, loss, layout: layout))
  simulation.run_until(3m)
  expect_no_late_removal(simulation, faults)
  expect not simulation.latest().ring.any(id => faults[0].place.has(id))
}

fn has_proposal(simulation: Simulation) -> Bool {
  simulation.building.panels.any(panel => panel.elections[0].proposal is not none)
}

// A panel may be proposed for up to 25 s after its loss, so a longer vote could remove it too late.
test "beside flaky floors, a change is decided within 35 s of when it's first proposed" {
  var rng = random.new(each(0..60))
  troubles: List<Text> = ["1-3@0s:{rng.between(20, 45)}%", "10@10s"]
  var simulation = tower_with(troubles, draw_seed(edit rng), loss: 2)
  wait_for(edit simulation, 5m, run => has_proposal(run))
  expect has_proposal(simulation)

  simulation.run_until(simulation.now + 34s)
  expect not simulation.changes.is_empty()
}

// Cuts off the first `count` panels for a while, with up to 10% loss on every link. Returns the
// changes up to two minutes after the mend, and when that was.
fn run_lossy_mend(
  panel_count: Size,
  count: Size,
  edit rng: random.Rng,
) -> (List<ChangeRecord>, Duration) {
  trouble = if rng.chance(0.5) { Trouble.outage } else { :power_cut }

  // Most mends come while stand-ins are still finding the group.
  end = 1ms * if rng.chance(0.7) { rng.between(9000, 15_000) } else { rng.between(4000, 45_000) }
  place = Place { first: 0, last: count - 1 }
  var simulation = Simulation(Scenario {
    panel_count,
    thresholds: usual,
    faults: [Fault { trouble, place, start: 3s, end }],
    loss: if rng.chance(0.8) { 10 } else { rng.below(10) },
    seed: draw_seed(edit rng),
  })

  simulation.run_until(end + 2m)
  (simulation.changes, end)
}

test "with up to 10% loss, a building that lost half or more keeps its list after the mend" {
  var rng = random.new(each(0..150))
  half = rng.between(30, 45)
  count = if rng.chance(0.6) { half } else { rng.between(half, 2 * half) }
  (changes, _) = run_lossy_mend(2 * half, count, edit rng)
  expect changes == []
}

test "with up to 10% loss, a smaller outage costs only its own panels, within a minute of its end" {
  var rng = random.new(each(0..150))
  count = rng.between(rng.between(1, 29), 29)
  (changes, end) = run_lossy_mend(60, count, edit rng)
  expect changes.all(change => change.at <= end + 1m and change.removed.all(id => id < count))
}
