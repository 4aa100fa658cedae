import ./ballots { fast_ballot }
import ./faults { Trouble, parse_fault, parse_flaky }
import ./layout { Layout, Place }
import ./tally { Tallies }

const tower = Layout { floors: 10, per_floor: 6 }
const high_rise = Layout { floors: 25, per_floor: 12 }
const usual = Thresholds { observers: 10, low: 3, high: 9 }

// A fault is an outage, unless it has a loss or begins with "split" or "cut".
fn fault(text: Str, layout: Layout = tower) -> Fault {
  parsed = match text.cut(' ') {
    ("split", some(rest)) => parse_fault(rest, :split, layout)
    ("cut", some(rest)) => parse_fault(rest, :power_cut, layout)
    else => parse_fault(text, :outage, layout) else parse_flaky(text, layout)
  }

  parsed else panic("bad fault")
}

fn read_faults(troubles: [Text], layout: Layout = tower) -> List<Fault> {
  troubles.map(text => fault(text, layout))
}

// A building with the default thresholds.
fn usual_scenario(
  take faults: List<Fault>,
  seed: Int = 1,
  loss: Percent = 0,
  rejoin: Duration? = none,
  layout: Layout = tower,
) -> Scenario {
  panel_count = layout.floors * layout.per_floor
  Scenario { panel_count, thresholds: usual, faults, loss, rejoin, seed }
}

// The tower at 0 s, with these troubles to come.
fn tower_with(
  troubles: [Text],
  seed: Int = 1,
  loss: Percent = 0,
  rejoin: Duration? = none,
) -> Simulation {
  Simulation(usual_scenario(read_faults(troubles), seed, loss, rejoin))
}

fn draw_seed(edit rng: random.Rng) -> Int { rng.below(1_000_000) }

// Runs until `end`, and describes each change by the tower's floors, as in "-floor 3 +floor 7".
fn Simulation.story_until(edit self, end: Duration) -> List<Text> {
  @run_until(end)
  @changes.map(change => {
    var parts = List<Text>()
    if not change.removed.is_empty() { parts.push("-{tower.describe(change.removed)}") }
    if not change.added.is_empty() { parts.push("+{tower.describe(change.added)}") }
    parts.join(" ")
  })
}

// Runs a second at a time until something has happened, but no further than `deadline`.
fn Simulation.wait_for(edit self, deadline: Duration, has_happened: fn(Simulation) -> Bool) {
  while not has_happened(self) and @now < deadline { @run_until(min(@now + 1s, deadline)) }
}

fn Simulation.run_to_first_change(edit self) { @wait_for(4m, run => not run.changes.is_empty()) }

fn Simulation.lists(self, id: PanelId) -> Bool { @latest().ring.has(id) }

fn Simulation.is_in_step(self) -> Bool {
  @latest().ring.all(id => @building.panels[id].board.membership == @latest())
}

test "a floor leaves in one fast vote, within twenty seconds" {
  var simulation = tower_with(["4@10s"], each(0..10))
  expect simulation.story_until(2m) == ["-floor 4"] and simulation.is_in_step()
  expect simulation.changes[0].ballot == fast_ballot and simulation.changes[0].at < 30s
}

test "four floors in ten leave in one recovery vote" {
  var simulation = tower_with([each("4-7@10s", "split 4-7@10s")], each(0..10))
  expect simulation.story_until(2m) == ["-floors 4-7"] and simulation.is_in_step()
  expect simulation.changes[0].ballot != fast_ballot
}

test "outages that overlap are one change, and a later one is another" {
  var simulation = tower_with(["2@10s", "9@12s", "5@60s"], each(0..10), loss: 3)
  expect simulation.story_until(2m) == ["-floor 2, floor 9", "-floor 5"] and simulation.is_in_step()
}

test "a very flaky floor leaves in one change, without the panels that it reports" {
  var simulation = tower_with(["4@10s:70%"], each(0..10))
  expect simulation.story_until(2m) == ["-floor 4"] and simulation.is_in_step()
}

test "a blip, or a slightly lossy link, removes nobody" {
  expect tower_with([each("4@10s..14s", "4@0s:10%")], each(0..10), loss: 2).story_until(2m) == []
}

test "a building that has lost half waits, and is whole again once it's mended" {
  var simulation = tower_with([each("split 1-5@10s..60s", "1-5@10s..60s"), "9@90s"], each(0..10))
  expect simulation.story_until(2m) == ["-floor 9"] and simulation.is_in_step()
}

test "the smaller side of a split removes nobody" {
  var simulation = tower_with(["split 1-6@10s"], each(0..5))
  expect simulation.story_until(2m) == ["-floors 7-10"]
  expect simulation.building.panels[36..].all(panel => panel.number() == 1)
}

test "a floor that's partly flaky doesn't block a dead one, or take sound panels with it" {
  var simulation = tower_with(["2@0s:{each(20, 30, 40)}%", "7@30s"], each(0..5))
  simulation.run_until(2m)
  ring = simulation.latest().ring
  expect ring.count(id => id / 6 + 1 == 7) == 0
  expect ring.count(id => id / 6 + 1 != 2) == 48
}

test "a floor that comes back learns that it was removed" {
  var simulation = tower_with(["4@10s..60s"], each(0..5))
  expect simulation.story_until(2m) == ["-floor 4"]
  expect simulation.building.panels.all(panel => panel.number() == 2)
}

// Seconded reports once kept each other alive, and removed panels long after they had recovered.
test "nobody is removed long after a fault is mended" {
  faults: List<Fault> = [fault(each("split 1-3@5s..14s", "split 1-4@5s..20s", "4-6@5s..14s"))]
  var simulation = Simulation(usual_scenario(faults, each(0..50)))

  // Reports are withdrawn within 7 s, but a proposal that was made by then can't be taken back.
  simulation.run_until((faults[0].end else panic("it's mended")) + 7s)
  proposed = simulation.building.panels.filter_map(panel => panel.elections[0].proposal?.removed)
  simulation.run_until(2m)
  expect simulation.changes.all(change => change.at < 32s or proposed.has(change.removed))
}

// Seconded reports once lapsed so soon that the flaky panels never all settled at once.
test "mildly flaky floors don't hold up a dead one for good" {
  var simulation = tower_with(["1-3@0s:25%", "7@20s"], each(0..10))
  simulation.run_to_first_change()
  first = simulation.changes.first() else panic("nothing was removed")
  expect first.removed.count(id => id / 6 + 1 == 7) == 6 and first.at < 3m
}

// Their reports once made suspects of nearly all the sound panels, which left too few observers.
test "four very flaky floors leave, and don't hold up a dead panel for good" {
  var simulation = tower_with(["1-4@0s:55%", "7.01@10s"], each(0..10))
  simulation.run_until(2m)
  gone = simulation.changes.flat_map(change => change.removed)
  expect tower.describe(gone) == "floors 1-4, panel 7.01"
}

test "floors that falter before they die still leave" {
  (troubles, seed, gone): (List<Text>, Int, Str) = each(
    (["1-2@0s:81%", "1-2@12.7s"], 10, "floors 1-2"),
    (["split 3@11.4s..17.4s", "4@12.5s..21.6s", "split 1-3@20.2s"], 454, "floors 1-3"),
  )
  expect tower_with(troubles, seed).story_until(2m) == ["-{gone}"]
}

test "floors that come back for a moment and fail again leave in one change" {
  expect tower_with(["split 1-2@5s..12.5s", "split 1-2@16s"], 125).story_until(2m)
    == ["-floors 1-2"]
}

test "a large group that comes back for a moment waits for the last of it to be found" {
  troubles: List<Text> = ["split 1-5.03@5s..12.7s", "1-5.03@14.3s"]
  expect tower_with(troubles, 1471).story_until(2m) == ["-floors 1-4, panels 5.01 5.02 5.03"]
}

test "floors that come back as they're about to be proposed aren't removed in part" {
  story = tower_with(["split 1@5s..16.5s"], 1307).story_until(2m)
  expect story == [] or story == ["-floor 1"]
}

test "in any mix of faults on up to four floors, the dead leave and the sound stay" {
  seed = each(0..100)
  var rng = random.new(seed)
  var troubles = List<Text>(), troubled = List<Int>(), dead = List<Int>()
  for floor in rng.sample(List.filled_by(10, at => at + 1), rng.between(1, 4)) {
    start = rng.below(30)
    end = if rng.chance(0.4) { "..{start + rng.between(1, 30)}s" } else { "" }
    where_and_when = "{floor}@{start}s{end}"
    is_flaky = rng.chance(0.5)
    troubles.push(
      if is_flaky {
        "{where_and_when}:{rng.between(5, 90)}%"
      } else if rng.chance(0.5) {
        "split {where_and_when}"
      } else {
        where_and_when
      }
    )

    troubled.push(floor)
    if not is_flaky and end == "" { dead.push(floor) }
  }

  var simulation = tower_with(troubles, seed)
  simulation.run_until(2m)
  for id in 0..60 {
    floor = id / 6 + 1
    if dead.has(floor) { expect not simulation.lists(id) }
    if not troubled.has(floor) { expect simulation.lists(id) }
  }
}

// Fails the first `dead` panels together, and expects one change that removes just them.
fn expect_one_change(building: Scenario, trouble: Trouble, dead: Size) {
  place = Place { first: 0, last: dead - 1 }
  failure = Fault { trouble, place, start: 3s, end: none }
  var simulation = Simulation(Scenario { ..building, faults: [failure] })
  simulation.run_to_first_change()
  simulation.run_until(simulation.now + 30s)
  expect simulation.changes.map(change => change.removed.sorted()) == [place.panels()]
  expect simulation.is_in_step()
}

// Such a group once left in pieces, as the stand-ins found them.
test "a group leaves in one change even with no room between the thresholds" {
  (thresholds, dead) = each(
    (Thresholds { observers: 10, low: 9, high: 9 }, 60),
    (Thresholds { observers: 3, low: 2, high: 2 }, 96),
  )
  expect_one_change(Scenario { panel_count: 300, thresholds }, :outage, dead)
}

// Flaky panels cross close thresholds so often that the group is never the same for long.
test "with close thresholds, flaky floors don't hold up a dead one for good" {
  thresholds = Thresholds { observers: 10, low: 3, high: each(3, 4) }
  scenario = usual_scenario(read_faults(["1-2@0s:25%", "7@10s"]), each(0..10))
  var simulation = Simulation(Scenario { ..scenario, thresholds })
  simulation.run_until(3m)
  first = simulation.changes.first() else panic("nothing was removed")
  expect first.removed.count(id => id / 6 + 1 == 7) == 6
}

// No dead panel here has `low` working observers, so none was suspected, and the group never left.
test "a large group leaves even if the low threshold is nearly all of the observers" {
  (panel_count, thresholds, seed) = each(
    (65, Thresholds { observers: 14, low: 13, high: 14 }, 97),
    (16, Thresholds { observers: 9, low: 8, high: 8 }, 205),
    (60, Thresholds { observers: 20, low: 18, high: 20 }, 1),
  )
  expect_one_change(Scenario { panel_count, thresholds, seed }, :outage, (panel_count - 1) / 2)
}

// The most panels that can fail, if most of the building and `high` reporters are to be left.
fn largest_group(building: Scenario) -> Size {
  min((building.panel_count - 1) / 2, building.panel_count - building.thresholds.high)
}

test "a group leaves in one change, in every setting of up to ten panels" {
  panel_count = each(3..=10)
  trouble = each(Trouble.outage, :split)
  for observers in 1..panel_count {
    for high in 1..=observers {
      for low in 1..=high {
        building = Scenario { panel_count, thresholds: Thresholds { observers, low, high } }
        for dead in 1..=largest_group(building) { expect_one_change(building, trouble, dead) }
      }
    }
  }
}

// Up to 60 panels, with any thresholds that the command accepts. Most have few observers.
fn draw_building(edit rng: random.Rng) -> Scenario {
  panel_count = rng.between(3, 60)
  observers = rng.between(1, rng.between(1, panel_count - 1))
  high = rng.between(1, observers)
  thresholds = Thresholds { observers, low: rng.between(1, high), high }
  Scenario { panel_count, thresholds, seed: draw_seed(edit rng) }
}

fn draw_cut_off(edit rng: random.Rng) -> Trouble {
  if rng.chance(0.5) { :outage } else { :split }
}

test "a group leaves in one change, whatever the thresholds" {
  var rng = random.new(each(0..300))
  building = draw_building(edit rng)
  most = largest_group(building)
  dead = if rng.chance(0.5) { most } else { rng.between(1, most) }
  expect_one_change(building, draw_cut_off(edit rng), dead)
}

// The cut-off side once proposed the sound panels that it had missed, and won after the mend.
test "a fault that's mended at any moment costs no sound panel, whatever the thresholds" {
  var rng = random.new(each(0..300))
  building = draw_building(edit rng)
  place = Place { first: 0, last: rng.below(largest_group(building)) }
  trouble = draw_cut_off(edit rng)
  end = 1ms * rng.between(4000, 30_000)
  var simulation =
    Simulation(Scenario { ..building, faults: [Fault { trouble, place, start: 3s, end }] })
  simulation.run_until(end + 40s)
  expect simulation.changes.size <= 1
  expect simulation.changes.all(change => change.removed.all(id => place.has(id)))
}

test "a group that's cut off for good leaves, whatever its links did before" {
  var rng = random.new(each(0..150))
  place = Place { first: 0, last: rng.between(5, 28) }
  death = 1ms * rng.between(7000, 15_000)
  var faults: List<Fault> = [
    Fault { trouble: draw_cut_off(edit rng), place, start: death, end: none },
  ]
  for _ in 0..rng.between(1, 2) {
    trouble = if rng.chance(0.7) {
      Trouble.flaky(rng.between(40, 90))
    } else {
      draw_cut_off(edit rng)
    }

    part = Place { first: rng.below(5), last: place.last }
    faults.push(Fault { trouble, place: part, start: 0s, end: death - 1ms * rng.below(1000) })
  }

  var simulation = Simulation(usual_scenario(faults, draw_seed(edit rng)))
  simulation.wait_for(death + 1m, run => not run.latest().ring.any(id => place.has(id)))
  expect simulation.changes.flat_map(change => change.removed).sorted() == place.panels()
}

// Cuts off the first `dead` of 60 panels, and brings them back for a moment as they're being found.
fn expect_one_change_after_relapse(dead: Size, edit rng: random.Rng) {
  place = Place { first: 0, last: dead - 1 }
  back = 1ms * rng.between(8000, 13_000)
  relapse = back + 1ms * rng.between(1000, 4500)
  faults: List<Fault> = [
    Fault { trouble: draw_cut_off(edit rng), place, start: 3s, end: back },
    Fault { trouble: draw_cut_off(edit rng), place, start: relapse, end: none },
  ]
  var simulation = Simulation(usual_scenario(faults, draw_seed(edit rng)))
  simulation.run_to_first_change()
  expect simulation.changes.map(change => change.removed.sorted()) == [place.panels()]
}

test "a group that comes back for a moment still leaves in one change" {
  var rng = random.new(each(0..150))
  expect_one_change_after_relapse(rng.between(1, 29), edit rng)
}

// A switch that's out so briefly that only some observers report it, comes back, and then dies.
fn draw_restart_and_death(place: Place, start: Duration, edit rng: random.Rng) -> List<Fault> {
  // The group's tallies differ most if about half of the observers miss five probes.
  back = start
    + 1ms * if rng.chance(0.7) { rng.between(4450, 4650) } else { rng.between(4000, 5000) }
  death = back + 1ms * rng.between(3000, 5000)
  [
    Fault { trouble: draw_cut_off(edit rng), place, start, end: back },
    Fault { trouble: draw_cut_off(edit rng), place, start: death, end: none },
  ]
}

// Expects that one change removes all of `place` from 60 panels, whoever else goes.
fn expect_to_leave_together(place: Place, take faults: List<Fault>, seed: Int) {
  var simulation = Simulation(usual_scenario(faults, seed))
  simulation.wait_for(5m, run => not place.panels().all(id => run.lists(id)))
  expect not place.panels().any(id => simulation.lists(id))
}

test "a group that only some observers had reported leaves in one change when it dies" {
  var rng = random.new(each(0..400))
  place = Place { first: 0, last: rng.between(5, rng.between(11, 28)) }
  faults = draw_restart_and_death(place, 1s, edit rng)
  expect_to_leave_together(place, faults, draw_seed(edit rng))
}

test "such a group leaves in one change even while another removal is waiting" {
  var rng = random.new(each(0..150))
  place = Place { first: 0, last: rng.between(5, 11) }
  others: List<Fault> = if rng.chance(0.5) {
    [fault("7-8@5s")]
  } else {
    [fault("7@5s"), fault("9@0s:{rng.between(20, 40)}%")]
  }

  start = 1ms * rng.between(1000, 15_000)
  faults = others + draw_restart_and_death(place, start, edit rng)
  expect_to_leave_together(place, faults, draw_seed(edit rng))
}

test "a short outage during another removal's hold-up doesn't use up a floor's later wait" {
  (troubles, seed): (List<Text>, Int) = each(
    (["1@10.91s..16.1s", "7@5s", "1@24.14s..28.7s", "1@33.67s", "9@0s:26%"], 267693),
    (["1@7.09s..12.12s", "7@5s", "1@20.42s..25.44s", "1@29.82s", "9@0s:20%"], 443461),
  )
  expect_to_leave_together(Place { first: 0, last: 5 }, read_faults(troubles), seed)
}

// The hold-ups that one panel has seen, counted apart from its own count.
type SeenHoldUps { removal: Group = [], seconds: Map<PanelId, Int> = Map() }

// Call this at each of the panel's ticks. Returns those that have held up a removal for 30 s.
fn SeenHoldUps.count(edit self, tallies: Tallies) -> List<PanelId> {
  if not Set.of(@removal).has_any(Set.of(tallies.failed + tallies.unsettled)) { @seconds = Map() }
  if tallies.failed.is_empty() { return [] }

  @removal = tallies.failed
  for id in tallies.unsettled { @seconds.increment(id) }
  tallies.unsettled.filter(id => (@seconds.get(id) else 0) >= 30)
}

// The sound panels that a run removed, by whether rule 6's exception covers them.
data SoundLosses { excused: List<PanelId>, unexcused: List<PanelId> }

// Runs a scenario tick by tick, and expects that a sound panel reports another only after it has
// itself seen that one hold up a removal for 30 s.
fn audit(scenario: Scenario, end: Duration) -> SoundLosses {
  var simulation = Simulation(scenario)
  everyone = simulation.building.first.ring
  sound = Set.of(everyone.filter(id => not scenario.faults.any(each => each.place.has(id))))
  var hold_ups = Map<(PanelId, Size), SeenHoldUps>(), excuses = Set<(PanelId, PanelId)>()

  while simulation.ticks.first() is some((due, id)) and due <= end {
    simulation.run_until(due)
    if sound.has(id) {
      panel = simulation.building.panels[id]
      for subject in panel.board.latest.get(id)?.subjects else [] {
        expect not sound.has(subject) or excuses.has((id, subject))
      }

      edit seen = hold_ups.get_or_insert((id, panel.number()), SeenHoldUps {})
      for subject in seen.count(Tallies.of(panel.board, scenario.thresholds)) {
        excuses.add((id, subject))
      }
    }
  }

  lost = simulation.changes.flat_map(change => change.removed).filter(id => sound.has(id))
  excused = lost.filter(id => excuses.any(excuse => excuse.1 == id))
  SoundLosses { excused, unexcused: lost.filter(id => not excused.has(id)) }
}

// These are runs of `--outage 7@10s --flaky 1-4@0s:25%` in which a panel has several flaky
// observers.
test "among 300 panels, a sound one goes only after it has held up a removal for 30 s" {
  set_time_limit(300s)
  faults = read_faults(["7@10s", "1-4@0s:25%"], high_rise)
  losses = audit(usual_scenario(faults, each(3, 6, 18), layout: high_rise), 170s)
  expect losses.excused == [] and losses.unexcused == []
}

test "beside flaky floors, a sound panel goes only after it has held up a removal for 30 s" {
  troubles: List<Text> = ["1-3@0s:{each(20, 25, 30, 50)}%", "7@10s..30s", "7@50s"]
  faults = read_faults(troubles)
  scenario = usual_scenario(faults, each(0..10))
  expect audit(scenario, 150s).unexcused == []
}

test "whatever the thresholds, a sound panel reports another only after such a hold-up" {
  var rng = random.new(each(0..150))
  building = draw_building(edit rng)
  dead = Place { first: 0, last: 0 }
  flaky = Place { first: 1, last: rng.between(1, largest_group(building)) }
  faults: List<Fault> = [
    Fault { trouble: :outage, place: dead, start: 10s, end: none },
    Fault { trouble: :flaky(rng.between(10, 50)), place: flaky, start: 0s, end: none },
  ]
  losses = audit(Scenario { ..building, faults }, 100s)
  expect losses.unexcused == [] or flaky.panels().size >= building.thresholds.high
}

// Rule 6 in NOTES.md names this limit.
test "if one report is enough, one flaky observer can get a sound panel removed" {
  thresholds = Thresholds { observers: 1, low: 1, high: 1 }
  scenario = Scenario { ..usual_scenario([fault("1@0s:25%")]), thresholds }
  expect audit(scenario, 2m).unexcused != []
}

test "floors that are mended together come back together, after their wait and within 30 s more" {
  trouble = each("3-6@5s..50s", "split 3-6@5s..50s", "3-6@5s..50s:80%")
  (wait, loss) = each((1s, 0), (10s, 0), (10s, 2), (90s, 2))
  var simulation = tower_with([trouble], each(0..5), loss, rejoin: wait)
  expect simulation.story_until(50s + wait) == ["-floors 3-6"]
  expect simulation.story_until(80s + wait) == ["-floors 3-6", "+floors 3-6"]
  expect simulation.is_in_step() and simulation.latest().ring == simulation.building.first.ring
}

test "a mended group comes back in one change, whatever the thresholds" {
  var rng = random.new(each(0..150))
  building = draw_building(edit rng)
  place = Place { first: 0, last: rng.below(largest_group(building)) }
  end = 1ms * rng.between(20_000, 90_000)
  faults: List<Fault> = [Fault { trouble: draw_cut_off(edit rng), place, start: 0s, end }]
  var simulation =
    Simulation(Scenario { ..building, faults, rejoin: 1ms * rng.between(1000, 9000) })
  simulation.run_until(end + 1m)
  removed = simulation.changes.flat_map(change => change.removed)
  expect simulation.changes.filter(change => change.added != []).map(change => change.added)
    == if removed.is_empty() { [] } else { [removed] }
}

test "with --rejoin, a run is the same up to and including its first change" {
  faults = read_faults(["4@10s..{each(15, 18, 40)}s", "7@5s:30%"])
  scenario = usual_scenario(faults, each(0..5), loss: 2)
  var without = Simulation(scenario)
  var rejoining_too = Simulation(Scenario { ..scenario, rejoin: 1s })
  without.run_to_first_change()
  rejoining_too.run_to_first_change()
  expect without.changes == rejoining_too.changes
}

test "floors that left in different changes come back in one, though they outnumber the members" {
  var simulation = tower_with(
    ["1-4@5s..2m", "split 5-6@45s..2m", "7@75s..2m", "8@95s..2m"],
    each(0..10),
    loss: 2,
    rejoin: 10s,
  )
  expect simulation.story_until(160s)
    == ["-floors 1-4", "-floors 5-6", "-floor 7", "-floor 8", "+floors 1-8"]
  expect simulation.is_in_step()
}

test "a panel comes back even if every other member of its last list has gone" {
  troubles: List<Text> = [
    "1-4@5s..3m",
    "5-6@45s..3m",
    "7.01@80s..7m",
    "7.02-8@4m",
    "9-10@5m",
  ]
  var simulation = tower_with(troubles, each(0..5), rejoin: 10s)
  expect simulation.story_until(7m + 40s)[3..]
    == ["+floors 1-6", "-floor 8, panels 7.02 7.03 7.04 7.05 7.06", "-floors 9-10", "+panel 7.01"]
}

test "the wait doubles with each removal of a panel, up to eight times the first" {
  // Floor 2 is out for the first 30 s of every five minutes, and floor 9 just once, at the end.
  troubles = List.filled_by(5, at => "2@{5 * at}m..{300 * at + 30}s") + ["9@25m..1530s"]
  var simulation = tower_with(troubles, 1, rejoin: 30s)
  simulation.run_until(27m)
  returns = simulation.changes.filter(change => not change.added.is_empty())
  expect returns.size == 6
  for at, wait in [30s, 60s, 120s, 240s, 240s, 30s] {
    expect wait < returns[at].at - (5m * at + 30s) < wait + 15s
  }
}

test "a short blip doesn't restart the wait, but five misses do" {
  (blip, start) = each(("4@60s..62s", 30s), ("4@60s..66s", 66s))
  var simulation = tower_with(["4@5s..30s", blip], each(0..10), rejoin: 1m)
  expect simulation.story_until(start + 1m) == ["-floor 4"]
  expect simulation.story_until(start + 75s) == ["-floor 4", "+floor 4"]
}

test "another floor's return restarts a wait" {
  var simulation = tower_with(["4@5s..40s", "5@5s..70s"], each(0..5), rejoin: 1m)
  expect simulation.story_until(115s) == ["-floors 4-5", "+floor 4"]
  restart = simulation.changes[1].at
  expect simulation.story_until(restart + 1m) == ["-floors 4-5", "+floor 4"]
  expect simulation.story_until(restart + 90s) == ["-floors 4-5", "+floor 4", "+floor 5"]
}

test "a floor that still loses a quarter stays out, and holds up another for 30 s at most" {
  var simulation = tower_with(["3-4@5s..40s", "4@30s:25%"], each(0..20), rejoin: 10s)
  expect simulation.story_until(85s) == ["-floors 3-4", "+floor 3"]
  expect simulation.story_until(10m) == ["-floors 3-4", "+floor 3"]
}

test "a floor whose loss is mended waits from then, and comes back together" {
  var simulation = tower_with(["4@5s..30s", "4@20s..3m:25%"], each(0..20), rejoin: 2m)
  expect simulation.story_until(290s) == ["-floor 4"]
  expect simulation.story_until(330s) == ["-floor 4", "+floor 4"]
}

test "floors that are mended one after another each come back whole" {
  var rng = random.new(each(0..60))
  var troubles = List<Text>(), mend = 50s
  for floor in 1..=3 {
    troubles.push("{floor}@5s..{mend.ms()}ms")
    mend += 1ms * rng.below(18_000)
  }

  // A flaky floor makes the members' patience run out, at any moment in the others' arrival.
  troubles.extend(["4@5s..50s", "4@40s:25%"])
  var simulation = tower_with(troubles, draw_seed(edit rng), loss: 2, rejoin: 10s)
  story = simulation.story_until(200s)
  expect not story.any(line => line.contains("panel")) and simulation.latest().ring.size == 54
}

test "a floor with one slow panel isn't split when patience with a flaky floor runs out" {
  troubles: List<Text> = ["1@5s..50s", "2@5s..56.67s", "3@5s..73.77s", "4@5s..50s", "4@40s:25%"]
  var simulation = tower_with(troubles, 76, loss: 2, rejoin: 10s)
  expect simulation.story_until(150s) == ["-floors 1-4", "+floors 1-2", "+floor 3"]
}

test "a removal doesn't wait for a panel with too few vouches, or for one that's still waiting" {
  (trouble, wait) = each(("4@30s:25%", 10s), ("4@30s:15%", 20s), ("4@30s:0%", 1m))
  var simulation = tower_with(["4@5s..40s", trouble, "8@55s"], each(0..10), rejoin: wait)
  expect simulation.story_until(71s) == ["-floor 4", "-floor 8"]
}

test "a returning panel reports nobody for what it missed while it was cut off" {
  var simulation = tower_with(["1-4@5s..50s"], each(0..5), rejoin: 10s)
  while simulation.now < 90s {
    simulation.run_until(simulation.now + 100ms)
    for panel in simulation.building.panels {
      expect panel.number() < 3 or panel.board.latest.is_empty()
    }
  }

  expect simulation.story_until(90s) == ["-floors 1-4", "+floors 1-4"]
}

test "a group that fails just as a return is decided leaves in one change, and takes nobody else" {
  var rng = random.new(each(0..300))
  mended = Place { first: 0, last: rng.between(5, 27) }
  dead = Place { first: 59 - rng.between(1, rng.between(1, 12)), last: 59 }
  faults: List<Fault> = [
    Fault { trouble: :outage, place: mended, start: 0s, end: 45s },
    Fault {
      trouble: draw_cut_off(edit rng),
      place: dead,
      start: 1ms * rng.between(55_000, 66_000),
      end: none,
    },
  ]
  var simulation = Simulation(usual_scenario(faults, draw_seed(edit rng), rejoin: 10s))

  simulation.run_until(130s)
  removals =
    simulation.changes.map(change => change.removed.sorted()).filter(group => not group.is_empty())
  returns =
    simulation.changes.map(change => change.added.sorted()).filter(group => not group.is_empty())
  expect removals == [mended.panels(), dead.panels()] and returns == [mended.panels()]
}

// If observers keep their count through the return, a panel with many new ones is left behind.
test "a few panels whose observers are about to be replaced by newcomers leave together" {
  (floors, trouble, seed) =
    each(("1-3", "split 10.05-10@99.25s", 3637), ("1-4", "10.05-10@99.18s", 3888))
  var simulation = tower_with(["{floors}@0s..85s", trouble], seed, loss: 2, rejoin: 10s)
  expect simulation.story_until(140s)
    == ["-floors {floors}", "+floors {floors}", "-panels 10.05 10.06"]
}

test "a floor that fails again during the vote is added, and then removed as usual" {
  var simulation = tower_with(["4@5s..40s", "4@57s"], each(0..10), rejoin: 10s)
  expect simulation.story_until(80s) == ["-floor 4", "+floor 4", "-floor 4"]
}

// A panel with two flaky sponsors has too few vouches until one of them is replaced.
test "beside flaky members, a panel is left out only after a 30 s hold-up, and not for good" {
  (trouble, wait) = each(("3@30s:15%", 10s), ("3@30s:15%", 2m), ("3@30s..4m:22%", 80s))
  var simulation = tower_with(["7@0s..60s", trouble], each(0..10), rejoin: wait)
  simulation.run_until(60s + wait + 30s)
  expect simulation.latest().ring.size == 54 or simulation.changes[1].added.size == 6

  simulation.wait_for(30m, run => run.latest().ring.size == 60)
  expect simulation.latest().ring.size == 60
    and simulation.changes[1..].all(change => change.removed.is_empty())
}

// Learning of them a round trip at a time once made the first panel too late for the second.
test "panels come back together though one has missed hundreds of changes more" {
  var faults: List<Fault> = [fault("1.01@0s..100m"), fault("1.02@99m..100m")]
  for at in 0..140 { faults.push(fault("2.01@{40 * at + 15}s..{40 * at + 30}s")) }
  var simulation = Simulation(Scenario {
    panel_count: 14,
    thresholds: usual,
    faults,
    loss: 2,
    rejoin: 1s,
    seed: each(0..2),
  })

  story = simulation.story_until(100m + 31s)
  expect story.size > 250 and story[story.size - 1] == "+panels 1.01 1.02"
}

// Expects that just the faults' panels leave, within 90 s of the last fault, and that those whose
// faults began together leave in one change.
fn expect_to_leave_in_time(scenario: Scenario) {
  troubled = scenario.faults.flat_map(each => each.place.panels()).sorted()
  deadline = (scenario.faults.map(each => each.start).max() else panic("no fault")) + 90s
  var simulation = Simulation(scenario)
  simulation.wait_for(deadline, run => not troubled.any(id => run.lists(id)))

  expect simulation.changes.flat_map(change => change.removed).sorted() == troubled
  for one in scenario.faults {
    together = scenario.faults.filter(other => other.start == one.start)
    group = Set.of(together.flat_map(other => other.place.panels()))
    expect simulation.changes.count(change => change.removed.any(id => group.has(id))) == 1
  }
}

// Up to a third of the floors lose 50% or more. Some may begin later, or lose another share, and
// another floor may die.
fn draw_bad_riser(layout: Layout, edit rng: random.Rng) -> Scenario {
  flaky = rng.between(rng.between(1, layout.floors / 3), layout.floors / 3)
  early = if rng.chance(0.5) { flaky } else { rng.between(1, flaky) }
  later = if rng.chance(0.5) { 10s } else { 1ms * rng.between(10_000, 50_000) }
  var troubles: List<Text> = ["1-{early}@10s"]
  if early < flaky { troubles.push("{early + 1}-{flaky}@{later.ms()}ms") }

  var faults = List<Fault>()
  for text in troubles {
    percent = if rng.chance(0.2) { 50 } else { rng.between(50, 100) }
    faults.push(fault("{text}:{percent}%", layout))
  }

  if rng.chance(0.7) {
    death = "{layout.floors}@{rng.below(40_000)}ms"
    faults.push(fault(death, layout))
  }

  loss: Percent = if rng.chance(0.5) { 2 } else { 0 }
  usual_scenario(faults, draw_seed(edit rng), loss, layout: layout)
}

test "up to a third of the floors leave in time if they're badly flaky, and take nobody sound" {
  layout = each(tower, Layout { floors: 15, per_floor: 4 }, Layout { floors: 7, per_floor: 9 })
  var rng = random.new(each(0..60))
  expect_to_leave_in_time(draw_bad_riser(layout, edit rng))
}

// A larger ring has more places where several flaky panels stand close together.
test "badly flaky floors leave in time among 300 panels too" {
  set_time_limit(120s)
  var rng = random.new(each(0..20))
  expect_to_leave_in_time(draw_bad_riser(high_rise, edit rng))
}

// One panel's flaky observers had reported it, but its stand-ins had yet to miss five probes in a
// row.
test "a floor that turns flaky while others are being reported isn't split" {
  (troubles, seed): (List<Text>, Int) = each(
    (["1-2@0s:50%", "3@11s:50%"], 185),
    (["1-2@0s:50%", "3@15s:50%"], 1592),
    (["1-2@0s:50%", "3@19s:50%"], 1248),
  )
  faults = read_faults(troubles)
  expect_to_leave_in_time(usual_scenario(faults, seed))
}

// The vote once took up to a minute, since the flaky panels kept starting ballots of their own.
test "floors that turn flaky during the vote on a dead one don't keep it listed" {
  (troubles, loss, seed): (List<Text>, Percent, Int) = each(
    (["12@1.8s", "1-4@10s:80%"], 2, 1862),
    (["12@1.5s", "1-4@10s:95%"], 0, 1129),
    (["12@0.6s", "1-4@10s:85%"], 0, 979),
  )
  layout = Layout { floors: 12, per_floor: 5 }
  var simulation =
    Simulation(usual_scenario(read_faults(troubles, layout), seed, loss, layout: layout))
  simulation.run_until(40s)
  expect simulation.changes.first().map(change => layout.describe(change.removed)) == "floor 12"
}

// Expects that the last fault's panels, which die, leave within 90 s of that or of the end of the
// others' loss. A minute after that end, no member that works reports another, and none is removed.
fn expect_loss_to_leave_no_trace(scenario: Scenario) {
  death = scenario.faults.last() else panic("no fault")
  end = scenario.faults.filter_map(each => each.end).max() else panic("no loss ends")
  var simulation = Simulation(scenario)
  simulation.run_until(end + 1m)
  working = simulation.latest().ring.filter(id => not death.place.has(id))
  for id in working {
    expect simulation.building.panels[id].watch.down().all(subject => death.place.has(subject))
  }

  simulation.run_until(max(end, death.start) + 90s)
  expect simulation.latest().ring == working
  expect_no_late_removal(simulation, scenario.faults)
}

fn expect_no_late_removal(simulation: Simulation, faults: [Fault]) {
  for change in simulation.changes {
    mended = faults.filter(each => each.end is some(end) and end + 1m <= change.at)
    expect not mended.any(each => change.removed.any(id => each.place.has(id)))
  }
}

// Up to a third of the floors lose packets for a while, some at other times than the rest, and the
// top floor dies. Most of the shares are those at which panels keep crossing the thresholds.
fn draw_passing_loss(layout: Layout, edit rng: random.Rng) -> Scenario {
  flaky = rng.between(rng.between(1, layout.floors / 3), layout.floors / 3)
  early = if rng.chance(0.6) { flaky } else { rng.between(1, flaky) }
  var places: List<Text> = ["1-{early}"]
  if early < flaky { places.push("{early + 1}-{flaky}") }

  var faults = List<Fault>()
  for place in places {
    start = rng.below(15_000)
    times = "{start}ms..{start + rng.between(3000, 60_000)}ms"
    percent = if rng.chance(0.7) { rng.between(20, 40) } else { rng.between(1, 100) }
    faults.push(fault("{place}@{times}:{percent}%", layout))
  }

  death = "{layout.floors}@{rng.below(rng.between(1, 60_000))}ms"
  faults.push(fault(death, layout))
  loss: Percent = if rng.chance(0.7) { 2 } else { rng.below(2) }
  usual_scenario(faults, draw_seed(edit rng), loss, layout: layout)
}

test "loss that has ended keeps no dead floor listed, and is forgotten within a minute" {
  layout = each(tower, Layout { floors: 15, per_floor: 4 }, Layout { floors: 6, per_floor: 10 })
  var rng = random.new(each(0..60))
  expect_loss_to_leave_no_trace(draw_passing_loss(layout, edit rng))
}

// The more panels have been unsettled, the less likely that all of them settle by chance.
test "loss that has ended is forgotten among 300 panels too" {
  set_time_limit(120s)
  var rng = random.new(each(0..6))
  expect_loss_to_leave_no_trace(draw_passing_loss(high_rise, edit rng))
}

test "in drawn runs, loss that has ended gets nobody removed late beside floors that stay flaky" {
  var rng = random.new(each(0..60))
  end = rng.between(15, 40)
  faults = read_faults([
    "1@10s..{end}s:{rng.between(25, 70)}%",
    "2-3@0s:{rng.between(10, 30)}%",
    "10@{rng.below(end)}s",
  ])
  var simulation = Simulation(usual_scenario(faults, draw_seed(edit rng), loss: 2))
  simulation.run_until(1s * end + 2m)
  expect_no_late_removal(simulation, faults)
}

// Their flaky observers had reported them during the loss, and had yet to get five answers in a
// row.
test "panels whose loss has ended aren't removed a minute later, beside floors that stay flaky" {
  (layout, mended, flaky, dead, loss, seed): (Layout, Str, Str, Str, Percent, Int) = each(
    (Layout { floors: 12, per_floor: 5 }, "1@10s..19.6s:48%", "2-4@0s:21%", "12@19s", 2, 857917),
    (Layout { floors: 6, per_floor: 10 }, "1@10s..24.3s:46%", "2@6s:22%", "6@25s", 0, 426396),
  )
  faults = read_faults([dead, mended, flaky], layout)
  var simulation = Simulation(usual_scenario(faults, seed, loss, layout: layout))
  simulation.run_until(3m)
  expect_no_late_removal(simulation, faults)
  expect not simulation.latest().ring.any(id => faults[0].place.has(id))
}

fn Simulation.has_proposal(self) -> Bool {
  @building.panels.any(panel => panel.elections[0].proposal is not none)
}

// A panel may be proposed for up to 25 s after its loss, so a longer vote could remove it too late.
test "beside flaky floors, a change is decided within 35 s of when it's first proposed" {
  var rng = random.new(each(0..60))
  troubles: List<Text> = ["1-3@0s:{rng.between(20, 45)}%", "10@10s"]
  var simulation = tower_with(troubles, draw_seed(edit rng), loss: 2)
  simulation.wait_for(5m, run => run.has_proposal())
  expect simulation.has_proposal()

  simulation.run_until(simulation.now + 34s)
  expect not simulation.changes.is_empty()
}

// The cuts are on a coarse grid, so that they often overlap, touch or begin at the very start.
test "a panel is off just while some cut covers it, and does nothing in that time" {
  var rng = random.new(each(0..100))
  var faults = List<Fault>()
  for _ in 0..rng.between(1, 5) {
    (first, start) = (rng.below(12), 500ms * rng.below(24))
    end: Duration? = if rng.chance(0.8) { start + 500ms * rng.between(1, 16) } else { none }
    place = Place { first, last: rng.between(first, 11) }
    faults.push(Fault { trouble: :power_cut, place, start, end })
  }

  var simulation = Simulation(Scenario { panel_count: 12, thresholds: usual, faults })
  for step in 0..80 {
    before = copy simulation.building.panels
    simulation.run_until(250ms * step)
    for id, panel in simulation.building.panels {
      is_off = faults.any(cut => cut.place.has(id) and cut.is_active(simulation.now))
      expect simulation.building.has_power[id] != is_off
      if is_off and step % 2 == 1 {
        expect panel.board.silence(id) == before[id].board.silence(id)
      }

      if is_off and step % 2 == 1 { expect panel.board.latest == before[id].board.latest }
    }
  }
}

test "a cut restarts a panel, however short it is" {
  var simulation = tower_with(["1-5@0s", "cut 9@20s..20.000001s"])
  simulation.run_until(19.999999s)
  expect simulation.building.panels[48..54].all(panel => not panel.board.latest.is_empty())
  simulation.run_until(20.000001s)
  expect simulation.building.panels[48..54].all(panel => panel.board.latest.is_empty())
}

test "a run is the same up to its first power cut" {
  troubles: List<Text> = ["4@5s..20s", "7@0s:30%", "split 9@30s"]
  seed = each(0..5)
  var without = tower_with(troubles, seed, loss: 2, rejoin: 2s)
  var with_cut = tower_with(troubles + ["cut 1-10@90s..95s"], seed, loss: 2, rejoin: 2s)
  without.run_until(89.999s)
  with_cut.run_until(89.999s)
  expect not without.changes.is_empty() and without.changes == with_cut.changes
  for id, panel in without.building.panels {
    expect panel.board.latest == with_cut.building.panels[id].board.latest
  }
}

// Cuts the power of the whole tower, or of any part of it.
fn draw_power_cut(start: Duration, length: Duration, edit rng: random.Rng) -> Fault {
  first = rng.below(60)
  part = Place { first, last: rng.between(first, 59) }
  place = if rng.chance(0.4) { Place { first: 0, last: 59 } } else { part }
  Fault { trouble: :power_cut, place, start, end: start + length }
}

test "a power cut of up to 3 s gets nobody reported, let alone removed" {
  var rng = random.new(each(0..150))
  length = if rng.chance(0.5) { 3s } else { 1ms * rng.between(1, 3000) }
  faults: List<Fault> = [draw_power_cut(1ms * rng.below(5000), length, edit rng)]
  var simulation = Simulation(usual_scenario(faults, draw_seed(edit rng)))
  simulation.run_until(20s)
  expect simulation.changes == []
  expect simulation.building.panels.all(panel => panel.board.latest.is_empty())
}

test "a group without power leaves in one change and comes back in one, whatever the thresholds" {
  var rng = random.new(each(0..100))
  building = draw_building(edit rng)
  place = Place { first: 0, last: rng.below(largest_group(building)) }
  faults: List<Fault> = [Fault { trouble: :power_cut, place, start: 3s, end: 4m }]
  var simulation = Simulation(Scenario { ..building, faults, rejoin: 5s })
  simulation.run_until(5m)
  expect simulation.changes.map(change => (change.removed.sorted(), change.added.sorted()))
    == [(place.panels(), []), ([], place.panels())]
  expect simulation.is_in_step()
}

test "a building that's half without power waits, and is whole again once that's back" {
  var rng = random.new(each(0..60))
  place = Place { first: 0, last: rng.between(29, 59) }
  end = 1ms * rng.between(8000, 45_000)
  faults: List<Fault> = [Fault { trouble: :power_cut, place, start: 3s, end }]
  var simulation = Simulation(usual_scenario(faults, draw_seed(edit rng)))
  simulation.run_until(end + 40s)
  expect simulation.changes == []
}

// A run is the same up to its first cut, so one without any shows when each vote ends. Half of the
// cuts come within 30 ms of that, when some panels have decided and others haven't.
test "a short cut at any stage of a removal or a return neither stops it nor splits it" {
  var rng = random.new(each(0..200))
  faults: List<Fault> = [fault(if rng.chance(0.5) { "10@3s..60s" } else { "7-10@3s..60s" })]
  floors = tower.describe(faults[0].place.panels())
  scenario = usual_scenario(faults, draw_seed(edit rng), rejoin: 5s)

  var undisturbed = Simulation(scenario)
  undisturbed.run_until(90s)

  lead = 1ms * if rng.chance(0.5) { rng.between(-30, 30) } else { rng.below(8000) }
  start = undisturbed.changes[rng.below(2)].at - lead
  cut = draw_power_cut(start, 1ms * rng.between(1, 3000), edit rng)
  var simulation = Simulation(Scenario { ..scenario, faults: faults + [cut] })
  expect simulation.story_until(110s) == ["-{floors}", "+{floors}"] and simulation.is_in_step()
}

test "after any power cuts, the dead floor has left and everyone else is listed" {
  var rng = random.new(each(0..100))
  var faults: List<Fault> = [
    fault("10@{rng.below(20)}s"),
    fault("9@{rng.below(10)}s..{rng.between(25, 60)}s"),
  ]
  for _ in 0..rng.between(1, 5) {
    length = 1ms * rng.between(1, if rng.chance(0.5) { 3000 } else { 30_000 })
    faults.push(draw_power_cut(1ms * rng.below(80_000), length, edit rng))
  }

  var simulation = Simulation(usual_scenario(faults, draw_seed(edit rng), loss: 2, rejoin: 5s))

  simulation.run_until(4m)
  expect tower.describe(simulation.latest().ring) == "floors 1-9" and simulation.is_in_step()
}

test "a wait that has doubled is still doubled after a cut of the whole building" {
  var simulation =
    tower_with(["4@5s..30s", "4@70s..100s", "cut 1-10@110s..120s"], each(0..5), rejoin: 20s)
  expect simulation.story_until(160s) == ["-floor 4", "+floor 4", "-floor 4"]
  expect simulation.story_until(175s) == ["-floor 4", "+floor 4", "-floor 4", "+floor 4"]
}

test "without --rejoin, a floor that was removed while it was off learns that, and stays out" {
  var simulation = tower_with(["cut 4@10s..60s"], each(0..5))
  expect simulation.story_until(2m) == ["-floor 4"]
  expect simulation.building.panels.all(panel => panel.number() == 2)
}

// A panel with two sponsors that restart has too few vouches until they have waited again.
test "when sponsors restart in a long wait, a panel is left out only after 30 s, and not for good" {
  var simulation = tower_with(["10@5s..30s", "cut 1@76s..77s"], each(0..30), rejoin: 1m)
  simulation.run_until(120s)
  expect simulation.changes[1..].all(change => change.added.size == 6)

  simulation.run_until(210s)
  expect simulation.latest().ring.size == 60
    and simulation.changes[1..].all(change => change.removed.is_empty())
}

// Cuts off the first `count` panels for a while, with up to 10% loss on every link. Returns the
// changes up to two minutes after the mend, and when that was.
fn run_lossy_mend(
  panel_count: Size,
  count: Size,
  edit rng: random.Rng,
) -> (List<ChangeRecord>, Duration) {
  trouble = if rng.chance(0.5) { Trouble.outage } else { :power_cut }

  // Most mends come while stand-ins are still finding the group.
  end = 1ms * if rng.chance(0.7) { rng.between(9000, 15_000) } else { rng.between(4000, 45_000) }
  place = Place { first: 0, last: count - 1 }
  var simulation = Simulation(Scenario {
    panel_count,
    thresholds: usual,
    faults: [Fault { trouble, place, start: 3s, end }],
    loss: if rng.chance(0.8) { 10 } else { rng.below(10) },
    seed: draw_seed(edit rng),
  })

  simulation.run_until(end + 2m)
  (simulation.changes, end)
}

test "with up to 10% loss, a building that lost half or more keeps its list after the mend" {
  var rng = random.new(each(0..150))
  half = rng.between(30, 45)
  count = if rng.chance(0.6) { half } else { rng.between(half, 2 * half) }
  (changes, _) = run_lossy_mend(2 * half, count, edit rng)
  expect changes == []
}

test "with up to 10% loss, a smaller outage costs only its own panels, within a minute of its end" {
  var rng = random.new(each(0..150))
  count = rng.between(rng.between(1, 29), 29)
  (changes, end) = run_lossy_mend(60, count, edit rng)
  expect changes.all(change => change.at <= end + 1m and change.removed.all(id => id < count))
}

// The earlier trouble may be too short to be reported, and may end before the cut or during it.
test "up to 3 s of a cut or an outage cost a floor nothing, whenever other floors were mended" {
  var rng = random.new(each(0..400))
  last = if rng.chance(0.7) { 53 } else { rng.between(5, 53) }
  mend = 1ms * rng.between(7000, if rng.chance(0.5) { 12_000 } else { 40_000 })
  earlier = match rng.below(6) {
    0 => Trouble.power_cut
    1 => :flaky(rng.between(60, 100))
    else => :outage
  }

  start = mend + 1ms * rng.between(-7000, 7000)
  end = start + if rng.chance(0.5) { 3s } else { 1ms * rng.between(1, 3000) }
  trouble = if rng.chance(0.5) { Trouble.outage } else { :power_cut }
  faults: List<Fault> = [
    Fault { trouble: earlier, place: Place { first: 0, last }, start: 6s, end: mend },
    Fault { trouble, place: Place { first: 54, last: 59 }, start, end },
  ]
  var simulation = Simulation(usual_scenario(faults, draw_seed(edit rng)))
  simulation.run_until(mend + 45s)
  expect simulation.changes.all(change => change.removed.all(id => id <= last))
}

// Off for up to 3 s and on for 2 s or more, until `end`. The rhythm may be regular or not.
fn draw_restarts(place: Place, end: Duration, edit rng: random.Rng) -> List<Fault> {
  longest = rng.between(2000, if rng.chance(0.6) { 8000 } else { 45_000 })
  shortest = if rng.chance(0.5) { longest } else { 2000 }
  var cuts = List<Fault>(), start = 1ms * rng.below(10_000)
  while start < end {
    back = start + if rng.chance(0.5) { 3s } else { 1ms * rng.between(1, 3000) }
    cuts.push(Fault { trouble: :power_cut, place, start, end: back })
    start = back + 1ms * rng.between(shortest, longest)
  }

  cuts
}

test "while a tenth of the floors keep restarting, a dead one leaves whole and alone within 90 s" {
  layout = each(tower, Layout { floors: 20, per_floor: 3 }, Layout { floors: 30, per_floor: 3 })
  var rng = random.new(each(0..80))
  death = 1ms * rng.below(40_000)
  outage = fault("{layout.floors}@{death.ms()}ms", layout)
  var faults: List<Fault> = [outage]
  for floor in 1..=layout.floors / 10 {
    place = layout.parse_place("{floor}") else panic("bad floor")
    faults.append(draw_restarts(place, death + 90s, edit rng))
  }

  var simulation = Simulation(usual_scenario(faults, draw_seed(edit rng), layout: layout))
  simulation.run_until(death + 90s)
  expect simulation.changes.map(change => change.removed.sorted()) == [outage.place.panels()]
}

test "a dead floor leaves though the whole building restarts every twenty seconds" {
  cuts = List.filled_by(6, at => "cut 1-10@{20 * at}s..{20 * at + 1}s")
  expect tower_with(cuts + ["10@45s"], each(0..5)).story_until(2m) == ["-floor 10"]
}
