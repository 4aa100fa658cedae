// The helpers for tests of a whole simulated building. The tests themselves are in runs/, where
// each file names its rule in NOTES.md.
import ./faults { Trouble, parse_fault, parse_flaky }
import ./layout { Layout }

pub const tower = Layout { floors: 10, per_floor: 6 }
pub const high_rise = Layout { floors: 25, per_floor: 12 }
pub const usual = Thresholds { observers: 10, low: 3, high: 9 }

// A fault is an outage, unless it has a loss or begins with "split" or "cut".
pub fn fault(text: Str, layout: Layout = tower) -> Fault {
  parsed = match text.cut(' ') {
    ("split", some(rest)) => parse_fault(rest, :split, layout)
    ("cut", some(rest)) => parse_fault(rest, :power_cut, layout)
    else => parse_fault(text, :outage, layout) else parse_flaky(text, layout)
  }

  parsed else panic("bad fault")
}

pub fn read_faults(troubles: [Text], layout: Layout = tower) -> List<Fault> {
  troubles.map(text => fault(text, layout))
}

// A building with the default thresholds.
pub fn usual_scenario(
  take faults: List<Fault>,
  seed: Int = 1,
  loss: Percent = 0,
  rejoin: Duration? = none,
  layout: Layout = tower,
) -> Scenario {
  panel_count = layout.floors * layout.per_floor
  Scenario { panel_count, thresholds: usual, faults, loss, rejoin, seed }
}

// The tower at 0 s, with these troubles to come.
pub fn tower_with(
  troubles: [Text],
  seed: Int = 1,
  loss: Percent = 0,
  rejoin: Duration? = none,
) -> Simulation {
  Simulation(usual_scenario(read_faults(troubles), seed, loss, rejoin))
}

// Runs until `end`, and describes each change by the tower's floors, as in "-floor 3 +floor 7".
pub fn story_until(edit simulation: Simulation, end: Duration) -> List<Text> {
  simulation.run_until(end)
  simulation.changes.map(change => {
    var parts = List<Text>()
    if not change.removed.is_empty() { parts.push("-{tower.describe(change.removed)}") }
    if not change.added.is_empty() { parts.push("+{tower.describe(change.added)}") }
    parts.join(" ")
  })
}

// Runs a second at a time until something has happened, but no further than `deadline`.
pub fn wait_for(
  edit simulation: Simulation,
  deadline: Duration,
  has_happened: fn(Simulation) -> Bool,
) {
  while not has_happened(simulation) and simulation.now < deadline {
    simulation.run_until(min(simulation.now + 1s, deadline))
  }
}

pub fn run_to_first_change(edit simulation: Simulation) {
  wait_for(edit simulation, 4m, run => not run.changes.is_empty())
}

pub fn is_listed(simulation: Simulation, id: PanelId) -> Bool { simulation.latest().ring.has(id) }

pub fn is_in_step(simulation: Simulation) -> Bool {
  simulation.latest().ring
    .all(id => simulation.building.panels[id].board.membership == simulation.latest())
}

// When the next tick of any panel is due, and whose it is.
pub fn next_tick(simulation: Simulation) -> (Duration, PanelId)? { simulation.ticks.first() }

pub fn draw_seed(edit rng: random.Rng) -> Int { rng.below(1_000_000) }

// The most panels that can fail, if most of the building and `high` reporters are to be left.
pub fn largest_group(building: Scenario) -> Size {
  min((building.panel_count - 1) / 2, building.panel_count - building.thresholds.high)
}

// Up to 60 panels, with any thresholds that the command accepts. Most have few observers.
pub fn draw_building(edit rng: random.Rng) -> Scenario {
  panel_count = rng.between(3, 60)
  observers = rng.between(1, rng.between(1, panel_count - 1))
  high = rng.between(1, observers)
  thresholds = Thresholds { observers, low: rng.between(1, high), high }
  Scenario { panel_count, thresholds, seed: draw_seed(edit rng) }
}

pub fn draw_cut_off(edit rng: random.Rng) -> Trouble {
  if rng.chance(0.5) { :outage } else { :split }
}
