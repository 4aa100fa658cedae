// Watches the vouches from tick to tick, and says when a group of mended panels may be proposed.
import ./membership { Group, PanelId }

// Panels that are mended together get their first vouches less than this far apart.
const settle_ticks = 5

// How long in all the panels that have too few vouches may hold up the rest.
const patience_ticks = 30

// When patience runs out, a group that arrived less than this long ago is left out whole. One of
// those that lag may be its own, and only making up for lost probes.
const latecomer_ticks = 15

pub type Gathering {
  // For how many ticks each panel has had any vouch.
  ages: Map<PanelId, Size> = Map(),
  held_up_ticks: Size = 0,
}

pub fn Gathering.new() -> Gathering { Gathering {} }

// Call this once a tick, with the panels that have enough vouches, and those that have some but too
// few. `is_calm` says that every tally is below the low threshold. Returns the panels to add, if
// any.
pub fn Gathering.review(edit self, ready: Group, lagging: Group, is_calm: Bool) -> Group {
  claim every panel in result { ready.has(panel) }

  @ages = Map.of(ready + lagging, panel => (panel, @ages.get(panel).map(age => age + 1) else 0))
  ages = ready.map(panel => @ages[panel]).sorted()

  // A panel may lag because its sponsors are in trouble, so those ticks don't count against it.
  @held_up_ticks = min(@held_up_ticks + Int(is_calm), ages.last() else 0)

  if lagging.is_empty() and ages.all(age => age >= settle_ticks) { return ready }
  if @held_up_ticks < patience_ticks { return [] }

  least_age = age_beyond_latecomers(ages)
  ready.filter(panel => @ages[panel] >= least_age)
}

// The least age of a panel that's no latecomer, and can't have been mended together with one.
fn age_beyond_latecomers(sorted_ages: [Size]) -> Size {
  var least = latecomer_ticks
  for age in sorted_ages {
    if age < least { least = max(least, age + settle_ticks) }
  }

  least
}
