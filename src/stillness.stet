// For how long the group of failed panels has stayed the same.
import ./membership { Group, PanelId }
import ./tally { Tallies }

pub type Stillness {
  // As of the last tick.
  pub readonly group: Group = [],
  // The ticks since any panel came or went.
  pub readonly ticks: Size = 0,
  // The same, leaving out the waverers, which have dropped out of the group before. A flaky panel
  // may come and go forever, so it restarts this count only the first time each way.
  pub readonly ticks_apart_from_waverers: Size = 0,
  waverers: Set<PanelId> = Set(),
}

pub fn Stillness.new() -> Stillness { Stillness {} }

// Call this once a tick.
pub fn Stillness.follow(edit self, failed: Group) {
  @ticks += 1
  @ticks_apart_from_waverers += 1
  if failed == @group { return }

  (earlier, later) = (Set.of(@group), Set.of(failed))
  (joined, left) = (later.difference(earlier), earlier.difference(later))
  if not @waverers.has_all(joined) or not @waverers.has_all(left) { @ticks_apart_from_waverers = 0 }
  @waverers = if failed.is_empty() { Set() } else { @waverers.union(left) }
  @ticks = 0
  @group = failed
}

// If one waverer has recovered, the rest may have come back with it, and their next failure is a
// new one.
pub fn Stillness.forgive_waverers(edit self, tallies: Tallies) {
  if @waverers.any(panel => tallies.is_below_low(panel)) { @waverers = Set() }
}
