import random
import ./faults { Trouble }
import ./layout { Place }
import ./membership { PanelId }
import ./tally { Thresholds }

// The size of the largest group, found by following the links that the network keeps up at `now`.
fn slow_largest_group(members: [PanelId], faults: [Fault], now: Duration) -> Int {
  active = faults.filter(fault => fault.is_active(now) and fault.trouble is not :flaky(_))
  var left = members.filter(
    id => not active.any(fault => fault.trouble is :outage | :power_cut and fault.place.has(id))
  )
  var largest = 0
  while left.pop() is some(first) {
    var queue: List<PanelId> = [first], size = 0
    while queue.pop() is some(from) {
      size += 1
      queue.append(left.filter(to => active.all(fault => fault.loss(from, to) == 0)))
      left.retain(id => not queue.has(id))
    }

    largest = max(largest, size)
  }

  largest
}

// The times are on a coarse grid, so that faults often begin or end just as the run does.
test "a run ends with `no majority` exactly when half of its last list or less reach each other" {
  var rng = random.new(each(0..500))
  layout = Layout { floors: rng.between(6, 16), per_floor: 1 }
  var faults = List<Fault>()
  for _ in 0..rng.below(5) {
    trouble = match rng.below(6) {
      0 => Trouble.outage
      1 => :power_cut
      2 => :flaky(100)
      else => :split
    }

    (first, start) = (rng.below(layout.floors), 15s * rng.below(4))
    place = Place { first, last: rng.between(first, layout.floors - 1) }
    end: Duration? = if rng.chance(0.4) { start + 15s * rng.between(1, 2) } else { none }
    faults.push(Fault { trouble, place, start, end })
  }

  scenario = Scenario {
    panel_count: layout.floors,
    thresholds: Thresholds { observers: 4, low: 1, high: 3 },
    faults,
    loss: if rng.chance(0.1) { 100 } else { 0 },
    rejoin: if rng.chance(0.5) { 1s } else { none },
  }

  var lines = List<Text>()
  narrate(scenario, layout, 45s, text => lines.push("{text}"))
  var simulation = Simulation(scenario)
  simulation.run_until(45s)
  members = simulation.latest().ring
  largest = slow_largest_group(members, faults, 45s)
  if 2 * largest <= members.size {
    expect lines.pop()
      == "  45.0s  no majority: at most {largest} of {members.size} members can reach each other"
  }

  expect not lines.any(text => text.contains("no majority"))
}
