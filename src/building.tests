import random

// Low thresholds and a dreadful network, so that panels often propose different changes.
fn act_at_once(
  seed: Int,
  first_wait: Duration?,
  steps: Size,
  has_power_cuts: Bool = false,
) -> Building {
  var rng = random.new(seed)
  size = rng.between(4, 7)
  first = Membership.first(size, edit rng)
  var building = Building(first, Thresholds { observers: 2, low: 1, high: 1 }, first_wait)
  var in_flight = List<(PanelId, Packet)>(), lists = Map<Size, List<PanelId>>()
  var mute = rng.below(size)

  for _ in 0..steps {
    if rng.chance(0.003) { mute = rng.below(size) }
    if has_power_cuts and rng.chance(0.02) { building.set_power(rng.below(size), rng.chance(0.8)) }
    var actor = rng.below(size), out = List<Outgoing>()
    if in_flight.is_empty() or rng.chance(0.04) {
      out = building.tick(actor)
    } else {
      (to, packet) = in_flight.swap_remove(rng.below(in_flight.size))
      if rng.chance(0.1) { in_flight.push((to, packet)) }
      if building.deliver(to, packet) is some(answer) { out.push(answer) }
      actor = to
    }

    membership = building.panels[actor].board.membership
    expect lists.get_or_insert(membership.number, membership.ring) == membership.ring

    if actor == mute { continue }
    for outgoing in out {
      audience: List<PanelId> = match outgoing.to {
        :panel(id) => [id]
        :all_members => membership.ring
      }

      for to in audience {
        if rng.chance(0.8) { in_flight.push((to, outgoing.packet)) }
      }
    }
  }

  building
}

test "panels that all act at once, in any order, agree on every list" (seed: u32) {
  _ = act_at_once(seed, none, 3000)
}

test "panels that keep leaving and coming back agree on every list" {
  var returns = 0
  for seed in 0..30 {
    elections = act_at_once(seed, 1s, 30_000).panels[0].elections
    returns += elections.count(each => each.decision is some(made) and made.vote.change.added != [])
  }

  expect returns >= 30
}

test "panels that keep losing power agree on every list" {
  var changes = 0
  for seed in 0..60 {
    changes += act_at_once(seed, 1s, 30_000, has_power_cuts: true).panels[0].number() - 1
  }

  expect changes >= 60
}

test "a panel without power is silent, and answers a probe as soon as it's back" {
  var rng = random.new(1)
  first = Membership.first(4, edit rng)
  var building = Building(first, Thresholds { observers: 2, low: 1, high: 1 })
  probe = Packet { from: 1, number: 1, body: :probe }
  building.set_power(0, false)
  expect building.tick(0) == [] and building.deliver(0, probe) is none

  building.set_power(0, true)
  expect building.deliver(0, probe)?.packet.body == :answer and building.tick(0).size == 2
}
