import random

// Low thresholds and a dreadful network, so that panels often propose different cuts.
fn act_at_once(seed: Int, first_wait: Duration?, steps: Size) -> Building {
  var rng = random.new(seed)
  size = rng.between(4, 7)
  first = Membership.first(size, edit rng)
  var building = Building(first, Thresholds { observers: 2, low: 1, high: 1 }, first_wait)
  var in_flight = List<(PanelId, Packet)>(), lists = Map<Size, List<PanelId>>()
  var mute = rng.below(size)

  for _ in 0..steps {
    if rng.chance(0.003) { mute = rng.below(size) }
    var actor = rng.below(size), out = List<Outgoing>()
    if in_flight.is_empty() or rng.chance(0.04) {
      out = building.tick(actor)
    } else {
      (to, packet) = in_flight.swap_remove(rng.below(in_flight.size))
      if rng.chance(0.1) { in_flight.push((to, packet)) }
      if building.deliver(to, packet) is some(answer) { out.push(answer) }
      actor = to
    }

    membership = building.panels[actor].board.membership
    expect lists.get_or_insert(membership.number, membership.ring) == membership.ring

    if actor == mute { continue }
    for outgoing in out {
      audience: List<PanelId> = match outgoing.to {
        :panel(id) => [id]
        :all_members => membership.ring
      }

      for to in audience {
        if rng.chance(0.8) { in_flight.push((to, outgoing.packet)) }
      }
    }
  }

  building
}

test "panels that all act at once, in any order, agree on every list" (seed: u32) {
  _ = act_at_once(seed, none, 3000)
}

test "so do panels that keep leaving and coming back" {
  var returns = 0
  for seed in 0..30 {
    elections = act_at_once(seed, 1s, 30_000).panels[0].elections
    returns += elections.count(each => each.decision is some(made) and made.vote.cut.added != [])
  }

  expect returns >= 30
}
