import random

// Twelve panels on a network with no delay.
type Bench { panels: List<Panel> }

fn Bench.new(first_wait: Duration? = none) -> Bench {
  var rng = random.new(1)
  first = Membership.first(12, edit rng)
  thresholds = Thresholds { observers: 4, low: 2, high: 4 }
  Bench { panels: List.filled_by(12, id => Panel(id, first, thresholds, first_wait)) }
}

// Ticks every panel, and delivers each packet for which `passes(from, to)` is true.
fn Bench.run(edit self, ticks: Size, passes: fn(PanelId, PanelId) -> Bool) {
  for _ in 0..ticks {
    var queue = List<Outgoing>()
    for edit panel in @panels { queue.append(panel.tick()) }
    while queue.pop() is some(outgoing) {
      from = outgoing.packet.from
      audience: List<PanelId> = match outgoing.to {
        :panel(id) => [id]
        :all_members => @panels[from].board.membership.ring
      }

      for to in audience {
        if to != from and not passes(from, to) { continue }
        if @panels[to].receive(outgoing.packet) is some(answer) { queue.push(answer) }
      }
    }
  }
}

fn Bench.ring(self) -> List<PanelId> { @panels[0].board.membership.ring }

// Every panel, but for those that are `gone`, has membership `number`, which lists just them.
fn Bench.has_removed(self, gone: [PanelId], number: Size) -> Bool {
  rest = @panels.map(panel => panel.id).filter(id => not gone.has(id))
  rest.all(
    id => @panels[id].number() == number and @panels[id].board.membership.ring.sorted() == rest
  )
}

test "a quiet building only probes" {
  var bench = Bench()
  bench.run(30, (_, _) => true)
  expect bench.has_removed([], 1)
  expect bench.panels[0].tick().map(sent => sent.packet.body) == List.filled(4, Body.probe)
}

test "a panel that fails with all of its observers leaves in the same change" {
  var bench = Bench()
  gone = copy bench.ring()[3..8]
  bench.run(40, (from, to) => not gone.has(from) and not gone.has(to))
  expect bench.has_removed(gone, 2)
}

test "a deaf panel is removed, and the subjects that it reports are not" {
  var bench = Bench()
  bench.run(40, (_, to) => to != 5)
  expect bench.has_removed([5], 2)
}

test "a half-reachable panel stays, until it holds up a removal" {
  var bench = Bench()
  ring = bench.ring()
  (shaky, blind, dead) = (ring[1], ring[2..4], ring[7])
  bench.run(60, (from, to) => not (from == shaky and blind.has(to)))
  expect bench.has_removed([], 1)

  bench.run(50, (from, to) => not (from == shaky and blind.has(to)) and from != dead)
  expect bench.has_removed([shaky, dead], 2)
}

// Each of its observers hears it always, never or now and then, so it may be witnessed on and off.
test "a panel that stays half reachable doesn't block a removal for good, whatever its links" {
  var rng = random.new(each(0..200))
  var bench = Bench()
  ring = bench.ring()
  (shaky, observers, dead) = (ring[1], ring[2..6], ring[9])
  losses = observers.map(_ => if rng.chance(0.5) { F64(rng.below(2)) } else { rng.float() })
  for tick in 0..90 {
    var deaf = List<PanelId>()
    for at, share in losses {
      if rng.chance(share) { deaf.push(observers[at]) }
    }

    bench.run(1, (from, to) => not (from == shaky and deaf.has(to)) and (from != dead or tick < 30))
  }

  members = bench.panels[ring[0]].board.membership.ring
  expect members.filter(id => id != shaky) == ring.filter(id => id != shaky and id != dead)
}

// Its hold-ups were once added together, so that it went with a failure which it had barely
// delayed.
test "a half-reachable panel isn't blamed for removals that were called off" {
  var bench = Bench()
  ring = bench.ring()
  (shaky, blind, dead) = (ring[1], ring[2..4], ring[7])
  for _ in 0..3 {
    bench.run(20, (from, to) => not (from == shaky and blind.has(to)))
    bench.run(20, (from, to) => not (from == shaky and blind.has(to)) and from != dead)
  }

  expect bench.has_removed([], 1)
}

// Afterwards, its observers' links may stay poor, but never so poor that they'd report a sound
// panel.
test "a minute after a panel's loss has ended, nobody reports it, and it holds up no removal" {
  var rng = random.new(each(0..200))
  var bench = Bench()
  ring = bench.ring()
  (mended, observers, dead) = (ring[1], ring[2..6], ring[9])
  (end, death) = (rng.between(5, 40), rng.below(120))
  losses = observers.map(_ => (rng.float(), rng.float() * rng.float()))
  var is_listed = true
  for tick in 0..max(end + 60, death) + 10 {
    var deaf = List<PanelId>()
    for at, (during, after) in losses {
      // Two probes in five are answered, since a change of membership can cost one of them.
      share = if tick < end { during } else if tick % 5 < 2 { 0.0 } else { after }
      if rng.chance(share) { deaf.push(observers[at]) }
    }

    bench.run(
      1,
      (from, to) => not (from == mended and deaf.has(to)) and (from != dead or tick < death),
    )
    members = bench.panels[ring[0]].board.membership.ring
    if tick < end + 60 {
      is_listed = members.has(mended)
    } else {
      expect members.has(mended) == is_listed
      expect not is_listed or observers.all(id => not bench.panels[id].watch.down().has(mended))
    }
  }

  expect not bench.panels[ring[0]].board.membership.ring.has(dead)
}

test "a panel that comes back catches up, learns that it was removed, and falls silent" {
  var bench = Bench()
  bench.run(20, (from, to) => from != 5 and to != 5)
  bench.run(20, (from, to) => from != 5 and to != 5 and from != 6)
  expect bench.has_removed([5, 6], 3) and bench.panels[5].number() == 1

  bench.run(20, (_, _) => true)
  expect bench.has_removed([5, 6], 3)
  expect not bench.panels[5].board.membership.ring.has(5) and bench.panels[5].tick() == []
}

test "a removed panel learns of every change that it missed, in one tick" {
  var bench = Bench(first_wait: 1h)
  for last in 0..5 { bench.run(30, (from, to) => from > last and to > last) }
  expect bench.has_removed([0, 1, 2, 3, 4], 6) and bench.panels[0].number() == 1

  bench.run(1, (_, _) => true)
  expect bench.panels.all(panel => panel.number() == 6)
}

test "a removed panel learns of later changes, though it has nobody to probe" {
  var bench = Bench(first_wait: 1h)
  bench.run(20, (from, to) => from != 5 and to != 5)
  bench.run(20, (from, _) => from != 6)
  expect bench.has_removed([5, 6], 3) and bench.panels[5].number() == 3
}

// How many members vouch for `id`, by what panel 0 has heard.
fn Bench.vouch_count(self, id: PanelId) -> Size {
  (@panels[0].rejoin else panic("panels can't rejoin")).sponsor_count(id)
}

test "four members vouch for a removed panel after its wait, and withdraw at five misses" {
  var bench = Bench(first_wait: 1m)
  bench.run(20, (from, to) => from != 5 and to != 5)

  // It takes a tick to catch up, one to ask, and one to score the last probe.
  bench.run(63, (_, _) => true)
  expect bench.vouch_count(5) == 0
  bench.run(1, (_, _) => true)
  expect bench.vouch_count(5) == 4

  bench.run(5, (from, to) => from != 5 and to != 5)
  expect bench.vouch_count(5) == 4
  bench.run(1, (from, to) => from != 5 and to != 5)
  expect bench.vouch_count(5) == 0
}

test "a removed panel only asks, and doesn't probe, report or vote" {
  var bench = Bench(first_wait: 1h)
  bench.run(20, (from, to) => from != 5 and to != 5)
  bench.run(5, (_, _) => true)
  expect bench.panels[5].tick().map(sent => sent.packet.body) == List.filled(4, Body.request)
}

test "a half-reachable member holds back a return, and isn't seconded or removed for it" {
  var bench = Bench(first_wait: 1s)
  ring = bench.ring()
  (shaky, blind, mended) = (ring[1], ring[2..4], ring[7])
  bench.run(20, (from, to) => from != mended and to != mended)
  bench.run(200, (from, to) => not (from == shaky and blind.has(to)))
  expect bench.has_removed([mended], 2) and bench.vouch_count(mended) == 4

  bench.run(10, (_, _) => true)
  expect bench.has_removed([], 3)
}

test "a sponsor with a poor link is replaced, and no more than four probe a panel" {
  var bench = Bench(first_wait: 10s)
  ring = bench.ring()
  (mended, deaf) = (ring[1], ring[2..4])
  bench.run(20, (from, to) => from != mended and to != mended)

  // They hear it at every other tick.
  for tick in 0..60 {
    bench.run(1, (from, to) => not (from == mended and deaf.has(to) and tick % 2 == 0))
    if bench.has_removed([], 3) { break }
    probers = bench.panels.count(panel => {
      var twin = copy panel
      twin.tick().any(sent => sent.to == :panel(mended) and sent.packet.body is :probe)
    })

    expect probers <= 4
  }

  expect bench.has_removed([], 3)
}

fn Bench.restart(edit self, ids: [PanelId]) {
  for id in ids { @panels[id] = @panels[id].restarted() }
}

test "panels that restart keep their list and its changes, and count missed probes afresh" {
  var bench = Bench()
  bench.run(20, (from, _) => from != 5)
  bench.run(7, (from, _) => from != 5 and from != 6)
  expect bench.panels[0].board.author_count(6) == 4

  bench.restart(bench.ring())
  bench.run(5, (from, _) => from != 5 and from != 6)
  expect bench.has_removed([5], 2) and bench.panels[0].board.author_count(6) == 0

  bench.run(10, (from, _) => from != 5 and from != 6)
  expect bench.has_removed([5, 6], 3)
}

// Its first report after the restart has the same version as its last one before.
test "an observer that restarts withdraws its report, and its next one counts" {
  var bench = Bench()
  ring = bench.ring()
  (first, second, observer) = (ring[1], ring[2], ring[3])
  bench.run(10, (from, to) => not (from == first and to == observer))
  expect bench.panels[ring[8]].board.has_named(observer, first)

  bench.restart([observer])
  bench.run(1, (from, to) => not (from == second and to == observer))
  expect not bench.panels[ring[8]].board.has_named(observer, first)

  bench.run(5, (from, to) => not (from == second and to == observer))
  expect bench.panels[ring[8]].board.has_named(observer, second)
}

test "a sponsor that restarts withdraws its vouch, and gives it again after a whole wait" {
  var bench = Bench(first_wait: 10s)
  ring = bench.ring()
  (mended, sponsor) = (ring[1], ring[2])
  expect mended != 0 and sponsor != 0
  bench.run(20, (from, to) => from != mended and to != mended)
  bench.run(14, (_, _) => true)
  expect bench.vouch_count(mended) == 4

  bench.restart([sponsor])
  for _ in 0..12 {
    bench.run(1, (_, _) => true)
    expect bench.vouch_count(mended) == 3
  }

  bench.run(2, (_, _) => true)
  expect bench.has_removed([], 3)
}

// The reports on the two panels are repeated at different ticks, so it hears of one of them first.
test "a panel that has restarted proposes nothing on the first reports that it happens to hear" {
  (death, restart) = (each(0..5), each(0..5))
  var bench = Bench()
  ring = bench.ring()
  (shaky, blind, dead, bystander) = (ring[1], ring[2..4], ring[6], ring[11])
  bench.run(10 + death, (from, to) => not (from == shaky and blind.has(to)))
  for tick in 0..25 {
    if tick == 10 + restart { bench.restart([bystander]) }
    bench.run(1, (from, to) => not (from == shaky and blind.has(to)) and from != dead)
  }

  expect bench.panels[bystander].elections[0].proposal is none
}

// Panel 0's view of whether `id` says that it keeps restarting.
fn Bench.is_unsteady(self, id: PanelId) -> Bool {
  @panels[0].board.latest.get(id) is some(report) and report.remarks.is_unsteady
}

test "a panel is unsteady from a second restart within thirty ticks, until it has run for thirty" {
  (gap, is_unsteady) = each((0, true), (30, true), (31, false))
  var bench = Bench()
  bench.restart([5])
  bench.run(gap, (_, _) => true)
  expect not bench.is_unsteady(5)

  bench.restart([5])
  for _ in 0..30 {
    bench.run(1, (_, _) => true)
    expect bench.is_unsteady(5) == is_unsteady
  }

  bench.run(1, (_, _) => true)
  expect not bench.is_unsteady(5) and bench.has_removed([], 1)
}
