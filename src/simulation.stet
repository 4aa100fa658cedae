// Runs a building's panels on the simulated network, and notes each change of membership.
import random
import ./ballots { Ballot, Vote }
import ./building { Building }
import ./faults { Fault, Percent }
import ./membership { Group, Membership, PanelId }
import ./network { Network }
import ./packets { Outgoing }
import ./panel { tick_period }
import ./power { Switching }
import ./tally { Thresholds }

pub data Scenario {
  panel_count: Size,
  thresholds: Thresholds,
  faults: List<Fault> = [],
  loss: Percent = 0,
  // The wait after a panel's first removal, or none if it's gone for good.
  rejoin: Duration? = none,
  seed: Int = 1,
}

// A change, as of when the first panel made it.
pub data ChangeRecord {
  at: Duration,
  membership: Membership,
  removed: Group,
  added: Group,
  ballot: Ballot,
  // How many panels had proposed just this change by then.
  proposers: Size,
}

pub type Simulation {
  pub readonly building: Building,
  pub readonly changes: List<ChangeRecord> = [],
  pub readonly now: Duration = 0s,
  network: Network,
  // Each panel's next tick, soonest first. Their clocks aren't in step.
  ticks: Deque<(Duration, PanelId)>,
  // Those that are still to come.
  switchings: Deque<Switching>,
}
  // It delivers only what was sent, which is all that the proofs about a building assume.
  claim @building.has_no_forgery()
  claim @network.holds_only(@building.sent)

pub fn Simulation.new(scenario: Scenario) -> Simulation {
  claim result.building.thresholds == scenario.thresholds
  claim result.building.first_wait == scenario.rejoin

  var rng = random.new(scenario.seed)
  first = Membership.first(scenario.panel_count, edit rng)
  var ticks = Deque<(Duration, PanelId)>()
  phases = first.ring.map(id => (1us * rng.below(tick_period.micros()), id))
  for phase in phases.sorted() { ticks.push_back(phase) }

  Simulation {
    building: Building(first, scenario.thresholds, scenario.rejoin),
    network: Network(scenario.faults, scenario.loss, rng),
    ticks,
    switchings: Deque.of(power.schedule(scenario.faults)),
  }
}

// The newest membership that any panel has.
pub fn Simulation.latest(self) -> read Membership {
  if @changes.last() is some(change) { change.membership } else { @building.first }
}

pub fn Simulation.run_until(edit self, end: Duration) {
  require end >= @now
  claim @building.thresholds == old @building.thresholds

  while @ticks.first() is some((due, id)) and due <= end {
    @deliver_until(due)
    for outgoing in take @building.tick(id) { @send(outgoing) }
    _ = @ticks.pop_front()
    @ticks.push_back((due + tick_period, id))
  }

  @deliver_until(end)
}

fn Simulation.deliver_until(edit self, end: Duration) {
  while @network.next_by(end) is some(delivery) {
    @move_clock(delivery.at)
    number = @building.panels[delivery.to].number()
    if @building.deliver(delivery.to, delivery.packet.value) is some(answer) { @send(answer) }
    if @building.panels[delivery.to].number() != number { @note_change(delivery.to) }
  }

  @move_clock(end)
}

// Power is switched before anything else that happens at the same moment.
fn Simulation.move_clock(edit self, now: Duration) {
  while @switchings.first() is some(next) and next.at <= now {
    @building.set_power(next.panel, next.is_on)
    _ = @switchings.pop_front()
  }

  @now = now
}

fn Simulation.send(edit self, take outgoing: Outgoing) {
  proved require @building.sent.has(outgoing.packet)
  claim identical(@building, old @building)

  packet = Frozen.of(outgoing.packet)
  match outgoing.to {
    :panel(to) => @network.send(@now, to, packet)
    :all_members => for to in @building.panels[packet.from].board.membership.ring {
      @network.send(@now, to, packet)
    }
  }
}

fn Simulation.note_change(edit self, id: PanelId) {
  panel = @building.panels[id]
  membership = panel.board.membership
  index = membership.number - 2
  if @changes.get(index) is some(known) {
    // The panels are proved to agree. This also covers the copy that the command prints.
    if known.membership != membership { panic("one membership number has two lists") }
    return
  }

  decision = panel.elections[index].decision else panic("a panel only moves on after a decision")
  Vote { ballot, change } = decision.vote
  proposers = @building.panels.count(each => each.elections.get(index)?.proposal == change)
  @changes.push(ChangeRecord {
    at: @now,
    membership,
    removed: change.removed,
    added: change.added,
    ballot,
    proposers,
  })
}
