// All the panels of a building. This is where the rule about every panel at once is proved.
import ./agreement { decisions_agree, is_honest }
import ./election { Election }
import ./membership { Membership, PanelId }
import ./packets { Outgoing, Packet, carries, carries_report, carries_vouch }
import ./panel { Panel }
import ./reports { ReportBoard }
import ./tally { Thresholds }
import ./vouches { VouchBoard }

// Its methods may be called in any order, so the proof covers packets that are lost, late or
// repeated, clocks that run at any speed, and panels that stop or lose power.
pub type Building {
  pub readonly first: Membership,
  pub readonly thresholds: Thresholds,
  pub readonly first_wait: Duration?,
  pub readonly panels: List<Panel>,
  pub readonly has_power: List<Bool>,
  pub readonly sent: ProofOnly<List<Packet>> = proof_only([]),
  pub readonly delivered: ProofOnly<List<Packet>> = proof_only([]),
}
  claim @has_power.size == @panels.size
  claim every id, panel in @panels { panel.id == id and panel.roster() == @first.ring }
  claim every panel in @panels {
    panel.thresholds == @thresholds and panel.rejoin?.first_wait == @first_wait
  }
  claim every packet in @sent {
    packet.from < @panels.size and @panels[packet.from].has_sent(packet)
  }
  claim every panel in @panels { has_heard_only(panel, @delivered) }
  claim every panel in @panels { holds_only(panel.board, @delivered) }
  claim every panel in @panels {
    every board in panel.grounds { holds_only(board, @delivered) }
  }
  claim every panel in @panels {
    if panel.rejoin is some(rejoin) { holds_only_vouches(rejoin.vouches, @delivered) }
  }
  claim every panel in @panels {
    every vouches in panel.vouch_grounds { holds_only_vouches(vouches, @delivered) }
  }

// Each report on the board came in one of these packets, from the observer that it's filed under.
pub spec fn holds_only(board: ReportBoard, packets: [Packet]) -> Bool {
  every observer, report in board.latest {
    any packet in packets { carries_report(packet, observer, report) }
  }
}

pub spec fn holds_only_vouches(vouches: VouchBoard, packets: [Packet]) -> Bool {
  every sponsor, vouch in vouches.latest {
    any packet in packets { carries_vouch(packet, sponsor, vouch) }
  }
}

spec fn has_heard_only(panel: Panel, delivered: [Packet]) -> Bool {
  every at, election in panel.elections {
    every letter in election.heard {
      any packet in delivered { carries(packet, at, letter) }
    }
  }
}

// The one thing that's asked of the network: it makes up no packets.
pub spec fn Building.has_no_forgery(self) -> Bool {
  every packet in @delivered { @sent.has(packet) }
}

pub fn Building.new(
  take first: Membership,
  thresholds: Thresholds,
  first_wait: Duration? = none,
) -> Building {
  require first.number == 1
  claim result.thresholds == thresholds
    and result.first_wait == first_wait
    and result.delivered.is_empty()

  panels = List.filled_by(first.ring.size, id => Panel(id, first, thresholds, first_wait))
  Building { first, thresholds, first_wait, panels, has_power: List.filled(panels.size, true) }
}

// A panel starts again when its power returns.
pub fn Building.set_power(edit self, id: PanelId, is_on: Bool) {
  claim every at, is_powered in @has_power {
    is_powered == if at == id { is_on } else { (old @has_power)[at] }
  }

  claim every at, panel in @panels {
    before = (old @panels)[at]
    is_back = at == id and is_on and not (old @has_power)[id]
    identical(panel, if is_back { before.restarted() } else { before })
  }

  claim @sent == old @sent and @delivered == old @delivered and @thresholds == old @thresholds

  if is_on and not @has_power[id] { @panels[id] = @panels[id].restarted() }
  @has_power[id] = is_on
}

pub fn Building.tick(edit self, id: PanelId) -> List<Outgoing> {
  // A panel without power sends nothing, and counts no time.
  claim if not (old @has_power)[id] { result.is_empty() and identical(self, old self) }
  claim @has_power == old @has_power
  claim @sent == old @sent + result.map(outgoing => outgoing.packet)
  claim every outgoing in result { outgoing.packet.from == id }
  claim @delivered == old @delivered and @thresholds == old @thresholds

  if not @has_power[id] { return [] }

  out = @panels[id].tick()
  @sent = proof_only(@sent + out.map(outgoing => outgoing.packet))
  out
}

pub fn Building.deliver(edit self, to: PanelId, packet: Packet) -> Outgoing? {
  // Nor does it hear anything.
  claim if not (old @has_power)[to] {
    result is none and identical(self, old self)
  } else {
    @delivered == old @delivered + [packet]
  }

  claim @has_power == old @has_power
  claim @sent == if result is some(answer) { old @sent + [answer.packet] } else { old @sent }
  claim if result is some(answer) { answer.packet.from == to }
  claim @thresholds == old @thresholds

  if not @has_power[to] { return none }

  out = @panels[to].receive(packet)
  @delivered = proof_only(@delivered + [packet])

  // The other panels haven't changed. Without this step, the proof takes far longer.
  prove has_heard_only(@panels[to], @delivered)
  @sent = proof_only(if out is some(answer) { @sent + [answer.packet] } else { @sent })
  out
}

// Each membership number identifies exactly one list: on any two panels, now or in their pasts.
pub proof fn one_list_for_each_number(building: Building, a: PanelId, b: PanelId) {
  require building.has_no_forgery(), a < building.panels.size, b < building.panels.size

  spec one = building.panels[a]
  spec other = building.panels[b]
  claim every at in 0..min(one.elections.size, other.elections.size) {
    one.elections[at].leader.members == other.elections[at].leader.members
  } by {
    lists_agree(building, a, b, at)
  }

  claim if one.board.membership.number == other.board.membership.number {
    one.board.membership.ring == other.board.membership.ring
  }
}

// Whatever change a panel has decided, some panel proposed under the same membership number.
pub proof fn only_proposals_are_decided(building: Building, id: PanelId, at: Size) {
  require building.has_no_forgery(),
    id < building.panels.size,
    at < building.panels[id].elections.size
  claim if building.panels[id].elections[at].decision is some(decision) {
    any panel in building.panels { panel.proposal(at) == decision.vote.change }
  }

  election = building.panels[id].elections[at]
  decision = election.decision else return
  prove every other, panel in building.panels {
    if at < panel.elections.size {
      panel.elections[at].leader.members == election.leader.members
    }
  } by {
    lists_agree(building, other, id, at)
  }

  stage_is_honest(building, at, election.leader.members)
  decisions_agree(
    stage(building, at),
    election.leader.members,
    id,
    id,
    decision.vote,
    decision.vote,
  )
}

// Every panel's election for the membership at this index.
spec fn stage(building: Building, at: Int) -> [Election?] {
  building.panels.map(panel => panel.elections.get(at))
}

proof fn stage_is_honest(building: Building, at: Int, members: [PanelId]) {
  require building.has_no_forgery(), at >= 0
  require every panel in building.panels {
    if at < panel.elections.size { panel.elections[at].leader.members == members }
  }

  claim is_honest(stage(building, at), members)
}

proof fn lists_agree(building: Building, a: PanelId, b: PanelId, at: Int) {
  require building.has_no_forgery(), a < building.panels.size, b < building.panels.size
  require 0 <= at < building.panels[a].elections.size, at < building.panels[b].elections.size
  claim building.panels[a].elections[at].leader.members
    == building.panels[b].elections[at].leader.members
  decreases at

  if at == 0 { return }
  one = building.panels[a].elections[at - 1]
  other = building.panels[b].elections[at - 1]
  prove every id, panel in building.panels {
    if at - 1 < panel.elections.size {
      panel.elections[at - 1].leader.members == one.leader.members
    }
  } by {
    lists_agree(building, id, a, at - 1)
  }

  stage_is_honest(building, at - 1, one.leader.members)
  first = one.decision else return
  second = other.decision else return
  decisions_agree(stage(building, at - 1), one.leader.members, a, b, first.vote, second.vote)
}
