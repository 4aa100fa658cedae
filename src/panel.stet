// The rules that each panel follows. A panel has no clock and no network of its own: its host ticks
// it once a second, hands it the packets that arrive, and sends what it returns. This file has
// its state, and those two jobs have a part each.
part panel_tick, panel_receive

import ./board { Board }
import ./bulletin { Bulletin, repeat_ticks }
import ./election { Decision, Election, Message, is_reply }
import ./membership { Change, Group, Membership, PanelId, is_listed_after }
import ./notice { Remarks }
import ./packets { Audience, Body, Outgoing, Packet, carries, carries_report, carries_vouch, tells }
import ./rejoin { Rejoin }
import ./reports { Caveats, ReportBoard }
import ./rules { has_overdue_report, holds_up_removal, is_vouched_for, is_witnessed, justifies }
import ./settling { Settling }
import ./suspects { is_hearing_patchy }
import ./tally { Tallies, Thresholds }
import ./uptime { Uptime }
import ./vouches { Vouch, VouchBoard }
import ./watch { Watch }

pub const tick_period = 1s

// A panel that has restarted hears the standing reports one by one, as they're repeated. Until it
// has heard them all, part of a group could look like the whole, and an unsettled panel like a
// sound one. Its first tick may come at once, and one more allows for delays.
const ticks_to_hear_all = 1 + repeat_ticks + 1

pub type Panel {
  pub readonly id: PanelId,
  pub readonly thresholds: Thresholds,
  // It holds the current membership.
  pub readonly board: ReportBoard,
  // One for each membership so far. The decided ones answer panels that have fallen behind.
  pub readonly elections: List<Election>,
  // The board as it stood at each of its proposals.
  pub readonly grounds: ProofOnly<List<ReportBoard>> = proof_only([]),
  // And the vouches.
  pub readonly vouch_grounds: ProofOnly<List<VouchBoard>> = proof_only([]),
  pub readonly watch: Watch,
  pub readonly settling: Settling,
  bulletin: Bulletin<Caveats>,
  // This is none if removed panels are gone for good.
  pub readonly rejoin: Rejoin?,
  pub readonly uptime: Uptime,
  // How many more ticks it needs before it may propose anything.
  listening_ticks: Size = 0,
}
  // The last election is about the current membership, and is still open.
  claim @elections.size == @board.membership.number and @elections.size >= 1
  claim @election().leader.members == @board.membership.ring
  claim @election().decision is none
  claim every election in @elections { election.leader.id == @id }
  // Each list is the one before it, without the panels that were voted out, and with those voted
  // in.
  claim @roster().all_distinct(id => id)
  claim every at in 1..@elections.size { leads_to(@elections[at - 1], @elections[at], @roster()) }
  claim every at, election in @elections {
    if election.proposal is some(change) {
      any board in @grounds {
        is_about(board, at, election.leader.members) and justifies(board, @thresholds, change)
      }
    }
  }
  claim @bulletin.notice.membership_number == @board.membership.number
  claim if @rejoin is some(rejoin) { rejoin.vouches.membership == @board.membership }
  claim every at, election in @elections {
    if election.proposal is some(change) and not change.added.is_empty() {
      any vouches in @vouch_grounds {
        is_about(vouches, at, election.leader.members)
          and is_vouched_for(vouches, @thresholds, change.added)
      }
    }
  }

pub spec fn is_about<T: Remarks>(board: Board<T>, index: Int, members: [PanelId]) -> Bool {
  board.membership.number == index + 1 and board.membership.ring == members
}

pub spec fn leads_to(earlier: Election, later: Election, roster: [PanelId]) -> Bool {
  earlier.decision is some(decision)
    and later.leader.members == roster.filter(
      panel => is_listed_after(earlier.leader.members, decision.vote.change, panel)
    )
}

// What it proposed for the change to the membership at this index, if it has.
pub spec fn Panel.proposal(self, index: Int) -> Change? { @elections.get(index)?.proposal }

// Panels have been added since the membership with this number.
pub spec fn Panel.has_added_since(self, number: Int) -> Bool {
  any at, election in @elections {
    at >= number - 1
      and election.decision is some(decision)
      and not decision.vote.change.added.is_empty()
  }
}

// True of every vote, promise, motion and decision that it has ever sent.
pub spec fn Panel.has_sent(self, packet: Packet) -> Bool {
  packet.from == @id and match packet.body {
    :voting(message) => @has_said(packet.number - 1, message)
    :history(decisions) => every at, decision in decisions {
      @has_said(packet.number - 1 + at, :decided(decision))
    }
    else => true
  }
}

spec fn Panel.has_said(self, index: Int, message: Message) -> Bool {
  0 <= index < @elections.size and @elections[index].has_said(message)
}

// It's the same panel as `earlier`, and has taken nothing back.
pub spec fn Panel.follows(self, earlier: Panel) -> Bool {
  @id == earlier.id
    and @elections.size >= earlier.elections.size
    and every at, election in earlier.elections { @elections[at].follows(election) }
}

pub spec fn Panel.has_heard(self, index: Int, letter: (PanelId, Message)) -> Bool {
  0 <= index < @elections.size and @elections[index].heard.has(letter)
}

// The vouch is under the current number, and each panel in it has answered for its whole wait.
pub spec fn Panel.may_vouch(self, vouch: Vouch) -> Bool {
  @rejoin is some(rejoin)
    and vouch.membership_number == @number()
    and every panel in vouch.subjects { rejoin.has_passed(@elections, panel) }
}

// Its trials and vouches are as in `earlier`, but for what `packet` brought, unless a change has
// cleared them.
pub spec fn Panel.has_noted_only(self, earlier: Panel, packet: Packet) -> Bool {
  rejoin = @rejoin else return earlier.rejoin is none
  before = earlier.rejoin else return false
  if rejoin.first_wait != before.first_wait { return false }
  if @number() != earlier.number() { return rejoin.is_fresh() }

  (every sponsor, vouch in rejoin.vouches.latest {
    before.vouches.latest.get(sponsor) == vouch or carries_vouch(packet, sponsor, vouch)
  })
    and every id: PanelId {
      rejoin.trials.answers(id) == before.trials.answers(id)
        and if rejoin.trials.has_answer(id) {
          before.trials.has_answer(id) or (packet.body is :answer and packet.from == id)
        }
    }
}

pub spec fn Panel.series_count(self) -> Int { @bulletin.series_count() }

pub fn Panel.new(
  id: PanelId,
  first: Membership,
  thresholds: Thresholds,
  first_wait: Duration? = none,
) -> Panel {
  require first.number == 1
  claim result.id == id and result.thresholds == thresholds and result.elections.size == 1
  claim result.roster() == first.ring
  claim result.elections[0].heard.is_empty() and result.elections[0].proposal is none
  claim result.board.latest.is_empty() and result.grounds.is_empty()
  claim result.rejoin?.first_wait == first_wait and result.vouch_grounds.is_empty()
  claim if result.rejoin is some(rejoin) { rejoin.is_fresh() }

  Panel {
    id,
    thresholds,
    board: ReportBoard(first),
    elections: [Election(id, first.ring)],
    watch: Watch(),
    bulletin: Bulletin(first.number),
    settling: Settling(first.ring.size, thresholds),
    rejoin: first_wait.map(wait => Rejoin(id, wait, first, first.ring)),
    uptime: Uptime(),
  }
}

// The panel as it starts again after a power cut, with only what it keeps in flash.
pub fn Panel.restarted(self) -> Panel {
  // It keeps its list and the changes so far, and takes back nothing that it has said in a vote.
  claim result.board.membership == @board.membership and result.elections.size == @elections.size
  claim result.follows(self)
  claim every at, election in result.elections {
    election.proposal == @elections[at].proposal
      and election.decision == @elections[at].decision
      and election.heard == @elections[at].heard
  }

  // It has no reports, vouches, counts of probes or waits from before.
  claim result.board.latest.is_empty() and identical(result.watch, Watch())
  claim identical(result.settling, Settling(@board.membership.ring.size, @thresholds))
  claim if result.rejoin is some(rejoin) { rejoin.is_fresh() }

  claim result.thresholds == @thresholds and result.rejoin?.first_wait == @rejoin?.first_wait
  claim identical(result.grounds, @grounds) and identical(result.vouch_grounds, @vouch_grounds)

  Panel {
    id: @id,
    thresholds: @thresholds,
    board: ReportBoard(@board.membership),
    elections: @elections.map(election => election.restarted()),
    grounds: @grounds,
    vouch_grounds: @vouch_grounds,
    watch: Watch(),
    bulletin: @bulletin.restarted(),
    settling: Settling(@board.membership.ring.size, @thresholds),
    rejoin: @rejoin.map(rejoin => rejoin.restarted(@id, @roster())),
    uptime: @uptime.restarted(),
    listening_ticks: ticks_to_hear_all,
  }
}

pub fn Panel.number(self) -> Size { @board.membership.number }

// The first ring, which lists every panel of the building.
pub fn Panel.roster(self) -> [PanelId] { @elections[0].leader.members }

// The open election, which is about the current membership.
fn Panel.election(self) -> edit Election { @elections[@number() - 1] }

fn Panel.outgoing(self, to: Audience, take body: Body) -> Outgoing {
  Outgoing { to, packet: Packet { from: @id, number: @number(), body } }
}
