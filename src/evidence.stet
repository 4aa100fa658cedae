// The proof that every removal rests on reports that members really sent, and every return on
// their vouches. It has no code that runs.
import ./building {
  Building, holds_only, holds_only_vouches, one_list_for_each_number, only_proposals_are_decided,
}
import ./membership { Change, PanelId }
import ./panel { is_about }
import ./reports { ReportBoard }
import ./rules { accuses, is_vouched_for, justifies, names, naming_count, reporter_count }
import ./vouches { VouchBoard }

// `observer` has sent a report that names `subject`, under this membership number.
spec fn has_reported(building: Building, number: Int, observer: PanelId, subject: PanelId) -> Bool {
  any packet in building.sent {
    packet.from == observer
      and packet.body is :report(report)
      and report.membership_number == number
      and report.subjects.has(subject)
  }
}

spec fn sender_count(building: Building, number: Int, members: [PanelId], subject: PanelId) -> Int {
  members.count(member => member != subject and has_reported(building, number, member, subject))
}

// As many other members as the building's high threshold have reported each panel that `change`
// removes.
spec fn is_reported(building: Building, number: Int, members: [PanelId], change: Change) -> Bool {
  every subject in change.removed {
    sender_count(building, number, members, subject) >= building.thresholds.high
  }
}

// A report that a panel holds under an observer's name is one that this observer sent.
pub proof fn held_reports_were_sent(building: Building, id: PanelId) {
  require building.has_no_forgery(), id < building.panels.size
  claim holds_only(building.panels[id].board, building.sent)
  claim every board in building.panels[id].grounds { holds_only(board, building.sent) }
}

pub proof fn proposals_rest_on_sent_reports(building: Building, id: PanelId, at: Size) {
  require building.has_no_forgery(), id < building.panels.size
  require at < building.panels[id].elections.size

  spec election = building.panels[id].elections[at]
  spec members = election.leader.members
  claim if election.proposal is some(change) { is_reported(building, at + 1, members, change) }

  change = election.proposal else return
  held_reports_were_sent(building, id)
  board = building.panels[id].grounds.first_where(
    board => is_about(board, at, members) and justifies(board, building.thresholds, change)
  ) else return
  prove every subject in change.removed {
    sender_count(building, at + 1, members, subject) >= building.thresholds.high
  } by {
    reporters_are_senders(building, board, subject)
  }
}

proof fn reporters_are_senders(building: Building, board: ReportBoard, subject: PanelId) {
  require holds_only(board, building.sent)

  spec number = board.membership.number
  claim reporter_count(board, subject)
    <= sender_count(building, number, board.membership.ring, subject)

  prove every member in board.membership.ring {
    if accuses(board, member, subject) { has_reported(building, number, member, subject) }
  }
}

// Nobody is ever removed on fewer reports, whichever panel proposed it.
pub proof fn removals_rest_on_sent_reports(building: Building, id: PanelId, at: Size) {
  require building.has_no_forgery(), id < building.panels.size
  require at < building.panels[id].elections.size

  spec election = building.panels[id].elections[at]
  claim if election.decision is some(decision) {
    is_reported(building, at + 1, election.leader.members, decision.vote.change)
  }

  decision = election.decision else return
  only_proposals_are_decided(building, id, at)
  proposer =
    building.panels.find_where(panel => panel.proposal(at) == decision.vote.change) else return
  one_list_for_each_number(building, id, proposer)
  proposals_rest_on_sent_reports(building, proposer, at)
}

// `sponsor` has sent a vouch that names `subject`, under this membership number.
spec fn has_vouched(building: Building, number: Int, sponsor: PanelId, subject: PanelId) -> Bool {
  any packet in building.sent {
    packet.from == sponsor
      and packet.body is :vouch(vouch)
      and vouch.membership_number == number
      and vouch.subjects.has(subject)
  }
}

spec fn sponsor_count(
  building: Building,
  number: Int,
  members: [PanelId],
  subject: PanelId,
) -> Int {
  members.count(member => has_vouched(building, number, member, subject))
}

// `change` adds no member, and as many members as the high threshold have vouched for each that it
// adds.
spec fn is_sponsored(building: Building, number: Int, members: [PanelId], change: Change) -> Bool {
  every subject in change.added {
    not members.has(subject)
      and sponsor_count(building, number, members, subject) >= building.thresholds.high
  }
}

pub proof fn proposals_rest_on_sent_vouches(building: Building, id: PanelId, at: Size) {
  require building.has_no_forgery(), id < building.panels.size
  require at < building.panels[id].elections.size

  spec election = building.panels[id].elections[at]
  spec members = election.leader.members
  claim if election.proposal is some(change) { is_sponsored(building, at + 1, members, change) }

  change = election.proposal else return
  vouches = building.panels[id].vouch_grounds.first_where(
    vouches => is_about(vouches, at, members)
      and is_vouched_for(vouches, building.thresholds, change.added)
  ) else return
  prove holds_only_vouches(vouches, building.sent)
  prove every subject in change.added {
    sponsor_count(building, at + 1, members, subject) >= building.thresholds.high
  } by {
    vouchers_are_senders(building, vouches, subject)
  }
}

proof fn vouchers_are_senders(building: Building, vouches: VouchBoard, subject: PanelId) {
  require holds_only_vouches(vouches, building.sent)

  spec number = vouches.membership.number
  claim naming_count(vouches, subject)
    <= sponsor_count(building, number, vouches.membership.ring, subject)

  prove every member in vouches.membership.ring {
    if names(vouches, member, subject) { has_vouched(building, number, member, subject) }
  }
}

// Nobody is ever added on fewer vouches, whichever panel proposed it.
pub proof fn returns_rest_on_sent_vouches(building: Building, id: PanelId, at: Size) {
  require building.has_no_forgery(), id < building.panels.size
  require at < building.panels[id].elections.size

  spec election = building.panels[id].elections[at]
  claim if election.decision is some(decision) {
    is_sponsored(building, at + 1, election.leader.members, decision.vote.change)
  }

  decision = election.decision else return
  only_proposals_are_decided(building, id, at)
  proposer =
    building.panels.find_where(panel => panel.proposal(at) == decision.vote.change) else return
  one_list_for_each_number(building, id, proposer)
  proposals_rest_on_sent_vouches(building, proposer, at)
}
