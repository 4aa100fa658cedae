// The terms of the vote on one change, which is Fast Paxos. In ballot 0, the fast ballot, each
// member votes for its own proposal. Each later ballot has a leader, who names the one choice.
import ./membership { Change, PanelId }

pub type Ballot = Size

pub data Vote { ballot: Ballot, change: Change }

// A member's word that it won't vote below `ballot` any more.
pub data Promise { ballot: Ballot, last_vote: Vote? }

pub const fast_ballot: Ballot = 0

pub fn is_majority(count: Size, member_count: Size) -> Bool { 2 * count > member_count }

// The fast ballot needs three quarters of the members, so that a leader can tell from any majority
// which proposal may have won it.
pub fn is_quorum(ballot: Ballot, count: Size, member_count: Size) -> Bool {
  is_majority(count, member_count) and (ballot != fast_ballot or 4 * count >= 3 * member_count)
}

// The members take turns to own the ballots.
pub fn leader_of(ballot: Ballot, members: [PanelId]) -> PanelId? {
  members.get(if members.is_empty() { 0 } else { ballot % members.size })
}
