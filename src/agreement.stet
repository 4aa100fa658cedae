// The proof that one election has one outcome. It has no code that runs.
//
// Throughout, `elections[id]` is that panel's election for one membership at some moment, or none
// if the panel hasn't reached that membership.
import ./ballots { Vote, fast_ballot, leader_of }
import ./election { Decision, Election, Message, has_quorum }
import ./leader { Motion, beats, is_safe, last_vote_was }
import ./membership { Change, PanelId }

// All that's assumed: the panels vote among the same members, and whatever one has heard was said
// by its sender. Messages may have been lost, repeated or reordered, and any panel may have
// stopped.
pub spec fn is_honest(elections: [Election?], members: [PanelId]) -> Bool {
  every id, slot in elections {
    if slot is some(election) {
      election.leader.id == id
        and election.leader.members == members
        and every letter in election.heard { said(elections, letter.0, letter.1) }
    }
  }
}

pub spec fn said(elections: [Election?], id: PanelId, message: Message) -> Bool {
  id < elections.size and elections[id] is some(election) and election.has_said(message)
}

pub spec fn was_proposed(elections: [Election?], change: Change) -> Bool {
  any slot in elections { slot is some(election) and election.proposal == change }
}

spec fn has_won(elections: [Election?], members: [PanelId], vote: Vote) -> Bool {
  has_quorum(vote, members.count(member => said(elections, member, :vote(vote))), members.size)
}

spec fn is_backed(elections: [Election?], members: [PanelId], motion: Motion) -> Bool {
  is_safe(motion, members)
    and (every member, promise in motion.promises { said(elections, member, :promise(promise)) })
    and (motion.strongest is not none or was_proposed(elections, motion.vote.change))
}

// Any two panels that have decided make the same change, and some panel proposed just that.
pub proof fn decisions_agree(
  elections: [Election?],
  members: [PanelId],
  a: PanelId,
  b: PanelId,
  first: Vote,
  second: Vote,
) {
  require is_honest(elections, members)
  require has_decided(elections, a, first), has_decided(elections, b, second)
  claim first.change == second.change
  claim was_proposed(elections, first.change)

  if elections[a] is some(one) and one.decision is some(decision) {
    decision_has_won(elections, members, a, decision)
  }

  if elections[b] is some(other) and other.decision is some(decision) {
    decision_has_won(elections, members, b, decision)
  }

  if first.ballot <= second.ballot {
    winners_agree(elections, members, first, second)
  } else {
    winners_agree(elections, members, second, first)
  }

  prove every member in members {
    if said(elections, member, :vote(first)) { was_proposed(elections, first.change) }
  } by {
    vote_was_proposed(elections, members, member, first)
  }
}

pub spec fn has_decided(elections: [Election?], id: PanelId, vote: Vote) -> Bool {
  id < elections.size
    and elections[id] is some(election)
    and election.decision is some(decision)
    and decision.vote == vote
}

// News of a decision leads back to a panel that counted a quorum.
proof fn decision_has_won(
  elections: [Election?],
  members: [PanelId],
  id: PanelId,
  decision: Decision,
) {
  require is_honest(elections, members), said(elections, id, :decided(decision))
  claim has_won(elections, members, decision.vote)
  decreases decision.hops

  election = elections[id] else return
  if decision.hops == 0 {
    prove every member in members {
      if election.heard.has((member, :vote(decision.vote))) {
        said(elections, member, :vote(decision.vote))
      }
    }
  } else {
    prove every letter in election.heard {
      if letter.1 is :decided(told) and told.hops < decision.hops {
        has_won(elections, members, told.vote)
      }
    } by {
      if letter.1 is :decided(told) { decision_has_won(elections, members, letter.0, told) }
    }
  }
}

proof fn winners_agree(elections: [Election?], members: [PanelId], earlier: Vote, later: Vote) {
  require is_honest(elections, members), earlier.ballot <= later.ballot
  require has_won(elections, members, earlier), has_won(elections, members, later)
  claim earlier.change == later.change

  // In one ballot, two quorums share a member, who voted only once.
  counts_overlap(
    members,
    member => said(elections, member, :vote(earlier)),
    member => said(elections, member, :vote(later)),
  )
  prove every member in members {
    if later.ballot > earlier.ballot and said(elections, member, :vote(later)) {
      later.change == earlier.change
    }
  } by {
    later_votes_follow(elections, members, earlier, member, later)
  }
}

// Every vote after the fast ballot answers a motion.
proof fn vote_was_moved(elections: [Election?], members: [PanelId], id: PanelId, vote: Vote) {
  require is_honest(elections, members), said(elections, id, :vote(vote)), vote.ballot > fast_ballot
  claim leader_of(vote.ballot, members) is some(leader) and said(elections, leader, :motion(vote))
}

// Once a vote has won, every vote in a later ballot is for the same change.
proof fn later_votes_follow(
  elections: [Election?],
  members: [PanelId],
  winner: Vote,
  id: PanelId,
  vote: Vote,
) {
  require is_honest(elections, members), has_won(elections, members, winner)
  require said(elections, id, :vote(vote)), vote.ballot > winner.ballot
  claim vote.change == winner.change
  decreases vote.ballot

  vote_was_moved(elections, members, id, vote)
  leader = leader_of(vote.ballot, members) else return
  election = elections[leader] else return
  motion = election.leader.motions.first_where(motion => motion.vote == vote) else return
  prove is_backed(elections, members, motion)
  winner_is_seen(elections, members, winner, motion)
  strongest = motion.strongest else return
  voter =
    members.first_where(member => last_vote_was(motion.promises, member, strongest)) else return
  prove said(elections, voter, :vote(strongest)) and strongest.ballot < vote.ballot

  if strongest.ballot > winner.ballot {
    later_votes_follow(elections, members, winner, voter, strongest)
  } else if winner.ballot == fast_ballot {
    fast_winner_is_strongest(elections, members, winner, motion, strongest)
  } else {
    backer = members.first_where(member => said(elections, member, :vote(winner))) else return
    vote_was_moved(elections, members, backer, winner)
    vote_was_moved(elections, members, voter, strongest)
  }
}

// The majority that promised includes one of the winner's voters.
proof fn winner_is_seen(elections: [Election?], members: [PanelId], winner: Vote, motion: Motion) {
  require has_won(elections, members, winner), is_backed(elections, members, motion)
  require motion.vote.ballot > winner.ballot
  claim motion.strongest is some(strongest) and strongest.ballot >= winner.ballot

  counts_overlap(
    members,
    member => said(elections, member, :vote(winner)),
    member => motion.promises.has(member),
  )
}

// A fast winner has more than a quarter of all the members within any majority, and all of its
// rivals together have no more than a quarter.
proof fn fast_winner_is_strongest(
  elections: [Election?],
  members: [PanelId],
  winner: Vote,
  motion: Motion,
  strongest: Vote,
) {
  require has_won(elections, members, winner), is_backed(elections, members, motion)
  require motion.strongest == strongest,
    winner.ballot == fast_ballot,
    strongest.ballot == fast_ballot
  claim strongest == winner

  if strongest == winner { return }
  prove every member in members {
    if said(elections, member, :vote(winner)) and motion.promises.has(member) {
      last_vote_was(motion.promises, member, winner)
    }
  }

  count_both(
    members,
    member => said(elections, member, :vote(winner)),
    member => motion.promises.has(member),
    member => last_vote_was(motion.promises, member, winner),
  )
  counts_overlap(
    members,
    member => said(elections, member, :vote(winner)),
    member => last_vote_was(motion.promises, member, strongest),
  )
  prove beats(winner, strongest, motion.promises, members)
}

proof fn count_both(
  members: [PanelId],
  f: fn(PanelId) -> Bool,
  g: fn(PanelId) -> Bool,
  both: fn(PanelId) -> Bool,
) {
  require every member in members {
    if f(member) and g(member) { both(member) }
  }

  claim members.count(both) >= members.count(f) + members.count(g) - members.size
}

proof fn vote_was_proposed(elections: [Election?], members: [PanelId], id: PanelId, vote: Vote) {
  require is_honest(elections, members), said(elections, id, :vote(vote))
  claim was_proposed(elections, vote.change)
  decreases vote.ballot

  if vote.ballot == fast_ballot { return }
  vote_was_moved(elections, members, id, vote)
  leader = leader_of(vote.ballot, members) else return
  election = elections[leader] else return
  motion = election.leader.motions.first_where(motion => motion.vote == vote) else return
  prove is_backed(elections, members, motion)
  strongest = motion.strongest else return
  voter =
    members.first_where(member => last_vote_was(motion.promises, member, strongest)) else return
  vote_was_proposed(elections, members, voter, strongest)
}
