// When a member may vote, and what it promises to leaders.
import ./ballots { Ballot, Promise, Vote }

pub type Voter {
  // The highest ballot that it has promised or voted in.
  pub readonly ballot: Ballot = 0,
  pub readonly last_vote: Vote? = none,
  pub readonly votes: ProofOnly<List<Vote>> = proof_only([]),
  pub readonly promises: ProofOnly<List<Promise>> = proof_only([]),
}
  // It votes at most once in each ballot.
  claim every a in @votes {
    every b in @votes { a.ballot != b.ballot or a == b }
  }
  claim is_last(@last_vote, @votes, @ballot + 1)
  claim every vote in @votes { vote.ballot <= @ballot }
  // Each promise told the truth, and has been kept.
  claim every promise in @promises {
    promise.ballot <= @ballot and is_last(promise.last_vote, @votes, promise.ballot)
  }

// True if `last` is the last of the `votes` below `limit`, or is none and there isn't one.
pub spec fn is_last(last: Vote?, votes: [Vote], limit: Int) -> Bool {
  match last {
    some(top) => votes.has(top)
      and top.ballot < limit
      and every vote in votes { vote.ballot <= top.ballot or vote.ballot >= limit }
    none => every vote in votes { vote.ballot >= limit }
  }
}

pub fn Voter.new() -> Voter {
  claim result.votes.is_empty() and result.promises.is_empty()

  Voter {}
}

// Returns false if it has promised not to, or has voted in that ballot already.
pub fn Voter.cast(edit self, vote: Vote) -> Bool {
  claim @votes == if result { old @votes + [vote] } else { old @votes }
  claim @promises == old @promises

  if not @may_vote_in(vote.ballot) { return false }
  @ballot = vote.ballot
  @last_vote = vote
  @votes = proof_only(@votes + [vote])
  true
}

// It repeats a promise if it's asked again, since the first may have been lost.
pub fn Voter.promise(edit self, ballot: Ballot) -> Promise? {
  claim @promises == if result is some(promise) { old @promises + [promise] } else { old @promises }
  claim @votes == old @votes

  if not @may_vote_in(ballot) { return none }
  @ballot = ballot
  promise = Promise { ballot, last_vote: @last_vote }
  @promises = proof_only(@promises + [promise])
  promise
}

fn Voter.may_vote_in(self, ballot: Ballot) -> Bool {
  ballot >= @ballot and not (@last_vote is some(last) and last.ballot == ballot)
}
