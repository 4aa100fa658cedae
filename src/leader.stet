// Leading a recovery ballot, for when the fast ballot is split or too few members take part in it.
import ./ballots { Ballot, Promise, Vote, fast_ballot, is_majority, leader_of }
import ./membership { Change, PanelId }

pub type Promises = Map<PanelId, Promise>

// The choice that a leader put to the vote, with what it knew then.
pub data Motion { vote: Vote, promises: Promises, strongest: Vote? }

pub type Leader {
  pub readonly id: PanelId,
  pub readonly members: List<PanelId>,
  // The ballot that it's leading. That's the fast ballot until it has started one.
  pub readonly ballot: Ballot = fast_ballot,
  pub readonly promises: Promises = Map(),
  // What it has asked the members to vote for in that ballot.
  pub readonly motion: Vote? = none,
  pub readonly motions: ProofOnly<List<Motion>> = proof_only([]),
}
  claim @ballot == fast_ballot or leader_of(@ballot, @members) == @id
  claim every _, promise in @promises { promise.ballot == @ballot }
  claim if @motion is some(vote) {
    any motion in @motions { motion.vote == vote }
  }
  claim every motion in @motions {
    motion.vote.ballot < @ballot or (motion.vote.ballot == @ballot and @motion is not none)
  }
  // It makes at most one motion in a ballot, and only in its own.
  claim every a in @motions {
    every b in @motions { a.vote.ballot != b.vote.ballot or a.vote == b.vote }
  }
  claim every motion in @motions {
    leader_of(motion.vote.ballot, @members) == @id and is_safe(motion, @members)
  }

// A majority promised for the motion's ballot, and it carries on the strongest vote among theirs.
pub spec fn is_safe(motion: Motion, members: [PanelId]) -> Bool {
  motion.vote.ballot > fast_ballot
    and 2 * members.count(member => motion.promises.has(member)) > members.size
    and (every _, promise in motion.promises { promise.ballot == motion.vote.ballot })
    and is_strongest(motion.strongest, motion.promises, members)
    and if motion.strongest is some(vote) { vote.change == motion.vote.change }
}

// The strongest vote is in the highest ballot, and has the most support in it.
pub spec fn is_strongest(strongest: Vote?, promises: Promises, members: [PanelId]) -> Bool {
  (strongest is none or any member in members { last_vote_was(promises, member, strongest) })
    and every member in members {
      if promises.get(member) is some(promise) and promise.last_vote is some(vote) {
        strongest is some(best) and not beats(vote, best, promises, members)
      }
    }
}

pub spec fn beats(a: Vote, b: Vote, promises: Promises, members: [PanelId]) -> Bool {
  a.ballot > b.ballot
    or (a.ballot == b.ballot
      and members.count(member => last_vote_was(promises, member, a))
        > members.count(member => last_vote_was(promises, member, b)))
}

pub spec fn last_vote_was(promises: Promises, member: PanelId, vote: Vote?) -> Bool {
  promises.get(member) is some(promise) and promise.last_vote == vote
}

pub fn Leader.new(id: PanelId, members: [PanelId]) -> Leader {
  claim result.id == id and result.members == members
  claim result.motions.is_empty() and result.promises.is_empty()

  Leader { id, members }
}

// What's left of it after a power cut. It keeps its ballot and motion, or it could make a second
// motion in the same ballot. The members repeat their promises when it asks again.
pub fn Leader.restarted(self) -> Leader {
  Leader { id: @id, members: @members, ballot: @ballot, motion: @motion, motions: @motions }
}

// Starts its first ballot above `highest`.
pub fn Leader.start(edit self, highest: Ballot) {
  require @members.has(@id)
  claim @id == old @id and @members == old @members
  claim identical(@motions, old @motions) and @promises.is_empty()

  var ballot: Ballot = max(highest, @ballot) + 1
  while leader_of(ballot, @members) != @id { ballot += 1 }
  @ballot = ballot
  @promises = Map()
  @motion = none
}

// Returns the motion when this promise makes a majority. The leader's own `proposal` is only used
// if none of them has voted, since any earlier vote may have won without its knowing.
pub fn Leader.add_promise(edit self, from: PanelId, promise: Promise, proposal: Change) -> Vote? {
  claim @id == old @id and @members == old @members
  claim every member, kept in @promises {
    (old @promises).get(member) == kept or (member == from and kept == promise)
  }

  claim result is none or result == @motion
  claim every motion in old @motions {
    any kept in @motions { identical(kept, motion) }
  }

  claim every motion in @motions {
    (any kept in old @motions { identical(kept, motion) })
      or (identical(motion.promises, @promises)
        and (motion.strongest is not none or motion.vote.change == proposal))
  }

  if @ballot == fast_ballot or promise.ballot != @ballot or @motion is not none { return none }
  @promises[from] = promise
  if not is_majority(@promises.size, @members.size) { return none }
  if not is_majority(@members.count(member => @promises.has(member)), @members.size) { return none }

  strongest = strongest_vote(@promises, @members)
  vote = Vote {
    ballot: @ballot,
    change: if strongest is some(best) { best.change } else { proposal },
  }

  @motion = vote
  @motions = proof_only(@motions + [Motion { vote, promises: @promises, strongest }])
  vote
}

fn strongest_vote(promises: Promises, members: [PanelId]) -> Vote? {
  claim is_strongest(result, promises, members)

  var strongest: Vote? = none, most_support = 0
  for at, voter in members {
    invariant if strongest is some(best) {
      most_support == members.count(member => last_vote_was(promises, member, best))
        and any member in members { last_vote_was(promises, member, best) }
    }

    invariant every member in members[..at] {
      if promises.get(member) is some(promise) and promise.last_vote is some(vote) {
        strongest is some(best) and not beats(vote, best, promises, members)
      }
    }

    promise = promises.get(voter) else continue
    vote = promise.last_vote else continue
    if strongest is some(best) and (vote == best or vote.ballot < best.ballot) { continue }

    support =
      members.count(member => promises.get(member) is some(other) and other.last_vote == vote)
    if strongest is some(best) and vote.ballot == best.ballot and support <= most_support {
      continue
    }

    strongest = vote
    most_support = support
  }

  strongest
}
