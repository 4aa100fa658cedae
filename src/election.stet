// One panel's part in the vote on how one membership changes.
import ./ballots { Ballot, Promise, Vote, fast_ballot, is_quorum, leader_of }
import ./leader { Leader, Promises }
import ./membership { Change, PanelId }
import ./voter { Voter }

// `hops` is 0 on a panel that counted the votes itself, and one more for each that passed it on.
pub data Decision { vote: Vote, hops: Size }

pub type Message =
  | vote(Vote)
  | prepare(Ballot)  // A leader asks for promises.
  | promise(Promise)
  | motion(Vote)       // A leader asks for this vote.
  | decided(Decision)  // Tells a panel that has fallen behind.

// True if the message is only for the panel that prompted it, and not for all the members.
pub table is_reply(message: Message) -> Bool {
  :promise(_) or :decided(_)            => true
  :vote(_) or :prepare(_) or :motion(_) => false
}

pub type Election {
  pub readonly proposal: Change? = none,
  pub readonly decision: Decision? = none,
  pub readonly voter: Voter,
  pub readonly leader: Leader,
  pub readonly supporters: Map<Vote, Set<PanelId>> = Map(),
  // Ticks since it proposed or saw a new ballot begin, and how many ballots it has led.
  idle_ticks: Size = 0,
  attempts: Size = 0,
  pub readonly heard: ProofOnly<List<(PanelId, Message)>> = proof_only([]),
}
  // It votes only for its own proposal, or as a ballot's leader asks.
  claim every vote in @voter.votes { is_asked_for(vote, @proposal, @heard, @leader.members) }
  // It makes up no votes, promises or proposals.
  claim every vote, supporters in @supporters {
    every member in supporters { @heard.has((member, :vote(vote))) }
  }
  claim has_heard_all(@heard, @leader.promises)
  claim every motion in @leader.motions {
    has_heard_all(@heard, motion.promises)
      and (motion.strongest is not none or @proposal == motion.vote.change)
  }
  // It decides only on a quorum of votes, or on another panel's decision.
  claim if @decision is some(decision) {
    if decision.hops == 0 {
      has_quorum(
        decision.vote,
        @leader.members.count(member => @heard.has((member, :vote(decision.vote)))),
        @leader.members.size,
      )
    } else {
      any letter in @heard {
        letter.1 is :decided(told) and told.vote == decision.vote and told.hops < decision.hops
      }
    }
  }

pub spec fn is_asked_for(
  vote: Vote,
  proposal: Change?,
  heard: [(PanelId, Message)],
  members: [PanelId],
) -> Bool {
  if vote.ballot == fast_ballot {
    proposal == vote.change
  } else {
    leader_of(vote.ballot, members) is some(id) and heard.has((id, :motion(vote)))
  }
}

pub spec fn has_heard_all(heard: [(PanelId, Message)], promises: Promises) -> Bool {
  every member, promise in promises { heard.has((member, :promise(promise))) }
}

pub spec fn has_quorum(vote: Vote, count: Int, member_count: Int) -> Bool {
  if vote.ballot == fast_ballot {
    count > 0 and 4 * count >= 3 * member_count
  } else {
    2 * count > member_count
  }
}

// True of every message that it has ever sent.
pub spec fn Election.has_said(self, message: Message) -> Bool {
  match message {
    :vote(vote) => @voter.votes.has(vote)
    :prepare(_) => true
    :promise(promise) => @voter.promises.has(promise)
    :motion(vote) => any motion in @leader.motions { motion.vote == vote }
    :decided(decision) => @decision == decision
  }
}

// It's the same panel's election as `earlier`, and has taken nothing back.
pub spec fn Election.follows(self, earlier: Election) -> Bool {
  @leader.id == earlier.leader.id
    and @leader.members == earlier.leader.members
    and (earlier.proposal is none or @proposal == earlier.proposal)
    and every message: Message {
      if earlier.has_said(message) { @has_said(message) }
    }
}

pub fn Election.new(id: PanelId, members: [PanelId]) -> Election {
  claim result.leader.id == id and result.leader.members == members
  claim result.heard.is_empty() and result.proposal is none and result.decision is none

  Election { voter: Voter(), leader: Leader(id, members) }
}

// What's left of it after a power cut. If voters forgot, a second change could win under the same
// number. If proposers did, there might be nobody left to lead the vote to its end.
pub fn Election.restarted(self) -> Election {
  claim result.follows(self) and result.heard == @heard
  claim result.proposal == @proposal and result.decision == @decision
  claim result.supporters.is_empty() and result.leader.promises.is_empty()

  Election {
    proposal: @proposal,
    decision: @decision,
    voter: @voter,
    leader: @leader.restarted(),
    heard: @heard,
  }
}

pub fn Election.outcome(self) -> Decision {
  @decision else panic("a panel only moves on after a decision")
}

// True if it has heard a vote for `change` in the fast ballot.
pub fn Election.has_support(self, change: Change) -> Bool {
  claim if result {
    any letter in @heard { letter.1 is :vote(vote) and vote.change == change }
  }

  @supporters.get(Vote { ballot: fast_ballot, change }) is some(voters) and not voters.is_empty()
}

// A member proposes once. Returns its vote in the fast ballot, unless it's too late for that.
pub fn Election.propose(edit self, change: Change) -> Message? {
  proved require @leader.members.has(@leader.id)
  claim @follows(old self) and @heard == old @heard and @decision == old @decision
  claim @proposal == old @proposal or @proposal == change
  claim if result is some(sent) { @has_said(sent) }

  if @proposal is not none or @decision is not none { return none }
  @proposal = change
  @idle_ticks = 0
  @cast(Vote { ballot: fast_ballot, change })
}

// Messages may be lost, repeated or late. Returns the message to send in turn, if there is one.
pub fn Election.receive(edit self, from: PanelId, message: Message) -> Message? {
  claim @follows(old self) and @proposal == old @proposal
  claim every letter in @heard { (old @heard).has(letter) or letter == (from, message) }
  claim if result is some(sent) { @has_said(sent) }

  if @decision is some(decision) {
    return if message is :decided(_) { none } else { :decided(decision) }
  }

  @heard = proof_only(@heard + [(from, message)])
  match message {
    :vote(vote) => @count(from, vote)
    :prepare(ballot) => return @promise(ballot)
    :promise(promise) => if @proposal is some(proposal) {
      return :motion(try @leader.add_promise(from, promise, proposal))
    }
    :motion(vote) => if vote.ballot != fast_ballot
        and leader_of(vote.ballot, @leader.members) == from {
      return @cast(vote)
    }
    :decided(decision) => @decision = Decision { vote: decision.vote, hops: decision.hops + 1 }
  }

  none
}

// Returns what to send to all the members at this tick. It repeats itself until there's a decision.
pub fn Election.tick(edit self) -> List<Message> {
  claim @follows(old self) and @heard == old @heard
  claim @proposal == old @proposal and @decision == old @decision
  claim every sent in result { @has_said(sent) }

  var messages = List<Message>()
  if @decision is not none { return messages }

  @idle_ticks += 1
  if @proposal is some(proposal) and @idle_ticks > @patience(proposal) {
    @leader.start(@voter.ballot)
    @idle_ticks = 0
    @attempts += 1
  }

  if @voter.last_vote is some(vote) { messages.push(:vote(vote)) }
  if @leader.ballot != fast_ballot and @leader.ballot >= @voter.ballot {
    messages.push(
      if @leader.motion is some(vote) { :motion(vote) } else { :prepare(@leader.ballot) }
    )
  }

  messages
}

// How many idle ticks it allows before it leads a ballot. The survivors step in by their order on
// the ring: one at first, and twice as many at each turn after. One that keeps failing waits longer
// each time, or a leader that can send but not hear would interrupt the others forever.
fn Election.patience(self, proposal: Change) -> Int {
  position = @leader.members.find(@leader.id) else panic("only a member proposes")
  var ahead = @leader.members[..position].count(member => not proposal.removed.has(member))
  var turn = @attempts
  while ahead > 0 {
    turn += 1
    ahead /= 2
  }

  3 + 2 * turn
}

fn Election.cast(edit self, vote: Vote) -> Message? {
  proved require @decision is none and is_asked_for(vote, @proposal, @heard, @leader.members)

  if vote.ballot > @voter.ballot { @idle_ticks = 0 }
  if @voter.cast(vote) { :vote(vote) } else { none }
}

fn Election.promise(edit self, ballot: Ballot) -> Message? {
  if ballot > @voter.ballot { @idle_ticks = 0 }
  :promise(try @voter.promise(ballot))
}

fn Election.count(edit self, from: PanelId, vote: Vote) {
  proved require @decision is none and @heard.has((from, :vote(vote)))

  edit supporters = @supporters.get_or_insert(vote, Set())
  supporters.add(from)
  members = @leader.members

  // The first test is the quick one, and the second leaves out any stranger.
  if is_quorum(vote.ballot, supporters.size, members.size)
      and is_quorum(vote.ballot, members.count(member => supporters.has(member)), members.size) {
    @decision = Decision { vote, hops: 0 }
  }
}
