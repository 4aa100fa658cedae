// One panel's part in the vote on how one membership changes.
import ./ballots { Ballot, Promise, Vote, fast_ballot, is_quorum, leader_of }
import ./leader { Leader }
import ./membership { Cut, PanelId }
import ./voter { Voter }

// `hops` is 0 on a panel that counted the votes itself, and one more for each that passed it on.
pub data Decision { vote: Vote, hops: Size }

pub type Message =
  | vote(Vote)
  | prepare(Ballot)  // A leader asks for promises.
  | promise(Promise)
  | motion(Vote)       // A leader asks for this vote.
  | decided(Decision)  // Tells a panel that has fallen behind.

// True if the message is only for the panel that prompted it, and not for all the members.
pub table is_reply(message: Message) -> Bool {
  :promise(_) or :decided(_)            => true
  :vote(_) or :prepare(_) or :motion(_) => false
}

pub type Election {
  pub readonly proposal: Cut? = none,
  pub readonly decision: Decision? = none,
  pub readonly voter: Voter,
  pub readonly leader: Leader,
  pub readonly supporters: Map<Vote, Set<PanelId>> = Map(),
  // Ticks since it proposed or saw a new ballot begin, and how many ballots it has led.
  idle_ticks: Size = 0,
  attempts: Size = 0,
}

pub fn Election.new(id: PanelId, members: [PanelId]) -> Election {
  Election { voter: Voter(), leader: Leader(id, members) }
}

// A member proposes once. Returns its vote in the fast ballot, unless it's too late for that.
pub fn Election.propose(edit self, cut: Cut) -> Message? {
  require @leader.members.has(@leader.id)

  if @proposal is not none or @decision is not none { return none }
  @proposal = cut
  @idle_ticks = 0
  @cast(Vote { ballot: fast_ballot, cut })
}

// Messages may be lost, repeated or late. Returns the message to send in turn, if there is one.
pub fn Election.receive(edit self, from: PanelId, message: Message) -> Message? {
  if @decision is some(decision) {
    return if message is :decided(_) { none } else { :decided(decision) }
  }

  match message {
    :vote(vote) => @count(from, vote)
    :prepare(ballot) => return @promise(ballot)
    :promise(promise) => if @proposal is some(proposal) {
      return :motion(try @leader.add_promise(from, promise, proposal))
    }
    :motion(vote) => if vote.ballot != fast_ballot
        and leader_of(vote.ballot, @leader.members) == from {
      return @cast(vote)
    }
    :decided(decision) => @decision = Decision { vote: decision.vote, hops: decision.hops + 1 }
  }

  none
}

// Returns what to send to all the members at this tick. It repeats itself until there's a decision.
pub fn Election.tick(edit self) -> List<Message> {
  var messages = List<Message>()
  if @decision is not none { return messages }

  @idle_ticks += 1
  if @proposal is some(proposal) and @idle_ticks > @patience(proposal) {
    @leader.start(@voter.ballot)
    @idle_ticks = 0
    @attempts += 1
  }

  if @voter.last_vote is some(vote) { messages.push(:vote(vote)) }
  if @leader.ballot != fast_ballot and @leader.ballot >= @voter.ballot {
    messages.push(
      if @leader.motion is some(vote) { :motion(vote) } else { :prepare(@leader.ballot) }
    )
  }

  messages
}

// How many idle ticks it allows before it leads a ballot. The survivors step in by their order on
// the ring: one at first, and twice as many at each turn after. One that keeps failing waits longer
// each time, or a leader that can send but not hear would interrupt the others forever.
fn Election.patience(self, proposal: Cut) -> Int {
  position = @leader.members.find(@leader.id) else panic("only a member proposes")
  var ahead = @leader.members[..position].count(member => not proposal.has(member))
  var turn = @attempts
  while ahead > 0 {
    turn += 1
    ahead /= 2
  }

  3 + 2 * turn
}

fn Election.cast(edit self, vote: Vote) -> Message? {
  if vote.ballot > @voter.ballot { @idle_ticks = 0 }
  if @voter.cast(vote) { :vote(vote) } else { none }
}

fn Election.promise(edit self, ballot: Ballot) -> Message? {
  if ballot > @voter.ballot { @idle_ticks = 0 }
  :promise(try @voter.promise(ballot))
}

fn Election.count(edit self, from: PanelId, vote: Vote) {
  edit supporters = @supporters.get_or_insert(vote, Set())
  supporters.add(from)
  members = @leader.members

  // The first test is the quick one, and the second leaves out any stranger.
  if is_quorum(vote.ballot, supporters.size, members.size)
      and is_quorum(vote.ballot, members.count(member => supporters.has(member)), members.size) {
    @decision = Decision { vote, hops: 0 }
  }
}
