// The rules that each panel follows. A panel has no clock and no network of its own: its host ticks
// it once a second, hands it the packets that arrive, and sends what it returns.
import ./bulletin { Bulletin }
import ./election { Election, Message, is_reply }
import ./membership { Cut, Group, Membership, PanelId, is_listed_after }
import ./rejoin { Rejoin }
import ./reports { Board, Report }
import ./rules { holds_up_removal, justifies }
import ./settling { Settling }
import ./tally { Tallies, Thresholds }
import ./watch { Watch }

pub const tick_period = 1s

pub type Body =
  | probe
  | answer
  | report(Report)
  | voting(Message)
  | roll_call  // Just gives the sender's number, so that whichever panel is behind catches up.
  | request    // A removed panel asks a member to sponsor it.
  | refusal    // The member tells it to ask another.
  | vouch(Report)

// `number` is the membership that the packet is about.
pub data Packet { from: PanelId, number: Size, body: Body }

pub type Audience = panel(PanelId) | all_members
pub data Outgoing { to: Audience, packet: Packet }

pub type Panel {
  pub readonly id: PanelId,
  pub readonly thresholds: Thresholds,
  // It holds the current membership.
  pub readonly board: Board,
  // One for each membership so far. The decided ones answer panels that have fallen behind.
  pub readonly elections: List<Election>,
  // The board as it stood at each of its proposals.
  pub readonly grounds: ProofOnly<List<Board>> = proof_only([]),
  pub readonly watch: Watch,
  pub readonly settling: Settling,
  bulletin: Bulletin,
  // This is none if removed panels are gone for good.
  pub readonly rejoin: Rejoin?,
}
  // The last election is about the current membership, and is still open.
  claim @elections.size == @board.membership.number and @elections.size >= 1
  claim @elections[@elections.size - 1].leader.members == @board.membership.ring
  claim @elections[@elections.size - 1].decision is none
  claim every election in @elections { election.leader.id == @id }
  // Each list is the one before it, without the panels that were voted out, and with those voted
  // in.
  claim @elections[0].leader.members.all_distinct(id => id)
  claim every at in 1..@elections.size {
    leads_to(@elections[at - 1], @elections[at], @elections[0].leader.members)
  }
  claim every at, election in @elections {
    if election.proposal is some(cut) {
      any board in @grounds {
        is_about(board, at, election.leader.members) and justifies(board, @thresholds, cut)
      }
    }
  }

pub spec fn is_about(board: Board, index: Int, members: [PanelId]) -> Bool {
  board.membership.number == index + 1 and board.membership.ring == members
}

pub spec fn leads_to(earlier: Election, later: Election, roster: [PanelId]) -> Bool {
  earlier.decision is some(decision)
    and later.leader.members
      == roster.filter(panel => is_listed_after(earlier.leader.members, decision.vote.cut, panel))
}

// What it proposed for the change to the membership at this index, if it has.
pub spec fn Panel.proposal(self, index: Int) -> Cut? { @elections.get(index)?.proposal }

// The membership at this index has been changed, and panels were added.
pub spec fn Panel.has_added(self, index: Int) -> Bool {
  @elections.get(index)?.decision is some(decision) and not decision.vote.cut.added.is_empty()
}

// True of every vote, promise, motion and decision that it has ever sent.
pub spec fn Panel.has_sent(self, packet: Packet) -> Bool {
  packet.from == @id
    and if packet.body is :voting(message) {
      1 <= packet.number <= @elections.size and @elections[packet.number - 1].has_said(message)
    }
}

// It's the same panel as `earlier`, and has taken nothing back.
pub spec fn Panel.follows(self, earlier: Panel) -> Bool {
  @id == earlier.id
    and @elections.size >= earlier.elections.size
    and every at, election in earlier.elections { @elections[at].follows(election) }
}

pub spec fn Panel.has_heard(self, index: Int, letter: (PanelId, Message)) -> Bool {
  0 <= index < @elections.size and @elections[index].heard.has(letter)
}

pub spec fn carries(packet: Packet, index: Int, letter: (PanelId, Message)) -> Bool {
  packet.number == index + 1 and packet.from == letter.0 and packet.body == :voting(letter.1)
}

pub spec fn carries_report(packet: Packet, observer: PanelId, report: Report) -> Bool {
  packet.from == observer and packet.body == :report(report)
}

pub fn Panel.new(
  id: PanelId,
  first: Membership,
  thresholds: Thresholds,
  first_wait: Duration? = none,
) -> Panel {
  require first.number == 1
  claim result.id == id and result.thresholds == thresholds and result.elections.size == 1
  claim result.elections[0].leader.members == first.ring
  claim result.elections[0].heard.is_empty() and result.elections[0].proposal is none
  claim result.board.latest.is_empty() and result.grounds.is_empty()

  Panel {
    id,
    thresholds,
    board: Board(first),
    elections: [Election(id, first.ring)],
    watch: Watch(),
    bulletin: Bulletin(),
    settling: Settling(first.ring.size, thresholds),
    rejoin: first_wait.map(wait => Rejoin(id, wait, first, first.ring)),
  }
}

pub fn Panel.number(self) -> Size { @board.membership.number }

// Every panel in the building, in the order of the first ring.
fn Panel.roster(self) -> [PanelId] { @elections[0].leader.members }

pub fn Panel.tick(edit self) -> List<Outgoing> {
  // It proposes just the members whose tallies reach the high threshold, and only while no tally is
  // between the two.
  claim if @proposal(@number() - 1) is some(cut) and (old self).proposal(@number() - 1) is none {
    justifies(@board, @thresholds, cut)
  }

  // It reports only the panels that it counts as down. One that answered its last probe joins them
  // only after it has held up a removal for 30 ticks.
  claim every sent in result {
    if sent.packet.body is :report(report) {
      every subject in report.subjects { @watch.is_down(subject) }
    }
  }

  claim every id: PanelId {
    if @watch.is_down(id) and not (old @watch).is_down(id) {
      (old @watch).is_awaiting(id) or @settling.held_up(id) >= 30
    }
  }

  // A member awaits an answer only from a panel that it has just probed.
  claim every id: PanelId {
    if @board.membership.ring.has(@id) and @watch.is_awaiting(id) {
      any sent in result {
        sent.to == :panel(id) and sent.packet.body is :probe and sent.packet.number == @number()
      }
    }
  }

  claim every id: PanelId {
    @settling.held_up(id)
      <= (old @settling).held_up(id) + Int(holds_up_removal(@board, @thresholds, id))
  }

  // It drops a report only when that hasn't arrived for 25 ticks, and makes up none.
  claim every observer, report in (old @board).latest {
    @board.latest.get(observer) == report or @board.silence(observer) >= 25
  }

  claim every id: PanelId { @board.silence(id) <= (old @board).silence(id) + 1 }
  claim every observer, report in @board.latest { (old @board).latest.get(observer) == report }

  claim @board.membership == (old @board).membership
    and @thresholds == old @thresholds
    and @follows(old self)
  claim every at, election in @elections {
    election.heard == (old @elections)[at].heard
      and (at == @number() - 1 or election.proposal == (old @elections)[at].proposal)
  }

  claim every sent in result { @has_sent(sent.packet) }
  claim identical(@grounds, old @grounds) or identical(@grounds, old @grounds + [@board])

  position = @board.membership.ring.find(@id) else return @requests()
  @board.age()
  tallies = Tallies.of(@board, @thresholds)

  subjects = @subjects(position, tallies.suspects)
  @watch.begin_round(subjects)
  probes = subjects.map(subject => @outgoing(:panel(subject), :probe))

  proposal = @review(tallies)
  stragglers = @settling.stragglers(tallies, panel => @watch.has_doubt(panel))
  for straggler in stragglers {
    invariant every id: PanelId {
      if @watch.is_awaiting(id) { subjects.has(id) }
    }

    @watch.second(straggler)
  }

  var out = List<Outgoing>()
  if @bulletin.due(@number(), @watch.down()) is some(report) {
    out.push(@outgoing(:all_members, :report(report)))
  }

  var messages = @elections[@number() - 1].tick()
  if proposal is some(cut) {
    prove justifies(@board, @thresholds, cut)
    @grounds = proof_only(@grounds + [@board])
    if @elections[@number() - 1].propose(cut) is some(vote) { messages.push(vote) }
  }

  for message in messages { out.push(@outgoing(:all_members, :voting(message))) }
  probes + out + @sponsor(position)
}

// The change to propose at this tick. A return waits for a removal, but never the other way round.
fn Panel.review(edit self, tallies: Tallies) -> Cut? {
  is_calm = tallies.failed.is_empty() and tallies.unsettled.is_empty()
  added = if edit @rejoin is some(rejoin) {
    rejoin.review(@thresholds.high, is_calm)
  } else {
    Group()
  }

  if @settling.review(tallies) is some(removed) { return Cut { removed, added } }
  if is_calm and not added.is_empty() { Cut { added } } else { none }
}

// What a member sends at each tick to bring removed panels back.
fn Panel.sponsor(edit self, position: Size) -> List<Outgoing> {
  edit rejoin = @rejoin else return []
  roll = rejoin.roll(position)
  (on_trial, due) = rejoin.tick(@elections)

  var out = roll.map(id => @outgoing(:panel(id), :roll_call))
  for id in on_trial { out.push(@outgoing(:panel(id), :probe)) }
  if due is some(vouch) { out.push(@outgoing(:all_members, :vouch(vouch))) }
  out
}

// All that a removed panel sends at each tick.
fn Panel.requests(self) -> List<Outgoing> {
  rejoin = @rejoin else return []
  rejoin.sponsors(@thresholds.observers).map(id => @outgoing(:panel(id), :request))
}

// Returns the packet to send in turn, if there is one.
pub fn Panel.receive(edit self, packet: Packet) -> Outgoing? {
  claim @thresholds == old @thresholds and @follows(old self)
  claim every index: Int { @proposal(index) == (old self).proposal(index) }
  claim every at, election in @elections {
    every letter in election.heard {
      (old self).has_heard(at, letter) or carries(packet, at, letter)
    }
  }

  // It files a report only under the name of the packet's sender.
  claim every observer, report in @board.latest {
    (old @board).latest.get(observer) == report or carries_report(packet, observer, report)
  }

  // It keeps every new report, and until the membership changes, only a newer one replaces it.
  claim if packet.body is :report(report)
      and packet.number == report.membership_number
      and (old @board).lacks(packet.from, report) {
    @board.latest.get(packet.from) == report
  }

  // A report's silence ends whenever it arrives, and no packet makes one longer.
  claim if packet.body is :report(report)
      and packet.number == @number()
      and @board.latest.get(packet.from) == report {
    @board.silence(packet.from) == 0
  }

  claim every observer, _ in @board.latest {
    @board.silence(observer) == 0 or @board.silence(observer) == (old @board).silence(observer)
  }

  claim every observer, report in (old @board).latest {
    @number() > (old self).number()
      or (@board.latest.get(observer) is some(held)
        and (held == report or held.version > report.version))
  }

  // It answers every probe, unless the sender has a change to catch up with first.
  claim if packet.body is :probe and packet.number >= (old self).number() {
    result is some(sent) and sent.to == :panel(packet.from) and sent.packet.body is :answer
  }

  // No packet can make it report a panel, and an answer always counts. After a return, nothing from
  // before does.
  claim if @has_added((old self).number() - 1) { @board.latest.is_empty() }
  claim every id: PanelId {
    is_afresh = @has_added((old self).number() - 1)
    is_answer = packet.body is :answer and packet.from == id
    @watch.is_down(id) == ((old @watch).is_down(id) and not is_afresh)
      and @settling.held_up(id) <= (old @settling).held_up(id)
      and @watch.is_awaiting(id)
        == ((old @watch).is_awaiting(id) and not is_answer and not is_afresh)
  }

  claim if result is some(sent) {
    @has_sent(sent.packet) and sent.packet.body is not :report(_)
  }

  claim identical(@grounds, old @grounds)

  if packet.body is :answer {
    @watch.note_answer(packet.from)
    if edit @rejoin is some(rejoin) { rejoin.note_answer(packet.from) }
  }

  if packet.number < @number() { return @catch_up(packet) }

  match packet.body {
    // If the sender is ahead, the number on the answer tells it to bring this panel up to date.
    :probe => return @outgoing(:panel(packet.from), :answer)
    :answer => {}
    :report(report) => @board.record(packet.from, report)
    :voting(message) => if packet.number == @number() { return @take_part(packet.from, message) }
    :roll_call => if packet.number > @number() { return @outgoing(:panel(packet.from), :roll_call) }
    :request => if packet.number == @number() and edit @rejoin is some(rejoin) {
      if not rejoin.admit(packet.from) { return @outgoing(:panel(packet.from), :refusal) }
    }
    :refusal => if edit @rejoin is some(rejoin) { rejoin.note_refusal(packet.from) }
    :vouch(vouch) => if edit @rejoin is some(rejoin) { rejoin.note_vouch(packet.from, vouch) }
  }

  none
}

// A suspect stands in for nobody. Its false reports would make more suspects, and so on.
fn Panel.subjects(self, position: Size, suspects: Set<PanelId>) -> List<PanelId> {
  if suspects.has(@id) {
    return @board.membership.subjects(position, @thresholds.observers, Set())
  }

  @board.membership.subjects(position, @thresholds.observers, suspects)
}

fn Panel.outgoing(self, to: Audience, take body: Body) -> Outgoing {
  Outgoing { to, packet: Packet { from: @id, number: @number(), body } }
}

// Tells a panel that's behind how the membership that it's still in was changed.
fn Panel.catch_up(self, packet: Packet) -> Outgoing? {
  if packet.body is :voting(:decided(_)) { return none }
  election = try @elections.get(packet.number - 1)
  decision = election.decision else panic("a panel only moves on after a decision")
  news = Packet { from: @id, number: packet.number, body: :voting(:decided(decision)) }
  Outgoing { to: :panel(packet.from), packet: news }
}

fn Panel.take_part(edit self, from: PanelId, message: Message) -> Outgoing? {
  current = @number() - 1
  answer = @elections[current].receive(from, message)
  if @elections[current].decision is some(decision) {
    // Newcomers have yet to miss a probe. If the other observers kept their count, a failing group
    // would be reported piecemeal, and a returning panel would report all that it had lost touch
    // with.
    if not decision.vote.cut.added.is_empty() { @watch = Watch() }

    next = @board.membership.after(decision.vote.cut, @roster())
    @elections.push(Election(@id, next.ring))
    @settling = Settling(next.ring.size, @thresholds)
    @bulletin = Bulletin()
    @rejoin = @rejoin.map(rejoin => Rejoin(@id, rejoin.first_wait, next, @roster()))
    @board = Board(next)

    // It may have missed many more changes, and one a tick would make it late for its group's
    // return.
    if @rejoin is not none and message is :decided(_) { return @outgoing(:panel(from), :roll_call) }
    return none
  }

  sent = try answer
  @outgoing(if is_reply(sent) { :panel(from) } else { :all_members }, :voting(sent))
}
