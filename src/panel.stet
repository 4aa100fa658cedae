// The rules that each panel follows. A panel has no clock and no network of its own: its host ticks
// it once a second, hands it the packets that arrive, and sends what it returns.
import ./board { Board }
import ./bulletin { Bulletin, repeat_ticks }
import ./election { Decision, Election, Message, is_reply }
import ./membership { Change, Group, Membership, PanelId, is_listed_after }
import ./notice { Remarks }
import ./packets { Audience, Body, Outgoing, Packet, carries, carries_report, carries_vouch, tells }
import ./rejoin { Rejoin }
import ./reports { Caveats, ReportBoard }
import ./rules { has_overdue_report, holds_up_removal, is_vouched_for, is_witnessed, justifies }
import ./settling { Settling }
import ./suspects { is_hearing_patchy }
import ./tally { Tallies, Thresholds }
import ./uptime { Uptime }
import ./vouches { Vouch, VouchBoard }
import ./watch { Watch }

pub const tick_period = 1s

// A panel that has restarted hears the standing reports one by one, as they're repeated. Until it
// has heard them all, part of a group could look like the whole, and an unsettled panel like a
// sound one. Its first tick may come at once, and one more allows for delays.
const ticks_to_hear_all = 1 + repeat_ticks + 1

pub type Panel {
  pub readonly id: PanelId,
  pub readonly thresholds: Thresholds,
  // It holds the current membership.
  pub readonly board: ReportBoard,
  // One for each membership so far. The decided ones answer panels that have fallen behind.
  pub readonly elections: List<Election>,
  // The board as it stood at each of its proposals.
  pub readonly grounds: ProofOnly<List<ReportBoard>> = proof_only([]),
  // And the vouches.
  pub readonly vouch_grounds: ProofOnly<List<VouchBoard>> = proof_only([]),
  pub readonly watch: Watch,
  pub readonly settling: Settling,
  bulletin: Bulletin<Caveats>,
  // This is none if removed panels are gone for good.
  pub readonly rejoin: Rejoin?,
  pub readonly uptime: Uptime,
  // How many more ticks it needs before it may propose anything.
  listening_ticks: Size = 0,
}
  // The last election is about the current membership, and is still open.
  claim @elections.size == @board.membership.number and @elections.size >= 1
  claim @election().leader.members == @board.membership.ring
  claim @election().decision is none
  claim every election in @elections { election.leader.id == @id }
  // Each list is the one before it, without the panels that were voted out, and with those voted
  // in.
  claim @roster().all_distinct(id => id)
  claim every at in 1..@elections.size { leads_to(@elections[at - 1], @elections[at], @roster()) }
  claim every at, election in @elections {
    if election.proposal is some(change) {
      any board in @grounds {
        is_about(board, at, election.leader.members) and justifies(board, @thresholds, change)
      }
    }
  }
  claim @bulletin.notice.membership_number == @board.membership.number
  claim if @rejoin is some(rejoin) { rejoin.vouches.membership == @board.membership }
  claim every at, election in @elections {
    if election.proposal is some(change) and not change.added.is_empty() {
      any vouches in @vouch_grounds {
        is_about(vouches, at, election.leader.members)
          and is_vouched_for(vouches, @thresholds, change.added)
      }
    }
  }

pub spec fn is_about<T: Remarks>(board: Board<T>, index: Int, members: [PanelId]) -> Bool {
  board.membership.number == index + 1 and board.membership.ring == members
}

pub spec fn leads_to(earlier: Election, later: Election, roster: [PanelId]) -> Bool {
  earlier.decision is some(decision)
    and later.leader.members == roster.filter(
      panel => is_listed_after(earlier.leader.members, decision.vote.change, panel)
    )
}

// What it proposed for the change to the membership at this index, if it has.
pub spec fn Panel.proposal(self, index: Int) -> Change? { @elections.get(index)?.proposal }

// Panels have been added since the membership with this number.
pub spec fn Panel.has_added_since(self, number: Int) -> Bool {
  any at, election in @elections {
    at >= number - 1
      and election.decision is some(decision)
      and not decision.vote.change.added.is_empty()
  }
}

// True of every vote, promise, motion and decision that it has ever sent.
pub spec fn Panel.has_sent(self, packet: Packet) -> Bool {
  packet.from == @id and match packet.body {
    :voting(message) => @has_said(packet.number - 1, message)
    :history(decisions) => every at, decision in decisions {
      @has_said(packet.number - 1 + at, :decided(decision))
    }
    else => true
  }
}

spec fn Panel.has_said(self, index: Int, message: Message) -> Bool {
  0 <= index < @elections.size and @elections[index].has_said(message)
}

// It's the same panel as `earlier`, and has taken nothing back.
pub spec fn Panel.follows(self, earlier: Panel) -> Bool {
  @id == earlier.id
    and @elections.size >= earlier.elections.size
    and every at, election in earlier.elections { @elections[at].follows(election) }
}

pub spec fn Panel.has_heard(self, index: Int, letter: (PanelId, Message)) -> Bool {
  0 <= index < @elections.size and @elections[index].heard.has(letter)
}

// The vouch is under the current number, and each panel in it has answered for its whole wait.
pub spec fn Panel.may_vouch(self, vouch: Vouch) -> Bool {
  @rejoin is some(rejoin)
    and vouch.membership_number == @number()
    and every panel in vouch.subjects { rejoin.has_passed(@elections, panel) }
}

// Its trials and vouches are as in `earlier`, but for what `packet` brought, unless a change has
// cleared them.
pub spec fn Panel.has_noted_only(self, earlier: Panel, packet: Packet) -> Bool {
  rejoin = @rejoin else return earlier.rejoin is none
  before = earlier.rejoin else return false
  if rejoin.first_wait != before.first_wait { return false }
  if @number() != earlier.number() { return rejoin.is_fresh() }

  (every sponsor, vouch in rejoin.vouches.latest {
    before.vouches.latest.get(sponsor) == vouch or carries_vouch(packet, sponsor, vouch)
  })
    and every id: PanelId {
      rejoin.trials.answers(id) == before.trials.answers(id)
        and if rejoin.trials.has_answer(id) {
          before.trials.has_answer(id) or (packet.body is :answer and packet.from == id)
        }
    }
}

pub spec fn Panel.series_count(self) -> Int { @bulletin.series_count() }

pub fn Panel.new(
  id: PanelId,
  first: Membership,
  thresholds: Thresholds,
  first_wait: Duration? = none,
) -> Panel {
  require first.number == 1
  claim result.id == id and result.thresholds == thresholds and result.elections.size == 1
  claim result.roster() == first.ring
  claim result.elections[0].heard.is_empty() and result.elections[0].proposal is none
  claim result.board.latest.is_empty() and result.grounds.is_empty()
  claim result.rejoin?.first_wait == first_wait and result.vouch_grounds.is_empty()
  claim if result.rejoin is some(rejoin) { rejoin.is_fresh() }

  Panel {
    id,
    thresholds,
    board: ReportBoard(first),
    elections: [Election(id, first.ring)],
    watch: Watch(),
    bulletin: Bulletin(first.number),
    settling: Settling(first.ring.size, thresholds),
    rejoin: first_wait.map(wait => Rejoin(id, wait, first, first.ring)),
    uptime: Uptime(),
  }
}

// The panel as it starts again after a power cut, with only what it keeps in flash.
pub fn Panel.restarted(self) -> Panel {
  // It keeps its list and the changes so far, and takes back nothing that it has said in a vote.
  claim result.board.membership == @board.membership and result.elections.size == @elections.size
  claim result.follows(self)
  claim every at, election in result.elections {
    election.proposal == @elections[at].proposal
      and election.decision == @elections[at].decision
      and election.heard == @elections[at].heard
  }

  // It has no reports, vouches, counts of probes or waits from before.
  claim result.board.latest.is_empty() and identical(result.watch, Watch())
  claim identical(result.settling, Settling(@board.membership.ring.size, @thresholds))
  claim if result.rejoin is some(rejoin) { rejoin.is_fresh() }

  claim result.thresholds == @thresholds and result.rejoin?.first_wait == @rejoin?.first_wait
  claim identical(result.grounds, @grounds) and identical(result.vouch_grounds, @vouch_grounds)

  Panel {
    id: @id,
    thresholds: @thresholds,
    board: ReportBoard(@board.membership),
    elections: @elections.map(election => election.restarted()),
    grounds: @grounds,
    vouch_grounds: @vouch_grounds,
    watch: Watch(),
    bulletin: @bulletin.restarted(),
    settling: Settling(@board.membership.ring.size, @thresholds),
    rejoin: @rejoin.map(rejoin => rejoin.restarted(@id, @roster())),
    uptime: @uptime.restarted(),
    listening_ticks: ticks_to_hear_all,
  }
}

pub fn Panel.number(self) -> Size { @board.membership.number }

// The first ring, which lists every panel of the building.
pub fn Panel.roster(self) -> [PanelId] { @elections[0].leader.members }

// The open election, which is about the current membership.
fn Panel.election(self) -> edit Election { @elections[@number() - 1] }

pub fn Panel.tick(edit self) -> List<Outgoing> {
  // It proposes just the members whose tallies reach the high threshold, and only while no tally is
  // between the two.
  claim if @proposal(@number() - 1) is some(change) and (old self).proposal(@number() - 1) is none {
    justifies(@board, @thresholds, change)
  }

  // It starts no vote that it couldn't see through. While reports go missing, the members ignore a
  // failed panel's call for one, and its proposal would win whenever its links got better.
  claim if @proposal(@number() - 1) is some(change) and (old self).proposal(@number() - 1) is none {
    not (change.removed.has(@id) and has_overdue_report(@board, @thresholds))
      or any letter in @election().heard { letter.1 is :vote(vote) and vote.change == change }
  }

  // It reports only the panels that it counts as down. One that answered its last probe joins them
  // only after it has held up a removal for 30 ticks, and never on seconded reports alone.
  claim every sent in result {
    if sent.packet.body is :report(report) {
      every subject in report.subjects { @watch.is_down(subject) }
    }
  }

  claim every id: PanelId {
    if @watch.is_down(id) and not (old @watch).is_down(id) {
      (old @watch).is_awaiting(id)
        or (@settling.held_up(id) >= 30 and is_witnessed(@board, @thresholds, id))
    }
  }

  // A member awaits an answer only from a panel that it has just probed.
  claim every id: PanelId {
    if @board.membership.ring.has(@id) and @watch.is_awaiting(id) {
      any sent in result {
        sent.to == :panel(id) and sent.packet.body is :probe and sent.packet.number == @number()
      }
    }
  }

  claim every id: PanelId {
    @settling.held_up(id)
      <= (old @settling).held_up(id) + Int(holds_up_removal(@board, @thresholds, id))
  }

  // It drops a report only when that hasn't arrived for 25 ticks, and makes up none.
  claim every observer, report in (old @board).latest {
    @board.latest.get(observer) == report or @board.silence(observer) >= 25
  }

  claim every id: PanelId { @board.silence(id) <= (old @board).silence(id) + 1 }
  claim every observer, report in @board.latest { (old @board).latest.get(observer) == report }

  claim @board.membership == (old @board).membership
    and @thresholds == old @thresholds
    and @follows(old self)
  claim every at, election in @elections {
    election.heard == (old @elections)[at].heard
      and (at == @number() - 1 or election.proposal == (old @elections)[at].proposal)
  }

  claim every sent in result { @has_sent(sent.packet) }
  claim identical(@grounds, old @grounds) or identical(@grounds, old @grounds + [@board])

  // A removed panel only asks. A member vouches only after a whole wait, which passes a probe a
  // tick.
  claim @board.membership.ring.has(@id) or every sent in result { sent.packet.body is :request }
  claim every sent in result {
    if sent.packet.body is :vouch(vouch) { @may_vouch(vouch) }
  }

  claim @rejoin?.first_wait == (old @rejoin)?.first_wait
  claim if @rejoin is some(rejoin) and old @rejoin is some(before) {
    (identical(rejoin.trials, before.trials) or rejoin.trials.is_round_after(before.trials))
      and every sponsor, vouch in rejoin.vouches.latest {
        before.vouches.latest.get(sponsor) == vouch
      }
  }

  claim identical(@vouch_grounds, old @vouch_grounds)
    or (@rejoin is some(rejoin)
      and identical(@vouch_grounds, old @vouch_grounds + [rejoin.vouches]))

  // A removed panel's clock runs too.
  @uptime.tick()
  if @listening_ticks > 0 { @listening_ticks -= 1 }
  position = @board.membership.ring.find(@id) else return @requests()

  // Lapsed reports go first. All the steps below then go by the same tallies.
  @board.age()
  tallies = Tallies.of(@board, @thresholds)

  // These two take stock, in either order. One scores the last round of probes, and the other
  // counts this tick's hold-ups.
  probes = @probe_subjects(position, tallies.suspects)
  proposal = @review(tallies)

  // These two need both of those, and come before the report, which tells their outcome.
  @second_stragglers(tallies)
  @withdraw_stale_reports()

  // The last three don't depend on each other. But the simulated network draws the packets' delays
  // and losses in the order given, so another order would give each seed another run.
  report = @report()
  votes = @vote(proposal)
  probes + report + votes + @sponsor(position)
}

// Scores the last round of probes, and returns those of the next.
fn Panel.probe_subjects(edit self, position: Size, suspects: Set<PanelId>) -> List<Outgoing> {
  subjects = @subjects(position, suspects)
  @watch.begin_round(subjects, @thresholds.observers)
  subjects.map(subject => @outgoing(:panel(subject), :probe))
}

// A suspect stands in for nobody. Its false reports would make more suspects, and so on.
fn Panel.subjects(self, position: Size, suspects: Set<PanelId>) -> List<PanelId> {
  if suspects.has(@id) {
    return @board.membership.subjects(position, @thresholds.observers, Set())
  }

  @board.membership.subjects(position, @thresholds.observers, suspects)
}

// The change to propose at this tick. A return waits for a removal, but never the other way round.
fn Panel.review(edit self, tallies: Tallies) -> Change? {
  is_calm = tallies.failed.is_empty() and tallies.unsettled.is_empty()
  added = if edit @rejoin is some(rejoin) { rejoin.review(@thresholds, is_calm) } else { Group() }

  if @settling.review(tallies) is some(removed) { return Change { removed, added } }
  if is_calm and not added.is_empty() { Change { added } } else { none }
}

fn Panel.second_stragglers(edit self, tallies: Tallies) {
  stragglers = @settling.stragglers(tallies, panel => @watch.has_doubt(panel))
  for straggler in stragglers { @watch.second(straggler) }
}

// A report that isn't witnessed stands only while its panel is in question.
fn Panel.withdraw_stale_reports(edit self) {
  for subject in @watch.unwitnessed() {
    if not @settling.is_in_question(subject) { @watch.withdraw(subject) }
  }
}

// Its report, if that's due at this tick.
fn Panel.report(edit self) -> List<Outgoing> {
  caveats = Caveats {
    unwitnessed: @watch.unwitnessed(),
    weak: @watch.weak(),
    is_unsteady: @uptime.is_unsteady(),
  }

  report = @bulletin.due(@watch.down(), caveats) else return []
  [@outgoing(:all_members, :report(report))]
}

// Carries on the open election, and proposes the change that's ready, if it may.
fn Panel.vote(edit self, proposal: Change?) -> List<Outgoing> {
  // The election ticks first, or it would at once repeat a new vote, and count a tick against it.
  var messages = @election().tick()
  if proposal is some(change) and @may_propose(change) {
    @grounds = proof_only(@grounds + [@board])
    if @rejoin is some(rejoin) {
      @vouch_grounds = proof_only(@vouch_grounds + [rejoin.vouches])
    }

    if @election().propose(change) is some(vote) { messages.push(vote) }
  }

  messages.map(message => @outgoing(:all_members, :voting(message)))
}

fn Panel.may_propose(self, change: Change) -> Bool {
  if @listening_ticks > 0 { return false }

  // A flaky panel couldn't lead the vote on its own proposal, so it only joins in on another's.
  is_flaky = change.removed.has(@id) and is_hearing_patchy(@board, @thresholds)
  not is_flaky or @election().has_support(change)
}

// What a member sends at each tick to bring removed panels back.
fn Panel.sponsor(edit self, position: Size) -> List<Outgoing> {
  claim identical(self, Panel { ..old self, rejoin: @rejoin })
  claim @rejoin?.first_wait == (old @rejoin)?.first_wait
  claim if @rejoin is some(rejoin) and old @rejoin is some(before) {
    identical(rejoin.vouches, before.vouches) and rejoin.trials.is_round_after(before.trials)
  }

  claim every sent in result {
    sent.packet.from == @id
      and (sent.packet.body is :roll_call | :probe
        or (sent.packet.body is :vouch(vouch) and @may_vouch(vouch)))
  }

  edit rejoin = @rejoin else return []
  roll = rejoin.roll(position)
  (on_trial, due) = rejoin.tick(@elections)

  var out = roll.map(id => @outgoing(:panel(id), :roll_call))
  for id in on_trial { out.push(@outgoing(:panel(id), :probe)) }
  if due is some(vouch) { out.push(@outgoing(:all_members, :vouch(vouch))) }
  out
}

// All that a removed panel sends at each tick.
fn Panel.requests(self) -> List<Outgoing> {
  rejoin = @rejoin else return []
  rejoin.sponsors(@thresholds.observers).map(id => @outgoing(:panel(id), :request))
}

// Returns the packet to send in turn, if there is one.
pub fn Panel.receive(edit self, packet: Packet) -> Outgoing? {
  claim @thresholds == old @thresholds and @follows(old self)
  claim every index: Int { @proposal(index) == (old self).proposal(index) }
  claim every at, election in @elections {
    every letter in election.heard {
      (old self).has_heard(at, letter) or carries(packet, at, letter)
    }
  }

  // It files a report only under the name of the packet's sender.
  claim every observer, report in @board.latest {
    (old @board).latest.get(observer) == report or carries_report(packet, observer, report)
  }

  // It keeps every new report, and until the membership changes, only a newer one replaces it.
  claim if packet.body is :report(report)
      and packet.number == report.membership_number
      and (old @board).lacks(packet.from, report) {
    @board.latest.get(packet.from) == report
  }

  // A report's silence ends whenever it arrives, and no packet makes one longer.
  claim if packet.body is :report(report)
      and packet.number == @number()
      and @board.latest.get(packet.from) == report {
    @board.silence(packet.from) == 0
  }

  claim every observer, _ in @board.latest {
    @board.silence(observer) == 0 or @board.silence(observer) == (old @board).silence(observer)
  }

  claim every observer, report in (old @board).latest {
    @number() > (old self).number()
      or (@board.latest.get(observer) is some(held)
        and (held == report or held.is_newer_than(report)))
  }

  // It answers every probe, unless the sender has a change to catch up with first.
  claim if packet.body is :probe and packet.number >= (old self).number() {
    result is some(sent) and sent.to == :panel(packet.from) and sent.packet.body is :answer
  }

  // No packet can make it report a panel, and an answer always counts. After a return, nothing from
  // before does.
  claim if @has_added_since((old self).number()) { @board.latest.is_empty() }
  claim every id: PanelId {
    is_afresh = @has_added_since((old self).number())
    is_answer = packet.body is :answer and packet.from == id
    @watch.is_down(id) == ((old @watch).is_down(id) and not is_afresh)
      and @settling.held_up(id) <= (old @settling).held_up(id)
      and @watch.is_awaiting(id)
        == ((old @watch).is_awaiting(id) and not is_answer and not is_afresh)
  }

  claim if result is some(sent) {
    @has_sent(sent.packet) and sent.packet.body is not :report(_) | :vouch(_)
  }

  claim @has_noted_only(old self, packet)
  claim identical(@grounds, old @grounds) and identical(@vouch_grounds, old @vouch_grounds)

  if packet.body is :answer {
    @watch.note_answer(packet.from)
    if edit @rejoin is some(rejoin) { rejoin.note_answer(packet.from) }
  }

  if packet.number < @number() { return @catch_up(packet) }

  match packet.body {
    // If the sender is ahead, the number on the answer tells it to bring this panel up to date.
    :probe => return @outgoing(:panel(packet.from), :answer)
    :answer => {}
    :report(report) => @board.record(packet.from, report)
    // A flaky leader can't gather a majority, but would keep interrupting those that can.
    :voting(:prepare(_)) if @counts_as_flaky(packet.from) => {}
    :voting(message) => if packet.number == @number() { return @take_part(packet.from, message) }
    :roll_call => if packet.number > @number() { return @outgoing(:panel(packet.from), :roll_call) }
    :history(decisions) => if packet.number == @number() { @learn(packet.from, decisions) }
    :request => if packet.number == @number() and edit @rejoin is some(rejoin) {
      if not rejoin.admit(packet.from) { return @outgoing(:panel(packet.from), :refusal) }
    }
    :refusal => if edit @rejoin is some(rejoin) { rejoin.note_refusal(packet.from) }
    :vouch(vouch) => if edit @rejoin is some(rejoin) { rejoin.note_vouch(packet.from, vouch) }
  }

  none
}

// A member that's heard from though it has failed may just have come back, unless reports are going
// missing too.
fn Panel.counts_as_flaky(self, sender: PanelId) -> Bool {
  @settling.has_failed(sender) and is_hearing_patchy(@board, @thresholds)
}

fn Panel.outgoing(self, to: Audience, take body: Body) -> Outgoing {
  Outgoing { to, packet: Packet { from: @id, number: @number(), body } }
}

// Tells a panel that's behind how the membership that it's still in was changed.
fn Panel.catch_up(self, packet: Packet) -> Outgoing? {
  if packet.body is :voting(:decided(_)) | :history(_) or packet.number == 0 { return none }

  // A returning panel gets all that it missed at once, or it could be late for its group.
  first = packet.number - 1
  body: Body = if packet.body is :roll_call | :request {
    :history(@elections[first..@number() - 1].map(election => election.outcome()))
  } else {
    :voting(:decided(@elections[first].outcome()))
  }

  Outgoing { to: :panel(packet.from), packet: Packet { from: @id, number: packet.number, body } }
}

// Nothing but its elections differs from `earlier`, apart from what a change clears.
spec fn Panel.has_only_voted(self, earlier: Panel) -> Bool {
  is_same = identical(self, Panel { ..earlier, elections: @elections })
  is_cleared = @number() > earlier.number()
    and @board.latest.is_empty()
    and (every id: PanelId { @settling.held_up(id) == 0 })
    and if @rejoin is some(rejoin) { rejoin.is_fresh() }
  watches_rightly = if @has_added_since(earlier.number()) {
    every id: PanelId { not @watch.is_down(id) and not @watch.is_awaiting(id) }
  } else {
    identical(@watch, earlier.watch)
  }

  (is_same or is_cleared)
    and watches_rightly
    and @follows(earlier)
    and @thresholds == earlier.thresholds
    and @rejoin?.first_wait == earlier.rejoin?.first_wait
    and identical(@grounds, earlier.grounds)
    and identical(@vouch_grounds, earlier.vouch_grounds)
    and every index: Int { @proposal(index) == earlier.proposal(index) }
}

// Makes each of these changes in turn, beginning with the current membership's.
fn Panel.learn(edit self, from: PanelId, decisions: [Decision]) {
  spec first = (old self).number() - 1
  claim @has_only_voted(old self)
  claim every at, election in @elections {
    every letter in election.heard {
      (old self).has_heard(at, letter) or tells(from, decisions, at - first, letter)
    }
  }

  for count, decision in decisions {
    invariant @has_only_voted(old self) and @number() == first + 1 + count

    _ = @take_part(from, :decided(decision))
  }
}

fn Panel.take_part(edit self, from: PanelId, message: Message) -> Outgoing? {
  spec index = (old self).number() - 1
  claim @has_only_voted(old self)
  claim if message is :decided(_) { @number() == index + 2 }
  claim if result is some(sent) { @has_sent(sent.packet) and sent.packet.body is :voting(_) }
  claim every at, election in @elections {
    every letter in election.heard {
      (old self).has_heard(at, letter) or (at == index and letter == (from, message))
    }
  }

  answer = @election().receive(from, message)
  if @election().decision is some(decision) {
    // Newcomers have yet to miss a probe. If the other observers kept their count, a failing group
    // would be reported piecemeal, and a returning panel would report all that it had lost touch
    // with.
    if not decision.vote.change.added.is_empty() { @watch = Watch() }

    next = @board.membership.after(decision.vote.change, @roster())
    @elections.push(Election(@id, next.ring))
    @settling = Settling(next.ring.size, @thresholds)
    @bulletin = Bulletin(next.number)
    if @rejoin is some(rejoin) { @rejoin = Rejoin(@id, rejoin.first_wait, next, @roster()) }

    @board = ReportBoard(next)
    return none
  }

  sent = try answer
  @outgoing(if is_reply(sent) { :panel(from) } else { :all_members }, :voting(sent))
}
