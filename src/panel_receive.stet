// What a panel does with each packet that arrives.
part of panel

// Returns the packet to send in turn, if there is one.
pub fn Panel.receive(edit self, packet: Packet) -> Outgoing? {
  claim @thresholds == old @thresholds and @follows(old self)
  claim every index: Int { @proposal(index) == (old self).proposal(index) }
  claim every at, election in @elections {
    every letter in election.heard {
      (old self).has_heard(at, letter) or carries(packet, at, letter)
    }
  }

  // It files a report only under the name of the packet's sender.
  claim every observer, report in @board.latest {
    (old @board).latest.get(observer) == report or carries_report(packet, observer, report)
  }

  // It keeps every new report, and until the membership changes, only a newer one replaces it.
  claim if packet.body is :report(report)
      and packet.number == report.membership_number
      and (old @board).lacks(packet.from, report) {
    @board.latest.get(packet.from) == report
  }

  // A report's silence ends whenever it arrives, and no packet makes one longer.
  claim if packet.body is :report(report)
      and packet.number == @number()
      and @board.latest.get(packet.from) == report {
    @board.silence(packet.from) == 0
  }

  claim every observer, _ in @board.latest {
    @board.silence(observer) == 0 or @board.silence(observer) == (old @board).silence(observer)
  }

  claim every observer, report in (old @board).latest {
    @number() > (old self).number()
      or (@board.latest.get(observer) is some(held)
        and (held == report or held.is_newer_than(report)))
  }

  // It answers every probe, unless the sender has a change to catch up with first.
  claim if packet.body is :probe and packet.number >= (old self).number() {
    result is some(sent) and sent.to == :panel(packet.from) and sent.packet.body is :answer
  }

  // No packet can make it report a panel, and an answer always counts. After a return, nothing from
  // before does.
  claim if @has_added_since((old self).number()) { @board.latest.is_empty() }
  claim every id: PanelId {
    is_afresh = @has_added_since((old self).number())
    is_answer = packet.body is :answer and packet.from == id
    @watch.is_down(id) == ((old @watch).is_down(id) and not is_afresh)
      and @settling.held_up(id) <= (old @settling).held_up(id)
      and @watch.is_awaiting(id)
        == ((old @watch).is_awaiting(id) and not is_answer and not is_afresh)
  }

  claim if result is some(sent) {
    @has_sent(sent.packet) and sent.packet.body is not :report(_) | :vouch(_)
  }

  claim @has_noted_only(old self, packet)
  claim identical(@grounds, old @grounds) and identical(@vouch_grounds, old @vouch_grounds)

  if packet.body is :answer {
    @watch.note_answer(packet.from)
    if edit @rejoin is some(rejoin) { rejoin.note_answer(packet.from) }
  }

  if packet.number < @number() { return @catch_up(packet) }

  match packet.body {
    // If the sender is ahead, the number on the answer tells it to bring this panel up to date.
    :probe => return @outgoing(:panel(packet.from), :answer)
    :answer => {}
    :report(report) => @board.record(packet.from, report)
    // A flaky leader can't gather a majority, but would keep interrupting those that can.
    :voting(:prepare(_)) if @counts_as_flaky(packet.from) => {}
    :voting(message) => if packet.number == @number() { return @take_part(packet.from, message) }
    :roll_call => if packet.number > @number() { return @outgoing(:panel(packet.from), :roll_call) }
    :history(decisions) => if packet.number == @number() { @learn(packet.from, decisions) }
    :request => if packet.number == @number() and edit @rejoin is some(rejoin) {
      if not rejoin.admit(packet.from) { return @outgoing(:panel(packet.from), :refusal) }
    }
    :refusal => if edit @rejoin is some(rejoin) { rejoin.note_refusal(packet.from) }
    :vouch(vouch) => if edit @rejoin is some(rejoin) { rejoin.note_vouch(packet.from, vouch) }
  }

  none
}

// A member that's heard from though it has failed may just have come back, unless reports are going
// missing too.
fn Panel.counts_as_flaky(self, sender: PanelId) -> Bool {
  @settling.has_failed(sender) and is_hearing_patchy(@board, @thresholds)
}

// Tells a panel that's behind how the membership that it's still in was changed.
fn Panel.catch_up(self, packet: Packet) -> Outgoing? {
  if packet.body is :voting(:decided(_)) | :history(_) or packet.number == 0 { return none }

  // A returning panel gets all that it missed at once, or it could be late for its group.
  first = packet.number - 1
  body: Body = if packet.body is :roll_call | :request {
    :history(@elections[first..@number() - 1].map(election => election.outcome()))
  } else {
    :voting(:decided(@elections[first].outcome()))
  }

  Outgoing { to: :panel(packet.from), packet: Packet { from: @id, number: packet.number, body } }
}

// Nothing but its elections differs from `earlier`, apart from what a change clears.
spec fn Panel.has_only_voted(self, earlier: Panel) -> Bool {
  is_same = identical(self, Panel { ..earlier, elections: @elections })
  is_cleared = @number() > earlier.number()
    and @board.latest.is_empty()
    and (every id: PanelId { @settling.held_up(id) == 0 })
    and if @rejoin is some(rejoin) { rejoin.is_fresh() }
  watches_rightly = if @has_added_since(earlier.number()) {
    every id: PanelId { not @watch.is_down(id) and not @watch.is_awaiting(id) }
  } else {
    identical(@watch, earlier.watch)
  }

  (is_same or is_cleared)
    and watches_rightly
    and @follows(earlier)
    and @thresholds == earlier.thresholds
    and @rejoin?.first_wait == earlier.rejoin?.first_wait
    and identical(@grounds, earlier.grounds)
    and identical(@vouch_grounds, earlier.vouch_grounds)
    and every index: Int { @proposal(index) == earlier.proposal(index) }
}

// Makes each of these changes in turn, beginning with the current membership's.
fn Panel.learn(edit self, from: PanelId, decisions: [Decision]) {
  spec first = (old self).number() - 1
  claim @has_only_voted(old self)
  claim every at, election in @elections {
    every letter in election.heard {
      (old self).has_heard(at, letter) or tells(from, decisions, at - first, letter)
    }
  }

  for count, decision in decisions {
    invariant @has_only_voted(old self) and @number() == first + 1 + count

    _ = @take_part(from, :decided(decision))
  }
}

fn Panel.take_part(edit self, from: PanelId, message: Message) -> Outgoing? {
  spec index = (old self).number() - 1
  claim @has_only_voted(old self)
  claim if message is :decided(_) { @number() == index + 2 }
  claim if result is some(sent) { @has_sent(sent.packet) and sent.packet.body is :voting(_) }
  claim every at, election in @elections {
    every letter in election.heard {
      (old self).has_heard(at, letter) or (at == index and letter == (from, message))
    }
  }

  edit election = @election()
  answer = election.receive(from, message)
  if election.decision is some(decision) {
    // Until the next election is open, the panel's claims don't hold, so it can't call `roster`.
    roster = @elections[0].leader.members

    // Newcomers have yet to miss a probe. If the other observers kept their count, a failing group
    // would be reported piecemeal, and a returning panel would report all that it had lost touch
    // with.
    if not decision.vote.change.added.is_empty() { @watch = Watch() }

    next = @board.membership.after(decision.vote.change, roster)
    @elections.push(Election(@id, next.ring))
    @settling = Settling(next.ring.size, @thresholds)
    @bulletin = Bulletin(next.number)
    if @rejoin is some(rejoin) { @rejoin = Rejoin(@id, rejoin.first_wait, next, roster) }

    @board = ReportBoard(next)
    return none
  }

  sent = try answer
  @outgoing(if is_reply(sent) { :panel(from) } else { :all_members }, :voting(sent))
}
