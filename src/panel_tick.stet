// What a panel does once a second.
part of panel

pub fn Panel.tick(edit self) -> List<Outgoing> {
  // It proposes just the members whose tallies reach the high threshold, and only while no tally is
  // between the two.
  claim if @proposal(@number() - 1) is some(change) and (old self).proposal(@number() - 1) is none {
    justifies(@board, @thresholds, change)
  }

  // It starts no vote that it couldn't see through. While reports go missing, the members ignore a
  // failed panel's call for one, and its proposal would win whenever its links got better.
  claim if @proposal(@number() - 1) is some(change) and (old self).proposal(@number() - 1) is none {
    not (change.removed.has(@id) and has_overdue_report(@board, @thresholds))
      or any letter in @election().heard { letter.1 is :vote(vote) and vote.change == change }
  }

  // It reports only the panels that it counts as down. One that answered its last probe joins them
  // only after it has held up a removal for 30 ticks, and never on seconded reports alone.
  claim every sent in result {
    if sent.packet.body is :report(report) {
      every subject in report.subjects { @watch.is_down(subject) }
    }
  }

  claim every id: PanelId {
    if @watch.is_down(id) and not (old @watch).is_down(id) {
      (old @watch).is_awaiting(id)
        or (@settling.held_up(id) >= 30 and is_witnessed(@board, @thresholds, id))
    }
  }

  // A member awaits an answer only from a panel that it has just probed.
  claim every id: PanelId {
    if @board.membership.ring.has(@id) and @watch.is_awaiting(id) {
      any sent in result {
        sent.to == :panel(id) and sent.packet.body is :probe and sent.packet.number == @number()
      }
    }
  }

  claim every id: PanelId {
    @settling.held_up(id)
      <= (old @settling).held_up(id) + Int(holds_up_removal(@board, @thresholds, id))
  }

  // It drops a report only when that hasn't arrived for 25 ticks, and makes up none.
  claim every observer, report in (old @board).latest {
    @board.latest.get(observer) == report or @board.silence(observer) >= 25
  }

  claim every id: PanelId { @board.silence(id) <= (old @board).silence(id) + 1 }
  claim every observer, report in @board.latest { (old @board).latest.get(observer) == report }

  claim @board.membership == (old @board).membership
    and @thresholds == old @thresholds
    and @follows(old self)
  claim every at, election in @elections {
    election.heard == (old @elections)[at].heard
      and (at == @number() - 1 or election.proposal == (old @elections)[at].proposal)
  }

  claim every sent in result { @has_sent(sent.packet) }
  claim identical(@grounds, old @grounds) or identical(@grounds, old @grounds + [@board])

  // A removed panel only asks. A member vouches only after a whole wait, which passes a probe a
  // tick.
  claim @board.membership.ring.has(@id) or every sent in result { sent.packet.body is :request }
  claim every sent in result {
    if sent.packet.body is :vouch(vouch) { @may_vouch(vouch) }
  }

  claim @rejoin?.first_wait == (old @rejoin)?.first_wait
  claim if @rejoin is some(rejoin) and old @rejoin is some(before) {
    (identical(rejoin.trials, before.trials) or rejoin.trials.is_round_after(before.trials))
      and every sponsor, vouch in rejoin.vouches.latest {
        before.vouches.latest.get(sponsor) == vouch
      }
  }

  claim identical(@vouch_grounds, old @vouch_grounds)
    or (@rejoin is some(rejoin)
      and identical(@vouch_grounds, old @vouch_grounds + [rejoin.vouches]))

  // A removed panel's clock runs too.
  @uptime.tick()
  if @listening_ticks > 0 { @listening_ticks -= 1 }
  position = @board.membership.ring.find(@id) else return @requests()

  // Lapsed reports go first. All the steps below then go by the same tallies.
  @board.age()
  tallies = Tallies.of(@board, @thresholds)

  // These two take stock, in either order. One scores the last round of probes, and the other
  // counts this tick's hold-ups.
  probes = @probe_subjects(position, tallies.suspects)
  proposal = @review(tallies)

  // These two need both of those, and come before the report, which tells their outcome.
  @second_stragglers(tallies)
  @withdraw_stale_reports()

  // The last three don't depend on each other. But the simulated network draws the packets' delays
  // and losses in the order given, so another order would give each seed another run.
  report = @report()
  votes = @vote(proposal)
  probes + report + votes + @sponsor(position)
}

// Scores the last round of probes, and returns those of the next.
fn Panel.probe_subjects(edit self, position: Size, suspects: Set<PanelId>) -> List<Outgoing> {
  subjects = @subjects(position, suspects)
  @watch.begin_round(subjects, @thresholds.observers)
  subjects.map(subject => @outgoing(:panel(subject), :probe))
}

// A suspect stands in for nobody. Its false reports would make more suspects, and so on.
fn Panel.subjects(self, position: Size, suspects: Set<PanelId>) -> List<PanelId> {
  if suspects.has(@id) {
    return @board.membership.subjects(position, @thresholds.observers, Set())
  }

  @board.membership.subjects(position, @thresholds.observers, suspects)
}

// The change to propose at this tick. A return waits for a removal, but never the other way round.
fn Panel.review(edit self, tallies: Tallies) -> Change? {
  is_calm = tallies.failed.is_empty() and tallies.unsettled.is_empty()
  added = if edit @rejoin is some(rejoin) { rejoin.review(@thresholds, is_calm) } else { Group() }

  if @settling.review(tallies) is some(removed) { return Change { removed, added } }
  if is_calm and not added.is_empty() { Change { added } } else { none }
}

fn Panel.second_stragglers(edit self, tallies: Tallies) {
  claim every id: PanelId { @watch.is_awaiting(id) == (old @watch).is_awaiting(id) }
  claim every id: PanelId {
    if @watch.is_down(id) and not (old @watch).is_down(id) {
      (old @watch).has_doubt(id) or (@settling.held_up(id) >= 30 and tallies.witnessed.has(id))
    }
  }

  stragglers = @settling.stragglers(tallies, panel => @watch.has_doubt(panel))
  for straggler in stragglers { @watch.second(straggler) }
}

// A report that isn't witnessed stands only while its panel is in question.
fn Panel.withdraw_stale_reports(edit self) {
  claim every id: PanelId { @watch.is_awaiting(id) == (old @watch).is_awaiting(id) }
  claim every id: PanelId {
    if @watch.is_down(id) { (old @watch).is_down(id) }
  }

  for subject in @watch.unwitnessed() {
    if not @settling.is_in_question(subject) { @watch.withdraw(subject) }
  }
}

// Its report, if that's due at this tick.
fn Panel.report(edit self) -> List<Outgoing> {
  caveats = Caveats {
    unwitnessed: @watch.unwitnessed(),
    weak: @watch.weak(),
    is_unsteady: @uptime.is_unsteady(),
  }

  report = @bulletin.due(@watch.down(), caveats) else return []
  [@outgoing(:all_members, :report(report))]
}

// Carries on the open election, and proposes the change that's ready, if it may.
fn Panel.vote(edit self, proposal: Change?) -> List<Outgoing> {
  proved require @board.membership.ring.has(@id)
  proved require if proposal is some(change) {
    justifies(@board, @thresholds, change)
      and (change.added.is_empty()
        or (@rejoin is some(rejoin) and is_vouched_for(rejoin.vouches, @thresholds, change.added)))
  }

  // The election ticks first, or it would at once repeat a new vote, and count a tick against it.
  var messages = @election().tick()
  if proposal is some(change) and @may_propose(change) {
    @grounds = proof_only(@grounds + [@board])
    if @rejoin is some(rejoin) {
      @vouch_grounds = proof_only(@vouch_grounds + [rejoin.vouches])
    }

    if @election().propose(change) is some(vote) { messages.push(vote) }
  }

  messages.map(message => @outgoing(:all_members, :voting(message)))
}

fn Panel.may_propose(self, change: Change) -> Bool {
  if @listening_ticks > 0 { return false }

  // A flaky panel couldn't lead the vote on its own proposal, so it only joins in on another's.
  is_flaky = change.removed.has(@id) and is_hearing_patchy(@board, @thresholds)
  not is_flaky or @election().has_support(change)
}

// What a member sends at each tick to bring removed panels back.
fn Panel.sponsor(edit self, position: Size) -> List<Outgoing> {
  claim identical(self, Panel { ..old self, rejoin: @rejoin })
  claim @rejoin?.first_wait == (old @rejoin)?.first_wait
  claim if @rejoin is some(rejoin) and old @rejoin is some(before) {
    identical(rejoin.vouches, before.vouches) and rejoin.trials.is_round_after(before.trials)
  }

  claim every sent in result {
    sent.packet.from == @id
      and (sent.packet.body is :roll_call | :probe
        or (sent.packet.body is :vouch(vouch) and @may_vouch(vouch)))
  }

  edit rejoin = @rejoin else return []
  roll = rejoin.roll(position)
  (on_trial, due) = rejoin.tick(@elections)

  var out = roll.map(id => @outgoing(:panel(id), :roll_call))
  for id in on_trial { out.push(@outgoing(:panel(id), :probe)) }
  if due is some(vouch) { out.push(@outgoing(:all_members, :vouch(vouch))) }
  out
}

// All that a removed panel sends at each tick.
fn Panel.requests(self) -> List<Outgoing> {
  rejoin = @rejoin else return []
  rejoin.sponsors(@thresholds.observers).map(id => @outgoing(:panel(id), :request))
}
