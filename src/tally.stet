// Counts the reports on each panel, and sorts the panels by the two thresholds.
import ./board { authors_match }
import ./membership { Group, Membership, PanelId }
import ./reports { ReportBoard, find_unwitnessed, has_weak_report, has_witnessed }
import ./rules {
  accusations, accuses, holds_up_removal, is_suspect, is_witnessed, reporter_count, true_tally,
  witness_count, witnesses,
}
import ./suspects { find_suspects, is_hearing_patchy }

pub data Thresholds { observers: Size, low: Size, high: Size } where 1 <= low <= high <= observers

// A panel that's neither failed nor unsettled is below the low threshold.
pub type Tallies {
  // The panels whose own reports aren't counted.
  pub readonly suspects: Set<PanelId>,
  // At or above the high threshold.
  pub readonly failed: Group,
  // Between the thresholds.
  pub readonly unsettled: List<PanelId>,
  // Failed or unsettled, even by the witnessed reports alone.
  pub readonly witnessed: Set<PanelId>,
  // Unsettled, and not just for want of stand-ins: a trusted usual observer doesn't report it.
  pub readonly disputed: List<PanelId>,
  // Below the low threshold, but perhaps only because too many of its observers are suspects. It
  // may have failed all the same, if its stand-ins haven't been probing it for long.
  pub readonly obscured: List<PanelId>,
  // Some failed panel shows no sign of working again. Otherwise the trouble may be over.
  pub readonly has_firm_failure: Bool,
}
  claim @unsettled.all_distinct(id => id)

pub fn Tallies.is_below_low(self, panel: PanelId) -> Bool {
  not @failed.has(panel) and not @unsettled.has(panel)
}

// How many of its observers report the member at `position`.
fn tally(
  board: ReportBoard,
  thresholds: Thresholds,
  suspects: Set<PanelId>,
  position: Size,
) -> Int {
  require position < board.membership.ring.size
  proved require every id: PanelId { suspects.has(id) == is_suspect(board, thresholds, id) }
  claim result == true_tally(board, thresholds, position)

  subject = board.membership.ring[position]
  observers = board.membership.observers(position, thresholds.observers, suspects)
  observers.count(observer => board.has_named(observer, subject))
}

// True if `low` of the reports in a tally of `low` or more are witnessed. Mostly all are, and then
// there's no need to count again.
fn has_witnesses(
  board: ReportBoard,
  thresholds: Thresholds,
  suspects: Set<PanelId>,
  unwitnessed: Set<PanelId>,
  position: Size,
) -> Bool {
  require position < board.membership.ring.size
  proved require every id: PanelId { suspects.has(id) == is_suspect(board, thresholds, id) }
  proved require every _, report in board.latest {
    every id in report.remarks.unwitnessed { unwitnessed.has(id) }
  }

  proved require true_tally(board, thresholds, position) >= thresholds.low
  claim result == (witness_count(board, thresholds, position) >= thresholds.low)

  subject = board.membership.ring[position]
  if not unwitnessed.has(subject) {
    prove every id: PanelId { witnesses(board, id, subject) == accuses(board, id, subject) }
    prove witness_count(board, thresholds, position) == true_tally(board, thresholds, position)
    return true
  }

  observers = board.membership.observers(position, thresholds.observers, suspects)
  count = observers.count(observer => has_witnessed(board, observer, subject))
  prove count == witness_count(board, thresholds, position)
  count >= thresholds.low
}

// A tally counts different members, and never its own subject.
proof fn tally_is_bounded(board: ReportBoard, thresholds: Thresholds, position: Size) {
  require position < board.membership.ring.size

  spec ring = board.membership.ring
  spec subject = ring[position]
  claim true_tally(board, thresholds, position) <= reporter_count(board, subject)
  claim reporter_count(board, subject) <= accusations(board, subject)

  others = ring[position + 1..] + ring[..position]
  trusted = others.filter(panel => not is_suspect(board, thresholds, panel))
  prove trusted.all_distinct(id => id)
  observers = trusted[..min(thresholds.observers, trusted.size)]
  prove observers.all_distinct(id => id)
  pigeonhole(
    observers.filter(observer => accuses(board, observer, subject)),
    id => id,
    ring.filter(member => member != subject and accuses(board, member, subject)),
  )
}

pub fn Tallies.of(board: ReportBoard, thresholds: Thresholds) -> Tallies {
  claim every id: PanelId { result.suspects.has(id) == is_suspect(board, thresholds, id) }
  claim every panel in result.failed {
    board.membership.ring.has(panel) and reporter_count(board, panel) >= thresholds.high
  }

  claim every position, panel in board.membership.ring {
    count = true_tally(board, thresholds, position)
    result.failed.has(panel) == (count >= thresholds.high)
      and result.unsettled.has(panel) == (thresholds.low <= count < thresholds.high)
  }

  claim every panel in result.unsettled {
    result.failed.is_empty() or holds_up_removal(board, thresholds, panel)
  }

  claim every panel in result.witnessed { is_witnessed(board, thresholds, panel) }

  suspects = find_suspects(board, thresholds)
  reported = board.named_by(thresholds.low)
  unwitnessed = find_unwitnessed(board)
  var failed = Group(), unsettled = List<PanelId>(), witnessed = Set<PanelId>()
  for position, panel in board.membership.ring {
    invariant every id in failed { board.membership.ring[..position].has(id) }
    invariant every id in unsettled { board.membership.ring[..position].has(id) }
    invariant every id in failed { reporter_count(board, id) >= thresholds.high }
    invariant every id in witnessed { is_witnessed(board, thresholds, id) }
    invariant every at in 0..position {
      failed.has(board.membership.ring[at])
        == (true_tally(board, thresholds, at) >= thresholds.high)
    }

    invariant every at in 0..position {
      unsettled.has(board.membership.ring[at])
        == (thresholds.low <= true_tally(board, thresholds, at) < thresholds.high)
    }

    proof tally_is_bounded(board, thresholds, position)
    proof authors_match(board, panel, _ => true)
    if not reported.has(panel) { continue }  // Too few report it to reach the low threshold.

    count = tally(board, thresholds, suspects, position)
    if count >= thresholds.high {
      failed.push(panel)
    } else if count >= thresholds.low {
      unsettled.push(panel)
    }

    if count >= thresholds.low
        and has_witnesses(board, thresholds, suspects, unwitnessed, position) {
      witnessed.add(panel)
    }
  }

  prove if failed.size > 0 {
    board.membership.ring.has(failed[0]) and failed.has(failed[0])
  }

  // Dead panels' reports go missing too, but only a flaky one is still heard once it has failed.
  is_lossy = failed.any(panel => board.latest.has(panel) and not board.is_overdue(panel))
    and is_hearing_patchy(board, thresholds)
  obscured = left_to_stand_ins(board, thresholds, suspects, is_lossy)
    .filter(panel => not failed.has(panel) and not unsettled.has(panel))
  disputed = unsettled.filter(panel => has_dissenter(board, thresholds, suspects, panel))
  has_firm_failure = failed.any(panel => is_firm(board, thresholds, suspects, panel))
  Tallies { suspects, failed, unsettled, witnessed, disputed, obscured, has_firm_failure }
}

// True unless most of the reports in the member's tally are weak.
fn is_firm(
  board: ReportBoard,
  thresholds: Thresholds,
  suspects: Set<PanelId>,
  member: PanelId,
) -> Bool {
  position = board.membership.ring.find(member) else panic("only members are tallied")
  reporters = board.membership.observers(position, thresholds.observers, suspects)
    .filter(observer => board.has_named(observer, member))
  2 * reporters.count(observer => has_weak_report(board, observer, member)) <= reporters.size
}

// True if one of the member's usual observers isn't a suspect, and doesn't report it.
fn has_dissenter(
  board: ReportBoard,
  thresholds: Thresholds,
  suspects: Set<PanelId>,
  member: PanelId,
) -> Bool {
  position = board.membership.ring.find(member) else panic("only members are tallied")
  usual = board.membership.observers(position, thresholds.observers, Set())
  usual.any(observer => not suspects.has(observer) and not board.has_named(observer, member))
}

// The members with fewer than `low` usual observers that aren't suspects. If links are lossy, a
// stand-in may take long to miss five probes in a row, so it's also the members that `low` report,
// if any of those reports counts.
fn left_to_stand_ins(
  board: ReportBoard,
  thresholds: Thresholds,
  suspects: Set<PanelId>,
  is_lossy: Bool,
) -> List<PanelId> {
  proved require every id: PanelId { suspects.has(id) == is_suspect(board, thresholds, id) }

  var members = List<PanelId>()
  if suspects.is_empty() { return members }

  trust = board.membership.ring.map(panel => not suspects.has(panel))
  twice_around = trust + trust
  for position, panel in board.membership.ring {
    usual = twice_around[position + 1..position + trust.size].first_items(thresholds.observers)
    is_partly_confirmed = is_lossy
      and board.author_count(panel) >= thresholds.low
      and tally(board, thresholds, suspects, position) > 0
    if usual.count(is_trusted => is_trusted) < thresholds.low or is_partly_confirmed {
      members.push(panel)
    }
  }

  members
}
