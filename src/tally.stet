// Counts the reports on each panel, and sorts the panels by the two thresholds.
import ./board { authors_match }
import ./membership { Group, Membership, PanelId }
import ./reports { ReportBoard, find_unwitnessed, has_weak_report, has_witnessed }
import ./rules {
  accusations, accuses, holds_up_removal, is_suspect, is_witnessed, reporter_count, true_tally,
  witness_count, witnesses,
}
import ./suspects { find_suspects, is_hearing_patchy }

pub data Thresholds { observers: Size, low: Size, high: Size } where 1 <= low <= high <= observers

// A panel that's neither failed nor unsettled is below the low threshold.
pub type Tallies {
  // The panels whose own reports aren't counted.
  pub readonly suspects: Set<PanelId>,
  // At or above the high threshold.
  pub readonly failed: Group = [],
  // Between the thresholds.
  pub readonly unsettled: List<PanelId> = [],
  // Failed or unsettled, even by the witnessed reports alone.
  pub readonly witnessed: Set<PanelId> = Set(),
  // Unsettled, and not just for want of stand-ins: a trusted usual observer doesn't report it.
  pub readonly disputed: List<PanelId> = [],
  // Below the low threshold, but perhaps only because its stand-ins have yet to report it. Either
  // fewer than `low` of its usual observers are trusted, or the failed group has lossy links and
  // `low` members report it, one of whom counts. On such links, a stand-in may take long to miss
  // five probes in a row. While there are no suspects, there are no stand-ins to wait for.
  pub readonly obscured: List<PanelId> = [],
  // Some failed panel shows no sign of working again. Otherwise the trouble may be over.
  pub readonly has_firm_failure: Bool = false,
}
  claim @unsettled.all_distinct(id => id)

pub fn Tallies.is_below_low(self, panel: PanelId) -> Bool {
  not @failed.has(panel) and not @unsettled.has(panel)
}

pub fn Tallies.of(board: ReportBoard, thresholds: Thresholds) -> Tallies {
  claim every id: PanelId { result.suspects.has(id) == is_suspect(board, thresholds, id) }
  claim every panel in result.failed {
    board.membership.ring.has(panel) and reporter_count(board, panel) >= thresholds.high
  }

  claim every position, panel in board.membership.ring {
    count = true_tally(board, thresholds, position)
    result.failed.has(panel) == (count >= thresholds.high)
      and result.unsettled.has(panel) == (thresholds.low <= count < thresholds.high)
  }

  claim every panel in result.unsettled {
    result.failed.is_empty() or holds_up_removal(board, thresholds, panel)
  }

  claim every panel in result.witnessed { is_witnessed(board, thresholds, panel) }

  suspects = find_suspects(board, thresholds)
  counted = count_reported(board, thresholds, suspects)
  if counted.is_empty() and suspects.is_empty() { return Tallies { suspects } }

  failed = subjects_where(counted, tally => tally.level is :failed)
  unsettled = subjects_where(counted, tally => tally.level is :unsettled)
  prove if failed.size > 0 {
    board.membership.ring.has(failed[0]) and failed.has(failed[0])
  }

  has_firm_failure = counted.any(tally => tally.level is :failed and tally.is_firm(board))
  unwitnessed = find_unwitnessed(board)
  witnessed = Set.of(
    subjects_where(
      counted,
      tally => tally.level is not :noise
        and tally.witness_count(board, unwitnessed) >= thresholds.low,
    )
  )

  usual_counts = board.membership.trusted_usual_counts(thresholds.observers, suspects)
  disputed = subjects_where(
    counted,
    tally => tally.level is :unsettled and tally.has_dissenter(board, usual_counts[tally.position]),
  )
  obscured: List<PanelId> = if suspects.is_empty() {
    []
  } else {
    is_lossy = has_lossy_links(board, thresholds, failed)
    find_obscured(board.membership, thresholds, counted, usual_counts, is_lossy)
  }

  Tallies { suspects, failed, unsettled, witnessed, disputed, obscured, has_firm_failure }
}

type Level = noise | unsettled | failed

// One member's tally, with the observers that it's taken from.
type Tally {
  subject: PanelId,
  position: Size,
  // In ring order, so its trusted usual observers come before any stand-ins.
  observers: List<PanelId>,
  // How many of them report it.
  count: Int,
  level: Level,
}

spec fn Tally.is_true(self, board: ReportBoard, thresholds: Thresholds) -> Bool {
  board.membership.ring.get(@position) == @subject
    and @count == true_tally(board, thresholds, @position)
    and @count == @observers.count(observer => accuses(board, observer, @subject))
    and @observers.count(observer => witnesses(board, observer, @subject))
      == witness_count(board, thresholds, @position)
    and (@level is :failed) == (@count >= thresholds.high)
    and (@level is :noise) == (@count < thresholds.low)
}

fn Tally.of(
  board: ReportBoard,
  thresholds: Thresholds,
  suspects: Set<PanelId>,
  position: Size,
) -> Tally {
  require position < board.membership.ring.size
  proved require every id: PanelId { suspects.has(id) == is_suspect(board, thresholds, id) }
  claim result.position == position and result.is_true(board, thresholds)

  subject = board.membership.ring[position]
  observers = board.membership.observers(position, thresholds.observers, suspects)
  count = observers.count(observer => board.has_named(observer, subject))
  level: Level = if count >= thresholds.high {
    :failed
  } else if count >= thresholds.low {
    :unsettled
  } else {
    :noise
  }

  Tally { subject, position, observers, count, level }
}

// How many of its reports are witnessed. Mostly all are, and then there's no need to count again.
fn Tally.witness_count(self, board: ReportBoard, unwitnessed: Set<PanelId>) -> Int {
  proved require @count == @observers.count(observer => accuses(board, observer, @subject))
  proved require every _, report in board.latest {
    every id in report.remarks.unwitnessed { unwitnessed.has(id) }
  }

  claim result == @observers.count(observer => witnesses(board, observer, @subject))

  if not unwitnessed.has(@subject) {
    prove every id: PanelId {
      witnesses(board, id, @subject) == accuses(board, id, @subject)
    }

    return @count
  }

  @observers.count(observer => has_witnessed(board, observer, @subject))
}

// True unless most of its reports are weak.
fn Tally.is_firm(self, board: ReportBoard) -> Bool {
  weak_count = @observers.count(
    observer => board.has_named(observer, @subject) and has_weak_report(board, observer, @subject)
  )
  2 * weak_count <= @count
}

// True if one of its trusted usual observers, of which there are `usual_count`, doesn't report it.
fn Tally.has_dissenter(self, board: ReportBoard, usual_count: Size) -> Bool {
  @observers[..usual_count].any(observer => not board.has_named(observer, @subject))
}

// The tallies of those that `low` members report, in ring order. No other can reach that threshold.
fn count_reported(
  board: ReportBoard,
  thresholds: Thresholds,
  suspects: Set<PanelId>,
) -> List<Tally> {
  proved require every id: PanelId { suspects.has(id) == is_suspect(board, thresholds, id) }
  claim every tally in result { tally.is_true(board, thresholds) }
  claim every tally in result { tally.count <= reporter_count(board, tally.subject) }
  claim result.all_distinct(tally => tally.subject)
  claim every position in 0..board.membership.ring.size {
    true_tally(board, thresholds, position) < thresholds.low
      or any tally in result { tally.position == position }
  }

  reported = board.named_by(thresholds.low)
  var counted = List<Tally>()
  for position, panel in board.membership.ring {
    invariant every tally in counted {
      tally.position < position and tally.is_true(board, thresholds)
    }

    invariant every tally in counted { tally.count <= reporter_count(board, tally.subject) }
    invariant counted.all_distinct(tally => tally.subject)
    invariant every at in 0..position {
      true_tally(board, thresholds, at) < thresholds.low
        or any tally in counted { tally.position == at }
    }

    proof tally_is_bounded(board, thresholds, position)
    proof authors_match(board, panel, _ => true)
    if reported.has(panel) {
      counted.push(Tally.of(board, thresholds, suspects, position))
    }
  }

  counted
}

fn subjects_where(counted: [Tally], is_wanted: fn(Tally) -> Bool) -> List<PanelId> {
  counted.filter_map(tally => if is_wanted(tally) { tally.subject } else { none })
}

// Dead panels' reports go missing too, but only a flaky one is still heard once it has failed.
fn has_lossy_links(board: ReportBoard, thresholds: Thresholds, failed: Group) -> Bool {
  failed.any(panel => board.latest.has(panel) and not board.is_overdue(panel))
    and is_hearing_patchy(board, thresholds)
}

// The members that `Tallies.obscured` describes. One that nobody reports may be among them.
fn find_obscured(
  membership: Membership,
  thresholds: Thresholds,
  counted: [Tally],
  usual_counts: [Size],
  is_lossy: Bool,
) -> List<PanelId> {
  var is_obscured = usual_counts.map(count => count < thresholds.low)
  for tally in counted {
    if tally.level is not :noise {
      is_obscured[tally.position] = false
    } else if is_lossy and tally.count > 0 {
      is_obscured[tally.position] = true
    }
  }

  var obscured = List<PanelId>()
  for position, panel in membership.ring {
    if is_obscured[position] { obscured.push(panel) }
  }

  obscured
}

// A tally counts different members, and never its own subject.
proof fn tally_is_bounded(board: ReportBoard, thresholds: Thresholds, position: Size) {
  require position < board.membership.ring.size

  spec ring = board.membership.ring
  spec subject = ring[position]
  claim true_tally(board, thresholds, position) <= reporter_count(board, subject)
  claim reporter_count(board, subject) <= accusations(board, subject)

  others = ring[position + 1..] + ring[..position]
  trusted = others.filter(panel => not is_suspect(board, thresholds, panel))
  prove trusted.all_distinct(id => id)
  observers = trusted[..min(thresholds.observers, trusted.size)]
  prove observers.all_distinct(id => id)
  pigeonhole(
    observers.filter(observer => accuses(board, observer, subject)),
    id => id,
    ring.filter(member => member != subject and accuses(board, member, subject)),
  )
}
