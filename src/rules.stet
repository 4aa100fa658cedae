// What a tally is, and what justifies a proposal or a vouch, for the claims to use. It reads the
// reports themselves, and has to call none of the code that runs, or it would share that code's
// mistakes. The one exception is `Board.silence`, which the board's own claims define.
import ./board { Board }
import ./election { Election }
import ./membership { Change, Group, PanelId }
import ./notice { Remarks }
import ./reports { ReportBoard }
import ./tally { Thresholds }
import ./vouches { VouchBoard }

// The newest notice from `member` names `subject`.
pub spec fn names<T: Remarks>(board: Board<T>, member: PanelId, subject: PanelId) -> Bool {
  board.latest.get(member) is some(notice) and notice.subjects.has(subject)
}

pub spec fn naming_count<T: Remarks>(board: Board<T>, subject: PanelId) -> Int {
  board.membership.ring.count(member => names(board, member, subject))
}

// The same two, as they're said of reports.
pub spec fn accuses(board: ReportBoard, member: PanelId, subject: PanelId) -> Bool {
  names(board, member, subject)
}

pub spec fn accusations(board: ReportBoard, subject: PanelId) -> Int {
  naming_count(board, subject)
}

// Counts only the members that are accused no more often than `subject` is.
pub spec fn credible_accusations(board: ReportBoard, subject: PanelId) -> Int {
  board.membership.ring.count(member => {
    accuses(board, member, subject) and accusations(board, member) <= accusations(board, subject)
  })
}

pub spec fn casts_suspicion(count: Int, thresholds: Thresholds) -> Bool {
  count >= thresholds.low or 2 * count > thresholds.observers
}

pub spec fn accused_count(board: ReportBoard, thresholds: Thresholds) -> Int {
  board.authors.keys().count(panel => casts_suspicion(accusations(board, panel), thresholds))
}

// Half of the members would be suspects, or no more than `high` would be left to observe.
pub spec fn is_suspicion_wide(board: ReportBoard, thresholds: Thresholds) -> Bool {
  accused = accused_count(board, thresholds)
  members = board.membership.ring.size
  2 * accused >= members or members - accused <= thresholds.high
}

// It holds a report that hasn't arrived for over six ticks, from a member that's accused itself.
pub spec fn has_overdue_report(board: ReportBoard, thresholds: Thresholds) -> Bool {
  any member, _ in board.latest {
    board.silence(member) > 6 and casts_suspicion(accusations(board, member), thresholds)
  }
}

pub spec fn is_suspect(board: ReportBoard, thresholds: Thresholds, panel: PanelId) -> Bool {
  is_under_suspicion(board, thresholds, panel) or steps_aside(board, thresholds, panel)
}

pub spec fn says_unsteady(board: ReportBoard, member: PanelId) -> Bool {
  board.latest.get(member) is some(report) and report.remarks.is_unsteady
}

// It says that it keeps restarting. Fewer than half do, and `high` members are left even if the
// accused are all others.
pub spec fn steps_aside(board: ReportBoard, thresholds: Thresholds, panel: PanelId) -> Bool {
  unsteady = board.latest.keys().count(member => says_unsteady(board, member))
  members = board.membership.ring.size
  says_unsteady(board, panel)
    and 2 * unsteady < members
    and members - accused_count(board, thresholds) - unsteady >= thresholds.high
}

pub spec fn is_under_suspicion(board: ReportBoard, thresholds: Thresholds, panel: PanelId) -> Bool {
  casts_suspicion(accusations(board, panel), thresholds)
    and if is_suspicion_wide(board, thresholds) {
      casts_suspicion(credible_accusations(board, panel), thresholds)
    } else {
      credible_accusations(board, panel) > 0 or not has_overdue_report(board, thresholds)
    }
}

// How many report the member at `position`, among the first `observers` members after it on the
// ring that aren't suspects.
pub spec fn true_tally(board: ReportBoard, thresholds: Thresholds, position: Int) -> Int {
  ring = board.membership.ring
  subject = ring.get(position) else return 0
  others = ring[position + 1..] + ring[..position]
  trusted = others.filter(panel => not is_suspect(board, thresholds, panel))
  trusted[..min(thresholds.observers, trusted.size)].count(panel => accuses(board, panel, subject))
}

// At least `low` of the reports in its tally rest on their observers' own probes.
pub spec fn is_witnessed(board: ReportBoard, thresholds: Thresholds, subject: PanelId) -> Bool {
  any position, member in board.membership.ring {
    member == subject and witness_count(board, thresholds, position) >= thresholds.low
  }
}

pub spec fn witness_count(board: ReportBoard, thresholds: Thresholds, position: Int) -> Int {
  ring = board.membership.ring
  subject = ring.get(position) else return 0
  others = ring[position + 1..] + ring[..position]
  trusted = others.filter(panel => not is_suspect(board, thresholds, panel))
  trusted[..min(thresholds.observers, trusted.size)].count(
    panel => witnesses(board, panel, subject)
  )
}

pub spec fn witnesses(board: ReportBoard, member: PanelId, subject: PanelId) -> Bool {
  board.latest.get(member) is some(report)
    and report.subjects.has(subject)
    and not report.remarks.unwitnessed.has(subject)
}

// How many different members, other than `subject`, name it in their newest report.
pub spec fn reporter_count(board: ReportBoard, subject: PanelId) -> Int {
  board.membership.ring.count(member => member != subject and accuses(board, member, subject))
}

// `change` removes just the members whose tallies reach the high threshold, and no tally is between
// the two. And whoever the observers are, that many other members report each panel that it
// removes.
pub spec fn justifies(board: ReportBoard, thresholds: Thresholds, change: Change) -> Bool {
  is_settled = every position, panel in board.membership.ring {
    count = true_tally(board, thresholds, position)
    if change.removed.has(panel) { count >= thresholds.high } else { count < thresholds.low }
  }

  is_reported = every panel in change.removed {
    board.membership.ring.has(panel) and reporter_count(board, panel) >= thresholds.high
  }

  change != Change {} and is_settled and is_reported
}

// Its tally is between the thresholds, while some other tally reaches the high one.
pub spec fn holds_up_removal(board: ReportBoard, thresholds: Thresholds, panel: PanelId) -> Bool {
  is_unsettled = any position, member in board.membership.ring {
    member == panel and thresholds.low <= true_tally(board, thresholds, position) < thresholds.high
  }

  is_unsettled and any position in 0..board.membership.ring.size {
    true_tally(board, thresholds, position) >= thresholds.high
  }
}

// None of `group` is a member, and `high` different members name each in their newest vouch.
pub spec fn is_vouched_for(vouches: VouchBoard, thresholds: Thresholds, group: Group) -> Bool {
  every panel in group {
    not vouches.membership.ring.has(panel) and naming_count(vouches, panel) >= thresholds.high
  }
}

// The first wait, doubled for each further removal of `panel`, up to eight times.
pub spec fn whole_wait(first_wait: Duration, elections: [Election], panel: PanelId) -> Duration {
  removals = elections.count(
    election => election.decision is some(decision) and decision.vote.change.removed.has(panel)
  )
  first_wait
    * if removals > 3 { 8 } else if removals > 2 { 4 } else if removals > 1 { 2 } else { 1 }
}

// `answers` has an item for each tick's probe. Two that are `ticks` apart were answered, and five
// in a row have never been missed.
pub spec fn has_answered_for(answers: [Bool], ticks: Int) -> Bool {
  has_no_five_misses(answers) and any first in 0..answers.size - ticks {
    ticks >= 0 and answers[first] and answers[first + ticks]
  }
}

pub spec fn has_no_five_misses(answers: [Bool]) -> Bool {
  every at in 4..answers.size {
    answers[at - 4] or answers[at - 3] or answers[at - 2] or answers[at - 1] or answers[at]
  }
}
