// Which panels aren't trusted as observers. A panel with a bad link reports all of its subjects,
// and a dead one reports nobody, nor does one that keeps restarting. So others stand in for them.
import ./board { authors_match }
import ./membership { PanelId }
import ./reports { ReportBoard }
import ./rules {
  accusations, accused_count, credible_accusations, has_overdue_report, is_suspect,
  is_suspicion_wide, names, says_unsteady, steps_aside,
}
import ./tally { Thresholds }

pub fn find_suspects(board: ReportBoard, thresholds: Thresholds) -> Set<PanelId> {
  claim every panel: PanelId { result.has(panel) == is_suspect(board, thresholds, panel) }

  enough = enough_to_suspect(thresholds)
  var suspects = board.named_by(enough)
  prove every panel: PanelId { suspects.has(panel) == (accusations(board, panel) >= enough) } by {
    authors_match(board, panel, _ => true)
  }

  // Many flaky panels can cast suspicion on most of the sound ones, and leave too few to observe.
  // Then a report counts only if its author is no more reported than its subject.
  trusted = board.membership.ring.size - suspects.size
  if trusted <= max(suspects.size, thresholds.high) {
    suspects.retain(panel => credible_accusers(board, panel) >= enough)
  } else if is_hearing_patchy(board, thresholds) {
    // Each member hears a different share of the flaky panels' reports. If those were enough, each
    // would suspect different sound panels, and count on stand-ins that aren't probing. Asking for
    // more than one credible report would leave mildly flaky observers trusted for too long.
    suspects.retain(panel => credible_accusers(board, panel) >= 1)
  }

  suspects.extend(stepping_aside(board, thresholds, trusted))
  suspects
}

// The unsteady members. If too few of the `trusted` would be left, it's none of them, and they have
// to observe as well as they can.
fn stepping_aside(board: ReportBoard, thresholds: Thresholds, trusted: Int) -> List<PanelId> {
  proved require trusted == board.membership.ring.size - accused_count(board, thresholds)
  claim every panel: PanelId { result.has(panel) == steps_aside(board, thresholds, panel) }

  unsteady = board.latest.keys().filter(member => board.latest[member].remarks.is_unsteady)
  prove unsteady.size == board.latest.keys().count(member => says_unsteady(board, member))
  is_few = 2 * unsteady.size < board.membership.ring.size
  if is_few and trusted - unsteady.size >= thresholds.high { unsteady } else { [] }
}

// While most of the ring works, some failed panel has a majority of working observers, but maybe
// none has more. If that weren't enough, no stand-in would ever begin to look for the rest.
fn enough_to_suspect(thresholds: Thresholds) -> Size {
  min(thresholds.low, thresholds.observers / 2 + 1)
}

// True if it has missed a repeat from a panel that's itself reported, so that other members may
// hold different reports.
pub fn is_hearing_patchy(board: ReportBoard, thresholds: Thresholds) -> Bool {
  claim result == has_overdue_report(board, thresholds)

  enough = enough_to_suspect(thresholds)
  board.latest.any(
    (observer, _) => board.is_overdue(observer) and board.author_count(observer) >= enough
  )
}

fn credible_accusers(board: ReportBoard, subject: PanelId) -> Int {
  claim result == credible_accusations(board, subject)

  proof authors_match(board, subject, _ => true)
  proof authors_match(board, subject, id => accusations(board, id) <= accusations(board, subject))
  prove credible_accusations(board, subject)
    == board.membership.ring.filter(
      id => names(board, id, subject) and accusations(board, id) <= accusations(board, subject)
    ).size
  accusers = board.authors.get(subject) else return 0
  accusers.count(accuser => board.author_count(accuser) <= accusers.size)
}
