// Counts the reports on each panel, and sorts the panels by the two thresholds.
import ./membership { Cut, PanelId }
import ./reports { Board }
import ./suspects { find_suspects }

pub data Thresholds { observers: Size, low: Size, high: Size } where 1 <= low <= high <= observers

// A panel that's in neither list is below the low threshold.
pub type Tallies {
  // The panels whose own reports aren't counted.
  pub readonly suspects: Set<PanelId>,
  // At or above the high threshold.
  pub readonly failed: Cut,
  // Between the thresholds.
  pub readonly unsettled: List<PanelId>,
}

// How many of its observers report the member at `position`.
pub fn tally(board: Board, thresholds: Thresholds, suspects: Set<PanelId>, position: Size) -> Int {
  require position < board.membership.ring.size
  claim result <= reporter_count(board, board.membership.ring[position])
  claim result <= board.accuser_count(board.membership.ring[position])

  subject = board.membership.ring[position]
  observers = board.membership.observers(position, thresholds.observers, suspects)
  spec counted = observers.filter(observer => board.has_reported(observer, subject))
  proof pigeonhole(
    counted,
    id => id,
    board.membership.ring.filter(member => reports_on(board, member, subject)),
  )
  prove counted.size <= board.accuser_count(subject) by {
    if board.accusers.get(subject) is some(accusers) {
      pigeonhole(counted, id => id, accusers.keys())
    }
  }

  observers.count(observer => board.has_reported(observer, subject))
}

spec fn reports_on(board: Board, member: PanelId, subject: PanelId) -> Bool {
  member != subject and board.latest.get(member) is some(report) and report.subjects.has(subject)
}

// How many different members, other than `subject`, name it in their newest report.
pub spec fn reporter_count(board: Board, subject: PanelId) -> Int {
  board.membership.ring.count(member => reports_on(board, member, subject))
}

pub fn Tallies.of(board: Board, thresholds: Thresholds) -> Tallies {
  claim identical(result.suspects, find_suspects(board, thresholds))
  claim every panel in result.failed {
    board.membership.ring.has(panel) and reporter_count(board, panel) >= thresholds.high
  }

  claim every position, panel in board.membership.ring {
    count = tally(board, thresholds, result.suspects, position)
    result.failed.has(panel) == (count >= thresholds.high)
      and result.unsettled.has(panel) == (thresholds.low <= count < thresholds.high)
  }

  suspects = find_suspects(board, thresholds)
  var failed = Cut(), unsettled = List<PanelId>()
  for position, panel in board.membership.ring {
    invariant every id in failed { board.membership.ring[..position].has(id) }
    invariant every id in unsettled { board.membership.ring[..position].has(id) }
    invariant every id in failed { reporter_count(board, id) >= thresholds.high }
    invariant every at in 0..position {
      failed.has(board.membership.ring[at])
        == (tally(board, thresholds, suspects, at) >= thresholds.high)
    }

    invariant every at in 0..position {
      unsettled.has(board.membership.ring[at])
        == (thresholds.low <= tally(board, thresholds, suspects, at) < thresholds.high)
    }

    if board.accuser_count(panel) < thresholds.low { continue }  // Its tally is no higher.

    count = tally(board, thresholds, suspects, position)
    if count >= thresholds.high {
      failed.push(panel)
    } else if count >= thresholds.low {
      unsettled.push(panel)
    }
  }

  Tallies { suspects, failed, unsettled }
}
