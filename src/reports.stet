// An observer's word that it can't reach some members.
import ./board { Board }
import ./membership { PanelId }
import ./notice { Notice, Remarks }

// Its subjects are all the panels that its observer counts as down.
pub type Report = Notice<Caveats>

pub type ReportBoard = Board<Caveats>

// How far a report can be relied on.
pub data Caveats {
  // The subjects that the observer hasn't lately found to be down by its own probes.
  unwitnessed: List<PanelId> = [],
  // The subjects that seem to be working again, though they have yet to show it.
  weak: List<PanelId> = [],
  // The observer keeps restarting, so others should stand in for it.
  is_unsteady: Bool = false,
}

pub Caveats is Remarks {
  blank = Caveats {}

  // What's unwitnessed or weak changes no tally, so it can wait.
  fn is_urgent_after(self, earlier: Caveats) -> Bool { @is_unsteady != earlier.is_unsteady }
}

pub fn has_witnessed(board: ReportBoard, observer: PanelId, subject: PanelId) -> Bool {
  board.latest.get(observer) is some(report)
    and report.subjects.has(subject)
    and not report.remarks.unwitnessed.has(subject)
}

pub fn has_weak_report(board: ReportBoard, observer: PanelId, subject: PanelId) -> Bool {
  board.latest.get(observer) is some(report) and report.remarks.weak.has(subject)
}

// The panels that some member reports without having witnessed them.
pub fn find_unwitnessed(board: ReportBoard) -> Set<PanelId> {
  claim every _, report in board.latest {
    every id in report.remarks.unwitnessed { result.has(id) }
  }

  var subjects = Set<PanelId>()
  for _, report in board.latest { subjects.extend(report.remarks.unwitnessed) }
  subjects
}
