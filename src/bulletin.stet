// What one member has to tell the others under one membership, and when it says so.
import ./membership { PanelId }
import ./reports { Report }

// Packets get lost, so a new report is sent at each of its first few ticks, and now and then after.
// The repeats also keep it from lapsing.
const burst_ticks = 3
pub const repeat_ticks = 5

// `version` is 0 until it has had something to say.
pub type Bulletin {
  subjects: List<PanelId> = [],
  unwitnessed: List<PanelId> = [],
  weak: List<PanelId> = [],
  is_unsteady: Bool = false,
  // In how many of the panel's earlier starts it had something to say.
  series: Size = 0,
  version: Size = 0,
  age: Size = 0,
}

// In how many of the panel's starts it has had something to say.
pub spec fn Bulletin.series_count(self) -> Int { @series + Int(@version > 0) }

pub fn Bulletin.new() -> Bulletin { Bulletin {} }

// What's left of it after a power cut. The members may still hold a report that it has forgotten,
// and would take a new one for an old one, or for a repeat, if it weren't in a later series.
pub fn Bulletin.restarted(self) -> Bulletin { Bulletin { series: @series + Int(@version > 0) } }

// Call this once a tick. Returns the report on `subjects`, if it should be sent now.
pub fn Bulletin.due(
  edit self,
  membership_number: Size,
  subjects: [PanelId],
  unwitnessed: [PanelId] = [],
  weak: [PanelId] = [],
  is_unsteady: Bool = false,
) -> Report? {
  claim if result is some(report) {
    report.membership_number == membership_number
      and report.subjects == subjects
      and report.unwitnessed == unwitnessed
      and report.weak == weak
      and report.is_unsteady == is_unsteady
  }

  @age += 1
  has_forgotten_report = @series > 0 and @version == 0
  if subjects != @subjects or is_unsteady != @is_unsteady or has_forgotten_report {
    self = Bulletin {
      subjects,
      unwitnessed,
      weak,
      is_unsteady,
      series: @series,
      version: @version + 1,
    }
  } else if unwitnessed != @unwitnessed or weak != @weak {
    // That changes no tally, so it can wait for the next repeat.
    self = Bulletin { ..self, unwitnessed, weak, version: @version + 1 }
  }

  if @version == 0 or (@age >= burst_ticks and @age % repeat_ticks != 0) { return none }
  Report {
    membership_number,
    series: @series,
    version: @version,
    subjects,
    unwitnessed,
    weak,
    is_unsteady,
  }
}
