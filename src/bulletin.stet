// What one member has to tell the others under one membership, and when it says so.
import ./membership { PanelId }
import ./reports { Report }

// Packets get lost, so a new report is sent at each of its first few ticks, and now and then after.
// The repeats also keep it from lapsing.
const burst_ticks = 3
pub const repeat_ticks = 5

// `version` is 0 until it has had something to say.
pub type Bulletin {
  subjects: List<PanelId> = [],
  unwitnessed: List<PanelId> = [],
  version: Size = 0,
  age: Size = 0,
}

pub fn Bulletin.new() -> Bulletin { Bulletin {} }

// Call this once a tick. Returns the report on `subjects`, if it should be sent now.
pub fn Bulletin.due(
  edit self,
  membership_number: Size,
  subjects: [PanelId],
  unwitnessed: [PanelId] = [],
) -> Report? {
  claim if result is some(report) {
    report.membership_number == membership_number
      and report.subjects == subjects
      and report.unwitnessed == unwitnessed
  }

  @age += 1
  if subjects != @subjects {
    self = Bulletin { subjects, unwitnessed, version: @version + 1 }
  } else if unwitnessed != @unwitnessed {
    // That changes no tally, so it can wait for the next repeat.
    self = Bulletin { ..self, unwitnessed, version: @version + 1 }
  }

  if @version == 0 or (@age >= burst_ticks and @age % repeat_ticks != 0) { return none }
  Report { membership_number, version: @version, subjects, unwitnessed }
}
