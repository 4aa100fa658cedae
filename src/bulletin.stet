// What one member has to tell the others under one membership, and when it says so.
import ./membership { PanelId }
import ./reports { Report }

// Packets get lost, so a new report is sent at each of its first few ticks, and now and then after.
// The repeats also keep it from lapsing.
const burst_ticks = 3
const repeat_ticks = 5

pub type Bulletin { last: Report? = none, age: Size = 0 }

pub fn Bulletin.new() -> Bulletin { Bulletin {} }

// Call this once a tick. Brings the report up to date, and returns it if it should be sent now.
pub fn Bulletin.due(edit self, membership_number: Size, take subjects: List<PanelId>) -> Report? {
  claim if result is some(report) { report.subjects == old subjects }

  is_news = if @last is some(last) { last.subjects != subjects } else { not subjects.is_empty() }
  if is_news {
    version = (@last?.version else 0) + 1
    @last = Report { membership_number, version, subjects }
  }

  @age = if is_news { 0 } else { @age + 1 }
  if @age < burst_ticks or @age % repeat_ticks == 0 { @last } else { none }
}
