// The notice that one member has for the others under one membership, and when it sends it.
import ./membership { PanelId }
import ./notice { Notice, Remarks }

// Packets get lost, so news is sent at each of its first few ticks, and now and then after. The
// repeats also keep it from lapsing.
const burst_ticks = 3
pub const repeat_ticks = 5

pub type Bulletin<T: Remarks> {
  // Its version is 0 until there has been something to say. Its series is in how many of the
  // panel's earlier starts there was.
  pub readonly notice: Notice<T>,
  // The ticks since the last news.
  age: Size = 0,
}

// In how many of the panel's starts it has had something to say.
pub spec fn Bulletin.series_count(self) -> Int { @notice.series + Int(@notice.version > 0) }

pub fn Bulletin.new(membership_number: Size, series: Size = 0) -> Bulletin<T> {
  Bulletin { notice: Notice { membership_number, series, version: 0, subjects: [] } }
}

// What's left of it after a power cut. The members may still hold a notice that it has forgotten,
// and would take a new one for an old one, or for a repeat, if it weren't in a later series.
pub fn Bulletin.restarted(self) -> Bulletin<T> {
  Bulletin(@notice.membership_number, @notice.series + Int(@notice.version > 0))
}

// Call this once a tick, with what there is to say. Returns the notice, if it should be sent now.
pub fn Bulletin.due(edit self, subjects: [PanelId], remarks: T = T.blank) -> Notice<T>? {
  claim @notice.membership_number == old @notice.membership_number
  claim if result is some(sent) {
    sent.membership_number == @notice.membership_number
      and sent.subjects == subjects
      and sent.remarks == remarks
  }

  has_forgotten_notice = @notice.series > 0 and @notice.version == 0
  is_news =
    subjects != @notice.subjects or remarks.is_urgent_after(@notice.remarks) or has_forgotten_notice
  @age = if is_news { 0 } else { @age + 1 }
  if is_news or remarks != @notice.remarks {
    @notice = Notice { ..@notice, version: @notice.version + 1, subjects, remarks }
  }

  if @notice.version == 0 or (@age >= burst_ticks and @age % repeat_ticks != 0) { return none }
  @notice
}
