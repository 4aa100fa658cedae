// Watches the tallies from tick to tick, and says when a group of failed panels may be proposed.
import ./hold_ups { HoldUps }
import ./membership { Group, PanelId }
import ./stillness { Stillness }
import ./tally { Tallies, Thresholds }

// A group has to stay the same for this long, so that one which is still forming isn't split, and
// one which is recovering isn't removed.
const settle_ticks = 2

// No unsettled tally may show that stand-ins are still finding more of a group, if the thresholds
// are close or a panel is obscured. Then the group has to outlast their reports, which take up to
// seven ticks, and as many again, in case the fault was mended meanwhile.
const stand_in_ticks = 14

pub type Settling {
  member_count: Size,
  // They're equal or one apart.
  has_close_thresholds: Bool,
  // The last removal that was waiting. All the waits below start again if it's called off.
  removal: Group = [],
  stillness: Stillness = Stillness(),
  hold_ups: HoldUps = HoldUps(),
  obscured_wait: ObscuredWait = ObscuredWait {},
  dispute_wait: DisputeWait = DisputeWait {},
}

pub fn Settling.new(member_count: Size, thresholds: Thresholds) -> Settling {
  Settling { member_count, has_close_thresholds: thresholds.high - thresholds.low <= 1 }
}

pub spec fn Settling.held_up(self, panel: PanelId) -> Int { @hold_ups.ticks_of(panel) }

// True if the panel's tally reached the high threshold at the last tick.
pub fn Settling.has_failed(self, panel: PanelId) -> Bool { @stillness.group.has(panel) }

pub fn Settling.is_in_question(self, panel: PanelId) -> Bool { @hold_ups.is_in_question(panel) }

// Call this once a tick. Returns the removal to propose, if there is one.
pub fn Settling.review(edit self, tallies: Tallies) -> Group? {
  claim if result is some(group) {
    group == tallies.failed
      and not group.is_empty()
      and tallies.unsettled.is_empty()
      and tallies.has_firm_failure
  }

  claim every id: PanelId {
    @held_up(id)
      <= (old self).held_up(id) + Int(tallies.unsettled.has(id) and not tallies.failed.is_empty())
  }

  @follow(tallies)
  if tallies.failed.is_empty() or @has_lost_half(tallies) { return none }

  @count_waiting_tick(tallies)
  is_ready = tallies.unsettled.is_empty()
    and tallies.has_firm_failure
    and @has_stayed_the_same()
    and @obscured_wait.is_over(tallies.obscured)

  // The dispute comes last, since it counts the chances that nothing else stood in the way of.
  if not is_ready or @dispute_wait.passes_up_chance(@stillness) { return none }
  tallies.failed
}

// The panels whose reports an observer should second. It has a doubt about those that didn't answer
// its last probe.
pub fn Settling.stragglers(
  self,
  tallies: Tallies,
  has_doubt: fn(PanelId) -> Bool,
) -> List<PanelId> {
  claim every panel in result {
    has_doubt(panel) or (@held_up(panel) >= 30 and tallies.witnessed.has(panel))
  }

  // After a mend, the panels that recover last would hold up each other's removal.
  if not tallies.has_firm_failure or @has_lost_half(tallies) { return [] }
  @hold_ups.stragglers(tallies, has_doubt)
}

// What it keeps track of at every tick, whether or not a removal is waiting.
fn Settling.follow(edit self, tallies: Tallies) {
  // A removal that's called off leaves nothing behind, so that it uses up no later one's wait.
  is_called_off = not @removal.is_empty() and @removal.all(panel => tallies.is_below_low(panel))
  if is_called_off {
    self = Settling { member_count: @member_count, has_close_thresholds: @has_close_thresholds }
  }

  @hold_ups.review_questions(tallies)
  @stillness.follow(tallies.failed)

  // Flaky panels keep crossing close thresholds, so there a drop below both shows no recovery.
  if not @has_close_thresholds { @stillness.forgive_waverers(tallies) }
}

fn Settling.count_waiting_tick(edit self, tallies: Tallies) {
  @removal = tallies.failed
  @hold_ups.count(tallies.unsettled)
  @obscured_wait.count(tallies.obscured)
  @dispute_wait.note(tallies.disputed, @hold_ups)
}

// Nobody proposes to remove half of the members or more. A panel that has lost that many is itself
// on the wrong side of the fault, and its removal could be decided once the fault was mended.
fn Settling.has_lost_half(self, tallies: Tallies) -> Bool {
  2 * (tallies.failed.size + tallies.unsettled.size) >= @member_count
}

fn Settling.has_stayed_the_same(self) -> Bool {
  @stillness.ticks >= settle_ticks
    and (not @has_close_thresholds or @stillness.ticks_apart_from_waverers >= stand_in_ticks)
}

// The wait for stand-ins to probe the obscured panels. It has for how many ticks each has been so.
type ObscuredWait { ticks: Map<PanelId, Int> = Map() }

fn ObscuredWait.count(edit self, obscured: [PanelId]) {
  for panel in obscured { @ticks.increment(panel) }
}

fn ObscuredWait.is_over(self, obscured: [PanelId]) -> Bool {
  obscured.all(panel => @ticks[panel] > stand_in_ticks)
}

// A disputed panel may have come back. If its switch then dies, it's seconded at the first missed
// probe, while the rest of its group takes five to be reported. So once a disputed panel has held
// up a removal, the group has to stay the same for this long.
const disputed_settle_ticks = 5

// A switch that keeps failing would restart that wait forever, so it costs a removal at most this
// many chances to be proposed.
const max_chances_passed_up = 14

type DisputeWait { has_begun: Bool = false, chances_passed_up: Size = 0 }

// The wait begins once a disputed panel has held the removal up for longer than it would have
// waited anyway.
fn DisputeWait.note(edit self, disputed: [PanelId], hold_ups: HoldUps) {
  if disputed.any(panel => hold_ups.is_longer_than(panel, settle_ticks)) { @has_begun = true }
}

// Call this when the removal is otherwise ready. Returns true if it has to wait all the same.
fn DisputeWait.passes_up_chance(edit self, stillness: Stillness) -> Bool {
  is_waiting = @has_begun
    and stillness.ticks_apart_from_waverers < disputed_settle_ticks
    and @chances_passed_up < max_chances_passed_up
  if is_waiting { @chances_passed_up += 1 }
  is_waiting
}
