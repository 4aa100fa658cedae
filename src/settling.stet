// Watches the tallies from tick to tick, and says when a group of failed panels may be proposed.
import ./membership { Group, PanelId }
import ./tally { Tallies, Thresholds }

// A group has to stay the same for this long, so that one which is still forming isn't split, and
// one which is recovering isn't removed.
const settle_ticks = 2

// A disputed panel may have come back. If its switch then dies, it's seconded at the first missed
// probe, while the rest of its group takes five to be reported. So once a disputed panel has held
// up a removal, the group has to stay the same for this long.
const disputed_settle_ticks = 5

// The most ticks at which that wait alone puts off one removal, since a switch that keeps failing
// would restart it forever.
const max_extra_ticks = 14

// No unsettled tally may show that stand-ins are still finding more of a group, if there's little
// or no room between the thresholds or a panel is obscured. Then the group has to outlast their
// reports, which take up to seven ticks, and as many again, in case the fault was mended meanwhile.
const long_settle_ticks = 14

// How long in all an unsettled panel may hold up a removal, before an observer seconds the reports
// on it. One that has no doubt of its own waits far longer, since the panel may just be recovering.
const doubting_patience_ticks = 5
const patience_ticks = 30

// Seconded reports would keep each other alive, so one that isn't witnessed stands only while its
// panel is in question. That's while it's witnessed, and for this many ticks after. Those at which
// it's in a group with a firm failure don't count, or mildly flaky panels, which are seldom
// witnessed, would never all be settled at once.
const question_ticks = 15

pub type Settling {
  member_count: Size,
  needed_ticks: Size,
  group: Group = [],
  unchanged_ticks: Size = 0,
  // The panels that have dropped out of the group before, and the ticks since any other came or
  // went.
  waverers: Set<PanelId> = Set(),
  steady_ticks: Size = 0,
  // The last removal that was waiting, and for how many ticks each panel has held it up.
  waiting: Group = [],
  held_up_ticks: Map<PanelId, Int> = Map(),
  // Whether a disputed panel has held it up for longer than it would have waited anyway, and how
  // many chances to propose it have been passed up for that reason.
  is_disputed: Bool = false,
  extra_ticks: Size = 0,
  // For how many of its ticks each panel has been obscured.
  obscured_ticks: Map<PanelId, Int> = Map(),
  // The panels that are in question, and for how many more ticks.
  questions: Map<PanelId, Int> = Map(),
}
  claim every _, ticks in @held_up_ticks { ticks >= 0 }

pub fn Settling.new(member_count: Size, thresholds: Thresholds) -> Settling {
  is_narrow = thresholds.high - thresholds.low <= 1
  Settling { member_count, needed_ticks: if is_narrow { long_settle_ticks } else { settle_ticks } }
}

pub spec fn Settling.held_up(self, panel: PanelId) -> Int { @held_up_ticks.get(panel) else 0 }

// True if the panel's tally reached the high threshold at the last tick.
pub fn Settling.has_failed(self, panel: PanelId) -> Bool { @group.has(panel) }

pub fn Settling.is_in_question(self, panel: PanelId) -> Bool { @questions.has(panel) }

// Call this once a tick. Returns the removal to propose, if there is one.
pub fn Settling.review(edit self, tallies: Tallies) -> Group? {
  claim if result is some(group) {
    group == tallies.failed
      and not group.is_empty()
      and tallies.unsettled.is_empty()
      and tallies.has_firm_failure
  }

  claim every id: PanelId {
    @held_up(id)
      <= (old self).held_up(id) + Int(tallies.unsettled.has(id) and not tallies.failed.is_empty())
  }

  // A removal that's called off leaves nothing behind, so that it uses up no later one's wait.
  is_called_off = not @waiting.is_empty() and @waiting.all(panel => tallies.is_below_low(panel))
  if is_called_off {
    self = Settling { member_count: @member_count, needed_ticks: @needed_ticks }
  }

  @review_questions(tallies)
  @follow(tallies.failed)
  @forgive_waverers(tallies)
  if not @has_removal(tallies) { return none }

  @waiting = tallies.failed
  count_each(edit @held_up_ticks, tallies.unsettled)
  if tallies.disputed.any(panel => @held_up_ticks[panel] > settle_ticks) { @is_disputed = true }
  for panel in tallies.obscured { @obscured_ticks.increment(panel) }
  if tallies.obscured.any(panel => @obscured_ticks[panel] <= long_settle_ticks) { return none }

  is_steady = @unchanged_ticks >= settle_ticks and @steady_ticks >= @needed_ticks
  if not tallies.unsettled.is_empty() or not is_steady or not tallies.has_firm_failure {
    return none
  }

  if @is_disputed and @steady_ticks < disputed_settle_ticks and @extra_ticks < max_extra_ticks {
    @extra_ticks += 1
    return none
  }

  @group
}

// A panel that's no longer in question has recovered, so its hold-up is forgotten.
fn Settling.review_questions(edit self, tallies: Tallies) {
  claim every id: PanelId { @held_up(id) <= (old self).held_up(id) }

  for panel, edit ticks in @questions {
    if not (tallies.has_firm_failure and tallies.failed.has(panel)) { ticks -= 1 }
  }

  for panel in tallies.witnessed { @questions[panel] = question_ticks }
  @questions.retain((_, ticks) => ticks > 0)
  @held_up_ticks.retain((panel, _) => @questions.has(panel))
}

// A flaky panel may come and go forever, so it restarts the longer wait only the first time each
// way.
fn Settling.follow(edit self, failed: Group) {
  @unchanged_ticks += 1
  @steady_ticks += 1
  if failed == @group { return }

  (earlier, later) = (Set.of(@group), Set.of(failed))
  (joined, left) = (later.difference(earlier), earlier.difference(later))
  if not @waverers.has_all(joined) or not @waverers.has_all(left) { @steady_ticks = 0 }
  @waverers = if failed.is_empty() { Set() } else { @waverers.union(left) }
  @unchanged_ticks = 0
  @group = failed
}

// If one waverer has recovered, the rest may have come back with it, and their next failure is a
// new one. That can't be told with close thresholds, since flaky panels keep crossing both.
fn Settling.forgive_waverers(edit self, tallies: Tallies) {
  if @needed_ticks == long_settle_ticks { return }
  if @waverers.any(panel => tallies.is_below_low(panel)) { @waverers = Set() }
}

fn count_each(edit counts: Map<PanelId, Int>, panels: [PanelId]) {
  proved require panels.all_distinct(id => id)
  claim every id: PanelId {
    (counts.get(id) else 0) == ((old counts).get(id) else 0) + Int(panels.has(id))
  }

  for panel in panels { counts.get_or_insert(panel, 0) += 1 }
}

// The panels that have held up a removal for too long. Once their observers all report them, they
// settle above the high threshold. An observer with no doubt keeps one there just while it's
// witnessed.
pub fn Settling.stragglers(
  self,
  tallies: Tallies,
  has_doubt: fn(PanelId) -> Bool,
) -> List<PanelId> {
  claim every panel in result {
    has_doubt(panel) or (@held_up(panel) >= 30 and tallies.witnessed.has(panel))
  }

  // After a mend, the panels that recover last would hold up each other's removal.
  if not @has_removal(tallies) or not tallies.has_firm_failure { return [] }

  @held_up_ticks.filter_map((panel, ticks) => {
    is_doubted =
      ticks >= doubting_patience_ticks and tallies.unsettled.has(panel) and has_doubt(panel)
    is_overdue = ticks >= patience_ticks and tallies.witnessed.has(panel)
    if is_doubted or is_overdue { panel } else { none }
  })
}

// A panel that has lost half of the building or more is itself on the wrong side of the fault. If
// it proposed, its removal could be decided once the fault was mended.
fn Settling.has_removal(self, tallies: Tallies) -> Bool {
  not tallies.failed.is_empty()
    and 2 * (tallies.failed.size + tallies.unsettled.size) < @member_count
}
