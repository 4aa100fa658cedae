// For how long each unsettled panel has held up a removal, and when to second the reports on it.
import ./membership { PanelId }
import ./tally { Tallies }

// How long in all an unsettled panel may hold up a removal, before an observer seconds the reports
// on it. One that has no doubt of its own waits far longer, since the panel may just be recovering.
const doubting_patience_ticks = 5
const patience_ticks = 30

// Seconded reports would keep each other alive, so one that isn't witnessed stands only while its
// panel is in question. That's while it's witnessed, and for this many ticks after. Those at which
// it's in a group with a firm failure don't count, or mildly flaky panels, which are seldom
// witnessed, would never all be settled at once.
const question_ticks = 15

pub type HoldUps {
  ticks: Map<PanelId, Int> = Map(),
  // The panels that are in question, and for how many more ticks.
  questions: Map<PanelId, Int> = Map(),
}
  claim every _, ticks in @ticks { ticks >= 0 }

pub fn HoldUps.new() -> HoldUps { HoldUps {} }

// For how many ticks the panel has held up the removal.
pub spec fn HoldUps.ticks_of(self, panel: PanelId) -> Int { @ticks.get(panel) else 0 }

// The panel has to be one that was counted at this tick.
pub fn HoldUps.is_longer_than(self, panel: PanelId, ticks: Int) -> Bool { @ticks[panel] > ticks }

pub fn HoldUps.is_in_question(self, panel: PanelId) -> Bool { @questions.has(panel) }

// Call this once a tick. A panel that's no longer in question has recovered, so its hold-up is
// forgotten.
pub fn HoldUps.review_questions(edit self, tallies: Tallies) {
  claim every id: PanelId { @ticks_of(id) <= (old self).ticks_of(id) }

  for panel, edit ticks in @questions {
    if not (tallies.has_firm_failure and tallies.failed.has(panel)) { ticks -= 1 }
  }

  for panel in tallies.witnessed { @questions[panel] = question_ticks }
  @questions.retain((_, ticks) => ticks > 0)
  @ticks.retain((panel, _) => @questions.has(panel))
}

// Call this at each tick at which a removal is waiting.
pub fn HoldUps.count(edit self, unsettled: [PanelId]) {
  proved require unsettled.all_distinct(id => id)
  claim every id: PanelId {
    @ticks_of(id) == (old self).ticks_of(id) + Int(unsettled.has(id))
  }

  for panel in unsettled { @ticks.get_or_insert(panel, 0) += 1 }
}

// The panels that have held up a removal for too long. Once their observers all report them, they
// settle above the high threshold. An observer with no doubt keeps one there just while it's
// witnessed.
pub fn HoldUps.stragglers(self, tallies: Tallies, has_doubt: fn(PanelId) -> Bool) -> List<PanelId> {
  claim every panel in result {
    has_doubt(panel) or (@ticks_of(panel) >= 30 and tallies.witnessed.has(panel))
  }

  @ticks.filter_map((panel, ticks) => {
    is_doubted =
      ticks >= doubting_patience_ticks and tallies.unsettled.has(panel) and has_doubt(panel)
    is_overdue = ticks >= patience_ticks and tallies.witnessed.has(panel)
    if is_doubted or is_overdue { panel } else { none }
  })
}
