// A sponsor's view of the removed panels that have asked it to vouch for them, from one probe of
// each at every tick.
import ./membership { PanelId }
import ./rules { has_answered_for, has_no_five_misses }

// Each missed probe has to be made up for by this many answered ones.
const debt_per_miss = 3

// A trial fails at this debt, which five misses in a row always reach.
const failing_debt = 5 * debt_per_miss

type Trial {
  is_answered: Bool = false,
  debt: Size = 0,
  // How many probes have been scored, beginning with the first that was answered.
  age: Size = 0,
  // The ticks from that probe to the last one that left no debt.
  served: Size = 0,
  // Whether each probe that has been scored was answered.
  answers: ProofOnly<List<Bool>> = proof_only([]),
}
  claim @age <= @answers.size and (@age == 0 or @answers[@answers.size - @age])
  claim @served == 0 or (@served < @age and @answers[@answers.size - @age + @served])
  claim has_no_five_misses(@answers)
  // Its debt covers the misses since the last answer.
  claim @answers.size <= @debt / debt_per_miss or any at in 0..@answers.size {
    @answers[at] and @answers.size - 1 - at <= @debt / debt_per_miss
  }

pub type Trials {
  asking: Set<PanelId>,
  running: Map<PanelId, Trial>,
  // The panels whose trials have failed, and that haven't been refused yet.
  failed: Set<PanelId>,
}

// Whether `panel` answered each probe of its trial, up to the last round.
pub spec fn Trials.answers(self, panel: PanelId) -> [Bool] {
  if @running.get(panel) is some(trial) { trial.answers } else { [] }
}

// It has had an answer from `panel` in this round.
pub spec fn Trials.has_answer(self, panel: PanelId) -> Bool {
  @running.get(panel) is some(trial) and trial.is_answered
}

// It's one round on from `earlier`. Each trial has that round's outcome, or has no history at all.
pub spec fn Trials.is_round_after(self, earlier: Trials) -> Bool {
  every id: PanelId {
    not @has_answer(id)
      and (@answers(id).is_empty()
        or @answers(id) == earlier.answers(id) + [earlier.has_answer(id)])
  }
}

pub fn Trials.new() -> Trials { Trials { asking: Set(), running: Map(), failed: Set() } }

// The panel's trial begins with the next round, unless it has one already. Returns false for its
// first request after a failed one, since the fault may be in this sponsor's own links.
pub fn Trials.admit(edit self, panel: PanelId) -> Bool {
  if @failed.swap_remove(panel) { return false }
  @asking.add(panel)
  true
}

pub fn Trials.note_answer(edit self, panel: PanelId) {
  if edit @running.get(panel) is some(trial) { trial.is_answered = true }
}

// Scores the last round of probes, and returns the panels to probe in this one.
pub fn Trials.begin_round(edit self) -> List<PanelId> {
  claim @is_round_after(old self)

  var running = Map<PanelId, Trial>()
  for panel, trial in @running {
    if trial.scored() is some(scored) { running[panel] = scored } else { @failed.add(panel) }
  }

  for panel in @asking {
    if not @running.has(panel) { running[panel] = Trial {} }
  }

  @asking = Set()
  @running = running
  @running.keys()
}

// For how many ticks the panel has answered.
pub fn Trials.served(self, panel: PanelId) -> Size {
  claim result == 0 or has_answered_for(@answers(panel), result)

  @running.get(panel)?.served else 0
}

// Returns none if the trial has failed.
fn Trial.scored(self) -> Trial? {
  claim if result is some(next) {
    next.answers == @answers + [@is_answered] and not next.is_answered
  }

  debt = if @is_answered { max(@debt - 1, 0) } else { @debt + debt_per_miss }
  if debt >= failing_debt { return none }

  age = if @is_answered or @age > 0 { @age + 1 } else { 0 }
  served = if debt == 0 { @age } else { @served }
  Trial { debt, age, served, answers: proof_only(@answers + [@is_answered]) }
}
