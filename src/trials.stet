// A sponsor's view of the removed panels that have asked it to vouch for them, from one probe of
// each at every tick.
import ./membership { PanelId }

// Each missed probe has to be made up for by this many answered ones.
const debt_per_miss = 3

// A trial fails at this debt, which five misses in a row always reach.
const failing_debt = 5 * debt_per_miss

type Trial {
  is_answered: Bool = false,
  debt: Size = 0,
  // How many probes have been scored, beginning with the first that was answered.
  age: Size = 0,
  // The ticks from that probe to the last one that left no debt.
  served: Size = 0,
}

pub type Trials {
  asking: Set<PanelId>,
  running: Map<PanelId, Trial>,
  // The panels whose trials have failed, and that haven't been refused yet.
  failed: Set<PanelId>,
}

pub fn Trials.new() -> Trials { Trials { asking: Set(), running: Map(), failed: Set() } }

// The panel's trial begins with the next round, unless it has one already. Returns false for its
// first request after a failed one, since the fault may be in this sponsor's own links.
pub fn Trials.admit(edit self, panel: PanelId) -> Bool {
  if @failed.swap_remove(panel) { return false }
  @asking.add(panel)
  true
}

pub fn Trials.note_answer(edit self, panel: PanelId) {
  if edit @running.get(panel) is some(trial) { trial.is_answered = true }
}

// Scores the last round of probes, and returns the panels to probe in this one.
pub fn Trials.begin_round(edit self) -> List<PanelId> {
  var running = Map<PanelId, Trial>()
  for panel, trial in @running {
    if trial.scored() is some(scored) { running[panel] = scored } else { @failed.add(panel) }
  }

  for panel in @asking {
    if not @running.has(panel) { running[panel] = Trial {} }
  }

  @asking = Set()
  @running = running
  @running.keys()
}

// For how many ticks the panel has answered.
pub fn Trials.served(self, panel: PanelId) -> Size { @running.get(panel)?.served else 0 }

// Returns none if the trial has failed.
fn Trial.scored(self) -> Trial? {
  debt = if @is_answered { max(@debt - 1, 0) } else { @debt + debt_per_miss }
  if debt >= failing_debt { return none }

  age = if @is_answered or @age > 0 { @age + 1 } else { 0 }
  Trial { debt, age, served: if debt == 0 { @age } else { @served } }
}
