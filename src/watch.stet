// An observer's view of its subjects, from one probe of each at every tick.
import ./membership { PanelId }

// A subject is down after this many probes in a row go unanswered, and up again after this many in
// a row are answered. So a link that drops the odd packet is left alone, and a bad one stays down.
const streak_to_change = 5

// A seconded report stands until this many in a row are answered, so that a link which is only
// somewhat flaky stays down until the whole group has settled.
const streak_to_clear_seconded = 15

// Five misses in a row count as witnessed for this many probes at most. An observer with poor links
// seldom gets five answers in a row, and would go on reporting a loss that ended minutes ago.
const max_witnessed_ticks = 25

// A report is weak while its subject has answered most of this many probes. That tells a mended
// panel from a flaky one far sooner than a streak does, if every link loses the odd packet.
const recent_probes = 5

type Link {
  is_down: Bool = false,
  is_seconded: Bool = false,
  // For how much longer this observer's own probes show it to be down, seconded or not.
  witnessed_ticks: Size = 0,
  is_answered: Bool = false,
  // How many probes in a row have been answered, or missed.
  answers: Size = 0,
  misses: Size = 0,
  // Which of the recent probes were missed, newest first.
  recent_misses: [Bool; recent_probes] = [false; recent_probes],
}

pub type Watch { links: Map<PanelId, Link> }

pub spec fn Watch.is_down(self, subject: PanelId) -> Bool {
  @links.get(subject) is some(link) and link.is_down
}

// It has probed `subject` in this round, and has had no answer.
pub spec fn Watch.is_awaiting(self, subject: PanelId) -> Bool {
  @links.get(subject) is some(link) and not link.is_answered
}

pub fn Watch.new() -> Watch { Watch { links: Map() } }

// Scores the last round of probes, and begins one for `subjects`. It forgets any other panel.
pub fn Watch.begin_round(edit self, subjects: [PanelId]) {
  claim every id: PanelId {
    if @is_down(id) or @has_doubt(id) { (old self).is_down(id) or (old self).is_awaiting(id) }
  }

  claim every id: PanelId {
    if @is_awaiting(id) { subjects.has(id) }
  }

  var links = Map<PanelId, Link>()
  for subject in subjects {
    links[subject] = if @links.get(subject) is some(link) { link.scored() } else { Link {} }
  }

  @links = links
}

pub fn Watch.note_answer(edit self, subject: PanelId) {
  if edit @links.get(subject) is some(link) { link.is_answered = true }
}

// True if the subject counts as up, but didn't answer the last probe.
pub fn Watch.has_doubt(self, subject: PanelId) -> Bool {
  @links.get(subject) is some(link) and not link.is_down and link.misses > 0
}

// Takes other observers' word that a subject is down.
pub fn Watch.second(edit self, subject: PanelId) {
  claim every id: PanelId { id == subject or @is_down(id) == (old self).is_down(id) }
  claim every id: PanelId { @is_awaiting(id) == (old self).is_awaiting(id) }

  if edit @links.get(subject) is some(link) and not link.is_down {
    link = Link { ..link, is_down: true, is_seconded: true }
  }
}

// Takes back its report on a subject that answered the last probe, unless it has witnessed that one
// itself.
pub fn Watch.withdraw(edit self, subject: PanelId) {
  claim every id: PanelId {
    if @is_down(id) { (old self).is_down(id) }
  }

  claim every id: PanelId { @is_awaiting(id) == (old self).is_awaiting(id) }

  if edit @links.get(subject) is some(link) and link.is_unwitnessed() and link.answers > 0 {
    link = Link { ..link, is_down: false, is_seconded: false }
  }
}

pub fn Watch.down(self) -> List<PanelId> {
  claim every subject in result { @is_down(subject) }

  @links.filter_map((subject, link) => if link.is_down { subject } else { none })
}

pub fn Watch.unwitnessed(self) -> List<PanelId> {
  @links.filter_map((subject, link) => if link.is_unwitnessed() { subject } else { none })
}

pub fn Watch.weak(self) -> List<PanelId> {
  @links.filter_map((subject, link) => if link.is_weak() { subject } else { none })
}

fn Link.is_unwitnessed(self) -> Bool { @is_down and @witnessed_ticks == 0 }

fn Link.is_weak(self) -> Bool {
  @is_down and 2 * @recent_misses.count(is_missed => is_missed) < recent_probes
}

fn Link.scored(self) -> Link {
  (answers, misses) = if @is_answered { (@answers + 1, 0) } else { (0, @misses + 1) }
  is_lost = misses >= streak_to_change
  is_back = answers >= streak_to_change
  witnessed_ticks = if is_lost {
    max_witnessed_ticks
  } else if is_back {
    0
  } else {
    max(@witnessed_ticks - 1, 0)
  }

  needed = if @is_seconded { streak_to_clear_seconded } else { streak_to_change }
  is_down = is_lost or (@is_down and answers < needed)
  is_seconded = @is_seconded and is_down

  var recent_misses = [not @is_answered; recent_probes]
  for age in 1..recent_probes { recent_misses[age] = @recent_misses[age - 1] }
  Link { is_down, is_seconded, witnessed_ticks, answers, misses, recent_misses }
}
