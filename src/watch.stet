// An observer's view of its subjects, from one probe of each at every tick.
import ./membership { PanelId }

// A subject is down after this many probes in a row go unanswered, and up again after this many in
// a row are answered. So a link that drops the odd packet is left alone, and a bad one stays down.
const streak_to_change = 5

// A seconded report takes this many answers to withdraw, so that a link which is only somewhat
// flaky stays down until the whole group has settled.
const streak_to_clear_seconded = 15

type Link {
  is_down: Bool = false,
  is_seconded: Bool = false,
  is_answered: Bool = false,
  // How many probes in a row have contradicted `is_down`.
  streak: Size = 0,
}

pub type Watch { links: Map<PanelId, Link> }

pub spec fn Watch.is_down(self, subject: PanelId) -> Bool {
  @links.get(subject) is some(link) and link.is_down
}

// It has probed `subject` in this round, and has had no answer.
pub spec fn Watch.is_awaiting(self, subject: PanelId) -> Bool {
  @links.get(subject) is some(link) and not link.is_answered
}

pub fn Watch.new() -> Watch { Watch { links: Map() } }

// Scores the last round of probes, and begins one for `subjects`. It forgets any other panel.
pub fn Watch.begin_round(edit self, subjects: [PanelId]) {
  claim every id: PanelId {
    if @is_down(id) or @has_doubt(id) { (old self).is_down(id) or (old self).is_awaiting(id) }
  }

  claim every id: PanelId {
    if @is_awaiting(id) { subjects.has(id) }
  }

  var links = Map<PanelId, Link>()
  for subject in subjects {
    links[subject] = if @links.get(subject) is some(link) { link.scored() } else { Link {} }
  }

  @links = links
}

pub fn Watch.note_answer(edit self, subject: PanelId) {
  if edit @links.get(subject) is some(link) { link.is_answered = true }
}

// True if the subject counts as up, but didn't answer the last probe.
pub fn Watch.has_doubt(self, subject: PanelId) -> Bool {
  @links.get(subject) is some(link) and not link.is_down and link.streak > 0
}

// Takes other observers' word that a subject is down.
pub fn Watch.second(edit self, subject: PanelId) {
  claim every id: PanelId { id == subject or @is_down(id) == (old self).is_down(id) }
  claim every id: PanelId { @is_awaiting(id) == (old self).is_awaiting(id) }

  if edit @links.get(subject) is some(link) and not link.is_down {
    link = Link { is_down: true, is_seconded: true, is_answered: link.is_answered }
  }
}

pub fn Watch.down(self) -> List<PanelId> {
  claim every subject in result { @is_down(subject) }

  @links.filter_map((subject, link) => if link.is_down { subject } else { none })
}

fn Link.scored(self) -> Link {
  streak = if @is_answered == @is_down { @streak + 1 } else { 0 }
  needed = if @is_seconded { streak_to_clear_seconded } else { streak_to_change }
  if streak < needed { return Link { ..self, is_answered: false, streak } }
  Link { is_down: not @is_down }
}
