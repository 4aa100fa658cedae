// An observer's view of its subjects, from one probe of each at every tick.
import ./contact { Contact }
import ./membership { PanelId }

// A subject is down after this many probes in a row go unanswered, and up again after this many in
// a row are answered. So a link that drops the odd packet is left alone, and a bad one stays down.
pub const streak_to_change = 5

// A seconded report stands until this many in a row are answered, so that a link which is only
// somewhat flaky stays down until the whole group has settled.
const streak_to_clear_seconded = 15

// Five misses in a row count as witnessed for this many probes at most. An observer with poor links
// seldom gets five answers in a row, and would go on reporting a loss that ended minutes ago.
const max_witnessed_ticks = 25

// A report is weak while its subject has answered most of this many probes. That tells a mended
// panel from a flaky one far sooner than a streak does, if every link loses the odd packet.
const recent_probes = 5

// It's weak too if its observer has just lost touch or got back, until this many probes in a row
// are missed. That's more than a short outage of each can add up to.
const streak_to_be_sure = 2 * streak_to_change

type Link {
  is_down: Bool = false,
  is_seconded: Bool = false,
  // For how much longer this observer's own probes show it to be down, seconded or not.
  witnessed_ticks: Size = 0,
  is_answered: Bool = false,
  // How many probes in a row have been answered, or missed.
  answers: Size = 0,
  misses: Size = 0,
  // Which of the recent probes were missed, newest first.
  recent_misses: [Bool; recent_probes] = [false; recent_probes],
}

pub type Watch { links: Map<PanelId, Link>, contact: Contact }

pub spec fn Watch.is_down(self, subject: PanelId) -> Bool {
  @links.get(subject) is some(link) and link.is_down
}

// It has probed `subject` in this round, and has had no answer.
pub spec fn Watch.is_awaiting(self, subject: PanelId) -> Bool {
  @links.get(subject) is some(link) and not link.is_answered
}

pub fn Watch.new() -> Watch { Watch { links: Map(), contact: Contact() } }

// Scores the last round of probes, and begins one for `subjects`. It forgets any other panel.
// The first `usual_count` are its usual subjects, and for the rest it's a stand-in.
pub fn Watch.begin_round(edit self, subjects: [PanelId], usual_count: Size) {
  claim every id: PanelId {
    if @is_down(id) or @has_doubt(id) { (old self).is_down(id) or (old self).is_awaiting(id) }
  }

  claim every id: PanelId {
    if @is_awaiting(id) { subjects.has(id) }
  }

  answers = @links.map((_, link) => link.is_answered)
  @contact.note_round(answers.first_items(usual_count))

  var links = Map<PanelId, Link>()
  for subject in subjects {
    links[subject] = if @links.get(subject) is some(link) { link.scored(@contact) } else { Link {} }
  }

  @links = links
}

pub fn Watch.note_answer(edit self, subject: PanelId) {
  if edit @links.get(subject) is some(link) { link.is_answered = true }
}

// True if the subject counts as up, but didn't answer the last probe.
pub fn Watch.has_doubt(self, subject: PanelId) -> Bool {
  @links.get(subject) is some(link) and not link.is_down and link.misses > 0
}

// Takes other observers' word that a subject is down.
pub fn Watch.second(edit self, subject: PanelId) {
  claim every id: PanelId { id == subject or @is_down(id) == (old self).is_down(id) }
  claim every id: PanelId { @is_awaiting(id) == (old self).is_awaiting(id) }

  if edit @links.get(subject) is some(link) and not link.is_down {
    link = Link { ..link, is_down: true, is_seconded: true }
  }
}

// Takes back its report on a subject that answered the last probe, unless it has witnessed that one
// itself.
pub fn Watch.withdraw(edit self, subject: PanelId) {
  claim every id: PanelId {
    if @is_down(id) { (old self).is_down(id) }
  }

  claim every id: PanelId { @is_awaiting(id) == (old self).is_awaiting(id) }

  if edit @links.get(subject) is some(link) and link.is_unwitnessed() and link.answers > 0 {
    link = Link { ..link, is_down: false, is_seconded: false }
  }
}

pub fn Watch.down(self) -> List<PanelId> {
  claim every subject in result { @is_down(subject) }

  @links.filter_map((subject, link) => if link.is_down { subject } else { none })
}

pub fn Watch.unwitnessed(self) -> List<PanelId> {
  @links.filter_map((subject, link) => if link.is_unwitnessed() { subject } else { none })
}

pub fn Watch.weak(self) -> List<PanelId> {
  @links.filter_map((subject, link) => if link.is_weak(@contact) { subject } else { none })
}

fn Link.is_unwitnessed(self) -> Bool { @is_down and @witnessed_ticks == 0 }

fn Link.is_weak(self, contact: Contact) -> Bool {
  is_answering = 2 * @recent_misses.count(is_missed => is_missed) < recent_probes
  @is_down and (is_answering or (contact.has_just_changed() and @misses < streak_to_be_sure))
}

fn Link.scored(self, contact: Contact) -> Link {
  (answers, misses) = if @is_answered { (@answers + 1, 0) } else { (0, @misses + 1) }

  // An observer that's back in touch goes only by what it has missed since. So it clears all of its
  // working subjects at once, and a short gap leaves none of them reported alone.
  is_lost = misses >= streak_to_change and not contact.is_recovering()
  is_back = answers >= streak_to_change or contact.has_just_recovered()
  witnessed_ticks = if is_lost {
    max_witnessed_ticks
  } else if is_back {
    0
  } else {
    max(@witnessed_ticks - 1, 0)
  }

  is_cleared = if @is_seconded { answers >= streak_to_clear_seconded } else { is_back }
  is_down = is_lost or (@is_down and not is_cleared)
  is_seconded = @is_seconded and is_down

  var recent_misses = [not @is_answered; recent_probes]
  for age in 1..recent_probes { recent_misses[age] = @recent_misses[age - 1] }
  Link { is_down, is_seconded, witnessed_ticks, answers, misses, recent_misses }
}
