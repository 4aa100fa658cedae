// Whether an observer's missed probes may be its own fault, from how its usual subjects answer.
import ./watch { streak_to_change }

// It's out of touch in a round in which fewer than a quarter of them answer. `rounds` is for how
// many in a row it has been in touch, or out.
pub type Contact { is_in_touch: Bool = true, rounds: Size = 0 }

pub fn Contact.new() -> Contact { Contact {} }

// Call this once a round, with whether each usual subject answered.
pub fn Contact.note_round(edit self, answers: [Bool]) {
  is_in_touch = 4 * answers.count(is_answered => is_answered) >= answers.size
  self = Contact { is_in_touch, rounds: if is_in_touch == @is_in_touch { @rounds + 1 } else { 1 } }
}

// It has lost touch or got back so lately that a streak of misses began before that.
pub fn Contact.has_just_changed(self) -> Bool { @rounds < streak_to_change }

pub fn Contact.is_recovering(self) -> Bool { @is_in_touch and @has_just_changed() }

// It has been back for just as long as a subject needs to be cleared.
pub fn Contact.has_just_recovered(self) -> Bool { @is_in_touch and @rounds == streak_to_change }
