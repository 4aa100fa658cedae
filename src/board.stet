// The notices of one kind that one panel has gathered under one membership.
import ./bulletin { repeat_ticks }
import ./membership { Membership, PanelId }
import ./notice { Notice, Remarks }
import ./rules { names, naming_count }

// A notice lapses unless its author repeats it within this many ticks. Otherwise the last words of
// a dying panel, which reached only some members, would make them disagree for good about who is
// a suspect.
const lapse_ticks = 25

pub type Board<T: Remarks> {
  pub readonly membership: Membership,
  // Each author's newest notice.
  pub readonly latest: Map<PanelId, Notice<T>>,
  // The same, by subject.
  pub readonly authors: Map<PanelId, Set<PanelId>>,
  // Its age, and what that was when each author's newest notice last arrived.
  ticks: Size = 0,
  heard_at: Map<PanelId, Size> = Map(),
}
  // Only the notices of current members are kept, and only those made under this membership.
  claim every author, notice in @latest {
    @membership.ring.has(author) and notice.membership_number == @membership.number
  }
  claim every author: PanelId {
    every subject: PanelId {
      lists(@authors, subject, author) == is_named_in(@latest, author, subject)
    }
  }

spec fn lists(authors: Map<PanelId, Set<PanelId>>, subject: PanelId, author: PanelId) -> Bool {
  authors.get(subject) is some(listed) and listed.has(author)
}

spec fn is_named_in<T: Remarks>(
  latest: Map<PanelId, Notice<T>>,
  author: PanelId,
  subject: PanelId,
) -> Bool {
  latest.get(author) is some(notice) and notice.subjects.has(subject)
}

// The ticks since the notice that it holds from `author` last arrived.
pub fn Board.silence(self, author: PanelId) -> Int { @ticks - (@heard_at.get(author) else 0) }

// A repeat of that notice has gone missing. This allows a tick for delays.
pub fn Board.is_overdue(self, author: PanelId) -> Bool { @silence(author) > repeat_ticks + 1 }

// It's a member's notice under this membership, and newer than any that the board has from it.
pub spec fn Board.lacks(self, author: PanelId, notice: Notice<T>) -> Bool {
  @membership.ring.has(author)
    and notice.membership_number == @membership.number
    and if @latest.get(author) is some(held) { notice.is_newer_than(held) }
}

pub fn Board.new(take membership: Membership) -> Board<T> {
  claim result.latest.is_empty() and result.membership == old membership

  Board { membership, latest: Map(), authors: Map() }
}

// Keeps a notice, unless it's out of date or comes from a stranger.
pub fn Board.record(edit self, author: PanelId, notice: Notice<T>) {
  claim @membership == old @membership
  claim every other: PanelId {
    @latest.get(other)
      == if other == author and (old self).lacks(author, notice) {
        notice
      } else {
        (old @latest).get(other)
      }
  }

  claim if @latest.get(author) == notice and notice.membership_number == @membership.number {
    @silence(author) == 0
  }

  claim every other: PanelId {
    @silence(other) == (old self).silence(other) or (other == author and @silence(other) == 0)
  }

  if notice.membership_number != @membership.number { return }
  if @latest.get(author) is some(earlier) and not notice.is_newer_than(earlier) {
    if not earlier.is_newer_than(notice) { @heard_at[author] = @ticks }
    return
  }

  if not @membership.ring.has(author) { return }

  @heard_at[author] = @ticks
  if @latest.put(author, notice) is some(earlier) {
    unlist(edit @authors, author, earlier.subjects)
  }

  list(edit @authors, author, notice.subjects)
}

// Call this once a tick. Drops the notices that have lapsed.
pub fn Board.age(edit self) {
  claim @membership == old @membership
  claim every author: PanelId {
    @silence(author) == (old self).silence(author) + 1
      and @latest.get(author)
        == if @silence(author) < 25 { (old @latest).get(author) } else { none }
  }

  @ticks += 1
  lapsed = @latest.keys().filter(author => @silence(author) >= lapse_ticks)
  for at, author in lapsed {
    invariant every other: PanelId {
      @latest.get(other) == if lapsed[..at].has(other) { none } else { (old @latest).get(other) }
    }

    if @latest.swap_remove(author) is some(notice) {
      unlist(edit @authors, author, notice.subjects)
    }
  }
}

fn list(edit authors: Map<PanelId, Set<PanelId>>, author: PanelId, subjects: [PanelId]) {
  claim every s: PanelId {
    every o: PanelId {
      lists(authors, s, o) == (lists(old authors, s, o) or (o == author and subjects.has(s)))
    }
  }

  for subject in subjects { authors.get_or_insert(subject, Set()).add(author) }
}

fn unlist(edit authors: Map<PanelId, Set<PanelId>>, author: PanelId, subjects: [PanelId]) {
  claim every s: PanelId {
    every o: PanelId {
      lists(authors, s, o) == (lists(old authors, s, o) and not (o == author and subjects.has(s)))
    }
  }

  for subject in subjects {
    if edit authors.get(subject) is some(listed) { _ = listed.swap_remove(author) }
  }
}

pub fn Board.has_named(self, author: PanelId, subject: PanelId) -> Bool {
  claim result == (@latest.get(author) is some(notice) and notice.subjects.has(subject))

  @authors.get(subject) is some(authors) and authors.has(author)
}

// How many members' notices name `subject`.
pub fn Board.author_count(self, subject: PanelId) -> Size {
  claim result == naming_count(self, subject)

  proof authors_match(self, subject, _ => true)
  if @authors.get(subject) is some(authors) { authors.size } else { 0 }
}

// It makes no difference whether a count is taken from `authors` or from the notices.
pub proof fn authors_match<T: Remarks>(
  board: Board<T>,
  subject: PanelId,
  counts: fn(PanelId) -> Bool,
) {
  spec naming =
    board.membership.ring.filter(member => names(board, member, subject) and counts(member))
  claim naming.size
    == if board.authors.get(subject) is some(listed) { listed.keys().count(counts) } else { 0 }

  listed = board.authors.get(subject) else return
  prove board.membership.ring.all_distinct(id => id)
  prove every id: PanelId { listed.has(id) == names(board, id, subject) } by {
    prove lists(board.authors, subject, id) == is_named_in(board.latest, id, subject)
  }

  same_size(naming, listed.keys().filter(counts))
}

proof fn same_size(one: [PanelId], other: [PanelId]) {
  require one.all_distinct(id => id), other.all_distinct(id => id)
  require every id: PanelId { one.has(id) == other.has(id) }
  claim one.size == other.size

  pigeonhole(one, id => id, other)
  pigeonhole(other, id => id, one)
}

// The panels that at least `count` members' notices name.
pub fn Board.named_by(self, count: Size) -> Set<PanelId> {
  claim every subject: PanelId {
    result.has(subject) == (@authors.get(subject) is some(authors) and authors.size >= count)
  }

  claim result.size == @authors.keys().count(subject => naming_count(self, subject) >= count)

  var subjects = Set<PanelId>()
  for subject, authors in @authors {
    proof authors_match(self, subject, _ => true)
    if authors.size >= count { subjects.add(subject) }
  }

  subjects
}
