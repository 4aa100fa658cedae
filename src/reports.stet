// The failure reports that one panel has gathered under one membership.
import ./bulletin { repeat_ticks }
import ./membership { Membership, PanelId }
import ./rules { accusations, accuses }

// All the panels that one observer can't reach. A later version replaces an earlier one, so leaving
// a panel out withdraws the report on it.
pub data Report {
  membership_number: Size,
  // An observer that restarts counts its versions afresh, in a later series.
  series: Size = 0,
  version: Size,
  subjects: List<PanelId>,
  // Those of them that it hasn't lately found to be down by its own probes.
  unwitnessed: List<PanelId> = [],
  // Those of them that seem to be working again, though they have yet to show it.
  weak: List<PanelId> = [],
  // The observer keeps restarting, so others should stand in for it.
  is_unsteady: Bool = false,
}

pub fn Report.is_newer_than(self, other: Report) -> Bool {
  claim result == (@series > other.series or (@series == other.series and @version > other.version))

  (@series, @version) > (other.series, other.version)
}

// A report lapses unless its observer repeats it within this many ticks. Otherwise the last words
// of a dying panel, which reached only some members, would make them disagree for good about who is
// a suspect.
const lapse_ticks = 25

pub type Board {
  pub readonly membership: Membership,
  // Each observer's newest report.
  pub readonly latest: Map<PanelId, Report>,
  // The same, by subject.
  pub readonly accusers: Map<PanelId, Set<PanelId>>,
  // Its age, and what that was when each observer's newest report last arrived.
  ticks: Size = 0,
  heard_at: Map<PanelId, Size> = Map(),
}
  // Only the reports of current members are kept, and only those made under this membership.
  claim every observer, report in @latest {
    @membership.ring.has(observer) and report.membership_number == @membership.number
  }
  claim every observer: PanelId {
    every subject: PanelId {
      lists(@accusers, subject, observer) == names(@latest, observer, subject)
    }
  }

spec fn lists(accusers: Map<PanelId, Set<PanelId>>, subject: PanelId, observer: PanelId) -> Bool {
  accusers.get(subject) is some(observers) and observers.has(observer)
}

spec fn names(latest: Map<PanelId, Report>, observer: PanelId, subject: PanelId) -> Bool {
  latest.get(observer) is some(report) and report.subjects.has(subject)
}

// The ticks since the report that it holds from `observer` last arrived.
pub fn Board.silence(self, observer: PanelId) -> Int { @ticks - (@heard_at.get(observer) else 0) }

// A repeat of that report has gone missing. This allows a tick for delays.
pub fn Board.is_overdue(self, observer: PanelId) -> Bool { @silence(observer) > repeat_ticks + 1 }

// It's a member's report under this membership, and newer than any that the board has from it.
pub spec fn Board.lacks(self, observer: PanelId, report: Report) -> Bool {
  @membership.ring.has(observer)
    and report.membership_number == @membership.number
    and if @latest.get(observer) is some(held) { report.is_newer_than(held) }
}

pub fn Board.new(take membership: Membership) -> Board {
  claim result.latest.is_empty() and result.membership == old membership

  Board { membership, latest: Map(), accusers: Map() }
}

// Keeps a report, unless it's out of date or comes from a stranger.
pub fn Board.record(edit self, observer: PanelId, report: Report) {
  claim @membership == old @membership
  claim every other: PanelId {
    @latest.get(other)
      == if other == observer and (old self).lacks(observer, report) {
        report
      } else {
        (old @latest).get(other)
      }
  }

  claim if @latest.get(observer) == report and report.membership_number == @membership.number {
    @silence(observer) == 0
  }

  claim every other: PanelId {
    @silence(other) == (old self).silence(other) or (other == observer and @silence(other) == 0)
  }

  if report.membership_number != @membership.number { return }
  if @latest.get(observer) is some(earlier) and not report.is_newer_than(earlier) {
    if not earlier.is_newer_than(report) { @heard_at[observer] = @ticks }
    return
  }

  if not @membership.ring.has(observer) { return }

  @heard_at[observer] = @ticks
  if @latest.put(observer, report) is some(earlier) {
    unlist(edit @accusers, observer, earlier.subjects)
  }

  list(edit @accusers, observer, report.subjects)
}

// Call this once a tick. Drops the reports that have lapsed.
pub fn Board.age(edit self) {
  claim @membership == old @membership
  claim every observer: PanelId {
    @silence(observer) == (old self).silence(observer) + 1
      and @latest.get(observer)
        == if @silence(observer) < 25 { (old @latest).get(observer) } else { none }
  }

  @ticks += 1
  lapsed = @latest.keys().filter(observer => @silence(observer) >= lapse_ticks)
  for at, observer in lapsed {
    invariant every other: PanelId {
      @latest.get(other) == if lapsed[..at].has(other) { none } else { (old @latest).get(other) }
    }

    if @latest.swap_remove(observer) is some(report) {
      unlist(edit @accusers, observer, report.subjects)
    }
  }
}

fn list(edit accusers: Map<PanelId, Set<PanelId>>, observer: PanelId, subjects: [PanelId]) {
  claim every s: PanelId {
    every o: PanelId {
      lists(accusers, s, o) == (lists(old accusers, s, o) or (o == observer and subjects.has(s)))
    }
  }

  for subject in subjects { accusers.get_or_insert(subject, Set()).add(observer) }
}

fn unlist(edit accusers: Map<PanelId, Set<PanelId>>, observer: PanelId, subjects: [PanelId]) {
  claim every s: PanelId {
    every o: PanelId {
      lists(accusers, s, o)
        == (lists(old accusers, s, o) and not (o == observer and subjects.has(s)))
    }
  }

  for subject in subjects {
    if edit accusers.get(subject) is some(observers) { _ = observers.swap_remove(observer) }
  }
}

pub fn Board.has_reported(self, observer: PanelId, subject: PanelId) -> Bool {
  claim result == (@latest.get(observer) is some(report) and report.subjects.has(subject))

  @accusers.get(subject) is some(observers) and observers.has(observer)
}

pub fn Board.has_witnessed(self, observer: PanelId, subject: PanelId) -> Bool {
  @latest.get(observer) is some(report)
    and report.subjects.has(subject)
    and not report.unwitnessed.has(subject)
}

pub fn Board.has_weak_report(self, observer: PanelId, subject: PanelId) -> Bool {
  @latest.get(observer) is some(report) and report.weak.has(subject)
}

// The panels that some member reports without having witnessed them.
pub fn Board.unwitnessed(self) -> Set<PanelId> {
  claim every _, report in @latest {
    every id in report.unwitnessed { result.has(id) }
  }

  var subjects = Set<PanelId>()
  for _, report in @latest { subjects.extend(report.unwitnessed) }
  subjects
}

// How many members report `subject`, whether or not they observe it.
pub fn Board.accuser_count(self, subject: PanelId) -> Size {
  claim result == accusations(self, subject)

  proof accusers_match(self, subject, _ => true)
  if @accusers.get(subject) is some(observers) { observers.size } else { 0 }
}

// It makes no difference whether a count is taken from `accusers` or from the reports.
pub proof fn accusers_match(board: Board, subject: PanelId, counts: fn(PanelId) -> Bool) {
  spec reporters =
    board.membership.ring.filter(member => accuses(board, member, subject) and counts(member))
  claim reporters.size
    == if board.accusers.get(subject) is some(listed) { listed.keys().count(counts) } else { 0 }

  listed = board.accusers.get(subject) else return
  prove board.membership.ring.all_distinct(id => id)
  prove every id: PanelId { listed.has(id) == accuses(board, id, subject) } by {
    prove lists(board.accusers, subject, id) == names(board.latest, id, subject)
  }

  same_size(reporters, listed.keys().filter(counts))
}

proof fn same_size(one: [PanelId], other: [PanelId]) {
  require one.all_distinct(id => id), other.all_distinct(id => id)
  require every id: PanelId { one.has(id) == other.has(id) }
  claim one.size == other.size

  pigeonhole(one, id => id, other)
  pigeonhole(other, id => id, one)
}

// The panels that at least `count` members report.
pub fn Board.reported_by(self, count: Size) -> Set<PanelId> {
  claim every subject: PanelId {
    result.has(subject) == (@accusers.get(subject) is some(observers) and observers.size >= count)
  }

  claim result.size == @accusers.keys().count(subject => accusations(self, subject) >= count)

  var subjects = Set<PanelId>()
  for subject, observers in @accusers {
    proof accusers_match(self, subject, _ => true)
    if observers.size >= count { subjects.add(subject) }
  }

  subjects
}
