// One panel's part in bringing removed panels back, under one membership.
import ./bulletin { Bulletin }
import ./election { Election }
import ./gathering { Gathering }
import ./membership { Group, Membership, PanelId }
import ./panel { tick_period }
import ./rules { is_vouched_for, whole_wait }
import ./tally { Thresholds }
import ./trials { Trials }
import ./vouches { NoRemarks, Vouch, VouchBoard }

// A panel's wait doubles with each removal, up to this many times the first.
pub const max_wait_factor = 8

pub type Rejoin {
  pub readonly first_wait: Duration,
  pub readonly vouches: VouchBoard,
  pub readonly trials: Trials,
  bulletin: Bulletin<NoRemarks>,
  gathering: Gathering,
  // The panels that aren't members.
  absent: Group,
  // If this panel is one of them, the members, beginning with its sponsors.
  sponsor_queue: List<PanelId>,
}
  claim every panel in @absent { not @vouches.membership.ring.has(panel) }
  claim @bulletin.notice.membership_number == @vouches.membership.number

// `panel` has answered this sponsor for its whole wait.
pub spec fn Rejoin.has_passed(self, elections: [Election], panel: PanelId) -> Bool {
  1s * @trials.served(panel) >= whole_wait(@first_wait, elections, panel)
}

// It has heard no vouch, and has no trial.
pub spec fn Rejoin.is_fresh(self) -> Bool {
  @vouches.latest.is_empty() and every id: PanelId {
    @trials.answers(id).is_empty() and not @trials.has_answer(id)
  }
}

pub spec fn Rejoin.series_count(self) -> Int { @bulletin.series_count() }

pub fn Rejoin.new(
  id: PanelId,
  first_wait: Duration,
  membership: Membership,
  roster: [PanelId],
) -> Rejoin {
  claim result.first_wait == first_wait and result.vouches.membership == membership
  claim result.is_fresh()

  members = Set.of(membership.ring)
  var sponsor_queue = List<PanelId>()
  if not members.has(id) {
    place = roster.find(id) else panic("every panel is on the first ring")
    sponsor_queue = (roster[place..] + roster[..place]).filter(panel => members.has(panel))
  }

  Rejoin {
    first_wait,
    vouches: VouchBoard(membership),
    trials: Trials(),
    bulletin: Bulletin(membership.number),
    gathering: Gathering(),
    absent: roster.filter(panel => not members.has(panel)),
    sponsor_queue,
  }
}

// What's left of it after a power cut.
pub fn Rejoin.restarted(self, id: PanelId, roster: [PanelId]) -> Rejoin {
  claim result.first_wait == @first_wait and result.vouches.membership == @vouches.membership
  claim result.is_fresh()

  fresh = Rejoin(id, @first_wait, @vouches.membership, roster)
  Rejoin { ..fresh, bulletin: @bulletin.restarted() }
}

// The members that this panel asks to vouch for it, if it has been removed.
pub fn Rejoin.sponsors(self, count: Size) -> [PanelId] { @sponsor_queue.first_items(count) }

// The absent panels that the member at `position` calls at each tick. One that has missed changes
// may know of nobody who still works, so the members share out the job of reaching them all.
pub fn Rejoin.roll(self, position: Size) -> List<PanelId> {
  var panels = List<PanelId>()
  for at in position..@absent.size by @vouches.membership.ring.size { panels.push(@absent[at]) }
  panels
}

// The next member takes the place of a sponsor that refuses, or two with poor links could keep a
// sound panel out for good.
pub fn Rejoin.note_refusal(edit self, from: PanelId) {
  if @sponsor_queue.find(from) is some(at) { @sponsor_queue.push(@sponsor_queue.remove(at)) }
}

pub fn Rejoin.admit(edit self, from: PanelId) -> Bool { @trials.admit(from) }
pub fn Rejoin.note_answer(edit self, from: PanelId) { @trials.note_answer(from) }
pub fn Rejoin.note_vouch(edit self, from: PanelId, vouch: Vouch) { @vouches.record(from, vouch) }

// How many members vouch for `panel`.
pub fn Rejoin.sponsor_count(self, panel: PanelId) -> Size { @vouches.author_count(panel) }

// A member calls this once a tick. Returns the panels whose return is ready, if there are any.
pub fn Rejoin.review(edit self, thresholds: Thresholds, is_calm: Bool) -> Group {
  claim is_vouched_for(@vouches, thresholds, result)
  claim @vouches.membership == (old @vouches).membership
  claim every member, vouch in @vouches.latest { (old @vouches).latest.get(member) == vouch }

  @vouches.age()
  ready = @absent.filter(panel => @sponsor_count(panel) >= thresholds.high)
  lagging = @absent.filter(panel => 0 < @sponsor_count(panel) < thresholds.high)
  @gathering.review(ready, lagging, is_calm)
}

// And this too. Returns the panels to probe, and its vouch if that's due.
pub fn Rejoin.tick(edit self, elections: [Election]) -> (List<PanelId>, Vouch?) {
  claim @trials.is_round_after(old @trials)
  claim if result.1 is some(vouch) {
    vouch.membership_number == @vouches.membership.number
      and every panel in vouch.subjects { @has_passed(elections, panel) }
  }

  on_trial = @trials.begin_round()
  passed = on_trial.filter(
    panel => tick_period * @trials.served(panel) >= @first_wait * wait_factor(elections, panel)
  )
  (on_trial, @bulletin.due(passed))
}

// How many times the first wait this panel's is, after these elections.
fn wait_factor(elections: [Election], panel: PanelId) -> Int {
  removals = elections.count(
    election => election.decision is some(decision) and decision.vote.change.removed.has(panel)
  )
  match removals {
    0..=1 => 1
    2 => 2
    3 => 4
    else => max_wait_factor
  }
}
