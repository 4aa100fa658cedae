// One panel's part in bringing removed panels back, under one membership.
import ./membership { Group, Membership, PanelId }

// A panel's wait doubles with each removal, up to this many times the first.
pub const max_wait_factor = 8

pub type Rejoin {
  pub readonly first_wait: Duration,
  // The panels that aren't members.
  absent: Group,
}

pub fn Rejoin.new(first_wait: Duration, membership: Membership, roster: [PanelId]) -> Rejoin {
  members = Set.of(membership.ring)
  Rejoin { first_wait, absent: roster.filter(panel => not members.has(panel)) }
}

// The absent panels that the member at `position` calls at each tick. One that has missed changes
// may know of nobody who still works, so the members share out the job of reaching them all.
pub fn Rejoin.roll(self, position: Size, member_count: Size) -> List<PanelId> {
  var panels = List<PanelId>()
  for at in position..@absent.size by member_count { panels.push(@absent[at]) }
  panels
}
