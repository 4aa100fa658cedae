// A numbered list of panels, and who observes whom in it.
import random

pub type PanelId = Size

// Some panels, in ring order.
pub type Group = List<PanelId>

// One change of membership.
pub data Change { removed: Group = [], added: Group = [] }

// The members stand in a shuffled ring, so that a panel's observers are spread over the building.
pub type Membership { pub readonly number: Size, pub readonly ring: List<PanelId> }
  // Nobody is listed twice.
  claim every j in 0..@ring.size {
    every i in 0..j { @ring[i] != @ring[j] }
  }

// The list that every panel is installed with.
pub fn Membership.first(panel_count: Size, edit rng: random.Rng) -> Membership {
  var ring = List.filled_by(panel_count, id => PanelId(id))
  rng.shuffle(edit ring)
  Membership { number: 1, ring }
}

// The next membership, once `change` has been decided. `roster` is the first ring. A panel that
// comes back takes its old place, or its floor would stand in a row and observe only itself.
pub fn Membership.after(self, change: Change, roster: [PanelId]) -> Membership {
  proved require roster.all_distinct(id => id)
  claim result.number == @number + 1
  claim result.ring == roster.filter(panel => is_listed_after(@ring, change, panel))

  var listed = Set.of(@ring).difference(Set.of(change.removed))
  listed.extend(change.added)
  Membership { number: @number + 1, ring: roster.filter(panel => listed.has(panel)) }
}

pub spec fn is_listed_after(members: [PanelId], change: Change, panel: PanelId) -> Bool {
  change.added.has(panel) or (members.has(panel) and not change.removed.has(panel))
}

// The observers of the member at `position`: the next `count` panels on the ring that aren't
// suspects. So each suspect has a stand-in, and a panel can be reported even if it failed together
// with its usual observers.
pub fn Membership.observers(
  self,
  position: Size,
  count: Size,
  suspects: Set<PanelId>,
) -> List<PanelId> {
  require position < @ring.size

  spec others = @ring[position + 1..] + @ring[..position]
  spec trusted = others.filter(panel => not suspects.has(panel))
  claim result == trusted[..min(count, trusted.size)]
  claim result.size <= count and result.all_distinct(observer => observer)
  claim every observer in result {
    @ring.has(observer) and observer != @ring[position] and not suspects.has(observer)
  }

  var observers = List<PanelId>()
  for step in 1..@ring.size {
    if observers.size == count { break }
    ahead = position + step
    panel = @ring[if ahead < @ring.size { ahead } else { ahead - @ring.size }]
    if not suspects.has(panel) { observers.push(panel) }
  }

  observers
}

// A member's usual observers are the next `count` panels on the ring. This gives how many of them
// aren't suspects, for each member in ring order.
pub fn Membership.trusted_usual_counts(self, count: Size, suspects: Set<PanelId>) -> List<Size> {
  // Every panel needs this at every tick, so it looks each member up just once. With the ring laid
  // out twice, the usual observers are one slice even where they wrap around.
  trust = @ring.map(panel => not suspects.has(panel))
  twice_around = trust + trust
  List.filled_by(@ring.size, position => {
    others = twice_around[position + 1..position + @ring.size]
    others.first_items(count).count(is_trusted => is_trusted)
  })
}

// The panels that the member at `position` observes, provided that it isn't a suspect itself.
pub fn Membership.subjects(
  self,
  position: Size,
  count: Size,
  suspects: Set<PanelId>,
) -> List<PanelId> {
  require position < @ring.size

  var subjects = List<PanelId>(), closer_observers = 0
  for step in 1..@ring.size {
    if closer_observers == count { break }
    panel = @ring[(position - step).floor_mod(@ring.size)]
    subjects.push(panel)
    if not suspects.has(panel) { closer_observers += 1 }
  }

  subjects
}
