import random
import ./membership { Membership }
import ./reports { Caveats, Report, ReportBoard }

const limits = Thresholds { observers: 19, low: 2, high: 4 }

// The tallies of twenty panels, where all the others report the `failed`, and just two observers
// report the `unsettled`. Only one has witnessed the `seconded`, and every report on the `weak` is
// weak.
fn tallies(
  failed: List<PanelId>,
  unsettled: List<PanelId> = [],
  seconded: List<PanelId> = [],
  weak: List<PanelId> = [],
) -> Tallies {
  var rng = random.new(1)
  var board = ReportBoard(Membership.first(20, edit rng))
  healthy = board.membership.ring.filter(panel => not (failed + unsettled).has(panel))
  for at, observer in healthy {
    subjects = if at < 2 { failed + unsettled } else { failed }
    unwitnessed = subjects.filter(panel => at > 0 and seconded.has(panel))
    remarks = Caveats { unwitnessed, weak }
    board.record(observer, Report { membership_number: 1, version: 1, subjects, remarks })
  }

  Tallies.of(board, limits)
}

fn Settling.review_for(edit self, ticks: Size, seen: Tallies) -> List<List<PanelId>> {
  var proposals = List<List<PanelId>>()
  for _ in 0..ticks { proposals.push(@review(seen)?.sorted() else []) }
  proposals
}

test "a group is proposed once it has stopped changing" {
  var settling = Settling(20, limits)
  expect settling.review_for(3, tallies([])) == [[], [], []]
  expect settling.review_for(2, tallies([4])) == [[], []]
  expect settling.review_for(3, tallies([4, 7])) == [[], [], [4, 7]]
}

test "with close thresholds, a group has to stay the same for fourteen ticks" {
  var settling = Settling(20, Thresholds { ..limits, low: each(3, 4) })
  expect settling.review_for(14, tallies([4])).all(group => group.is_empty())
  expect settling.review_for(14, tallies([4, 7])).all(group => group.is_empty())
  expect settling.review_for(1, tallies([4, 7])) == [[4, 7]]
}

test "a panel that keeps coming and going restarts only the short wait" {
  var settling = Settling(20, Thresholds { ..limits, low: 4 })
  _ = settling.review_for(10, tallies([4, 7]))
  expect settling.review_for(13, tallies([4])).all(group => group.is_empty())
  expect settling.review_for(3, tallies([4, 7])) == [[], [], [4, 7]]

  // Once they have all recovered, a new failure gets the whole wait.
  _ = settling.review_for(20, tallies([]))
  expect settling.review_for(14, tallies([7])).all(group => group.is_empty())
}

test "a removal that's called off just as another begins leaves it the whole wait" {
  var settling = Settling(20, Thresholds { ..limits, low: 4 })
  _ = settling.review_for(3, tallies([4]))
  _ = settling.review_for(12, tallies([7]))
  expect settling.review_for(14, tallies([4, 7])).all(group => group.is_empty())
  expect settling.review_for(1, tallies([4, 7])) == [[4, 7]]
}

test "nothing is proposed while a panel is between the thresholds" {
  var settling = Settling(20, limits)
  expect settling.review_for(100, tallies([4], [7])).all(group => group.is_empty())
  expect settling.review_for(1, tallies([4])) == [[4]]
}

test "a group that a disputed panel has held up has to stay the same for five ticks" {
  (held_up, wait) = each((1, 2), (2, 2), (3, 5), (100, 5))
  var settling = Settling(20, limits)
  _ = settling.review_for(held_up, tallies([4], [7]))
  expect settling.review_for(wait, tallies([4, 7])).all(group => group.is_empty())
  expect settling.review_for(1, tallies([4, 7])) == [[4, 7]]
}

test "a panel that had recovered gets a dispute's five ticks, whatever it did earlier in a hold-up" {
  var rng = random.new(each(0..50))
  var settling = Settling(20, limits)
  for _ in 0..rng.below(8) {
    troubled = rng.sample([PanelId(6), 7, 8], rng.below(4))
    count = rng.between(0, troubled.size)
    _ = settling.review_for(
      rng.between(1, 20),
      tallies(troubled[..count] + [4], troubled[count..] + [9]),
    )
  }

  _ = settling.review_for(1, tallies([4], [9]))
  _ = settling.review_for(3, tallies([4], [7]))
  expect settling.review_for(6, tallies([4, 7])) == [[], [], [], [], [], [4, 7]]
}

test "a panel that keeps failing and recovering costs each removal at most fourteen chances" {
  var settling = Settling(20, limits)
  for _ in 0..2 {
    _ = settling.review_for(3, tallies([4], [7]))
    for _ in 0..7 {
      expect settling.review_for(3, tallies([4, 7])) == [[], [], []]
      expect settling.review_for(3, tallies([4])) == [[], [], []]
    }

    expect settling.review_for(3, tallies([4, 7])) == [[], [], [4, 7]]
    _ = settling.review_for(1, tallies([]))
  }
}

test "an obscured panel holds back a group for fourteen ticks, and no longer" {
  // Three panels in a row have failed, so the two before them each have one usual observer left.
  four_each = Thresholds { observers: 4, low: 2, high: 4 }
  var rng = random.new(1)
  var board = ReportBoard(Membership.first(20, edit rng))
  ring = copy board.membership.ring
  for observer in ring[4..8] {
    board.record(observer, Report { membership_number: 1, version: 1, subjects: ring[1..4] })
  }

  seen = Tallies.of(board, four_each)
  expect seen.unsettled == [] and seen.obscured == [ring[0], ring[19]]

  var settling = Settling(20, four_each)
  expect settling.review_for(14, seen).all(group => group.is_empty())
  expect settling.review_for(1, seen) == [ring[1..4].sorted()]
}

test "half of the members are never proposed" {
  var settling = Settling(20, limits)
  nine: List<PanelId> = [0, 1, 2, 3, 4, 5, 6, 7, 8]
  expect settling.review_for(3, tallies(nine + [9])) == [[], [], []]
  expect settling.review_for(3, tallies(nine)) == [[], [], nine]
}

test "a panel becomes a straggler only by holding up a removal" {
  var settling = Settling(20, limits)
  alone = tallies([], [7])
  _ = settling.review_for(100, alone)
  expect settling.stragglers(alone, _ => true) == []

  blocking = tallies([4], [7])
  _ = settling.review_for(4, blocking)
  expect settling.stragglers(blocking, _ => true) == []
  _ = settling.review_for(1, tallies([4]))  // A moment below the low threshold doesn't excuse it.
  _ = settling.review_for(1, blocking)
  expect settling.stragglers(blocking, _ => true) == [7]

  _ = settling.review_for(24, blocking)
  expect settling.stragglers(blocking, _ => false) == []
  _ = settling.review_for(1, blocking)
  expect settling.stragglers(blocking, _ => false) == [7]
}

test "a hold-up is forgotten once the group has recovered, but not while it only wavers" {
  var settling = Settling(20, limits)
  blocking = tallies([4], [7])
  _ = settling.review_for(30, blocking)
  _ = settling.review_for(5, tallies([], [4, 7]))
  expect settling.stragglers(blocking, _ => false) == [7]

  _ = settling.review_for(1, tallies([], [7]))
  _ = settling.review_for(29, blocking)
  expect settling.stragglers(blocking, _ => false) == []
}

test "an observer with no doubt seconds a straggler just while it's witnessed" {
  var settling = Settling(20, limits)
  _ = settling.review_for(30, tallies([4], [7]))
  expect settling.stragglers(tallies([4, 7]), _ => false) == [7]
  expect settling.stragglers(tallies([4, 7], seconded: [7]), _ => false) == []
  expect settling.stragglers(tallies([4], [7], seconded: [7]), _ => false) == []
  expect settling.stragglers(tallies([4], [7], seconded: [7]), _ => true) == [7]
}

test "a hold-up is forgotten after fifteen ticks at which a panel is neither witnessed nor failed" {
  var settling = Settling(20, limits)
  (blocking, seconded) = (tallies([4], [7]), tallies([4], [7], seconded: [7]))
  _ = settling.review_for(30, blocking)
  _ = settling.review_for(7, seconded)
  _ = settling.review_for(100, tallies([4, 7], seconded: [7]))
  _ = settling.review_for(7, each(seconded, tallies([4])))
  expect settling.is_in_question(7) and settling.stragglers(blocking, _ => false) == [7]

  _ = settling.review_for(1, tallies([4]))
  expect not settling.is_in_question(7) and settling.stragglers(blocking, _ => true) == []
}

test "a group is proposed, and gets others seconded, only while one of it has firmly failed" {
  var settling = Settling(20, limits)
  (mending, blocked) = (tallies([4, 5], [7], weak: [4, 5]), tallies([4, 5], [7], weak: [4]))
  _ = settling.review_for(30, mending)
  expect settling.stragglers(mending, _ => true) == []
  expect settling.stragglers(blocked, _ => true) == [7]

  expect settling.review_for(30, tallies([4, 5], weak: [4, 5])).all(group => group.is_empty())
  expect settling.review_for(1, tallies([4, 5], weak: [4])) == [[4, 5]]
}

test "with no firm failure, seconded reports keep no panel in question" {
  var settling = Settling(20, limits)
  _ = settling.review_for(1, tallies([7]))
  _ = settling.review_for(15, tallies([7], seconded: [7], weak: [7]))
  expect not settling.is_in_question(7)
}

// Up to three panels in a row have failed, which can obscure those before them. Another may have
// failed too, or be disputed.
fn draw_tallies(edit rng: random.Rng) -> Tallies {
  var shuffler = random.new(1)
  var board = ReportBoard(Membership.first(20, edit shuffler))
  ring = copy board.membership.ring
  end = rng.between(3, 5)
  row = ring[end - rng.between(0, 3)..end]
  for observer in ring[end..end + 4] {
    board.record(observer, Report { membership_number: 1, version: 1, subjects: row })
  }

  for observer in ring[13..13 + rng.between(0, 4)] {
    board.record(observer, Report { membership_number: 1, version: 1, subjects: [ring[12]] })
  }

  Tallies.of(board, Thresholds { observers: 4, low: 2, high: 4 })
}

test "once a removal is called off, every later wait is as if it had never been" {
  var rng = random.new(each(0..100))
  thresholds = Thresholds { ..limits, low: each(2, 4) }
  var settling = Settling(20, thresholds), newcomer = Settling(20, thresholds), removal = Group()
  for _ in 0..30 {
    seen = draw_tallies(edit rng)
    if not removal.any(id => (seen.failed + seen.unsettled).has(id)) {
      newcomer = Settling(20, thresholds)
    }

    if not seen.failed.is_empty() { removal = seen.failed }
    for _ in 0..rng.between(1, 20) {
      expect settling.review(seen) == newcomer.review(seen)
      for doubts in [false, true] {
        expect settling.stragglers(seen, _ => doubts) == newcomer.stragglers(seen, _ => doubts)
      }
    }
  }
}
