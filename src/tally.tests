import random
import ./reports { Caveats, Report }

const limits = Thresholds { observers: 4, low: 2, high: 3 }

type Position = Int where 0 <= it < 10

// Each pair is an observer and its subject, by their positions on a ring of ten. The reports of
// the `unheard` last arrived seven ticks ago, and the others' six.
fn board_with(pairs: [(Position, Position)], unheard: [Position] = []) -> ReportBoard {
  var rng = random.new(1)
  var board = ReportBoard(Membership.first(10, edit rng))
  ring = copy board.membership.ring
  reports = List.filled_by(10, position => {
    subjects = pairs.filter(pair => pair.0 == position).map(pair => ring[pair.1])
    Report { membership_number: 1, version: 1, subjects }
  })

  for position in unheard { board.record(ring[position], reports[position]) }
  board.age()
  for position, observer in ring {
    if not unheard.has(Position(position)) { board.record(observer, reports[position]) }
  }

  for _ in 0..6 { board.age() }
  board
}

// The positions of the failed panels, and of the unsettled ones.
fn sort_out(pairs: [(Position, Position)], unheard: [Position] = []) -> (List<Int>, List<Int>) {
  board = board_with(pairs, unheard)
  tallies = Tallies.of(board, limits)
  ring = board.membership.ring
  (
    tallies.failed.filter_map(panel => ring.find(panel).map(at => Int(at))),
    tallies.unsettled.filter_map(panel => ring.find(panel).map(at => Int(at))),
  )
}

fn suspected(pairs: [(Position, Position)], unheard: [Position] = []) -> List<Int> {
  board = board_with(pairs, unheard)
  suspects = Tallies.of(board, limits).suspects
  List.filled_by(10, at => Int(at)).filter(at => suspects.has(board.membership.ring[at]))
}

test "a tally is noise below the low threshold, and a failure from the high one" {
  expect sort_out([(1, 0)]) == ([], [])
  expect sort_out([(1, 0), (2, 0)]) == ([], [0])
  expect sort_out([(1, 0), (2, 0), (4, 0)]) == ([0], [])
}

test "only assigned observers count" {
  expect sort_out([(0, 0), (1, 0), (5, 0), (6, 0), (7, 0)]) == ([], [])
}

test "a suspect's report doesn't count, and its stand-in's does" {
  expect sort_out([(2, 1), (3, 1), (1, 0), (2, 0), (3, 0)]) == ([], [0, 1])
  expect sort_out([(2, 1), (3, 1), (5, 0), (2, 0), (3, 0)]) == ([0], [1])
}

test "when half are suspects, those that only worse ones report are trusted after all" {
  pairs: List<(Position, Position)> = [
    (5, 3),
    (6, 3),
    (7, 3),
    (5, 4),
    (6, 4),
    (7, 4),
    (3, 1),
    (4, 1),
    (3, 2),
    (4, 2),
  ]
  expect suspected(pairs) == [1, 2, 3, 4]
  expect suspected(pairs + [(3, 0), (4, 0)]) == [3, 4]
}

test "once a reported panel's report is overdue, it takes a credible one to make a suspect" {
  pairs: List<(Position, Position)> = [
    (5, 3),
    (6, 3),
    (7, 3),
    (5, 4),
    (6, 4),
    (7, 4),
    (3, 2),
    (4, 2),
  ]
  expect suspected(pairs) == [2, 3, 4] and suspected(pairs, unheard: [5]) == [2, 3, 4]
  expect suspected(pairs, unheard: [3]) == [3, 4]
  expect suspected([(5, 3), (6, 3), (7, 3), (3, 2), (4, 2)], unheard: [3]) == [2, 3]
}

test "a failure is firm unless most of the reports in its tally are weak" {
  weak_count = each(0..=4)
  var rng = random.new(1)
  var board = ReportBoard(Membership.first(10, edit rng))
  ring = copy board.membership.ring

  // The last five aren't its observers.
  for at, observer in ring[1..] {
    remarks = Caveats { weak: ring[..Int(at < weak_count or at >= 4)] }
    board.record(observer, Report {
      membership_number: 1,
      version: 1,
      subjects: ring[..1],
      remarks,
    })
  }

  expect Tallies.of(board, limits).has_firm_failure == (weak_count <= 2)
}

test "unsteady members aren't counted as observers, unless they're half or too few would be left" {
  (count, high, is_left_out) = each((4, 4, true), (5, 4, false), (3, 7, true), (4, 7, false))
  var rng = random.new(1)
  var board = ReportBoard(Membership.first(10, edit rng))
  unsteady = copy board.membership.ring[..count]
  for member in unsteady {
    board.record(member, Report {
      membership_number: 1,
      version: 1,
      subjects: [],
      remarks: Caveats { is_unsteady: true },
    })
  }

  suspects = Tallies.of(board, Thresholds { observers: 8, low: 2, high }).suspects
  expect suspects == Set.of(unsteady.filter(_ => is_left_out))
}

fn expect_slow_count(pairs: [(Position, Position)], unheard: [Position]) {
  everyone = List.filled_by(10, at => Position(at))
  accusers = everyone.map(panel => everyone.filter(other => pairs.has((other, panel))))
  var suspects = everyone.filter(panel => accusers[panel].size >= 2)
  is_patchy = suspects.any(panel => unheard.has(panel))
  needed = if suspects.size >= 5 { 2 } else if is_patchy { 1 } else { 0 }
  suspects.retain(
    panel => accusers[panel].count(other => accusers[other].size <= accusers[panel].size) >= needed
  )

  var failed = List<Int>(), unsettled = List<Int>(), obscured = List<Int>()
  var disputed = List<Int>(), half_reported = List<Int>()
  for subject in everyone {
    others = everyone[1..].map(step => Position((subject + step) % 10))
    trusted = others.filter(panel => not suspects.has(panel))
    count = trusted.first_items(4).count(observer => pairs.has((observer, subject)))
    if count >= 3 { failed.push(subject) }
    if count == 2 { unsettled.push(subject) }
    if count == 2
        and others[..4].any(panel => trusted.has(panel) and not pairs.has((panel, subject))) {
      disputed.push(subject)
    }

    if count < 2 and others[..4].count(panel => suspects.has(panel)) >= 3 { obscured.push(subject) }
    if count == 1 and accusers[subject].size >= 2 { half_reported.push(subject) }
  }

  if is_patchy and failed.any(panel => not unheard.has(Position(panel))) {
    obscured = Set.of(obscured + half_reported).keys().sorted()
  }

  expect sort_out(pairs, unheard) == (failed, unsettled)
  board = board_with(pairs, unheard)
  expect Tallies.of(board, limits).witnessed
    == Set.of((failed + unsettled).map(at => board.membership.ring[at]))
  expect Tallies.of(board, limits).obscured == obscured.map(at => board.membership.ring[at])
  expect Tallies.of(board, limits).disputed == disputed.map(at => board.membership.ring[at])
}

test "the tallies match a slow count" (pairs: List<(Position, Position)>, unheard: List<Position>) {
  expect_slow_count(pairs, unheard)
}

test "the tallies of a crowded board match a slow count" {
  var rng = random.new(each(0..200))
  count = rng.between(10, 60)
  pairs = List.filled_by(count, _ => (Position(rng.below(10)), Position(rng.below(10))))
  expect_slow_count(pairs, [])
  expect_slow_count(pairs, List.filled_by(3, _ => Position(rng.below(10))))
}

// Each member holds a different share of the flaky panels' reports. If that decided whom it trusts,
// it would count on observers that don't know it, and their subjects would never settle.
test "once flaky panels are reported, a member's tallies don't depend on which of them it hears" {
  var rng = random.new(each(0..100))
  ring_size = rng.between(60, 300)
  membership = Membership.first(ring_size, edit rng)
  flaky = Set.of(rng.sample(membership.ring, rng.between(1, ring_size / 3)))
  share_heard = rng.float()

  var board = ReportBoard(membership)
  for position, observer in membership.ring {
    if flaky.has(observer) and rng.chance(share_heard) {
      subjects = membership.subjects(position, 10, Set())
      board.record(observer, Report { membership_number: 1, version: 1, subjects })
    }
  }

  // Their repeats are lost, and the sound members' arrive.
  for _ in 0..10 { board.age() }
  for position, observer in membership.ring {
    if flaky.has(observer) { continue }
    subjects = membership.subjects(position, 10, flaky).filter(panel => flaky.has(panel))
    board.record(observer, Report { membership_number: 1, version: 1, subjects })
  }

  tallies = Tallies.of(board, Thresholds { observers: 10, low: 3, high: 9 })
  expect tallies.suspects == flaky
  expect Set.of(tallies.failed) == flaky and tallies.unsettled == []
}
