import random
import ./membership { Membership }
import ./reports { Report }

const limits = Thresholds { observers: 4, low: 2, high: 3 }

type Position = Int where 0 <= it < 10

// Each pair is an observer and its subject, by their positions on a ring of ten.
fn board_with(pairs: [(Position, Position)]) -> Board {
  var rng = random.new(1)
  var board = Board(Membership.first(10, edit rng))
  ring = copy board.membership.ring
  for position, observer in ring {
    subjects = pairs.filter(pair => pair.0 == position).map(pair => ring[pair.1])
    board.record(observer, Report { membership_number: 1, version: 1, subjects })
  }

  board
}

// The positions of the failed panels, and of the unsettled ones.
fn sort_out(pairs: [(Position, Position)]) -> (List<Int>, List<Int>) {
  board = board_with(pairs)
  tallies = Tallies.of(board, limits)
  ring = board.membership.ring
  (
    tallies.failed.filter_map(panel => ring.find(panel).map(at => Int(at))),
    tallies.unsettled.filter_map(panel => ring.find(panel).map(at => Int(at))),
  )
}

test "a tally is noise below the low threshold, and a failure from the high one" {
  expect sort_out([(1, 0)]) == ([], [])
  expect sort_out([(1, 0), (2, 0)]) == ([], [0])
  expect sort_out([(1, 0), (2, 0), (4, 0)]) == ([0], [])
}

test "only assigned observers count" {
  expect sort_out([(0, 0), (1, 0), (5, 0), (6, 0), (7, 0)]) == ([], [])
}

test "a suspect's report doesn't count, and its stand-in's does" {
  expect sort_out([(2, 1), (3, 1), (1, 0), (2, 0), (3, 0)]) == ([], [0, 1])
  expect sort_out([(2, 1), (3, 1), (5, 0), (2, 0), (3, 0)]) == ([0], [1])
}

test "matches a slow count" (pairs: List<(Position, Position)>) {
  var failed = List<Int>(), unsettled = List<Int>()
  everyone = List.filled_by(10, at => Position(at))
  for subject in everyone {
    others = everyone[1..].map(step => Position((subject + step) % 10))
    trusted = others.filter(panel => everyone.count(other => pairs.has((other, panel))) < 2)
    count = trusted.first_items(4).count(observer => pairs.has((observer, subject)))
    if count >= 3 { failed.push(subject) }
    if count == 2 { unsettled.push(subject) }
  }

  expect sort_out(pairs) == (failed, unsettled)
}
