import random
import ./membership { Change }
import ./reports { Report, ReportBoard }

fn board_of_five() -> ReportBoard {
  var rng = random.new(1)
  ReportBoard(Membership.first(5, edit rng))
}

fn report(version: Size, take subjects: List<PanelId>) -> Report {
  Report { membership_number: 1, version, subjects }
}

test "an observer counts once, however often it reports" {
  var board = board_of_five()
  board.record(1, report(1, [0, 0]))
  board.record(1, report(1, [0, 0]))
  board.record(1, report(2, [0]))
  expect board.named_by(1).keys() == [0] and board.named_by(2).is_empty()

  board.record(2, report(1, [0, 3]))
  expect board.named_by(2).keys() == [0]
}

test "a newer report withdraws an older one, in whichever order they arrive" {
  var board = board_of_five()
  versions = [report(1, [0, 3]), report(2, [3, 4])]
  first = each(0, 1)
  board.record(1, versions[first])
  board.record(1, versions[1 - first])
  expect not board.has_named(1, 0) and board.has_named(1, 3) and board.has_named(1, 4)
}

test "reports from another membership, or from a removed panel, are ignored" {
  first = board_of_five().membership
  var board = ReportBoard(first.after(Change { removed: [4] }, first.ring))
  board.record(1, Report { membership_number: 1, version: 1, subjects: [0] })
  board.record(2, Report { membership_number: 3, version: 1, subjects: [0] })
  board.record(4, Report { membership_number: 2, version: 1, subjects: [0] })
  expect board.named_by(1).is_empty()

  board.record(1, Report { membership_number: 2, version: 1, subjects: [0] })
  expect board.has_named(1, 0)
}

test "a report lapses after 25 ticks, unless that same version is repeated" {
  var board = board_of_five()
  for observer in 1..=3 { board.record(observer, report(2, [0])) }
  for _ in 0..24 { board.age() }
  expect board.author_count(0) == 3

  board.record(1, report(2, [0]))
  board.record(2, report(1, [0]))
  board.age()
  expect board.author_count(0) == 1 and board.has_named(1, 0)

  board.record(3, report(2, [0]))
  expect board.has_named(3, 0)
}

test "a report from after a restart replaces any from before, in whichever order they arrive" {
  var board = board_of_five()
  reports = [report(each(1, 2, 9), [0]), Report { ..report(2, [3]), series: 1 }]
  first = each(0, 1)
  board.record(1, reports[first])
  board.record(1, reports[1 - first])
  expect not board.has_named(1, 0) and board.has_named(1, 3)
}
