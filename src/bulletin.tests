import ./reports { Caveats, Report }

// The version that's sent at each of the next ticks, or 0 if none is.
fn Bulletin.versions(edit self, ticks: Size, subjects: List<PanelId>) -> List<Size> {
  var sent = List<Size>()
  for _ in 0..ticks { sent.push(@due(subjects)?.version else 0) }
  sent
}

test "news is sent three times and then at every fifth tick, and so is a withdrawal" {
  var bulletin = Bulletin<Caveats>(1)
  expect bulletin.versions(6, []) == [0, 0, 0, 0, 0, 0]
  expect bulletin.versions(11, [7]) == [1, 1, 1, 0, 0, 1, 0, 0, 0, 0, 1]
  expect bulletin.versions(6, []) == [2, 2, 2, 0, 0, 2]
}

test "a change in what's witnessed goes out with the next repeat, as a new version" {
  var bulletin = Bulletin<Caveats>(1)
  _ = bulletin.versions(4, [7])
  remarks = Caveats { unwitnessed: [7] }
  expect bulletin.due([7], remarks) is none
  expect bulletin.due([7], remarks)
    == Report { membership_number: 1, version: 2, subjects: [7], remarks }
}

test "a change in what's weak goes out with the next repeat, as a new version" {
  var bulletin = Bulletin<Caveats>(1)
  _ = bulletin.versions(4, [7])
  remarks = Caveats { weak: [7] }
  expect bulletin.due([7], remarks) is none
  expect bulletin.due([7], remarks)
    == Report { membership_number: 1, version: 2, subjects: [7], remarks }
}

test "after a restart, a bulletin withdraws what it had said, or is silent if it had said nothing" {
  var bulletin = Bulletin<Caveats>(1)
  _ = bulletin.versions(3, [])
  bulletin = bulletin.restarted()
  expect bulletin.versions(6, []) == [0, 0, 0, 0, 0, 0]

  _ = bulletin.versions(3, [7])
  for _ in 0..each(1, 2) { bulletin = bulletin.restarted() }
  expect bulletin.due([]) == Report { membership_number: 1, series: 1, version: 1, subjects: [] }
  expect bulletin.versions(5, []) == [1, 1, 0, 0, 1]
}

type Step = tick(is_down: Bool, is_witnessed: Bool) | restart

test "each report is a repeat of the last or newer, however its observer restarts" (
  steps: List<Step>,
) {
  var bulletin = Bulletin<Caveats>(1), last: Report? = none
  for step in steps {
    :tick(is_down, is_witnessed) = step else {
      bulletin = bulletin.restarted()
      continue
    }

    subjects: List<PanelId> = if is_down { [7] } else { [] }
    caveats = Caveats { unwitnessed: subjects.filter(_ => not is_witnessed) }
    report = bulletin.due(subjects, caveats) else continue
    if last is some(earlier) { expect report == earlier or report.is_newer_than(earlier) }
    last = report
  }
}
