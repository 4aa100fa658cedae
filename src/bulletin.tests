// The version that's sent at each of the next ticks, or 0 if none is.
fn Bulletin.versions(edit self, ticks: Size, subjects: List<PanelId>) -> List<Size> {
  var sent = List<Size>()
  for _ in 0..ticks { sent.push(@due(1, subjects)?.version else 0) }
  sent
}

test "news is sent three times and then at every fifth tick, and so is a withdrawal" {
  var bulletin = Bulletin()
  expect bulletin.versions(6, []) == [0, 0, 0, 0, 0, 0]
  expect bulletin.versions(11, [7]) == [1, 1, 1, 0, 0, 1, 0, 0, 0, 0, 1]
  expect bulletin.versions(6, []) == [2, 2, 2, 0, 0, 2]
}

test "a change in what's witnessed goes out with the next repeat, as a new version" {
  var bulletin = Bulletin()
  _ = bulletin.versions(4, [7])
  expect bulletin.due(1, [7], [7]) is none
  expect bulletin.due(1, [7], [7])
    == Report { membership_number: 1, version: 2, subjects: [7], unwitnessed: [7] }
}
