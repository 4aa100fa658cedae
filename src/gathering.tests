// What it says at the last of these ticks, having said nothing at the others.
fn Gathering.after(
  edit self,
  ticks: Size,
  ready: Group,
  lagging: Group = [],
  is_calm: Bool = true,
) -> Group {
  for _ in 1..ticks { expect @review(ready, lagging, is_calm) == [] }
  @review(ready, lagging, is_calm)
}

test "a group is proposed once no more have arrived for five ticks" {
  var gathering = Gathering()
  expect gathering.after(5, [1]) == []
  expect gathering.after(6, [1, 2]) == [1, 2]
}

test "a panel with too few vouches is waited for" {
  var gathering = Gathering()
  expect gathering.after(30, [1], [2]) == []
  expect gathering.after(1, [1, 2]) == [1, 2]
}

test "panels with too few vouches are waited for thirty ticks at most, however many take turns" {
  var gathering = Gathering()
  for other in 2..12 { expect gathering.after(3, [1], [other]) == [] }
  expect gathering.after(1, [1], [12]) == [1]
}

test "a panel whose vouches keep crossing the threshold is waited for thirty ticks at most" {
  var gathering = Gathering()
  for _ in 0..15 {
    expect gathering.after(1, [1], [2, 3]) == [] and gathering.after(1, [1, 2], [3]) == []
  }

  expect gathering.after(1, [1], [2, 3]) == [1]
}

test "when patience runs out, a group that's still arriving is left out whole" {
  var gathering = Gathering()
  _ = gathering.after(6, [1], [9])
  _ = gathering.after(8, [1, 2], [9])
  _ = gathering.after(4, [1, 2, 3], [9])
  expect gathering.after(13, [1, 2, 3, 4], [5, 9]) == [1, 2]
}

test "no patience is used up while a tally is raised, or while nobody is ready" {
  var gathering = Gathering()
  expect gathering.after(100, [], [1, 2]) == []
  expect gathering.after(100, [1], [2], is_calm: false) == []
  expect gathering.after(30, [1], [2]) == [1]
}

test "a group that failed again leaves the next one its whole patience" {
  var gathering = Gathering()
  _ = gathering.after(29, [1], [2])
  expect gathering.after(31, [3], [4]) == [3]
}
