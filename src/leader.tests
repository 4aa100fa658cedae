const members: List<PanelId> = [10, 11, 12, 13, 14]
const own = Change { removed: [99] }

// The removal that a leader moves, when three members promise with these last votes.
fn motion_after(last_votes: [Vote?]) -> List<PanelId>? {
  var leader = Leader(12, members)
  leader.start(5)
  for at, last_vote in last_votes {
    expect leader.motion is none
    _ = leader.add_promise(members[at], Promise { ballot: 7, last_vote }, own)
  }

  leader.motion?.change.removed
}

fn vote(ballot: Ballot, panel: PanelId) -> Vote? {
  Vote { ballot, change: Change { removed: [panel] } }
}

test "a leader moves its own proposal only if nobody has voted" {
  expect motion_after([none, none, none]) == [99]
  expect motion_after([none, vote(0, 1), none]) == [1]
}

test "the commonest fast vote is carried on" {
  expect motion_after([vote(0, 1), vote(0, 2), vote(0, 2)]) == [2]
  expect motion_after([vote(0, 2), vote(0, 2), vote(0, 1)]) == [2]
}

test "a later ballot outweighs any number of earlier votes" {
  expect motion_after([vote(0, 1), vote(3, 2), vote(0, 1)]) == [2]
  expect motion_after([vote(3, 1), vote(3, 1), vote(4, 2)]) == [2]
}

test "repeated, stale and strangers' promises don't make a majority" {
  var leader = Leader(12, members)
  leader.start(0)
  leader.start(0)
  promises: List<(PanelId, Ballot)> = [(10, 7), (10, 7), (11, 2), (50, 7), (13, 7)]
  for (from, ballot) in promises {
    expect leader.add_promise(from, Promise { ballot, last_vote: none }, own) is none
  }

  expect leader.add_promise(14, Promise { ballot: 7, last_vote: none }, own) == vote(7, 99)
}

test "a leader that has restarted makes no second motion in its ballot" {
  var leader = Leader(12, members)
  leader.start(5)
  for from in members[..3] {
    _ = leader.add_promise(from, Promise { ballot: 7, last_vote: none }, own)
  }

  leader = leader.restarted()
  for from in members[2..] {
    expect leader.add_promise(from, Promise { ballot: 7, last_vote: vote(0, 1) }, own) is none
  }

  expect leader.motion == vote(7, 99)
  leader.start(0)
  expect leader.ballot == 12
}
