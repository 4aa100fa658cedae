import ./membership { Change }

test "a member votes once in a ballot" {
  var voter = Voter()
  expect voter.cast(Vote { ballot: 0, change: Change { removed: [1] } })
  expect not voter.cast(Vote { ballot: 0, change: Change { removed: [2] } })
  expect voter.cast(Vote { ballot: 4, change: Change { removed: [2] } })
  expect voter.promise(4) is none
}

test "a promise gives the last vote, and shuts the ballots below it" {
  var voter = Voter()
  vote = Vote { ballot: 2, change: Change { removed: [1] } }
  expect voter.cast(vote)
  expect voter.promise(5) == Promise { ballot: 5, last_vote: vote }
  expect voter.promise(5) == Promise { ballot: 5, last_vote: vote }
  expect voter.promise(4) is none
  expect not voter.cast(Vote { ballot: 4, change: Change { removed: [1] } })
  expect voter.cast(Vote { ballot: 5, change: Change { removed: [1] } })
}
