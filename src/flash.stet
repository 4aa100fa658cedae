// Just what a panel keeps in flash, and the proof that nothing else outlasts a power cut. It has no
// code that runs.
import ./election { Election }
import ./panel { Panel }

spec fn have_same_flash(a: Panel, b: Panel) -> Bool {
  // What it was installed with.
  a.id == b.id
    and a.thresholds == b.thresholds
    and a.rejoin?.first_wait == b.rejoin?.first_wait
    // Its list and that list's number.
    and a.board.membership == b.board.membership
    // The changes so far, and its own part in each vote.
    and (every at, election in a.elections { keep_the_same(election, b.elections[at]) })
    // In how many starts it has sent reports under this list, and vouches.
    and a.series_count() == b.series_count()
    and a.rejoin?.series_count() == b.rejoin?.series_count()
    // And how often it has started since it last ran steadily.
    and a.uptime.starts == b.uptime.starts
}

spec fn keep_the_same(a: Election, b: Election) -> Bool {
  a.leader.members == b.leader.members
    and a.decision == b.decision
    and a.proposal == b.proposal
    and (a.voter.ballot == b.voter.ballot and a.voter.last_vote == b.voter.last_vote)
    and (a.leader.ballot == b.leader.ballot and a.leader.motion == b.leader.motion)
}

// These histories are only for proofs. A panel that runs doesn't have them.
spec fn have_same_past(a: Panel, b: Panel) -> Bool {
  identical(a.grounds, b.grounds)
    and identical(a.vouch_grounds, b.vouch_grounds)
    and every at, election in a.elections {
      identical(election.heard, b.elections[at].heard)
        and identical(election.voter.votes, b.elections[at].voter.votes)
        and identical(election.voter.promises, b.elections[at].voter.promises)
        and identical(election.leader.motions, b.elections[at].leader.motions)
    }
}

// Whatever else two panels held when the power failed, they start again exactly alike.
pub proof fn only_flash_outlasts_a_power_cut(a: Panel, b: Panel) {
  require a.elections.size == b.elections.size, have_same_flash(a, b), have_same_past(a, b)
  claim if a.restarted() returns one {
    if b.restarted() returns other { identical(one, other) }
  }

  prove every at, election in a.elections {
    identical(election.restarted(), b.elections[at].restarted())
  }

  prove identical(
    a.elections.map(each => each.restarted()),
    b.elections.map(each => each.restarted()),
  )

  first = a.restarted()
  second = b.restarted()
  prove identical(first.board, second.board)
  prove every at, election in first.elections { identical(election, second.elections[at]) }
  prove identical(first.elections, second.elections)
  prove identical(first.rejoin, second.rejoin)
}
