# One Change for Many Failures

When a switch fails in a high-rise, dozens of apartment panels vanish. Here the rest remove them all
in one change of membership. This project has the rules that each panel follows, a simulated
network, and a command that prints each change.

    $ stet build
    $ tmp/main --outage 7-9@10s..50s --flaky 3@40s:60% --loss 2
       0.0s  membership 1: 300 panels
      10.0s  outage on floors 7-9 begins
      23.0s  membership 2: 264 panels, removed 36 (floors 7-9), proposed by 229, fast vote
      40.0s  60% loss on floor 3 begins
      50.0s  outage on floors 7-9 ends
      54.6s  membership 3: 252 panels, removed 12 (floor 3), proposed by 202, fast vote
     110.0s  end: 2 changes removed 48 panels, and 252 of 252 members have membership 3

| Option | What happens |
|-|-|
| `--outage 7-9@10s` | Floors 7 to 9 hear nobody from 10 s on |
| `--split 1-10@5s` | Floors 1 to 10 hear only each other |
| `--flaky 3.05@5s..1m:60%` | The fifth panel on floor 3 loses 60% of its packets, from 5 s to 60 s |
| `--loss 2` | Every link loses 2% |

The first three can be repeated. `--help` has the building's size, the thresholds, the duration and
the seed. The same options always give the same run. Time and memory grow with the square of the
size: an outage among 300 panels takes half a second, and among 1,000 about 4 s and 200 MB.

## How it works
1. **Probe** (src/watch.stet). The members stand in a shuffled ring, and each is probed once a
   second by the 10 after it. An observer reports a panel to everyone after five misses in a row.
2. **Tally** (src/reports.stet, src/tally.stet). Every panel counts the observers that report each
   member. Below 3 is noise, 9 or more is a failure, and anything between is unsettled. An observer
   that 3 members report isn't counted, and the next panel on the ring stands in for it.
3. **Settle** (src/settling.stet). When nobody is unsettled, and the failed group has been the same
   for two seconds, a panel proposes to remove the whole group.
4. **Vote** (src/election.stet). Three quarters proposing the same group decide at once, which is a
   fast vote. Otherwise a leader gets a majority for one proposal, which is a recovery vote.

src/panel.stet joins these into one node, which has no clock or network of its own. The design
follows Rapid (Suresh and others, 2018), and the vote is Fast Paxos.

## What's proved
For any size of building and any thresholds:
- A panel is proposed for removal only if the proposer holds reports on it from at least `--high`
  other members, all different, and all made under the current membership number.
- A proposal is just the members whose tallies reach `--high`, and is made only while every other
  tally is below `--low`. A tally counts at most `--observers` different members, but that those
  are the right ones on the ring is only tested.
- Each membership number identifies one list, on all panels and through every change.
- Each list is the one before it, less a group that some panel proposed under that number.

The last two hold however packets are lost, delayed or repeated, and whichever panels stop. They
assume that the network makes up no packets, and that no panel restarts and forgets its votes. That
the simulator delivers only what was sent isn't proved, so it also compares the lists on every run.

## What's only tested
The proofs say that nothing wrong is decided, and not that anything is. These are tested, on many
seeds: that a failed group does leave, and in one change; that sound panels stay; that a panel which
missed a change catches up; and the probing, the simulated network and the command.
