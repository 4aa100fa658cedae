# One Change for Many Failures

A high-rise has hundreds of apartment panels, and they keep a shared list of which of them work. When
a network switch fails, dozens vanish at once, and removing them one by one would take minutes. Here
the rest wait until they know the whole failed group, and remove it in one change. They can let it
back in with another.

This project has the rules that each panel follows, a simulated network, and a command that runs a
building through the faults that you choose and prints each change.

## Running it
    $ stet build
    $ tmp/main --outage 7-9@10s..50s --flaky 3@40s:60% --loss 2
       0.0s  membership 1: 300 panels
      10.0s  outage on floors 7-9 begins
      23.0s  membership 2: 264 panels, removed 36 (floors 7-9), proposed by 229, fast vote
      40.0s  60% loss on floor 3 begins
      50.0s  outage on floors 7-9 ends
      58.3s  membership 3: 252 panels, removed 12 (floor 3), proposed by 199, fast vote
     110.0s  end: 2 changes removed 48 panels, and 252 of 252 members have membership 3

Each line begins with the simulated time. A *membership* is a numbered list of panels, and the first
has all 25 floors of 12. The switch of floors 7 to 9 dies at 10 s, and 13 s later one change removes
their 36 panels. By then 229 members had proposed that same change. In a *fast vote*, three quarters
of the members agree at once. Otherwise one of them gathers a majority, in a *recovery vote*. Floors 7
to 9 stay out after they're mended, since this run has no `--rejoin`. The `end` line adds up all the
changes, and says how many members of the last list have learned of it.

| Option | What happens |
|-|-|
| `--outage 7-9@10s` | Floors 7 to 9 hear nobody from 10 s on. |
| `--split 1-10@5s` | Floors 1 to 10 hear only each other. |
| `--flaky 3.05@5s..1m:60%` | The fifth panel on floor 3 loses 60% of its packets, from 5 s to 60 s. |
| `--power-cut 7-9@10s..12s` | Floors 7 to 9 are off for two seconds, and then start again. |
| `--loss 2` | Every link loses 2% of its packets. |
| `--rejoin 10s` | A removed panel comes back once it has answered for 10 s. |

The first four can be repeated. `--help` lists the others, which set the building's size, the
thresholds, the duration and the seed. The same options always give the same run.

Up to three more lines can follow the `end` line, in this order. The exit code is still 0.
- `cut off, but still listed` names the members that are in an outage or have no power.
- `not listed` names the panels that are off the last list, if the run has `--rejoin`.
- `no majority` says that half of the last list or less can reach each other, so nothing can change.
  It counts the members that have power and are in no outage. Two of them reach each other unless a
  split that's still in force has just one of them inside. Packet loss doesn't count, even at 100%.

## What's proved, and what's only tested
Each panel has ten *observers*, which *report* it to everyone when it stops answering. Its *tally* is
how many of them do. A tally of `--high` (9) is a failure, and one below `--low` (3) is noise. In the
same way, members *vouch* for a removed panel that answers again. The rule numbers below are those
of NOTES.md.

**The proofs say that nothing wrong is decided.** They hold for any size and thresholds, however
packets are lost, delayed or repeated, and whichever panels stop or lose power.
- A panel is proposed for removal, or removed, only if `--high` different other members have sent
  reports on it under that membership number (rule 1).
- By the reports that its proposer holds, a proposal removes just the members whose tallies reach
  `--high`, and every other tally is below `--low`. That goes for a return too (rule 2).
- Each membership number identifies one list on all panels, even removed and returning ones (rule 3).
- Each list is the one before it, with a change that some panel proposed under that number. Only
  members' votes count (rule 4).
- An observer begins to report a panel only if its last probe went unanswered, or if it has seen that
  panel hold up a removal for 30 s while `--low` observers say that their own probes find it down. A
  panel answers every probe that it's handed, unless the sender is a change behind (part of rule 6).
- A panel is added only if it isn't a member, and `--high` different members have sent vouches for it
  under that number. A member vouches only if, since the last change, the panel has answered two
  probes a whole wait apart, and hasn't missed five in a row since the first (rule 7).
- A panel that adds others, or learns that it was added, starts afresh with no reports (part of rule 9).
- While reports from a reported panel are going missing, a panel proposes its own removal only if it
  has already heard a vote for that change (part of rule 12).
- A panel without power sends and hears nothing. It starts again with its list and the changes so
  far, and with nothing that isn't in its flash (part of rule 13).
- Every panel goes by the thresholds and the `--rejoin` that it was given. It keeps each member's
  latest report until the list changes, that report hasn't arrived for 25 s, or the panel restarts.

The proofs assume that a panel writes its flash before it sends anything that rests on it, and that
the network makes up no packets. The simulated network is proved to make up none.

**It isn't proved that a removed panel is down, or that an added one is up.** A report may be out of
date when it's counted, and a vote may end long after its proposal. So working floors can be removed,
as Limits shows.

**That anything is decided at all, in time or in one change, is only tested.** The tests run
thousands of drawn buildings, most of 60 panels, and a few of 300 and 1,000. They check that:
- a group that fails together leaves in one change, with any thresholds (rule 5);
- a sound panel is removed only if it has held up a removal for 30 s (the rest of rule 6);
- a mended group comes back in one change, and harms no member (rules 8 and 9);
- up to a third of the floors leave within 90 s if they lose half of their packets or more (rule 10);
- a building that has lost half of its panels keeps its list (rule 11);
- trouble that's over holds up no change, and gets nobody removed late (rule 12);
- a power cut of up to 3 s removes nobody, and dead floors still leave after one, or beside floors
  that keep restarting (rule 13);
- the command runs what it's asked to and prints it, including the `no majority` line (rule 14).

Most of those are tested only with the default thresholds. Some things that feed the proved rules are
only tested too: the lengths of the waits and of the streaks of probes, whom a panel probes, what a
report says about its own reliability, that reports and vouches are repeated, numbered and withdrawn
rightly, that a panel which is behind catches up, that a restarted one listens before it proposes,
and the simulator's clocks, losses and switching of power.

Each run also checks every panel's new list against the one that it prints, and panics if they differ.
Indexes, sums and `require` lines that the compiler doesn't prove are checked as they run.

## How it works
The design follows Rapid (Suresh and others, 2018), and the vote is Fast Paxos. src/panel.stet joins
the parts below into one node, which has no clock or network of its own.

### Probing and reporting
The members stand in a shuffled ring, and each is probed once a second by the ten after it, which are
its *usual observers* (src/watch.stet). An observer reports a panel after five misses in a row, and
withdraws the report after five answers in a row. A report also says how far it can be relied on
(src/reports.stet):
- It's *witnessed* if the observer has missed five probes in a row within the last 25, and hasn't had
  five answers in a row since.
- It's *weak* while three of the last five probes were answered, since the panel may be mended.
- Its observer is *unsteady* if it has restarted twice without running for 30 s, and stays so until
  it has run for that long (src/uptime.stet).

An observer is *out of touch* while fewer than a quarter of its usual subjects answer, since the fault
is then likely its own (src/contact.stet). For five probes after it loses touch or gets back, its
reports are weak unless they rest on ten misses in a row. Once it's back, it begins no report for what
it missed before, and after five probes it withdraws its own reports on all that have answered.

### Tallying
Every member gathers the reports (src/board.stet) and tallies them (src/tally.stet). A panel between
the thresholds is *unsettled*. A panel is *witnessed* if `--low` of the reports in its tally are. A
failure is *firm* unless most of the reports in its tally are weak.

A *suspect* isn't counted as an observer. The next panel on the ring stands in for it and probes its
subjects, so a panel that failed along with its observers is still found. A panel is a suspect if it's
unsteady, or if it has reports from `--low` members, or from as many as a majority of `--observers`
(src/suspects.stet). Flaky panels report sound ones, so a report is *credible* only if its author is
no more reported than its subject:
- If half of the members would be suspects, or no more than `--high` would be left, only credible
  reports cast suspicion.
- Otherwise, while a reported panel's own report is overdue, it takes at least one credible report.

### Settling
A member proposes to remove the failed group when all of these are true (src/settling.stet):
- Nobody is unsettled, the group is less than half of the members, and one of its failures is firm.
- The group has been the same for 2 s. If the thresholds are equal or one apart, it has also been the
  same for 14 s, apart from panels that have dropped out of it before.
- Stand-ins have had 14 s to probe each *obscured* panel. That's one below `--low` with fewer than
  `--low` trusted usual observers. If the group has lossy links, it's also one that `--low` members
  report, if any of those reports counts.
- If a *disputed* panel has held up the removal for 3 s, the group has been the same for 5 s. That's
  an unsettled panel which a trusted usual observer doesn't report, as when its switch has come back
  and may die again. Panels that have dropped out before don't restart this wait, until one of them
  is below `--low`. It costs a removal at most 14 chances, one a second.

An unsettled panel mustn't block a removal for good, so its other observers *second* the reports on
it, and it leaves with the group (src/hold_ups.stet). While the group has a firm failure, an observer
does that at its first missed probe once the panel has held up the removal for 5 s. After 30 s it
needs no missed probe, as long as the panel is witnessed.

Seconded reports mustn't keep each other alive. A panel is *in question* while it's witnessed and for
15 s after, not counting time at or above `--high` in a group with a firm failure. Then its hold-up is
forgotten, and each report on it that isn't witnessed is withdrawn at its next answer.

### Voting
A member proposes once under each membership, and never takes that back. If the fast vote fails, the
proposers take turns to lead a recovery vote (src/election.stet). A flaky leader would only interrupt
the others. So while a reported panel's report is overdue, members ignore a failed panel's call for a
recovery vote, and such a panel proposes only what it has heard another vote for.

### Coming back
With `--rejoin`, a member calls each removed panel once a second, and sends it the changes that it has
missed. The panel asks ten members to be its *sponsors* (src/rejoin.stet). Each probes it, and vouches
for it once it has answered for a whole wait. That's `--rejoin` after its first removal, and doubles
with each further one, up to eight times as long.

Each missed probe has to be made up for by three answered ones before a sponsor begins to vouch. At
five misses' worth, the sponsor withdraws, and the next member begins the wait in its place
(src/trials.stet).

A panel with `--high` vouches is ready. A member proposes all that are ready once each has had a vouch
for 5 s, and no other has some but too few. It waits 30 s at most for those (src/gathering.stet). The
vote is the same as for a removal, and one change can do both.

### Power cuts
To the others, a panel without power looks like one in an outage. It keeps just this in flash
(src/flash.stet):
- what it was installed with: its id, the first list, the thresholds and `--rejoin`;
- its list and the changes so far, so that a wait which has doubled stays doubled;
- its part in each vote: its proposal, its last vote, the highest ballot that it has promised, and the
  last ballot that it led, with its motion;
- in how many of its starts it has sent a report under this list, and in how many a vouch, so that
  the members can tell new ones from those that it has forgotten;
- how often it has started since it last ran for 30 s.

At its first tick it withdraws whatever it had reported or vouched for. For six ticks it makes no new
proposal, since it takes that long to hear every report that stands.

## Limits
To see an example, give its options to `tmp/main`.

### Working panels can be removed
Without `--rejoin`, they're then gone for good.
- **A vote isn't called off when its group is mended,** and one proposer is enough. So a floor can go
  some 15 s after it came back. If the vote is held up by a power cut, or by the loss of its majority
  or its only proposer, it can end however much later, as in
  `--outage 7@10s..25s --power-cut 1-25@18.3s..5m`.
- **A sound panel that holds up a removal for 30 s goes with it.** That's rare, and takes mildly flaky
  observers. Panel 7.01 goes in `--floors 9 --per-floor 8 --loss 2 --seed 51517 --flaky 1-3@10s:23%
  --outage 9@25s --duration 2m`.
- **A floor can be removed for its loss up to a minute after that has ended.** One that was in an
  outage can also go for a short power cut just after the mend.
- **Lately mended panels on lossy links can go with a floor that's really dead,** since they hold up
  its removal and are seconded.
- **With more than 10% `--loss`,** a working panel looks like a flaky one, after a mend or beside a
  failure. The dead floor takes 32 others with it in `--outage 7@10s --loss 20 --duration 5m`.
- **With a very low `--high`,** a few observers with bad links are enough, as in
  `--flaky 1@0s:25% --observers 1 --low 1 --high 1 --duration 5m`. With `--high 1`, so are `--loss`, or
  floors that come back and fail again.
- **A panel that restarts** for over 3 s at a time, or is on for less than 2 s, can miss five probes in
  a row, and be removed like any other.

### A dead floor can stay listed
- **Half of the members are never removed.** Flaky floors count toward that half, as in
  `--floors 6 --per-floor 10 --flaky 1-2@10s:80% --outage 6@12s`. An earlier removal can leave a dead
  floor as half of the list, as in `--floors 3 --per-floor 20 --flaky 1@10s..40s:80% --outage 3@45s`.
- **A late vote can lose the majority,** and then nothing changes until enough members are mended. In
  `--outage 1-10@10s..50s --power-cut 1-25@36s..2m --outage 11-18@90s --rejoin 10s --duration 10m`,
  floors 1 to 10 go though they work again, and only 84 of the 180 that are left can reach each other.
  A return of floors that have just died again can do the same.
- **A removal or a return needs `--high` working members.** A small building is stuck in `--floors 4
  --per-floor 3 --power-cut 1@5s..60s --outage 2.01@30s --rejoin 5s --duration 10m`.
- **Floors that lose less than 50% keep crossing the thresholds,** and hold up every change while they
  do. That can take minutes, as in `--outage 20@10s --flaky 1-8@5s:25% --duration 10m`, and they may
  leave in pieces. It takes longer with close thresholds or `--low 1`. If most floors are flaky, or
  every link loses about 20%, it may not end unless `--low` is raised.
- **Unsteady panels count as observers after all** if they're half of the members, or fewer than
  `--high` others would be left. They may be on for too short a time to report a dead floor.
- **A power cut sets back what's under way.** Observers count their misses again, and sponsors begin
  their waits again.
- **With few observers, or `--low` close to `--observers`,** stand-ins find a large group a few panels
  at a time. Its change can then come after a run's default end.

### A group can leave in pieces
A panel that's reported after its group's wait is over can't be told from a separate failure. With the
default thresholds, that's rare.
- **A switch fails three times or more** in quick succession, as in `--floors 10 --per-floor 6 --seed
  94808 --outage 1-3@5s..9.65s --outage 1-3@13.81s..17.79s --outage 1-3@21.63s`. Twice can be enough
  while flaky floors hold up another removal.
- **A very small group is out for about 4.5 s,** and by chance just one panel is reported enough, as in
  `--floors 10 --per-floor 4 --seed 837346 --outage 1@5s..9.46s --outage 1@13.86s`.
- **About half of the building restarts while a very small group is being reported,** as in `--floors 10
  --per-floor 6 --seed 7063 --outage 10.05-10.06@5s --power-cut 1-4.04@10.91s..12.19s`.
- **A panel that loses about 50% is reported late,** since its observers may take long to miss five
  probes in a row. That's likelier if floors are small and lose different shares, as in
  `--floors 60 --per-floor 1 --loss 2 --seed 110649 --flaky 1@10s:99% --flaky 2@10s:50%`.
- **A group comes back for good just as it's about to be proposed.** Some of it may go, while
  the rest stay.
- **The thresholds are close,** and floors are flaky or come back for a moment. After a first outage of
  4 to 5 s, that can happen with thresholds up to five apart.

### A mended floor can stay out, or return in pieces
A panel that's left out can come back in a later change, after a new wait.
- **Its own links lose packets.** Above about 5% a floor tends to return in pieces, as in
  `--outage 7@10s..40s --flaky 7@30s:10% --rejoin 10s --duration 5m`. From 15% few of its panels get in,
  and from 20% none do. A longer wait is stricter.
- **A member is unsettled,** or stays at `--high` on weak reports. That holds back every return, as in
  `--outage 7@10s..40s --flaky 1-3@30s:25% --rejoin 10s --duration 5m`.
- **Two of its sponsors are flaky,** and aren't replaced in time.
- **Two of its sponsors restart** late in a wait of about 30 s or more, as in
  `--outage 7@10s..40s --power-cut 1-2@90s..91s --rejoin 1m --duration 5m`. Sponsors that keep
  restarting can keep a mended panel out for as long as they do so.
- **Its floor drops out for 4 to 5 s during a wait of over 30 s,** so that only some sponsors
  start again.
- **With very few observers,** another floor's outage can silence all of its sponsors. It then has no
  vouch, and nobody waits for it.

### Time and size
NOTES.md gives the times that are promised, and for which sizes and losses. None is promised with other
thresholds, with more than a third of the floors flaky, or with over 2,000 panels, and recovery from
loss hasn't been tried with over 1,000. Beside mildly flaky floors, the wait for a disputed panel can
add many seconds, and now and then two minutes.

The command's own time and memory grow with the square of the building's size. An outage among 300
panels takes half a second, and one among 1,000 about 4 s and 300 MB.

## Working on it
`stet prove` proves the claims, and `stet test --scripts` runs the tests. Each module's tests are beside
it. src/runs/ has the tests of whole buildings, in a file for each rule or pair of rules, and
src/main.tests has the command's. The scripts in test/ run the built program at full size. Those in
slow/ take minutes, so run them by hand.
