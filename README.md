# One Change for Many Failures

When a switch fails in a high-rise, dozens of apartment panels vanish. Here the rest remove them all
in one change of membership, and can let them back in with another. This project has the rules that
each panel follows, a simulated network, and a command that prints each change.

    $ stet build
    $ tmp/main --outage 7-9@10s..50s --flaky 3@40s:60% --loss 2
       0.0s  membership 1: 300 panels
      10.0s  outage on floors 7-9 begins
      23.0s  membership 2: 264 panels, removed 36 (floors 7-9), proposed by 229, fast vote
      40.0s  60% loss on floor 3 begins
      50.0s  outage on floors 7-9 ends
      58.3s  membership 3: 252 panels, removed 12 (floor 3), proposed by 199, fast vote
     110.0s  end: 2 changes removed 48 panels, and 252 of 252 members have membership 3

| Option | What happens |
|-|-|
| `--outage 7-9@10s` | Floors 7 to 9 hear nobody from 10 s on |
| `--split 1-10@5s` | Floors 1 to 10 hear only each other |
| `--flaky 3.05@5s..1m:60%` | The fifth panel on floor 3 loses 60% of its packets, from 5 s to 60 s |
| `--power-cut 7-9@10s..12s` | Floors 7 to 9 are off for two seconds, and then start again |
| `--loss 2` | Every link loses 2% |
| `--rejoin 10s` | A removed panel comes back once it has answered for 10 s |

The first four can be repeated. `--help` has the building's size, the thresholds, the duration and
the seed. The same options always give the same run. Time and memory grow with the square of the
size: an outage among 300 panels takes half a second, and among 1,000 about 4 s and 300 MB.

A run whose final list has no majority says so, after all other lines. The exit code is still 0.

    $ tmp/main --floors 10 --per-floor 6 --split 1-5@10s
       0.0s  membership 1: 60 panels
      10.0s  split on floors 1-5 begins
      70.0s  end: 0 changes removed 0 panels, and 60 of 60 members have membership 1
      70.0s  no majority: at most 30 of 60 members can reach each other

That counts the members that have power and are in no outage at the end. Two of them reach each other
unless a split that's then in force has just one of them inside. The line appears when the largest such
group is half of the list or less. Packet loss doesn't count, even at 100%.

## How it works
1. **Probe** (src/watch.stet). The members stand in a shuffled ring, and each is probed once a
   second by the 10 after it. An observer reports a panel to everyone after five misses in a row.
2. **Tally** (src/board.stet, src/tally.stet). Every panel counts the observers that report each
   member. Below 3 is noise, 9 or more is a failure, and anything between is unsettled. An observer
   that 3 members report isn't counted, and the next panel on the ring stands in for it.
3. **Settle** (src/settling.stet). When nobody is unsettled, and the failed group has been the same
   for two seconds, a panel proposes to remove the whole group, unless all of it seems to be mended.
4. **Vote** (src/election.stet). Three quarters proposing the same group decide at once, which is a
   fast vote. Otherwise a leader gets a majority for one proposal, which is a recovery vote.

More rules keep a group together in harder cases:
- If `--low` is more than a majority of `--observers`, a majority's reports are enough for a
  stand-in (src/suspects.stet).
- If half of the members would be suspects, or no more than `--high` would be left, a report casts
  suspicion only if its author is no more reported than its subject.
- Otherwise, while a reported panel's own report is overdue by a missed repeat, a suspect needs at
  least one such report. Each member hears a different share of the flaky panels' reports, and
  members that suspected different panels would count on different observers.
- While such a report is overdue, a member also ignores a call for a recovery vote from a panel whose
  tally has reached `--high`, since a flaky leader would only interrupt the others. For the same
  reason, such a panel proposes only what it has heard another vote for.
- If the thresholds are equal or one apart, the group has to stay the same for 14 seconds, apart
  from panels that have dropped out of it before.
- If fewer than `--low` of a panel's usual observers are trusted, a group waits up to 14 seconds
  for stand-ins to probe that panel too. If the group has lossy links, it waits as long for a panel
  that `--low` members report, provided that one of those reports counts.
- An unsettled panel is *disputed* if one of its usual observers is trusted and doesn't report it, as
  when its switch has come back. Once a disputed panel has held up a removal for 3 seconds, the
  group has to stay the same for 5. If the switch has died again, that's time for the rest of its
  panels to be reported. Panels that have dropped out of the group before don't restart this wait,
  until one of them is below `--low`. A removal passes up at most 14 chances for it, one a second.

src/panel.stet joins these into one node, which has no clock or network of its own. The design
follows Rapid (Suresh and others, 2018), and the vote is Fast Paxos.

## Badly flaky floors
With the default thresholds and 60 panels or more, up to a third of the floors can lose 50% or more,
with or without `--loss 2`. They leave within 90 s of the last failure, as does a floor that dies
beside them, and no sound panel goes with them. Floors whose loss began together leave in one change.

In about 10,000 drawn runs of 60 to 300 panels, that usually took 20 to 30 s, and a minute at most.
With a third of the panels at 50%, it took up to about 50 s among 1,000 or 2,000. Where it stops:
- **Half of the building.** If the flaky and dead floors together are half of the members, nobody is
  removed. That's within the limits above only with 3, 4 or 6 floors, as in
  `--floors 6 --per-floor 10 --flaky 1-2@10s:80% --outage 6@12s`. Between a third and a half, the
  floors have left in the runs that were tried, but no time is promised.
- **Less than 50% loss.** Panels then keep crossing the thresholds, and hold up every change while
  they do. Eight floors of 25 took about 50 s at 40%, and 90 s at 35%. Lower still, it can take
  minutes, floors leave in pieces, and rule 6's exception can take a sound panel.
- **A panel that's reported late.** At 50% loss, an observer takes 13 s on average to miss five probes
  in a row, and sometimes far longer. A panel that's still below `--low` when the rest are ready
  leaves in a second change. That has been seen in about 1 in 3,000 runs where a floor at 50% joins a
  removal that's already under way. It's far likelier if floors have just one panel and lose different
  shares. With `--floors 60 --per-floor 1 --loss 2 --seed 110649`, try
  `--flaky 1@10s:99% --flaky 2@10s:50%`. Waiting for every such panel would slow plain outages.
- **Other thresholds, more `--loss`, or over 2,000 panels.** No time is promised. The more panels
  are flaky, the longer it takes until all of them are settled at once.

## When loss ends
With the default thresholds, 60 panels or more and `--loss` up to 2, up to a third of the floors can
lose any share of packets for a while. A dead floor leaves within 90 s of its death or of the end of
that loss, whichever is later. A minute after its loss has ended, a floor is like any other sound
one, even beside floors that stay flaky.

An unsettled panel that holds up a removal gets *seconded*: its other observers report it too, so
that it settles. Those reports mustn't keep each other alive, so each says what it rests on:
- A report is **witnessed** if its observer has missed five probes in a row within the last 25, and
  hasn't had five answers in a row since (src/watch.stet). A panel is witnessed if `--low` of the
  reports in its tally are.
- A panel is **in question** while it's witnessed, and for 15 s after, not counting any time at or
  above `--high` in a group with a firm failure (src/settling.stet). Then its hold-up is forgotten,
  and each report that isn't witnessed is withdrawn at its next answer.
- An observer whose last probe was answered seconds a panel only while that panel is witnessed.

In about 3,600 drawn runs of 60 to 1,000 panels, a dead floor used at most about 30 of its 90 s. In
1,500 more, beside floors that stayed flaky, no mended panel left later than 50 s after its loss.
Where it stops:
- **Half of the building.** A change needs a majority. With 3 floors, one that was removed for its
  loss leaves a dead one as half of the members, which then stays listed, as in
  `--floors 3 --per-floor 20 --flaky 1@10s..40s:80% --outage 3@45s`.
- **Floors that stay flaky.** While they lose less than 50%, they hold up a dead floor themselves,
  for minutes if there are many, and no time is promised. Rule 6's exception can then take a mended
  panel, as it can any sound one.
- **The first minute.** A floor can still be removed for its loss in that time. Without `--rejoin`,
  it's then gone for good.
- **A vote that's held up.** A proposal is never taken back. If its only proposer turns flaky or is
  cut off before the vote, and no other change is made meanwhile, it can win once that panel is
  mended, however much later. So can one whose vote lost its majority. That hasn't been seen to
  remove a mended panel late in the drawn runs.
- **Other thresholds, more `--loss`, or more than a third.** No time is promised. Buildings of over
  1,000 panels haven't been tried.

## After a mend
With the default thresholds, 60 to 1,000 panels, `--loss` up to 10 and no other trouble, a building
that lost half or more at once keeps its list after the mend. After a smaller outage or cut, nobody is
removed more than a minute after the mend.

A report stands until five answers in a row, so on lossy links some outlast the mend by far. Those
mustn't pass for a failure:
- A report is **weak** while three of its observer's last five probes were answered (src/watch.stet).
- A panel at or above `--high` is a **firm failure** unless most of the reports in its tally are weak
  (src/tally.stet). A group with no firm failure isn't proposed, and gets nobody seconded.

A cut or an outage of up to 3 s doesn't remove a floor just because other floors were lately mended,
though their panels have been reporting all that they couldn't reach:
- An observer is **out of touch** while fewer than a quarter of its usual subjects answer
  (src/contact.stet). Once it's back, it begins no report for what it missed before. After five
  probes, it withdraws its own reports on every subject that has answered any of them.
- Until it has been out of touch or back for five probes, its reports are weak, unless they rest on
  ten misses in a row.

Where it stops:
- **A floor that was itself in the outage** may still go for a short cut just after it.
- **With more than 10% loss, working panels can go.** The lossier the links, the longer a mended
  panel looks like a flaky one.
- **A real failure beside the mend.** Mended panels that hold up a dead floor's removal can be
  seconded, and go with it.

## Coming back
    $ tmp/main --outage 7@10s..40s --rejoin 10s
       0.0s  membership 1: 300 panels
      10.0s  outage on floor 7 begins
      18.7s  membership 2: 288 panels, removed 12 (floor 7), proposed by 226, fast vote
      40.0s  outage on floor 7 ends
      58.5s  membership 3: 300 panels, added 12 (floor 7), proposed by 217, fast vote
     180.0s  end: 2 changes removed 12 panels and added 12, and 300 of 300 members have membership 3

The end line sums over all changes. If any panels are off the final list, a `not listed` line names them.

1. **Ask** (src/rejoin.stet). A member calls each removed panel once a second, and sends it all the
   changes that it has missed. The panel then asks 10 members to be its *sponsors*.
2. **Vouch** (src/trials.stet). Each sponsor probes it once a second, and vouches for it to everyone
   once it has answered for a whole wait. That's `--rejoin` after its first removal, and doubles with
   each further one, up to eight times as long.
3. **Gather** (src/gathering.stet). A panel with 9 vouches is ready. A member proposes all that are
   ready once each has had a vouch for 5 s, and no other has some but too few. It waits 30 s at most
   for those. The vote is the same as for a removal, and one change can do both.

**The rule for lossy links:** each missed probe has to be made up for by three answered ones. A
sponsor begins to vouch only when nothing is owed. At five misses' worth, in a row or not, it
withdraws its vouch, and the wait starts again with the next member in its place.

So the limit is a quarter of the probes, which is a loss of 13% in each direction. With the default
thresholds, this is what a floor of 12 did in 60 runs of a quarter of an hour:

| Its loss | With `--rejoin 10s` | With `--rejoin 80s` |
|-|-|-|
| Up to 5% | Back in one change | The same, but for one run at 5% |
| 8% to 12% | Mostly back in pieces | In pieces, or still out |
| 15% to 17% | Some panels get in | Out |
| 20% or more | Out | Out |

## Power cuts
    $ tmp/main --outage 7@10s --power-cut 1-25@16s..30s
       0.0s  membership 1: 300 panels
      10.0s  outage on floor 7 begins
      16.0s  power cut on floors 1-25 begins
      30.0s  power cut on floors 1-25 ends
      38.7s  membership 2: 288 panels, removed 12 (floor 7), proposed by 226, fast vote
      90.0s  end: 1 change removed 12 panels, and 288 of 288 members have membership 2

A panel is off while any cut covers it, and then sends nothing, hears nothing and counts no time. To
the others, that looks like an outage. With the default thresholds and no other trouble, a cut of up
to 3 s removes nobody. A member that's off at the end is named in `cut off, but still listed`.

**A panel keeps just this in flash** (src/flash.stet):
- What it was installed with: its id, the first list, the thresholds and `--rejoin`.
- Its list, that list's number, and the changes so far with the lists that they made. So a wait that
  has doubled stays doubled.
- Its own part in the vote on each change: its proposal, its last vote, the highest ballot that it has
  promised, and the last ballot that it led, with its motion. If voters forgot, one number could get
  two lists.
- Two counts: in how many of its starts it has sent a report under this list, and in how many a vouch.
  They let the members tell its new reports and vouches from those that it has forgotten.
- A third count: how often it has started since it last ran for 30 s.

It starts again without anything else: no reports or vouches, its own or others', no counts of probes,
no waits under way, and none of the votes and promises that it had gathered. It answers probes at
once. At its first tick it withdraws whatever it had reported or vouched for. For six ticks it makes
no new proposal, since it takes that long to hear every report that stands.

Where it stops:
- **A cut sets back what's under way.** A dead floor's observers count their misses again, and a
  mended one's sponsors begin its wait again.
- **A vote outlasts a cut.** Its floor is removed once power is back, even if it has been mended
  meanwhile, as in `--outage 7@10s..25s --power-cut 1-25@18.3s..5m`.
- **A cut of part of the building can split a group,** as the two sections on that say.
- **A late vote can lose the majority,** and then nothing changes until enough members are mended.
  Below, floors 1-10 are proposed just before the cut, and go though they work again. Most of the new
  list has died meanwhile, so the dead floors can't leave and the mended ones can't return. A return
  of floors that have just died again can do the same.

      $ tmp/main --outage 1-10@10s..50s --power-cut 1-25@36s..2m --outage 11-18@90s --rejoin 10s --duration 10m
         0.0s  membership 1: 300 panels
        10.0s  outage on floors 1-10 begins
        36.0s  power cut on floors 1-25 begins
        50.0s  outage on floors 1-10 ends
        90.0s  outage on floors 11-18 begins
       120.0s  power cut on floors 1-25 ends
       124.0s  membership 2: 180 panels, removed 120 (floors 1-10), proposed by 180, recovery vote
       600.0s  end: 1 change removed 120 panels and added 0, and 84 of 180 members have membership 2
       600.0s  cut off, but still listed: floors 11-18
       600.0s  not listed: floors 1-10
       600.0s  no majority: at most 84 of 180 members can reach each other

## Floors that keep restarting
**Restarting panels stay, but stop counting as observers.** A panel that restarts a second time before
it has run for 30 s is *unsteady*, until it has run for that long (src/uptime.stet). It says so in its
reports, and the members treat it as a suspect, so the next panel on the ring stands in for it. It
still answers probes, and votes.

With the default thresholds, 60 to 1,000 panels and no other trouble, up to a tenth of the floors can
keep restarting, off for up to 3 s and on for 2 s or more each time. A dead floor then leaves whole
within 90 s, and no other panel goes with it. Where it stops:
- **Too many.** If half of the members are unsteady, or fewer than `--high` others would be left, they
  count as observers after all. If they're on for too short a time to report it, a dead floor stays.
- **Longer cuts, or shorter times on.** A panel that misses five probes in a row is reported, and can
  be removed like any other.
- **Returns.** An unsteady panel is still asked to be a sponsor, and begins the wait again at each
  start. Two such sponsors can keep a mended panel out for as long as they keep restarting.

## What's proved
These hold for any size of building and any thresholds, however packets are lost, delayed or
repeated, and whichever panels stop or lose power. The numbers are those of the rules in NOTES.md,
and a tick is a second on a panel's own clock.
- Every panel goes by the thresholds and the `--rejoin` that its building was given.
- **Rule 1.** A panel is proposed for removal, or removed, only if at least `--high` different other
  members have sent reports on it under that membership number. A report that's held under an
  observer's name is one that this observer sent (src/evidence.stet).
- **Rule 2.** By the reports that its proposer holds, a proposal removes just the members whose
  tallies reach `--high`, and every other tally is below `--low`. That goes for a return too. A tally
  is exactly how many of the next `--observers` unsuspected members on the ring report that panel.
  src/rules.stet defines that, and who is a suspect, without calling the code that counts. Members
  that say they're unsteady are among the suspects. That they say so truly is only tested.
- **A panel ignores no report.** Of each member's reports under the current number, it keeps the
  latest version to reach it, until that hasn't arrived for 25 ticks, or the panel restarts. Two
  things here are only tested: that a newer report is marked as a later version, even after a
  restart, and that a restarted panel listens for reports before it proposes.
- **Rule 3.** Each membership number identifies one list, on all panels, removed and returning ones
  too, and through every change.
- **Rule 4.** Each list is the one before it, with just the removals and additions that some panel
  proposed under that number. Only members' votes count toward a decision.
- **Part of rule 6.** An observer begins to report a panel in just two cases:
  - The last probe that it sent there went unanswered. That it usually takes five misses is only
    tested. A panel answers every probe that it's handed, unless the sender is a change behind.
  - It has seen that panel hold up a removal for 30 ticks, and `--low` of the reports in the panel's
    tally say that they're witnessed. That they say so truly is only tested.
- **Rule 7.** A panel is proposed for return, or added, only if it isn't a member, and at least
  `--high` different members have sent vouches for it under that number. A member vouches only if,
  since the last change, the panel has answered two of its probes at least a whole wait apart, and
  hasn't missed five in a row since the first of them.
- **Part of rule 9.** A panel that adds others, or learns that it was added, then holds no report and
  counts nobody as down.
- **Part of rule 12.** While a panel holds a suspect's report whose repeat is overdue, it proposes
  its own removal only if it has already heard a vote for that same change.
- **Part of rule 13.** While a panel's power is switched off, its ticks and the packets that reach it
  change nothing, and it sends nothing. It starts again with its list, that list's number and the
  changes so far, and with no report, vouch, count of probes or wait from before. Two panels with the
  same flash start again exactly alike. That the power is switched at the times given is only tested.

**It isn't proved that a removed panel is down, or that an added one is up.** A report or a vouch may
be out of date when it's counted, and a vote may end long after its proposal. That reports and vouches
are withdrawn when they no longer hold is only tested. REVIEWS.md has runs that remove working floors.

The proofs assume that a panel's flash is written before it sends anything that rests on it, and that
the network makes up no packets. The simulated network is proved to make up none, but a real one
would have to see to that.

## What's only tested
The proofs say that nothing wrong is decided, and not that anything is.
- **Rule 5.** That a group which is cut off does leave, and in one change, is tested on every setting
  of 3 to 10 panels, on 300 drawn settings of up to 60, and on a few of 300 and 1,000. Beside flaky
  floors, it's tested only with the default thresholds and two close pairs. Groups that falter before
  they die, or come back for a moment, are each tested on 150 drawn runs with the defaults. A switch
  that restarts and then dies is tested on 400, and on 150 beside other dead or flaky floors.
- **Rule 10.** That badly flaky floors leave in time, together and without a sound panel is tested on
  180 drawn runs of about 60 panels and 20 of 300. slow/flaky.sh runs two of 1,000. That members agree
  on the tallies, whichever flaky panels they hear, is tested on 100 drawn sets of reports.
- That a removal which was called off uses up none of a later one's waits is tested on 200 drawn
  histories, against a panel that never saw it.
- **The rest of rule 6.** An audit follows each sound panel tick by tick, and checks that it reports
  another only after a 30 s hold-up of one removal. With the default thresholds, on 60 panels and on
  300, it also checks that no sound panel goes in any other way. The exception is rare, but
  does happen. With `--floors 9 --per-floor 8 --loss 2 --seed 51517`, panel 7.01 goes in
  `--flaky 1-3@10s:23% --outage 9@25s --duration 2m`. That a half-reachable panel
  doesn't block a removal for good is tested on 200 drawn sets of links, among 12 panels.
- **The rest of rule 12.** That a dead floor leaves in time, and that ended loss leaves no report behind
  and gets nobody removed late, is tested on 180 drawn runs of 60 panels and 6 of 300. slow/ended_loss.sh
  runs one of 1,000. Beside links that stay flaky, 60 drawn runs test that nobody is removed late, and
  200 among 12 panels that no report is left. Another 60 test that a vote takes 35 s at most.
- **Rule 12, after a mend.** That a mend under loss costs no panel late, and none at all after half were lost, is
  tested on 300 drawn runs of 60 to 90 panels, and three of 140 and 300. slow/lossy_mend.sh runs three of
  1,000.
- **Rule 13, around a mend.** That a short cut around other floors' mend removes nobody else is tested on 400 drawn
  runs of 60 panels, and three of 60 and 300.
- **Rule 13, with restarts.** That a dead floor leaves beside floors that keep restarting is tested on 240 drawn runs
  of 60 and 90 panels, and one of 300. test/power.sh runs one of 1,000.
- **Rule 14.** The `no majority` line is compared with a slow model on 500 drawn runs of up to 16
  panels.
- **Rule 8.** That a mended group does come back, and in one change, is tested on 150 drawn settings
  of up to 60 panels, and on a few of 300 and 1,000. The time that it takes, the 30 s hold-up and the
  rule for lossy links are tested with the default thresholds. So are floors that are mended one
  after another, and a panel that missed over 250 changes.
- **The rest of rule 9.** A failure just as a return is decided is tested on 300 drawn runs with the
  defaults. That a return holds up no removal, and gets nobody seconded, is tested on a few.
- **The rest of rule 13.** These are drawn runs of up to 60 panels. 150 test that a
  short cut removes nobody, and 100 that a long one's group leaves and returns together, whatever the
  thresholds. 200 put a short cut in the middle of a removal or a return, and 100 check the final list
  after several cuts of any length. test/power.sh runs a few of 300 and 1,000. A few runs test that
  nothing differs before the first cut, and that a restarted panel withdraws its reports and listens.
- That a panel probes just those that count on its reports, and repeats them; that one which missed
  a change catches up; the lengths of the probing streaks and the waits; that a panel with power is
  handed its ticks and packets; the network's delays and losses; and that the command runs what it's
  asked to, and prints it.

## When a group can still be split
A group waits only for panels that are reported before its wait is over. One that's reported later
can't be told from a separate failure, and gets a change of its own. With the default thresholds,
that has been seen in these cases, all rare:
- **A switch fails three times or more,** each before the reports on the last are all withdrawn. An
  outage in the middle can get some panels seconded, and be too short for the rest to be reported.
  About 1 in 300 drawn runs of such a switch is split. With `--floors 10 --per-floor 6 --seed 94808`,
  try `--outage 1-3@5s..9.65s --outage 1-3@13.81s..17.79s --outage 1-3@21.63s`.
- **A very small group is out for about 4.5 s.** By chance, one panel can reach `--high` while all
  the others stay below `--low`. Nothing holds it up, so it goes after the usual two seconds, as in
  `--floors 10 --per-floor 4 --seed 837346 --outage 1@5s..9.46s --outage 1@13.86s`. That's about 1 in
  20,000 such runs of two to four panels.
- **A switch keeps failing while flaky floors hold up another removal.** Its panels may then not
  restart the wait, or the removal may have no chances left to pass up.
- **About half of the building restarts while a very small group is being reported.** One panel can
  keep `--high` of its observers, while the others lose nearly all of theirs. That was 1 in 12,000
  such runs of two to four panels. With `--floors 10 --per-floor 6 --seed 7063`, try
  `--outage 10.05-10.06@5s --power-cut 1-4.04@10.91s..12.19s`.

Rules 5 and 6 in NOTES.md say what else can go wrong with other thresholds.

## When a return can still be split
A panel that's left out comes back in a later change, after a new wait. With the default thresholds,
that has been seen in these cases:
- **Its own links lose more than about 5%,** as above.
- **Two of its sponsors are flaky,** and aren't replaced in time. Beside a floor that loses 15%, about
  1 return in 6 is split with `--floors 10 --per-floor 6 --rejoin 10s`, and more with a longer wait.
- **Its floor drops out for 4 to 5 s during a wait of over 30 s.** Only some sponsors miss five
  probes, so only some panels start again.
- **Two of its sponsors restart late in a wait of about 30 s or more.** They wait again from the
  start, for longer than the rest are held up. A short cut at a drawn time and place split about 1
  return in 5 with `--rejoin 1m`, 1 in 16 with `30s`, and none of 2,000 with `20s`.

With very few observers, another floor's outage can also silence all of a panel's sponsors. It then
has no vouch at all, and nobody waits for it.

## What's checked at run time
Each run compares every panel's new list with the one that it prints for that number, and panics if
they differ. Indexes, sums and `require` lines that the compiler doesn't prove are checked as they run.
