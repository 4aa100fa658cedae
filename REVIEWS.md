# Reviews

## 2027-01-08, at 0ce4450
Tried, on the built command: bad and odd options, cuts at 0 s and at the run's end, cuts that touch
or repeat, and 1,000 panels (under 20 s a run). About 90,000 drawn runs, mostly of 60 panels, mixed
power cuts with outages, splits, flaky floors and `--rejoin`. They included groups that lose power
twice, half of the building or more being lost, restarts during a removal or a return, and other
thresholds. None panicked. Two bugs were found.

### Bug 1: after a cut of the whole building, dead floors never leave and mended ones never return
    tmp/main --outage 1-10@10s..50s --power-cut 1-25@36s..2m --outage 11-18@90s --rejoin 10s --duration 10m

**Right answer:** the run ends with 204 members, without floors 11-18. From 120 s on, 17 of the 25
floors have power and sound links, and no more than 10 floors are ever in an outage at once. Rule 15
and the ticket say that once power is back, "even after a cut of the whole building, dead floors
still leave and mended ones still return". The run does end that way without the cut, or if the cut
begins at 30 s.

**What it did:** it removed the ten working floors, kept the eight dead ones, and made no further
change, even with `--duration 1h`.

     120.0s  power cut on floors 1-25 ends
     124.0s  membership 2: 180 panels, removed 120 (floors 1-10), proposed by 180, recovery vote
     600.0s  end: 1 change removed 120 panels and added 0, and 84 of 180 members have membership 2
     600.0s  cut off, but still listed: floors 11-18
     600.0s  not listed: floors 1-10

It's the same with seeds 1 to 10, and with a cut that begins from 35 s to 38 s. Two breakers do it
too: `--power-cut 1-10@10s..60s --power-cut 11-18@36s --rejoin 10s --duration 10m`. The building
recovers if floors 11-18 are mended.

README.md says that a vote outlasts a cut, but not that this can stop every later change. Rule 11
outranks time limits once half of the members are lost, but here that's so only because of the late
removal. If the owner accepts this, rule 15 needs the exception.

### Bug 2: a one-second cut gets a sound floor removed, after other floors' outage has been mended
    tmp/main --outage 1-24@10s..40s --power-cut 25@43s..44s --seed 2

**Right answer:** no change. Floor 25's links always work, and it's off for one second, three seconds
after the outage ended. Neither fault removes anybody alone. Rule 6 says that a panel whose own links
work isn't removed because of other panels' trouble, and its 30 s exception doesn't apply. Rule 11
says that a building which has lost half "keeps its list, and is whole again once the fault is
mended".

**What it did:** it removed floor 25, the one floor that was in no outage. Without `--rejoin`, that's
for good.

      44.0s  power cut on floor 25 ends
      48.7s  membership 2: 288 panels, removed 12 (floor 25), proposed by 227, fast vote

That happens with 21 of seeds 1 to 40, and with 24 of them if the second fault is
`--outage 25@43s..44s`. It was seen only when 90% of the floors or more had been in the outage.

### Gaps that the documents name, for the owner to decide
Each of these was seen, and could hurt a user.
- **A working floor is removed,** for good unless there's `--rejoin`.
  - 280 s after it was mended, by a vote that outlasted a cut:
    `--outage 7@10s..25s --power-cut 1-25@18.3s..5m`.
  - For a short cut just after an outage of half of the building, which alone removes nobody:
    `--floors 10 --per-floor 6 --outage 1-5@10s..52.02s --power-cut 4@53.97s..55.84s --seed 203`.
    Unlike in bug 2, this floor was in the outage itself.
- **A sound panel is removed** beside mildly flaky floors, by rule 6's exception. README.md's example
  with seed 181910 takes panel 4.04. The command also accepts thresholds that remove sound panels,
  with no warning, as in rule 6's example with `--high 1`.
- **Mild loss holds up a dead floor.** It takes 200 s in `--outage 20@10s --flaky 1-8@5s:25%
  --duration 10m`, and is still listed at the end of `--outage 7@10s --loss 20 --duration 5m`.
- **Other floors' mild loss keeps a mended floor out.** It's still out after 260 s in
  `--outage 7@10s..40s --flaky 1-3@30s:25% --rejoin 10s --duration 5m`.
- **A small building gets stuck.** With 11 of 12 panels working, the dead one stays and the mended
  floor is kept out: `--floors 4 --per-floor 3 --power-cut 1@5s..60s --outage 2.01@30s --rejoin 5s
  --duration 10m`. README.md's examples with 3 and 6 floors also leave a dead floor listed.
- **A group leaves or returns in pieces.** README.md's four examples of a split removal all split. A
  one-second cut elsewhere leaves three panels out for another 68 s, in
  `--outage 7@10s..40s --power-cut 1-2@90s..91s --rejoin 1m --duration 5m`. A floor that loses 10%
  comes back in three changes, in `--outage 7@10s..40s --flaky 7@30s:10% --rejoin 10s --duration 5m`.

## 2027-01-08, at 7c71c97
A second look, at what the review above left out. About 110,000 drawn runs of the built command,
mostly of 60 panels and without power cuts, tried:
- half of the building or more lost and then mended, at once or in stages, with and without `--loss`;
- two-way and three-way splits, and a second failure during a removal or a return;
- buildings that shrink step by step and then all return, buildings of 3 to 20 panels, and other
  thresholds.

Also tried by hand: odd places and times, runs of an hour, 299 observers, and returns among 1,000
panels (20 s at most). None panicked. One more bug was found. The code is unchanged, so bugs 1 and 2
are still open.

### Bug 3: with mild loss on every link, working panels are removed a minute or two after a mend
    tmp/main --power-cut 1-13@10s..40s --loss 10 --duration 3m --seed 17

**Right answer:** no change. Over half of the building was off, and rule 11 says that such a building
"keeps its list, and is whole again once the fault is mended". It sets no limit on `--loss`. From 40 s
on, every panel has power and nothing is dead, and the removed panels' links are no worse than any
other's. `--loss 10` alone removes nobody in 5 minutes, with seeds 1 to 20.

**What it did:** it kept its list through the cut, and removed 12 working panels 110 s after power
came back. Without `--rejoin`, that's for good. A run of the default length ends at 100 s, and so
shows nothing wrong.

      40.0s  power cut on floors 1-13 ends
     150.2s  membership 2: 288 panels, removed 12 (panels 3.03 3.06 5.09 6.05 6.08 6.09 7.03 10.02 10.03 12.05 13.02 13.12), proposed by 4, recovery vote

Panels are removed with 6 of seeds 1 to 20, with 5 of them if it's an `--outage`, and with 5 at
`--loss 7`. With the default thresholds, it wasn't seen at `--loss 2`. Other forms of it:
- **A larger building needs less loss.** It happens with 4 of seeds 1 to 8 in
  `--floors 100 --per-floor 10 --power-cut 1-51@10s..30s --loss 5 --duration 150s`.
- **Nearly half of the building can go.** 27 of 60 panels are removed, 47 s after the mend, in
  `--floors 10 --per-floor 6 --outage 1-5@10s..50s --loss 15 --seed 2751`.
- **A short outage of less than half does it too.** 8 panels are removed 105 s after the mend in
  `--outage 1-12@10s..16s --loss 10 --duration 4m --seed 11`.
- **Panels that were in no outage can go.** Panels 1.03, 4.09 and 8.10 are removed with most of floor
  7, 85 s after its mend, in `--outage 7@10s..15s --loss 15 --duration 3m --seed 34`.
- **With low thresholds, `--loss 2` is enough,** as in `--floors 9 --per-floor 8 --observers 8 --low 1
  --high 2 --outage 1-8@10s..25.94s --loss 2 --seed 3093`. Rule 6 warns of such thresholds.

Rule 12 stops at `--loss 2`, and README.md says of more loss only that "no time is promised". Rule 6's
exception is there so that a panel doesn't block a removal for good, but here nobody needs removing.
If the owner accepts this, rule 11 needs the limit, and README.md should say that working panels can go.

### More on bug 2
It also happens when 80% of the floors have been out, with a somewhat longer second fault. Floor 15
is removed in
`--floors 15 --per-floor 4 --outage 1-12@10s..55s --outage 15@56.25s..58.69s --seed 1028`.

### More gaps that the documents name, for the owner to decide
- **A return can stop every later change.** In
  `--outage 1-12@10s..60s --outage 1-13@76s --rejoin 10s --duration 10m`, floors 1-12 are added 2.7 s
  after they died again, and all 13 dead floors are still listed at the end. If floors 1-12 are never
  mended, floor 13 leaves in 13 s. Rule 9 says that a return holds up no removal. NOTES.md allows this
  when those that fail again are half of the new list, but here they're only half with floor 13.
- **Two floors that keep restarting hold up the rest of the building.** With floors 1-2 off for one
  second in every five, a dead floor is still listed after 290 s:
  `--outage 20@10s --duration 5m $(for t in $(seq 8 5 298); do echo --power-cut 1-2@${t}s..$((t+1))s; done)`.
  With `--outage 20@10s..40s --rejoin 10s` and `seq 45 9 298`, two mended panels are still out at the
  end.
- **The last lines don't show a split that has stopped all changes.**
  `--floors 10 --per-floor 6 --split 1-5@10s` ends with "60 of 60 members have membership 1", just as a
  sound building does, and names nobody as cut off.
