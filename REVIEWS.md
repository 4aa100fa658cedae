# Reviews

## 2027-01-08, at 0ce4450
Tried, on the built command: bad and odd options, cuts at 0 s and at the run's end, cuts that touch
or repeat, and 1,000 panels (under 20 s a run). About 90,000 drawn runs, mostly of 60 panels, mixed
power cuts with outages, splits, flaky floors and `--rejoin`. They included groups that lose power
twice, half of the building or more being lost, restarts during a removal or a return, and other
thresholds. None panicked. Two bugs were found.

### Bug 1: after a cut of the whole building, dead floors never leave and mended ones never return
    tmp/main --outage 1-10@10s..50s --power-cut 1-25@36s..2m --outage 11-18@90s --rejoin 10s --duration 10m

**Right answer:** the run ends with 204 members, without floors 11-18. From 120 s on, 17 of the 25
floors have power and sound links, and no more than 10 floors are ever in an outage at once. Rule 15
and the ticket say that once power is back, "even after a cut of the whole building, dead floors
still leave and mended ones still return". The run does end that way without the cut, or if the cut
begins at 30 s.

**What it did:** it removed the ten working floors, kept the eight dead ones, and made no further
change, even with `--duration 1h`.

     120.0s  power cut on floors 1-25 ends
     124.0s  membership 2: 180 panels, removed 120 (floors 1-10), proposed by 180, recovery vote
     600.0s  end: 1 change removed 120 panels and added 0, and 84 of 180 members have membership 2
     600.0s  cut off, but still listed: floors 11-18
     600.0s  not listed: floors 1-10

It's the same with seeds 1 to 10, and with a cut that begins from 35 s to 38 s. Two breakers do it
too: `--power-cut 1-10@10s..60s --power-cut 11-18@36s --rejoin 10s --duration 10m`. The building
recovers if floors 11-18 are mended.

README.md says that a vote outlasts a cut, but not that this can stop every later change. Rule 11
outranks time limits once half of the members are lost, but here that's so only because of the late
removal. If the owner accepts this, rule 15 needs the exception.

### Bug 2: a one-second cut gets a sound floor removed, after other floors' outage has been mended
    tmp/main --outage 1-24@10s..40s --power-cut 25@43s..44s --seed 2

**Right answer:** no change. Floor 25's links always work, and it's off for one second, three seconds
after the outage ended. Neither fault removes anybody alone. Rule 6 says that a panel whose own links
work isn't removed because of other panels' trouble, and its 30 s exception doesn't apply. Rule 11
says that a building which has lost half "keeps its list, and is whole again once the fault is
mended".

**What it did:** it removed floor 25, the one floor that was in no outage. Without `--rejoin`, that's
for good.

      44.0s  power cut on floor 25 ends
      48.7s  membership 2: 288 panels, removed 12 (floor 25), proposed by 227, fast vote

That happens with 21 of seeds 1 to 40, and with 24 of them if the second fault is
`--outage 25@43s..44s`. It was seen only when 90% of the floors or more had been in the outage.

### Gaps that the documents name, for the owner to decide
Each of these was seen, and could hurt a user.
- **A working floor is removed,** for good unless there's `--rejoin`.
  - 280 s after it was mended, by a vote that outlasted a cut:
    `--outage 7@10s..25s --power-cut 1-25@18.3s..5m`.
  - For a short cut just after an outage of half of the building, which alone removes nobody:
    `--floors 10 --per-floor 6 --outage 1-5@10s..52.02s --power-cut 4@53.97s..55.84s --seed 203`.
    Unlike in bug 2, this floor was in the outage itself.
- **A sound panel is removed** beside mildly flaky floors, by rule 6's exception. README.md's example
  with seed 181910 takes panel 4.04. The command also accepts thresholds that remove sound panels,
  with no warning, as in rule 6's example with `--high 1`.
- **Mild loss holds up a dead floor.** It takes 200 s in `--outage 20@10s --flaky 1-8@5s:25%
  --duration 10m`, and is still listed at the end of `--outage 7@10s --loss 20 --duration 5m`.
- **Other floors' mild loss keeps a mended floor out.** It's still out after 260 s in
  `--outage 7@10s..40s --flaky 1-3@30s:25% --rejoin 10s --duration 5m`.
- **A small building gets stuck.** With 11 of 12 panels working, the dead one stays and the mended
  floor is kept out: `--floors 4 --per-floor 3 --power-cut 1@5s..60s --outage 2.01@30s --rejoin 5s
  --duration 10m`. README.md's examples with 3 and 6 floors also leave a dead floor listed.
- **A group leaves or returns in pieces.** README.md's four examples of a split removal all split. A
  one-second cut elsewhere leaves three panels out for another 68 s, in
  `--outage 7@10s..40s --power-cut 1-2@90s..91s --rejoin 1m --duration 5m`. A floor that loses 10%
  comes back in three changes, in `--outage 7@10s..40s --flaky 7@30s:10% --rejoin 10s --duration 5m`.
