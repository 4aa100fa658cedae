# Notes

## Open questions about the spec
- **Should every group wait 5 s to settle, and not 2?** Rule 5 can still fail, even with the
  defaults, if a switch is out for about 5 s, returns for about 4 s and then dies. Part of its group
  is then seconded before the rest is reported, as in
  `--outage 1-2@5s..9.5s --outage 1-2@13.7s --seed 41`. A 5 s wait mended each such run that was
  found. But it adds 3 s to every removal, and about 25 s beside mildly flaky floors.
- **May a sound panel be removed to unblock a dead group?** It is, by rule 6's exception, in about 1
  run in 30 of `--flaky 1-4@0s:25% --outage 7@10s --duration 170s`. Its observers report it though it
  answers them. Otherwise a half-reachable panel could block every removal for good.
- **Should the command refuse thresholds that can't keep rules 5 and 6?** It accepts them, since the
  spec sets no limits. Neither of these has been seen with the defaults.
  - Rule 6 fails if `--high` unsuspected observers have bad links of their own, or have just had,
    since their reports are enough by rule 1.
    `--flaky 1@0s:25% --observers 1 --low 1 --high 1 --duration 5m` removes sound panels. With
    `--high 1`, so can `--loss`, or floors that come back and fail again.
  - Rule 5 can fail if `--low` and `--high` are close, beside flaky floors or when a group comes back
    for a moment. A dead panel's tally can then stay below both for longer than its group waits.
- **Should a vote be called off if its group comes back?** It isn't, since a proposal can't be taken
  back, and one proposer is enough. So a floor can be removed some 15 s after it returned. If half of
  the building is lost during the vote, the floor is removed once that's mended, however much later.
- **Does rule 5 cover a group that comes back just as it's about to be proposed?** It's taken not to.
  Some of the group could then be removed, while the rest stay.
- **Should the command refuse a building that's too large for memory?** It doesn't, since the spec
  sets no limit. It exits with 102 when memory runs out, unless the system kills it first.
- **May a removed panel join again?** The spec only speaks of removal, so it may not. A floor that
  comes back learns that it was removed, and takes no further part.
- **What if a panel's observers failed along with it?** It could never reach the high threshold,
  and would block every proposal. Counting reports that nobody made would break rule 1, so the next
  panels on the ring stand in for suspected observers, and probe it themselves.
- **What if a flaky panel stays between the thresholds?** Rule 2 would let it block every removal
  for good. So once it has held one up for 5 s, an observer seconds the reports at its first missed
  probe, and after 30 s it does so regardless. The panel then goes with the group. While it holds
  nothing up, it stays.
- **Is a tally that equals a threshold between the two?** One that equals the low threshold is. One
  that equals the high threshold is enough for removal.

## Rules that must always hold
1. A panel is proposed for removal only when enough distinct observers, all in the current
   membership, report it under the current membership number.
2. No proposal is made while any panel's tally is between the thresholds.
3. Each membership number identifies exactly one list, on every panel.
4. Only a removal that some member proposed is ever decided.
5. Panels that fail together leave together, in one change, if most of the building still works
   and at least `--high` panels are left to report them.
6. A panel whose own links work isn't removed because of other panels' trouble. The one exception
   is a panel that `--low` unsuspected observers report while it holds up a removal for 30 s.

## Other rules
- A panel never proposes to remove half of the members or more. A building that has lost that many
  keeps its list, and is whole again once the fault is mended.
- A hold-up's seconds needn't be in a row. They start again with each membership, and once the whole
  group that was waiting is below the low threshold.
- With few observers, or `--low` close to `--observers`, stand-ins find a large group a few panels
  at a time. Its one change can then come after a run's default end.
- An observer withdraws a report after 5 answered probes in a row, or 15 if it had only seconded it.
- An observer repeats its report every 5 s, and a panel drops one that it hasn't heard for 25 s. So a
  group that faltered before it died can take that much longer to leave.
- By rule 2, flaky panels delay a removal until they settle. Several mildly flaky floors can delay
  one for a minute or two, or for several with close thresholds or `--low 1`. If every link loses
  about 20%, or most floors are flaky, some tally is nearly always between the thresholds, and
  nothing is removed unless `--low` is raised.
- A run lasts until a minute after the last time that a fault names, unless `--duration` is given.
- The command exits with 0 even if cut-off panels are still listed at the end, and names those in an
  outage. It exits with 2 for a bad option, or a building with no more panels than `--observers`.
