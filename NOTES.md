# Notes

## Open questions about the spec
- **Should the command refuse thresholds that can't keep rules 5 and 6 beside flaky links?** It
  accepts them, since the spec sets no limits. Neither of these has been seen with the defaults.
  - Rule 6 fails if `--high` unsuspected observers have bad links of their own, since their reports
    are enough by rule 1. `--flaky 1@0s:25% --observers 1 --low 1 --high 1 --duration 5m` removes
    sound panels.
  - Rule 5 can fail if `--low` and `--high` are close. When flaky observers give way to stand-ins, a
    dead panel's tally can dip below both, and it then leaves in a later change than its group.
- **Does rule 5 cover a group that comes back just as it's about to be proposed?** It's taken not to.
  Rarely, some of the group are then removed, and the rest stay.
- **May a removed panel join again?** The spec only speaks of removal, so it may not. A floor that
  comes back learns that it was removed, and takes no further part.
- **What if a panel's observers failed along with it?** It could never reach the high threshold,
  and would block every proposal. Counting reports that nobody made would break rule 1, so the next
  panels on the ring stand in for suspected observers, and probe it themselves.
- **What if a flaky panel stays between the thresholds?** Rule 2 would let it block every removal
  for good. So once it has held one up for 5 s, an observer seconds the reports at its first missed
  probe, and after 30 s it does so regardless. The panel then goes with the group. While it holds
  nothing up, it stays.
- **Is a tally that equals a threshold between the two?** One that equals the low threshold is. One
  that equals the high threshold is enough for removal.

## Rules that must always hold
1. A panel is proposed for removal only when enough distinct observers, all in the current
   membership, report it under the current membership number.
2. No proposal is made while any panel's tally is between the thresholds.
3. Each membership number identifies exactly one list, on every panel.
4. Only a removal that some member proposed is ever decided.
5. Panels that fail together leave together, in one change, if most of the building still works
   and at least `--high` panels are left to report them.
6. A panel whose own links work isn't removed because of other panels' trouble. The one exception
   is a panel that `--low` unsuspected observers report while it holds up a removal for 30 s.

## Other rules
- A panel never proposes to remove half of the members or more. A building that has lost that many
  keeps its list, and is whole again once the fault is mended.
- A hold-up's seconds needn't be in a row. They start again with each membership, and once the whole
  group that was waiting is below the low threshold.
- With few observers, or `--low` close to `--observers`, stand-ins find a large group a few panels
  at a time. Its one change can then come after a run's default end.
- An observer withdraws a report after 5 answered probes in a row, or 15 if it had only seconded it.
- An observer repeats its report every 5 s, and a panel drops one that it hasn't heard for 25 s. So a
  group that faltered before it died can take that much longer to leave.
- A proposal can't be taken back, so a floor that returns during the vote is still removed.
- By rule 2, flaky panels delay a removal until they settle. Several mildly flaky floors can delay
  one for a minute or two, or for several with close thresholds. If every link loses about 20%, some
  tally is nearly always between the thresholds, and nothing is removed unless `--low` is raised.
- A run lasts until a minute after the last time that a fault names, unless `--duration` is given.
- The command exits with 0 even if cut-off panels are still listed at the end, and names those in an
  outage. It exits with 2 for a bad option, or a building with no more panels than `--observers`.
