# Notes

## Rules that must always hold
1. A panel is proposed for removal only when enough distinct observers, all in the current
   membership, report it under the current membership number.
2. No proposal is made while any panel's tally is between the thresholds, not even for a return.
3. Each membership number identifies exactly one list, on every panel, returning ones included.
4. Only a change that some member proposed is ever decided, and only current members vote on it.
5. Panels that fail together leave together, in one change, if most of the building still works
   and at least `--high` panels are left to report them.
   - It covers a group that comes back for a few seconds and then dies, and one whose earlier short
     outages removed nobody.
   - It doesn't cover a group that comes back for good just as it's about to be proposed. It can also
     fail with close thresholds, and where one failure can't be told from several, as README.md says.
6. A panel whose own links work isn't removed because of other panels' trouble.
   - The one exception is a panel that has held up a removal for 30 s, and that `--low` unsuspected
     observers still find down by their own probes, since a half-reachable panel mustn't block
     every removal for good.
   - It can fail if `--high` is so small that that many unsuspected observers have bad links of
     their own, or have just had, since their reports are enough by rule 1.
7. A panel is added only when `--high` different current members have themselves vouched for it under
   the current number, each after its whole wait. The wait is `--rejoin` after its first removal, and
   doubles with each further one, up to eight times that.
8. Panels that are mended together, and have the same wait, come back in one change. With the default
   thresholds and no other trouble, that's within their wait plus 30 s of the mend, or of their
   removal if that's later.
   - Another floor's return counts as other trouble. Like every change of membership, it restarts
     every wait.
   - A panel with too few vouches holds up the others for 30 s at most, and is then left out. README.md
     says when that can split a floor.
   - With the default thresholds and a `--rejoin` of 10s or more, `--loss 2` neither keeps a floor out
     nor splits its return, and a floor that loses 25% stays out.
9. A return harms no member. It holds up no removal, and gets nobody seconded or removed. Rules 5 and
   6 hold when one is decided in the middle of a failure, and no report from before a panel's return
   counts for or against it.
10. With the default thresholds and 60 panels or more, when up to a third of the floors lose 50% or
    more, they leave within 90 s of the last failure, and so does a floor that dies beside them. That
    holds with `--loss 2` too. README.md says where it stops.
    - Floors whose loss began together leave in one change.
    - No panel whose own links work is removed with them, not even under rule 6's exception.
11. A change needs a majority of the members, and no panel proposes to remove half of them or more.
    A building that has lost that many keeps its list, and is whole again once the fault is mended.
    This outranks every time limit here, as when a third of 3, 4 or 6 floors are flaky and another
    is dead.
    - It also outranks the promises of rules 9 and 13, even when a late removal or return is what lost
      the majority. A vote isn't called off to prevent that.
12. Trouble that's over holds up no change and gets nobody removed late. This is promised with the
    default thresholds and 60 panels or more, and README.md says where it stops.
    - With `--loss` up to 2, up to a third of the floors may lose any share of packets for a while. A
      dead floor then leaves within 90 s of its death or of the end of that loss, whichever is later.
    - A minute after such loss has ended, a panel neither holds up a change nor is removed because of
      it. It's like any other sound one, even beside floors that stay flaky.
    - With up to 1,000 panels, `--loss` up to 10 and no other trouble, a building that lost half or
      more at once keeps its list after the mend. After a smaller outage or power cut, nobody is
      removed more than a minute after the mend.
13. A panel is off while any power cut covers it, and then sends nothing, hears nothing and counts no
    time. When its power returns, it answers probes at once, and starts again with only what it keeps
    in flash: its lists, its part in each vote and its counts of starts, as README.md sets out.
    - A power cut changes nothing in a run before it begins.
    - After a long one, its floors have left as in an outage, and with `--rejoin` they come back.
    - Once power is back, even after a cut of the whole building, dead floors still leave and mended
      ones still return, as long as the list has a majority. A cut sets back whatever is under way, so
      the other rules' time limits aren't promised across one.
    - With the default thresholds and no other trouble, a cut of up to 3 s removes nobody.
    - With those thresholds and 60 to 1,000 panels, a cut or an outage of up to 3 s doesn't remove a
      floor just because other floors were lately mended, unless it was in the earlier outage itself.
    - With the same thresholds and sizes, up to a tenth of the floors may keep restarting, off for up
      to 3 s and on for 2 s or more each time. With no other trouble, a dead floor then leaves whole
      within 90 s, and no other panel with it. The restarting panels stay.
14. A run ends with `no majority` exactly when half of its final list or less can reach each other, as
    README.md defines that.

## Other rules
### Removals
- An observer repeats its report every 5 s, and a panel drops one that it hasn't heard for 25 s. So a
  group that faltered before it died can take that much longer to leave.
- A report that was only seconded takes 15 answers in a row to withdraw, while its panel is in question.
- An unsettled panel stays for as long as it holds up no removal.
- A hold-up's seconds needn't be in a row. They and every other wait start again with each
  membership, and when a removal is called off, which is once its whole group is below `--low`.

### Returns
- Without `--rejoin`, a removed panel that comes back learns that it was removed, and takes no further
  part. With it, a run is the same up to and including its first change.
- Floors that are mended less than about 7 s apart come back in one change, so a long series of such
  mends keeps the first floor waiting for the last.
- The 30 s for which a panel may hold up a return count only while every tally is below `--low`. When
  they run out, a group whose first vouches came in the last 15 s is left out too, whole.
- Every change of membership withdraws all vouches, and starts their waits again.
- A return starts every observer's count of misses again, so a floor that's failing at that moment
  leaves as if it had failed just then.
- A panel that fails again during the vote on its return is added, and then removed as usual.

### Power cuts
- Any power cut restarts a panel, however short it is. Cuts that overlap or touch restart it once.
  What it sent before a cut still arrives, and what arrives during one is lost.
- While a restarted panel is still listening for reports, it votes as a leader asks, and goes on with a
  vote that it had begun.

### The command
- It accepts any thresholds with 1 <= `--low` <= `--high` <= `--observers`, even those that can't keep
  rules 5 and 6, since trying poor ones is a use of a simulator.
- A run lasts until a minute after the last time that a fault names, and eight times `--rejoin`
  longer, unless `--duration` is given.
- It exits with 2 for a bad option, or a building with no more panels than `--observers`.
- There's no limit on a building's size. The command exits with 102 when memory runs out, unless the
  system kills it first.
