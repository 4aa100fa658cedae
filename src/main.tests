// These tests run the real main on a simulated machine. They're grouped by the rules in NOTES.md,
// and runs/ has the drawn runs for the same rules.
import server/scenarios { CommandResult, run_command }

const small = "--floors 10 --per-floor 4"
const tower = "--floors 10 --per-floor 6"

fn with_tool(scene: fn()) { scenarios.run(main, autostart: false, scene) }

// Expects that a run prints just these lines, and exits with 0.
fn expect_lines(arguments: Str, lines: [Text]) {
  with_tool(() => {
    expect run_command(arguments) == CommandResult { stdout: lines.join("\n") + "\n" }
  })
}

// Expects that a run's changes, without their times and votes, are just these.
fn expect_changes(arguments: Str, changes: [Str]) {
  with_tool(() => {
    printed = run_command(arguments).stdout
    made = printed.lines().filter(line => line.contains("proposed by"))
    expect made.size == changes.size
    for at, line in made { expect line.contains("panels, {changes[at]}, proposed by") }
  })
}

// Expects no change by `too_soon`, and in a whole run just one, which removes what's `gone`.
fn expect_one_change_after(arguments: Str, too_soon: Duration, gone: Str) {
  with_tool(() => {
    expect run_command("{arguments} --duration {too_soon}").stdout.contains("end: 0 changes")
    printed = run_command(arguments).stdout
    expect printed.contains("removed {gone},") and printed.contains("end: 1 change removed")
  })
}

// --- Options ---

test "a command line that makes no sense is refused" with scenarios {
  (arguments, complaint) = each(
    ("--outage 26@1s", "--outage \"26@1s\" isn't a place in the building"),
    ("--split 3", "--split 3 isn't a place in the building"),
    ("--flaky 3@1s", "--flaky \"3@1s\" isn't a place in the building"),
    ("--power-cut 26@10s", "--power-cut \"26@10s\" isn't a place in the building"),
    ("--power-cut 7@12s..10s", "--power-cut"),
    ("--power-cut 7@10s:50%", "--power-cut"),
    ("--low 10", "--low can't be above --high"),
    ("--high 11", "nor --high above --observers"),
    ("--low 0", "--low"),
    ("--loss 101", "--loss"),
    ("--floors 1 --per-floor 10", "more panels than --observers"),
    ("--floors 9000000000 --per-floor 9000000000", "too many panels"),
    ("--duration 0s", "--duration"),
    ("--outage 7@10s..40s --rejoin 0s", "--rejoin"),
    ("--rejoin 999ms", "--rejoin"),
    ("--rejoin -5s", "--rejoin"),
    ("--rejoin 10", "--rejoin"),
    ("--rejoin soon", "--rejoin"),
    ("--rejoin", "--rejoin"),
  )
  with_tool(() => {
    result = run_command(arguments)
    expect result.exit_code == 2 and result.stdout == "" and result.stderr.contains(complaint)
  })
}

test "the help lists --power-cut" with scenarios {
  with_tool(() => {
    expect run_command("--help").stdout.contains("--power-cut PLACE@TIME")
  })
}

test "the thresholds given decide whether four panels can remove three" with scenarios {
  (high, outcome) = each((4, "1 change removed 3 panels"), (5, "0 changes removed 0 panels"))
  with_tool(() => {
    result = run_command("--floors 7 --per-floor 1 --outage 1-3@1s --observers 6 --high {high}")
    expect result.stdout.contains(outcome)
  })
}

test "a run with --rejoin lasts eight waits longer, and may change nothing" with scenarios {
  expect_lines("--outage 1-2@5s..9.5s --seed 41 --rejoin 10s", [
    "   0.0s  membership 1: 300 panels",
    "   5.0s  outage on floors 1-2 begins",
    "   9.5s  outage on floors 1-2 ends",
    " 149.5s  end: 0 changes removed 0 panels and added 0, and 300 of 300 members have membership 1",
  ])
}

// --- The lines that are printed ---

test "the command prints each fault and each change, in order" with scenarios {
  expect_lines("{small} --outage 2-3@10s..40s --flaky 7.02@30s:80%", [
    "   0.0s  membership 1: 40 panels",
    "  10.0s  outage on floors 2-3 begins",
    "  23.8s  membership 2: 32 panels, removed 8 (floors 2-3), proposed by 30, fast vote",
    "  30.0s  80% loss on panel 7.02 begins",
    "  38.9s  membership 3: 31 panels, removed 1 (panel 7.02), proposed by 24, fast vote",
    "  40.0s  outage on floors 2-3 ends",
    " 100.0s  end: 2 changes removed 9 panels, and 31 of 31 members have membership 3",
  ])
}

test "a power cut's lines follow any other fault's at the same moment" with scenarios {
  cuts_first = "--power-cut 7.03@10s..12s --power-cut 7.03@11s --flaky 3@10s..12s:10%"
  expect_lines("{cuts_first} --outage 2@10s..12s --duration 14s", [
    "   0.0s  membership 1: 300 panels",
    "  10.0s  outage on floor 2 begins",
    "  10.0s  10% loss on floor 3 begins",
    "  10.0s  power cut on panel 7.03 begins",
    "  11.0s  power cut on panel 7.03 begins",
    "  12.0s  outage on floor 2 ends",
    "  12.0s  10% loss on floor 3 ends",
    "  12.0s  power cut on panel 7.03 ends",
    "  14.0s  end: 0 changes removed 0 panels, and 300 of 300 members have membership 1",
    "  14.0s  cut off, but still listed: panel 7.03",
  ])
}

test "the last lines say who is still cut off when time runs out" with scenarios {
  expect_lines("{small} --outage 2@10s..40s --outage 5@20s --duration 12s", [
    "   0.0s  membership 1: 40 panels",
    "  10.0s  outage on floor 2 begins",
    "  12.0s  end: 0 changes removed 0 panels, and 40 of 40 members have membership 1",
    "  12.0s  cut off, but still listed: floor 2",
  ])
}

test "a member that's off at the end is named as cut off" with scenarios {
  expect_lines("--power-cut 7@10s --duration 15s", [
    "   0.0s  membership 1: 300 panels",
    "  10.0s  power cut on floor 7 begins",
    "  15.0s  end: 0 changes removed 0 panels, and 300 of 300 members have membership 1",
    "  15.0s  cut off, but still listed: floor 7",
  ])
}

test "the panels that aren't listed are named after those that are cut off" with scenarios {
  expect_lines("--outage 7@10s..40s --outage 3@45s --rejoin 10s --duration 48s", [
    "   0.0s  membership 1: 300 panels",
    "  10.0s  outage on floor 7 begins",
    "  18.7s  membership 2: 288 panels, removed 12 (floor 7), proposed by 226, fast vote",
    "  40.0s  outage on floor 7 ends",
    "  45.0s  outage on floor 3 begins",
    "  48.0s  end: 1 change removed 12 panels and added 0, and 288 of 288 members have membership 2",
    "  48.0s  cut off, but still listed: floor 3",
    "  48.0s  not listed: floor 7",
  ])
}

test "the end line counts a panel each time that it leaves or comes back" with scenarios {
  with_tool(() => {
    printed = run_command("{small} --outage 2@5s..20s --outage 2@50s..70s --rejoin 1s").stdout
    expect printed.ends_with(
      "4 changes removed 8 panels and added 8, and 40 of 40 members have membership 5\n"
    )
  })
}

// --- Rule 5: panels that fail together leave together ---

test "a removal that nobody held up gets no longer wait" with scenarios {
  expect_lines("--outage 7@10s", [
    "   0.0s  membership 1: 300 panels",
    "  10.0s  outage on floor 7 begins",
    "  18.7s  membership 2: 288 panels, removed 12 (floor 7), proposed by 226, fast vote",
    "  70.0s  end: 1 change removed 12 panels, and 288 of 288 members have membership 2",
  ])
}

// A longer wait would let the second group come back first, and its vote would take far longer.
test "a removal that only waited for stand-ins, after a single outage, gets no longer wait"
    with scenarios {
  (arguments, change) = each(
    ("--outage 7-9@10s", " 22.9s  membership 2: 264 panels"),
    (
      "--floors 48 --per-floor 1 --outage 1-12@5s..15.21s --seed 901454",
      " 18.8s  membership 2: 36 panels",
    ),
  )
  with_tool(() => { expect run_command(arguments).stdout.contains(change) })
}

test "a dead floor leaves within 10 s when every link loses a little" with scenarios {
  expect_lines("--outage 20@10s --loss 2", [
    "   0.0s  membership 1: 300 panels",
    "  10.0s  outage on floor 20 begins",
    "  19.3s  membership 2: 288 panels, removed 12 (floor 20), proposed by 225, fast vote",
    "  70.0s  end: 1 change removed 12 panels, and 288 of 288 members have membership 2",
  ])
}

test "among a thousand panels, a floor and part of another leave in one change" with scenarios {
  set_time_limit(120s)
  expect_lines("--floors 50 --per-floor 20 --outage 7.19-8@10s --duration 30s", [
    "   0.0s  membership 1: 1,000 panels",
    "  10.0s  outage on floor 8, panels 7.19 7.20 begins",
    "  22.5s  membership 2: 978 panels, removed 22 (floor 8, panels 7.19 7.20), proposed by 760, fast vote",
    "  30.0s  end: 1 change removed 22 panels, and 978 of 978 members have membership 2",
  ])
}

test "with equal thresholds, two floors wait longer, and leave in one change" with scenarios {
  expect_lines("{tower} --outage 7-8@10s --low 9", [
    "   0.0s  membership 1: 60 panels",
    "  10.0s  outage on floors 7-8 begins",
    "  36.7s  membership 2: 48 panels, removed 12 (floors 7-8), proposed by 45, fast vote",
    "  70.0s  end: 1 change removed 12 panels, and 48 of 48 members have membership 2",
  ])
}

test "a switch that only restarts loses nobody" with scenarios {
  expect_lines("--outage 1-2@5s..9.5s --seed 41", [
    "   0.0s  membership 1: 300 panels",
    "   5.0s  outage on floors 1-2 begins",
    "   9.5s  outage on floors 1-2 ends",
    "  69.5s  end: 0 changes removed 0 panels, and 300 of 300 members have membership 1",
  ])
}

test "a switch that has failed twice has lost nobody while some are still unreported"
    with scenarios {
  seed = each(41, 56)
  expect_lines("--outage 1-2@5s..9.5s --outage 1-2@13.7s --seed {seed} --duration 19s", [
    "   0.0s  membership 1: 300 panels",
    "   5.0s  outage on floors 1-2 begins",
    "   9.5s  outage on floors 1-2 ends",
    "  13.7s  outage on floors 1-2 begins",
    "  19.0s  end: 0 changes removed 0 panels, and 300 of 300 members have membership 1",
    "  19.0s  cut off, but still listed: floors 1-2",
  ])
}

test "floors whose switch restarts and then dies leave in one change" with scenarios {
  set_time_limit(120s)
  (arguments, too_soon, gone): (Text, Duration, Str) = each(
    ("--outage 1-2@5s..9.5s --outage 1-2@13.7s --seed 41", 19s, "24 (floors 1-2)"),
    ("--outage 1-2@5s..9.5s --outage 1-2@13.7s --seed 56", 19s, "24 (floors 1-2)"),
    ("--outage 1-8@5s..9.9s --outage 1-8@13.6s --seed 760", 22.5s, "96 (floors 1-8)"),
    ("{tower} --outage 1@5s..9.5s --outage 1@13.7s --seed 205", 19s, "6 (floor 1)"),
  )
  expect_one_change_after(arguments, too_soon, gone)
}

test "a floor whose switch restarts and then dies leaves after the longer wait" with scenarios {
  expect_lines("{tower} --outage 1@5s..9.5s --outage 1@13.7s --seed 205", [
    "   0.0s  membership 1: 60 panels",
    "   5.0s  outage on floor 1 begins",
    "   9.5s  outage on floor 1 ends",
    "  13.7s  outage on floor 1 begins",
    "  25.5s  membership 2: 54 panels, removed 6 (floor 1), proposed by 45, fast vote",
    "  73.7s  end: 1 change removed 6 panels, and 54 of 54 members have membership 2",
  ])
}

test "short outages that removed nobody don't make a later failure leave in pieces" with scenarios {
  arguments = "{tower} --seed 17 --outage 1-4@5s..14s --outage 1-4@45s..53s "
    + "--outage 1-4@85s..92.2s --outage 1-4@94.5s"
  expect_one_change_after(arguments, 104s, "24 (floors 1-4)")
}

// Its own last reports go missing, as a flaky floor's do.
test "a floor that dies as others come back gets no wait for lossy links" with scenarios {
  with_tool(() => {
    outages = "--outage 1-3@5s..13.9s --outage 10@15.3s"
    printed = run_command("{tower} {outages} --seed 85").stdout
    expect printed.contains(" 24.1s  membership 2: 54 panels, removed 6 (floor 10)")
  })
}

// --- Rules 7 and 8: returns ---

test "without --rejoin, a mended floor is gone for good" with scenarios {
  expect_lines("--outage 7@10s..40s", [
    "   0.0s  membership 1: 300 panels",
    "  10.0s  outage on floor 7 begins",
    "  18.7s  membership 2: 288 panels, removed 12 (floor 7), proposed by 226, fast vote",
    "  40.0s  outage on floor 7 ends",
    " 100.0s  end: 1 change removed 12 panels, and 288 of 288 members have membership 2",
  ])
}

test "a mended floor comes back in one change" with scenarios {
  expect_lines("--outage 7@10s..40s --rejoin 10s", [
    "   0.0s  membership 1: 300 panels",
    "  10.0s  outage on floor 7 begins",
    "  18.7s  membership 2: 288 panels, removed 12 (floor 7), proposed by 226, fast vote",
    "  40.0s  outage on floor 7 ends",
    "  58.5s  membership 3: 300 panels, added 12 (floor 7), proposed by 217, fast vote",
    " 180.0s  end: 2 changes removed 12 panels and added 12, and 300 of 300 members have membership 3",
  ])
}

test "a mended floor is not listed until its wait is over" with scenarios {
  expect_lines("--outage 7@10s..40s --rejoin 10s --duration 49s", [
    "   0.0s  membership 1: 300 panels",
    "  10.0s  outage on floor 7 begins",
    "  18.7s  membership 2: 288 panels, removed 12 (floor 7), proposed by 226, fast vote",
    "  40.0s  outage on floor 7 ends",
    "  49.0s  end: 1 change removed 12 panels and added 0, and 288 of 288 members have membership 2",
    "  49.0s  not listed: floor 7",
  ])
}

test "a floor that's removed a second time waits twice as long to come back" with scenarios {
  expect_lines("{tower} --outage 4@5s..30s --outage 4@70s..100s --rejoin 20s --duration 160s", [
    "   0.0s  membership 1: 60 panels",
    "   5.0s  outage on floor 4 begins",
    "  18.0s  membership 2: 54 panels, removed 6 (floor 4), proposed by 45, fast vote",
    "  30.0s  outage on floor 4 ends",
    "  58.1s  membership 3: 60 panels, added 6 (floor 4), proposed by 41, fast vote",
    "  70.0s  outage on floor 4 begins",
    "  83.0s  membership 4: 54 panels, removed 6 (floor 4), proposed by 45, fast vote",
    " 100.0s  outage on floor 4 ends",
    " 148.1s  membership 5: 60 panels, added 6 (floor 4), proposed by 41, fast vote",
    " 160.0s  end: 4 changes removed 12 panels and added 12, and 60 of 60 members have membership 5",
  ])
}

test "if a removal and a return are both ready, one change does both" with scenarios {
  expect_lines("--outage 7@10s..40s --outage 3@51s --rejoin 10s --duration 70s", [
    "   0.0s  membership 1: 300 panels",
    "  10.0s  outage on floor 7 begins",
    "  18.7s  membership 2: 288 panels, removed 12 (floor 7), proposed by 226, fast vote",
    "  40.0s  outage on floor 7 ends",
    "  51.0s  outage on floor 3 begins",
    "  59.8s  membership 3: 288 panels, removed 12 (floor 3), added 12 (floor 7), proposed by 219, fast vote",
    "  70.0s  end: 2 changes removed 24 panels and added 12, and 288 of 288 members have membership 3",
    "  70.0s  not listed: floor 3",
  ])
}

test "a floor that never works for a whole wait stays out" with scenarios {
  expect_lines("--outage 7@10s..40s --outage 7@46s..60s --outage 7@66s --rejoin 10s", [
    "   0.0s  membership 1: 300 panels",
    "  10.0s  outage on floor 7 begins",
    "  18.7s  membership 2: 288 panels, removed 12 (floor 7), proposed by 226, fast vote",
    "  40.0s  outage on floor 7 ends",
    "  46.0s  outage on floor 7 begins",
    "  60.0s  outage on floor 7 ends",
    "  66.0s  outage on floor 7 begins",
    " 206.0s  end: 1 change removed 12 panels and added 0, and 288 of 288 members have membership 2",
    " 206.0s  not listed: floor 7",
  ])
}

test "a floor that still loses a quarter of its packets stays out" with scenarios {
  expect_lines("--outage 7@10s..40s --flaky 7@30s:25% --rejoin 10s", [
    "   0.0s  membership 1: 300 panels",
    "  10.0s  outage on floor 7 begins",
    "  18.7s  membership 2: 288 panels, removed 12 (floor 7), proposed by 226, fast vote",
    "  30.0s  25% loss on floor 7 begins",
    "  40.0s  outage on floor 7 ends",
    " 180.0s  end: 1 change removed 12 panels and added 0, and 288 of 288 members have membership 2",
    " 180.0s  not listed: floor 7",
  ])
}

test "the side of a split that was removed stays out while it lasts" with scenarios {
  expect_lines("{tower} --split 1-6@10s --rejoin 10s", [
    "   0.0s  membership 1: 60 panels",
    "  10.0s  split on floors 1-6 begins",
    "  39.7s  membership 2: 36 panels, removed 24 (floors 7-10), proposed by 36, recovery vote",
    " 150.0s  end: 1 change removed 24 panels and added 0, and 36 of 36 members have membership 2",
    " 150.0s  not listed: floors 7-10",
  ])
}

// --- Rule 10, and other flaky floors ---

test "several badly flaky floors leave within 90 s, with the dead one beside them" with scenarios {
  set_time_limit(120s)
  (flaky, change) = each(
    ("9-13@10s:80%", "removed 72 (floor 7, floors 9-13)"),
    ("9-16@10s:90%", "removed 108 (floor 7, floors 9-16)"),
    ("9-12@10s:65% --seed 3", "removed 60 (floor 7, floors 9-12)"),
    ("9-11@10s:80%", "removed 48 (floor 7, floors 9-11)"),
    ("9-15@10s:80%", "removed 96 (floor 7, floors 9-15)"),
  )
  expect_changes("--flaky {flaky} --outage 7@20s --duration 110s", [change])
}

test "several badly flaky floors leave within 90 s, with no dead floor beside them" with scenarios {
  set_time_limit(120s)
  expect_changes("--flaky 9-13@10s:80% --duration 100s", ["removed 60 (floors 9-13)"])
}

test "flaky floors and a dead one leave in one recovery vote" with scenarios {
  expect_lines("--floors 15 --per-floor 4 --flaky 1-4@10s:60% --outage 15@20s --loss 2", [
    "   0.0s  membership 1: 60 panels",
    "  10.0s  60% loss on floors 1-4 begins",
    "  20.0s  outage on floor 15 begins",
    "  39.9s  membership 2: 40 panels, removed 20 (floors 1-4, floor 15), proposed by 40, recovery vote",
    "  80.0s  end: 1 change removed 20 panels, and 40 of 40 members have membership 2",
  ])
}

test "badly flaky floors don't keep a mended floor out" with scenarios {
  set_time_limit(120s)
  expect_changes("--outage 7@10s..60s --flaky 9-13@30s:80% --rejoin 10s --duration 120s", [
    "removed 12 (floor 7)",
    "removed 60 (floors 9-13)",
    "added 12 (floor 7)",
  ])
}

test "flaky floors and a dead one are still listed before they can be reported" with scenarios {
  expect_lines("--flaky 9-13@10s:80% --outage 7@12s --duration 15s", [
    "   0.0s  membership 1: 300 panels",
    "  10.0s  80% loss on floors 9-13 begins",
    "  12.0s  outage on floor 7 begins",
    "  15.0s  end: 0 changes removed 0 panels, and 300 of 300 members have membership 1",
    "  15.0s  cut off, but still listed: floor 7",
  ])
}

test "a dead floor is still listed just after others begin to lose packets" with scenarios {
  expect_lines("--outage 20@10s --flaky 1-4@10s..40s:35% --loss 2 --duration 14s", [
    "   0.0s  membership 1: 300 panels",
    "  10.0s  outage on floor 20 begins",
    "  10.0s  35% loss on floors 1-4 begins",
    "  14.0s  end: 0 changes removed 0 panels, and 300 of 300 members have membership 1",
    "  14.0s  cut off, but still listed: floor 20",
  ])
}

test "a dead floor leaves within 9 s if others turn flaky only later" with scenarios {
  expect_lines("--outage 7@10s..60s --flaky 9-13@30s:80% --rejoin 10s --duration 35s", [
    "   0.0s  membership 1: 300 panels",
    "  10.0s  outage on floor 7 begins",
    "  18.7s  membership 2: 288 panels, removed 12 (floor 7), proposed by 226, fast vote",
    "  30.0s  80% loss on floors 9-13 begins",
    "  35.0s  end: 1 change removed 12 panels and added 0, and 288 of 288 members have membership 2",
    "  35.0s  not listed: floor 7",
  ])
}

test "mildly flaky floors that hold up a dead one go with it" with scenarios {
  expect_lines("{tower} --flaky 1-2@0s:30% --outage 7@10s --duration 3m", [
    "   0.0s  membership 1: 60 panels",
    "   0.0s  30% loss on floors 1-2 begins",
    "  10.0s  outage on floor 7 begins",
    "  72.8s  membership 2: 42 panels, removed 18 (floors 1-2, floor 7), proposed by 45, fast vote",
    " 180.0s  end: 1 change removed 18 panels, and 42 of 42 members have membership 2",
  ])
}

test "floors that lose a little stay" with scenarios {
  expect_lines("--flaky 9-13@10s:5% --duration 2m", [
    "   0.0s  membership 1: 300 panels",
    "  10.0s  5% loss on floors 9-13 begins",
    " 120.0s  end: 0 changes removed 0 panels, and 300 of 300 members have membership 1",
  ])
}

// --- Rule 11: half of the members are never removed ---

test "half of the floors stay, though they lose everything" with scenarios {
  expect_lines("{tower} --flaky 1-5@10s:100% --duration 2m", [
    "   0.0s  membership 1: 60 panels",
    "  10.0s  100% loss on floors 1-5 begins",
    " 120.0s  end: 0 changes removed 0 panels, and 60 of 60 members have membership 1",
  ])
}

test "a third of six floors and a dead one are half of the members, so they stay" with scenarios {
  expect_lines("--floors 6 --per-floor 10 --flaky 1-2@10s:99% --outage 6@10s --duration 3m", [
    "   0.0s  membership 1: 60 panels",
    "  10.0s  outage on floor 6 begins",
    "  10.0s  99% loss on floors 1-2 begins",
    " 180.0s  end: 0 changes removed 0 panels, and 60 of 60 members have membership 1",
    " 180.0s  cut off, but still listed: floor 6",
  ])
}

// --- Rule 12: trouble that's over ---

test "three seconds of bad loss remove nobody" with scenarios {
  expect_lines("--flaky 9-13@10s..13s:80%", [
    "   0.0s  membership 1: 300 panels",
    "  10.0s  80% loss on floors 9-13 begins",
    "  13.0s  80% loss on floors 9-13 ends",
    "  73.0s  end: 0 changes removed 0 panels, and 300 of 300 members have membership 1",
  ])
}

test "half a minute of slight loss removes nobody" with scenarios {
  expect_lines("--flaky 1-4@10s..40s:10% --loss 2 --duration 3m", [
    "   0.0s  membership 1: 300 panels",
    "  10.0s  10% loss on floors 1-4 begins",
    "  40.0s  10% loss on floors 1-4 ends",
    " 180.0s  end: 0 changes removed 0 panels, and 300 of 300 members have membership 1",
  ])
}

test "two seconds of 35% loss on a third of the floors remove nobody" with scenarios {
  expect_lines("--flaky 1-8@10s..12s:35% --loss 2 --duration 2m", [
    "   0.0s  membership 1: 300 panels",
    "  10.0s  35% loss on floors 1-8 begins",
    "  12.0s  35% loss on floors 1-8 ends",
    " 120.0s  end: 0 changes removed 0 panels, and 300 of 300 members have membership 1",
  ])
}

test "a dead floor leaves alone, within 90 s of the end of other floors' loss" with scenarios {
  set_time_limit(120s)
  (arguments, change) = each(
    ("--outage 20@10s --flaky 1-4@10s..40s:35%", "removed 12 (floor 20)"),
    ("--outage 1@27s --flaky 2-6@10s..40s:25% --seed 180", "removed 12 (floor 1)"),
  )
  expect_changes("{arguments} --loss 2 --duration 130s", [change])
}

test "dead floors leave once others have recovered, though some stay flaky" with scenarios {
  set_time_limit(120s)
  faults = "--outage 17-18@16s --flaky 3-4@19s:27% --flaky 7-8@29s..52s:41% --split 14-15@22s..57s"
  with_tool(() => {
    printed = run_command("{faults} --loss 2 --seed 5040 --duration 147s").stdout
    expect printed.contains("membership 2: ") and not printed.contains("still listed")
  })
}

test "with mild loss, a building that lost half keeps its list long after the mend" with scenarios {
  set_time_limit(120s)
  (building, panels, floors, seed) = each(
    ("--floors 25 --per-floor 12", 300, "1-13", 17),
    ("--floors 14 --per-floor 10", 140, "1-7", 3),
  )
  expect_lines("{building} --power-cut {floors}@10s..40s --loss 10 --duration 3m --seed {seed}", [
    "   0.0s  membership 1: {panels} panels",
    "  10.0s  power cut on floors {floors} begins",
    "  40.0s  power cut on floors {floors} ends",
    " 180.0s  end: 0 changes removed 0 panels, and {panels} of {panels} members have membership 1",
  ])
}

test "with mild loss, a short outage gets nobody removed long after it" with scenarios {
  set_time_limit(120s)
  expect_changes("--outage 1-12@10s..16s --loss 10 --duration 4m --seed 11", [])
}

// --- Rule 13: power cuts ---

test "two seconds without power remove nobody" with scenarios {
  expect_lines("--power-cut 7-9@10s..12s", [
    "   0.0s  membership 1: 300 panels",
    "  10.0s  power cut on floors 7-9 begins",
    "  12.0s  power cut on floors 7-9 ends",
    "  72.0s  end: 0 changes removed 0 panels, and 300 of 300 members have membership 1",
  ])
}

test "the list outlasts a power cut of the whole building" with scenarios {
  expect_lines("--outage 7@10s --power-cut 1-25@40s..60s", [
    "   0.0s  membership 1: 300 panels",
    "  10.0s  outage on floor 7 begins",
    "  18.7s  membership 2: 288 panels, removed 12 (floor 7), proposed by 226, fast vote",
    "  40.0s  power cut on floors 1-25 begins",
    "  60.0s  power cut on floors 1-25 ends",
    " 120.0s  end: 1 change removed 12 panels, and 288 of 288 members have membership 2",
  ])
}

test "counts of missed probes don't outlast a power cut" with scenarios {
  expect_lines("--outage 7@10s --power-cut 1-25@13s..14s --duration 20s", [
    "   0.0s  membership 1: 300 panels",
    "  10.0s  outage on floor 7 begins",
    "  13.0s  power cut on floors 1-25 begins",
    "  14.0s  power cut on floors 1-25 ends",
    "  20.0s  end: 0 changes removed 0 panels, and 300 of 300 members have membership 1",
    "  20.0s  cut off, but still listed: floor 7",
  ])
}

test "a mended floor's wait doesn't outlast a power cut" with scenarios {
  expect_lines("--outage 7@10s..40s --power-cut 1-25@48s..50s --rejoin 10s --duration 59s", [
    "   0.0s  membership 1: 300 panels",
    "  10.0s  outage on floor 7 begins",
    "  18.7s  membership 2: 288 panels, removed 12 (floor 7), proposed by 226, fast vote",
    "  40.0s  outage on floor 7 ends",
    "  48.0s  power cut on floors 1-25 begins",
    "  50.0s  power cut on floors 1-25 ends",
    "  59.0s  end: 1 change removed 12 panels and added 0, and 288 of 288 members have membership 2",
    "  59.0s  not listed: floor 7",
  ])
}

test "a floor's wait doesn't begin while it's off" with scenarios {
  expect_lines("--outage 7@10s..40s --power-cut 7@35s..70s --rejoin 10s --duration 79s", [
    "   0.0s  membership 1: 300 panels",
    "  10.0s  outage on floor 7 begins",
    "  18.7s  membership 2: 288 panels, removed 12 (floor 7), proposed by 226, fast vote",
    "  35.0s  power cut on floor 7 begins",
    "  40.0s  outage on floor 7 ends",
    "  70.0s  power cut on floor 7 ends",
    "  79.0s  end: 1 change removed 12 panels and added 0, and 288 of 288 members have membership 2",
    "  79.0s  not listed: floor 7",
  ])
}

test "a second without power costs no floor its place just after the others are mended"
    with scenarios {
  expect_lines("--outage 1-24@10s..40s --power-cut 25@43s..44s --seed 2", [
    "   0.0s  membership 1: 300 panels",
    "  10.0s  outage on floors 1-24 begins",
    "  40.0s  outage on floors 1-24 ends",
    "  43.0s  power cut on floor 25 begins",
    "  44.0s  power cut on floor 25 ends",
    " 104.0s  end: 0 changes removed 0 panels, and 300 of 300 members have membership 1",
  ])
}

test "three seconds without power cost no floor its place just after the others are mended"
    with scenarios {
  expect_changes("--outage 1-24@10s..40s --power-cut 25@43s..46s --seed 2", [])
}

test "a short outage costs no floor its place just after the others are mended" with scenarios {
  outages = "--outage 1-12@10s..55s --outage 15@56.25s..58.69s"
  expect_lines("--floors 15 --per-floor 4 {outages} --seed 1028", [
    "   0.0s  membership 1: 60 panels",
    "  10.0s  outage on floors 1-12 begins",
    "  55.0s  outage on floors 1-12 ends",
    "  56.3s  outage on floor 15 begins",
    "  58.7s  outage on floor 15 ends",
    " 118.7s  end: 0 changes removed 0 panels, and 60 of 60 members have membership 1",
  ])
}

test "a floor that keeps restarting doesn't keep a dead one listed" with scenarios {
  set_time_limit(120s)
  cuts = List.filled_by(59, at => "--power-cut 1@{8 + 5 * at}s..{9 + 5 * at}s").join(" ")
  expect_changes("--outage 20@10s --duration {each(100s, 5m)} --seed 2 {cuts}", [
    "removed 12 (floor 20)",
  ])
}

test "a dead floor leaves within fifteen seconds beside one that keeps restarting" with scenarios {
  cuts = List.filled_by(6, at => "--power-cut 1@{8 + 5 * at}s..{9 + 5 * at}s").join(" ")
  expect_lines("{tower} --outage 10@10s --duration 40s {cuts}", [
    "   0.0s  membership 1: 60 panels",
    "   8.0s  power cut on floor 1 begins",
    "   9.0s  power cut on floor 1 ends",
    "  10.0s  outage on floor 10 begins",
    "  13.0s  power cut on floor 1 begins",
    "  14.0s  power cut on floor 1 ends",
    "  18.0s  power cut on floor 1 begins",
    "  19.0s  power cut on floor 1 ends",
    "  23.0s  power cut on floor 1 begins",
    "  23.2s  membership 2: 54 panels, removed 6 (floor 10), proposed by 45, fast vote",
    "  24.0s  power cut on floor 1 ends",
    "  28.0s  power cut on floor 1 begins",
    "  29.0s  power cut on floor 1 ends",
    "  33.0s  power cut on floor 1 begins",
    "  34.0s  power cut on floor 1 ends",
    "  40.0s  end: 1 change removed 6 panels, and 54 of 54 members have membership 2",
  ])
}

// --- Rule 14: the `no majority` line ---

test "a building that's split in half says that it has no majority" with scenarios {
  expect_lines("{tower} --split 1-5@10s", [
    "   0.0s  membership 1: 60 panels",
    "  10.0s  split on floors 1-5 begins",
    "  70.0s  end: 0 changes removed 0 panels, and 60 of 60 members have membership 1",
    "  70.0s  no majority: at most 30 of 60 members can reach each other",
  ])
}

test "one more than half are a majority" with scenarios {
  expect_lines("{tower} --split 1-6.01@10s --duration 12s", [
    "   0.0s  membership 1: 60 panels",
    "  10.0s  split on floors 1-5, panel 6.01 begins",
    "  12.0s  end: 0 changes removed 0 panels, and 60 of 60 members have membership 1",
  ])
}

test "splits that overlap leave smaller groups, which don't count those in an outage"
    with scenarios {
  faults = "--split 1-6@10s --split 4-10@10s --outage 10@10s"
  expect_lines("{tower} {faults}", [
    "   0.0s  membership 1: 60 panels",
    "  10.0s  outage on floor 10 begins",
    "  10.0s  split on floors 1-6 begins",
    "  10.0s  split on floors 4-10 begins",
    "  70.0s  end: 0 changes removed 0 panels, and 60 of 60 members have membership 1",
    "  70.0s  cut off, but still listed: floor 10",
    "  70.0s  no majority: at most 18 of 60 members can reach each other",
  ])
}

test "only members count toward a majority, and its line comes last" with scenarios {
  expect_lines("--outage 7@10s..25s --power-cut 8-19@30s --rejoin 10s --duration 34s", [
    "   0.0s  membership 1: 300 panels",
    "  10.0s  outage on floor 7 begins",
    "  18.7s  membership 2: 288 panels, removed 12 (floor 7), proposed by 226, fast vote",
    "  25.0s  outage on floor 7 ends",
    "  30.0s  power cut on floors 8-19 begins",
    "  34.0s  end: 1 change removed 12 panels and added 0, and 288 of 288 members have membership 2",
    "  34.0s  cut off, but still listed: floors 8-19",
    "  34.0s  not listed: floor 7",
    "  34.0s  no majority: at most 144 of 288 members can reach each other",
  ])
}

test "in a building without power, nobody reaches anybody" with scenarios {
  expect_lines("--power-cut 1-25@10s --duration 20s", [
    "   0.0s  membership 1: 300 panels",
    "  10.0s  power cut on floors 1-25 begins",
    "  20.0s  end: 0 changes removed 0 panels, and 300 of 300 members have membership 1",
    "  20.0s  cut off, but still listed: floors 1-25",
    "  20.0s  no majority: at most 0 of 300 members can reach each other",
  ])
}
