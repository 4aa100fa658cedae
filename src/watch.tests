// Each `+` is a probe of panel 7 that's answered, and each `-` is one that isn't. At `!` the report
// on it is seconded, and at `?` it's no longer in question. Panel 8 answers, except at `0`, when
// neither does.
fn watch_after(history: Str) -> Watch {
  var watch = Watch()
  watch.begin_round([7, 8], 2)
  for event in history.bytes {
    if event == '!' { watch.second(7) }
    if event == '?' { watch.withdraw(7) }
    if event == '+' { watch.note_answer(7) }
    if event is '+' | '-' { watch.note_answer(8) }
    if event is '+' | '-' | '0' { watch.begin_round([7, 8], 2) }
  }

  watch
}

fn is_down_after(history: Str) -> Bool { watch_after(history).down() == [7] }
fn is_unwitnessed_after(history: Str) -> Bool { watch_after(history).unwitnessed() == [7] }

test "five misses in a row make a report, and five answers withdraw it" {
  expect not is_down_after("----") and not is_down_after("----+----")
  expect is_down_after("-----") and is_down_after("-----++++-++++")
  expect not is_down_after("-----+++++")
}

test "a seconded report takes fifteen answers to withdraw, unless it was its own already" {
  expect is_down_after("++-!" + "+".repeat(14)) and not is_down_after("++-!" + "+".repeat(15))
  expect is_down_after("+++!" + "+".repeat(11)) and not is_down_after("+++!" + "+".repeat(12))
  expect not is_down_after("-----!+++++")
}

test "a report is witnessed from five misses in a row to five answers, even if it's seconded" {
  expect not is_unwitnessed_after("-----++++") and is_unwitnessed_after("-!---")
  expect not is_unwitnessed_after("-!----++++") and is_unwitnessed_after("-!----+++++")
}

test "five misses are witnessed for 25 probes at most, unless there are five more" {
  patchy = "-----" + "+-".repeat(12)
  expect not is_unwitnessed_after(patchy) and is_unwitnessed_after(patchy + "+")
  expect is_down_after(patchy + "+") and not is_down_after(patchy + "+?")
  expect is_down_after(patchy + "+-----+?")
}

test "a panel that's not in question is cleared by one answer, unless the report is witnessed" {
  expect not is_down_after("-!+?") and is_down_after("-!+-?") and is_down_after("-----+?")
}

test "a report is weak while three of the last five probes were answered" {
  for history in ["-----+++", "-----+-+-+", "-----+++--", "+++-!"] {
    expect watch_after(history).weak() == [7]
  }

  for history in ["-----", "-----++", "-----+++---", "+++", "-----+++++"] {
    expect watch_after(history).weak() == []
  }
}

test "five rounds after it's back in touch, an observer clears each subject that has answered" {
  expect watch_after("00000++++").down() == [7, 8]
  for since in ["+++++", "+---+", "----+", "+----"] {
    expect watch_after("00000{since}").down() == []
  }

  expect is_down_after("00000-----")
}

test "misses from when an observer was out of touch begin no report once it's back" {
  expect watch_after("0000----").down() == [] and is_down_after("0000-----")
}

test "a report that may rest on its observer's own short outage is weak" {
  expect watch_after("+++++---000").weak() == [7] and watch_after("+++++00000").weak() == []
}

test "an observer that keeps losing touch still reports a dead subject firmly" {
  watch = watch_after(each("0-", "000--", "0----").repeat(6))
  expect watch.down() == [7] and watch.weak() == []
}

test "one missed probe raises a doubt, and one answer ends it" {
  var watch = Watch()
  watch.begin_round([7], 1)
  expect not watch.has_doubt(7)
  watch.begin_round([7], 1)
  expect watch.has_doubt(7)
  watch.note_answer(7)
  watch.begin_round([7], 1)
  expect not watch.has_doubt(7)
}

test "an observer reports only its present subjects" {
  var watch = Watch()
  for _ in 0..6 { watch.begin_round([7, 8], 2) }
  watch.begin_round([8, 9], 2)
  watch.second(7)
  expect watch.down() == [8]
}
