// Each `+` is a probe of panel 7 that's answered, each `-` is one that isn't, and at `!` the report
// on it is seconded.
fn is_down_after(history: Str) -> Bool {
  var watch = Watch()
  watch.begin_round([7])
  for event in history.bytes {
    if event == '!' {
      watch.second(7)
      continue
    }

    if event == '+' { watch.note_answer(7) }
    watch.begin_round([7])
  }

  watch.down() == [7]
}

test "five misses in a row make a report, and five answers withdraw it" {
  expect not is_down_after("----") and not is_down_after("----+----")
  expect is_down_after("-----") and is_down_after("-----++++-++++")
  expect not is_down_after("-----+++++")
}

test "a seconded report takes fifteen answers to withdraw, unless it was its own already" {
  expect is_down_after("+++!" + "+".repeat(14)) and not is_down_after("+++!" + "+".repeat(15))
  expect not is_down_after("-----!+++++")
}

test "one missed probe raises a doubt, and one answer ends it" {
  var watch = Watch()
  watch.begin_round([7])
  expect not watch.has_doubt(7)
  watch.begin_round([7])
  expect watch.has_doubt(7)
  watch.note_answer(7)
  watch.begin_round([7])
  expect not watch.has_doubt(7)
}

test "only its present subjects are reported" {
  var watch = Watch()
  for _ in 0..6 { watch.begin_round([7, 8]) }
  watch.begin_round([8, 9])
  watch.second(7)
  expect watch.down() == [8]
}
