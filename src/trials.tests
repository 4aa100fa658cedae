// Each `+` is a probe of panel 7 that's answered, and each `-` is one that isn't. It keeps asking.
fn served_after(history: Str) -> Size {
  var trials = Trials()
  expect trials.admit(7)
  _ = trials.begin_round()
  for event in history.bytes {
    if event == '+' { trials.note_answer(7) }
    _ = trials.admit(7)
    if trials.begin_round() == [] {
      expect not trials.admit(7) and trials.admit(7) and trials.begin_round() == [7]
    }
  }

  trials.served(7)
}

test "the wait runs from the first answer to the last" {
  expect served_after("+") == 0 and served_after("+".repeat(11)) == 10
  expect served_after("--" + "+".repeat(11)) == 10
}

test "an odd lost packet doesn't restart the wait, but has to be made up for by three answers" {
  expect served_after("+++++-++") == 4 and served_after("+++++-+++") == 8
  expect served_after("+-+++".repeat(100)) == 499
  expect served_after("+++++----" + "+".repeat(12)) == 20
}

test "five misses in a row restart the wait, whatever came before" (before: List<Bool>) {
  history = before.map(is_answered => if is_answered { "+" } else { "-" }).join("")
  expect served_after(history + "-----") == 0
  expect served_after(history + "-----" + "+".repeat(20)) == 19
}

test "misses that come faster than they're made up for restart the wait" {
  expect served_after("+++++" + "-+".repeat(6)) == 4
  expect served_after("+++++" + "-+".repeat(7)) == 0
}

test "a panel that has gone silent is no longer probed" {
  var trials = Trials()
  expect trials.admit(7)
  for _ in 0..5 { expect trials.begin_round() == [7] }
  expect trials.begin_round() == []
}
