const tower = Layout { floors: 10, per_floor: 4 }
const second_floor = Place { first: 4, last: 7 }

test "a fault has a place, a start and perhaps an end" {
  expect parse_fault("2@10s", :outage, tower)
    == Fault { trouble: :outage, place: second_floor, start: 10s, end: none }
  expect parse_flaky("2@1.5s..1m:40%", tower)
    == Fault { trouble: :flaky(40), place: second_floor, start: 1.5s, end: 1m }
}

test "a malformed outage is refused" {
  text = each("2", "2@", "11@1s", "2@-1s", "2@5s..5s", "2@5s..", "2@soon", "2@5s:40%")
  expect parse_fault(text, :outage, tower) is none
}

test "a flaky link needs its loss" {
  expect parse_flaky(each("2@5s", "2@5s:40", "2@5s:101%", "2@5s:-1%", "2@5s:%"), tower) is none
}

test "an outage loses all of a place's packets, from its start until its end" {
  outage = Fault { trouble: :outage, place: second_floor, start: 10s, end: 20s }
  expect outage.loss(4, 3) == 100 and outage.loss(8, 7) == 100
  expect outage.loss(4, 7) == 100 and outage.loss(3, 8) == 0
  expect [9s, 10s, 19s, 20s].map(now => outage.is_active(now)) == [false, true, true, false]
}

test "a split loses only what crosses its edge" {
  split = Fault { trouble: :split, place: second_floor, start: 10s, end: none }
  expect split.loss(4, 3) == 100 and split.loss(8, 7) == 100
  expect split.loss(4, 7) == 0 and split.loss(3, 8) == 0
}
