const tower = Layout { floors: 10, per_floor: 4 }

test "a place is a floor, a panel or a range" {
  expect tower.parse_place("1") == Place { first: 0, last: 3 }
  expect tower.parse_place("9-10") == Place { first: 32, last: 39 }
  expect tower.parse_place("2.04") == Place { first: 7, last: 7 }
  expect tower.parse_place("2.3-3") == Place { first: 6, last: 11 }
}

test "a place has to be in the building" {
  text =
    each("", "0", "11", "3-2", "2.0", "2.5", "2.", "-2", "2-", "1-2-3", "x", "99999999999999999999")
  expect tower.parse_place(text) is none
}

test "whole floors are named as floors" {
  expect tower.describe([5]) == "panel 2.02"
  expect tower.describe([7, 6, 5, 4]) == "floor 2"
  expect tower.describe([39, 0, 1, 2, 3, 4, 5, 6, 7, 8, 12, 13, 14, 15])
    == "floors 1-2, floor 4, panels 3.01 10.04"
}
