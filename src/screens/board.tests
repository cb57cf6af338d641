import ../fixtures { dinner_with_shopping, listed, named, person, sample_without }
import ./driver { Driver, down, escape, left, right }

// Ravi is out when the shopping for dinner is done.
fn unclaimed_dinner() -> Driver {
  var house = Household()
  _ = house.add_person(person("Ravi", away: [10]))
  _ = house.add_person(person("Padma"))
  _ = house.add_chore(dinner_with_shopping())
  Driver(house)
}

test "a carried chore passes over someone who's away, and the board says why" {
  var user = unclaimed_dinner()
  screen = user.press(" {right}")
  expect screen.contains("Away Mon 10:00") and screen.contains("▸ Padma")
  expect user.lane_sizes() == [1, 0, 0]
  _ = user.press(" ")
  expect user.lane_sizes() == [0, 0, 1] and user.highlighted() == "Dinner"
  _ = user.press(" {left}\r")
  expect user.lane_sizes() == [1, 0, 0]
}

test "picking up the shopping picks up its chore" {
  expect unclaimed_dinner().press("{down} {right}").contains("» Dinner")
}

test "Escape puts a chore back" {
  var user = unclaimed_dinner()
  expect user.press(" {right}{escape}").contains("▸ Unclaimed") and user.lane_sizes() == [1, 0, 0]
}

test "a chore can go to someone who has a trip, after the board says what they'd miss" {
  var user = Driver(sample_without("Ravi"))
  user.go_to_lane("Lakshmi")
  expect not user.press("{down}{down} ").contains("would miss")
  expect user.press(right).contains("Ravi would miss 4 turns of Cook dinner, from today on.")
  _ = user.press(" ")
  expect user.house().chores_of(named(user.house(), "Ravi")).size == 3
  expect listed(user.house(), 8, "NEEDS COVER") == [
    "Fri 19:00  NEEDS COVER - Cook dinner (50 min)",
    "Fri 21:00  NEEDS COVER - Wash dishes (30 min)",
    "Sat 17:00  NEEDS COVER - Plan: Menu, for Cook dinner (20 min)",
    "Sat 19:00  NEEDS COVER - Cook dinner (50 min)",
    "Sat 21:00  NEEDS COVER - Wash dishes (30 min)",
    "Sun 08:00  NEEDS COVER - Buy: Veg, for Cook dinner (60 min)",
    "Sun 10:00  NEEDS COVER - Pay the bills (30 min)",
  ]
}
