import ../fixtures { dinner_with_shopping, person }
import ./driver { Driver, down, escape, left, right }

// Ravi is out when the shopping for dinner is done.
fn unclaimed_dinner() -> Driver {
  var house = Household()
  _ = house.add_person(person("Ravi", away: [10]))
  _ = house.add_person(person("Padma"))
  _ = house.add_chore(dinner_with_shopping())
  Driver(house)
}

test "a carried chore passes over someone who's away, and the board says why" {
  var user = unclaimed_dinner()
  screen = user.press(" {right}")
  expect screen.contains("Away Mon 10:00") and screen.contains("▸ Padma")
  expect user.lane_sizes() == [1, 0, 0]
  _ = user.press(" ")
  expect user.lane_sizes() == [0, 0, 1] and user.highlighted() == "Dinner"
  _ = user.press(" {left}\r")
  expect user.lane_sizes() == [1, 0, 0]
}

test "picking up the shopping picks up its chore" {
  expect unclaimed_dinner().press("{down} {right}").contains("» Dinner")
}

test "Escape puts a chore back" {
  var user = unclaimed_dinner()
  expect user.press(" {right}{escape}").contains("▸ Unclaimed") and user.lane_sizes() == [1, 0, 0]
}
