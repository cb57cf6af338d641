import ../fixtures { dinner_with_shopping, home_except, rated_house }
import ../household { Household }
import ./driver { Driver, clear_field, escape, right }

test "a chore is added, and its shopping goes under it" {
  var user = Driver(Household())
  _ = user.press("cDinner\rmon\r7pm\r60\r")
  expect user.press("s").contains("New shopping for Dinner")
  _ = user.press("Okra\rmon\r10\r30\r")
  expect user.house().chores.values() == [dinner_with_shopping()]
  expect user.highlighted() == "└ Buy: Okra"
}

test "a mistake is explained, and can be mended in its field" {
  var user = Driver(Household())
  expect user.press("cMilk\rdaily\r25:00\r10\r").contains("Give a time")
  expect user.lane_sizes() == [0]
  expect user.press("{clear_field}6\r\r").contains("Milk · Daily 06:00, 10 min")
}

test "an edit keeps the owner and the ratings, and Escape drops it" {
  var user = Driver(rated_house([[3]], [0]))
  expect user.press("{right}e\r\r\r{clear_field}10\r").contains("Load 30 ")
  expect user.press("e\r\r\r0{escape}").contains("Load 30 ")
}

test "planning that the owner would be away for unclaims the chore, and says so" {
  var house = rated_house([[3]], [0])
  house.set_hours(house.people.keys()[0], home_except([10]))
  var user = Driver(house)
  screen = user.press("{right}pRota\rmon\r10\r5\r")
  expect screen.contains("Dishes is now unclaimed, since Ravi is away Mon 10:00.")
  expect user.lane_sizes() == [1, 0]
}
