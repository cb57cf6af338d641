import ../fixtures { dinner_with_shopping, monday_chore, rated_house }
import ../household { Household }
import ./driver { Driver, down, right }

test "a chore is removed only after y" {
  var user = Driver(rated_house([[1, 1]], [0, 0]))
  expect user.press("{right}{down}x").contains("Remove Laundry?")
  _ = user.press("n")
  expect user.lane_sizes() == [0, 2]
  _ = user.press("xy")
  expect user.lane_sizes() == [0, 1] and user.highlighted() == "Dishes"
}

test "removing the shopping leaves its chore" {
  var house = Household()
  _ = house.add_chore(dinner_with_shopping())
  var user = Driver(house)
  expect user.press("x").contains("Dinner and all that's under it")
  _ = user.press("n{down}xy")
  expect user.house().chores.values() == [monday_chore("Dinner", 19)]
}

test "the chores of someone who's removed are left in view" {
  var user = Driver(rated_house([[1, 1]], [0, 0]))
  expect user.press("{right}Xy").contains("▸ Unclaimed") and user.lane_sizes() == [2]
}
