import ../fixtures { rated_house }
import ../household { Household }
import ../sample
import ./driver { Driver, clear_field, down, escape, right }

test "an office week takes a few keys" {
  var user = Driver(Household())
  _ = user.press("aRavi\rhd{right.repeat(9)}aaaaaaaacccc{down}dc\r")
  for hour, is_home in user.house().people.values()[0].home.is_home {
    expect is_home == not (hour / 24 < 5 and 9 <= hour % 24 < 17)
  }
}

test "hours that would cost someone a chore say so before they're saved" {
  house = rated_house([[1, 1]], [0, 0])
  var user = Driver(house)
  expect user.press("{right}ha").contains("Saving will unclaim Dishes.")
  _ = user.press(escape)
  expect user.house() == house
  expect user.press("ha\r").contains("Now unclaimed: Dishes.") and user.lane_sizes() == [1, 1]
}

test "they say which of two chores with the same name would be lost" {
  var user = Driver(rated_house([[1, 1]], [0, 0]))
  _ = user.press("{right}{down}e{clear_field}dishes\r\r\r\r")
  expect user.press("ha").contains("Saving will unclaim Dishes (Mon 00:00).")
}

test "saving someone's hours keeps their PIN" {
  var user = Driver(sample.family())
  _ = user.press("{right}ha\r")
  expect user.house() != sample.family()
  _ = user.press("hh\r")
  expect user.house() == sample.family()
}
