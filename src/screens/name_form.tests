import ../household { Household }
import ../sample
import ./driver { Driver, clear_field, right }

test "a person gets a lane, and can be renamed" {
  var user = Driver(Household())
  expect user.press("aravi\r").contains("▸ ravi")
  expect user.press("n{clear_field}Ravi\r").contains("▸ Ravi") and user.lane_sizes() == [0, 0]
}

test "no two lanes have the same name" {
  var user = Driver(Household())
  expect user.press("aRavi\ra{each(" RAVI ", "unclaimed")}\r").contains("already has that name")
  expect user.lane_sizes() == [0, 0]
}

test "renaming someone keeps their hours, PIN and chores" {
  var user = Driver(sample.family())
  _ = user.press("{right}n{clear_field}Ammamma\r")
  expect user.house().people.values()[0].name == "Ammamma"
  _ = user.press("n{clear_field}Nanamma\r")
  expect user.house() == sample.family()
}
