import ../household { Household }
import ./driver { Driver, clear_field }

test "a person gets a lane, and can be renamed" {
  var user = Driver(Household())
  expect user.press("aravi\r").contains("▸ ravi")
  expect user.press("n{clear_field}Ravi\r").contains("▸ Ravi") and user.lane_sizes() == [0, 0]
}

test "no two lanes have the same name" {
  var user = Driver(Household())
  expect user.press("aRavi\ra{each(" RAVI ", "unclaimed")}\r").contains("already has that name")
  expect user.lane_sizes() == [0, 0]
}
