import ../fixtures { sample_without }
import ../sample
import ./driver { Driver, clear_field }

fn new_trip_for_lakshmi() -> Driver {
  var user = Driver(sample.family())
  user.go_to_lane("Lakshmi")
  expect user.read("o").contains("No trips yet.")
  _ = user.press("a")
  user
}

test "a trip is added for this lane's person" {
  var user = new_trip_for_lakshmi()
  expect user.read("12 March 2027\r7pm\r2027-03-14\r18:00\r")
    .contains("Lakshmi is away from 12 March 2027 19:00 until 14 March 2027 18:00.")
  expect user.house() == sample_without("Lakshmi")
}

test "a trip that can't be is refused, and the form says why" {
  (keys, reason) = each(
    ("30 February 2027\r19\r14 March 2027\r18\r", "no such date as 30 February 2027"),
    ("12 March 2027\r19\r31 April 2027\r18\r", "no such date as 31 April 2027"),
    ("12 March 2027\r19\r12 March 2027\r19\r", "has to end after it starts"),
    ("12 March 2027\r19\r11 March 2027\r20\r", "has to end after it starts"),
    ("12 March 2027\r19:30\r14 March 2027\r18\r", "Give a whole hour"),
    ("12 March\r19\r14 March 2027\r18\r", "Give a date with its year"),
  )

  var user = new_trip_for_lakshmi()
  expect user.read(keys).contains(reason) and user.house() == sample.family()
}

test "a mistake can be mended in its field" {
  var user = new_trip_for_lakshmi()
  _ = user.press("12 March 2027\r19:30\r14 March 2027\r18\r{clear_field}19\r\r\r")
  expect user.house() == sample_without("Lakshmi")
}
