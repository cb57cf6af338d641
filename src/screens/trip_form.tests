import ../fixtures { cover, listed, named, sample_without, trip }
import ../sample
import ./driver { Driver, clear_field, escape, right, up }

fn new_trip_for_lakshmi() -> Driver {
  var user = Driver(sample.family())
  user.go_to_lane("Lakshmi")
  expect user.read("o").contains("No trips yet.")
  _ = user.press("a")
  user
}

test "a trip is added for this lane's person" {
  var user = new_trip_for_lakshmi()
  expect user.read("12 March 2027\r7pm\r2027-03-14\r18:00\r")
    .contains("Lakshmi is away from 12 March 2027 19:00 until 14 March 2027 18:00.")
  expect user.house() == sample_without("Lakshmi")
}

test "a trip that can't be is refused, and the form says why" {
  (keys, reason) = each(
    ("30 February 2027\r19\r14 March 2027\r18\r", "no such date as 30 February 2027"),
    ("12 March 2027\r19\r31 April 2027\r18\r", "no such date as 31 April 2027"),
    ("12 March 2027\r19\r12 March 2027\r19\r", "has to end after it starts"),
    ("12 March 2027\r19\r11 March 2027\r20\r", "has to end after it starts"),
    ("12 March 2027\r19:30\r14 March 2027\r18\r", "Give a whole hour"),
    ("12 March\r19\r14 March 2027\r18\r", "Give a date with its year"),
  )

  var user = new_trip_for_lakshmi()
  expect user.read(keys).contains(reason) and user.house() == sample.family()
}

test "a mistake can be mended in its field" {
  var user = new_trip_for_lakshmi()
  _ = user.press("12 March 2027\r19:30\r14 March 2027\r18\r{clear_field}19\r\r\r")
  expect user.house() == sample_without("Lakshmi")
}

test "a mistyped year doesn't end Ananya's covers unasked, and can be corrected" {
  var user = Driver(sample.family())
  _ = user.press("w{"{right}f\r".repeat(4)}{escape}")
  before = user.house()
  expect before.covers.count((_, coverer) => coverer == named(before, "Ananya")) == 20

  user.go_to_lane("Ananya")
  question = user.read("oa9 March 2027\r08:00\r9 March 2072\r20:00\r")
  expect question.contains("This ends 18 covers.")
  expect question.contains("from 9 March 2027 08:00 until 9 March 2072 20:00")
  expect user.read("\r") == question and user.house() == before

  form = user.read(each(escape, "n"))
  expect form.contains("Leave on 9 March 2027") and form.contains("Back on 9 March 2072")
  expect not form.contains("This ends") and user.house() == before
  expect user.read("{up}\x7f\x7f27\r\r")
    .contains("Ananya is away from 9 March 2027 08:00 until 9 March 2027 20:00.")
  expect user.state.dialog is none and user.house().covers == before.covers

  user.go_to_lane("Lakshmi")
  _ = user.press("oa12 March 2027\r19:00\r14 March 2027\r18:00\rw{right}f\r{escape}")
  covered = user.house()
  expect user.read("ox").contains("This ends 5 covers.")
  _ = user.press(escape)
  expect user.house() == covered
}

test "y adds a trip that ends a cover" {
  var house = sample.family()
  cover(edit house, "Cook dinner", 8, "Ravi")
  cover(edit house, "Book it", 8, "Lakshmi")
  var user = Driver(house)
  user.go_to_lane("Ravi")
  expect user.read("oa8 March 2027\r00:00\r9 March 2027\r00:00\r").contains("This ends 1 cover.")
  expect user.read("y").contains(" 1 cover ended.") and user.state.dialog is none
  house.add_trip(named(house, "Ravi"), trip(8, 0, 9, 0))
  expect user.house() == house and listed(house, 8, "!").size == 2
}
