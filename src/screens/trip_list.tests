import ../fixtures { sample_without }
import ./driver { Driver, down, escape, right }

test "trips may overlap or be past, and are listed in order of leaving" {
  var user = Driver(sample_without("Lakshmi"))
  user.go_to_lane("Lakshmi")
  _ = user.press("oa13 March 2027\r0\r20 March 2027\r0\roa1 May 2020\r9\r2 May 2020\r9\r")
  _ = user.press("o")
  for from in ["1 May 2020 09:00", "12 March 2027 19:00", "13 March 2027 00:00"] {
    expect user.highlighted().contains("Away from {from}")
    _ = user.press(down)
  }
}

test "the selected trip is removed, and only after y" {
  var user = Driver(sample_without("Lakshmi"))
  user.go_to_lane("Lakshmi")
  _ = user.press("oa1 May 2020\r9\r2 May 2020\r9\r")
  before = user.house()
  expect user.read("ox").contains("Remove Lakshmi's trip from 1 May 2020")
  _ = user.press("n")
  expect user.house() == before
  expect user.read("oxy").contains("Removed") and user.house() == sample_without("Lakshmi")
}

test "the unclaimed lane has no trips" {
  var user = Driver(sample_without("Lakshmi"))
  _ = user.press("o")
  expect user.state.dialog is none
}

test "removing a trip says first how many covers that ends, if any" {
  var user = Driver(sample_without("Lakshmi"))
  user.go_to_lane("Lakshmi")
  expect not user.read("ox").contains("This ends")
  _ = user.press("{escape}w{right}f\r{escape}")
  expect user.read("ox").contains("This ends 5 covers.")
}
