import ../fixtures { rated_house }
import ./driver { Driver, down, escape, right }

const forgotten = "\x12"

// Ravi chooses a PIN, and rates his two chores.
fn after_rating() -> Driver {
  var user = Driver(rated_house([[0, 0]], [0, 0]))
  expect user.press("{right}r1947\r1947\r52{escape}").contains("Load 420 ")
  user
}

test "ratings are shown only after the right PIN, which isn't shown itself" {
  var user = after_rating()
  refused = user.press("r1948\r")
  expect refused.contains("That isn't the PIN.") and not refused.contains("dread")
  expect not user.press("1947").contains("1947")
  _ = user.press("\r")
  expect user.highlighted().ends_with("5 dread it")
  expect user.press("{escape}r").contains("type your PIN")
}

test "a new PIN has to be long enough, and typed twice" {
  var user = Driver(rated_house([[0]], [0]))
  expect user.press("{right}r123\r123\r").contains("at least 4")
  expect user.press("1234\r1243\r").contains("didn't match")
  expect user.house() == rated_house([[0]], [0])
}

test "a new PIN isn't shown in either field" {
  expect not Driver(rated_house([[0]], [0])).press("{right}r1947\r1947").contains("1947")
}

test "a forgotten PIN can be replaced, at the cost of the ratings" {
  var user = after_rating()
  expect user.press("r{forgotten}").contains("erases")
  expect user.press(escape).contains("Load 420 ")
  _ = user.press("r{forgotten}0000\r0000\r")
  expect user.highlighted().ends_with("not rated") and user.press(escape).contains("Load 0+?")
}

test "ratings are put away two minutes after the cursor last moved" {
  var user = after_rating()
  expect user.press("r1947\r").contains("dread")
  user.wait(119s)
  expect user.press(down).contains("dread")
  user.wait(119s)
  expect user.press("").contains("dread")
  user.wait(1s)
  expect not user.press("").contains("dread")
}

test "ratings that were hidden by Ctrl-Z aren't there for whoever resumes the program" {
  var user = after_rating()
  expect user.press("r1947\r").contains("dread")
  user.suspend(1h)
  expect not user.press("").contains("dread")
}
