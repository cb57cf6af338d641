import random
import ../fixtures { rated_house }
import ./driver { Driver, down, escape, right, up }

const forgotten = "\x12"

// Ravi chooses a PIN, and rates his two chores.
fn after_rating() -> Driver {
  var user = Driver(rated_house([[0, 0]], [0, 0]))
  expect user.press("{right}r1947\r1947\r52{escape}").contains("Load 420 ")
  user
}

test "ratings are shown only after the right PIN, which isn't shown itself" {
  var user = after_rating()
  refused = user.press("r1948\r")
  expect refused.contains("That isn't the PIN.") and not refused.contains("dread")
  expect not user.press("1947").contains("1947")
  _ = user.press("\r")
  expect user.highlighted().ends_with("5 dread it")
  expect user.press("{escape}r").contains("type your PIN")
}

test "a new PIN has to be long enough, and typed twice" {
  var user = Driver(rated_house([[0]], [0]))
  expect user.press("{right}r123\r123\r").contains("at least 4")
  expect user.press("1234\r1243\r").contains("didn't match")
  expect user.house() == rated_house([[0]], [0])
}

test "a new PIN isn't shown in either field" {
  expect not Driver(rated_house([[0]], [0])).press("{right}r1947\r1947").contains("1947")
}

test "a forgotten PIN can be replaced, at the cost of the ratings" {
  var user = after_rating()
  expect user.press("r{forgotten}").contains("erases")
  expect user.press(escape).contains("Load 420 ")
  _ = user.press("r{forgotten}0000\r0000\r")
  expect user.highlighted().ends_with("not rated") and user.press(escape).contains("Load 0+?")
}

test "ratings are put away two minutes after the cursor last moved" {
  var user = after_rating()
  expect user.press("r1947\r").contains("dread")
  user.wait(119s)
  expect user.press(down).contains("dread")
  user.wait(119s)
  expect user.press("").contains("dread")
  user.wait(1s)
  expect not user.press("").contains("dread")
}

// Ctrl-Z closes them at once, which leaving.tests checks. This is for a stop signal or a sleep.
test "the two minutes go by the clock, so they pass while the program is suspended" {
  var user = after_rating()
  expect user.press("r1947\r").contains("dread")
  user.suspend(1h)
  expect not user.press("").contains("dread")
}

test "however the time passes, ratings are open just until they've been left for two minutes" (
  seed: u64,
) {
  var user = after_rating(), dice = random.new(seed), idle = 0s, is_at_top = true
  _ = user.press("r1947\r")
  rated = user.house()
  loop {
    pause = 10s * dice.between(1, 9)
    if dice.chance(0.5) { user.wait(pause) } else { user.suspend(pause) }
    idle += pause
    if idle >= 2m { break }
    if dice.chance(0.5) {
      _ = user.press(if is_at_top { down } else { up })
      (idle, is_at_top) = (0s, not is_at_top)
    }

    expect user.press("").contains("dread")
  }

  // A key that comes too late neither keeps them open nor changes one.
  keys = ["", down, up, "3"][dice.below(4)]
  expect not user.press(keys).contains("dread") and user.house() == rated
}
