import ../fixtures { monday_chore, rated_house }
import ./driver { Driver, escape }

test "a trade says who gains, and is made only at Enter" {
  house = rated_house([[5, 1], [3, 3]], [0, 1])
  var user = Driver(house)
  lines = user.press("t").lines().map(line => line.words().list().join(" "))
  expect lines.any(line => line.contains("Ravi gives Dishes, takes Laundry lighter"))
  expect lines.any(line => line.contains("Padma gives Laundry, takes Dishes no change"))
  _ = user.press(escape)
  expect user.house() == house

  expect user.press("t\r").contains("Traded: Dishes to Padma, Laundry to Ravi.")
  expect user.house() == rated_house([[5, 1], [3, 3]], [1, 0])
  expect user.press("t").contains("No trade")
}

test "no shared screen tells how much someone would gain" {
  keys = each("", "{driver.right} {driver.right}", "t")
  expect Driver(rated_house([[5, 1], [1, 3]], [0, 1])).press(keys)
    == Driver(rated_house([[5, 4], [2, 3]], [0, 1])).press(keys)
}

test "it says whose ratings are missing" {
  expect Driver(rated_house([[5, 1], [0, 3]], [0, 1])).press("t").contains("rating: Padma.")
}

test "two jobs at once are pointed out, before a trade and after it" {
  var house = rated_house([[5, 1], [1, 5]], [0, 1])
  house.give(house.add_chore(monday_chore("Milk", 1)), house.people.keys()[0])
  var user = Driver(house)
  expect not user.press(driver.right).contains("!")
  expect user.press("t").contains("Ravi's Laundry would overlap Milk.")
  expect user.press("\r").contains("! Mon 01:00")
  expect user.press(driver.up).contains("this chore overlaps Milk")
}
