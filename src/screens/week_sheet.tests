import ../fixtures { listed, march_date, monday_chore, rated_house, sample_without }
import ./driver { Driver, down, left, right, up }

test "down and up go through every turn, and stop at the first and the last" {
  house = sample_without("Lakshmi")
  turns = listed(house, 8, "[ ]").map(line => "[ ] {line[4..]}")
  var user = Driver(house)
  user.today = march_date(10)
  expect user.press("w").contains("Lakshmi is away from 12 March 2027 19:00")
  _ = user.press(up)
  for turn in turns {
    expect user.highlighted() == turn
    _ = user.press(down)
  }

  for turn in reverse turns {
    expect user.highlighted() == turn
    _ = user.press(up)
  }
}

test "the same job stays selected from week to week" {
  var user = Driver(sample_without("Lakshmi"))
  _ = user.press("w")
  user.down_to("Cook lunch")
  for keys in [right, right, left, left] {
    _ = user.press(keys)
    expect user.highlighted() == "[ ] 11:30  Nanamma - Cook lunch (60 min)"
  }
}

test "the lines before the first turn and after the last can be brought into view" {
  var house = Household()
  for number in 0..30 { _ = house.add_chore(monday_chore("Chore {number}", 6)) }
  var user = Driver(house)
  expect not user.press("w").contains("Still unclaimed")
  for _ in 0..40 { _ = user.press(up) }
  expect user.press("").contains("Still unclaimed")
  for _ in 0..60 { _ = user.press(down) }
  expect user.press("").contains("Sunday 7 March")
}

test "a week with no turns has nothing to cover" {
  var user = Driver(rated_house([[]], []))
  expect user.press("w{down}{down}\r{right}{up}\r").contains("Nothing to do")
  expect user.house() == rated_house([[]], [])
}
