import ../fixtures {
  cover, listed, march_date, monday_chore, random_house, rated_house, sample_without,
}
import ./driver { Driver, down, escape, left, right, up }

test "down and up go through every turn, and stop at the first and the last" {
  house = sample_without("Lakshmi")
  turns = listed(house, 8, "[ ]").map(line => "[ ] {line[4..]}")
  var user = Driver(house)
  user.today = march_date(10)
  expect user.press("w").contains("Lakshmi is away from 12 March 2027 19:00")
  _ = user.press(up)
  for turn in turns {
    expect user.highlighted() == turn
    _ = user.press(down)
  }

  for turn in reverse turns {
    expect user.highlighted() == turn
    _ = user.press(up)
  }
}

test "the same job stays selected from week to week" {
  var user = Driver(sample_without("Lakshmi"))
  _ = user.press("w")
  user.down_to("Cook lunch")
  for keys in [right, right, left, left] {
    _ = user.press(keys)
    expect user.highlighted() == "[ ] 11:30  Nanamma - Cook lunch (60 min)"
  }
}

test "the lines before the first turn and after the last can be brought into view" {
  var house = Household()
  for number in 0..30 { _ = house.add_chore(monday_chore("Chore {number}", 6)) }
  var user = Driver(house)
  expect not user.press("w").contains("Still unclaimed")
  for _ in 0..40 { _ = user.press(up) }
  expect user.press("").contains("Still unclaimed")
  for _ in 0..60 { _ = user.press(down) }
  expect user.press("").contains("Sunday 7 March")
}

test "a week with no turns has nothing to cover" {
  var user = Driver(rated_house([[]], []))
  expect user.press("w{down}{down}\r{right}{up}\r").contains("Nothing to do")
  expect user.house() == rated_house([[]], [])
}

test "a week's load leaves out the turns that someone misses, and the board's doesn't" {
  var user = Driver(sample_without("Lakshmi"))
  for (keys, load) in [("w", 2430), (right, 1650), (right, 2430), (escape, 2430)] {
    expect user.read(keys).contains("Lakshmi {load} ")
  }
}

test "a cover counts in the coverer's week, by their own rating" {
  var house = sample_without("Lakshmi")
  cover(edit house, "Cook dinner", 12, "Ravi")
  var user = Driver(house)
  expect user.read("").contains("Ravi 1170 ")
  expect user.read("w{right}").contains("Lakshmi 1650 Ravi 1270 ")
}

test "a week's load says when it leaves out an unrated turn" {
  var house = rated_house([[2, 3], [0, 1]], [0, 1])
  cover(edit house, "Dishes", 8, "Padma")
  var user = Driver(house)
  expect user.read("w").contains("Ravi 120 Padma 60 ")
  expect user.read(right).contains("Ravi 0 Padma 60+? ")
}

test "with no trips or covers, everyone's load for the week is as on the board" (seed: u64) {
  house = random_house(seed, 20, 24)
  screen = Driver(house).read("w")
  for id, person in house.people {
    mark = if house.has_unrated_load(id) { "+?" } else { "" }
    expect screen.contains("{person.name} {house.load(id)}{mark} ")
  }
}
