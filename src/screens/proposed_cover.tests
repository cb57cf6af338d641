import ../fixtures { listed, march_date, named, sample_without, trip }
import ../sample
import ./driver { Driver, escape, right }

fn proposed(screen: Str) -> List<Text> {
  screen.lines().filter(row => row.contains("min):")).map(row => row.replace("│", "").trim())
}

// Lakshmi is at the wedding, the week's gaps have been filled, and the board is showing.
fn after_filling() -> Driver {
  var user = Driver(sample_without("Lakshmi"))
  _ = user.press("w{right}f\r{escape}")
  user
}

test "f proposes cover for the wedding and the unclaimed chores, and Escape changes nothing" {
  var user = Driver(sample_without("Lakshmi"))
  expect proposed(user.press("w{right}f")) == [
    "Mon 19:00  Plan: Book it, for Water tanker (10 min): Ananya",
    "Tue 05:30  Water tanker (30 min): Ananya",
    "Thu 19:00  Plan: Book it, for Water tanker (10 min): Ananya",
    "Fri 05:30  Water tanker (30 min): Ananya",
    "Fri 19:00  Cook dinner (50 min): Ananya",
    "Sat 07:00  Pack tiffins (40 min): Arjun",
    "Sat 17:00  Plan: Menu, for Cook dinner (20 min): Thatha",
    "Sat 19:00  Cook dinner (50 min): Ananya",
    "Sun 08:00  Buy: Veg, for Cook dinner (60 min): Thatha",
    "Sun 09:00  Bathrooms (45 min): Thatha",
  ]

  expect user.press(escape).contains("Week's loads") and user.house() == sample_without("Lakshmi")
}

test "Enter accepts it all, and the unclaimed chores stay unclaimed" {
  var user = after_filling()
  expect user.read("w{right}").contains(
    "Nanamma 735 Thatha 945 Lakshmi 1650 Ravi 1170 Padma 840 Suresh 1395 Ananya 830 Arjun 760 "
  )

  expect user.house().lanes() == sample.family().lanes() and user.house().covers.size == 10
  expect user.press("f").contains("no turns without someone")
}

test "a coverer's own trip ends the cover that it touches, and the screen says so" {
  var user = after_filling()
  user.go_to_lane("Ananya")
  expect user.read("oa13 March 2027\r19\r13 March 2027\r20\ry").contains(" 1 cover ended.")
  expect listed(user.house(), 8, "NEEDS COVER") == ["Sat 19:00  NEEDS COVER - Cook dinner (50 min)"]
  screen = user.read("w{right}")
  expect screen.contains("Ananya 680 ") and not screen.contains("ended")
}

test "removing the wedding gives Lakshmi her turns back, and the other covers stay" {
  var user = after_filling()
  user.go_to_lane("Lakshmi")
  expect user.read("oxy").contains(" 5 covers ended.")
  expect listed(user.house(), 8, "Lakshmi") == listed(sample.family(), 8, "Lakshmi")
  expect listed(user.house(), 8, "(cover)").size == 5
  screen = user.read("w{right}")
  for load in ["Lakshmi 2430 ", "Thatha 825 ", "Ananya 530 ", "Arjun 560 "] {
    expect screen.contains(load)
  }
}

test "a turn that nobody can take is named, and left as it was" {
  var house = sample.family()
  for name in ["Nanamma", "Thatha", "Padma"] {
    house.add_trip(named(house, name), trip(9, 12, 9, 13))
  }

  var user = Driver(house)
  expect proposed(user.press("w{right}f"))[0]
    == "Tue 11:30  Cook lunch (60 min): nobody can take it"
  _ = user.press("\r")
  expect listed(user.house(), 8, "NEEDS COVER") == ["Tue 11:30  NEEDS COVER - Cook lunch (60 min)"]
  expect listed(user.house(), 8, "UNCLAIMED").is_empty()
}

test "the days before today are left alone" {
  var user = Driver(sample_without("Lakshmi"))
  user.today = march_date(14)
  expect proposed(user.press("wf")).map(row => row.first_bytes(9)) == ["Sun 08:00", "Sun 09:00"]
}
