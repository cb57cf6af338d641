import ../fixtures { cover, listed, monday_chore, named, sample_without, trip }
import ../sample
import ../week { Schedule }
import ./driver { Driver, down, escape, right, words_of }

// Opens the picker for a turn of the week of 8 March: the nth whose line has this text.
fn picking(house: Household, text: Str, nth: Int = 1) -> Driver {
  var user = Driver(house)
  _ = user.press("w{right}")
  for _ in 0..nth { user.down_to(text) }
  _ = user.press("\r")
  user
}

// Returns the picker's lines between the turn's name and the keys.
fn offered(edit user: Driver) -> List<Text> {
  screen = user.press("")
  rows = screen.lines()
  top = rows.find_where(row => row.contains("Who will do it?")) else panic("the picker is open")
  inside = rows[top + 3..].map(row => words_of(row.split_text("│").get(2) else ""))
  copy inside[..inside.find("") else panic("there's a gap above the keys")]
}

test "a turn is offered to everyone who's in, in lane order, and then reads as covered" {
  var user = picking(sample_without("Lakshmi"), "NEEDS COVER - Cook dinner")
  expect user.press("").contains("Fri 19:00  Cook dinner (50 min)")
  expect offered(edit user) == ["Nanamma", "Thatha", "Ravi", "Suresh", "Ananya", "Arjun"]
  _ = user.press("{down}{down}\r")
  expect user.highlighted() == "[ ] 19:00  Ravi (cover) - Cook dinner (50 min)"
  expect listed(user.house(), 8, "(cover)") == ["Fri 19:00  Ravi (cover) - Cook dinner (50 min)"]
  expect user.press(escape).contains("4 turns need cover")
}

test "someone who has an overlapping turn is marked, and can still be chosen" {
  var user = picking(sample_without("Lakshmi"), "NEEDS COVER - Pack tiffins")
  expect offered(edit user)
    == ["Nanamma", "Thatha", "Ravi", "Padma ! has another turn then", "Suresh", "Ananya", "Arjun"]
  _ = user.press("{down.repeat(3)}\r")
  expect user.highlighted().contains("Padma (cover)")
}

test "the mark goes by who will really do the other turn" {
  var house = sample_without("Lakshmi")
  cover(edit house, "Sweep and mop", 13, "Arjun")
  var user = picking(house, "NEEDS COVER - Pack tiffins")
  expect offered(edit user).filter(row => row.contains("!")) == ["Arjun ! has another turn then"]
}

test "a turn that runs in from the week before counts as an overlap" {
  var house = sample.family(), late = monday_chore("Lock up", 0)
  late.jobs[0].schedule = Schedule { days: [:sunday], start: 23 * 60, minutes: 7 * 60 + 16 }
  house.give(house.add_chore(late), named(house, "Arjun"))
  var user = picking(house, "Milk and chai")
  expect offered(edit user).filter(row => row.contains("!")) == ["Arjun ! has another turn then"]
}

test "it says so if nobody is in" {
  var house = sample.family()
  house.add_trip(named(house, "Nanamma"), trip(9, 12, 9, 13))
  var user = picking(house, "NEEDS COVER - Cook lunch")
  expect offered(edit user) == ["Thatha", "Padma"]

  for name in ["Thatha", "Padma"] { house.add_trip(named(house, name), trip(9, 12, 9, 13)) }
  user = picking(house, "NEEDS COVER - Cook lunch")
  expect offered(edit user) == ["Nobody is in for this turn."]
  _ = user.press("\r{escape}")
  expect user.house() == house
}

test "a cover is cleared by x, or by choosing the owner" {
  var user = picking(sample.family(), "Cook lunch", nth: 2)
  _ = user.press("{down}\r\r")
  expect offered(edit user) == ["Nanamma (owner)", "Thatha (cover)", "Padma"]
  expect user.press(each("x", "\r")).contains("1 cover ended.")
  expect user.house() == sample.family()
}

test "an unclaimed chore's turn can be covered, and the chore stays unclaimed" {
  var user = picking(sample.family(), "UNCLAIMED - Bathrooms")
  _ = user.press("\r")
  expect user.highlighted().contains("Nanamma (cover) - Bathrooms")
  expect user.house().lanes() == sample.family().lanes()
  _ = user.press("\rx")
  expect user.highlighted().contains("UNCLAIMED - Bathrooms")
}
