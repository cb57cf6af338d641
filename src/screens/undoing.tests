// What `u` does, straight after a move or a trade and after other changes.
import ../fixtures { monday_chore, named }
import ../sample
import ../search
import ./driver { Driver, clear_field, down, escape, go_away, right }

fn has_all(screen: Str, parts: [Str]) -> Bool { parts.all(part => screen.contains(part)) }

fn expect_refusal(edit user: Driver, reason: Str) {
  before = user.house()
  expect user.read("u").contains(reason)
  expect user.house() == before
}

fn dinner_with_ravi() -> Driver {
  var user = Driver(sample.family())
  _ = user.carry("Cook dinner", "Ravi")
  user
}

test "u sends a chore back with its planning and shopping, once" {
  var user = dinner_with_ravi()
  expect has_all(user.read(""), ["Lakshmi 1060", "Ravi 2050"])
  expect has_all(user.read("u"), ["Undone: Cook dinner to Lakshmi.", "Lakshmi 2430", "Ravi 1170"])
  expect user.house() == sample.family()
  user.go_to_lane("Lakshmi")
  expect has_all(user.read("{down}{down}"), ["Cook dinner", "Plan: Menu", "Buy: Veg"])
  expect_refusal(edit user, "There's nothing to undo")
}

test "u undoes a move from Unclaimed, and one to it" {
  var user = Driver(sample.family())
  expect user.carry("Bathrooms", "Thatha").contains("Thatha 825")
  expect has_all(user.read("u"), ["Undone: Bathrooms to Unclaimed.", "Thatha 600"])
  expect user.highlighted() == "Homework help"
  expect user.carry("Ironing", "Unclaimed").contains("Suresh 945")
  expect has_all(user.read("u"), ["Undone: Ironing to Suresh.", "Suresh 1395"])
  expect user.house() == sample.family()
}

test "only the last move is undone, and a chore that's put back hasn't moved" {
  var user = Driver(sample.family())
  _ = user.carry("Ironing", "Arjun")
  _ = user.carry("Water plants", "Ananya")
  before = user.house()
  user.go_to_job(each("Cook lunch", "Bathrooms"))
  expect user.press(" ") == user.press("u")
  _ = user.press(each(" ", "\r", "{right}{escape}"))
  expect user.house() == before and user.state.board.carried is none

  screen = user.read("u")
  expect has_all(screen, [
    "Undone: Water plants to Arjun.",
    "Arjun 830",
    "Ananya 210",
    "Suresh 945",
  ])
  expect_refusal(edit user, "There's nothing to undo")
}

test "the help lists u, which does nothing in a dialog" {
  var user = dinner_with_ravi()
  expect user.read("?").contains("u undo the last move or trade")
  _ = user.press("{escape}{each("?", "a", "c", "h", "o", "r", "r1234\r", "t", "w", "x")}u{escape}")
  expect user.house() == dinner_with_ravi().house()
}

test "a chore doesn't go back to someone who's no longer home for it, until they are again" {
  var user = dinner_with_ravi()
  user.go_to_lane("Lakshmi")
  saturday_at_five = "{down.repeat(5)}{right.repeat(17)}"
  _ = user.press("h{saturday_at_five}a\r")
  expect_refusal(edit user, "Can't undo: Lakshmi is away Sat 17:00, and would miss Cook dinner.")
  expect user.read("h{saturday_at_five}h\ru").contains("Undone: Cook dinner to Lakshmi.")
  expect user.house() == sample.family()
}

test "nor does a chore whose new time they aren't home for" {
  var user = Driver(sample.family())
  _ = user.carry("Cook dinner", "Thatha")
  _ = user.press("e\r\r{clear_field}12\r\r")
  expect_refusal(edit user, "Can't undo: Lakshmi is away Mon 12:00, and would miss Cook dinner.")
}

test "a chore or a person that has been removed stays removed" {
  var user = dinner_with_ravi()
  _ = user.press("xy")
  expect_refusal(edit user, "Can't undo: a chore that would go back has been removed.")

  user = dinner_with_ravi()
  user.go_to_lane("Lakshmi")
  _ = user.press("XyaLakshmi\r")
  expect_refusal(edit user, "Can't undo: the person who had Cook dinner has been removed.")
}

test "a chore goes back though its taker has been removed, or is no longer home for it" {
  var user = dinner_with_ravi()
  _ = user.press(each("Xy", "hdd\r"))
  before = user.house()
  expect user.read("u").contains("Undone: Cook dinner to Lakshmi.")
  lakshmi = named(before, "Lakshmi")
  expect user.house().chores_of(lakshmi) == sample.family().chores_of(lakshmi)
  expect user.house().people == before.people
}

test "a trip doesn't keep a chore from going back, and its turns then need cover" {
  var user = dinner_with_ravi()
  user.go_to_lane("Lakshmi")
  expect user.read(go_away).contains("7 turns need cover")
  expect has_all(user.read("u"), ["Undone: Cook dinner to Lakshmi.", "16 turns need cover"])
}

test "u undoes a whole trade, which is then suggested again" {
  var user = Driver(sample.family())
  offers = user.read("t")
  expect has_all(user.read("\r"), ["Lakshmi 1450", "Ravi 1000", "Suresh 870"])
  screen = user.read("u")
  expect screen.contains("Undone: Cook dinner to Lakshmi, Wash dishes to Ravi, Laundry to Suresh.")
  expect has_all(screen, ["Lakshmi 2430", "Ravi 1170", "Suresh 1395"])
  expect user.read("t") == offers and offers.contains("1 of 9")
  expect search.suggest(user.house()) == search.suggest(sample.family())
}

test "a trade takes a move's place as the thing to undo, and a move a trade's" {
  var user = dinner_with_ravi()
  _ = user.press("t\ru")
  expect user.house() == dinner_with_ravi().house()
  expect_refusal(edit user, "There's nothing to undo")

  _ = user.press("t\r")
  traded = user.house()
  _ = user.carry("Bathrooms", "Thatha")
  expect user.read("u").contains("Undone: Bathrooms to Unclaimed.") and user.house() == traded
  expect_refusal(edit user, "There's nothing to undo")
}

test "if any chore of a trade can't go back, none does" {
  (title, owner) = each(("Cook dinner", "Lakshmi"), ("Wash dishes", "Ravi"), ("Laundry", "Suresh"))
  keys = each("xy", "Xy", "hdd\r")
  var user = Driver(sample.family())
  _ = user.press("t\r")
  if keys == "xy" { user.go_to_job(title) } else { user.go_to_lane(owner) }
  _ = user.press(keys)
  expect_refusal(edit user, "Can't undo: ")
}

test "an undo says which of two chores with the same name is meant" {
  var user = dinner_with_ravi()
  _ = user.state.board.house.add_chore(monday_chore("Cook dinner", 9))
  expect user.read("u").contains("Undone: Cook dinner (Daily 19:00) to Lakshmi.")
}
