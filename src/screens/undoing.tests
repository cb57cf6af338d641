// What `u` does, straight after a move or a trade and after other changes.
import ../fixtures { listed, monday_chore, named, sample_without, trip }
import ../household { Household }
import ../sample
import ../search
import ./driver { Driver, clear_field, down, escape, go_away, keys_to_turn, right }

fn has_all(screen: Str, parts: [Str]) -> Bool { parts.all(part => screen.contains(part)) }

fn expect_refusal(edit user: Driver, reason: Str) {
  before = user.house()
  expect user.read("u").contains(reason)
  expect user.house() == before
}

fn dinner_with_ravi() -> Driver {
  var user = Driver(sample.family())
  _ = user.carry("Cook dinner", "Ravi")
  user
}

test "u sends a chore back with its planning and shopping, once" {
  var user = dinner_with_ravi()
  expect has_all(user.read(""), ["Lakshmi 1060", "Ravi 2050"])
  expect has_all(user.read("u"), ["Undone: Cook dinner to Lakshmi.", "Lakshmi 2430", "Ravi 1170"])
  expect user.house() == sample.family()
  user.go_to_lane("Lakshmi")
  expect has_all(user.read("{down}{down}"), ["Cook dinner", "Plan: Menu", "Buy: Veg"])
  expect_refusal(edit user, "There's nothing to undo")
}

test "u undoes a move from Unclaimed, and one to it" {
  var user = Driver(sample.family())
  expect user.carry("Bathrooms", "Thatha").contains("Thatha 825")
  expect has_all(user.read("u"), ["Undone: Bathrooms to Unclaimed.", "Thatha 600"])
  expect user.highlighted() == "Homework help"
  expect user.carry("Ironing", "Unclaimed").contains("Suresh 945")
  expect has_all(user.read("u"), ["Undone: Ironing to Suresh.", "Suresh 1395"])
  expect user.house() == sample.family()
}

test "only the last move is undone, and a chore that's put back hasn't moved" {
  var user = Driver(sample.family())
  _ = user.carry("Ironing", "Arjun")
  _ = user.carry("Water plants", "Ananya")
  before = user.house()
  user.go_to_job(each("Cook lunch", "Bathrooms"))
  expect user.press(" ") == user.press("u")
  _ = user.press(each(" ", "\r", "{right}{escape}"))
  expect user.house() == before and user.state.board.carried is none

  screen = user.read("u")
  expect has_all(screen, [
    "Undone: Water plants to Arjun.",
    "Arjun 830",
    "Ananya 210",
    "Suresh 945",
  ])
  expect_refusal(edit user, "There's nothing to undo")
}

test "the help lists u, which does nothing in a dialog" {
  var user = dinner_with_ravi()
  expect user.read("?").contains("u undo the last move or trade")
  _ = user.press("{escape}{each("?", "a", "c", "h", "o", "r", "r1234\r", "t", "w", "x")}u{escape}")
  expect user.house() == dinner_with_ravi().house()
}

test "a chore doesn't go back to someone who's no longer home for it, until they are again" {
  var user = dinner_with_ravi()
  user.go_to_lane("Lakshmi")
  saturday_at_five = "{down.repeat(5)}{right.repeat(17)}"
  _ = user.press("h{saturday_at_five}a\r")
  expect_refusal(edit user, "Can't undo: Lakshmi is away Sat 17:00, and would miss Cook dinner.")
  expect user.read("h{saturday_at_five}h\ru").contains("Undone: Cook dinner to Lakshmi.")
  expect user.house() == sample.family()
}

test "nor does a chore whose new time they aren't home for" {
  var user = Driver(sample.family())
  _ = user.carry("Cook dinner", "Thatha")
  _ = user.press("e\r\r{clear_field}12\r\r")
  expect_refusal(edit user, "Can't undo: Lakshmi is away Mon 12:00, and would miss Cook dinner.")
}

test "a chore or a person that has been removed stays removed" {
  var user = dinner_with_ravi()
  _ = user.press("xy")
  expect_refusal(edit user, "Can't undo: a chore that would go back has been removed.")

  user = dinner_with_ravi()
  user.go_to_lane("Lakshmi")
  _ = user.press("XyaLakshmi\r")
  expect_refusal(edit user, "Can't undo: the person who had Cook dinner has been removed.")
}

test "a chore goes back though its taker has been removed, or is no longer home for it" {
  var user = dinner_with_ravi()
  _ = user.press(each("Xy", "hdd\r"))
  before = user.house()
  expect user.read("u").contains("Undone: Cook dinner to Lakshmi.")
  lakshmi = named(before, "Lakshmi")
  expect user.house().chores_of(lakshmi) == sample.family().chores_of(lakshmi)
  expect user.house().people == before.people
}

test "a trip doesn't keep a chore from going back, and its turns then need cover" {
  var user = dinner_with_ravi()
  user.go_to_lane("Lakshmi")
  expect user.read(go_away).contains("7 turns need cover")
  expect has_all(user.read("u"), ["Undone: Cook dinner to Lakshmi.", "16 turns need cover"])
}

test "u undoes a whole trade, which is then suggested again" {
  var user = Driver(sample.family())
  offers = user.read("t")
  expect has_all(user.read("\r"), ["Lakshmi 1450", "Ravi 1000", "Suresh 870"])
  screen = user.read("u")
  expect screen.contains("Undone: Cook dinner to Lakshmi, Wash dishes to Ravi, Laundry to Suresh.")
  expect has_all(screen, ["Lakshmi 2430", "Ravi 1170", "Suresh 1395"])
  expect user.read("t") == offers and offers.contains("1 of 9")
  expect search.suggest(user.house()) == search.suggest(sample.family())
}

test "a trade takes a move's place as the thing to undo, and a move a trade's" {
  var user = dinner_with_ravi()
  _ = user.press("t\ru")
  expect user.house() == dinner_with_ravi().house()
  expect_refusal(edit user, "There's nothing to undo")

  _ = user.press("t\r")
  traded = user.house()
  _ = user.carry("Bathrooms", "Thatha")
  expect user.read("u").contains("Undone: Bathrooms to Unclaimed.") and user.house() == traded
  expect_refusal(edit user, "There's nothing to undo")
}

test "if any chore of a trade can't go back, none does" {
  (title, owner) = each(("Cook dinner", "Lakshmi"), ("Wash dishes", "Ravi"), ("Laundry", "Suresh"))
  keys = each("xy", "Xy", "hdd\r")
  var user = Driver(sample.family())
  _ = user.press("t\r")
  if keys == "xy" { user.go_to_job(title) } else { user.go_to_lane(owner) }
  _ = user.press(keys)
  expect_refusal(edit user, "Can't undo: ")
}

test "an undo says which of two chores with the same name is meant" {
  var user = dinner_with_ravi()
  _ = user.state.board.house.add_chore(monday_chore("Cook dinner", 9))
  expect user.read("u").contains("Undone: Cook dinner (Daily 19:00) to Lakshmi.")
}

fn Driver.covers(self) -> List<Text> { listed(@house(), 8, "(cover)") }

// `row` is the coverer's place among those who are in.
fn Driver.choose_fridays_cook(edit self, row: Int) {
  to_dinner = keys_to_turn(@house(), "Cook dinner", 12)
  _ = @press("w{right}{to_dinner}\r{down.repeat(row)}\r{escape}")
}

const ravi_cooks = "Fri 19:00  Ravi (cover) - Cook dinner (50 min)"

test "the cover that a move ended comes back" {
  var user = Driver(sample.family())
  user.choose_fridays_cook(3)
  expect user.carry("Cook dinner", "Ravi").contains("1 cover ended.") and user.covers().is_empty()
  expect not user.read("u").contains("ended")
  expect user.covers() == [ravi_cooks]
  expect has_all(user.read("w{right}"), ["Ravi 1270", "Lakshmi 2280"])
}

test "so do the covers that a trade ended" {
  var user = Driver(sample.family())
  user.cover("Wash dishes", 9, "Lakshmi")
  user.cover("Wash dishes", 10, "Suresh")
  user.cover("Cook dinner", 12, "Ravi")
  user.cover("Cook dinner", 13, "Suresh")
  before = user.house()
  expect user.read("t\r").contains("2 covers ended.")
  _ = user.press("u")
  expect user.house() == before
}

test "a new name, a rating and a cover all outlast an undo" {
  var user = dinner_with_ravi()
  user.go_to_lane("Lakshmi")
  _ = user.press("n{clear_field}Amma\r{right}r1234\r{down.repeat(11)}1{escape}")
  user.choose_fridays_cook(5)
  expect has_all(user.read("u"), ["Undone: Cook dinner to Amma.", "Amma 2430", "Ravi 330"])
  expect user.covers() == ["Fri 19:00  Ananya (cover) - Cook dinner (50 min)"]
}

// Ravi's covers of Friday's dinner, Saturday's menu and Sunday's shopping end as he takes the
// chore.
fn three_ended_covers(house: Household = sample.family()) -> Driver {
  var user = Driver(house)
  for (title, day) in [("Cook dinner", 12), ("Menu", 13), ("Veg", 14)] {
    user.cover(title, day, "Ravi")
  }

  expect user.carry("Cook dinner", "Ravi").contains("3 covers ended.")
  user
}

const ravi_plans = "Sat 17:00  Ravi (cover) - Plan: Menu, for Cook dinner (20 min)"
const ravi_shops = "Sun 08:00  Ravi (cover) - Buy: Veg, for Cook dinner (60 min)"

test "a cover that comes back doesn't replace one that was chosen since" {
  var user = three_ended_covers()
  user.cover("Cook dinner", 12, "Ananya")
  _ = user.press("u")
  expect user.covers()
    == ["Fri 19:00  Ananya (cover) - Cook dinner (50 min)", ravi_plans, ravi_shops]
}

test "the returning owner keeps the turn that they were covering, and that cover is counted" {
  var user = three_ended_covers()
  user.cover("Cook dinner", each(11, 12), "Lakshmi")
  [covered] = user.house().covers.keys() else panic("there's one cover")
  expect user.read("u").contains("Undone: Cook dinner to Lakshmi. 1 cover ended.")
  expect user.house().duty(covered) == :owner(named(user.house(), "Lakshmi"))
}

test "a cover doesn't come back if its coverer is gone or out, or its turn is gone" {
  var user = three_ended_covers()
  match each(0..4) {
    0 => user.state.board.house.add_trip(named(user.house(), "Ravi"), trip(12, 19, 12, 20))
    1 => _ = user.press("h{down.repeat(4)}{right.repeat(19)}a\r")
    2 => _ = user.press("e\r{clear_field}mon-thu\r\r\r")
    else => {
      expect user.read("Xyu").contains("Undone") and user.covers().is_empty()
      return
    }
  }

  expect user.read("u").contains("Undone") and user.covers() == [ravi_plans, ravi_shops]
}

test "a cover comes back to its own job, after another is removed or takes a removed one's place" {
  var user = three_ended_covers()
  (title, days, kept) = each(("Menu", "sat", ravi_shops), ("Veg", "sun", ravi_plans))
  user.go_to_job(title)
  _ = user.press("xypSpices\r{days}\r20\r10\ru")
  expect user.covers() == [ravi_cooks, kept]
}

test "a cover comes back though the trip that it was chosen for has been removed" {
  var user = three_ended_covers(sample_without("Lakshmi"))
  user.go_to_lane("Lakshmi")
  expect user.read("oxy").contains("Removed Lakshmi's trip.")
  _ = user.press("u")
  expect user.covers() == [ravi_cooks, ravi_plans, ravi_shops]
}
