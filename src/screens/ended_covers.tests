// What the screens say about the covers that a change ends.
import ../fixtures { listed, named, sample_without, wedding }
import ../household { Household }
import ../sample
import ./driver { Driver, down, escape, right }

fn with_next_week_filled(house: Household) -> Driver {
  var user = Driver(house)
  _ = user.press("w{right}f\r{escape}")
  user
}

// Returns the board's notice after these keys, which has to be on the screen too.
fn Driver.notice_after(edit self, keys: Str) -> Text {
  expect @read(keys).contains(@state.board.notice)
  @state.board.notice
}

test "new hours say which chores they unclaimed, and then how many covers they ended" {
  var user = with_next_week_filled(sample.family())
  user.go_to_lane("Ananya")
  expect user.read("h{down}{"a".repeat(24)}").contains("Saving will unclaim Draw the muggu.")
  expect user.notice_after("\r") == "Now unclaimed: Draw the muggu. 1 cover ended."
  expect user.read("").contains("Ananya 0 ")
  expect listed(user.house(), 8, "Ananya (cover)").size == 4
}

test "removing a person counts their covers afterwards, and not before" {
  var user = with_next_week_filled(sample.family())
  user.go_to_lane("Ananya")
  question = user.read("X")
  expect question.contains("Remove?") and not question.contains("This ends")
  expect user.notice_after("y") == "5 covers ended." and user.read("").contains("3 chores")
}

test "of two trips that are the same, only removing the second ends covers" {
  var house = sample_without("Lakshmi")
  house.add_trip(named(house, "Lakshmi"), wedding())
  var user = with_next_week_filled(house)
  user.go_to_lane("Lakshmi")
  question = user.read("ox")
  expect question.contains("Remove?") and not question.contains("This ends")
  expect user.notice_after("y") == "Removed Lakshmi's trip."
  expect user.read("ox").contains("This ends 5 covers.")
  expect user.notice_after("y") == "Removed Lakshmi's trip. 5 covers ended."
}

test "removing the planning counts its covers, and not those of the shopping that moves up" {
  var user = Driver(sample.family())
  user.cover("Veg", 14, "Arjun")
  is_menu_covered = each(false, true)
  if is_menu_covered { user.cover("Menu", 13, "Thatha") }
  user.go_to_job("Menu")
  expect user.notice_after("xy") == if is_menu_covered { "1 cover ended." } else { "" }
}

test "a cover that's given to someone else hasn't ended" {
  var user = Driver(sample.family())
  user.cover("Draw the muggu", 1, "Arjun")
  expect user.notice_after("w\r\r") == ""
  expect listed(user.house(), 1, "Nanamma (cover)").size == 1
}
