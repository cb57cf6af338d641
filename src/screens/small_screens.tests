// From 30 columns by 16 rows up, all of a trade can be read before it's made.
import ../fixtures { sample_without }
import ../search
import ./driver { Driver, down }

fn words_of(text: Str) -> Text { text.words().list().join(" ") }

// Reads the selected trade as a user would, by pressing the key that the screen names for the rest.
fn Driver.read_trade(edit self) -> Text {
  var text = @highlighted()
  while @read("").contains("More below: press Space") {
    _ = @press(" ")
    text.add(" {@highlighted()}")
  }

  words_of(text)
}

test "on a phone's screen, each trade can be read and reached, and Enter makes it" {
  house = sample_without("Ravi")
  suggested = search.suggest(house)
  var user = Driver(house, (each(40, 30), 16))
  _ = user.press("t")
  expect user.read_trade()
    == "1 of 9: Lakshmi, Ravi, Suresh Lakshmi gives Cook dinner, takes Laundry (lighter) "
      + "Ravi gives Wash dishes, takes Cook dinner (lighter) "
      + "Suresh gives Laundry, takes Wash dishes (lighter) "
      + "Ravi would miss 4 turns of Cook dinner, from today on."

  chosen = each(0..9)
  _ = user.press(down.repeat(chosen))
  expect chosen == 0 or user.read_trade().starts_with("{chosen + 1} of 9: ")
  expect user.house() == house
  _ = user.press("\r")
  expect user.house() == suggested[chosen].outcome(house)
}
