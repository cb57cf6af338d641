// From 30 columns by 16 rows up, all of a trade can be read before it's made.
import random
import ../fixtures { random_house, sample_without, trip }
import ../household { Household }
import ../search
import ./driver { Driver, down, up, words_of }

const more_below = "▼ More below: press Space"
const more_above = "▲ More above: press Space"

// Reads the selected trade as a user would, by pressing the key that the screen names for the rest.
fn Driver.read_trade(edit self) -> Text {
  var text = @highlighted()
  while @read("").contains(more_below) {
    _ = @press(" ")
    text.add(" {@highlighted()}")
  }

  words_of(text.replace(more_below, "").replace(more_above, ""))
}

test "on a phone's screen, each trade can be read and reached, and Enter makes it" {
  house = sample_without("Ravi")
  suggested = search.suggest(house)
  var user = Driver(house, (each(40, 30), 16))
  _ = user.press("t")
  expect user.read_trade()
    == "1 of 9: Lakshmi, Ravi, Suresh Lakshmi gives Cook dinner, takes Laundry (lighter) "
      + "Ravi gives Wash dishes, takes Cook dinner (lighter) "
      + "Suresh gives Laundry, takes Wash dishes (lighter) "
      + "Ravi would miss 4 turns of Cook dinner, from today on."

  chosen = each(0..9)
  _ = user.press(down.repeat(chosen))
  expect chosen == 0 or user.read_trade().starts_with("{chosen + 1} of 9: ")
  expect user.house() == house
  _ = user.press("\r")
  expect user.house() == suggested[chosen].outcome(house)
}

test "Space goes round a tall trade's pages, and coming back to it starts at the first" {
  var user = Driver(sample_without("Ravi"), (30, 16))
  _ = user.press("t")
  first_page = user.highlighted()
  expect first_page.starts_with("1 of 9") and first_page.ends_with(more_below)
  expect user.read(" ").contains(more_above) and user.highlighted() != first_page
  for keys in each([" ", ""], [down, up]) { _ = user.press(keys) }
  expect user.highlighted() == first_page
}

// Its trades have long names, long words and many warnings, and most people have jobs left to rate.
fn wordy_house(seed: u64) -> Household {
  var house = random_house(seed, 8, 12), dice = random.new(seed)
  for id in house.people.keys() {
    words = List.filled_by(dice.between(1, 3), _ => "n".repeat(dice.between(1, 21)))
    house.rename(id, "{words.join(" ")}{Int(id)}")
    if dice.chance(0.5) { house.add_trip(id, trip(1, 0, 20, 0)) }
  }

  for id in house.chores.keys() {
    var chore = copy house.chore(id)
    for edit job in chore.jobs {
      job.title = "{job.title}{" {"t".repeat(dice.between(1, 24))}".repeat(dice.below(4))}"
    }

    house.update_chore(id, chore)
  }

  house
}

// The words come in another order when they're laid out in columns.
fn sorted_words(text: Str) -> List<Text> {
  text.words().map(word => "{word.trim_chars("(").trim_chars(")")}").sorted()
}

const long_problem = "Not saved: household.dat has changed since it was read. To keep this board, "
  + "move that file away. Still trying. Ctrl-C quits anyway."

type Columns = Int where 30 <= it <= 90
type Rows = Int where 16 <= it <= 26

test "every word of every trade can be read whole, and the screen says when some are hidden" (
  seed: u64,
  columns: Columns,
  rows: Rows,
  is_unsaved: Bool,
) {
  house = wordy_house(seed)
  var user = Driver(house, (columns, rows)), roomy = Driver(house, (400, 60))
  if is_unsaved { user.save_problem = long_problem }
  _ = (user.press("t"), roomy.press("t"))

  // Each trade is reached from above, and then from below.
  count = search.suggest(house).size
  for step in 0..2 * count - 1 {
    whole = sorted_words(roomy.highlighted())
    is_whole = sorted_words(user.highlighted()) == whole
    expect user.read("").contains("press Space") == not is_whole
    expect sorted_words(user.read_trade()) == whole
    expect user.read("").contains(more_above) == not is_whole
    expect user.read("").contains("Not saved") == is_unsaved
    key = if step < count - 1 { down } else { up }
    _ = (user.press(key), roomy.press(key))
  }
}
