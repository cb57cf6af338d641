import extra/tui
import ../schedule_text
import ../fixtures {
  march_date, monday_chore, named, overlaps_in_lane, random_house, rated_house, trip,
}
import ./driver { Driver, escape, words_of }

test "a trade says who gains, and is made only at Enter" {
  house = rated_house([[5, 1], [3, 3]], [0, 1])
  var user = Driver(house)
  lines = user.press("t").lines().map(line => words_of(line))
  expect lines.any(line => line.contains("Ravi gives Dishes, takes Laundry lighter"))
  expect lines.any(line => line.contains("Padma gives Laundry, takes Dishes no change"))
  _ = user.press(escape)
  expect user.house() == house

  expect user.press("t\r").contains("Traded: Dishes to Padma, Laundry to Ravi.")
  expect user.house() == rated_house([[5, 1], [3, 3]], [1, 0])
  expect user.press("t").contains("No trade")
}

test "a trade lists all that each person would take" {
  house = rated_house([[5, 1, 1], [2, 2, 5], [5, 5, 4]], [0, 1, 2])
  words = words_of(Driver(house).press("t"))
  expect words.contains("Ravi gives Dishes, takes Laundry + Milk lighter")
  expect words.contains("Padma gives Laundry, takes Dishes no change")
  expect words.contains("Arjun gives Milk, takes nothing lighter")
}

test "a trade says which of two chores with the same name is meant" {
  var house = rated_house([[5, 1, 1], [1, 5, 5]], [0, 0, 1])
  for id in house.chores.keys()[..2] {
    var chore = copy house.chore(id)
    chore.jobs[0].title = "Dishes"
    house.update_chore(id, chore)
  }

  var user = Driver(house)
  expect user.press("t").contains("gives Dishes (Mon 00:00), takes Milk")
  expect user.press("\r").contains("Traded: Dishes (Mon 00:00) to Padma, Milk to Ravi.")
}

test "a trade tells apart people whose names begin alike" {
  var house = rated_house([[5, 1], [1, 5]], [0, 1])
  house.rename(house.people.keys()[0], "Venkata Lakshmi")
  house.rename(house.people.keys()[1], "Venkata Lakshman")
  words = words_of(Driver(house).press("t"))
  expect words.contains("Venkata Lakshmi gives Dishes")
  expect words.contains("Venkata Lakshman gives Laundry")
}

test "no shared screen tells how much someone would gain" {
  keys = each("", "{driver.right} {driver.right}", "t")
  expect Driver(rated_house([[5, 1], [1, 3]], [0, 1])).press(keys)
    == Driver(rated_house([[5, 4], [2, 3]], [0, 1])).press(keys)
}

// Draws the dialog without the board, whose loads would show around it.
fn offer_screen(trade: Trade, house: Household) -> tui.Frame {
  var session = ui.Session.new((200, 20)), offers = Offers { suggested: [trade] }
  var state = Board(house)
  session.render((edit provider) => with ui.View = edit provider {
    _ = offers.show(edit state, march_date(1), save_problem: none)
  })
}

// Changes every rating that it can, while the trade still lightens the same people's loads.
fn with_other_ratings(house: Household, trade: Trade) -> Household {
  var twin = copy house
  after = outcome(trade, house)
  for person in house.people.keys() {
    is_lighter = after.load(person) < house.load(person)
    for id in house.chores.keys() {
      gives = trade.handovers.any(each => each.chore == id and each.from == person)
      takes = trade.handovers.any(each => each.chore == id and each.to == person)
      if (gives or takes) and not is_lighter { continue }
      for card in house.cards([id]) {
        rating = house.job_at(card).rating_by(person) else continue
        twin.rate(person, card, if gives { 5 } else if takes { 1 } else { rating % 5 + 1 })
      }
    }
  }

  twin
}

test "a trade looks the same, however much each person gains" {
  (people_count, chore_count) = each((3, 10), (7, 16), (20, 24))
  house = random_house(1, people_count, chore_count)
  suggested = search.suggest(house)
  expect suggested.size >= 3
  for trade in suggested {
    expect offer_screen(trade, house).runs()
      == offer_screen(trade, with_other_ratings(house, trade)).runs()
  }
}

test "it says whose ratings are missing" {
  expect Driver(rated_house([[5, 1], [0, 3]], [0, 1])).press("t").contains("rating: Padma.")
}

test "two jobs at once are pointed out, before a trade and after it" {
  var house = rated_house([[5, 1], [1, 5]], [0, 1])
  house.give(house.add_chore(monday_chore("Milk", 1)), house.people.keys()[0])
  var user = Driver(house)
  expect not user.press(driver.right).contains("!")
  expect user.press("t").contains("Ravi's Laundry would overlap Milk.")
  expect user.press("\r").contains("! Mon 01:00")
  expect user.press(driver.up).contains("this job overlaps Milk")
}

test "with no covers, a trade warns of each job that would overlap another in its lane" (
  seed: u64,
) {
  house = random_house(seed, 4, 8)
  for trade in search.suggest(house) {
    (screen, after) = (offer_screen(trade, house).text(), outcome(trade, house))
    for handover in trade.handovers {
      for job in house.chore(handover.chore).jobs {
        warning = "{house.person(handover.to).name}'s {job.label()} would overlap"
        expect screen.contains(warning) == overlaps_in_lane(after, handover.chore, job)
      }
    }
  }
}

// Gives the people names that begin alike, and the chores just two titles between them.
fn with_alike_names(take house: Household) -> Household {
  for id in house.people.keys() { house.rename(id, "Mohammed Abdul {Int(id)}") }
  for id in house.chores.keys() {
    var chore = copy house.chore(id)
    chore.jobs[0].title = if Int(id) % 2 == 0 { "Dishes" } else { "Milk" }
    house.update_chore(id, chore)
  }

  house
}

test "who gives up which chore can be read from a trade, however alike the names are" (seed: u64) {
  house = with_alike_names(random_house(seed, 4, 8))
  for trade in search.suggest(house) {
    lines = offer_screen(trade, house).text().lines().map(line => words_of(line))
    for handover in trade.handovers {
      giver = "{house.person(handover.from).name} gives"
      time = schedule_text.start_text(house.chore(handover.chore).jobs[0].schedule)
      expect lines.any(line => line.cut_text("takes").0.contains(time) and line.contains(giver))
    }
  }
}

test "a trade says how many turns each taker would miss, from today on" {
  var house = rated_house([[5, 1], [1, 5]], [0, 1])
  house.add_trip(named(house, "Padma"), trip(1, 0, 22, 1))
  var user = Driver(house)
  screen = user.press("t")
  expect screen.contains("Padma would miss 4 turns of Dishes") and screen.count("would miss") == 1
  user.today = march_date(22)
  expect user.press("").contains("Padma would miss 1 turn of Dishes")
  user.today = march_date(23)
  expect not user.press("").contains("would miss")
}
