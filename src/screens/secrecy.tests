// Nobody else is shown my ratings. These tests press the same keys in two households that differ
// only in other people's ratings, and expect the same screens.
import random
import ../chores { Card }
import ../fixtures { pin_of, random_house }
import ../household { Household }
import ../people { PersonId }
import ../rota
import ./driver { Driver, down, escape, go_away, left, right, up }

fn rating_of(house: Household, person: PersonId, card: Card) -> Int? {
  house.job_at(card).rating_by(person)
}

fn rated_cards(house: Household, person: PersonId) -> List<Card> {
  house.cards(house.chores.keys()).filter(card => rating_of(house, person, card) is not none)
}

// Changes everyone's ratings but the viewer's. The loads are on show, so those stay as they were.
fn with_other_ratings(house: Household, viewer: PersonId, seed: u64) -> Household {
  var twin = copy house, dice = random.new(seed)
  for person in house.people.keys().filter(other => other != viewer) {
    rated = rated_cards(house, person)
    for card in rated { twin.rate(person, card, dice.between(1, 5)) }
    owned = rated.filter(card => house.owners.get(card.chore) == person)
    for at, card in owned {
      rating = rating_of(house, person, owned[(at + 1) % owned.size]) else panic("it's rated")
      twin.rate(person, card, rating)
    }
  }

  twin
}

type Twins { first: Driver, second: Driver, viewer_pin: Text }

fn Twins.new(seed: u64, people_count: Size, chore_count: Size, size: (Int, Int)) -> Twins {
  house = random_house(seed, people_count, chore_count)
  viewer = house.people.keys()[0]
  Twins {
    first: Driver(house, size),
    second: Driver(with_other_ratings(house, viewer, seed), size),
    viewer_pin: pin_of(viewer),
  }
}

fn Twins.have_same_loads(self) -> Bool {
  (first, second) = (@first.house(), @second.house())
  first.people.all((person, _) => first.load(person) == second.load(person))
}

// A trip or a cover can make a week's loads differ, though the board's agree.
fn Twins.show_different_week_loads(self) -> Bool {
  some(:week(sheet)) = @first.state.dialog else return false
  monday = sheet.monday.day_number()
  rota.week_loads(@first.house(), monday) != rota.week_loads(@second.house(), monday)
}

fn Twins.press(edit self, keys: Str) { _ = (@first.press(keys), @second.press(keys)) }

fn Twins.look_alike(edit self) -> Bool { @first.styled_screen() == @second.styled_screen() }

fn Twins.expect_alike_after_each(edit self, presses: [Str]) {
  for keys in presses {
    @press(keys)
    expect @look_alike()
  }
}

test "no lane, job or dialog shows anyone else's ratings" {
  set_time_limit(120s)
  (people_count, chore_count, size) = each((2, 6, (80, 24)), (7, 16, (170, 40)), (20, 24, (80, 24)))
  var twins = Twins(1, people_count, chore_count, size)
  house = twins.first.house()
  expect house != twins.second.house() and twins.have_same_loads()

  twins.expect_alike_after_each(["", "?", escape, "w", down, right, "\r", escape, escape])
  for lane in house.lanes() {
    for card in house.cards(lane.chores) {
      twins.first.state.board.select(card)
      twins.second.state.board.select(card)
      twins.expect_alike_after_each(["", "e", "\r\r\r\r", "x", escape])
      twins.expect_alike_after_each([" ", right, escape, "  "])
    }

    // The viewer's PIN opens only their own ratings. In any other lane it's a wrong one.
    twins.expect_alike_after_each(["h", "\r", "n", "\r", "X", escape, "o", "a", escape])
    twins.expect_alike_after_each(["r", "{twins.viewer_pin}\r", escape, right])
  }

  expect twins.first.house() == house
}

// This leaves out t and f, since the trades and the cover that are found do depend on ratings.
const gestures: List<Text> = [up, down, right, left, right.repeat(3), escape]
  + ["\r", " ", "?", "w", "e", "h", "n", "x", "X", "r", "p", "s", "c", "a", "d", "y", "3"]
  + ["r1000\r", "r\x12", "r\x129999\r9999\r", "aLina\r", "pMenu\rwed\r2\r5\r", "o", "u", go_away]

type PeopleCount = Int where 2 <= it <= 12

test "whatever is pressed, other people's ratings show only through their loads" (
  seed: u64,
  people_count: PeopleCount,
) {
  var twins = Twins(seed, people_count, 2 * people_count, (80, 24)), dice = random.new(seed)
  for _ in 0..40 {
    // Without Escape, most keys would be typed into the first form that was opened.
    twins.press(if dice.chance(0.25) { escape } else { gestures[dice.below(gestures.size)] })

    // A load that changes can give a rating away, as NOTES.md says.
    if not twins.have_same_loads() { return }
    expect twins.look_alike() or twins.show_different_week_loads()
  }
}
