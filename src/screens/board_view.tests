import ../fixtures {
  march_date, monday_chore, overlaps_in_lane, random_house, rated_house, sample_without, trip,
}
import ../sample
import ./driver { Driver, down, left, right, up, words_of }

test "everyone's load and the unclaimed chores are in view from every lane" {
  house = sample.family()
  var user = Driver(house)
  for id, person in house.people {
    screen = user.press(right)
    expect screen.contains("▸ {person.name}") and screen.contains("Load {house.load(id)}")
    expect screen.contains("Water tanker") and screen.contains("Bathrooms")
    expect house.people.all((other, _) => screen.contains(" {house.load(other)} ■"))
  }

  expect user.press(right).contains("▸ Unclaimed") and user.press(left).contains("▸ Arjun")
}

// Returns which lane of the page each appearance of the text is in.
fn lanes_showing(screen: Str, text: Str) -> List<Int> {
  lines = screen.lines()
  top = lines.find_where(line => line.starts_with("╭")) else panic("the lanes have a top")
  bottom = lines.find_where(line => line.starts_with("╰")) else panic("the lanes have a bottom")
  lines[top..bottom].filter_map(line => {
    (before, some(_)) = line.cut_text(text) else return none
    some(lines[top].char_list()[..before.char_count()].count(char => char == '╮'))
  })
}

test "each job is drawn once, under its owner's name or under Unclaimed" {
  house = random_house(u64(each(0..3)), each(1, 5, 9), 14)
  var user = Driver(house, (80, 100))
  for _ in house.people.keys() {
    screen = user.press(right)
    for id, chore in house.chores {
      owner = lane_name(house, house.owners.get(id))
      for job in chore.jobs {
        expect lanes_showing(screen, job.title) == lanes_showing(screen, owner)
      }
    }

    expect lanes_showing(screen, "Unclaimed") == [0] and lanes_showing(screen, "▸ Kin").size == 1
  }
}

test "each load is beside its owner's name" {
  words = words_of(Driver(sample.family()).press(""))
  for load in ["Nanamma 735", "Thatha 600", "Lakshmi 2430", "Suresh 1395", "Arjun 560"] {
    expect words.contains("{load} ■")
  }
}

test "long names are shown in full beside their loads, unless that would hide a load" {
  count = each(2, 12, 20)
  var house = random_house(1, count, 0)
  for id in house.people.keys() { house.rename(id, "Mohammed Abdul {Int(id) + 1}") }
  words = Driver(house).press("").cut_text("╭").0.words().list()
  expect words.count(word => word == "0") == count
  if count <= 12 {
    expect house.people.all((_, person) => words.join(" ").contains("{person.name} 0"))
  }
}

test "planning and shopping are nested under their chore" {
  screen = Driver(sample.family(), (80, 30)).press("")
  expect screen.contains("├ Plan: Menu") and screen.contains("└ Buy: Veg")
}

test "shopping that's at the same time as its own chore is marked" {
  screen = Driver(rated_house([[3]], [0])).press("{right}sSoap\rmon\r0:30\r10\r")
  expect screen.contains("! Mon 00:00") and screen.contains("! Mon 00:30")
}

test "the mark is on the shopping that overlaps, and not on its chore's time" {
  screen = Driver(rated_house([[3, 3]], [0, 0])).press("{right}sSoap\rmon\r1:30\r10\r")
  expect screen.contains("! Mon 01:00") and screen.contains("! Mon 01:30")
  expect not screen.contains("! Mon 00:00")
}

test "with no covers, a job's time is marked just when its lane has another job then" (seed: u64) {
  house = random_house(seed, 2, 6)
  screen = Driver(house, (60, 50)).press("")
  lines = screen.lines()
  for id, chore in house.chores {
    for job in chore.jobs {
      [lane] = lanes_showing(screen, job.title) else panic("each job is drawn once")
      row = lines.find_where(line => line.contains(job.title)) else panic("it's drawn")
      time = lines[row + 1].char_list()[20 * lane..20 * (lane + 1)]
      expect time.has('!') == overlaps_in_lane(house, id, job)
    }
  }
}

test "a load that leaves out an unrated job says so" {
  expect Driver(rated_house([[2, 0]], [0, 0])).press("").contains("Load 120+?")
}

test "every chore in a long lane can be reached" {
  var house = Household()
  for number in 0..30 { _ = house.add_chore(monday_chore("Chore {number}", 6)) }
  var user = Driver(house)
  expect user.press(up).contains("of 30 jobs")
  for number in 0..30 {
    expect user.highlighted() == "Chore {number}"
    _ = user.press(down)
  }

  expect user.press("").contains("Chore 29 · Mon 06:00, 60 min")
}

test "a screen of any size can be drawn" (columns: u8, rows: u8) {
  _ = Driver(rated_house([[2, 0], [1, 1]], [0, 0]), (Int(columns), Int(rows)))
    .press("{right}{down}")
}

test "the board counts the turns that need cover this week and next" {
  var user = Driver(sample_without("Lakshmi"))
  expect user.press("").contains("5 turns need cover: 0 this week, 5 next")
  user.today = march_date(each(8, 14))
  expect user.press("").contains("5 turns need cover: 5 this week, 0 next")
  user.today = each(march_date(15), Date { year: 2027, month: 2, day: 28 })
  expect not user.press("").contains("cover")
}

test "a trip that ends in the week's first hour is counted" {
  var house = rated_house([[3, 3]], [0, 0])
  house.add_trip(house.people.keys()[0], trip(1, 0, 1, 1))
  expect Driver(house).press("").contains("1 turn needs cover: 1 this week, 0 next")
}
