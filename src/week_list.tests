import ./chores { Card }
import ./fixtures {
  dinner_with_shopping, listed, march_date, monday_chore, named, person, random_house,
  sample_without, trip,
}
import ./sample

test "the list has every job on each of its days, in order of time" {
  var house = Household(), milk = monday_chore("Milk", 6, 10)
  milk.jobs[0].schedule.days = [:monday, :friday]
  (ravi, dinner) = (house.add_person(person("Ravi")), house.add_chore(dinner_with_shopping()))
  house.give(dinner, ravi)
  house.rate(ravi, Card { chore: dinner, job: 0 }, 5)
  _ = house.add_chore(milk)

  expected = """
    Chores for the week of 28 December 2026

    Still unclaimed
      Milk

    Monday 28 December
      [ ] 06:00  UNCLAIMED - Milk (10 min)
      [ ] 10:00  Ravi - Buy: Okra, for Dinner (30 min)
      [ ] 19:00  Ravi - Dinner (60 min)

    Tuesday 29 December
      Nothing to do

    Wednesday 30 December
      Nothing to do

    Thursday 31 December
      Nothing to do

    Friday 1 January
      [ ] 06:00  UNCLAIMED - Milk (10 min)

    Saturday 2 January
      Nothing to do

    Sunday 3 January
      Nothing to do

    """
  expect text(house, Date { year: 2026, month: 12, day: 28 }) == expected
}

test "each day names every job's owner, and nothing else" (seed: u64) {
  house = random_house(seed, 6, 12)
  sections = text(house, Date { year: 2027, month: 1, day: 4 }).split_text("\n\n").list()
  for day in Day.all {
    section =
      sections.first_where(each => each.starts_with(day.title)) else panic("a day is missing")
    var count = 0
    for id, chore in house.chores {
      owner = house.owners.get(id).map(member => "{house.person(member).name}") else "UNCLAIMED"
      for job in chore.jobs.filter(each => each.schedule.days.has(day)) {
        expect section.contains("{week.clock_text(job.schedule.start)}  {owner} - {job.label()}")
        count += 1
      }
    }

    lines = section.lines().filter(line => line.contains("[ ]"))
    expect lines.size == count and lines.map(line => line.first_bytes(11)).is_sorted()
  }
}

test "the turns that the wedding keeps Lakshmi from need cover, and no others change" {
  house = sample_without("Lakshmi")
  expect listed(house, 8, "NEEDS COVER") == [
    "Fri 19:00  NEEDS COVER - Cook dinner (50 min)",
    "Sat 07:00  NEEDS COVER - Pack tiffins (40 min)",
    "Sat 17:00  NEEDS COVER - Plan: Menu, for Cook dinner (20 min)",
    "Sat 19:00  NEEDS COVER - Cook dinner (50 min)",
    "Sun 08:00  NEEDS COVER - Buy: Veg, for Cook dinner (60 min)",
  ]

  expect listed(house, 8, "[ ]").map(line => line.replace("NEEDS COVER", "Lakshmi"))
    == listed(sample.family(), 8, "[ ]")
  other_week = march_date(each(1, 15))
  expect text(house, other_week) == text(sample.family(), other_week)
}

test "the list starts with the trips that touch its week" {
  var house = sample_without("Lakshmi")
  for away in [trip(1, 0, 8, 0), trip(1, 0, 8, 1), trip(14, 23, 20, 0), trip(15, 0, 16, 0)] {
    house.add_trip(named(house, "Arjun"), away)
  }

  expect text(house, march_date(8)).starts_with("""
    Chores for the week of 8 March 2027

    Trips
      Arjun is away from 1 March 2027 00:00 until 8 March 2027 01:00
      Lakshmi is away from 12 March 2027 19:00 until 14 March 2027 18:00
      Arjun is away from 14 March 2027 23:00 until 20 March 2027 00:00

    Still unclaimed
    """)
}

test "a turn that runs into a trip in the next week needs cover in its own" {
  var house = sample.family(), late = monday_chore("Lock up", 0)
  late.jobs[0].schedule = week.Schedule { days: [:sunday], start: 23 * 60 + 30, minutes: 60 }
  arjun = named(house, "Arjun")
  house.give(house.add_chore(late), arjun)
  house.add_trip(arjun, trip(15, 0, 15, 1))
  expect listed(house, 8, "NEEDS COVER") == ["Sun 23:30  NEEDS COVER - Lock up (60 min)"]
  expect listed(house, 15, "Arjun is away").size == 1
  expect listed(house, 15, "NEEDS COVER").is_empty()
}

test "the last week of the calendar has all its days" {
  list = text(sample.family(), Date { year: 9999, month: 12, day: 27 })
  expect list.contains("\nSunday\n") and list.count("Cook dinner (50 min)") == 7
}
