import ./fixtures { dinner_with_shopping, monday_chore, person, random_house }

test "the list has every job on each of its days, in order of time" {
  var house = Household(), milk = monday_chore("Milk", 6, 10)
  milk.jobs[0].schedule.days = [:monday, :friday]
  (ravi, dinner) = (house.add_person(person("Ravi")), house.add_chore(dinner_with_shopping()))
  house.give(dinner, ravi)
  house.rate(ravi, dinner, 0, 5)
  _ = house.add_chore(milk)

  expected = """
    Chores for the week of 28 December 2026

    Still unclaimed
      Milk

    Monday 28 December
      [ ] 06:00  UNCLAIMED - Milk (10 min)
      [ ] 10:00  Ravi - Buy: Okra, for Dinner (30 min)
      [ ] 19:00  Ravi - Dinner (60 min)

    Tuesday 29 December
      Nothing to do

    Wednesday 30 December
      Nothing to do

    Thursday 31 December
      Nothing to do

    Friday 1 January
      [ ] 06:00  UNCLAIMED - Milk (10 min)

    Saturday 2 January
      Nothing to do

    Sunday 3 January
      Nothing to do

    """
  expect text(house, Date { year: 2026, month: 12, day: 28 }) == expected
}

test "each day names every job's owner, and nothing else" (seed: u64) {
  house = random_house(seed, 6, 12)
  sections = text(house, Date { year: 2027, month: 1, day: 4 }).split_text("\n\n").list()
  for day in Day.all {
    section =
      sections.first_where(each => each.starts_with(day.title)) else panic("a day is missing")
    var count = 0
    for id, chore in house.chores {
      owner = house.owners.get(id).map(member => "{house.person(member).name}") else "UNCLAIMED"
      for job in chore.jobs.filter(each => each.schedule.days.has(day)) {
        expect section.contains("{week.clock_text(job.schedule.start)}  {owner} - {job.label()}")
        count += 1
      }
    }

    lines = section.lines().filter(line => line.contains("[ ]"))
    expect lines.size == count and lines.map(line => line.first_bytes(11)).is_sorted()
  }
}
