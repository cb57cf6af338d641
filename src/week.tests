fn home_only_at(hours: [Int]) -> HomeHours {
  var home = HomeHours {}
  for hour in hours { home.is_home[hour] = true }
  home
}

test "a job that ends on the hour doesn't need the next one, but a minute more does" {
  home = home_only_at([7])
  expect home.first_hour_away(Schedule { days: [:monday], start: 450, minutes: 30 }) is none
  expect home.first_hour_away(Schedule { days: [:monday], start: 450, minutes: 31 }) == 8
}

test "a person has to be home on each of a job's days" {
  tiffins = Schedule { days: [:monday, :wednesday], start: 420, minutes: 20 }
  expect home_only_at([7]).first_hour_away(tiffins) == 55
  expect home_only_at([7, 55]).first_hour_away(tiffins) is none
}

test "a job late on Sunday runs into Monday" {
  tanker = Schedule { days: [:sunday], start: 23 * 60 + 30, minutes: 60 }
  expect home_only_at([167]).first_hour_away(tanker) == 0
  expect home_only_at([167, 0]).first_hour_away(tanker) is none
}

fn minutes_taken(schedule: Schedule) -> Set<Int> {
  var taken = Set<Int>()
  for day in schedule.days {
    for minute in 0..schedule.minutes {
      taken.add((Int(day) * 1440 + schedule.start + minute) % 10080)
    }
  }

  taken
}

test "two jobs overlap if they share a minute" (first: Schedule, second: Schedule) {
  expect first.overlaps(second) == minutes_taken(first).has_any(minutes_taken(second))
}

test "a job may start as another ends, even across the end of the week" {
  late = Schedule { days: [:sunday], start: 23 * 60, minutes: 90 }
  start = each(29, 30)
  early = Schedule { days: [:monday], start, minutes: 10 }
  expect late.overlaps(early) == (start == 29) and early.overlaps(late) == (start == 29)
}

expect hour_text(55) == "Wed 07:00"
expect hour_text(167) == "Sun 23:00"
