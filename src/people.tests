import ./fixtures { march, person, trip }

// It's done on Sundays, and runs half an hour into Monday.
const late_job = Schedule { days: [:sunday], start: 23 * 60 + 30, minutes: 60 }

fn traveller(away: Trip) -> Person { Person { ..person("Arjun"), trips: [away] } }

test "a trip keeps someone from a turn if it includes any minute of it" {
  away = each(trip(14, 23, 15, 0), trip(15, 0, 15, 1), trip(8, 0, 20, 0))
  expect not traveller(away).is_in(late_job, march(14))
  expect traveller(away).is_in(late_job, march(21))
}

test "someone is in until they leave, and from when they're back" {
  on_the_hour = Schedule { days: [:sunday], start: 18 * 60, minutes: 60 }
  expect traveller(each(trip(12, 0, 14, 18), trip(14, 19, 15, 0))).is_in(on_the_hour, march(14))
}

test "only the usual hours of that one turn count" {
  daily = Schedule { ..late_job, days: [:saturday, :sunday] }
  arjun = person("Arjun", away: [0])
  expect arjun.is_in(daily, march(13)) and not arjun.is_in(daily, march(14))
}
