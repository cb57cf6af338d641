import random
import ./fixtures { march }

test "an hour is written as it was given" (date: Date, hour: time.Hour) {
  expect dated_hour_text(dated_hour(date, hour))
    == "{date.day} {time.month_names[date.month - 1]} {date.year} {hour.zero_pad(2)}:00"
}

test "the turns that trips touch are counted as if minute by minute" (seed: u64) {
  var dice = random.new(seed)

  // This is near the day that's numbered 0, so that the numbers have both signs.
  away = List.filled_by(dice.below(5), _ => {
    from = dice.between(-300, 300)
    Trip { from, until: from + dice.between(1, if dice.chance(0.5) { 3 } else { 400 }) }
  })

  schedule = Schedule {
    days: dice.sample(Day.all, dice.between(1, 7)),
    start: dice.below(48) * 30,
    minutes: [1, 30, 31, 60, 1440][dice.below(5)],
  }

  today = dice.between(-15, 10)
  var expected = 0
  for day in today..31 {
    if not schedule.days.has(Day.all[Date.from_day_number(day).weekday() - 1]) { continue }
    start = day * 1440 + schedule.start
    for minute in start..start + schedule.minutes {
      if away.any(trip => trip.from <= minute.floor_div(60) < trip.until) {
        expected += 1
        break
      }
    }
  }

  expect count_touched(away, schedule, today) == expected
}

test "a trip through the whole calendar is counted" {
  (first, last) = (Date { year: 0, month: 1, day: 1 }, Date { year: 9999, month: 12, day: 31 })
  away = Trip { from: dated_hour(first, 0), until: dated_hour(last, 23) }
  daily = Schedule { days: Day.all.map(day => day), start: 0, minutes: 10 }
  expect count_touched([away, away], daily, march(1)) == last.day_number() - march(1) + 1
}
