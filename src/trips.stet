// Dated absences, which come on top of a person's usual hours.
import time { Date }
import ./dates { DayNumber, Span }
import ./week { Day, Schedule, minutes_in_day }

// A whole hour of some Date, counted from the start of 1970.
pub type DatedHour = Int where -719_528 * 24 <= it < 2_932_897 * 24

pub fn dated_hour(date: Date, hour: time.Hour) -> DatedHour { date.day_number() * 24 + hour }

// Its person is back at `until`.
pub data Trip { from: DatedHour, until: DatedHour } where from < until

pub fn Trip.touches(self, span: Span) -> Bool {
  span.overlaps(Span { from: @from * 60, until: @until * 60 })
}

// Counts a job's turns, from this day on, that any of the trips touch. A trip may last for
// thousands of years, so this doesn't go day by day.
pub fn count_touched(trips: [Trip], schedule: Schedule, first_day: DayNumber) -> Int {
  var count = 0, uncounted_from = first_day
  for trip in trips.sorted_by(each => each.from) {
    // A turn that starts on a day from `first`, and before `end`, has a minute in this trip.
    reaches_trip =
      (trip.from * 60 - schedule.start - schedule.minutes).floor_div(minutes_in_day) + 1
    first = max(reaches_trip, uncounted_from)
    end = (trip.until * 60 - schedule.start).ceil_div(minutes_in_day)
    if end <= first { continue }
    for day in Day.all.filter(each => schedule.days.has(each)) {
      first_turn = first + (Int(day) - Int(dates.weekday(first))).floor_mod(7)
      count += (end - first_turn + 6) / 7
    }

    uncounted_from = end
  }

  count
}

pub fn dated_hour_text(hour: DatedHour) -> Text {
  date = Date.from_day_number(hour.floor_div(24))
  "{dates.day_and_month(date)} {date.year} {week.clock_text(hour.floor_mod(24) * 60)}"
}

pub fn Trip.describe(self) -> Text {
  "from {dated_hour_text(@from)} until {dated_hour_text(@until)}"
}
