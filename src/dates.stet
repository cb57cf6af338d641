// Dates and times by the wall clock, on which every day has 24 hours.
import time { Date }
import ./week { Day, Schedule, minutes_in_day }

// A day, counted from 1 January 1970. This reaches further than a Date, since the last week of the
// year 9999 does.
pub type DayNumber = Int where -3_000_000 <= it <= 3_000_000

pub fn weekday(day: DayNumber) -> Day { Day.all[(day + Int(Day.thursday)).floor_mod(7)] }

// A stretch of minutes, counted from the start of 1970. It doesn't include `until`.
pub data Span { from: Int, until: Int }

pub fn Span.overlaps(self, other: Span) -> Bool { @from < other.until and other.from < @until }

// Returns when a job would be done, if it started on this day.
pub fn job_span(schedule: Schedule, day: DayNumber) -> Span {
  from = day * minutes_in_day + schedule.start
  Span { from, until: from + schedule.minutes }
}

pub fn week_span(monday: DayNumber) -> Span {
  Span { from: monday * minutes_in_day, until: (monday + 7) * minutes_in_day }
}

pub fn day_and_month(date: Date) -> Text { "{date.day} {time.month_names[date.month - 1]}" }

test "a day's name agrees with the calendar" (date: Date) {
  expect Int(weekday(date.day_number())) == date.weekday() - 1
}
