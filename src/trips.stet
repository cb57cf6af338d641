// Dated absences, which come on top of a person's usual hours.
import time { Date }
import ./dates { Span }
import ./week

// A whole hour of some Date, counted from the start of 1970.
pub type DatedHour = Int where -719_528 * 24 <= it < 2_932_897 * 24

pub fn dated_hour(date: Date, hour: time.Hour) -> DatedHour { date.day_number() * 24 + hour }

// Its person is back at `until`.
pub data Trip { from: DatedHour, until: DatedHour } where from < until

pub fn Trip.touches(self, span: Span) -> Bool {
  span.overlaps(Span { from: @from * 60, until: @until * 60 })
}

pub fn hour_text(hour: DatedHour) -> Text {
  date = Date.from_day_number(hour.floor_div(24))
  "{dates.day_and_month(date)} {date.year} {week.clock_text(hour.floor_mod(24) * 60)}"
}

pub fn Trip.describe(self) -> Text { "from {hour_text(@from)} until {hour_text(@until)}" }

test "an hour is written as it was given" (date: Date, hour: time.Hour) {
  expect hour_text(dated_hour(date, hour))
    == "{date.day} {time.month_names[date.month - 1]} {date.year} {hour.zero_pad(2)}:00"
}
