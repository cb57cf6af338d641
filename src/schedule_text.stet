// Schedules and dates as people type and read them.
import time { Date }
import ./week { Day, Days, MinuteOfDay, Minutes, Schedule }

// Reads days such as "daily", "weekends", "mon, thu" or "fri-mon". Each is listed once, in order.
pub fn parse_days(text: Str) -> Days? {
  var chosen = Set<Day>()
  typed = text.lower_ascii().replace(",", " ")
  for word in typed.words() {
    (first, last) = try parse_range(word)
    for offset in 0..=(Int(last) - Int(first)).floor_mod(7) {
      chosen.add(Day.all[(Int(first) + offset) % 7])
    }
  }

  Days.of(Day.all.filter(day => chosen.has(day)))
}

fn parse_range(word: Str) -> (Day, Day)? {
  match word {
    "daily" => (:monday, :sunday)
    "weekdays" => (:monday, :friday)
    "weekends" => (:saturday, :sunday)
    else => {
      (first, last) = word.cut('-')
      (try parse_day(first), try parse_day(last else first))
    }
  }
}

// Two letters are enough to tell the days apart.
fn parse_day(word: Str) -> Day? {
  Day.all.first_where(day => word.size >= 2 and day.name.starts_with(word))
}

// Reads a time such as "7", "19:30" or "7:30 pm".
pub fn parse_clock(text: Str) -> MinuteOfDay? {
  typed = text.trim().lower_ascii()
  twelve_hour_time = typed.strip_suffix("am") else typed.strip_suffix("pm")
  (hour_digits, after_colon) = (twelve_hour_time else typed).trim().cut(':')
  minute_digits = after_colon else "00"
  hour = try hour_digits.parse_digits(10)
  minute = try minute_digits.parse_digits(10)
  if hour > 23 or minute > 59 or minute_digits.size != 2 { return none }
  if twelve_hour_time is none { return MinuteOfDay.of(hour * 60 + minute) }
  if not 1 <= hour <= 12 { return none }
  MinuteOfDay.of((hour % 12 + if typed.ends_with("pm") { 12 } else { 0 }) * 60 + minute)
}

pub fn parse_minutes(text: Str) -> Minutes? { Minutes.of(try text.trim().parse_digits(10)) }

pub type DateProblem = unreadable | no_such_day

// Reads a date such as "12 March 2027", "12 mar 2027" or "2027-03-12". The year is never guessed,
// since a trip may be past.
pub fn parse_date(text: Str) -> Date {
  (year, month, day) = date_parts(text.trim().lower_ascii()) else fail DateProblem.unreadable
  Date.of(year, month, day) else fail DateProblem.no_such_day
}

fn date_parts(typed: Str) -> (Int, Int, Int)? {
  (year, month, day) = match typed.replace("-", " ").words().list() {
    [first, second, third] if first.size == 4 =>
      (first.parse_digits(10), second.parse_digits(10), third.parse_digits(10))
    [first, second, third] if third.size == 4 =>
      (third.parse_digits(10), parse_month(second), first.parse_digits(10))
    else => return none
  }

  (try year, try month, try day)
}

// Three letters are enough to tell the months apart.
fn parse_month(word: Str) -> Int? {
  at = time.month_names.find_where(name => word.size >= 3 and name.lower_ascii().starts_with(word))
  (try at) + 1
}

// Writes days in a form that `parse_days` reads.
pub fn days_text(days: Days) -> Text {
  if days.size == 7 { return "Daily" }
  is_unbroken = every at in 1..days.size { Int(days[at]) == Int(days[at - 1]) + 1 }
  if is_unbroken and days.size > 2 { return "{days[0].short}-{days[days.size - 1].short}" }
  days.map(day => day.short).join(",")
}

pub fn start_text(schedule: Schedule) -> Text {
  "{days_text(schedule.days)} {week.clock_text(schedule.start)}"
}

pub fn full_text(schedule: Schedule) -> Text { "{start_text(schedule)}, {schedule.minutes} min" }
