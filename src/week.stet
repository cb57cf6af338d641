// The repeating week: when a job is done, and when a person is home.

pub table Day | short: Str | title: Str {
  monday      | "Mon"      | "Monday"
  tuesday     | "Tue"      | "Tuesday"
  wednesday   | "Wed"      | "Wednesday"
  thursday    | "Thu"      | "Thursday"
  friday      | "Fri"      | "Friday"
  saturday    | "Sat"      | "Saturday"
  sunday      | "Sun"      | "Sunday"
}

pub const hours_in_week = 7 * 24
pub const minutes_in_day = 24 * 60

// An hour of the week, counted from the midnight that begins Monday.
pub type Hour = Int where 0 <= it < hours_in_week

pub type MinuteOfDay = Int where 0 <= it < minutes_in_day

// A job that took over a day would run into its own next turn.
pub type Minutes = Int where 1 <= it <= minutes_in_day

pub type Days = List<Day> where 1 <= it.size <= 7

// A job is done at the same time on each of its days. It may run past midnight, and from Sunday
// into Monday.
pub data Schedule { days: Days, start: MinuteOfDay, minutes: Minutes }

pub fn Schedule.weekly_minutes(self) -> Int { @days.size * @minutes }

pub fn Schedule.overlaps(self, other: Schedule) -> Bool {
  minutes_in_week = 7 * minutes_in_day
  @days.any(day => other.days.any(other_day => {
    days_later = Int(other_day) - Int(day)
    starts_after = (days_later * minutes_in_day + other.start - @start).floor_mod(minutes_in_week)
    starts_after < @minutes or starts_after + other.minutes > minutes_in_week
  }))
}

pub data HomeHours { is_home: [Bool; hours_in_week] = [false; hours_in_week] }

// The minute is counted from the start of `day`, and may fall in the next day.
pub spec fn is_home_at(home: HomeHours, day: Day, minute: Int) -> Bool {
  home.is_home[(Int(day) * 24 + minute / 60).floor_mod(168)]
}

// This goes minute by minute, where the code goes hour by hour.
pub spec fn is_home_throughout(home: HomeHours, schedule: Schedule) -> Bool {
  every day in schedule.days {
    every minute in schedule.start..schedule.start + schedule.minutes {
      is_home_at(home, day, minute)
    }
  }
}

// Returns an hour that the job needs some of and the person is away for, if there is one.
pub fn HomeHours.first_hour_away(self, schedule: Schedule) -> Hour? {
  claim (result is none) == is_home_throughout(self, schedule)
  claim if result is some(hour) { not @is_home[hour] }

  for day in schedule.days {
    if @first_hour_away_on(day, schedule) is some(hour) { return hour }
  }

  none
}

// The same, for just the turn that starts on this day.
pub fn HomeHours.first_hour_away_on(self, day: Day, schedule: Schedule) -> Hour? {
  claim (result is none) == every minute in schedule.start..schedule.start + schedule.minutes {
    is_home_at(self, day, minute)
  }

  claim if result is some(hour) { not @is_home[hour] }

  for hour_of_day in schedule.start / 60..(schedule.start + schedule.minutes).ceil_div(60) {
    hour = (Int(day) * 24 + hour_of_day) % hours_in_week
    spec first_minute = max(schedule.start, hour_of_day * 60)
    prove is_home_at(self, day, first_minute) == @is_home[hour]
    if not @is_home[hour] { return hour }
  }

  none
}

pub fn clock_text(minute: MinuteOfDay) -> Text {
  "{(minute / 60).zero_pad(2)}:{(minute % 60).zero_pad(2)}"
}

pub fn hour_text(hour: Hour) -> Text { "{Day.all[hour / 24].short} {clock_text(hour % 24 * 60)}" }
