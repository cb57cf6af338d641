test "days are read as words, lists and ranges" {
  expect parse_days("Weekends") == [:saturday, :sunday]
  expect parse_days(" thu, Monday th") == [:monday, :thursday]
  expect parse_days("sat-mon") == [:monday, :saturday, :sunday]
  expect parse_days("weekdays") == parse_days("mon-fri")
  expect parse_days("daily") == parse_days("wed-tue")
}

test "days that are missing or unclear are refused" {
  expect parse_days(each("", " , ", "t", "mon-", "mon - fri", "mon someday", "mon-tue-wed")) is none
}

test "any days read back as they were written" (chosen: [Bool; 7]) {
  days = Days.of(Day.all.filter(day => chosen[Int(day)])) else return
  expect parse_days(days_text(days)) == days
}

test "a time is read on either clock" {
  expect parse_clock("7") == 420
  expect parse_clock("19:30") == 1170
  expect parse_clock(" 7:30 PM") == 1170
  expect parse_clock("12am") == 0
  expect parse_clock("12:05pm") == 725
}

test "a time that's on neither clock is refused" {
  expect parse_clock(each("", "24", "7:60", "7:5", "7:", "-1", "13pm", "0am", "pm")) is none
}

test "any time reads back as it was written" (minute: MinuteOfDay) {
  expect parse_clock(week.clock_text(minute)) == minute
}

test "a job takes from a minute to a day" {
  expect parse_minutes(" 1440 ") == 1440
  expect parse_minutes(each("0", "1441", "-5", "1h", "99999999999999999999")) is none
}

test "nothing that's typed causes a panic" (text: Text) {
  _ = (parse_days(text), parse_clock(text), parse_minutes(text))
}

expect full_text(Schedule { days: [:monday, :tuesday, :wednesday], start: 390, minutes: 45 })
  == "Mon-Wed 06:30, 45 min"

test "a date is read by its month's name, or with its year first" {
  typed = each("12 March 2027", " 12  mar 2027 ", "12-MAR-2027", "2027-03-12", "2027-3-12")
  expect parse_date(typed) == Date { year: 2027, month: 3, day: 12 }
}

test "a date that could mean several days isn't guessed at" {
  typed = each("", "12 March", "12 March 27", "12 ma 2027", "12-03-2027", "1 March 2027 x")
  expect parse_date(typed) fails :unreadable
}

test "an impossible date is told from one that can't be read" {
  typed = each("30 February 2027", "29 feb 2027", "0 May 2027", "2027-13-01")
  expect parse_date(typed) fails :no_such_day
}

test "any date is read as it's written" (date: Date) {
  expect parse_date("{date}") == date
  expect parse_date("{date.day} {time.month_names[date.month - 1]} {date.year.zero_pad(4)}") == date
}
