// The week's list, as plain text for the kitchen wall or the family's group chat. It has no ratings
// or loads, since it may leave the house.
import time { Date }
import ./chores { Turn }
import ./dates { day_and_month }
import ./household { Household }
import ./rota
import ./week { Day }

// A day whose date can't be written, after the year 9999, goes by its name alone.
fn heading(day: Day, monday: Date) -> Text {
  date = monday.plus_days(Int(day)) else return day.title
  "{day.title} {day_and_month(date)}"
}

fn start_text(house: Household, turn: Turn) -> Text {
  week.clock_text(house.job(turn).schedule.start)
}

fn job_text(house: Household, turn: Turn) -> Text {
  job = house.job(turn)
  parent = if job.kind is :doing { "" } else { ", for {house.chore(turn.chore).title()}" }
  "{job.label()}{parent} ({job.schedule.minutes} min)"
}

fn turn_line(house: Household, turn: Turn) -> Text {
  who: Text = match house.duty(turn) {
    :owner(id) => house.person(id).name
    :cover(id) => "{house.person(id).name} (cover)"
    :needs_cover => "NEEDS COVER"
    :unclaimed => "UNCLAIMED"
  }

  "[ ] {start_text(house, turn)}  {who} - {job_text(house, turn)}"
}

// Names a turn away from its place in the list.
pub fn turn_name(house: Household, turn: Turn) -> Text {
  "{dates.weekday(turn.day).short} {start_text(house, turn)}  {job_text(house, turn)}"
}

// Returns a line for each trip that touches the week, in order of leaving.
fn trip_lines(house: Household, monday: Date) -> List<Text> {
  span = dates.week_span(monday.day_number())
  var found = List<(Int, Text)>()
  for _, person in house.people {
    for trip in person.trips {
      if trip.touches(span) {
        found.push((trip.from, "{person.name} is away {trip.describe()}"))
      }
    }
  }

  found.sorted_by(((from, _)) => from).map(((_, line)) => line)
}

pub fn title(monday: Date) -> Text {
  "Chores for the week of {day_and_month(monday)} {monday.year}"
}

pub data Line { text: Text, turn: Turn? = none }

// Returns the lines below the title.
pub fn lines(house: Household, monday: Date) -> List<Line> {
  var list = List<Line>()
  away = trip_lines(house, monday)
  if not away.is_empty() { start_section(edit list, "Trips") }
  for line in away { list.push(Line { text: "  {line}" }) }

  unclaimed = house.chores_of(none)
  if not unclaimed.is_empty() { start_section(edit list, "Still unclaimed") }
  for id in unclaimed { list.push(Line { text: "  {house.chore(id).title()}" }) }

  for day in Day.all {
    start_section(edit list, heading(day, monday))
    turns = rota.turns_on(house, monday.day_number() + Int(day))
    if turns.is_empty() { list.push(Line { text: "  Nothing to do" }) }
    for turn in turns { list.push(Line { text: "  {turn_line(house, turn)}", turn }) }
  }

  list
}

fn start_section(edit list: List<Line>, name: Str) {
  list.push(Line { text: "" })
  list.push(Line { text: name })
}

pub fn text(house: Household, monday: Date) -> Text {
  var list = "{title(monday)}\n"
  for line in lines(house, monday) { list.add("{line.text}\n") }
  list
}
