// The week's list, as plain text for the kitchen wall or the family's group chat. It has no ratings
// or loads, since it may leave the house.
import time { Date }
import ./chores { Turn }
import ./dates { day_and_month }
import ./household { Household }
import ./rota
import ./week { Day }

// A day whose date can't be written, after the year 9999, goes by its name alone.
fn heading(day: Day, monday: Date) -> Text {
  date = monday.plus_days(Int(day)) else return day.title
  "{day.title} {day_and_month(date)}"
}

fn turn_line(house: Household, turn: Turn) -> Text {
  who: Text = match house.duty(turn) {
    :owner(id) => house.person(id).name
    :cover(id) => "{house.person(id).name} (cover)"
    :needs_cover => "NEEDS COVER"
    :unclaimed => "UNCLAIMED"
  }

  job = house.job(turn)
  parent = if job.kind is :doing { "" } else { ", for {house.chore(turn.chore).title()}" }
  start = week.clock_text(job.schedule.start)
  "[ ] {start}  {who} - {job.label()}{parent} ({job.schedule.minutes} min)"
}

// Returns a line for each trip that touches the week, in order of leaving.
fn trip_lines(house: Household, monday: Date) -> List<Text> {
  span = dates.week_span(monday.day_number())
  var lines = List<(Int, Text)>()
  for _, person in house.people {
    for trip in person.trips {
      if trip.touches(span) {
        lines.push((trip.from, "{person.name} is away {trip.describe()}"))
      }
    }
  }

  lines.sorted_by(((from, _)) => from).map(((_, line)) => line)
}

pub fn text(house: Household, monday: Date) -> Text {
  var list = "Chores for the week of {day_and_month(monday)} {monday.year}\n"
  away = trip_lines(house, monday)
  if not away.is_empty() { list.add("\nTrips\n") }
  for line in away { list.add("  {line}\n") }

  unclaimed = house.chores_of(none)
  if not unclaimed.is_empty() { list.add("\nStill unclaimed\n") }
  for id in unclaimed { list.add("  {house.chore(id).title()}\n") }

  for day in Day.all {
    list.add("\n{heading(day, monday)}\n")
    turns = rota.turns_on(house, monday.day_number() + Int(day))
    if turns.is_empty() { list.add("  Nothing to do\n") }
    for turn in turns { list.add("  {turn_line(house, turn)}\n") }
  }

  list
}
