// The week's list, as plain text for the kitchen wall or the family's group chat. It has no ratings
// or loads, since it may leave the house.
import time { Date }
import ./dates { day_and_month }
import ./household { Household }
import ./week { Day, MinuteOfDay }

// A day whose date can't be written, after the year 9999, goes by its name alone.
fn heading(day: Day, monday: Date) -> Text {
  date = monday.plus_days(Int(day)) else return day.title
  "{day.title} {day_and_month(date)}"
}

fn lines_for(house: Household, day: Day) -> List<Text> {
  var lines = List<(MinuteOfDay, Text)>()
  for id, chore in house.chores {
    owner: Str = if house.owners.get(id) is some(person) {
      house.person(person).name
    } else {
      "UNCLAIMED"
    }

    for job in chore.jobs {
      schedule = job.schedule
      if not schedule.days.has(day) { continue }
      parent = if job.kind is :doing { "" } else { ", for {chore.title()}" }
      start = week.clock_text(schedule.start)
      lines.push(
        (schedule.start, "[ ] {start}  {owner} - {job.label()}{parent} ({schedule.minutes} min)")
      )
    }
  }

  lines.sorted_by(((start, _)) => start).map(((_, line)) => line)
}

pub fn text(house: Household, monday: Date) -> Text {
  var list = "Chores for the week of {day_and_month(monday)} {monday.year}\n"
  unclaimed = house.chores_of(none)
  if not unclaimed.is_empty() { list.add("\nStill unclaimed\n") }
  for id in unclaimed { list.add("  {house.chore(id).title()}\n") }

  for day in Day.all {
    list.add("\n{heading(day, monday)}\n")
    lines = lines_for(house, day)
    if lines.is_empty() { list.add("  Nothing to do\n") }
    for line in lines { list.add("  {line}\n") }
  }

  list
}
