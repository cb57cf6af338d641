// The week's list, as plain text for the kitchen wall or the family's group chat. It has no ratings
// or loads, since it may leave the house.
import time { Date }
import ./chores { Turn }
import ./dates { DayNumber, day_and_month }
import ./household { Household, is_turn }
import ./overlaps
import ./rota
import ./week { Day }

// A day whose date can't be written, after the year 9999, goes by its name alone.
fn heading(day: Day, monday: Date) -> Text {
  date = monday.plus_days(Int(day)) else return day.title
  "{day.title} {day_and_month(date)}"
}

fn start_text(house: Household, turn: Turn) -> Text {
  week.clock_text(house.job(turn).schedule.start)
}

fn job_text(house: Household, turn: Turn) -> Text {
  job = house.job(turn)
  parent = if job.kind is :doing { "" } else { ", for {house.chore(turn.chore).title()}" }
  "{job.label()}{parent} ({job.schedule.minutes} min)"
}

fn turn_line(house: Household, turn: Turn, has_overlap: Bool) -> Text {
  claim result.ends_with(" !") == has_overlap

  who: Text = match house.duty(turn) {
    :owner(id) => house.person(id).name
    :cover(id) => "{house.person(id).name} (cover)"
    :needs_cover => "NEEDS COVER"
    :unclaimed => "UNCLAIMED"
  }

  mark = if has_overlap { " !" } else { "" }
  "  [ ] {start_text(house, turn)}  {who} - {job_text(house, turn)}{mark}"
}

// Names a turn away from its place in the list.
pub fn turn_name(house: Household, turn: Turn) -> Text {
  "{dates.weekday(turn.day).short} {start_text(house, turn)}  {job_text(house, turn)}"
}

// Returns a line for each trip that touches the week, in order of leaving.
fn trip_lines(house: Household, monday: Date) -> List<Text> {
  span = dates.week_span(monday.day_number())
  var found = List<(Int, Text)>()
  for _, person in house.people {
    for trip in person.trips {
      if trip.touches(span) {
        found.push((trip.from, "{person.name} is away {trip.describe()}"))
      }
    }
  }

  found.sorted_by(((from, _)) => from).map(((_, line)) => line)
}

pub fn title(monday: Date) -> Text {
  "Chores for the week of {day_and_month(monday)} {monday.year}"
}

pub data Line { text: Text, turn: Turn? = none }

spec fn shows_overlap_rightly(house: Household, line: Line) -> Bool {
  if line.turn is some(turn) {
    line.text.ends_with(" !") == overlaps.turn_overlaps(house, turn)
  }
}

// Returns the lines below the title.
pub fn lines(house: Household, monday: Date) -> List<Line> {
  // Each of the week's turns has one line, and no other turn has any.
  claim every turn: Turn {
    is_this_week = monday.day_number() <= turn.day < monday.day_number() + 7
    result.count(line => line.turn == turn)
      == if is_this_week and is_turn(house.chores, turn) { 1 } else { 0 }
  }

  claim every line in result { shows_overlap_rightly(house, line) }

  overlapping = overlaps.overlapping_turns(house, monday.day_number())
  var list = opening_lines(house, monday)
  for offset in 0..7 {
    invariant every line in list { shows_overlap_rightly(house, line) }
    invariant every turn: Turn {
      is_done = monday.day_number() <= turn.day < monday.day_number() + offset
      list.count(line => line.turn == turn)
        == if is_done and is_turn(house.chores, turn) { 1 } else { 0 }
    }

    start_section(edit list, heading(Day.all[offset], monday))
    list.append(day_lines(house, monday.day_number() + offset, overlapping))
  }

  list
}

fn opening_lines(house: Household, monday: Date) -> List<Line> {
  claim every line in result { line.turn is none }

  var list = List<Line>()
  away = trip_lines(house, monday)
  if not away.is_empty() { start_section(edit list, "Trips") }
  for line in away { list.push(Line { text: "  {line}" }) }

  unclaimed = house.chores_of(none)
  if not unclaimed.is_empty() { start_section(edit list, "Still unclaimed") }
  for id in unclaimed { list.push(Line { text: "  {house.chore(id).title()}" }) }
  list
}

fn day_lines(house: Household, day: DayNumber, overlapping: Set<Turn>) -> List<Line> {
  claim every turn: Turn {
    result.count(line => line.turn == turn)
      == if turn.day == day and is_turn(house.chores, turn) { 1 } else { 0 }
  }

  claim every line in result {
    if line.turn is some(turn) {
      turn.day == day
        and is_turn(house.chores, turn)
        and line.text.ends_with(" !") == overlapping.has(turn)
    }
  }

  turns = rota.turns_on(house, day)
  if turns.is_empty() { return [Line { text: "  Nothing to do" }] }
  turns.map(turn => Line { text: turn_line(house, turn, overlapping.has(turn)), turn })
}

fn start_section(edit list: List<Line>, name: Str) {
  list.push(Line { text: "" })
  list.push(Line { text: name })
}

pub fn text(house: Household, monday: Date) -> Text {
  var list = "{title(monday)}\n"
  for line in lines(house, monday) { list.add("{line.text}\n") }
  list
}
