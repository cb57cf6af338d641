// The turns of a dated week, and who will really do them.
import ./chores { Turn }
import ./dates { DayNumber }
import ./household { Household, is_turn }

// Returns the turns that start on this day, in order of time.
pub fn turns_on(house: Household, day: DayNumber) -> List<Turn> {
  claim every turn: Turn {
    result.count(other => other == turn)
      == if turn.day == day and is_turn(house.chores, turn) { 1 } else { 0 }
  }

  weekday = dates.weekday(day)
  var turns = List<Turn>()
  for id, chore in house.chores {
    for at, job in chore.jobs {
      if job.schedule.days.has(weekday) { turns.push(Turn { chore: id, job: at, day }) }
    }
  }

  turns.sort_by(turn => house.job(turn).schedule.start)
  turns
}

// Returns the week's turns in the order of its list.
pub fn turns_of_week(house: Household, monday: DayNumber) -> List<Turn> {
  claim every turn: Turn {
    result.count(other => other == turn)
      == if monday <= turn.day < monday + 7 and is_turn(house.chores, turn) { 1 } else { 0 }
  }

  var turns = List<Turn>()
  for day in monday..monday + 7 { turns.append(turns_on(house, day)) }
  turns
}

pub fn count_needing_cover(house: Household, monday: DayNumber) -> Int {
  turns_of_week(house, monday).count(turn => house.duty(turn) is :needs_cover)
}
