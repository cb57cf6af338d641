// The turns of a dated week, and who will really do them.
import ./chores { Turn, turn_burden }
import ./dates { DayNumber }
import ./household { Household, is_turn }
import ./people { PersonId }

// Returns the turns that start on this day, in order of time.
pub fn turns_on(house: Household, day: DayNumber) -> List<Turn> {
  claim every turn: Turn {
    result.count(other => other == turn)
      == if turn.day == day and is_turn(house.chores, turn) { 1 } else { 0 }
  }

  weekday = dates.weekday(day)
  var turns = List<Turn>()
  for id, chore in house.chores {
    invariant every turn: Turn {
      is_done = not _rest.has(turn.chore)
      turns.count(other => other == turn)
        == if is_done and turn.day == day and is_turn(house.chores, turn) { 1 } else { 0 }
    }

    spec before = turns
    for at, job in chore.jobs {
      invariant every turn: Turn {
        is_new =
          turn.chore == id and turn.job < at and turn.day == day and is_turn(house.chores, turn)
        turns.count(other => other == turn)
          == before.count(other => other == turn) + if is_new { 1 } else { 0 }
      }

      if job.schedule.days.has(weekday) { turns.push(Turn { chore: id, job: at, day }) }
    }
  }

  turns.sort_by(turn => house.job(turn).schedule.start)
  turns
}

// Returns the week's turns in the order of its list.
pub fn turns_of_week(house: Household, monday: DayNumber) -> List<Turn> {
  claim every turn: Turn {
    result.count(other => other == turn)
      == if monday <= turn.day < monday + 7 and is_turn(house.chores, turn) { 1 } else { 0 }
  }

  var turns = List<Turn>()
  for day in monday..monday + 7 { turns.append(turns_on(house, day)) }
  turns
}

pub fn count_needing_cover(house: Household, monday: DayNumber) -> Int {
  // The board asks at every key. An owner's usual hours include their turns, so it takes a trip.
  start = dates.week_span(monday).from
  if house.people.all((_, person) => person.trips.all(trip => trip.until * 60 <= start)) {
    return 0
  }

  turns_of_week(house, monday).count(turn => house.duty(turn) is :needs_cover)
}

// `has_unrated` says that the total leaves out a turn whose job the person hasn't rated.
pub data WeekLoad { total: Int, has_unrated: Bool }

// Returns what the turns that someone will really do weigh to them.
fn load_of(house: Household, turns: [Turn], person: PersonId) -> WeekLoad {
  claim result.total == turns.sum(turn => {
    if house.doer(turn) == person { turn_burden(house.job(turn), person) } else { 0 }
  })

  claim result.has_unrated == any turn in turns {
    house.doer(turn) == person and house.job(turn).rating_by(person) is none
  }

  var total = 0, has_unrated = false
  for turn in turns {
    if house.doer(turn) != person { continue }
    if house.job(turn).turn_weight(person) is some(weight) {
      total += weight
    } else {
      has_unrated = true
    }
  }

  WeekLoad { total, has_unrated }
}

// Returns everyone's load for the week, in lane order.
pub fn week_loads(house: Household, monday: DayNumber) -> Map<PersonId, WeekLoad> {
  claim every id, _ in house.people {
    result.get(id) == load_of(house, turns_of_week(house, monday), id)
  }

  turns = turns_of_week(house, monday)
  Map.of(house.people.keys(), id => (id, load_of(house, turns, id)))
}
