// The turns of a dated week, and who will really do them.
import ./chores { Card, Turn, turn_burden }
import ./dates { DayNumber }
import ./household { Household, is_in_for, is_turn }
import ./people { PersonId }

// Returns the turns that start on this day, in order of time.
pub fn turns_on(house: Household, day: DayNumber) -> List<Turn> {
  claim every turn: Turn {
    result.count(other => other == turn)
      == if turn.day == day and is_turn(house.chores, turn) { 1 } else { 0 }
  }

  weekday = dates.weekday(day)
  var turns = List<Turn>()
  for id, chore in house.chores {
    invariant every turn: Turn {
      is_done = not _rest.has(turn.chore)
      turns.count(other => other == turn)
        == if is_done and turn.day == day and is_turn(house.chores, turn) { 1 } else { 0 }
    }

    spec before = turns
    for at, job in chore.jobs {
      invariant every turn: Turn {
        is_new =
          turn.chore == id and turn.job < at and turn.day == day and is_turn(house.chores, turn)
        turns.count(other => other == turn)
          == before.count(other => other == turn) + if is_new { 1 } else { 0 }
      }

      if job.schedule.days.has(weekday) { turns.push(Turn { chore: id, job: at, day }) }
    }
  }

  turns.sort_by(turn => house.job(turn).schedule.start)
  turns
}

// Returns the week's turns in the order of its list.
pub fn turns_of_week(house: Household, monday: DayNumber) -> List<Turn> {
  claim every turn: Turn {
    result.count(other => other == turn)
      == if monday <= turn.day < monday + 7 and is_turn(house.chores, turn) { 1 } else { 0 }
  }

  var turns = List<Turn>()
  for day in monday..monday + 7 { turns.append(turns_on(house, day)) }
  turns
}

pub fn count_needing_cover(house: Household, monday: DayNumber) -> Int {
  // The board asks at every key. An owner's usual hours include their turns, so it takes a trip.
  start = dates.week_span(monday).from
  if house.people.all((_, person) => person.trips.all(trip => trip.until * 60 <= start)) {
    return 0
  }

  turns_of_week(house, monday).count(turn => house.duty(turn) is :needs_cover)
}

// `has_unrated` says that the total leaves out a turn whose job the person hasn't rated.
pub data WeekLoad { total: Int, has_unrated: Bool }

// Returns what the turns that someone will really do weigh to them.
fn load_of(house: Household, turns: [Turn], person: PersonId) -> WeekLoad {
  claim result.total == turns.sum(turn => {
    if house.doer(turn) == person { turn_burden(house.job(turn), person) } else { 0 }
  })

  claim result.has_unrated == any turn in turns {
    house.doer(turn) == person and house.job(turn).rating_by(person) is none
  }

  var total = 0, has_unrated = false
  for turn in turns {
    if house.doer(turn) != person { continue }
    if house.job(turn).turn_weight(person) is some(weight) {
      total += weight
    } else {
      has_unrated = true
    }
  }

  WeekLoad { total, has_unrated }
}

// Returns everyone's load for the week, in lane order.
pub fn week_loads(house: Household, monday: DayNumber) -> Map<PersonId, WeekLoad> {
  claim every id, _ in house.people {
    result.get(id) == load_of(house, turns_of_week(house, monday), id)
  }

  turns = turns_of_week(house, monday)
  Map.of(house.people.keys(), id => (id, load_of(house, turns, id)))
}

// Some minute is in both turns.
spec fn is_at_once(house: Household, first: Turn, second: Turn) -> Bool {
  (one, two) = (house.job(first).schedule, house.job(second).schedule)
  (one_start, two_start) = (first.day * 1440 + one.start, second.day * 1440 + two.start)
  max(one_start, two_start) < min(one_start + one.minutes, two_start + two.minutes)
}

// The turn's person will really do some other turn, in any week, during it.
pub spec fn is_double_booked(house: Household, turn: Turn) -> Bool {
  house.doer(turn) is not none and any other: Turn {
    other != turn
      and is_turn(house.chores, other)
      and is_at_once(house, turn, other)
      and house.doer(other) == house.doer(turn)
  }
}

spec fn meets_another(house: Household, turns: [Turn], turn: Turn) -> Bool {
  any other in turns { other != turn and is_at_once(house, turn, other) }
}

// Returns those of the turns that share a minute with another of them.
fn overlapping(house: Household, turns: [Turn]) -> List<Turn> {
  claim every turn: Turn {
    result.has(turn) == (turns.has(turn) and meets_another(house, turns, turn))
  }

  spans = turns.map(turn => house.span(turn))
  var found = List<Turn>()
  for at, turn in turns {
    invariant every done: Turn {
      found.has(done) == (turns[..at].has(done) and meets_another(house, turns, done))
    }

    prove every other in 0..turns.size {
      spans[other].overlaps(spans[at]) == is_at_once(house, turn, turns[other])
    }

    if any other in 0..turns.size { spans[other].overlaps(spans[at]) and turns[other] != turn } {
      found.push(turn)
    }
  }

  found
}

// The result has each of the week's turns whose person will really do another at the same time.
// That one may start on the day before the week, or the day after it.
pub fn double_booked(house: Household, monday: DayNumber) -> Set<Turn> {
  claim every turn: Turn {
    if monday <= turn.day < monday + 7 and is_turn(house.chores, turn) {
      result.has(turn) == is_double_booked(house, turn)
    }
  }

  near = turns_on(house, monday - 1) + turns_of_week(house, monday) + turns_on(house, monday + 7)
  prove every turn: Turn {
    near.has(turn) == (monday - 1 <= turn.day <= monday + 7 and is_turn(house.chores, turn))
  }

  groups = near.group_by(turn => house.doer(turn))
  var found = Set<Turn>()
  for doer, turns in groups {
    invariant every turn: Turn {
      if monday <= turn.day < monday + 7 and is_turn(house.chores, turn) {
        found.has(turn) == (not _rest.has(house.doer(turn)) and is_double_booked(house, turn))
      }
    }

    prove every turn: Turn {
      turns.has(turn) == (near.has(turn) and house.doer(turn) == doer)
    }

    prove every turn in turns {
      if doer is not none and monday <= turn.day < monday + 7 {
        meets_another(house, turns, turn) == is_double_booked(house, turn)
      }
    }

    if doer is not none { found.extend(overlapping(house, turns)) }
  }

  found
}

// Returns the turns that a job's owner covers during a turn of it that they'll really do, from
// today on.
pub fn covers_during(house: Household, card: Card, today: DayNumber) -> List<Turn> {
  var found = List<Turn>()
  owner = house.owners.get(card.chore) else return found
  schedule = house.job_at(card).schedule
  for covered, coverer in house.covers {
    if coverer != owner or covered.day + 1 < today { continue }
    span = house.span(covered)
    for day in max(covered.day - 1, today)..covered.day + 2 {
      if dates.job_span(schedule, day).overlaps(span)
          and schedule.days.has(dates.weekday(day))
          and house.doer(card.on(day)) == owner {
        found.push(covered)
      }
    }
  }

  found
}

// Returns who will be doing any other turn during this one. No job takes over a day, so such a turn
// starts on this day or one beside it, which may be in another week.
fn busy_during(house: Household, turn: Turn) -> Set<PersonId> {
  span = house.span(turn)
  var busy = Set<PersonId>()
  for day in turn.day - 1..=turn.day + 1 {
    for other in turns_on(house, day) {
      if other != turn and house.span(other).overlaps(span) and house.doer(other) is some(id) {
        busy.add(id)
      }
    }
  }

  busy
}

// Someone who's in for a turn. They're busy if they have another that overlaps it.
pub data Candidate { person: PersonId, is_busy: Bool }

// Returns everyone who's in for the turn, in lane order.
pub fn candidates(house: Household, turn: Turn) -> List<Candidate> {
  claim result.map(each => each.person)
    == house.people.keys().filter(id => is_in_for(house, id, turn))

  claim every each in result { is_in_for(house, each.person, turn) }

  busy = busy_during(house, turn)
  members = house.people.keys().filter(id => house.is_in(id, turn))
  members.map(person => Candidate { person, is_busy: busy.has(person) })
}
