// Two turns overlap if they share a minute and fall to one person. The screens show that with `!`.
//
// The week's list asks about one turn, by who will really do it. So a trip or a cover can take an
// overlap off one week's list, or put one on it. Choosing a cover goes by the same rule.
//
// The board asks about a job, which has no date. Two jobs in one lane overlap if their usual times
// do, whoever is away or covering. A job also overlaps a turn that its owner covers, if they'll
// really do the job then, from today on. A trade's warnings go by the same rule.
import ./chores { Card, Turn }
import ./dates { DayNumber }
import ./household { Household, is_turn }
import ./people { PersonId }
import ./rota

// Returns the first and last days on which a turn can start, if it overlaps one that starts from
// `first` to `last`. No job takes over a day, so that adds one day at each end.
fn days_in_reach(first: DayNumber, last: DayNumber) -> (DayNumber, DayNumber) {
  (first - 1, last + 1)
}

fn turns_in_reach(house: Household, first: DayNumber, last: DayNumber) -> List<Turn> {
  claim every turn: Turn {
    result.has(turn) == (first - 1 <= turn.day <= last + 1 and is_turn(house.chores, turn))
  }

  (earliest, latest) = days_in_reach(first, last)
  var turns = List<Turn>()
  for day in earliest..=latest { turns.append(rota.turns_on(house, day)) }
  turns
}

// The list's rule.

// Some minute is in both turns.
spec fn is_at_once(house: Household, first: Turn, second: Turn) -> Bool {
  (one, two) = (house.job(first).schedule, house.job(second).schedule)
  (one_start, two_start) = (first.day * 1440 + one.start, second.day * 1440 + two.start)
  max(one_start, two_start) < min(one_start + one.minutes, two_start + two.minutes)
}

// The turn's person will really do some other turn, in any week, during it.
pub spec fn turn_overlaps(house: Household, turn: Turn) -> Bool {
  house.doer(turn) is not none and any other: Turn {
    other != turn
      and is_turn(house.chores, other)
      and is_at_once(house, turn, other)
      and house.doer(other) == house.doer(turn)
  }
}

// The result has each of the week's turns that overlaps another.
pub fn overlapping_turns(house: Household, monday: DayNumber) -> Set<Turn> {
  claim every turn: Turn {
    if monday <= turn.day < monday + 7 and is_turn(house.chores, turn) {
      result.has(turn) == turn_overlaps(house, turn)
    }
  }

  near = turns_in_reach(house, monday, monday + 6)
  groups = near.group_by(turn => house.doer(turn))
  var found = Set<Turn>()
  for doer, turns in groups {
    invariant every turn: Turn {
      if monday <= turn.day < monday + 7 and is_turn(house.chores, turn) {
        found.has(turn) == (not _rest.has(house.doer(turn)) and turn_overlaps(house, turn))
      }
    }

    prove every turn: Turn {
      turns.has(turn) == (near.has(turn) and house.doer(turn) == doer)
    }

    prove every turn in turns {
      if doer is not none and monday <= turn.day < monday + 7 {
        overlaps_one_of(house, turns, turn) == turn_overlaps(house, turn)
      }
    }

    if doer is not none { found.extend(overlapping_among(house, turns)) }
  }

  found
}

spec fn overlaps_one_of(house: Household, turns: [Turn], turn: Turn) -> Bool {
  any other in turns { other != turn and is_at_once(house, turn, other) }
}

// Returns those of one person's turns that overlap another of them.
fn overlapping_among(house: Household, turns: [Turn]) -> List<Turn> {
  claim every turn: Turn {
    result.has(turn) == (turns.has(turn) and overlaps_one_of(house, turns, turn))
  }

  spans = turns.map(turn => house.span(turn))
  var found = List<Turn>()
  for at, turn in turns {
    invariant every done: Turn {
      found.has(done) == (turns[..at].has(done) and overlaps_one_of(house, turns, done))
    }

    prove every other in 0..turns.size {
      spans[other].overlaps(spans[at]) == is_at_once(house, turn, turns[other])
    }

    if any other in 0..turns.size { spans[other].overlaps(spans[at]) and turns[other] != turn } {
      found.push(turn)
    }
  }

  found
}

// Returns who would have an overlap if they did this turn.
pub fn people_with_overlap(house: Household, turn: Turn) -> Set<PersonId> {
  span = house.span(turn)
  var found = Set<PersonId>()
  for other in turns_in_reach(house, turn.day, turn.day) {
    if other != turn and house.span(other).overlaps(span) and house.doer(other) is some(id) {
      found.add(id)
    }
  }

  found
}

// The board's rule.

pub fn job_overlaps(house: Household, card: Card, today: DayNumber) -> Bool {
  not lane_jobs_during(house, card).is_empty() or not covers_during(house, card, today).is_empty()
}

// Names the jobs that this one overlaps: those that its owner covers, and then those in their lane.
pub fn overlapping_jobs(house: Household, card: Card, today: DayNumber) -> List<Text> {
  var labels = List<Text>()
  for turn in covers_during(house, card, today) { labels.push_unique(house.job(turn).label()) }

  // The covers are in no order.
  labels.sort()
  for other in lane_jobs_during(house, card) { labels.push_unique(house.job_at(other).label()) }
  labels
}

// Returns the owner's other jobs that are at this one's usual time. They may be in the same chore.
fn lane_jobs_during(house: Household, card: Card) -> List<Card> {
  owner = house.owners.get(card.chore) else return []
  schedule = house.job_at(card).schedule
  house.cards(house.chores_of(owner))
    .filter(other => other != card and house.job_at(other).schedule.overlaps(schedule))
}

// Returns the turns that a job's owner covers during a turn of it that they'll really do, from
// today on.
fn covers_during(house: Household, card: Card, today: DayNumber) -> List<Turn> {
  var found = List<Turn>()
  owner = house.owners.get(card.chore) else return found
  schedule = house.job_at(card).schedule
  for covered, coverer in house.covers {
    if coverer != owner { continue }
    (earliest, latest) = days_in_reach(covered.day, covered.day)
    if latest < today { continue }
    span = house.span(covered)
    for day in max(earliest, today)..=latest {
      if dates.job_span(schedule, day).overlaps(span)
          and schedule.days.has(dates.weekday(day))
          and house.doer(card.on(day)) == owner {
        found.push(covered)
      }
    }
  }

  found
}
