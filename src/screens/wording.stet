// The names and sentences that describe the household on the screens.
import time { Date }
import unicode
import ../chores { Chore, ChoreId }
import ../household { Household }
import ../people { PersonId }
import ../schedule_text
import ../trips
import ../undo { Obstacle, Placing }
import ../week

pub fn lane_name(house: Household, owner: PersonId?) -> Str {
  if owner is some(id) { house.person(id).name } else { "Unclaimed" }
}

// Names a chore where its card isn't in view. If another has the same title, this adds its time.
pub fn chore_name(house: Household, id: ChoreId) -> Text {
  chore = house.chore(id)
  key = unicode.name_key(chore.title())
  if house.chores.count((_, other) => unicode.name_key(other.title()) == key) == 1 {
    return chore.title()
  }

  "{chore.title()} ({schedule_text.start_text(chore.jobs[0].schedule)})"
}

// Says how many of a chore's turns its taker's trips would make them miss, if there are any.
pub fn missed_turns(house: Household, id: ChoreId, taker: PersonId, today: Date) -> Text? {
  person = house.person(taker)
  count = house.chore(id).jobs
    .sum(job => trips.count_touched(person.trips, job.schedule, today.day_number()))
  if count == 0 { return none }
  "{person.name} would miss {count.with_noun("turn", "turns")} of {chore_name(house, id)}, from today on."
}

// Says why a chore would lose its owner by being changed to this, if it would.
pub fn unclaimed_by_new_time(house: Household, id: ChoreId, changed: Chore) -> Text? {
  owner = house.person(try house.owners.get(id))
  hour = try changed.first_hour_away(owner.home)
  "{changed.title()} is now unclaimed, since {owner.name} is away {week.hour_text(hour)}."
}

// Tries a change on a copy of the household, and says how many covers it ends, if it ends any.
pub fn ending_covers(house: Household, change: fn(edit Household)) -> Text? {
  var after = copy house
  change(edit after)
  count = household.ended_covers(house, after).size
  if count == 0 { none } else { "This ends {count.with_noun("cover", "covers")}." }
}

pub fn placings_text(house: Household, placings: [Placing]) -> Text {
  placings
    .map(each => "{chore_name(house, each.chore)} to {lane_name(house, each.owner)}")
    .join(", ")
}

pub fn obstacle_text(house: Household, obstacle: Obstacle) -> Text {
  match obstacle {
    :chore_removed => "a chore that would go back has been removed"
    :owner_removed(id) => "the person who had {chore_name(house, id)} has been removed"
    :owner_away(id, owner, hour) => {
      name = lane_name(house, owner)
      "{name} is away {week.hour_text(hour)}, and would miss {chore_name(house, id)}"
    }
  }
}
