// People and chores for the tests of several modules.
import random
import time { Date }
import ./chores { Card, Chore, ChoreId, Job, Kind, Turn }
import ./dates { DayNumber }
import ./household { Household }
import ./people { Person, PersonId }
import ./pins { Pin }
import ./sample
import ./trips { Trip, dated_hour }
import ./week { Day, HomeHours, Schedule }
import ./week_list

// Returns the hours of someone who is always home, apart from these hours of the week.
pub fn home_except(away: [Int]) -> HomeHours {
  var home = HomeHours { is_home: [true; week.hours_in_week] }
  for hour in away { home.is_home[hour] = false }
  home
}

pub fn person(name: Str, away: [Int] = []) -> Person { Person { name, home: home_except(away) } }

// March 2027 begins on a Monday.
pub fn march_date(day: Int) -> Date { Date { year: 2027, month: 3, day } }

pub fn march(day: Int) -> DayNumber { march_date(day).day_number() }

// Returns a trip from one day and hour of March 2027 until another.
pub fn trip(from_day: Int, from_hour: Int, until_day: Int, until_hour: Int) -> Trip {
  Trip {
    from: dated_hour(march_date(from_day), from_hour),
    until: dated_hour(march_date(until_day), until_hour),
  }
}

pub fn wedding() -> Trip { trip(12, 19, 14, 18) }

pub fn named(house: Household, name: Str) -> PersonId {
  house.people.keys().first_where(id => house.person(id).name == name) else panic("no such person")
}

// Returns the turn of the job that has this title, on a day of March 2027.
pub fn turn_of(house: Household, title: Str, day: Int) -> Turn {
  for id, chore in house.chores {
    job = chore.jobs.find_where(each => each.title == title) else continue
    return Turn { chore: id, job, day: march(day) }
  }

  panic("no such job")
}

// Has the person with this name do that turn.
pub fn cover(edit house: Household, title: Str, day: Int, name: Str) {
  house.cover(turn_of(house, title, day), named(house, name))
}

// Returns the sample, in which one person has gone to the wedding.
pub fn sample_without(name: Str) -> Household {
  var house = sample.family()
  house.add_trip(named(house, name), wedding())
  house
}

// Returns the lines of a week's list that have this text in them, each after its day's short name.
pub fn listed(house: Household, monday: Int, text: Str) -> List<Text> {
  var found = List<Text>(), day = ""
  list = week_list.text(house, march_date(monday))
  for line in list.lines() {
    if not line.starts_with(" ") { day = line.first_bytes(3) }
    if line.contains(text) { found.push("{day} {line.trim().trim_prefix("[ ] ")}") }
  }

  found
}

pub fn monday_job(kind: Kind, title: Str, hour: Int, minutes: Int = 60) -> Job {
  Job(kind, title, Schedule { days: [:monday], start: hour * 60, minutes })
}

pub fn monday_chore(title: Str, hour: Int, minutes: Int = 60) -> Chore {
  Chore { jobs: [monday_job(:doing, title, hour, minutes)] }
}

// Monday's dinner takes an hour from 19:00, and its shopping takes half an hour from 10:00.
pub fn dinner_with_shopping() -> Chore {
  Chore { jobs: [monday_job(:doing, "Dinner", 19), monday_job(:shopping, "Okra", 10, 30)] }
}

// Each person has a row of ratings, in which 0 leaves a chore unrated. Chore number n takes hour n
// of Monday, and belongs to the person whose row is `owners[n]`.
pub fn rated_house(ratings: [List<Int>], owners: [Int]) -> Household {
  var house = Household()
  for name in ["Ravi", "Padma", "Arjun", "Ammamma"][..ratings.size] {
    _ = house.add_person(person(name))
  }

  members = house.people.keys()
  for number, owner in owners {
    id = house.add_chore(monday_chore(["Dishes", "Laundry", "Milk", "Sweeping"][number], number))
    house.give(id, members[owner])
    for row, member in members {
      if ratings[row][number] != 0 {
        house.rate(member, Card { chore: id, job: 0 }, ratings[row][number])
      }
    }
  }

  house
}

// The PIN that someone has in a `random_house`.
pub fn pin_of(member: PersonId) -> Text { "{1000 + Int(member)}" }

// Each job takes 420 minutes a week, which any number of days divides. So ratings can change places
// within a lane, and leave its load as it was.
fn random_job(edit dice: random.Rng, kind: Kind, title: Str) -> Job {
  count = dice.between(1, 7)
  days = dice.sample(Day.all, count).sorted_by(day => Int(day))
  Job(kind, title, Schedule { days, start: dice.below(1440), minutes: 420 / count })
}

// Returns a household with some of everything: hours away, planning and shopping, unrated jobs and
// unclaimed chores. No two of its jobs have the same title.
pub fn random_house(seed: u64, people_count: Size, chore_count: Size) -> Household {
  var dice = random.new(seed), house = Household()
  for number in 0..people_count {
    away = [dice.below(week.hours_in_week), dice.below(week.hours_in_week)]
    member = house.add_person(person("Kin {number.zero_pad(2)}", away))
    house.set_pin(member, Pin(pin_of(member), []))
  }

  members = house.people.keys()
  for number in 0..chore_count {
    var jobs = List<Job>()
    for kind in Kind.all {
      if kind is not :doing and dice.chance(0.6) { continue }
      var job = random_job(edit dice, kind, "{kind.name[..4]} {number.zero_pad(2)}")
      for member in members {
        if dice.chance(0.95) { job.rate(member, dice.between(1, 5)) }
      }

      jobs.push(job)
    }

    id = house.add_chore(Chore { jobs })
    if dice.chance(0.9) and dice.choice(members) is some(owner) {
      house.give(id, owner) catch household.Away(_) {}
    }
  }

  house
}

// Returns whether any other job in this one's lane is at the same time. It takes a job of a
// `random_house`, which its title identifies. Those have no covers: rota_model.tests adds them.
pub fn overlaps_in_lane(house: Household, id: ChoreId, job: Job) -> Bool {
  owner = house.owners.get(id) else return false
  house.chores_of(owner).any(owned => {
    house.chore(owned).jobs
      .any(other => other.title != job.title and other.schedule.overlaps(job.schedule))
  })
}
