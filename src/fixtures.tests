// People and chores for the tests of several modules.
import ./chores { Chore, Job, Kind }
import ./household { Household }
import ./people { Person }
import ./week { HomeHours, Schedule }

// Returns the hours of someone who is always home, apart from these hours of the week.
pub fn home_except(away: [Int]) -> HomeHours {
  var home = HomeHours { is_home: [true; week.hours_in_week] }
  for hour in away { home.is_home[hour] = false }
  home
}

pub fn person(name: Str, away: [Int] = []) -> Person { Person { name, home: home_except(away) } }

pub fn monday_job(kind: Kind, title: Str, hour: Int, minutes: Int = 60) -> Job {
  Job(kind, title, Schedule { days: [:monday], start: hour * 60, minutes })
}

pub fn monday_chore(title: Str, hour: Int, minutes: Int = 60) -> Chore {
  Chore { jobs: [monday_job(:doing, title, hour, minutes)] }
}

// Monday's dinner takes an hour from 19:00, and its shopping takes half an hour from 10:00.
pub fn dinner_with_shopping() -> Chore {
  Chore { jobs: [monday_job(:doing, "Dinner", 19), monday_job(:shopping, "Okra", 10, 30)] }
}

// Each person has a row of ratings, in which 0 leaves a chore unrated. Chore number n takes hour n
// of Monday, and belongs to the person whose row is `owners[n]`.
pub fn rated_house(ratings: [List<Int>], owners: [Int]) -> Household {
  var house = Household()
  for name in ["Ravi", "Padma", "Arjun", "Ammamma"][..ratings.size] {
    _ = house.add_person(person(name))
  }

  members = house.people.keys()
  for number, owner in owners {
    id = house.add_chore(monday_chore(["Dishes", "Laundry", "Milk", "Sweeping"][number], number))
    house.give(id, members[owner])
    for row, member in members {
      if ratings[row][number] != 0 { house.rate(member, id, 0, ratings[row][number]) }
    }
  }

  house
}
