// Gives out a person's ratings in return for their PIN. package.stet keeps every other module from
// calling `Job.rating_by`.
import ./chores { Job, Rating }
import ./household { Household }
import ./people { PersonId }

// Permission to see one person's ratings.
pub type Access { pub readonly person: PersonId }

pub fn unlock(house: Household, person: PersonId, typed: Str) -> Access? {
  require house.people.has(person)

  claim (result is not none) == (house.people[person].pin is some(pin) and pin.matches(typed))
  claim if result is some(access) { access.person == person }

  pin = try house.person(person).pin
  if pin.matches(typed) { Access { person } } else { none }
}

pub fn Access.rating(self, job: Job) -> Rating? { job.rating_by(@person) }
