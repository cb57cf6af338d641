// A chore is a job together with the planning and shopping that belong to it.
import bytes { Bytes }
import ./dates { DayNumber }
import ./names { Name }
import ./people { PersonId }
import ./week { HomeHours, Hour, Schedule }

pub type ChoreId = distinct Int

pub table Kind | prefix: Str {
  doing        | ""
  planning     | "Plan: "
  shopping     | "Buy: "
}

// How heavy a minute of a job feels to someone, from 1 if they enjoy it to 5 if they dread it.
pub type Rating = Int where 1 <= it <= 5

pub type Job {
  pub readonly kind: Kind,
  pub title: Name,
  pub schedule: Schedule,
  ratings: Map<PersonId, Rating> = Map(),
}

pub Job is Bytes

pub fn Job.new(kind: Kind, take title: Name, take schedule: Schedule) -> Job {
  Job { kind, title, schedule }
}

pub fn Job.label(self) -> Text { "{@kind.prefix}{@title}" }

pub fn Job.rating_by(self, person: PersonId) -> Rating? { @ratings.get(person) }

// The two jobs differ in nothing, unless it's this person's rating.
pub spec fn is_same_but_for_rating(before: Job, after: Job, person: PersonId) -> Bool {
  after.kind == before.kind
    and after.title == before.title
    and after.schedule == before.schedule
    and every other: PersonId {
      other == person or after.ratings.get(other) == before.ratings.get(other)
    }
}

pub fn Job.rate(edit self, person: PersonId, rating: Rating) {
  claim @rating_by(person) == rating and is_same_but_for_rating(old self, self, person)

  @ratings[person] = rating
}

// A job weighs its minutes in a week times the person's own rating, and nothing until they give
// one.
pub spec fn burden(job: Job, person: PersonId) -> Int {
  rating = job.ratings.get(person) else return 0
  job.schedule.days.size * job.schedule.minutes * rating
}

// The same, for one of its turns.
pub spec fn turn_burden(job: Job, person: PersonId) -> Int {
  job.schedule.minutes * (job.ratings.get(person) else 0)
}

// Returns none if the person hasn't rated the job.
pub fn Job.turn_weight(self, person: PersonId) -> Int? {
  claim (result is none) == (@rating_by(person) is none)
  claim (result else 0) == turn_burden(self, person)

  @schedule.minutes * (try @ratings.get(person))
}

// The first job is the chore itself, and the rest are nested under it.
pub data Chore { jobs: List<Job> } where jobs.size >= 1

// A job's place in the household. `job` is its position in its chore.
pub data Card { chore: ChoreId, job: Size }

// One job on the date when it starts. It's saved, so it spells out the fields of its card.
pub data Turn { chore: ChoreId, job: Size, day: DayNumber }

pub fn Card.on(self, day: DayNumber) -> Turn { Turn { chore: @chore, job: @job, day } }

pub fn Turn.card(self) -> Card { Card { chore: @chore, job: @job } }

pub fn Chore.title(self) -> Str { @jobs[0].title }

pub spec fn fits(chore: Chore, home: HomeHours) -> Bool {
  every job in chore.jobs { week.is_home_throughout(home, job.schedule) }
}

// Returns an hour that keeps someone from taking the whole chore, if there is one.
pub fn Chore.first_hour_away(self, home: HomeHours) -> Hour? {
  claim (result is none) == fits(self, home)

  for job in @jobs {
    if home.first_hour_away(job.schedule) is some(hour) { return hour }
  }

  none
}

pub fn Chore.is_rated_by(self, person: PersonId) -> Bool {
  @jobs.all(job => job.ratings.has(person))
}

pub spec fn chore_burden(chore: Chore, person: PersonId) -> Int {
  chore.jobs.sum(job => burden(job, person))
}

pub fn Chore.weight(self, person: PersonId) -> Int {
  claim result == chore_burden(self, person)

  var total = 0
  for job in @jobs {
    if job.ratings.get(person) is some(rating) { total += job.schedule.weekly_minutes() * rating }
  }

  total
}

pub spec fn is_same_but_for_ratings(before: Chore, after: Chore, person: PersonId) -> Bool {
  after.jobs.size == before.jobs.size and every at in 0..before.jobs.size {
    is_same_but_for_rating(before.jobs[at], after.jobs[at], person)
  }
}

pub fn Chore.forget_ratings(edit self, person: PersonId) {
  claim every job in @jobs { job.rating_by(person) is none }
  claim is_same_but_for_ratings(old self, self, person)
  claim every home: HomeHours {
    if fits(old self, home) { fits(self, home) }
  }

  for edit job in @jobs { _ = job.ratings.swap_remove(person) }
}
