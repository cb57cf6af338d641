// A chore is a job together with the planning and shopping that belong to it.
import ./names { Name }
import ./week { HomeHours, Hour, Schedule }

pub type ChoreId = distinct Int

pub table Kind | prefix: Str {
  doing        | ""
  planning     | "Plan: "
  shopping     | "Buy: "
}

pub type Job { pub readonly kind: Kind, pub title: Name, pub schedule: Schedule }

pub fn Job.new(kind: Kind, take title: Name, take schedule: Schedule) -> Job {
  Job { kind, title, schedule }
}

pub fn Job.label(self) -> Text { "{@kind.prefix}{@title}" }

// The first job is the chore itself, and the rest are nested under it.
pub data Chore { jobs: List<Job> } where jobs.size >= 1

pub fn Chore.title(self) -> Str { @jobs[0].title }

pub spec fn fits(chore: Chore, home: HomeHours) -> Bool {
  every job in chore.jobs { week.is_home_throughout(home, job.schedule) }
}

// Returns an hour that keeps someone from taking the whole chore, if there is one.
pub fn Chore.first_hour_away(self, home: HomeHours) -> Hour? {
  claim (result is none) == fits(self, home)

  for job in @jobs {
    if home.first_hour_away(job.schedule) is some(hour) { return hour }
  }

  none
}
