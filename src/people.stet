// The members of the household.
import ./dates { DayNumber }
import ./names { Name }
import ./pins { Pin }
import ./trips { Trip }
import ./week { HomeHours, Schedule }

pub type PersonId = distinct Int

// A person counts as away until they give their hours. They choose a PIN before they first rate.
pub data Person {
  name: Name,
  home: HomeHours = HomeHours {},
  pin: Pin? = none,
  trips: List<Trip> = [],
}

// Their usual hours include every minute of the job on this day, and their trips include none.
pub spec fn is_in_throughout(person: Person, schedule: Schedule, day: DayNumber) -> Bool {
  every minute in schedule.start..schedule.start + schedule.minutes {
    week.is_home_at(person.home, dates.weekday(day), minute)
      and every trip in person.trips { not trip.from * 60 <= day * 1440 + minute < trip.until * 60 }
  }
}

pub fn Person.is_in(self, schedule: Schedule, day: DayNumber) -> Bool {
  claim result == is_in_throughout(self, schedule, day)

  span = dates.job_span(schedule, day)
  @home.first_hour_away_on(dates.weekday(day), schedule) is none
    and not @trips.any(trip => trip.touches(span))
}
