// The members of the household.
import ./names { Name }
import ./pins { Pin }
import ./week { HomeHours }

pub type PersonId = distinct Int

// A person counts as away until they give their hours. They choose a PIN before they first rate.
pub data Person { name: Name, home: HomeHours = HomeHours {}, pin: Pin? = none }
