// The members of the household.
import ./names { Name }
import ./week { HomeHours }

pub type PersonId = distinct Int

// A person counts as away until they give their hours.
pub data Person { name: Name, home: HomeHours = HomeHours {} }
