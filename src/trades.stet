// What makes a trade helpful. A trade is suggested or made only if `Trade.outcome` allows it.
import ./chores { ChoreId, fits }
import ./household { Household, burden_of }
import ./people { PersonId }

pub data Handover { chore: ChoreId, from: PersonId, to: PersonId }

pub data Trade { handovers: List<Handover> }

pub fn Trade.traders(self) -> List<PersonId> {
  claim every handover in @handovers { result.has(handover.from) and result.has(handover.to) }
  claim every person in result {
    result.count(other => other == person) == 1
      and any handover in @handovers { handover.from == person or handover.to == person }
  }

  var traders = List<PersonId>()
  for handover in @handovers {
    traders.push_unique(handover.from)
    traders.push_unique(handover.to)
  }

  traders
}

// Returns the household as this trade would leave it, or none if the trade isn't a helpful one.
pub fn Trade.outcome(self, house: Household) -> Household? {
  // Someone's load is lighter and nobody's is heavier.
  claim if result is some(after) {
    (any person, _ in house.people { burden_of(after, person) < burden_of(house, person) })
      and every person, _ in house.people { burden_of(after, person) <= burden_of(house, person) }
  }

  // It's among two or three people, and each gives up only what they own and have rated.
  claim if result is not none {
    2 <= @traders().size <= 3 and every handover in @handovers {
      house.owners.get(handover.chore) == handover.from
        and every job in house.chores[handover.chore].jobs {
          job.rating_by(handover.from) is not none
        }
    }
  }

  // Whoever takes a chore is home for it. They've rated it too, or it would seem to weigh nothing.
  claim if result is not none {
    every handover in @handovers {
      house.chores.get(handover.chore) is some(chore)
        and house.people.get(handover.to) is some(taker)
        and fits(chore, taker.home)
        and every job in chore.jobs { job.rating_by(handover.to) is not none }
    }
  }

  // No load is lightened by dropping a chore or changing a rating. Only the listed chores move.
  claim if result is some(after) {
    identical(after.chores, house.chores)
      and identical(after.people, house.people)
      and (every handover in @handovers { after.owners.get(handover.chore) == handover.to })
      and every id: ChoreId {
        after.owners.get(id) == house.owners.get(id)
          or any handover in @handovers { handover.chore == id }
      }
  }

  // A cover stays with its turn, unless its coverer now owns the chore.
  claim if result is some(after) { household.ends_just_lapsed_covers(house, after) }

  if not 2 <= @traders().size <= 3 { return none }
  var after = copy house
  for at, handover in @handovers {
    invariant identical(after.chores, house.chores) and identical(after.people, house.people)
    invariant every id: ChoreId {
      after.owners.get(id) == house.owners.get(id)
        or any earlier in @handovers[..at] { earlier.chore == id }
    }

    invariant household.ends_just_lapsed_covers(house, after)

    chore = try house.chores.get(handover.chore)
    if @handovers[..at].any(earlier => earlier.chore == handover.chore) { return none }
    if house.owners.get(handover.chore) != handover.from or not house.people.has(handover.to) {
      return none
    }

    if not chore.is_rated_by(handover.from) or not chore.is_rated_by(handover.to) { return none }
    after.give(handover.chore, handover.to) catch household.Away(_) { return none }
  }

  if house.people.any((person, _) => after.load(person) > house.load(person)) { return none }
  if house.people.all((person, _) => after.load(person) == house.load(person)) { return none }
  after
}

// Says whether a load got lighter, and keeps the amount from the screens.
pub fn is_lighter(person: PersonId, before: Household, after: Household) -> Bool {
  claim result == (burden_of(after, person) < burden_of(before, person))

  after.load(person) < before.load(person)
}
