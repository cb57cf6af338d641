// What it takes to undo one move or trade, even after other changes. None of this is saved.
import ./chores { ChoreId }
import ./household { Household }
import ./people { PersonId }
import ./week { Hour }

// A chore, and the owner of a lane for it. Nobody owns the lane of unclaimed chores.
pub data Placing { chore: ChoreId, owner: PersonId? }

// `origins` has the lane that each chore came from.
pub type Undo { pub readonly origins: List<Placing> }

pub fn Undo.new(moved: [ChoreId], before: Household) -> Undo {
  Undo { origins: moved.map(chore => Placing { chore, owner: before.owners.get(chore) }) }
}

// A later change that keeps a chore from going back.
pub type Obstacle = chore_removed | owner_removed(ChoreId) | owner_away(ChoreId, PersonId, Hour)

// Returns the household with every chore sent back, or fails if any of them can't be.
pub fn Undo.outcome(self, house: Household) -> Household {
  var after = copy house
  for origin in @origins { send_back(edit after, origin) }
  after
}

fn send_back(edit house: Household, origin: Placing) {
  if not house.chores.has(origin.chore) { fail Obstacle.chore_removed }
  owner = origin.owner else return house.unclaim(origin.chore)
  if not house.people.has(owner) { fail Obstacle.owner_removed(origin.chore) }
  house.give(origin.chore, owner) catch away {
    fail Obstacle.owner_away(origin.chore, owner, away.hour)
  }
}
