// What it takes to undo one move or trade, even after other changes. None of this is saved.
import ./chores { ChoreId, Turn }
import ./household { Household, covers_without_job, may_cover }
import ./people { PersonId }
import ./week { Hour }

// A chore, and the owner of a lane for it. Nobody owns the lane of unclaimed chores.
pub data Placing { chore: ChoreId, owner: PersonId? }

// The lane that each chore came from, and the covers that ended.
pub type Undo { pub readonly origins: List<Placing>, ended: Map<Turn, PersonId> }

pub fn Undo.new(moved: [ChoreId], before: Household, after: Household) -> Undo {
  var ended = copy before.covers
  ended.retain((turn, _) => not after.covers.has(turn))
  Undo { origins: moved.map(chore => Placing { chore, owner: before.owners.get(chore) }), ended }
}

// A cover knows its job by position, so this has to follow each `Household.remove_job`.
pub fn Undo.remove_job(edit self, id: ChoreId, at: Size) {
  @ended = covers_without_job(@ended, id, at)
}

// A later change that keeps a chore from going back.
pub type Obstacle = chore_removed | owner_removed(ChoreId) | owner_away(ChoreId, PersonId, Hour)

// Returns the household with every chore sent back, or fails if any of them can't be.
pub fn Undo.outcome(self, house: Household) -> Household {
  var after = copy house
  for origin in @origins { send_back(edit after, origin) }
  for turn, coverer in @ended {
    // A cover that was chosen since stands in the way, even if it's the returning owner's.
    if house.covers.has(turn) { continue }
    if may_cover(after.people, after.chores, after.owners, turn, coverer) {
      after.cover(turn, coverer) catch _ { panic("whoever may cover a turn is in for it") }
    }
  }

  after
}

fn send_back(edit house: Household, origin: Placing) {
  if not house.chores.has(origin.chore) { fail Obstacle.chore_removed }
  owner = origin.owner else return house.unclaim(origin.chore)
  if not house.people.has(owner) { fail Obstacle.owner_removed(origin.chore) }
  house.give(origin.chore, owner) catch away {
    fail Obstacle.owner_away(origin.chore, owner, away.hour)
  }
}
