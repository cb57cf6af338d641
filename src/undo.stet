// What it takes to undo one move or trade, even after other changes. None of this is saved.
import ./chores { Card, ChoreId, Turn, fits }
import ./household {
  Household, covers_without_job, ends_just_lapsed_covers, is_in_for, is_turn, may_cover,
}
import ./people { PersonId }
import ./week { Hour }

// A chore, and the owner of a lane for it. Nobody owns the lane of unclaimed chores.
pub data Placing { chore: ChoreId, owner: PersonId? }

// The lane that each chore came from, and the covers that ended.
pub type Undo { pub readonly origins: List<Placing>, ended: Map<Turn, PersonId> }
  // A chore came from just one lane.
  claim every first in @origins {
    every second in @origins { first.chore != second.chore or first.owner == second.owner }
  }

pub fn Undo.new(moved: [ChoreId], before: Household, after: Household) -> Undo {
  claim result.origins == moved.map(chore => Placing { chore, owner: before.owners.get(chore) })
  claim every turn: Turn {
    result.ended.get(turn) == if after.covers.has(turn) { none } else { before.covers.get(turn) }
  }

  origins = moved.map(chore => Placing { chore, owner: before.owners.get(chore) })
  Undo { origins, ended: household.ended_covers(before, after) }
}

// A cover knows its job by position, so this has to follow each `Household.remove_job`.
pub fn Undo.remove_job(edit self, card: Card) {
  claim @origins == old @origins
  claim every turn: Turn {
    if turn.chore != card.chore or turn.job < card.job {
      @ended.get(turn) == (old @ended).get(turn)
    } else if turn.job > card.job {
      @ended.get(Turn { ..turn, job: turn.job - 1 }) == (old @ended).get(turn)
    }
  }

  @ended = covers_without_job(@ended, card)
}

// A later change that keeps a chore from going back.
pub type Obstacle = chore_removed | owner_removed(ChoreId) | owner_away(ChoreId, PersonId, Hour)

spec fn can_go_back(house: Household, origin: Placing) -> Bool {
  chore = house.chores.get(origin.chore) else return false
  owner = origin.owner else return true
  house.people.get(owner) is some(person) and fits(chore, person.home)
}

// Returns the household with every chore sent back, or fails if any of them can't be.
pub fn Undo.outcome(self, house: Household) -> Household {
  claim succeeds == every origin in @origins { can_go_back(house, origin) }

  // Every chore goes back, so no trade is half undone. No other chore moves, and whatever else was
  // done since stays done.
  claim if succeeds {
    identical(result.chores, house.chores)
      and identical(result.people, house.people)
      and (every origin in @origins { result.owners.get(origin.chore) == origin.owner })
      and every id: ChoreId {
        result.owners.get(id) == house.owners.get(id)
          or any origin in @origins { origin.chore == id }
      }
  }

  // A turn keeps its cover, or else gets back the one that ended, if that person can cover it.
  claim if succeeds {
    every turn: Turn {
      if (house.covers.get(turn) else @ended.get(turn)) is some(coverer)
          and is_turn(house.chores, turn)
          and is_in_for(house, coverer, turn)
          and result.owners.get(turn.chore) != coverer {
        result.covers.get(turn) == coverer
      } else {
        not result.covers.has(turn)
      }
    }
  }

  var after = copy house
  for at, origin in @origins {
    invariant ends_just_lapsed_covers(house, after)
    invariant every id: ChoreId {
      after.owners.get(id) == house.owners.get(id) or any earlier in @origins[..at] {
        earlier.chore == id and after.owners.get(id) == earlier.owner
      }
    }

    send_back(edit after, origin)
  }

  spec sent_back = after
  for turn, coverer in @ended {
    invariant every each: Turn {
      if not _rest.has(each)
          and not house.covers.has(each)
          and @ended.get(each) is some(id)
          and may_cover(sent_back.people, sent_back.chores, sent_back.owners, each, id) {
        after.covers.get(each) == id
      } else {
        after.covers.get(each) == sent_back.covers.get(each)
      }
    }

    // A cover that was chosen since stands in the way, even if it's the returning owner's.
    if house.covers.has(turn) { continue }
    if may_cover(after.people, after.chores, after.owners, turn, coverer) {
      after.cover(turn, coverer) catch _ { panic("whoever may cover a turn is in for it") }
    }
  }

  after
}

fn send_back(edit house: Household, origin: Placing) {
  if not house.chores.has(origin.chore) { fail Obstacle.chore_removed }
  owner = origin.owner else return house.unclaim(origin.chore)
  if not house.people.has(owner) { fail Obstacle.owner_removed(origin.chore) }
  house.give(origin.chore, owner) catch away {
    fail Obstacle.owner_away(origin.chore, owner, away.hour)
  }
}

// Straight after a move or a trade, an undo works, and gives back all that the lanes, the loads and
// the weeks' lists are made from. `give`, `unclaim` and `Trade.outcome` claim what's required here.
pub fn restores_at_once(moved: [ChoreId], before: Household, after: Household) -> ProofOnly<Bool> {
  proved require identical(after.chores, before.chores) and identical(after.people, before.people)
  proved require every id in moved { before.chores.has(id) }
  proved require every id: ChoreId {
    moved.has(id) or after.owners.get(id) == before.owners.get(id)
  }

  proved require ends_just_lapsed_covers(before, after)

  claim succeeds and result

  undone = Undo(moved, before, after).outcome(after)
  proof_only(
    identical(undone.chores, before.chores)
      and identical(undone.people, before.people)
      and (every id: ChoreId { undone.owners.get(id) == before.owners.get(id) })
      and every turn: Turn { undone.covers.get(turn) == before.covers.get(turn) }
  )
}
