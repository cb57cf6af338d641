// The household, and where the family is looking in it. board_view.stet draws this.
import ../chores { Card, Chore, ChoreId, fits }
import ../household { Household, Lane }
import ../people { PersonId }
import ../undo { Undo }
import ../week { Hour }
import ./wording { obstacle_text, placings_text }

pub data Board {
  house: Household,
  // The cursor, as a position in the household's lanes, and one in that lane's cards.
  lane: Size = 0,
  row: Size = 0,
  // A chore that has been picked up keeps its owner until it's put down.
  carried: ChoreId? = none,
  // The last move or trade, until it's undone.
  last_move: Undo? = none,
  // What came of the last key.
  notice: Text = "",
}

pub fn Board.current_lane(self) -> Lane { @house.lanes()[@lane] }

pub fn Board.card(self) -> Card? { @house.cards(@current_lane().chores).get(@row) }

// The cursor stops at either end of its lane.
pub fn Board.move_down(edit self, rows: Int) {
  @row = (@row + rows).clamp(0, max(@house.cards(@current_lane().chores).size - 1, 0))
}

// The lanes wrap around. A carried chore passes over anyone who'd be away for it.
pub fn Board.move_right(edit self, step: Int) {
  claim if @carried is some(id) and @current_lane().owner is some(owner) {
    @house.chores.get(id) is some(chore)
      and @house.people.get(owner) is some(person)
      and fits(chore, person.home)
  }

  lanes = @house.lanes()
  loop {
    @lane = (@lane + step).floor_mod(lanes.size)
    if @hour_away(lanes[@lane].owner) is none { break }
  }

  @move_down(0)
}

// Returns an hour that keeps the carried chore out of this lane, if there is one.
pub fn Board.hour_away(self, owner: PersonId?) -> Hour? {
  @house.chore(try @carried).first_hour_away(@house.person(try owner).home)
}

pub fn Board.select_lane(edit self, owner: PersonId?) {
  @lane = @house.lanes().find_where(lane => lane.owner == owner) else panic("everyone has a lane")
  @row = 0
}

pub fn Board.select(edit self, card: Card) {
  @select_lane(@house.owners.get(card.chore))
  @row =
    @house.cards(@current_lane().chores).find(card) else panic("every job is in its owner's lane")
}

// Picks up the whole of the chore that the selected job belongs to.
pub fn Board.pick_up(edit self) { @carried = @card()?.chore }

pub fn Board.put_back(edit self) {
  if @carried.take() is some(chore) { @select(Card { chore, job: 0 }) }
}

pub fn Board.put_down(edit self) {
  chore = @carried else return
  taker = @current_lane().owner
  if taker == @house.owners.get(chore) { return @put_back() }

  before = @house
  if taker is some(person) {
    @house.give(chore, person) catch _ { panic("a chore is carried only to someone who's home") }
  } else {
    @house.unclaim(chore)
  }

  @last_move = Undo([chore], before, @house)
  @put_back()
}

// An undo that's refused is kept, since what's in its way may yet be changed.
pub fn Board.undo(edit self) {
  // Either every chore goes back and there's no more to undo, or nothing changes.
  claim if old @last_move is some(last) and @last_move is none {
    every origin in last.origins { @house.owners.get(origin.chore) == origin.owner }
  } else {
    identical(@house, old @house) and identical(@last_move, old @last_move)
  }

  last = @last_move else {
    @notice = "There's nothing to undo: no move or trade since the last undo or restart."
    return
  }

  after = last.outcome(@house) catch obstacle {
    @notice = "Can't undo: {obstacle_text(@house, obstacle)}."
    return
  }

  @notice = "Undone: {placings_text(@house, last.origins)}."
  @report_ended_covers(@house.covers.count((turn, _) => not after.covers.has(turn)))
  (@house, @last_move) = (after, none)
  @move_down(0)
}

// Replaces the card's chore and selects the card, which may now be unclaimed.
pub fn Board.update_chore(edit self, card: Card, take chore: Chore) {
  if @house.owners.get(card.chore) is some(id) {
    owner = @house.person(id)
    if chore.first_hour_away(owner.home) is some(hour) {
      @notice =
        "{chore.title()} is now unclaimed, since {owner.name} is away {week.hour_text(hour)}."
    }
  }

  @house.update_chore(card.chore, chore)
  @select(card)
}

// Removes some planning or shopping, and selects the job above it.
pub fn Board.remove_job(edit self, card: Card) {
  @house.remove_job(card)
  if edit @last_move is some(last) { last.remove_job(card) }
  @select(Card { ..card, job: card.job - 1 })
}

pub fn Board.report_ended_covers(edit self, count: Int) {
  if count <= 0 { return }
  if not @notice.is_empty() { @notice.add(" ") }
  @notice.add("{count.with_noun("cover", "covers")} ended.")
}
