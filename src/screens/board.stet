// The household, where the family is looking in it, and what their last change did. board_view.stet
// draws this.
import ../chores { Card, Chore, ChoreId, fits }
import ../household { Household, Lane }
import ../people { PersonId }
import ../trades { Trade }
import ../undo { Placing, Undo }
import ../week { Hour }
import ./wording { obstacle_text, placings_text, unclaimed_by_new_time }

pub type Board {
  // A change that can end a cover goes through `change`, which reports it.
  pub house: Household,
  // The cursor, as a position in the household's lanes, and one in that lane's cards.
  pub readonly lane: Size = 0,
  pub readonly row: Size = 0,
  // A chore that has been picked up keeps its owner until it's put down.
  pub readonly carried: ChoreId? = none,
  // The last move or trade, until it's undone.
  last_move: Undo? = none,
  // What came of the last key.
  pub notice: Text = "",
}

pub fn Board.new(take house: Household) -> Board { Board { house } }

pub fn Board.current_lane(self) -> Lane { @house.lanes()[@lane] }

pub fn Board.card(self) -> Card? { @house.cards(@current_lane().chores).get(@row) }

// The cursor stops at either end of its lane.
pub fn Board.move_down(edit self, rows: Int) {
  @row = (@row + rows).clamp(0, max(@house.cards(@current_lane().chores).size - 1, 0))
}

// The lanes wrap around. A carried chore passes over anyone who'd be away for it.
pub fn Board.move_right(edit self, step: Int) {
  claim if @carried is some(id) and @current_lane().owner is some(owner) {
    @house.chores.get(id) is some(chore)
      and @house.people.get(owner) is some(person)
      and fits(chore, person.home)
  }

  lanes = @house.lanes()
  loop {
    @lane = (@lane + step).floor_mod(lanes.size)
    if @hour_away(lanes[@lane].owner) is none { break }
  }

  @move_down(0)
}

// Returns an hour that keeps the carried chore out of this lane, if there is one.
pub fn Board.hour_away(self, owner: PersonId?) -> Hour? {
  @house.chore(try @carried).first_hour_away(@house.person(try owner).home)
}

pub fn Board.select_lane(edit self, owner: PersonId?) {
  @lane = @house.lanes().find_where(lane => lane.owner == owner) else panic("everyone has a lane")
  @row = 0
}

pub fn Board.select(edit self, card: Card) {
  @select_lane(@house.owners.get(card.chore))
  @row =
    @house.cards(@current_lane().chores).find(card) else panic("every job is in its owner's lane")
}

// Picks up the whole of the chore that the selected job belongs to.
pub fn Board.pick_up(edit self) { @carried = @card()?.chore }

pub fn Board.put_back(edit self) {
  if @carried.take() is some(chore) { @select(Card { chore, job: 0 }) }
}

// Makes a change, and shows the notice followed by how many covers it ended, if any.
pub fn Board.change(edit self, notice: Str, make: fn(edit Household)) {
  var after = copy @house
  make(edit after)
  @change_to(after, notice)
}

fn Board.change_to(edit self, take after: Household, notice: Str) {
  claim identical(@house, old after)

  count = household.ended_covers(@house, after).size
  (@house, @notice) = (after, notice)
  if count == 0 { return }
  if not @notice.is_empty() { @notice.add(" ") }
  @notice.add("{count.with_noun("cover", "covers")} ended.")
}

// The same, for a move or a trade, which becomes the thing to undo.
fn Board.move_chores(edit self, moved: [ChoreId], take after: Household, notice: Str = "") {
  @last_move = Undo(moved, @house, after)
  @change_to(after, notice)
}

pub fn Board.put_down(edit self) {
  chore = @carried else return
  taker = @current_lane().owner
  if taker == @house.owners.get(chore) { return @put_back() }

  var after = copy @house
  if taker is some(person) {
    after.give(chore, person) catch _ { panic("a chore is carried only to someone who's home") }
  } else {
    after.unclaim(chore)
  }

  @move_chores([chore], after)
  @put_back()
}

pub fn Board.make_trade(edit self, trade: Trade) {
  after = trade.outcome(@house) else panic("a trade is made only while it's suggested")
  placings = trade.handovers.map(each => Placing { chore: each.chore, owner: each.to })
  notice = "Traded: {placings_text(@house, placings)}."
  @move_chores(placings.map(each => each.chore), after, notice)
  @move_down(0)
}

// An undo that's refused is kept, since what's in its way may yet be changed.
pub fn Board.undo(edit self) {
  // Either every chore goes back and there's no more to undo, or nothing changes.
  claim if old @last_move is some(last) and @last_move is none {
    every origin in last.origins { @house.owners.get(origin.chore) == origin.owner }
  } else {
    identical(@house, old @house) and identical(@last_move, old @last_move)
  }

  last = @last_move else {
    @notice = "There's nothing to undo: no move or trade since the last undo or restart."
    return
  }

  after = last.outcome(@house) catch obstacle {
    @notice = "Can't undo: {obstacle_text(@house, obstacle)}."
    return
  }

  @change_to(after, "Undone: {placings_text(@house, last.origins)}.")
  @last_move = none
  @move_down(0)
}

// Replaces the card's chore and selects the card, which may now be unclaimed.
pub fn Board.update_chore(edit self, card: Card, chore: Chore) {
  notice = unclaimed_by_new_time(@house, card.chore, chore) else ""
  @change(notice, (edit house) => house.update_chore(card.chore, chore))
  @select(card)
}

// Removes some planning or shopping, and selects the job above it.
pub fn Board.remove_job(edit self, card: Card) {
  // Only this much is counted. The later jobs' covers then move up, which would look like ending.
  covered = @house.covers.keys().filter(turn => turn.card() == card)
  @change("", (edit house) => for turn in covered { house.clear_cover(turn) })

  @house.remove_job(card)
  if edit @last_move is some(last) { last.remove_job(card) }
  @select(Card { ..card, job: card.job - 1 })
}
