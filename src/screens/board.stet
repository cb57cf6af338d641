// The household, and where the family is looking in it. board_view.stet draws this.
import time { Date }
import unicode
import ../chores { Card, Chore, ChoreId, fits }
import ../household { Household, Lane }
import ../people { PersonId }
import ../schedule_text
import ../trips
import ../undo { Obstacle, Placing, Undo }
import ../week { Hour }

// Names a chore where its card isn't in view. If another has the same title, this adds its time.
pub fn chore_name(house: Household, id: ChoreId) -> Text {
  chore = house.chore(id)
  key = unicode.name_key(chore.title())
  if house.chores.count((_, other) => unicode.name_key(other.title()) == key) == 1 {
    return chore.title()
  }

  "{chore.title()} ({schedule_text.start_text(chore.jobs[0].schedule)})"
}

// Says how many of a chore's turns its taker's trips would make them miss, if there are any.
pub fn missed_turns(house: Household, id: ChoreId, taker: PersonId, today: Date) -> Text? {
  person = house.person(taker)
  count = house.chore(id).jobs
    .sum(job => trips.count_touched(person.trips, job.schedule, today.day_number()))
  if count == 0 { return none }
  "{person.name} would miss {count.with_noun("turn", "turns")} of {chore_name(house, id)}, from today on."
}

// Tries a change on a copy of the household, and says how many covers it ends, if it ends any.
pub fn ending_covers(house: Household, change: fn(edit Household)) -> Text? {
  var after = copy house
  change(edit after)
  count = house.covers.size - after.covers.size
  if count == 0 { none } else { "This ends {count.with_noun("cover", "covers")}." }
}

pub data Board {
  house: Household,
  // The cursor, as a position in the household's lanes, and one in that lane's cards.
  lane: Size = 0,
  row: Size = 0,
  // A chore that has been picked up keeps its owner until it's put down.
  carried: ChoreId? = none,
  // The last move or trade, until it's undone.
  last_move: Undo? = none,
  // What came of the last key.
  notice: Text = "",
}

pub fn Board.current_lane(self) -> Lane { @house.lanes()[@lane] }

pub fn Board.card(self) -> Card? { @house.cards(@current_lane().chores).get(@row) }

pub fn Board.lane_name(self, owner: PersonId?) -> Str {
  if owner is some(id) { @house.person(id).name } else { "Unclaimed" }
}

// The cursor stops at either end of its lane.
pub fn Board.move_down(edit self, rows: Int) {
  @row = (@row + rows).clamp(0, max(@house.cards(@current_lane().chores).size - 1, 0))
}

// The lanes wrap around. A carried chore passes over anyone who'd be away for it.
pub fn Board.move_right(edit self, step: Int) {
  claim if @carried is some(id) and @current_lane().owner is some(owner) {
    @house.chores.get(id) is some(chore)
      and @house.people.get(owner) is some(person)
      and fits(chore, person.home)
  }

  lanes = @house.lanes()
  loop {
    @lane = (@lane + step).floor_mod(lanes.size)
    if @hour_away(lanes[@lane].owner) is none { break }
  }

  @move_down(0)
}

// Returns an hour that keeps the carried chore out of this lane, if there is one.
pub fn Board.hour_away(self, owner: PersonId?) -> Hour? {
  @house.chore(try @carried).first_hour_away(@house.person(try owner).home)
}

// Says what this lane's person would miss of the carried chore, if they were to take it.
pub fn Board.carrying_warning(self, today: Date) -> Text? {
  id = try @carried
  taker = try @current_lane().owner
  if @house.owners.get(id) == taker { none } else { missed_turns(@house, id, taker, today) }
}

pub fn Board.select_lane(edit self, owner: PersonId?) {
  @lane = @house.lanes().find_where(lane => lane.owner == owner) else panic("everyone has a lane")
  @row = 0
}

pub fn Board.select(edit self, card: Card) {
  @select_lane(@house.owners.get(card.chore))
  @row =
    @house.cards(@current_lane().chores).find(card) else panic("every job is in its owner's lane")
}

// Picks up the whole of the chore that the selected job belongs to.
pub fn Board.pick_up(edit self) { @carried = @card()?.chore }

pub fn Board.put_back(edit self) {
  if @carried.take() is some(chore) { @select(Card { chore, job: 0 }) }
}

pub fn Board.put_down(edit self) {
  chore = @carried else return
  taker = @current_lane().owner
  if taker == @house.owners.get(chore) { return @put_back() }

  before = @house
  if taker is some(person) {
    @house.give(chore, person) catch _ { panic("a chore is carried only to someone who's home") }
  } else {
    @house.unclaim(chore)
  }

  @last_move = Undo([chore], before, @house)
  @put_back()
}

// An undo that's refused is kept, since what's in its way may yet be changed.
pub fn Board.undo(edit self) {
  // Either every chore goes back and there's no more to undo, or nothing changes.
  claim if old @last_move is some(last) and @last_move is none {
    every origin in last.origins { @house.owners.get(origin.chore) == origin.owner }
  } else {
    identical(@house, old @house) and identical(@last_move, old @last_move)
  }

  last = @last_move else {
    @notice = "There's nothing to undo: no move or trade since the last undo or restart."
    return
  }

  after = last.outcome(@house) catch obstacle {
    @notice = "Can't undo: {@obstacle_text(obstacle)}."
    return
  }

  @notice = "Undone: {@placings_text(last.origins)}."
  @report_ended_covers(@house.covers.count((turn, _) => not after.covers.has(turn)))
  (@house, @last_move) = (after, none)
  @move_down(0)
}

fn Board.obstacle_text(self, obstacle: Obstacle) -> Text {
  match obstacle {
    :chore_removed => "a chore that would go back has been removed"
    :owner_removed(id) => "the person who had {chore_name(@house, id)} has been removed"
    :owner_away(id, owner, hour) =>
      "{@lane_name(owner)} is away {week.hour_text(hour)}, and would miss {chore_name(@house, id)}"
  }
}

pub fn Board.placings_text(self, placings: [Placing]) -> Text {
  placings.map(each => "{chore_name(@house, each.chore)} to {@lane_name(each.owner)}").join(", ")
}

// Replaces the card's chore and selects the card, which may now be unclaimed.
pub fn Board.update_chore(edit self, card: Card, take chore: Chore) {
  if @house.owners.get(card.chore) is some(id) {
    owner = @house.person(id)
    if chore.first_hour_away(owner.home) is some(hour) {
      @notice =
        "{chore.title()} is now unclaimed, since {owner.name} is away {week.hour_text(hour)}."
    }
  }

  @house.update_chore(card.chore, chore)
  @select(card)
}

// Removes some planning or shopping, and selects the job above it.
pub fn Board.remove_job(edit self, card: Card) {
  @house.remove_job(card)
  if edit @last_move is some(last) { last.remove_job(card) }
  @select(Card { ..card, job: card.job - 1 })
}

pub fn Board.report_ended_covers(edit self, count: Int) {
  if count <= 0 { return }
  if not @notice.is_empty() { @notice.add(" ") }
  @notice.add("{count.with_noun("cover", "covers")} ended.")
}
