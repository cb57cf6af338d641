// The household, and where the family is looking in it. board_view.stet draws this.
import ../chores { ChoreId }
import ../household { Household, Lane }
import ../people { PersonId }

// One job in a lane. `job` is its position in its chore.
pub data Card { chore: ChoreId, job: Size }

pub fn cards(house: Household, ids: [ChoreId]) -> List<Card> {
  ids.flat_map(id => List.filled_by(house.chore(id).jobs.size, job => Card { chore: id, job }))
}

pub data Board {
  house: Household,
  // The cursor, as a position in the household's lanes, and one in that lane's cards.
  lane: Size = 0,
  row: Size = 0,
  // What came of the last key.
  notice: Text = "",
}

pub fn Board.current_lane(self) -> Lane { @house.lanes()[@lane] }

pub fn Board.card(self) -> Card? { cards(@house, @current_lane().chores).get(@row) }

pub fn Board.lane_name(self, owner: PersonId?) -> Str {
  if owner is some(id) { @house.person(id).name } else { "Unclaimed" }
}

// The cursor stops at either end of its lane.
pub fn Board.move_down(edit self, rows: Int) {
  @row = (@row + rows).clamp(0, max(cards(@house, @current_lane().chores).size - 1, 0))
}

// The lanes wrap around.
pub fn Board.move_right(edit self, step: Int) {
  @lane = (@lane + step).floor_mod(@house.lanes().size)
  @move_down(0)
}
