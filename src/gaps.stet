// Finds who could cover a turn, and proposes cover for the turns that have nobody.
import ./chores { Turn }
import ./dates { DayNumber }
import ./household { Household, is_in_for }
import ./overlaps
import ./people { PersonId }
import ./rota { WeekLoad }

// Someone who's in for a turn. An overlap doesn't keep them from being chosen by hand.
pub data Candidate { person: PersonId, has_overlap: Bool }

// Returns everyone who's in for the turn, in lane order.
pub fn candidates(house: Household, turn: Turn) -> List<Candidate> {
  claim result.map(each => each.person)
    == house.people.keys().filter(id => is_in_for(house, id, turn))

  claim every each in result { is_in_for(house, each.person, turn) }

  with_overlap = overlaps.people_with_overlap(house, turn)
  members = house.people.keys().filter(id => house.is_in(id, turn))
  members.map(person => Candidate { person, has_overlap: with_overlap.has(person) })
}

// `taker` is none if nobody can take the turn.
pub data Proposal { turn: Turn, taker: PersonId? }

// Returns a proposal for each of the week's turns that has nobody, from today on, in the list's
// order.
pub fn propose(house: Household, monday: DayNumber, today: DayNumber) -> List<Proposal> {
  // No turn is taken from anyone, and none is given to someone who's out or hasn't rated it.
  claim every proposal in result {
    proposal.turn.day >= today and house.doer(proposal.turn) is none
  }

  claim every proposal in result {
    if proposal.taker is some(id) {
      is_in_for(house, id, proposal.turn) and house.job(proposal.turn).rating_by(id) is not none
    }
  }

  // Earlier proposals count, so each is made in this draft and added to these loads.
  var draft = copy house, loads = rota.week_loads(house, monday), proposals = List<Proposal>()
  for turn in rota.turns_of_week(house, monday) {
    if turn.day < today or house.doer(turn) is not none { continue }
    lightest = lightest_taker(draft, loads, turn)
    if lightest is some((taker, load)) {
      draft.cover(turn, taker) catch _ { panic("every candidate is in") }
      loads[taker].total = load
    }

    proposals.push(Proposal { turn, taker: lightest?.0 })
  }

  proposals
}

// Returns who would have the lowest load after taking the turn, and that load.
fn lightest_taker(
  house: Household,
  loads: Map<PersonId, WeekLoad>,
  turn: Turn,
) -> (PersonId, Int)? {
  claim if result is some((id, _)) {
    is_in_for(house, id, turn) and house.job(turn).rating_by(id) is not none
  }

  var lightest: (PersonId, Int)? = none
  for candidate in candidates(house, turn) {
    if candidate.has_overlap { continue }
    weight = house.job(turn).turn_weight(candidate.person) else continue
    load = loads[candidate.person].total + weight

    // A tie goes to the earlier lane.
    if lightest is some((_, lowest)) and lowest <= load { continue }
    lightest = (candidate.person, load)
  }

  lightest
}

pub fn accept(edit house: Household, proposals: [Proposal]) {
  claim identical(house.owners, old house.owners)
  claim every turn: Turn {
    house.covers.get(turn) == (old house.covers).get(turn)
      or any proposal in proposals { proposal.turn == turn }
  }

  for proposal in proposals {
    taker = proposal.taker else continue
    house.cover(proposal.turn, taker) catch _ { panic("nothing changes while cover is proposed") }
  }
}
