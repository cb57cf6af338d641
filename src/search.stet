// Searches all the trades in which two or three chores change hands.
//
// Every chore weighs something, so whoever takes one has to give one up. That leaves three shapes:
// a swap, a swap in which one side takes an extra chore, and a ring of three people.
import ./chores { ChoreId }
import ./household { Household }
import ./people { PersonId }
import ./trades { Handover, Trade }

// A chore that its owner has rated. Here, a person is a position in `Search.people`.
data Tradable {
  id: ChoreId,
  owner: Size,
  weight: Int,
  // What it would weigh to each other person, or none if they're away or haven't rated it.
  weight_to: List<Int?>,
}

// `tradable` is a position in `Search.tradables`.
data Move { tradable: Size, to: Size }

// `relief` is how much lighter all the loads get, added up.
data Found { moves: List<Move>, relief: Int }

type Search { people: List<PersonId>, tradables: List<Tradable> }

// Returns the most helpful trade for each chore that has one, with the greatest relief first.
pub fn suggest(house: Household) -> List<Trade> {
  claim every trade in result { trade.outcome(house) is not none }

  search = Search(house)
  var suggestions = List<Trade>()
  for found in search.best_by_chore().values().sorted_by(each => -each.relief) {
    trade = search.trade(found.moves)
    if trade.outcome(house) is none { panic("the search finds only helpful trades") }
    suggestions.push_unique(trade)
  }

  suggestions
}

fn Search.new(house: Household) -> Search {
  members = house.people.keys()
  var tradables = List<Tradable>()
  for owner, member in members {
    for id in house.chores_of(member) {
      chore = house.chore(id)
      if not chore.is_rated_by(member) { continue }
      weight_to = members.map(taker => {
        is_home = chore.first_hour_away(house.person(taker).home) is none
        if taker != member and is_home and chore.is_rated_by(taker) {
          some(chore.weight(taker))
        } else {
          none
        }
      })

      tradables.push(Tradable { id, owner, weight: chore.weight(member), weight_to })
    }
  }

  Search { people: members, tradables }
}

fn Search.best_by_chore(self) -> Map<Size, Found> {
  var best = Map<Size, Found>()
  @each_harmless_trade((moves, relief) => {
    if relief == 0 { return }
    for move in moves {
      // If two trades bring the same relief, the smaller is easier to agree on.
      is_beaten = best.get(move.tradable) is some(known)
        and (known.relief, -known.moves.size) >= (relief, -moves.size)
      if not is_beaten { best[move.tradable] = Found { moves: copy moves, relief } }
    }
  })

  best
}

// Visits each trade that makes nobody's load heavier, with its relief.
fn Search.each_harmless_trade(self, visit: fn([Move], Int)) {
  for first, taken in @tradables {
    for second, given in @tradables {
      // In every shape, someone takes one chore and gives up another that's at least as heavy.
      gain = given.weight - (taken.weight_to[given.owner] else continue)
      if gain < 0 { continue }
      @each_swap(first, second, gain, visit)
      @each_ring(first, second, gain, visit)
    }
  }
}

// The owner of `second` gains `gain` by swapping it for `first`, and may spend that on an extra
// chore.
fn Search.each_swap(self, first: Size, second: Size, gain: Int, visit: fn([Move], Int)) {
  (partner, taker) = (@tradables[first].owner, @tradables[second].owner)
  partner_gain = @tradables[first].weight - (@tradables[second].weight_to[partner] else return)
  (there, back) = (Move { tradable: first, to: taker }, Move { tradable: second, to: partner })
  if partner_gain >= 0 { visit([there, back], gain + partner_gain) }

  for third, extra in @tradables {
    // The extra chore may be a third person's. If it's the partner's, it can make up for a loss.
    shed_by_partner = if extra.owner == partner { extra.weight } else { 0 }
    if third == first or partner_gain + shed_by_partner < 0 { continue }
    if extra.weight_to[taker] is some(cost) and cost <= gain {
      visit(
        [there, back, Move { tradable: third, to: taker }],
        gain - cost + partner_gain + extra.weight,
      )
    }
  }
}

// `first` goes to the owner of `second`, who gains `gain`, and a third person closes the ring.
fn Search.each_ring(self, first: Size, second: Size, gain: Int, visit: fn([Move], Int)) {
  // A ring is visited once, from its earliest chore.
  if second < first { return }
  (start, middle) = (@tradables[first], @tradables[second])
  for third in first + 1..@tradables.size {
    end = @tradables[third]
    end_gain = end.weight - (middle.weight_to[end.owner] else continue)
    start_gain = start.weight - (end.weight_to[start.owner] else continue)
    if end_gain < 0 or start_gain < 0 { continue }
    moves = [
      Move { tradable: first, to: middle.owner },
      Move { tradable: second, to: end.owner },
      Move { tradable: third, to: start.owner },
    ]
    visit(moves, gain + end_gain + start_gain)
  }
}

// The handovers are sorted, so that a trade is the same however it was reached.
fn Search.trade(self, moves: [Move]) -> Trade {
  handovers = moves.sorted_by(move => move.tradable).map(move => {
    tradable = @tradables[move.tradable]
    Handover { chore: tradable.id, from: @people[tradable.owner], to: @people[move.to] }
  })

  Trade { handovers }
}
