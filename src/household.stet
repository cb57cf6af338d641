// The family, its chores, who owns each, and who stands in on a date. This module knows nothing of
// screens or files.
import bytes { Bytes }
import ./chores {
  Card, Chore, ChoreId, Job, Rating, Turn, chore_burden, fits, is_same_but_for_ratings,
}
import ./dates { Span }
import ./names { Name }
import ./people { Person, PersonId, is_in_throughout }
import ./pins { Pin }
import ./trips { Trip }
import ./week { HomeHours, Hour }

pub type Household {
  pub readonly people: Map<PersonId, Person> = Map(),
  pub readonly chores: Map<ChoreId, Chore> = Map(),
  // A chore that isn't listed here is unclaimed.
  pub readonly owners: Map<ChoreId, PersonId> = Map(),
  next_id: Int = 0,
  pub readonly covers: Map<Turn, PersonId> = Map(),
}
  // A chore's owner lives here, and is home for every minute of it and of what's nested under it.
  claim every id, owner in @owners {
    @chores.get(id) is some(chore)
      and @people.get(owner) is some(person)
      and fits(chore, person.home)
  }

  // A cover is of a turn that exists, by someone who is in for it and doesn't own it.
  claim every turn, coverer in @covers { may_cover(@people, @chores, @owners, turn, coverer) }

  // No id is used twice.
  claim every id, _ in @people { Int(id) < @next_id }
  claim every id, _ in @chores { Int(id) < @next_id }

  // Whatever replaces or drops a PIN erases the ratings that were behind it.
  claim every method {
    every id, person in old @people {
      (@people.get(id) is some(now) and now.pin == person.pin) or has_no_ratings(self, id)
    }
  }

pub Household is Bytes { is_saved = true }

pub fn Household.new() -> Household { Household {} }

pub fn Household.person(self, id: PersonId) -> read Person {
  @people.get(id) else panic("a person's id comes from this household")
}

pub fn Household.chore(self, id: ChoreId) -> read Chore {
  @chores.get(id) else panic("a chore's id comes from this household")
}

// Returns a card for each of these chores' jobs, in order.
pub fn Household.cards(self, ids: [ChoreId]) -> List<Card> {
  ids.flat_map(id => List.filled_by(@chore(id).jobs.size, job => Card { chore: id, job }))
}

pub fn Household.job_at(self, card: Card) -> read Job { @chore(card.chore).jobs[card.job] }

// Nobody owns the lane of unclaimed chores.
pub data Lane { owner: PersonId?, chores: List<ChoreId> }

pub fn Household.chores_of(self, owner: PersonId?) -> List<ChoreId> {
  claim every id: ChoreId {
    result.has(id) == (@chores.has(id) and @owners.get(id) == owner)
  }

  claim every id in result { result.count(other => other == id) == 1 }

  @chores.keys().filter(id => @owners.get(id) == owner)
}

// Returns the lane of unclaimed chores, and then one lane for each person.
pub fn Household.lanes(self) -> List<Lane> {
  claim result.size == @people.size + 1 and result[0].owner is none
  claim every at, id in @people.keys() { result[at + 1].owner == id }

  // Every chore is in a lane, which is its owner's, and nobody has two lanes.
  claim every id, _ in @chores {
    any lane in result { lane.chores.has(id) }
  }

  claim every lane in result {
    every id in lane.chores {
      @chores.has(id)
        and @owners.get(id) == lane.owner
        and lane.chores.count(other => other == id) == 1
    }
  }

  claim every i in 0..result.size {
    every j in 0..i { result[i].owner != result[j].owner }
  }

  var lanes: List<Lane> = [Lane { owner: none, chores: @chores_of(none) }]
  for id in @people.keys() { lanes.push(Lane { owner: id, chores: @chores_of(id) }) }
  lanes
}

pub spec fn is_turn(all_chores: Map<ChoreId, Chore>, turn: Turn) -> Bool {
  all_chores.get(turn.chore) is some(chore)
    and chore.jobs.get(turn.job) is some(job)
    and job.schedule.days.has(dates.weekday(turn.day))
}

pub spec fn is_in_for(house: Household, id: PersonId, turn: Turn) -> Bool {
  house.people.get(id) is some(person)
    and house.chores.get(turn.chore) is some(chore)
    and chore.jobs.get(turn.job) is some(job)
    and is_in_throughout(person, job.schedule, turn.day)
}

pub fn Household.job(self, turn: Turn) -> read Job { @job_at(turn.card()) }

pub fn Household.span(self, turn: Turn) -> Span { dates.job_span(@job(turn).schedule, turn.day) }

pub fn Household.is_in(self, id: PersonId, turn: Turn) -> Bool {
  claim result == is_in_for(self, id, turn)

  @person(id).is_in(@job(turn).schedule, turn.day)
}

// Who a turn falls to.
pub type Duty = owner(PersonId) | cover(PersonId) | needs_cover | unclaimed

pub fn Household.duty(self, turn: Turn) -> Duty {
  claim (result is :cover(_)) == @covers.has(turn)
  claim match result {
    :cover(id) => @covers.get(turn) == id and is_in_for(self, id, turn)
    :owner(id) => @owners.get(turn.chore) == id and is_in_for(self, id, turn)
    :needs_cover => @owners.get(turn.chore) is some(id) and not is_in_for(self, id, turn)
    :unclaimed => not @owners.has(turn.chore)
  }

  if @covers.get(turn) is some(coverer) { return :cover(coverer) }
  owner = @owners.get(turn.chore) else return :unclaimed
  if @is_in(owner, turn) { :owner(owner) } else { :needs_cover }
}

// Returns who will really do the turn.
pub fn Household.doer(self, turn: Turn) -> PersonId? {
  claim if result is some(id) { is_in_for(self, id, turn) }
  claim if @covers.has(turn) {
    result == @covers.get(turn)
  } else if @owners.get(turn.chore) is some(owner) and is_in_for(self, owner, turn) {
    result == owner
  } else {
    result is none
  }

  match @duty(turn) {
    :owner(id) | :cover(id) => id
    :needs_cover | :unclaimed => none
  }
}

// This takes the household's parts, since it's asked partway through a change.
pub fn may_cover(
  members: Map<PersonId, Person>,
  all_chores: Map<ChoreId, Chore>,
  owners: Map<ChoreId, PersonId>,
  turn: Turn,
  coverer: PersonId,
) -> Bool {
  person = members.get(coverer) else return false
  job = all_chores.get(turn.chore)?.jobs.get(turn.job) else return false
  owners.get(turn.chore) != coverer
    and job.schedule.days.has(dates.weekday(turn.day))
    and person.is_in(job.schedule, turn.day)
}

// Returns the covers that a change ended. One that it gave to someone else hasn't ended.
pub fn ended_covers(before: Household, after: Household) -> Map<Turn, PersonId> {
  claim every turn: Turn {
    result.get(turn) == if after.covers.has(turn) { none } else { before.covers.get(turn) }
  }

  var ended = Map<Turn, PersonId>()
  for turn, coverer in before.covers {
    if not after.covers.has(turn) { ended[turn] = coverer }
  }

  ended
}

// Each change below says what it does, and uses these to say what it leaves alone.
spec fn keeps_other_people(before: Household, after: Household, id: PersonId) -> Bool {
  every other: PersonId {
    other == id or after.people.get(other) == before.people.get(other)
  }
}

spec fn keeps_other_chores(before: Household, after: Household, id: ChoreId) -> Bool {
  every other: ChoreId {
    other == id or identical(after.chores.get(other), before.chores.get(other))
  }
}

spec fn keeps_other_owners(before: Household, after: Household, id: ChoreId) -> Bool {
  every other: ChoreId {
    other == id or after.owners.get(other) == before.owners.get(other)
  }
}

spec fn keeps_other_covers(before: Household, after: Household, turn: Turn) -> Bool {
  every other: Turn {
    other == turn or after.covers.get(other) == before.covers.get(other)
  }
}

// No cover begins. One ends just if its turn is gone, or its coverer is gone, out or now the owner.
pub spec fn ends_just_lapsed_covers(before: Household, after: Household) -> Bool {
  every turn: Turn {
    if before.covers.get(turn) is some(coverer)
        and is_turn(after.chores, turn)
        and is_in_for(after, coverer, turn)
        and after.owners.get(turn.chore) != coverer {
      after.covers.get(turn) == coverer
    } else {
      not after.covers.has(turn)
    }
  }
}

// Every turn that the trip doesn't touch keeps its cover, and has the same people in for it.
spec fn keeps_untouched_turns(before: Household, after: Household, trip: Trip) -> Bool {
  every turn: Turn {
    if before.chores.get(turn.chore) is some(chore)
        and chore.jobs.get(turn.job) is some(job)
        and not trip.touches(dates.job_span(job.schedule, turn.day)) {
      after.covers.get(turn) == before.covers.get(turn)
        and every id: PersonId { is_in_for(after, id, turn) == is_in_for(before, id, turn) }
    }
  }
}

// Every chore is as it was, apart from this person's ratings of it.
spec fn keeps_all_but_ratings(before: Household, after: Household, person: PersonId) -> Bool {
  (every id, _ in after.chores { before.chores.has(id) }) and every id, chore in before.chores {
    after.chores.get(id) is some(now) and is_same_but_for_ratings(chore, now, person)
  }
}

spec fn has_no_ratings(house: Household, person: PersonId) -> Bool {
  every _, chore in house.chores {
    every job in chore.jobs { job.rating_by(person) is none }
  }
}

pub data Away { hour: Hour }

pub fn Household.give(edit self, id: ChoreId, to: PersonId) {
  require @chores.has(id), @people.has(to)

  claim succeeds == fits(old @chores[id], old @people[to].home)
  claim if succeeds { @owners.get(id) == to } else { identical(self, old self) }
  claim keeps_other_owners(old self, self, id)
  claim identical(@chores, old @chores) and identical(@people, old @people)
  claim ends_just_lapsed_covers(old self, self)

  if @chore(id).first_hour_away(@person(to).home) is some(hour) { fail Away { hour } }
  @covers.retain((turn, coverer) => turn.chore != id or coverer != to)
  @owners[id] = to
}

pub fn Household.unclaim(edit self, id: ChoreId) {
  claim not @owners.has(id) and keeps_other_owners(old self, self, id)
  claim identical(@chores, old @chores) and identical(@people, old @people)
  claim identical(@covers, old @covers) and ends_just_lapsed_covers(old self, self)

  _ = @owners.swap_remove(id)
}

pub fn Household.add_person(edit self, take person: Person) -> PersonId {
  claim not (old @people).has(result) and @people.get(result) == old person
  claim keeps_other_people(old self, self, result)
  claim identical(@chores, old @chores) and identical(@owners, old @owners)
  claim identical(@covers, old @covers)

  id = PersonId(@next_id)
  @next_id += 1
  @people[id] = person
  id
}

pub fn Household.rename(edit self, id: PersonId, take name: Name) {
  require @people.has(id)

  claim @people.get(id) == Person { ..old @people[id], name }
  claim keeps_other_people(old self, self, id)
  claim identical(@chores, old @chores) and identical(@owners, old @owners)
  claim identical(@covers, old @covers)

  @people[id].name = name
}

pub fn Household.set_hours(edit self, id: PersonId, home: HomeHours) {
  require @people.has(id)

  claim @people.get(id) == Person { ..old @people[id], home }
  claim keeps_other_people(old self, self, id)
  claim identical(@chores, old @chores) and ends_just_lapsed_covers(old self, self)

  // Just the chores that the person is no longer home for become unclaimed.
  claim every chore_id, chore in @chores {
    if (old @owners).get(chore_id) == id and not fits(chore, home) {
      not @owners.has(chore_id)
    } else {
      @owners.get(chore_id) == (old @owners).get(chore_id)
    }
  }

  @owners.retain((chore, owner) => owner != id or @chores[chore].first_hour_away(home) is none)
  @people[id].home = home
  @covers.retain((turn, coverer) => may_cover(@people, @chores, @owners, turn, coverer))
}

pub fn Household.add_trip(edit self, id: PersonId, trip: Trip) {
  require @people.has(id)

  claim @people.get(id) == Person { ..old @people[id], trips: old @people[id].trips + [trip] }
  claim keeps_other_people(old self, self, id)
  claim identical(@chores, old @chores) and identical(@owners, old @owners)
  claim ends_just_lapsed_covers(old self, self) and keeps_untouched_turns(old self, self, trip)

  @people[id].trips.push(trip)
  @covers.retain((turn, coverer) => may_cover(@people, @chores, @owners, turn, coverer))
}

pub fn Household.remove_trip(edit self, id: PersonId, at: Size) {
  require @people.get(id) is some(person) and at < person.trips.size

  claim @people.get(id) == Person {
    ..old @people[id],
    trips: (old @people)[id].trips[..at] + (old @people)[id].trips[at + 1..],
  }

  claim keeps_other_people(old self, self, id)
  claim identical(@chores, old @chores) and identical(@owners, old @owners)
  claim keeps_untouched_turns(old self, self, (old @people)[id].trips[at])

  // The person gets back their own turns that the trip made them miss, if they're now in. No other
  // cover ends.
  claim every turn, _ in @covers { (old @covers).has(turn) }
  claim every turn, coverer in old @covers {
    if @owners.get(turn.chore) == id
        and (old @people)[id].trips[at].touches(@span(turn))
        and is_in_for(self, id, turn) {
      not @covers.has(turn)
    } else {
      @covers.get(turn) == coverer
    }
  }

  trip = @people[id].trips.remove(at)
  @covers.retain((turn, _) => {
    schedule = @chores[turn.chore].jobs[turn.job].schedule
    was_missed = @owners.get(turn.chore) == id and trip.touches(dates.job_span(schedule, turn.day))
    not (was_missed and @people[id].is_in(schedule, turn.day))
  })
}

pub data NotIn {}

// Has this person do the turn. If they own it, that just clears its cover.
pub fn Household.cover(edit self, turn: Turn, id: PersonId) {
  require @people.has(id)

  claim succeeds == is_in_for(old self, id, turn)
  claim if fails {
    identical(self, old self)
  } else if @owners.get(turn.chore) == id {
    not @covers.has(turn)
  } else {
    @covers.get(turn) == id
  }

  claim keeps_other_covers(old self, self, turn)
  claim identical(self, Household { ..old self, covers: @covers })

  if not @job(turn).schedule.days.has(dates.weekday(turn.day)) {
    panic("a turn comes from this household")
  }

  if not @is_in(id, turn) { fail NotIn {} }
  if @owners.get(turn.chore) == id { @clear_cover(turn) } else { @covers[turn] = id }
}

pub fn Household.clear_cover(edit self, turn: Turn) {
  claim not @covers.has(turn) and keeps_other_covers(old self, self, turn)
  claim identical(self, Household { ..old self, covers: @covers })

  _ = @covers.swap_remove(turn)
}

pub fn Household.remove_person(edit self, id: PersonId) {
  claim not @people.has(id) and keeps_other_people(old self, self, id)
  claim has_no_ratings(self, id) and keeps_all_but_ratings(old self, self, id)
  claim ends_just_lapsed_covers(old self, self)

  // The person's chores become unclaimed, and nobody else's do.
  claim every chore: ChoreId {
    if (old @owners).get(chore) == id {
      not @owners.has(chore)
    } else {
      @owners.get(chore) == (old @owners).get(chore)
    }
  }

  @forget_ratings(id)
  @covers.retain((_, coverer) => coverer != id)
  @owners.retain((_, owner) => owner != id)
  @people.retain((other, _) => other != id)
}

// A new chore is unclaimed.
pub fn Household.add_chore(edit self, take chore: Chore) -> ChoreId {
  claim not (old @chores).has(result) and not @owners.has(result)
  claim identical(@chores.get(result), some(old chore))
    and keeps_other_chores(old self, self, result)
  claim identical(@people, old @people) and identical(@owners, old @owners)
  claim identical(@covers, old @covers)

  id = ChoreId(@next_id)
  @next_id += 1
  @chores[id] = chore
  id
}

// Covers know a job by its position, so this can edit jobs or add them at the end. `remove_job`
// takes one out.
pub fn Household.update_chore(edit self, id: ChoreId, take chore: Chore) {
  require @chores.get(id) is some(current) and current.jobs.size <= chore.jobs.size

  claim identical(@chores.get(id), some(old chore)) and keeps_other_chores(old self, self, id)
  claim keeps_other_owners(old self, self, id) and identical(@people, old @people)
  claim ends_just_lapsed_covers(old self, self)

  // The chore keeps its owner if they're home for all of it, and is otherwise unclaimed.
  claim if (old @owners).get(id) is some(owner) and fits(old chore, old @people[owner].home) {
    @owners.get(id) == owner
  } else {
    not @owners.has(id)
  }

  if @owners.get(id) is some(owner) and chore.first_hour_away(@person(owner).home) is not none {
    @unclaim(id)
  }

  @chores[id] = chore
  @covers.retain((turn, coverer) => may_cover(@people, @chores, @owners, turn, coverer))
}

// Removes some planning or shopping.
pub fn Household.remove_job(edit self, card: Card) {
  require @chores.get(card.chore) is some(chore) and 1 <= card.job < chore.jobs.size

  claim identical(
    @chores[card.chore].jobs,
    (old @chores)[card.chore].jobs[..card.job] + (old @chores)[card.chore].jobs[card.job + 1..],
  )

  claim keeps_other_chores(old self, self, card.chore)
  claim identical(@people, old @people) and identical(@owners, old @owners)

  // Just that job's covers end. Those of the jobs after it move up with them.
  claim every turn: Turn {
    if turn.chore != card.chore or turn.job < card.job {
      @covers.get(turn) == (old @covers).get(turn)
    } else if turn.job > card.job {
      @covers.get(Turn { ..turn, job: turn.job - 1 }) == (old @covers).get(turn)
    }
  }

  @covers = covers_without_job(@covers, card)
  _ = @chores[card.chore].jobs.remove(card.job)
}

pub fn covers_without_job(covers: Map<Turn, PersonId>, card: Card) -> Map<Turn, PersonId> {
  var kept = Map<Turn, PersonId>()
  for turn, coverer in covers {
    invariant every moved: Turn {
      if moved.chore != card.chore or moved.job < card.job {
        kept.get(moved) == if _rest.has(moved) { none } else { covers.get(moved) }
      } else if Size.of(moved.job + 1) is some(job) {
        was = Turn { ..moved, job }
        kept.get(moved) == if _rest.has(was) { none } else { covers.get(was) }
      } else {
        not kept.has(moved)
      }
    }

    if turn.chore != card.chore or turn.job < card.job {
      kept[turn] = coverer
    } else if turn.job > card.job {
      kept[Turn { ..turn, job: turn.job - 1 }] = coverer
    }
  }

  kept
}

pub fn Household.remove_chore(edit self, id: ChoreId) {
  claim not @chores.has(id) and keeps_other_chores(old self, self, id)
  claim keeps_other_owners(old self, self, id) and identical(@people, old @people)
  claim ends_just_lapsed_covers(old self, self)

  @unclaim(id)
  @covers.retain((turn, _) => turn.chore != id)
  @chores.retain((other, _) => other != id)
}

pub fn Household.rate(edit self, person: PersonId, card: Card, rating: Rating) {
  require @chores.get(card.chore) is some(chore) and card.job < chore.jobs.size

  claim keeps_all_but_ratings(old self, self, person)
    and keeps_other_chores(old self, self, card.chore)
  claim every at, each in @chores[card.chore].jobs {
    before = (old @chores)[card.chore].jobs[at]
    each.rating_by(person) == if at == card.job { some(rating) } else { before.rating_by(person) }
  }

  claim identical(@people, old @people) and identical(@owners, old @owners)
  claim identical(@covers, old @covers)

  @chores[card.chore].jobs[card.job].rate(person, rating)
}

// Anyone can replace a PIN that's been forgotten, so doing that erases the ratings behind it.
pub fn Household.set_pin(edit self, person: PersonId, take pin: Pin) {
  require @people.has(person)

  claim has_no_ratings(self, person) and keeps_all_but_ratings(old self, self, person)
  claim @people.get(person) == Person { ..old @people[person], pin }
  claim keeps_other_people(old self, self, person) and identical(@owners, old @owners)
  claim identical(@covers, old @covers)

  @forget_ratings(person)
  @people[person].pin = pin
}

fn Household.forget_ratings(edit self, person: PersonId) {
  claim has_no_ratings(self, person) and keeps_all_but_ratings(old self, self, person)

  for _, edit chore in @chores { chore.forget_ratings(person) }
}

// A person's load is what the chores that they own weigh to them.
pub spec fn burden_of(house: Household, person: PersonId) -> Int {
  house.chores.entry_list().sum(entry => {
    if house.owners.get(entry.key) == person { chore_burden(entry.value, person) } else { 0 }
  })
}

pub fn Household.load(self, person: PersonId) -> Int {
  claim result == burden_of(self, person)

  var total = 0
  for id, chore in @chores {
    if @owners.get(id) == person { total += chore.weight(person) }
  }

  total
}

// Returns whether the person's load leaves out a job that they own but haven't rated.
pub fn Household.has_unrated_load(self, person: PersonId) -> Bool {
  claim result == any id, chore in @chores {
    @owners.get(id) == person and any job in chore.jobs { job.rating_by(person) is none }
  }

  @chores.any((id, chore) => @owners.get(id) == person and not chore.is_rated_by(person))
}
