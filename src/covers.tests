// What becomes of a cover when the household changes around it.
import ./fixtures { cover, home_except, listed, named, sample_without, trip, turn_of, wedding }
import ./household { Household }

// Lakshmi is at the wedding, and Ravi cooks Friday's dinner for her.
fn covered_dinner() -> Household {
  var house = sample_without("Lakshmi")
  cover(edit house, "Cook dinner", 12, "Ravi")
  house
}

const ravi_cooks: List<Text> = ["Fri 19:00  Ravi (cover) - Cook dinner (50 min)"]

fn covers(house: Household) -> List<Text> { listed(house, 8, "(cover)") }

test "a cover is for one date, and changes no lane" {
  house = covered_dinner()
  expect covers(house) == ravi_cooks and listed(house, each(1, 15), "(cover)").is_empty()
  expect house.lanes() == sample_without("Lakshmi").lanes()
}

test "nobody can cover a turn that they aren't in for" {
  var house = covered_dinner()
  expect cover(edit house, "Cook dinner", 12, each("Lakshmi", "Padma")) fails household.NotIn {}
  expect house == covered_dinner()
}

test "choosing the owner clears a cover" {
  var house = covered_dinner()
  cover(edit house, "Cook dinner", 11, "Arjun")
  expect covers(house).size == 2
  cover(edit house, "Cook dinner", 11, "Lakshmi")
  expect house == covered_dinner()
}

test "a cover stays when its chore changes lanes, until the coverer owns it" {
  var house = covered_dinner()
  dinner = turn_of(house, "Cook dinner", 12).chore
  house.unclaim(dinner)
  house.give(dinner, named(house, "Arjun"))
  expect covers(house) == ravi_cooks
  house.give(dinner, named(house, "Ravi"))
  expect house.covers.is_empty()
}

test "a cover ends when its coverer is removed or no longer in, or its chore is removed" {
  var house = covered_dinner()
  ravi = named(house, "Ravi")
  match each(0..4) {
    0 => house.remove_person(ravi)
    1 => house.set_hours(ravi, home_except([4 * 24 + 19]))
    2 => house.add_trip(ravi, trip(12, 19, 12, 20))
    else => house.remove_chore(turn_of(house, "Cook dinner", 12).chore)
  }

  expect house.covers.is_empty()
}

test "a cover follows an edited job while it has that day, and the coverer is in" {
  (days, hour, stays) = each((5, 20, true), (4, 19, false), (5, 18, false))
  var house = covered_dinner()
  id = turn_of(house, "Cook dinner", 12).chore
  var dinner = copy house.chore(id)
  dinner.jobs[0].schedule.days.truncate(days)
  dinner.jobs[0].schedule.start = hour * 60
  house.update_chore(id, dinner)
  expect house.covers.is_empty() != stays
}

test "removing the planning ends its cover, and leaves the shopping's with the shopping" {
  var house = covered_dinner()
  cover(edit house, "Menu", 13, "Thatha")
  cover(edit house, "Veg", 14, "Arjun")
  house.remove_job(turn_of(house, "Menu", 13).card())
  expect house.covers.size == 2
  expect covers(house)
    == ravi_cooks + ["Sun 08:00  Arjun (cover) - Buy: Veg, for Cook dinner (60 min)"]
}

test "removing a trip gives back just its person's own turns that it touched" {
  var house = covered_dinner()
  cover(edit house, "Cook dinner", 11, "Arjun")
  cover(edit house, "Wash dishes", 13, "Arjun")
  house.remove_trip(named(house, "Lakshmi"), 0)
  expect covers(house) == [
    "Thu 19:00  Arjun (cover) - Cook dinner (50 min)",
    "Sat 21:00  Arjun (cover) - Wash dishes (30 min)",
  ]
}

test "a turn isn't given back while another trip keeps its owner away" {
  var house = covered_dinner()
  lakshmi = named(house, "Lakshmi")
  house.add_trip(lakshmi, each(wedding(), trip(12, 0, 12, 20)))
  house.remove_trip(lakshmi, 0)
  expect covers(house) == ravi_cooks
  house.remove_trip(lakshmi, 0)
  expect house.covers.is_empty()
}
