stet 55 sha384:26ddffcae810c9e652173bd82c143449b901fbec22662ef3d37be99e9c436ea6b13803723d2f2c6d0cbd96cded67af8a

// All that this program may access. If its code needs more, stet check says what to add.
limits src/main.stet
  may edit $1
  may read /etc/localtime, /usr/share/zoneinfo
  // A screen has to ask src/privacy for a rating, which takes that person's PIN.
  only src/privacy may use src/chores.Job.rating_by
  only src/screens/pin_form may use src/privacy.unlock, src/household.Household.set_pin
  only src/screens/ratings may use src/privacy.Access.rating
  only src/screens/ratings, src/sample may use src/household.Household.rate
  only src/household, src/sample may use src/chores.Job.rate
  only src/household may use src/chores.Chore.forget_ratings
  // A rating can be worked out from a chore's weight, from a load before and after a trade, or from
  // the saved bytes.
  only src/household, src/search may use src/chores.Chore.weight
  only src/trades, src/screens/board_view may use src/household.Household.load
  only src/rota, src/gaps may use src/chores.Job.turn_weight
  only src/gaps, src/screens/week_sheet may use src/rota.week_loads
  only src/screens/offers may use src/trades.is_lighter
  only src/household_file may use bytes.encode, bytes.encode_to
  only src/folder may use src/household_file.encode
