import ./days { Weekdays }
import ./fares { Stay }
import ./helpers { march, one_way, round_trip, span, trip }

test "both flights have to be in the season" {
  offer = Offer.single(round_trip("A", 100))
  expect offer.allows(trip(0, 1, 28))
  expect not offer.allows(trip(0, 0, 5))
  expect not offer.allows(trip(0, 25, 29))
}

test "a blackout stops flights, but not a stay across it" {
  offer = Offer.single(Fare { ..round_trip("A", 100), blackouts: [span(10, 12)] })
  expect offer.allows(trip(0, 9, 13))
  expect not offer.allows(trip(0, 12, 13))
  expect not offer.allows(trip(0, 9, 10))
}

test "each direction has its own travel days" {
  (out_days, home_days) = (Weekdays.only([:tuesday]), Weekdays.only([:friday]))
  offer = Offer.single(Fare { ..round_trip("A", 100), out_days, home_days })
  expect offer.allows(trip(0, 2, 5))
  expect not offer.allows(trip(0, 5, 9))
}

test "the limits on booking and staying include their ends" {
  stay = Stay { min_nights: 3, max_nights: 5 }
  offer = Offer.single(Fare { ..round_trip("A", 100), advance_days: 7, stay })
  expect offer.allows(trip(3, 10, 13)) and offer.allows(trip(3, 10, 15))
  expect not offer.allows(trip(4, 10, 13))
  expect not offer.allows(trip(3, 10, 12)) and not offer.allows(trip(3, 10, 16))
}

test "a one-way ticket home counts its advance purchase from the flight home" {
  offer = Offer.pair(one_way("OUT", 100), Fare { ..one_way("HOME", 80.50), advance_days: 14 })
  expect offer.price() == 180.50
  expect offer.last_chance(march(10), march(20), march(1)) == trip(6, 10, 20)
  expect offer.last_chance(march(10), march(28), march(1)) == trip(10, 10, 28)
  expect offer.last_chance(march(10), march(20), march(7)) is none
}

test "one-way fares are paired in every order" {
  offers = on_sale([one_way("A", 100), round_trip("R", 500), one_way("B", 30)])
  expect offers.map(offer => offer.price()) == [200, 130, 500, 130, 60]
}
