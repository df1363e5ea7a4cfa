import ./days { Weekdays }
import ./fares { Stay }
import ./helpers { march, one_way, round_trip, span, trip }

fn first_of(fare: Fare, existing: [Fare], today: Int = -30) -> Trip? {
  first_short_trip(fare, existing, march(today))?.trip
}

test "a short trip is home by the Friday of its week" {
  new = round_trip("NEW", 300)
  expect first_of(Fare { ..new, stay: Stay { min_nights: 4 } }, []) == trip(-13, 1, 5)
  expect first_of(Fare { ..new, stay: Stay { min_nights: 5 } }, []) is none
  expect first_of(Fare { ..new, season: span(5, 28) }, []) == trip(-9, 5, 5)
  expect first_of(Fare { ..new, season: span(6, 7) }, []) is none
  over_a_weekend = Fare {
    ..new,
    out_days: Weekdays.only([:friday, :sunday]),
    home_days: Weekdays.only([:monday]),
  }

  expect first_of(over_a_weekend, []) is none
}

test "it's booked from today on, and at most 14 days ahead" {
  new = round_trip("NEW", 300)
  expect first_of(Fare { ..new, advance_days: 14 }, []) == trip(-13, 1, 1)
  expect first_of(Fare { ..new, advance_days: 15 }, []) is none
  expect first_of(new, [], today: 3) == trip(3, 3, 3)
  expect first_of(new, [], today: 27) is none
}

test "it's booked on the first day that an offer which is as cheap can't be" {
  rival = Fare { ..round_trip("OLD", 300), advance_days: 7 }
  expect first_of(round_trip("NEW", 300), [rival]) == trip(-5, 1, 1)
  expect first_of(Fare { ..round_trip("NEW", 300), advance_days: 7 }, [rival]) is none
}

test "a pair counts at its own price, whatever the refund terms" {
  new = Fare { ..round_trip("NEW", 300), refund: :in_full }
  (dear, half) = (round_trip("OLD", 400), one_way("HALF", 150.01))
  expect first_of(new, [dear, Fare { ..half, price: 150 }]) is none
  expect first_short_trip(new, [dear, half], march(1))?.rival == :pair(half, half)
}
