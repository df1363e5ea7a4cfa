import ./days { Weekdays }
import ./fares { Stay }
import ./helpers { march, one_way, round_trip, span, trip }

fn in_march(today: Int) -> Window { Window { season: span(1, 28), today: march(today) } }

test "an open fare allows every pair of dates, day trips included" {
  expect all_trips(:single(round_trip("A", 100)), in_march(0)).size == 28 * 29 / 2
}

test "dates whose booking deadline has passed are left out" {
  fare = Fare { ..round_trip("A", 100), advance_days: 7, stay: Stay { min_nights: 1 } }
  found = all_trips(:single(fare), in_march(19))
  expect found == [trip(19, 26, 27), trip(19, 26, 28), trip(20, 27, 28)]
}

test "a later deadline is enough to tell two offers apart" {
  relaxed = Offer.single(round_trip("A", 100))
  strict = Offer.single(Fare { ..round_trip("B", 100), advance_days: 1 })
  expect first_trip(relaxed, in_march(-30), but_not: strict) == trip(1, 1, 1)
  expect first_trip(strict, in_march(-30), but_not: relaxed) is none
}

test "a fare whose only trip fills the season is usable until its deadline" {
  fare = Fare { ..round_trip("A", 100), advance_days: 3, stay: Stay { min_nights: 27 } }
  expect is_usable(fare, march(-2))
  expect not is_usable(fare, march(-1))
}

test "a one-way fare needs just one direction" {
  no_days = Weekdays.only([])
  homeward = Fare { ..one_way("A", 100), out_days: no_days }
  expect is_usable(homeward, march(28))
  expect not is_usable(homeward, march(29))
  expect not is_usable(Fare { ..homeward, home_days: no_days }, march(1))
}
