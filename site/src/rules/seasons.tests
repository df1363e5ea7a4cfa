import ./days { Weekdays }
import ./helpers { march, one_way, round_trip, span }

fn lasting(first: Int, last: Int) -> Fare {
  Fare { ..round_trip("OLD", 500), season: span(first, last) }
}

test "days are found before, between and after the existing seasons, in whatever order those come" {
  existing = [lasting(8, 9), lasting(3, 5), lasting(4, 6)]
  expect unspanned_days(span(1, 10), existing, march(1)) == [1, 2, 7, 10].map(march)
  expect unspanned_days(span(1, 10), existing, march(7)) == [7, 10].map(march)
  expect unspanned_days(span(1, 10), existing, march(11)) == []
}

test "seasons that meet leave no day out, and nor does a fare that never flies" {
  grounded = Fare {
    ..one_way("OW", 100),
    season: span(6, 10),
    blackouts: [span(6, 10)],
    out_days: Weekdays.only([]),
  }

  expect unspanned_days(span(1, 10), [lasting(1, 5), grounded], march(1)) == []
}

test "a list of fares that have all ended spans nothing, but an empty list needn't" {
  expect unspanned_days(span(1, 366), [lasting(-9, 0)], march(1)).size == 366
  expect unspanned_days(span(1, 366), [], march(1)) == []
}
