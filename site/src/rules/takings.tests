import ./days { every_day }
import ./diaries { diaries }
import ./helpers { march, named, one_way, round_trip, span }
import ./offers { on_sale }

fn takings_of(fare: Fare, existing: [Fare], travelers: [Traveler]) -> Takings {
  window = Window { season: fare.season, today: march(-90) }
  Takings.of_all(diaries(travelers, on_sale(existing), window), :single(fare))
}

test "a new passenger gains the price, one who trades down loses the difference, and a tie is neither" {
  // Of the student's four trips, one costs $300, one $340.50, and two are over the limit.
  student = Traveler { ..named("Student"), passengers: 3, limit: 350 }
  existing = [
    round_trip("OLD", 500),
    Fare { ..round_trip("TIE", 300), season: span(1, 7) },
    Fare { ..one_way("HALF", 170.25), season: span(1, 14) },
  ]
  found = takings_of(round_trip("NEW", 300), existing, [student])
  expect found == Takings { new_passengers: 6, gain: 1_800, trading_down: 3, loss: 121.5 }
  expect found.net() == 1_678.5
}

test "the largest loss that the limits allow is right to the cent" {
  set_time_limit(120s)
  crowd = Traveler {
    ..named("Student"),
    leaves: every_day,
    min_nights: 0,
    max_nights: 30,
    passengers: 999,
  }

  fare = Fare { ..round_trip("NEW", 0.01), season: span(1, 366) }
  dearest = Fare { ..one_way("OLD", 99_999), season: span(1, 366) }
  found = takings_of(fare, [dearest], List.filled(20, crowd))

  // Each of the 20 has 10,881 trips, and each passenger pays $199,997.99 less.
  expect found.trading_down == 217_402_380 and found.net() == -43_480_039_021_216.2
}
