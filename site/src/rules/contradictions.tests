import ./days { Weekdays }
import ./fares { Stay }
import ./helpers { march, round_trip, span }
import ./search { Window, all_trips }

fn causes(fare: Fare, today: Int = 0) -> List<List<Restriction>> {
  deadlocks(fare, march(today)).map(found => found.restrictions)
}

fn empty_terms_of(fare: Fare) -> List<EmptyTerm> {
  empty_terms(
    fare,
    all_trips(:single(fare), Window { season: fare.season, today: march(0) }),
    march(0),
  )
}

test "a deadlock names only the restrictions that cause it" {
  fare = Fare {
    ..round_trip("A", 100),
    out_days: Weekdays.only([:monday, :tuesday]),
    advance_days: 3,
    stay: Stay { min_nights: 2, max_nights: 4, needs_saturday: true },
  }

  expect causes(fare) == [[:out_days, :max_stay, :saturday]]
  expect causes(Fare { ..fare, stay: Stay { ..fare.stay, max_nights: 5 } }) == []
}

test "separate deadlocks are each reported" {
  stay = Stay { min_nights: 7, max_nights: 5 }
  fare = Fare { ..round_trip("A", 100), advance_days: 29, stay }
  expect causes(fare) == [[:min_stay, :max_stay], [:advance]]
}

test "a season that's backward or over is a deadlock by itself" {
  expect causes(Fare { ..round_trip("A", 100), season: span(9, 8) }) == [[]]
  expect causes(round_trip("A", 100), today: 29) == [[]]
}

test "travel days that no trip can use are reported" {
  fare = Fare { ..round_trip("A", 100), stay: Stay { max_nights: 4, needs_saturday: true } }
  expect empty_terms_of(fare) == [
    :dead_days(:out, [:monday, :tuesday, :sunday]),
    :dead_days(:home, [:thursday, :friday, :saturday]),
  ]
  expect empty_terms_of(Fare { ..round_trip("A", 100), season: span(5, 7) }) == []
}

test "so are a blackout outside the season and a fee as large as the price" {
  blackouts = [span(28, 30), span(29, 30)]
  fare = Fare { ..round_trip("A", 100), blackouts, refund: :less_fee(100) }
  expect empty_terms_of(fare) == [:idle_blackout(span(29, 30)), :fee_eats_refund]
  expect empty_terms_of(Fare { ..round_trip("A", 100), refund: :less_fee(99.99) }) == []
}
