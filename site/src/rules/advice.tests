import ./fares { Stay }
import ./helpers { march, round_trip }
import ./travelers { first_ten }

fn advise(fare: Fare) -> List<Suggestion> {
  suggestions(fare, [round_trip("OLD", 500)], first_ten, march(-90))
}

test "a Saturday night is the first advice for an open fare" {
  best = advise(round_trip("NEW", 300))[0]
  expect best.change == :require_saturday

  // Only the engineer's three trips are left, and only the student's four are lost.
  expect best.business.taken == 3
  expect best.vacation.taken == best.vacation.trips - 4
}

test "following the advice ends with no business trips, and then there's no more of it" {
  fare = Fare { ..round_trip("NEW", 300), stay: Stay { needs_saturday: true } }
  expect advise(fare).map(it => (it.change, it.business.taken))
    == [(:no_departures(:monday), 0), (:advance(21), 0)]
  expect advise(Change.advance(21).apply(fare)).is_empty()
}
