import ./fares { Refund, Stay }
import ./helpers { march, round_trip, span }

fn fenced() -> Fare {
  Fare { ..round_trip("NEW", 300), advance_days: 21, stay: Stay { needs_saturday: true } }
}

fn concerns_of(fare: Fare, existing: [Fare]) -> List<Concern> {
  review(fare, existing, march(-90)).concerns()
}

test "a fare that only vacationers can buy is clear" {
  found = review(fenced(), [round_trip("OLD", 500)], march(-90))
  expect found.verdict() == :clear and found.tried_dates() == 406
  expect found.undercut().size == 1 and found.replaced().is_empty()
}

test "each concern is raised by itself" {
  dear = round_trip("OLD", 500)
  expect concerns_of(Fare { ..fenced(), advance_days: 14 }, [dear]) == [:business_switches]
  expect concerns_of(fenced(), [Fare { ..fenced(), price: 301 }]) == [:replaces_a_fare]
  expect concerns_of(Fare { ..fenced(), advance_days: 61 }, [dear]) == [:no_vacationers]
  expect concerns_of(Fare { ..fenced(), blackouts: [span(40, 41)] }, [dear]) == [:empty_terms]
  expect concerns_of(fenced(), [round_trip("OLD", 300)]) == [:pointless, :no_vacationers]
}

test "a fare with no trip is blocked, and undercuts nothing" {
  found = review(fenced(), [round_trip("OLD", 500)], march(7))
  expect found.verdict() == :blocked and found.comparisons.is_empty()
}
