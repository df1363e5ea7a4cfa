import ./rules/days { Weekdays }
import ./rules/fares { Stay }
import ./rules/helpers { march, round_trip, span }
import ./rules/review as reviewing

fn explain(fare: Fare, today: Int = 0) -> List<Text> {
  found = reviewing.review(fare, [], march(today))
  found.deadlocks.map(cause => deadlock(fare, march(today), cause))
}

test "a blocked fare is explained in its own numbers" {
  fare = round_trip("NEW", 300)
  expect explain(Fare { ..fare, season: span(9, 8) }) == ["The season ends before it begins."]
  expect explain(fare, today: 29) == ["The season ended on Mar 28, 2027."]
  expect explain(Fare { ..fare, advance_days: 30 })
    == ["From today on, no trip in the season can be bought 30 days ahead."]
  expect explain(Fare { ..fare, stay: Stay { min_nights: 7, max_nights: 5 } })
    == ["No trip in the season can both last at least 7 nights and last at most 5 nights."]
  expect explain(Fare { ..fare, home_days: Weekdays.only([]) })
    == ["No trip in the season can return with no return day ticked."]
}
