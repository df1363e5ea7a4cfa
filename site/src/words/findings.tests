import ../rules/days { Weekdays }
import ../rules/fares { Stay }
import ../rules/helpers { march, named, round_trip, span }
import ../rules/review as reviewing

fn explain(fare: Fare, today: Int = 0) -> List<Text> {
  found = reviewing.review(fare, [], [], march(today))
  found.deadlocks.map(cause => deadlock(fare, march(today), cause))
}

test "a blocked fare is explained in its own numbers" {
  fare = round_trip("NEW", 300)
  expect explain(Fare { ..fare, season: span(9, 8) }) == ["The season ends before it begins."]
  expect explain(fare, today: 29) == ["The season ended on Mar 28, 2027."]
  expect explain(Fare { ..fare, advance_days: 30 })
    == ["From today on, no trip in the season can be bought 30 days ahead."]
  expect explain(Fare { ..fare, stay: Stay { min_nights: 7, max_nights: 5 } })
    == ["No trip in the season can both last at least 7 nights and last at most 5 nights."]
  expect explain(Fare { ..fare, home_days: Weekdays.only([]) })
    == ["No trip in the season can return with no return day ticked."]
}

test "blackouts and travel days are explained too" {
  fare = round_trip("NEW", 300)
  mondays = Weekdays.only([:monday])
  expect explain(Fare { ..fare, blackouts: [span(1, 14), span(15, 28)] })
    == ["No trip in the season can fly outside the blackout dates."]
  expect explain(Fare { ..fare, out_days: Weekdays.only([]) })
    == ["No trip in the season can leave with no departure day ticked."]
  expect explain(Fare { ..fare, season: span(2, 7), home_days: mondays })
    == ["No trip in the season can return Mon."]
}

// How a student with a limit of $350 takes a new fare, when one other is on sale.
fn student_says(fare: Fare, other: Fare) -> Text {
  student = Traveler { ..named("Student"), limit: 350 }
  reaction(reviewing.review(fare, [other], [student], march(-90)).responses[0])
}

test "a limit is named whenever it decides a trip, and someone at home isn't said to pay or save" {
  (cheap, dear) = (round_trip("OLD", 340), round_trip("OLD", 400))
  expect student_says(round_trip("NEW", 300), cheap) == "Switches, and saves up to $40"
  expect student_says(round_trip("NEW", 300), dear)
    == "Buys it, and would otherwise stay home: nothing else suits within their $350 limit"
  fare = round_trip("NEW", 450)
  expect student_says(fare, cheap) == "Already pays no more than this"
  expect student_says(fare, dear) == "Kept out by their $350 limit"
  expect student_says(Fare { ..fare, advance_days: 31 }, dear) == "Kept out by the advance purchase"
  expect student_says(Fare { ..fare, blackouts: [span(1, 21)] }, dear)
    == "Kept out by the blackout dates, and kept off other trips by their $350 limit"
}
