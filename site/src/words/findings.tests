import ../rules/days { Weekday, Weekdays }
import ../rules/fares { Stay }
import ../rules/helpers { march, named, round_trip, span }
import ../rules/review as reviewing
import ../rules/travelers { first_ten }

fn explain(fare: Fare, today: Int = 0) -> List<Text> {
  found = reviewing.review(fare, [], [], march(today))
  found.deadlocks.map(cause => deadlock(fare, march(today), cause))
}

test "a blocked fare is explained in its own numbers" {
  fare = round_trip("NEW", 300)
  expect explain(Fare { ..fare, season: span(9, 8) }) == ["The season ends before it begins."]
  expect explain(fare, today: 29) == ["The season ended on Mar 28, 2027."]
  expect explain(Fare { ..fare, advance_days: 30 })
    == ["From today on, no trip in the season can be bought 30 days ahead."]
  expect explain(Fare { ..fare, stay: Stay { min_nights: 7, max_nights: 5 } })
    == ["No trip in the season can both last at least 7 nights and last at most 5 nights."]
  expect explain(Fare { ..fare, home_days: Weekdays.only([]) })
    == ["No trip in the season can return with no return day ticked."]
}

test "blackouts and travel days are explained too" {
  fare = round_trip("NEW", 300)
  mondays = Weekdays.only([:monday])
  expect explain(Fare { ..fare, blackouts: [span(1, 14), span(15, 28)] })
    == ["No trip in the season can fly outside the blackout dates."]
  expect explain(Fare { ..fare, out_days: Weekdays.only([]) })
    == ["No trip in the season can leave with no departure day ticked."]
  expect explain(Fare { ..fare, season: span(2, 7), home_days: mondays })
    == ["No trip in the season can return Mon."]
}

// A change to one of these would rewrite the records that kept no travelers.
test "the first ten travelers are who they were" {
  expect first_ten.map(it => "{it.name}, on {it.purpose.name}. {habit(it)}") == [
    "Executive, on business. Leaves Monday to Thursday, stays 0 or 1 night and books 2 days ahead. Only buys refundable tickets.",
    "Sales rep, on business. Leaves Monday to Wednesday, stays 1 or 2 nights and books 7 days ahead.",
    "Consultant, on business. Leaves on Monday, stays 3 or 4 nights and books 14 days ahead.",
    "Conference speaker, on business. Leaves Monday to Tuesday, stays 3 nights and books 30 days ahead.",
    "Field engineer, on business. Leaves on Monday, stays 11 nights and books 14 days ahead.",
    "Last-minute friends, on vacation. Leaves on Friday, stays 2 nights and books 7 days ahead.",
    "Weekend couple, on vacation. Leaves Thursday to Friday, stays 3 or 4 nights and books 21 days ahead.",
    "Student, on vacation. Leaves on Tuesday, stays 3 nights and books 30 days ahead.",
    "Family, on vacation. Leaves Friday to Sunday, stays 7 nights and books 60 days ahead.",
    "Retirees, on vacation. Leaves Tuesday to Wednesday, stays 13 or 14 nights and books 45 days ahead.",
  ]
}

test "a habit names days that aren't in a row, and a range of stays" {
  scattered = Traveler { ..named("Student"), leaves: Weekdays.only([:monday, :wednesday, :sunday]) }
  expect habit(Traveler { ..scattered, max_nights: 5 })
    == "Leaves on Monday, Wednesday or Sunday, stays 3 to 5 nights and books 30 days ahead."
  expect habit(Traveler { ..scattered, leaves: Weekdays.only(Weekday.all), days_ahead: 0 })
    == "Leaves on any day, stays 3 nights and books on the day."
}

// How a student with a limit of $350 takes a new fare, when one other is on sale.
fn student_says(fare: Fare, other: Fare) -> Text {
  student = Traveler { ..named("Student"), limit: 350 }
  reaction(reviewing.review(fare, [other], [student], march(-90)).responses[0])
}

test "a limit is named whenever it decides a trip, and someone at home isn't said to pay or save" {
  (cheap, dear) = (round_trip("OLD", 340), round_trip("OLD", 400))
  expect student_says(round_trip("NEW", 300), cheap) == "Switches, and saves up to $40"
  expect student_says(round_trip("NEW", 300), dear)
    == "Buys it, and would otherwise stay home: nothing else suits within their $350 limit"
  fare = round_trip("NEW", 450)
  expect student_says(fare, cheap) == "Already pays no more than this"
  expect student_says(fare, dear) == "Kept out by their $350 limit"
  expect student_says(Fare { ..fare, advance_days: 31 }, dear) == "Kept out by the advance purchase"
  expect student_says(Fare { ..fare, blackouts: [span(1, 21)] }, dear)
    == "Kept out by the blackout dates, and kept off other trips by their $350 limit"
}
