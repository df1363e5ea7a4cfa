import ../rules/helpers { round_trip }
import ../rules/helpers as calendar

test "money shows cents only if there are some" {
  expect [money(289), money(1180.05), money(0.50)] == ["$289", "$1,180.05", "$0.50"]
}

test "a span names each year once" {
  expect span(calendar.span(1, 31)) == "Mar 1 – Mar 31, 2027"
  expect span(calendar.span(-70, 1)) == "Dec 20, 2026 – Mar 1, 2027"
  expect span(calendar.span(6, 6)) == "Mar 6, 2027"
}

test "only days in a row are written as a range" {
  expect weekdays(Weekdays.only([:monday, :tuesday, :wednesday])) == "Mon–Wed"
  expect weekdays(Weekdays.only([:monday, :tuesday, :thursday])) == "Mon, Tue, Thu"
  expect weekdays(Weekdays.only([])) == "no day"
}

test "every restriction is listed" {
  expect restrictions(round_trip("A", 100)).is_empty()
  fare = Fare {
    ..round_trip("A", 100),
    home_days: Weekdays.only([:sunday]),
    advance_days: 1,
    stay: Stay { max_nights: 9, needs_saturday: true },
    blackouts: [calendar.span(6, 7)],
  }

  expect restrictions(fare) == [
    "Out any day; home Sun",
    "Book 1 day ahead",
    "At most 9 nights over a Saturday night",
    "No flights Mar 6 – Mar 7, 2027",
  ]
}
