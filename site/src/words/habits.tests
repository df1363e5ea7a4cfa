import ../rules/days { Weekday }
import ../rules/helpers { named }
import ../rules/travelers { first_ten }

// A change to one of these would rewrite the records that kept no travelers.
test "the first ten travelers are who they were" {
  expect first_ten.map(it => "{it.name}, on {it.purpose.name}. {habit(it)}") == [
    "Executive, on business. Leaves Monday to Thursday, stays 0 or 1 night and books 2 days ahead. Only buys refundable tickets.",
    "Sales rep, on business. Leaves Monday to Wednesday, stays 1 or 2 nights and books 7 days ahead.",
    "Consultant, on business. Leaves on Monday, stays 3 or 4 nights and books 14 days ahead.",
    "Conference speaker, on business. Leaves Monday to Tuesday, stays 3 nights and books 30 days ahead.",
    "Field engineer, on business. Leaves on Monday, stays 11 nights and books 14 days ahead.",
    "Last-minute friends, on vacation. Leaves on Friday, stays 2 nights and books 7 days ahead.",
    "Weekend couple, on vacation. Leaves Thursday to Friday, stays 3 or 4 nights and books 21 days ahead.",
    "Student, on vacation. Leaves on Tuesday, stays 3 nights and books 30 days ahead.",
    "Family, on vacation. Leaves Friday to Sunday, stays 7 nights and books 60 days ahead.",
    "Retirees, on vacation. Leaves Tuesday to Wednesday, stays 13 or 14 nights and books 45 days ahead.",
  ]
}

test "a habit names days that aren't in a row, and a range of stays" {
  scattered = Traveler { ..named("Student"), leaves: Weekdays.only([:monday, :wednesday, :sunday]) }
  expect habit(Traveler { ..scattered, max_nights: 5 })
    == "Leaves on Monday, Wednesday or Sunday, stays 3 to 5 nights and books 30 days ahead."
  expect habit(Traveler { ..scattered, leaves: Weekdays.only(Weekday.all), days_ahead: 0 })
    == "Leaves on any day, stays 3 nights and books on the day."
}
