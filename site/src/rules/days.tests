import ./helpers { march }

test "weekdays agree with the calendar" (day: Day) {
  expect Int(weekday(day)) + 1 == time.Date.from_day_number(day).weekday()
}

test "a Saturday night is the night from Saturday to Sunday" {
  expect stays_saturday_night(march(6), march(7))
  expect not stays_saturday_night(march(5), march(6))
  expect not stays_saturday_night(march(6), march(6))
  expect not stays_saturday_night(march(7), march(13))
  expect stays_saturday_night(march(7), march(14))
}

test "each weekday has its own name" {
  week = List.filled_by(7, at => weekday(march(1 + at)))
  expect week.map(day => "{day.title}").join(" ")
    == "Monday Tuesday Wednesday Thursday Friday Saturday Sunday"
  expect week.map(day => "{day.short}").join(" ") == "Mon Tue Wed Thu Fri Sat Sun"
}
