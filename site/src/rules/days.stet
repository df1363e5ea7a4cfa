// Days are counted from 1 January 1970, which makes a stay or a booking deadline a subtraction.
import json { Json }
import time
import ./rulebook { day_of_week, is_saturday, is_ticked, number_of }

pub type Day = time.DayNumber

pub table Weekday | short: Str | title: Str {
  monday          | "Mon"      | "Monday"
  tuesday         | "Tue"      | "Tuesday"
  wednesday       | "Wed"      | "Wednesday"
  thursday        | "Thu"      | "Thursday"
  friday          | "Fri"      | "Friday"
  saturday        | "Sat"      | "Saturday"
  sunday          | "Sun"      | "Sunday"
}

// Monday is 0 and Sunday is 6. Day 0 was a Thursday.
pub fn place_in_week(day: Day) -> Int { (day + 3).floor_mod(7) }

pub fn weekday(day: Day) -> Weekday {
  claim number_of(result) == day_of_week(day)

  Weekday.all[place_in_week(day)]
}

// A choice of days of the week, from Monday to Sunday.
pub data Weekdays is Json { ticked: [Bool; 7] }

pub const every_day = Weekdays { ticked: [true; 7] }

pub fn Weekdays.only(chosen: [Weekday]) -> Weekdays {
  var ticked = [false; 7]
  for day in chosen { ticked[Int(day)] = true }
  Weekdays { ticked }
}

pub fn Weekdays.has(self, day: Weekday) -> Bool {
  claim result == @ticked[number_of(day) - 1]

  @ticked[Int(day)]
}

pub fn Weekdays.includes(self, day: Day) -> Bool {
  claim result == is_ticked(self, day)

  @ticked[place_in_week(day)]
}

pub fn Weekdays.has_any(self) -> Bool { @ticked != [false; 7] }

pub fn Weekdays.list(self) -> List<Weekday> { Weekday.all.filter(day => @has(day)) }

// The days from `first` to `last`, including both. It's empty if it ends before it begins.
pub data Span is Json { first: Day, last: Day }

pub fn Span.has(self, day: Day) -> Bool { @first <= day <= @last }

pub fn Span.size(self) -> Int { max(@last - @first + 1, 0) }

pub fn Span.overlaps(self, other: Span) -> Bool {
  claim result == any day: Day { @first <= day <= @last and other.first <= day <= other.last }

  max(@first, other.first) <= min(@last, other.last)
}

pub data Trip { booked_on: Day, leaves_on: Day, returns_on: Day }
  where booked_on <= leaves_on <= returns_on

pub fn Trip.nights(self) -> Int { @returns_on - @leaves_on }

pub fn Trip.days_ahead(self) -> Int { @leaves_on - @booked_on }

// It's the day itself if that's a Saturday.
pub fn next_saturday(day: Day) -> Int {
  day + (Int(Weekday.saturday) - place_in_week(day)).floor_mod(7)
}

pub fn stays_saturday_night(leaves_on: Day, returns_on: Day) -> Bool {
  claim result == any night in leaves_on..returns_on { is_saturday(night) }

  saturday = next_saturday(leaves_on)
  prove if saturday < returns_on { is_saturday(saturday) }
  saturday < returns_on
}
