// Shared by the tests of the rules. In March 2027, the 1st is a Monday and the 6th a Saturday.
import time
import ./days { Day, Span, Trip }
import ./fares { Amount, Fare }
import ./travelers { Traveler, first_ten }

pub fn march(day: Int) -> Day {
  first = time.Date.of(2027, 3, 1) else panic("that's a date")
  first.day_number() + day - 1
}

pub fn span(first: Int, last: Int) -> Span { Span { first: march(first), last: march(last) } }

pub fn trip(booked_on: Int, leaves_on: Int, returns_on: Int) -> Trip {
  Trip { booked_on: march(booked_on), leaves_on: march(leaves_on), returns_on: march(returns_on) }
}

// A fare with no restrictions but its season, which is the four weeks from March 1.
pub fn round_trip(code: Str, price: Amount) -> Fare { Fare { code, price, season: span(1, 28) } }

pub fn one_way(code: Str, price: Amount) -> Fare {
  Fare { ..round_trip(code, price), kind: :one_way }
}

pub fn named(name: Str) -> Traveler {
  first_ten.first_where(it => it.name == name) else panic("that's one of the ten")
}
