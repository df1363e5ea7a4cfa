// A fare, and the trips that its restrictions allow.
import json { Json }
import ./days { Day, Span, Weekdays, every_day, next_saturday, stays_saturday_night }

pub type Usd = Decimal(2)
pub type Amount = Usd where 0.01 <= it <= 99_999, "Enter an amount from $0.01 to $99,999."
pub type DayCount = Int where 0 <= it <= 365, "Enter a whole number from 0 to 365."

// The work of a search grows with the square of the season, so there has to be a limit.
pub type Season = Span where it.last - it.first < 366

pub type Kind = round_trip | one_way
pub Kind is Json

pub type Refund = nonrefundable | less_fee(Amount) | in_full
pub Refund is Json

pub data Stay is Json {
  min_nights: DayCount = 0,
  max_nights: DayCount? = none,
  needs_saturday: Bool = false,
}

// Every flight has to be in the season, including the flight home. A one-way fare buys a flight out
// on one of its `out_days` or a flight home on one of its `home_days`, and its `stay` isn't used.
pub data Fare is Json {
  code: Text,
  name: Text = "",
  kind: Kind = :round_trip,
  price: Amount,
  season: Season,
  blackouts: List<Span> = [],
  out_days: Weekdays = every_day,
  home_days: Weekdays = every_day,
  advance_days: DayCount = 0,
  stay: Stay = Stay {},
  refund: Refund = :nonrefundable,
}

pub spec fn is_in_capitals(code: Str) -> Bool {
  every letter in code.bytes { not 'a' <= letter <= 'z' }
}

pub fn Fare.labeled(self, code: Str, name: Str) -> Fare { Fare { ..self, code, name } }

// A search finds the same whatever a fare is called, so this is all that it needs.
pub fn Fare.unlabeled(self) -> Fare { @labeled("", "") }

pub type Leg = out | home

pub fn Fare.weekdays(self, leg: Leg) -> Weekdays {
  if leg == :out { @out_days } else { @home_days }
}

pub fn Fare.is_blacked_out(self, day: Day) -> Bool { @blackouts.any(span => span.has(day)) }

pub fn Fare.flies(self, leg: Leg, day: Day) -> Bool {
  is_travel_day = if leg == :out { @out_days.includes(day) } else { @home_days.includes(day) }
  is_travel_day and @season.has(day) and not @is_blacked_out(day)
}

pub fn Stay.allows(self, leaves_on: Day, returns_on: Day) -> Bool {
  nights = returns_on - leaves_on
  if nights < @min_nights { return false }
  if @max_nights is some(most) and nights > most { return false }
  not @needs_saturday or stays_saturday_night(leaves_on, returns_on)
}

pub fn Stay.earliest_return(self, leaves_on: Day) -> Int {
  max(
    leaves_on + @min_nights,
    if @needs_saturday { next_saturday(leaves_on) + 1 } else { leaves_on },
  )
}
