// What it means for a trip to satisfy a fare, written as a tariff would say it. None of this runs.
// The code in offers.stet is proved to agree with it, so keep the two apart.
import time
import ./days { Day, Trip, Weekday, Weekdays }
import ./fares { Fare, Leg }
import ./offers { Offer }
import ./restrictions { Restriction }

pub spec fn satisfies(trip: Trip, offer: Offer) -> Bool {
  match offer {
    :single(fare) => is_open(fare, fare.out_days, trip.leaves_on)
      and is_open(fare, fare.home_days, trip.returns_on)
      and trip.leaves_on - trip.booked_on >= fare.advance_days
      and stays_as_required(trip, fare)
    :pair(out, home) => is_open(out, out.out_days, trip.leaves_on)
      and is_open(home, home.home_days, trip.returns_on)
      and trip.leaves_on - trip.booked_on >= out.advance_days
      and trip.returns_on - trip.booked_on >= home.advance_days
  }
}

pub spec fn is_open(fare: Fare, travel_days: Weekdays, day: Day) -> Bool {
  fare.season.first <= day <= fare.season.last
    and is_ticked(travel_days, day)
    and every blackout in fare.blackouts { day < blackout.first or day > blackout.last }
}

// The trip meets this one restriction of the offer's, whatever it does about the others.
pub spec fn meets(trip: Trip, offer: Offer, restriction: Restriction) -> Bool {
  (out, home) = match offer {
    :single(fare) => (fare, fare)
    :pair(first, second) => (first, second)
  }

  flight_meets(out, :out, trip.leaves_on, trip.booked_on, restriction)
    and flight_meets(home, :home, trip.returns_on, trip.booked_on, restriction)
    and (offer is :pair(_, _) or stay_meets(trip, out, restriction))
}

pub spec fn flight_meets(
  fare: Fare,
  leg: Leg,
  day: Day,
  booked_on: Day,
  restriction: Restriction,
) -> Bool {
  match restriction {
    :season => fare.season.first <= day <= fare.season.last
    :blackout => every blackout in fare.blackouts { day < blackout.first or day > blackout.last }
    :out_days => leg == :home or is_ticked(fare.out_days, day)
    :home_days => leg == :out or is_ticked(fare.home_days, day)
    :advance => day - booked_on >= fare.advance_days
    :min_stay | :max_stay | :saturday => true
  }
}

spec fn stay_meets(trip: Trip, fare: Fare, restriction: Restriction) -> Bool {
  nights = trip.returns_on - trip.leaves_on
  match restriction {
    :min_stay => nights >= fare.stay.min_nights
    :max_stay => nights <= (fare.stay.max_nights else nights)
    :saturday => not fare.stay.needs_saturday
      or any night in trip.leaves_on..trip.returns_on { is_saturday(night) }
    else => true
  }
}

// So a restriction can't be added to `satisfies` and left without a name.
pub proof fn to_satisfy_is_to_meet_each_restriction(trip: Trip, offer: Offer) {
  claim satisfies(trip, offer) == Restriction.all.all(it => meets(trip, offer, it))
}

// From 1 for Monday to 7 for Sunday. January 5, 1970, which is day 4, was a Monday.
pub spec fn day_of_week(day: Day) -> Int { (day - 4).floor_mod(7) + 1 }

// Stet's own calendar says the same of every date.
pub proof fn days_of_the_week_are_the_calendars(date: time.Date) {
  claim day_of_week(date.day_number()) == date.weekday()
}

pub spec fn number_of(named: Weekday) -> Int {
  match named {
    :monday => 1
    :tuesday => 2
    :wednesday => 3
    :thursday => 4
    :friday => 5
    :saturday => 6
    :sunday => 7
  }
}

pub spec fn is_ticked(travel_days: Weekdays, day: Day) -> Bool {
  travel_days.ticked[day_of_week(day) - 1]
}

pub spec fn is_saturday(day: Day) -> Bool {
  opaque

  day_of_week(day) == 6
}

spec fn stays_as_required(trip: Trip, fare: Fare) -> Bool {
  nights = trip.returns_on - trip.leaves_on
  has_saturday = any night in trip.leaves_on..trip.returns_on { is_saturday(night) }
  nights >= fare.stay.min_nights
    and nights <= (fare.stay.max_nights else nights)
    and (has_saturday or not fare.stay.needs_saturday)
}

pub spec fn refund_terms_are_no_worse(offer: Offer, than: Offer) -> Bool {
  if total(than, cents_refunded) == 0 { return true }
  gives_money_back(offer) and total(offer, cents_deducted) <= total(than, cents_deducted)
}

// Something comes back on every ticket.
pub spec fn gives_money_back(offer: Offer) -> Bool {
  each_ticket(offer, fare => cents_refunded(fare) > 0)
}

pub spec fn cents_paid(offer: Offer) -> Int { total(offer, fare => fare.price.units) }

pub spec fn cents_lost_by_canceling(offer: Offer) -> Int {
  cents_paid(offer) - total(offer, cents_refunded)
}

pub spec fn each_ticket(offer: Offer, holds: fn(Fare) -> Bool) -> Bool {
  match offer {
    :single(fare) => holds(fare)
    :pair(out, home) => holds(out) and holds(home)
  }
}

spec fn total(offer: Offer, cents: fn(Fare) -> Int) -> Int {
  match offer {
    :single(fare) => cents(fare)
    :pair(out, home) => cents(out) + cents(home)
  }
}

spec fn fee_in_cents(fare: Fare) -> Int {
  if fare.refund is :less_fee(fee) { fee.units } else { 0 }
}

// A fee is deducted from a refund, so a ticket that refunds nothing has none.
spec fn cents_deducted(fare: Fare) -> Int {
  if cents_refunded(fare) > 0 { fee_in_cents(fare) } else { 0 }
}

spec fn cents_refunded(fare: Fare) -> Int {
  if fare.refund == :nonrefundable { 0 } else { max(fare.price.units - fee_in_cents(fare), 0) }
}
