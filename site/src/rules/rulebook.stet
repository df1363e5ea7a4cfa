// What it means for a trip to satisfy a fare, written as a tariff would say it. None of this runs.
// The code in offers.stet is proved to agree with it, so keep the two apart.
import ./days { Day, Trip, Weekdays, is_saturday, weekday }
import ./fares { Fare }
import ./offers { Offer }

pub spec fn satisfies(trip: Trip, offer: Offer) -> Bool {
  match offer {
    :single(fare) => is_open(fare, fare.out_days, trip.leaves_on)
      and is_open(fare, fare.home_days, trip.returns_on)
      and trip.leaves_on - trip.booked_on >= fare.advance_days
      and stays_as_required(trip, fare)
    :pair(out, home) => is_open(out, out.out_days, trip.leaves_on)
      and is_open(home, home.home_days, trip.returns_on)
      and trip.leaves_on - trip.booked_on >= out.advance_days
      and trip.returns_on - trip.booked_on >= home.advance_days
  }
}

pub spec fn is_open(fare: Fare, travel_days: Weekdays, day: Day) -> Bool {
  fare.season.first <= day <= fare.season.last
    and travel_days.has(weekday(day))
    and every blackout in fare.blackouts { day < blackout.first or day > blackout.last }
}

spec fn stays_as_required(trip: Trip, fare: Fare) -> Bool {
  nights = trip.returns_on - trip.leaves_on
  has_saturday = any night in trip.leaves_on..trip.returns_on { is_saturday(night) }
  nights >= fare.stay.min_nights
    and nights <= (fare.stay.max_nights else nights)
    and (has_saturday or not fare.stay.needs_saturday)
}
