// Tries every departure and return date in a season. Booking earlier never breaks a restriction, so
// each pair of dates is tried just once, booked as late as the offer allows.
import ./days { Day, Span, Trip }
import ./fares { Fare }
import ./offers { Offer }
import ./rulebook { is_open, satisfies }

// The trips that are flown within a season, and that can still be booked.
pub data Window { season: Span, today: Day }

pub spec fn Window.has(self, trip: Trip) -> Bool {
  trip.booked_on >= @today and trip.leaves_on >= @season.first and trip.returns_on <= @season.last
}

// Gives one trip for each pair of dates that the offer allows, in the order of the calendar.
pub fn all_trips(offer: Offer, window: Window) -> List<Trip> {
  claim are_all_trips(result, offer, window)

  var trips = List<Trip>()
  for leaves_on in window.season.first..=window.season.last {
    invariant has_all_before(trips, offer, window, leaves_on, leaves_on)
    invariant every trip in trips { window.has(trip) and satisfies(trip, offer) }

    for returns_on in leaves_on..=window.season.last {
      invariant has_all_before(trips, offer, window, leaves_on, returns_on)
      invariant every trip in trips { window.has(trip) and satisfies(trip, offer) }

      if offer.last_chance(leaves_on, returns_on, window.today) is some(trip) { trips.push(trip) }
    }
  }

  trips
}

pub spec fn are_all_trips(trips: [Trip], offer: Offer, window: Window) -> Bool {
  are_allowed = every trip in trips { window.has(trip) and satisfies(trip, offer) }
  are_allowed and every trip: Trip {
    if window.has(trip) and satisfies(trip, offer) {
      any found in trips { stands_for(found, trip) }
    }
  }
}

spec fn has_all_before(trips: [Trip], offer: Offer, window: Window, out: Int, home: Int) -> Bool {
  every trip: Trip {
    if is_before(trip, out, home) and window.has(trip) and satisfies(trip, offer) {
      any found in trips { stands_for(found, trip) }
    }
  }
}

// The search tries a trip before it comes to the flights on `out` and `home`.
pub spec fn is_before(trip: Trip, out: Int, home: Int) -> Bool {
  trip.leaves_on < out or (trip.leaves_on == out and trip.returns_on < home)
}

spec fn stands_for(found: Trip, trip: Trip) -> Bool {
  found.leaves_on == trip.leaves_on
    and found.returns_on == trip.returns_on
    and found.booked_on >= trip.booked_on
}

// Finds a trip that the offer allows, and that `but_not` doesn't.
pub fn first_trip(offer: Offer, window: Window, but_not: read Offer? = none) -> Trip? {
  claim if result is some(trip) { is_wanted(trip, offer, window, but_not) }
  claim if result is none {
    every trip: Trip { not is_wanted(trip, offer, window, but_not) }
  }

  for leaves_on in window.season.first..=window.season.last {
    for returns_on in leaves_on..=window.season.last {
      invariant every trip: Trip {
        if is_before(trip, leaves_on, returns_on) { not is_wanted(trip, offer, window, but_not) }
      }

      trip = offer.last_chance(leaves_on, returns_on, window.today) else continue
      if but_not is some(other) and other.allows(trip) { continue }
      return trip
    }
  }

  none
}

pub spec fn is_wanted(trip: Trip, offer: Offer, window: Window, but_not: Offer?) -> Bool {
  window.has(trip)
    and satisfies(trip, offer)
    and if but_not is some(other) { not satisfies(trip, other) } else { true }
}

// A one-way fare only needs a flight in one direction, since another fare can cover the other.
pub fn is_usable(fare: Fare, today: Day) -> Bool {
  claim result == can_be_used(fare, today)

  match fare.kind {
    :round_trip => first_trip(:single(fare), Window { season: fare.season, today }) is not none
    :one_way => has_flight(fare, today)
  }
}

pub spec fn can_be_used(fare: Fare, today: Day) -> Bool {
  match fare.kind {
    :round_trip => any trip: Trip { trip.booked_on >= today and satisfies(trip, :single(fare)) }
    :one_way => any day: Day { sells_flight(fare, day, today) }
  }
}

spec fn sells_flight(fare: Fare, day: Day, today: Day) -> Bool {
  day - today >= fare.advance_days
    and (is_open(fare, fare.out_days, day) or is_open(fare, fare.home_days, day))
}

fn has_flight(fare: Fare, today: Day) -> Bool {
  claim result == any day: Day { sells_flight(fare, day, today) }

  for day in fare.season.first..=fare.season.last {
    if day - today < fare.advance_days { continue }
    if fare.flies(:out, day) or fare.flies(:home, day) { return true }
  }

  false
}
