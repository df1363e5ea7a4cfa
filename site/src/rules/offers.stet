// The ways to pay for a whole trip: one round-trip ticket, or a pair of one-way tickets.
import ./days { Day, Trip }
import ./fares { Fare, Leg, Stay, Usd }
import ./rulebook { satisfies }

pub type Offer = single(Fare) | pair(out: Fare, home: Fare)

// Two one-way tickets needn't have the same fare, so each is paired with every other and itself.
pub fn on_sale(fares: [Fare]) -> List<Offer> {
  claim every fare in fares {
    if fare.kind == :round_trip { result.has(:single(fare)) }
  }

  claim every out in fares {
    every home in fares {
      if out.kind == :one_way and home.kind == :one_way { result.has(:pair(out, home)) }
    }
  }

  claim every offer in result { is_made_from(offer, fares) }

  var offers = List<Offer>()
  for fare in fares {
    if fare.kind == :round_trip {
      offers.push(:single(fare))
      continue
    }

    for home in fares {
      if home.kind == :one_way { offers.push(:pair(fare, home)) }
    }
  }

  offers
}

pub fn cheapest_first(fares: [Fare]) -> List<Offer> {
  claim every offer: Offer { result.has(offer) == is_made_from(offer, fares) }

  on_sale(fares).sorted_by(offer => offer.price())
}

pub spec fn is_made_from(offer: Offer, fares: [Fare]) -> Bool {
  match offer {
    :single(fare) => fares.has(fare) and fare.kind == :round_trip
    :pair(out, home) =>
      fares.has(out) and fares.has(home) and out.kind == :one_way and home.kind == :one_way
  }
}

pub fn Offer.price(self) -> Usd {
  match self {
    :single(fare) => fare.price
    :pair(out, home) => Usd(out.price) + home.price
  }
}

// A pair has no code or name but those of its tickets, so it stays as it is.
pub fn Offer.labeled(self, code: Str, name: Str) -> Offer {
  if self is :single(fare) { :single(fare.labeled(code, name)) } else { self }
}

// Gives the trip on these dates, booked as late as the offer allows. It's none if the dates don't
// fit the offer, or if that deadline has passed.
pub fn Offer.last_chance(self, leaves_on: Day, returns_on: Day, today: Day) -> Trip? {
  if leaves_on > returns_on or not @fits_dates(leaves_on, returns_on) { return none }
  booked_on = @deadline(leaves_on, returns_on)
  if booked_on < today { return none }
  Trip { booked_on, leaves_on, returns_on }
}

pub fn Offer.allows(self, trip: Trip) -> Bool {
  claim result == satisfies(trip, self)

  trip.booked_on <= @deadline(trip.leaves_on, trip.returns_on)
    and @fits_dates(trip.leaves_on, trip.returns_on)
}

// The offer has this flight, and it's not too late to book it.
pub fn Offer.sells(self, leg: Leg, day: Day, today: Day) -> Bool {
  match (self, leg) {
    (:single(fare), :home) => fare.flies(:home, day)
    (:single(fare) | :pair(fare, _), :out) | (:pair(_, fare), :home) =>
      fare.flies(leg, day) and day - today >= fare.advance_days
  }
}

pub fn Offer.stay(self) -> Stay {
  if self is :single(fare) { fare.stay } else { Stay {} }
}

fn Offer.fits_dates(self, leaves_on: Day, returns_on: Day) -> Bool {
  match self {
    :single(fare) => fare.stay.allows(leaves_on, returns_on)
      and fare.flies(:out, leaves_on)
      and fare.flies(:home, returns_on)
    :pair(out, home) => out.flies(:out, leaves_on) and home.flies(:home, returns_on)
  }
}

// A pair is bought all at once, but each ticket counts its advance purchase from its own flight.
pub fn Offer.deadline(self, leaves_on: Day, returns_on: Day) -> Int {
  match self {
    :single(fare) => leaves_on - fare.advance_days
    :pair(out, home) => min(leaves_on - out.advance_days, returns_on - home.advance_days)
  }
}
