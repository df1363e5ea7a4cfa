// Takes a fare's restrictions one at a time, to say which of them stand in a trip's way.
import ./days { Trip, every_day }
import ./fares { Fare, Stay }
import ./offers { Offer }
import ./rulebook { meets, satisfies }

pub type Restriction =
  | season
  | blackout
  | out_days
  | home_days
  | advance
  | min_stay
  | max_stay
  | saturday

// Gives the fare with only these restrictions. Its season always stays.
pub fn keeping(fare: Fare, kept: [Restriction]) -> Fare {
  Fare {
    ..fare,
    blackouts: if kept.has(:blackout) { fare.blackouts } else { [] },
    out_days: if kept.has(:out_days) { fare.out_days } else { every_day },
    home_days: if kept.has(:home_days) { fare.home_days } else { every_day },
    advance_days: if kept.has(:advance) { fare.advance_days } else { 0 },
    stay: Stay {
      min_nights: if kept.has(:min_stay) { fare.stay.min_nights } else { 0 },
      max_nights: if kept.has(:max_stay) { fare.stay.max_nights } else { none },
      needs_saturday: kept.has(:saturday) and fare.stay.needs_saturday,
    },
  }
}

pub fn without(fare: Fare, dropped: Restriction) -> Fare {
  claim every trip: Trip {
    every it: Restriction {
      is_gone = it == dropped and it != :season
      meets(trip, :single(result), it) == (is_gone or meets(trip, :single(fare), it))
    }
  }

  keeping(fare, Restriction.all.filter(other => other != dropped))
}

// Lists the restrictions that a trip breaks. If it's out of season, the others don't matter.
pub fn obstacles(offer: Offer, trip: Trip) -> List<Restriction> {
  claim result.is_empty() == satisfies(trip, offer)
  claim every restriction: Restriction {
    result.has(restriction) == is_in_the_way(restriction, offer, trip)
  }

  if offer.allows(trip) { return [] }
  if breaks(trip, offer, :season) { return [:season] }
  Restriction.all.filter(restriction => breaks(trip, offer, restriction))
}

pub spec fn is_in_the_way(restriction: Restriction, offer: Offer, trip: Trip) -> Bool {
  if meets(trip, offer, :season) {
    not meets(trip, offer, restriction)
  } else {
    restriction == :season
  }
}

fn breaks(trip: Trip, offer: Offer, restriction: Restriction) -> Bool {
  claim result == not (meets(trip, offer, :season) and meets(trip, offer, restriction))

  reduced: Offer = match offer {
    :single(fare) => :single(keeping(fare, [restriction]))
    :pair(out, home) => :pair(keeping(out, [restriction]), keeping(home, [restriction]))
  }

  not reduced.allows(trip)
}
