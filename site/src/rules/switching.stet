// Works out who would switch. A traveler keeps their dates, and buys the cheapest offer that suits.
// If that's over their limit, they stay home.
import ./days { Day, Trip }
import ./diaries { Diary, Sample }
import ./fares { Fare, Usd }
import ./offers { Offer, is_made_from }
import ./rulebook { cents_paid }
import ./search { Window }
import ./shopping { is_suitable, suits }
import ./travelers { Purpose, Traveler }

// The traveler takes this trip, the fare suits them and is within their limit, and each existing
// offer that suits costs more.
pub spec fn would_buy(
  traveler: Traveler,
  trip: Trip,
  fare: Fare,
  existing: [Fare],
  today: Day,
) -> Bool {
  (proposed, needs_refund) = (Offer.single(fare), traveler.needs_refund)
  trip.booked_on >= today
    and traveler.takes(trip)
    and suits(proposed, trip, needs_refund)
    and traveler.is_within_limit(cents_paid(proposed))
    and every rival: Offer {
      if is_made_from(rival, existing) and suits(rival, trip, needs_refund) {
        cents_paid(proposed) < cents_paid(rival)
      }
    }
}

pub spec fn switches(traveler: Traveler, fare: Fare, existing: [Fare], today: Day) -> Bool {
  any trip: Trip { would_buy(traveler, trip, fare, existing, today) }
}

pub spec fn attracts(
  purpose: Purpose,
  fare: Fare,
  existing: [Fare],
  travelers: [Traveler],
  today: Day,
) -> Bool {
  any traveler in travelers {
    traveler.purpose == purpose and switches(traveler, fare, existing, today)
  }
}

pub fn buys(traveler: Traveler, sample: Sample, proposed: Offer) -> Bool {
  claim result
    == (suits(proposed, sample.trip, traveler.needs_refund)
      and traveler.is_within_limit(cents_paid(proposed))
      and is_below(proposed, sample.pays_now))

  if sample.pays_now is some(price) and price <= proposed.price() { return false }
  traveler.can_pay(proposed.price()) and is_suitable(proposed, sample.trip, traveler.needs_refund)
}

spec fn is_below(offer: Offer, price: Usd?) -> Bool {
  if price is some(limit) { cents_paid(offer) < limit.units }
}

// Of `trips` sample trips, `taken` would be flown on the proposed fare.
pub data Share { taken: Int, trips: Int }

pub fn share(all: [Diary], purpose: Purpose, proposed: Offer) -> Share {
  claim 0 <= result.taken <= result.trips
  claim (result.taken > 0) == any diary in all {
    diary.traveler.purpose == purpose and has_a_buyer(diary, proposed)
  }

  var total = Share { taken: 0, trips: 0 }
  for diary in all {
    if diary.traveler.purpose != purpose { continue }
    total.taken += diary.samples.count(sample => buys(diary.traveler, sample, proposed))
    total.trips += diary.samples.size
  }

  total
}

pub spec fn has_a_buyer(diary: Diary, proposed: Offer) -> Bool {
  any sample in diary.samples { buys(diary.traveler, sample, proposed) }
}

// Trying the samples is the same as asking each traveler about every trip and every existing offer.
pub proof fn diaries_tell_who_switches(
  all: [Diary],
  rivals: [Offer],
  fare: Fare,
  existing: [Fare],
  today: Day,
) {
  require every offer: Offer { rivals.has(offer) == is_made_from(offer, existing) }
  require every diary in all { diary.is_true(rivals, Window { season: fare.season, today }) }
  claim every diary in all {
    every sample in diary.samples {
      buys(diary.traveler, sample, :single(fare))
        == would_buy(diary.traveler, sample.trip, fare, existing, today)
    }
  }

  claim every diary in all {
    switches(diary.traveler, fare, existing, today) == has_a_buyer(diary, :single(fare))
  }
}
