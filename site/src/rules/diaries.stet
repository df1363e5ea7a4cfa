// Each traveler's trips in a season, and what they'd pay for them without the proposed fare.
import ./days { Trip }
import ./fares { Usd }
import ./offers { Offer }
import ./rulebook { cents_paid }
import ./search { Window }
import ./shopping { is_suitable, suits }
import ./travelers { Traveler }

// One of a traveler's trips, and what it costs without the proposed fare. That's none if they'd
// stay home.
pub data Sample { trip: Trip, pays_now: Usd? }

// A traveler's whole season without the proposed fare.
pub data Diary { traveler: Traveler, samples: List<Sample> }

pub spec fn are_the_diaries(
  all: [Diary],
  travelers: [Traveler],
  rivals: [Offer],
  window: Window,
) -> Bool {
  all.map(diary => diary.traveler) == travelers
    and every diary in all { diary.is_true(rivals, window) }
}

// There's a sample for each trip that the traveler takes in the window, and for no other.
pub spec fn Diary.is_true(self, rivals: [Offer], window: Window) -> Bool {
  are_real = every sample in @samples {
    window.has(sample.trip)
      and @traveler.takes(sample.trip)
      and is_priced(sample, @traveler, rivals)
  }

  are_real and @samples.map(sample => sample.trip) == @traveler.trips(window) and every trip: Trip {
    if window.has(trip) and @traveler.takes(trip) {
      any sample in @samples { sample.trip == trip }
    }
  }
}

// `pays_now` is the least that a rival which suits the traveler costs, within their limit.
pub spec fn is_priced(sample: Sample, traveler: Traveler, rivals: [Offer]) -> Bool {
  needs_refund = traveler.needs_refund
  is_least = every rival in rivals {
    if suits(rival, sample.trip, needs_refund) and traveler.is_within_limit(cents_paid(rival)) {
      sample.pays_now is some(price) and price.units <= cents_paid(rival)
    }
  }

  is_least
    and if sample.pays_now is some(price) {
      traveler.is_within_limit(price.units) and any rival in rivals {
        suits(rival, sample.trip, needs_refund) and cents_paid(rival) == price.units
      }
    }
}

pub fn diaries(travelers: [Traveler], rivals: [Offer], window: Window) -> List<Diary> {
  claim are_the_diaries(result, travelers, rivals, window)

  // There can be 200,000 trips, so each stops at the first offer that suits.
  by_price = rivals.sorted_by(offer => offer.price())
  travelers.map(traveler => Diary.of(traveler, by_price, window))
}

spec fn is_by_price(offers: [Offer]) -> Bool {
  every later in 0..offers.size {
    every earlier in 0..later { cents_paid(offers[earlier]) <= cents_paid(offers[later]) }
  }
}

fn Diary.of(traveler: Traveler, rivals: [Offer], window: Window) -> Diary {
  proved require is_by_price(rivals)
  claim result.traveler == traveler and result.is_true(rivals, window)

  Diary {
    traveler,
    samples: traveler.trips(window).map(trip => price_trip(traveler, trip, rivals)),
  }
}

fn price_trip(traveler: Traveler, trip: Trip, rivals: [Offer]) -> Sample {
  proved require is_by_price(rivals)
  claim result.trip == trip and is_priced(result, traveler, rivals)

  best: read Offer? = rivals.first_where(offer => is_suitable(offer, trip, traveler.needs_refund))
  if best is some(offer) and traveler.can_pay(offer.price()) {
    return Sample { trip, pays_now: offer.price() }
  }

  Sample { trip, pays_now: none }
}
