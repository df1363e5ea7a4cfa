// Works out who would switch. A traveler keeps their dates, and buys the cheapest offer that suits.
// If that's over their limit, they stay home.
import ./days { Day, Trip }
import ./examples { Example }
import ./fares { Fare, Usd }
import ./offers { Offer, is_made_from }
import ./refunds { is_refundable }
import ./restrictions { Restriction, obstacles }
import ./rulebook { cents_paid, gives_money_back, satisfies }
import ./search { Window }
import ./takings { Takings }
import ./travelers { Purpose, Traveler }

pub spec fn suits(offer: Offer, trip: Trip, needs_refund: Bool) -> Bool {
  satisfies(trip, offer) and (gives_money_back(offer) or not needs_refund)
}

// The traveler takes this trip, the fare suits them and is within their limit, and each existing
// offer that suits costs more.
pub spec fn would_buy(
  traveler: Traveler,
  trip: Trip,
  fare: Fare,
  existing: [Fare],
  today: Day,
) -> Bool {
  (proposed, needs_refund) = (Offer.single(fare), traveler.needs_refund)
  trip.booked_on >= today
    and traveler.takes(trip)
    and suits(proposed, trip, needs_refund)
    and traveler.is_within_limit(cents_paid(proposed))
    and every rival: Offer {
      if is_made_from(rival, existing) and suits(rival, trip, needs_refund) {
        cents_paid(proposed) < cents_paid(rival)
      }
    }
}

pub spec fn switches(traveler: Traveler, fare: Fare, existing: [Fare], today: Day) -> Bool {
  any trip: Trip { would_buy(traveler, trip, fare, existing, today) }
}

pub spec fn attracts(
  purpose: Purpose,
  fare: Fare,
  existing: [Fare],
  travelers: [Traveler],
  today: Day,
) -> Bool {
  any traveler in travelers {
    traveler.purpose == purpose and switches(traveler, fare, existing, today)
  }
}

// It's none only if no offer suits.
spec fn is_cheapest(best: Offer?, offers: [Offer], trip: Trip, needs_refund: Bool) -> Bool {
  match best {
    none => every offer in offers { not suits(offer, trip, needs_refund) }
    some(found) => offers.has(found)
      and suits(found, trip, needs_refund)
      and every offer in offers {
        if suits(offer, trip, needs_refund) { cents_paid(found) <= cents_paid(offer) }
      }
  }
}

pub fn cheapest(offers: [Offer], trip: Trip, needs_refund: Bool = false) -> read Offer? {
  claim is_cheapest(result, offers, trip, needs_refund)

  var best: read Offer? = none
  for offer in offers {
    if best is some(so_far) and so_far.price() <= offer.price() { continue }
    if offer.allows(trip) and (not needs_refund or is_refundable(offer)) { best = offer }
  }

  best
}

// One of a traveler's trips, and what it costs without the proposed fare. That's none if they'd
// stay home.
pub data Sample { trip: Trip, pays_now: Usd? }

// A traveler's whole season without the proposed fare.
pub data Diary { traveler: Traveler, samples: List<Sample> }

pub spec fn are_the_diaries(
  all: [Diary],
  travelers: [Traveler],
  rivals: [Offer],
  window: Window,
) -> Bool {
  all.map(diary => diary.traveler) == travelers
    and every diary in all { diary.is_true(rivals, window) }
}

// There's a sample for each trip that the traveler takes in the window, and for no other.
spec fn Diary.is_true(self, rivals: [Offer], window: Window) -> Bool {
  are_real = every sample in @samples {
    window.has(sample.trip)
      and @traveler.takes(sample.trip)
      and is_priced(sample, @traveler, rivals)
  }

  are_real and @samples.map(sample => sample.trip) == @traveler.trips(window) and every trip: Trip {
    if window.has(trip) and @traveler.takes(trip) {
      any sample in @samples { sample.trip == trip }
    }
  }
}

// `pays_now` is the least that a rival which suits the traveler costs, within their limit.
pub spec fn is_priced(sample: Sample, traveler: Traveler, rivals: [Offer]) -> Bool {
  needs_refund = traveler.needs_refund
  is_least = every rival in rivals {
    if suits(rival, sample.trip, needs_refund) and traveler.is_within_limit(cents_paid(rival)) {
      sample.pays_now is some(price) and price.units <= cents_paid(rival)
    }
  }

  is_least
    and if sample.pays_now is some(price) {
      traveler.is_within_limit(price.units) and any rival in rivals {
        suits(rival, sample.trip, needs_refund) and cents_paid(rival) == price.units
      }
    }
}

pub fn diaries(travelers: [Traveler], rivals: [Offer], window: Window) -> List<Diary> {
  claim are_the_diaries(result, travelers, rivals, window)

  // There can be 200,000 trips, so each stops at the first offer that suits.
  by_price = rivals.sorted_by(offer => offer.price())
  travelers.map(traveler => Diary.of(traveler, by_price, window))
}

spec fn is_by_price(offers: [Offer]) -> Bool {
  every later in 0..offers.size {
    every earlier in 0..later { cents_paid(offers[earlier]) <= cents_paid(offers[later]) }
  }
}

fn Diary.of(traveler: Traveler, rivals: [Offer], window: Window) -> Diary {
  proved require is_by_price(rivals)
  claim result.traveler == traveler and result.is_true(rivals, window)

  Diary {
    traveler,
    samples: traveler.trips(window).map(trip => price_trip(traveler, trip, rivals)),
  }
}

fn price_trip(traveler: Traveler, trip: Trip, rivals: [Offer]) -> Sample {
  proved require is_by_price(rivals)
  claim result.trip == trip and is_priced(result, traveler, rivals)

  best: read Offer? = rivals.first_where(
    offer => offer.allows(trip) and (not traveler.needs_refund or is_refundable(offer))
  )
  if best is some(offer) and traveler.can_pay(offer.price()) {
    return Sample { trip, pays_now: offer.price() }
  }

  Sample { trip, pays_now: none }
}

pub fn buys(traveler: Traveler, sample: Sample, proposed: Offer) -> Bool {
  claim result
    == (suits(proposed, sample.trip, traveler.needs_refund)
      and traveler.is_within_limit(cents_paid(proposed))
      and is_below(proposed, sample.pays_now))

  if sample.pays_now is some(price) and price <= proposed.price() { return false }
  traveler.can_pay(proposed.price())
    and proposed.allows(sample.trip)
    and (not traveler.needs_refund or is_refundable(proposed))
}

spec fn is_below(offer: Offer, price: Usd?) -> Bool {
  if price is some(limit) { cents_paid(offer) < limit.units }
}

// Of `trips` sample trips, `taken` would be flown on the proposed fare.
pub data Share { taken: Int, trips: Int }

pub fn share(all: [Diary], purpose: Purpose, proposed: Offer) -> Share {
  claim 0 <= result.taken <= result.trips
  claim (result.taken > 0) == any diary in all {
    diary.traveler.purpose == purpose and diary.has_a_buyer(proposed)
  }

  var total = Share { taken: 0, trips: 0 }
  for diary in all {
    if diary.traveler.purpose != purpose { continue }
    total.taken += diary.samples.count(sample => buys(diary.traveler, sample, proposed))
    total.trips += diary.samples.size
  }

  total
}

spec fn Diary.has_a_buyer(self, proposed: Offer) -> Bool {
  any sample in @samples { buys(@traveler, sample, proposed) }
}

// Trying the samples is the same as asking each traveler about every trip and every existing offer.
pub proof fn diaries_tell_who_switches(
  all: [Diary],
  rivals: [Offer],
  fare: Fare,
  existing: [Fare],
  today: Day,
) {
  require every offer: Offer { rivals.has(offer) == is_made_from(offer, existing) }
  require every diary in all { diary.is_true(rivals, Window { season: fare.season, today }) }
  claim every diary in all {
    every sample in diary.samples {
      buys(diary.traveler, sample, :single(fare))
        == would_buy(diary.traveler, sample.trip, fare, existing, today)
    }
  }

  claim every diary in all {
    switches(diary.traveler, fare, existing, today) == diary.has_a_buyer(:single(fare))
  }
}

pub type Deterrent = restricted(Restriction) | no_refund | no_saving | over_limit

pub data Response {
  traveler: Traveler,
  share: Share,
  takings: Takings,
  // The most that the traveler would save on a trip that they'd have flown anyway. The example is
  // that trip.
  top_saving: Usd?,
  example: Example?,
  // What keeps the traveler off the fare on the other trips, with the commonest first.
  deterrents: List<Deterrent>,
}

pub fn response(diary: Diary, proposed: Offer, rivals: [Offer]) -> Response {
  claim result.traveler == diary.traveler
  claim (result.share.taken > 0) == (result.example is not none)
  claim (result.example is not none) == diary.has_a_buyer(proposed)
  claim if result.example is some(example) {
    example.proposed == proposed
      and is_cheapest(example.rival, rivals, example.trip, diary.traveler.needs_refund)
      and any sample in diary.samples {
        sample.trip == example.trip and buys(diary.traveler, sample, proposed)
      }
  }

  traveler = diary.traveler
  taken = diary.samples.filter(sample => buys(traveler, sample, proposed))
  best = taken.min_by(sample => -(sample.pays_now else 0).units)
  var example: Example? = none
  if best is some(sample) {
    rival = cheapest(rivals, sample.trip, needs_refund: traveler.needs_refund)
    example = Example(sample.trip, proposed, copy rival)
  }

  Response {
    traveler,
    share: Share { taken: taken.size, trips: diary.samples.size },
    takings: Takings.of(diary, proposed),
    top_saving: best?.pays_now.map(price => price - proposed.price()),
    example,
    deterrents: commonest_deterrents(diary, proposed),
  }
}

pub fn Response.labeled(self, code: Str, name: Str) -> Response {
  Response { ..self, example: @example.map(example => example.labeled(code, name)) }
}

fn commonest_deterrents(diary: Diary, proposed: Offer) -> List<Deterrent> {
  var counts = Map<Deterrent, Int>()
  for sample in diary.samples {
    for deterrent in deterrents(diary.traveler, sample, proposed) {
      counts.get_or_insert(deterrent, 0) += 1
    }
  }

  counts.keys().sorted_by(deterrent => -(counts.get(deterrent) else 0))
}

fn deterrents(traveler: Traveler, sample: Sample, proposed: Offer) -> List<Deterrent> {
  if buys(traveler, sample, proposed) { return [] }
  broken = obstacles(proposed, sample.trip)
  if not broken.is_empty() {
    return broken.map(restriction => Deterrent.restricted(restriction))
  }

  if traveler.needs_refund and not is_refundable(proposed) { return [:no_refund] }
  if sample.pays_now is none { [:over_limit] } else { [:no_saving] }
}
