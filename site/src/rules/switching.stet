// Works out who would switch. A traveler keeps their dates, and buys the cheapest offer that suits.
import ./days { Day, Trip }
import ./examples { Example }
import ./fares { Fare, Usd }
import ./offers { Offer, is_made_from }
import ./refunds { is_refundable }
import ./restrictions { Restriction, obstacles }
import ./rulebook { cents_paid, gives_money_back, satisfies }
import ./search { Window }
import ./travelers { Purpose, Traveler }

pub spec fn suits(offer: Offer, trip: Trip, needs_refund: Bool) -> Bool {
  satisfies(trip, offer) and (gives_money_back(offer) or not needs_refund)
}

// The traveler takes this trip, the fare suits them, and each existing offer that does costs more.
pub spec fn would_buy(
  traveler: Traveler,
  trip: Trip,
  fare: Fare,
  existing: [Fare],
  today: Day,
) -> Bool {
  (proposed, needs_refund) = (Offer.single(fare), traveler.needs_refund())
  trip.booked_on >= today
    and traveler.takes(trip)
    and suits(proposed, trip, needs_refund)
    and every rival: Offer {
      if is_made_from(rival, existing) and suits(rival, trip, needs_refund) {
        cents_paid(proposed) < cents_paid(rival)
      }
    }
}

pub spec fn switches(traveler: Traveler, fare: Fare, existing: [Fare], today: Day) -> Bool {
  any trip: Trip { would_buy(traveler, trip, fare, existing, today) }
}

pub spec fn attracts(purpose: Purpose, fare: Fare, existing: [Fare], today: Day) -> Bool {
  any traveler: Traveler {
    traveler.purpose == purpose and switches(traveler, fare, existing, today)
  }
}

// It's none only if no offer suits.
spec fn is_cheapest(best: Offer?, offers: [Offer], trip: Trip, needs_refund: Bool) -> Bool {
  match best {
    none => every offer in offers { not suits(offer, trip, needs_refund) }
    some(found) => offers.has(found)
      and suits(found, trip, needs_refund)
      and every offer in offers {
        if suits(offer, trip, needs_refund) { cents_paid(found) <= cents_paid(offer) }
      }
  }
}

pub fn cheapest(offers: [Offer], trip: Trip, needs_refund: Bool = false) -> read Offer? {
  claim is_cheapest(result, offers, trip, needs_refund)

  var best: read Offer? = none
  for offer in offers {
    if best is some(so_far) and so_far.price() <= offer.price() { continue }
    if offer.allows(trip) and (not needs_refund or is_refundable(offer)) { best = offer }
  }

  best
}

// One traveler's trip, and what it costs without the proposed fare, if it can be bought at all.
pub data Sample { traveler: Traveler, trip: Trip, pays_now: Usd? }

// There's a sample for each trip that a traveler takes in the window, and for no other.
spec fn are_the_samples(all: [Sample], rivals: [Offer], window: Window) -> Bool {
  are_real = every sample in all { is_real(sample, rivals, window) }
  are_real and every traveler: Traveler { has_trips_of(traveler, all, window) }
}

spec fn has_trips_of(traveler: Traveler, all: [Sample], window: Window) -> Bool {
  every trip: Trip {
    if window.has(trip) and traveler.takes(trip) {
      any sample in all { sample.traveler == traveler and sample.trip == trip }
    }
  }
}

spec fn is_real(sample: Sample, rivals: [Offer], window: Window) -> Bool {
  window.has(sample.trip) and sample.traveler.takes(sample.trip) and is_priced(sample, rivals)
}

// `pays_now` is the least that a rival which suits the traveler costs.
spec fn is_priced(sample: Sample, rivals: [Offer]) -> Bool {
  needs_refund = sample.traveler.needs_refund()
  is_least = every rival in rivals {
    if suits(rival, sample.trip, needs_refund) {
      sample.pays_now is some(price) and price.units <= cents_paid(rival)
    }
  }

  is_least
    and if sample.pays_now is some(price) {
      any rival in rivals {
        suits(rival, sample.trip, needs_refund) and cents_paid(rival) == price.units
      }
    }
}

pub fn samples(rivals: [Offer], window: Window) -> List<Sample> {
  claim are_the_samples(result, rivals, window)

  var all = List<Sample>()
  for at, traveler in Traveler.all {
    invariant every done in Traveler.all[..at] { has_trips_of(done, all, window) }

    all.append(samples_of(traveler, rivals, window))
  }

  all
}

fn samples_of(traveler: Traveler, rivals: [Offer], window: Window) -> List<Sample> {
  claim every sample in result { is_real(sample, rivals, window) }
  claim has_trips_of(traveler, result, window)

  traveler.trips(window).map(trip => price_trip(traveler, trip, rivals))
}

fn price_trip(traveler: Traveler, trip: Trip, rivals: [Offer]) -> Sample {
  claim result.traveler == traveler and result.trip == trip and is_priced(result, rivals)

  best = cheapest(rivals, trip, needs_refund: traveler.needs_refund())
  Sample { traveler, trip, pays_now: best.map(offer => offer.price()) }
}

pub fn Sample.would_buy(self, proposed: Offer) -> Bool {
  claim result
    == (suits(proposed, @trip, @traveler.needs_refund()) and is_below(proposed, @pays_now))

  if @pays_now is some(price) and price <= proposed.price() { return false }
  proposed.allows(@trip) and (not @traveler.needs_refund() or is_refundable(proposed))
}

spec fn is_below(offer: Offer, price: Usd?) -> Bool {
  if price is some(limit) { cents_paid(offer) < limit.units }
}

// Of `trips` sample trips, `taken` would be flown on the proposed fare.
pub data Share { taken: Int, trips: Int }

pub fn share(all: [Sample], purpose: Purpose, proposed: Offer) -> Share {
  claim 0 <= result.taken <= result.trips
  claim (result.taken > 0) == any sample in all {
    sample.traveler.purpose == purpose and sample.would_buy(proposed)
  }

  Share {
    taken: all.count(sample => sample.traveler.purpose == purpose and sample.would_buy(proposed)),
    trips: all.count(sample => sample.traveler.purpose == purpose),
  }
}

// Trying the samples is the same as asking each traveler about every trip and every existing offer.
pub proof fn samples_tell_who_switches(
  all: [Sample],
  rivals: [Offer],
  fare: Fare,
  existing: [Fare],
  today: Day,
) {
  require every offer: Offer { rivals.has(offer) == is_made_from(offer, existing) }
  require are_the_samples(all, rivals, Window { season: fare.season, today })
  claim every sample in all {
    sample.would_buy(:single(fare))
      == would_buy(sample.traveler, sample.trip, fare, existing, today)
  }

  claim every traveler: Traveler {
    switches(traveler, fare, existing, today) == any sample in all {
      sample.traveler == traveler and sample.would_buy(:single(fare))
    }
  }
}

pub type Deterrent = restricted(Restriction) | no_refund | no_saving

pub data Response {
  traveler: Traveler,
  share: Share,
  // The most that the traveler would save on one trip. The example is that trip.
  top_saving: Usd?,
  example: Example?,
  // What keeps the traveler off the fare on the other trips, with the commonest first.
  deterrents: List<Deterrent>,
}

pub fn response(traveler: Traveler, all: [Sample], proposed: Offer, rivals: [Offer]) -> Response {
  claim result.traveler == traveler
  claim (result.share.taken > 0) == (result.example is not none)
  claim (result.example is not none)
    == any sample in all { sample.traveler == traveler and sample.would_buy(proposed) }
  claim if result.example is some(example) {
    example.proposed == proposed
      and is_cheapest(example.rival, rivals, example.trip, traveler.needs_refund())
      and any sample in all {
        sample.traveler == traveler and sample.trip == example.trip and sample.would_buy(proposed)
      }
  }

  theirs = all.filter(sample => sample.traveler == traveler)
  taken = theirs.filter(sample => sample.would_buy(proposed))
  best = taken.min_by(sample => -(sample.pays_now else 0).units)
  var example: Example? = none
  if best is some(sample) {
    rival = cheapest(rivals, sample.trip, needs_refund: traveler.needs_refund())
    example = Example(sample.trip, proposed, copy rival)
  }

  Response {
    traveler,
    share: Share { taken: taken.size, trips: theirs.size },
    top_saving: best?.pays_now.map(price => price - proposed.price()),
    example,
    deterrents: commonest_deterrents(theirs, proposed),
  }
}

pub fn Response.labeled(self, code: Str, name: Str) -> Response {
  Response { ..self, example: @example.map(example => example.labeled(code, name)) }
}

fn commonest_deterrents(theirs: [Sample], proposed: Offer) -> List<Deterrent> {
  var counts = Map<Deterrent, Int>()
  for sample in theirs {
    for deterrent in deterrents(sample, proposed) { counts.get_or_insert(deterrent, 0) += 1 }
  }

  counts.keys().sorted_by(deterrent => -(counts.get(deterrent) else 0))
}

fn deterrents(sample: Sample, proposed: Offer) -> List<Deterrent> {
  if sample.would_buy(proposed) { return [] }
  broken = obstacles(proposed, sample.trip)
  if not broken.is_empty() {
    return broken.map(restriction => Deterrent.restricted(restriction))
  }

  if sample.traveler.needs_refund() and not is_refundable(proposed) {
    [:no_refund]
  } else {
    [:no_saving]
  }
}
