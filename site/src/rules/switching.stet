// Works out who would switch. A traveler keeps their dates, and buys the cheapest offer that suits.
import ./days { Trip }
import ./examples { Example }
import ./fares { Usd }
import ./offers { Offer }
import ./refunds { is_refundable }
import ./restrictions { Restriction, obstacles }
import ./rulebook { cents_paid, satisfies }
import ./search { Window }
import ./travelers { Purpose, Traveler }

pub fn cheapest(offers: [Offer], trip: Trip, needs_refund: Bool = false) -> read Offer? {
  claim if result is some(best) { offers.has(best) and satisfies(trip, best) }
  claim every offer in offers {
    if satisfies(trip, offer) and (is_refundable(offer) or not needs_refund) {
      result is some(best) and cents_paid(best) <= cents_paid(offer)
    }
  }

  var best: read Offer? = none
  for offer in offers {
    if best is some(so_far) and so_far.price() <= offer.price() { continue }
    if offer.allows(trip) and (not needs_refund or is_refundable(offer)) { best = offer }
  }

  best
}

// One traveler's trip, and what it costs without the proposed fare, if it can be bought at all.
pub data Sample { traveler: Traveler, trip: Trip, pays_now: Usd? }

pub fn samples(rivals: [Offer], window: Window) -> List<Sample> {
  Traveler.all.flat_map(traveler => traveler.trips(window).map(trip => Sample {
    traveler,
    trip,
    pays_now: cheapest(rivals, trip, needs_refund: traveler.needs_refund())
      .map(best => best.price()),
  }))
}

pub fn Sample.would_buy(self, proposed: Offer) -> Bool {
  if @pays_now is some(price) and price <= proposed.price() { return false }
  proposed.allows(@trip) and (not @traveler.needs_refund() or is_refundable(proposed))
}

// Of `trips` sample trips, `taken` would be flown on the proposed fare.
pub data Share { taken: Int, trips: Int }

pub fn share(all: [Sample], purpose: Purpose, proposed: Offer) -> Share {
  Share {
    taken: all.count(sample => sample.traveler.purpose == purpose and sample.would_buy(proposed)),
    trips: all.count(sample => sample.traveler.purpose == purpose),
  }
}

pub type Deterrent = restricted(Restriction) | no_refund | no_saving

pub data Response {
  traveler: Traveler,
  share: Share,
  // The most that the traveler would save on one trip. The example is that trip.
  top_saving: Usd?,
  example: Example?,
  // What keeps the traveler off the fare on the other trips, with the commonest first.
  deterrents: List<Deterrent>,
}

pub fn response(traveler: Traveler, all: [Sample], proposed: Offer, rivals: [Offer]) -> Response {
  claim if result.example is some(example) { example.proposed == proposed }

  theirs = all.filter(sample => sample.traveler == traveler)
  taken = theirs.filter(sample => sample.would_buy(proposed))
  best = taken.min_by(sample => -(sample.pays_now else 0).units)
  var example: Example? = none
  if best is some(sample) {
    rival = cheapest(rivals, sample.trip, needs_refund: traveler.needs_refund())
    example = Example(sample.trip, proposed, copy rival)
  }

  Response {
    traveler,
    share: Share { taken: taken.size, trips: theirs.size },
    top_saving: best?.pays_now.map(price => price - proposed.price()),
    example,
    deterrents: commonest_deterrents(theirs, proposed),
  }
}

fn commonest_deterrents(theirs: [Sample], proposed: Offer) -> List<Deterrent> {
  var counts = Map<Deterrent, Int>()
  for sample in theirs {
    for deterrent in deterrents(sample, proposed) { counts.get_or_insert(deterrent, 0) += 1 }
  }

  counts.keys().sorted_by(deterrent => -(counts.get(deterrent) else 0))
}

fn deterrents(sample: Sample, proposed: Offer) -> List<Deterrent> {
  if sample.would_buy(proposed) { return [] }
  broken = obstacles(proposed, sample.trip)
  if not broken.is_empty() {
    return broken.map(restriction => Deterrent.restricted(restriction))
  }

  if sample.traveler.needs_refund() and not is_refundable(proposed) {
    [:no_refund]
  } else {
    [:no_saving]
  }
}
