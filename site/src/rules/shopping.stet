// Says whether an offer suits a trip, for someone who may need a refund, and finds the cheapest
// that does.
import ./days { Trip }
import ./offers { Offer }
import ./refunds { is_refundable }
import ./rulebook { cents_paid, gives_money_back, satisfies }

pub spec fn suits(offer: Offer, trip: Trip, needs_refund: Bool) -> Bool {
  satisfies(trip, offer) and (gives_money_back(offer) or not needs_refund)
}

pub fn is_suitable(offer: Offer, trip: Trip, needs_refund: Bool) -> Bool {
  claim result == suits(offer, trip, needs_refund)

  offer.allows(trip) and (not needs_refund or is_refundable(offer))
}

// It's none only if no offer suits.
pub spec fn is_cheapest(best: Offer?, offers: [Offer], trip: Trip, needs_refund: Bool) -> Bool {
  match best {
    none => every offer in offers { not suits(offer, trip, needs_refund) }
    some(found) => offers.has(found)
      and suits(found, trip, needs_refund)
      and every offer in offers {
        if suits(offer, trip, needs_refund) { cents_paid(found) <= cents_paid(offer) }
      }
  }
}

pub fn cheapest(offers: [Offer], trip: Trip, needs_refund: Bool = false) -> read Offer? {
  claim is_cheapest(result, offers, trip, needs_refund)

  var best: read Offer? = none
  for offer in offers {
    if best is some(so_far) and so_far.price() <= offer.price() { continue }
    if is_suitable(offer, trip, needs_refund) { best = offer }
  }

  best
}
