import ./days { Weekdays }
import ./fares { Stay }
import ./helpers { march, one_way, round_trip, span, trip }

fn propose(fare: Fare) -> Proposal { Proposal(fare, march(-30)) }

fn standing_of(fare: Fare, rival: Offer) -> Standing? { propose(fare).compare(rival)?.standing }

test "a cheaper fare is better in every way only if its refund terms are no worse" {
  rival = Offer.single(Fare { ..round_trip("OLD", 400), refund: :less_fee(100) })
  new = round_trip("NEW", 300)
  expect standing_of(new, rival) == :cheaper(:on_price_alone)
  expect standing_of(Fare { ..new, refund: :less_fee(100.01) }, rival) == :cheaper(:on_price_alone)
  expect standing_of(Fare { ..new, refund: :less_fee(100) }, rival) == :cheaper(:in_every_way)
  expect standing_of(Fare { ..new, price: 400, refund: :in_full }, rival)
    == :same_price(:proposal_covers)
}

test "at the same price, only the trips of the proposed season that can still be booked count" {
  new = Fare { ..round_trip("NEW", 300), season: span(8, 21), blackouts: [span(9, 9)] }
  rival = Offer.single(Fare { ..round_trip("OLD", 300), stay: Stay { min_nights: 7 } })
  expect Proposal(new, march(9)).compare(rival)?.standing == :same_price(:neither)
  expect Proposal(new, march(10)).compare(rival)?.standing == :same_price(:proposal_covers)
}

test "one day more of advance purchase leaves the dearer fare a use" {
  rival = Offer.single(Fare { ..round_trip("OLD", 400), advance_days: 7 })
  new = Fare { ..round_trip("NEW", 300), advance_days: 8 }
  expect standing_of(new, rival) == :cheaper(:on_some_trips([:advance]))
}

test "two one-way tickets can beat the proposal" {
  pair = Offer.pair(one_way("A", 140), one_way("B", 150))
  new = round_trip("NEW", 300)
  expect standing_of(new, pair) == :dearer(:in_every_way)
  expect standing_of(Fare { ..new, refund: :in_full }, pair) == :dearer(:on_price_alone)
}

test "the example meets the stricter of each restriction" {
  new = Fare { ..round_trip("NEW", 300), advance_days: 3, stay: Stay { needs_saturday: true } }
  old_fare = Fare {
    ..round_trip("OLD", 400),
    season: span(8, 15),
    out_days: Weekdays.only([:thursday]),
    advance_days: 21,
  }

  found = propose(new).compare(:single(old_fare)) else panic("they share trips")
  expect found.example.trip == trip(-10, 11, 14)
  expect found.shared_dates == 2
}

test "fares with no trip in common aren't compared" {
  short = Fare { ..round_trip("NEW", 300), stay: Stay { max_nights: 6 } }
  long = Fare { ..round_trip("OLD", 400), stay: Stay { min_nights: 7 } }
  expect propose(short).compare(:single(long)) is none
}

test "several fares together can make a proposal pointless" {
  short = Offer.single(Fare { ..round_trip("SHORT", 300), stay: Stay { max_nights: 6 } })
  long = Offer.single(Fare { ..round_trip("LONG", 250), stay: Stay { min_nights: 7 } })
  new = round_trip("NEW", 300)
  expect propose(new).is_pointless([short, long])
  expect not propose(new).is_pointless([long])
  expect not propose(Fare { ..new, refund: :less_fee(50) }).is_pointless([short, long])
}
