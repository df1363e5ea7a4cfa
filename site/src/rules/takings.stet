// What putting a fare on sale would gain and lose in ticket revenue.
import ./days { Day, Trip }
import ./diaries { Diary, Sample, are_the_diaries, is_priced }
import ./fares { Fare, Usd }
import ./offers { Offer, is_made_from }
import ./rulebook { cents_paid }
import ./search { Window }
import ./shopping { suits }
import ./switching { buys }
import ./travelers { Traveler }

// What the travelers would pay with the fare on sale, less what they'd pay without it, in cents.
pub spec fn cents_gained(fare: Fare, existing: [Fare], travelers: [Traveler], today: Day) -> Int {
  opaque

  travelers.sum(traveler => cents_gained_from(traveler, fare, existing, today))
}

pub spec fn cents_gained_from(traveler: Traveler, fare: Fare, existing: [Fare], today: Day) -> Int {
  opaque

  traveler.trips(Window { season: fare.season, today })
    .sum(trip => cents_gained_on(trip, traveler, fare, existing))
}

spec fn cents_gained_on(trip: Trip, traveler: Traveler, fare: Fare, existing: [Fare]) -> Int {
  opaque

  without = cents_spent(trip, traveler, offers_from(existing))
  with_fare = cents_spent(trip, traveler, offers_from(existing) + [Offer.single(fare)])
  traveler.passengers * (with_fare - without)
}

spec fn offers_from(fares: [Fare]) -> [Offer] {
  opaque

  claim every offer: Offer { result.has(offer) == is_made_from(offer, fares) }

  pairs = fares.flat_map(out => fares.map(home => Offer.pair(out, home)))
  prove every out in fares {
    every home in fares { pairs.has(:pair(out, home)) }
  }

  (fares.map(fare => Offer.single(fare)) + pairs).filter(offer => is_made_from(offer, fares))
}

// A passenger buys the cheapest offer that suits within their limit, or stays home and pays
// nothing.
spec fn cents_spent(trip: Trip, traveler: Traveler, offers: [Offer]) -> Int {
  claim every offer in offers {
    if is_an_option(offer, trip, traveler) { 0 < result <= cents_paid(offer) }
  }

  claim result == 0 or any offer in offers {
    is_an_option(offer, trip, traveler) and cents_paid(offer) == result
  }

  if offers.size == 0 { return 0 }
  (last, least) = (offers[offers.size - 1], cents_spent(trip, traveler, offers[..offers.size - 1]))
  if is_an_option(last, trip, traveler) and (least == 0 or cents_paid(last) < least) {
    cents_paid(last)
  } else {
    least
  }
}

spec fn is_an_option(offer: Offer, trip: Trip, traveler: Traveler) -> Bool {
  suits(offer, trip, traveler.needs_refund) and traveler.is_within_limit(cents_paid(offer))
}

// So the verdicts on fares that were saved before there were passengers stay the same.
pub proof fn no_passengers_lose_nothing(
  fare: Fare,
  existing: [Fare],
  travelers: [Traveler],
  today: Day,
) {
  require every traveler in travelers { traveler.passengers == 0 }
  claim cents_gained(fare, existing, travelers, today) == 0
}

pub proof fn a_label_changes_no_money(
  fare: Fare,
  code: Str,
  name: Str,
  existing: [Fare],
  travelers: [Traveler],
  today: Day,
) {
  claim every traveler in travelers {
    cents_gained_from(traveler, fare.labeled(code, name), existing, today)
      == cents_gained_from(traveler, fare, existing, today)
  }

  claim cents_gained(fare.labeled(code, name), existing, travelers, today)
    == cents_gained(fare, existing, travelers, today)

  prove every traveler: Traveler {
    every trip: Trip {
      cents_gained_on(trip, traveler, fare.labeled(code, name), existing)
        == cents_gained_on(trip, traveler, fare, existing)
    }
  }
}

// New passengers would otherwise have stayed home. Those who trade down would have paid more.
pub data Takings { new_passengers: Int = 0, gain: Usd = 0, trading_down: Int = 0, loss: Usd = 0 }

pub fn Takings.net(self) -> Usd {
  claim result.units == @net_cents()

  @gain - @loss
}

pub spec fn Takings.net_cents(self) -> Int { @gain.units - @loss.units }

pub fn Takings.of(diary: Diary, proposed: Offer) -> Takings {
  claim result.net_cents() == cents_moved_in(diary, proposed)

  (passengers, price) = (diary.traveler.passengers, proposed.price())
  var takings = Takings {}
  for at, sample in diary.samples {
    invariant takings.net_cents()
      == diary.samples[..at].sum(done => cents_moved(done, diary.traveler, proposed))

    if not buys(diary.traveler, sample, proposed) { continue }
    if sample.pays_now is some(dearer) {
      takings.trading_down += passengers
      takings.loss += (dearer - price) * passengers
    } else {
      takings.new_passengers += passengers
      takings.gain += price * passengers
    }
  }

  takings
}

pub fn Takings.of_all(diaries: [Diary], proposed: Offer) -> Takings {
  claim result.net_cents() == diaries.sum(diary => cents_moved_in(diary, proposed))

  var total = Takings {}
  for diary in diaries {
    theirs = Takings.of(diary, proposed)
    total.new_passengers += theirs.new_passengers
    total.gain += theirs.gain
    total.trading_down += theirs.trading_down
    total.loss += theirs.loss
  }

  total
}

pub spec fn cents_moved_in(diary: Diary, proposed: Offer) -> Int {
  diary.samples.sum(sample => cents_moved(sample, diary.traveler, proposed))
}

spec fn cents_moved(sample: Sample, traveler: Traveler, proposed: Offer) -> Int {
  if not buys(traveler, sample, proposed) { return 0 }
  traveler.passengers * (cents_paid(proposed) - (sample.pays_now else 0).units)
}

// The gains less the losses, over the trips that switch, are the change in all that's paid.
pub proof fn diaries_tell_the_net(
  all: [Diary],
  rivals: [Offer],
  fare: Fare,
  existing: [Fare],
  travelers: [Traveler],
  today: Day,
) {
  require every offer: Offer { rivals.has(offer) == is_made_from(offer, existing) }
  require are_the_diaries(all, travelers, rivals, Window { season: fare.season, today })
  claim every diary in all {
    cents_moved_in(diary, :single(fare)) == cents_gained_from(diary.traveler, fare, existing, today)
  }

  claim all.sum(diary => cents_moved_in(diary, :single(fare)))
    == cents_gained(fare, existing, travelers, today)

  prove every diary in all {
    every sample in diary.samples {
      cents_moved(sample, diary.traveler, :single(fare))
        == cents_gained_on(sample.trip, diary.traveler, fare, existing)
    }
  } by {
    sample_tells_the_net(sample, diary.traveler, rivals, fare, existing)
  }
}

proof fn sample_tells_the_net(
  sample: Sample,
  traveler: Traveler,
  rivals: [Offer],
  fare: Fare,
  existing: [Fare],
) {
  require every offer: Offer { rivals.has(offer) == is_made_from(offer, existing) }
  require is_priced(sample, traveler, rivals)
  claim cents_moved(sample, traveler, :single(fare))
    == cents_gained_on(sample.trip, traveler, fare, existing)

  prove cents_spent(sample.trip, traveler, offers_from(existing)) == (sample.pays_now else 0).units
}
