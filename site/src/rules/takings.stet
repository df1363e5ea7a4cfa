// What putting a fare on sale would gain and lose in ticket revenue.
import ./days { Day, Trip }
import ./fares { Fare, Usd }
import ./offers { Offer, on_sale }
import ./rulebook { cents_paid }
import ./search { Window }
import ./switching { Diary, buys, suits }
import ./travelers { Traveler }

// What the travelers would pay with the fare on sale, less what they'd pay without it, in cents.
pub spec fn cents_gained(fare: Fare, existing: [Fare], travelers: [Traveler], today: Day) -> Int {
  travelers.sum(traveler => cents_gained_from(traveler, fare, existing, today))
}

pub spec fn cents_gained_from(traveler: Traveler, fare: Fare, existing: [Fare], today: Day) -> Int {
  (trips, offers) = (traveler.trips(Window { season: fare.season, today }), on_sale(existing))
  trips.sum(
    trip => traveler.passengers * cents_spent(traveler, trip, offers + [Offer.single(fare)])
  ) - trips.sum(trip => traveler.passengers * cents_spent(traveler, trip, offers))
}

// A passenger buys the cheapest offer that suits within their limit, or stays home and pays
// nothing.
spec fn cents_spent(traveler: Traveler, trip: Trip, offers: [Offer]) -> Int {
  open = offers.filter(
    offer => suits(offer, trip, traveler.needs_refund)
      and traveler.is_within_limit(cents_paid(offer))
  )
  open.map(offer => cents_paid(offer)).min() else 0
}

// New passengers would otherwise have stayed home. Those who trade down would have paid more.
pub data Takings { new_passengers: Int = 0, gain: Usd = 0, trading_down: Int = 0, loss: Usd = 0 }

pub fn Takings.net(self) -> Usd { @gain - @loss }

pub fn Takings.of(diary: Diary, proposed: Offer) -> Takings {
  (passengers, price) = (diary.traveler.passengers, proposed.price())
  var takings = Takings {}
  for sample in diary.samples {
    if not buys(diary.traveler, sample, proposed) { continue }
    if sample.pays_now is some(dearer) {
      takings.trading_down += passengers
      takings.loss += (dearer - price) * passengers
    } else {
      takings.new_passengers += passengers
      takings.gain += price * passengers
    }
  }

  takings
}

pub fn Takings.of_all(diaries: [Diary], proposed: Offer) -> Takings {
  var total = Takings {}
  for diary in diaries {
    theirs = Takings.of(diary, proposed)
    total.new_passengers += theirs.new_passengers
    total.gain += theirs.gain
    total.trading_down += theirs.trading_down
    total.loss += theirs.loss
  }

  total
}
