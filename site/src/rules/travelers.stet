// The people whose trips are counted, and the trips that their habits make.
import json { Json }
import ./days { Trip, Weekday, Weekdays }
import ./fares { Amount, DayCount, Usd }
import ./rulebook { is_ticked }
import ./search { Window, is_before }

pub type Purpose = business | vacation
pub Purpose is Json

pub type Nights = Int where 0 <= it <= 30
pub type Passengers = Int where 0 <= it <= 999

pub data Traveler is Json {
  name: Text,
  purpose: Purpose,
  leaves: Weekdays,
  min_nights: Nights,
  max_nights: Nights,
  days_ahead: DayCount,
  needs_refund: Bool = false,
  // How many fly on each trip.
  passengers: Passengers = 0,
  // The most that one passenger would pay.
  limit: Amount? = none,
} where name != "" and min_nights <= max_nights and leaves.has_any()

// These were once the only travelers, so a record that kept none is worked out from them. Changing
// one would rewrite such records.
pub const first_ten: List<Traveler> = [
  Traveler {
    ..invented("Executive", :business, [:monday, :tuesday, :wednesday, :thursday], (0, 1), 2),
    needs_refund: true,
  },
  invented("Sales rep", :business, [:monday, :tuesday, :wednesday], (1, 2), 7),
  invented("Consultant", :business, [:monday], (3, 4), 14),
  invented("Conference speaker", :business, [:monday, :tuesday], (3, 3), 30),
  invented("Field engineer", :business, [:monday], (11, 11), 14),
  invented("Last-minute friends", :vacation, [:friday], (2, 2), 7),
  invented("Weekend couple", :vacation, [:thursday, :friday], (3, 4), 21),
  invented("Student", :vacation, [:tuesday], (3, 3), 30),
  invented("Family", :vacation, [:friday, :saturday, :sunday], (7, 7), 60),
  invented("Retirees", :vacation, [:tuesday, :wednesday], (13, 14), 45),
]

fn invented(
  name: Str,
  purpose: Purpose,
  leaves: [Weekday],
  nights: (Nights, Nights),
  days_ahead: DayCount,
) -> Traveler {
  (min_nights, max_nights) = nights
  Traveler { name, purpose, leaves: Weekdays.only(leaves), min_nights, max_nights, days_ahead }
}

pub spec fn Traveler.is_within_limit(self, cents: Int) -> Bool {
  if @limit is some(most) { cents <= most.units }
}

pub fn Traveler.can_pay(self, price: Usd) -> Bool {
  claim result == @is_within_limit(price.units)

  if @limit is some(most) { price <= most } else { true }
}

// The trip is one of this traveler's habits.
pub spec fn Traveler.takes(self, trip: Trip) -> Bool {
  is_ticked(@leaves, trip.leaves_on)
    and @min_nights <= trip.returns_on - trip.leaves_on <= @max_nights
    and trip.leaves_on - trip.booked_on == @days_ahead
}

// Trips that this traveler would have booked before today are left out.
pub fn Traveler.trips(self, window: Window) -> List<Trip> {
  claim every trip in result { window.has(trip) and @takes(trip) }
  claim every trip: Trip {
    if window.has(trip) and @takes(trip) { result.has(trip) }
  }

  // No trip is there twice, since the money is added up over these.
  claim every later in 0..result.size {
    every earlier in 0..later { result[earlier] != result[later] }
  }

  var trips = List<Trip>()
  for leaves_on in window.season.first..=window.season.last {
    invariant every trip in trips { trip.leaves_on < leaves_on }

    if not @leaves.includes(leaves_on) { continue }
    booked_on = leaves_on - @days_ahead
    if booked_on < window.today { continue }
    for returns_on in leaves_on + @min_nights..=min(leaves_on + @max_nights, window.season.last) {
      invariant every trip: Trip {
        if is_before(trip, leaves_on, returns_on) and window.has(trip) and @takes(trip) {
          trips.has(trip)
        }
      }

      invariant every trip in trips { is_before(trip, leaves_on, returns_on) }

      trips.push(Trip { booked_on, leaves_on, returns_on })
    }
  }

  trips
}
