// The sample travelers. Their habits are invented, and stand in for an airline's own booking data.
import ./days { Day, Trip, Weekday, weekday }
import ./rulebook { day_of_week, number_of }
import ./search { Window, is_before }

pub type Purpose = business | vacation

pub table Traveler | purpose: Purpose | title: Str | leaves: (Weekday, Weekday)
    | nights: (Size, Size) | days_ahead: Size {
  executive  | :business | "Executive"           | (:monday, :thursday)   | (0, 1)   | 2
  sales_rep  | :business | "Sales rep"           | (:monday, :wednesday)  | (1, 2)   | 7
  consultant | :business | "Consultant"          | (:monday, :monday)     | (3, 4)   | 14
  speaker    | :business | "Conference speaker"  | (:monday, :tuesday)    | (3, 3)   | 30
  engineer   | :business | "Field engineer"      | (:monday, :monday)     | (11, 11) | 14
  friends    | :vacation | "Last-minute friends" | (:friday, :friday)     | (2, 2)   | 7
  couple     | :vacation | "Weekend couple"      | (:thursday, :friday)   | (3, 4)   | 21
  student    | :vacation | "Student"             | (:tuesday, :tuesday)   | (3, 3)   | 30
  family     | :vacation | "Family"              | (:friday, :sunday)     | (7, 7)   | 60
  retirees   | :vacation | "Retirees"            | (:tuesday, :wednesday) | (13, 14) | 45
}

pub fn Traveler.needs_refund(self) -> Bool { self == :executive }

// The trip is one of this traveler's habits.
pub spec fn Traveler.takes(self, trip: Trip) -> Bool {
  number_of(@leaves.0) <= day_of_week(trip.leaves_on) <= number_of(@leaves.1)
    and @nights.0 <= trip.returns_on - trip.leaves_on <= @nights.1
    and trip.leaves_on - trip.booked_on == @days_ahead
}

// Trips that this traveler would have booked before today are left out.
pub fn Traveler.trips(self, window: Window) -> List<Trip> {
  claim every trip in result { window.has(trip) and @takes(trip) }
  claim every trip: Trip {
    if window.has(trip) and @takes(trip) { result.has(trip) }
  }

  var trips = List<Trip>()
  for leaves_on in window.season.first..=window.season.last {
    if not Int(@leaves.0) <= Int(weekday(leaves_on)) <= Int(@leaves.1) { continue }
    booked_on = leaves_on - @days_ahead
    if booked_on < window.today { continue }
    for returns_on in leaves_on + @nights.0..=min(leaves_on + @nights.1, window.season.last) {
      invariant every trip: Trip {
        if is_before(trip, leaves_on, returns_on) and window.has(trip) and @takes(trip) {
          trips.has(trip)
        }
      }

      trips.push(Trip { booked_on, leaves_on, returns_on })
    }
  }

  trips
}
