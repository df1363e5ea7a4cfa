// Finds a trip that anyone might take for a meeting, and that the proposed fare is the cheapest way
// to make. The sample travelers and refund terms play no part.
import ./days { Day, Trip, Weekday, place_in_week }
import ./examples { Example }
import ./fares { Fare }
import ./offers { Offer, cheapest_first, is_made_from }
import ./rulebook { cents_paid, day_of_week, satisfies }
import ./shopping { cheapest }

const most_days_ahead = 14

// It leaves and returns between Monday and Friday of one week, and is booked at most 14 days ahead.
spec fn is_short_weekday_trip(trip: Trip, today: Day) -> Bool {
  day_of_week(trip.leaves_on) <= day_of_week(trip.returns_on) <= 5
    and trip.returns_on - trip.leaves_on < 7
    and trip.booked_on >= today
    and trip.leaves_on - trip.booked_on <= 14
}

// The fare allows this short weekday trip, and each existing offer that does costs more.
pub spec fn is_open_to(trip: Trip, fare: Fare, existing: [Fare], today: Day) -> Bool {
  is_short_weekday_trip(trip, today) and satisfies(trip, :single(fare)) and every rival: Offer {
    if is_made_from(rival, existing) and satisfies(trip, rival) {
      fare.price.units < cents_paid(rival)
    }
  }
}

// There's an example just if the fare is open to some trip. It's the first of those, and its rival
// is the cheapest existing offer that allows it, if any does.
pub spec fn is_the_example(found: Example?, fare: Fare, existing: [Fare], today: Day) -> Bool {
  example = found else return every trip: Trip { not is_open_to(trip, fare, existing, today) }
  shown = example.trip
  example.proposed == :single(fare)
    and is_open_to(shown, fare, existing, today)
    and is_shut_before(shown.leaves_on, shown.returns_on, shown.booked_on, fare, existing, today)
    and (if example.rival is some(rival) { is_made_from(rival, existing) })
    and every other: Offer {
      if is_made_from(other, existing) and satisfies(shown, other) {
        example.rival is some(rival) and cents_paid(rival) <= cents_paid(other)
      }
    }
}

// Trips are in the order that they leave, then that they return, then that they're booked.
spec fn is_shut_before(
  out: Int,
  home: Int,
  booked: Int,
  fare: Fare,
  existing: [Fare],
  today: Day,
) -> Bool {
  every trip: Trip {
    if (trip.leaves_on, trip.returns_on, trip.booked_on) < (out, home, booked) {
      not is_open_to(trip, fare, existing, today)
    }
  }
}

pub fn first_short_trip(fare: Fare, existing: [Fare], today: Day) -> Example? {
  claim is_the_example(result, fare, existing, today)

  (proposed, rivals) = (Offer.single(fare), cheapest_first(existing))
  as_cheap = rivals.filter(rival => rival.price() <= fare.price)
  for leaves_on in fare.season.first..=fare.season.last {
    friday = leaves_on - place_in_week(leaves_on) + Int(Weekday.friday)
    for returns_on in leaves_on..=min(friday, fare.season.last) {
      for booked_on in max(today, leaves_on - most_days_ahead)..=leaves_on {
        invariant is_shut_before(leaves_on, returns_on, booked_on, fare, existing, today)

        trip = Trip { booked_on, leaves_on, returns_on }
        if proposed.allows(trip) and not as_cheap.any(rival => rival.allows(trip)) {
          return Example(trip, proposed, copy cheapest(rivals, trip))
        }
      }
    }
  }

  none
}
