// Finds the restrictions of a fare that work against each other.
import ./days { Day, Span, Trip, Weekday, weekday }
import ./fares { Fare, Leg }
import ./restrictions { Restriction, keeping }
import ./rulebook { flight_meets, meets }
import ./search { can_be_used, is_usable }

// No trip in the season meets all of these. If there are none, the season alone is at fault.
pub data Deadlock { restrictions: List<Restriction> }

// Explains why a fare can't be used, with one deadlock for each cause that's separate from the
// rest.
pub fn deadlocks(fare: Fare, today: Day) -> List<Deadlock> {
  claim result.is_empty() == can_be_used(fare, today)
  claim every found in result { is_deadlock(found.restrictions, fare, today) }

  if is_usable(fare, today) { return [] }
  var found = List<Deadlock>()
  var suspects: List<Restriction> = Restriction.all
  loop {
    culprits = narrow_down(fare, suspects, today)
    suspects.retain(suspect => not culprits.has(suspect))
    found.push(Deadlock { restrictions: culprits })
    if culprits.is_empty() or is_usable_with(suspects, fare, today) { return found }
  }
}

// Together these restrictions rule out every trip, and without any one of them they wouldn't.
pub spec fn is_deadlock(named: [Restriction], fare: Fare, today: Day) -> Bool {
  not leaves_a_trip(named, fare, today) and every it in named { is_needed(it, named, fare, today) }
}

spec fn is_needed(freed: Restriction, named: [Restriction], fare: Fare, today: Day) -> Bool {
  leaves_a_trip(named.filter(other => other != freed), fare, today)
}

// Some trip in the season, or for a one-way fare some flight, meets all of these restrictions.
spec fn leaves_a_trip(kept: [Restriction], fare: Fare, today: Day) -> Bool {
  match fare.kind {
    :round_trip => any trip: Trip { trip.booked_on >= today and trip_meets_all(kept, fare, trip) }
    :one_way => any day: Day {
      day >= today
        and (flight_meets_all(kept, fare, :out, day, today)
          or flight_meets_all(kept, fare, :home, day, today))
    }
  }
}

spec fn trip_meets_all(kept: [Restriction], fare: Fare, trip: Trip) -> Bool {
  meets(trip, :single(fare), :season) and every it in kept { meets(trip, :single(fare), it) }
}

spec fn flight_meets_all(kept: [Restriction], fare: Fare, leg: Leg, day: Day, today: Day) -> Bool {
  flight_meets(fare, leg, day, today, :season)
    and every it in kept { flight_meets(fare, leg, day, today, it) }
}

fn is_usable_with(kept: [Restriction], fare: Fare, today: Day) -> Bool {
  claim result == leaves_a_trip(kept, fare, today)

  is_usable(keeping(fare, kept), today)
}

// Lets each suspect go if the fare is still unusable without it, so that those left are all needed.
fn narrow_down(fare: Fare, suspects: [Restriction], today: Day) -> List<Restriction> {
  proved require not leaves_a_trip(suspects, fare, today)
  claim is_deadlock(result, fare, today)

  var culprits: List<Restriction> = suspects
  for at, suspect in suspects {
    invariant every freed in culprits {
      suspects[at..].has(freed) or is_needed(freed, culprits, fare, today)
    }

    others = culprits.filter(other => other != suspect)
    if not is_usable_with(others, fare, today) {
      prove every freed in others {
        if is_needed(freed, culprits, fare, today) { is_needed(freed, others, fare, today) }
      } by {
        fewer_leave_a_trip(
          others.filter(other => other != freed),
          culprits.filter(other => other != freed),
          fare,
          today,
        )
      }

      culprits = others
    }
  }

  culprits
}

proof fn fewer_leave_a_trip(fewer: [Restriction], more: [Restriction], fare: Fare, today: Day) {
  require every it in fewer { more.has(it) }
  claim if leaves_a_trip(more, fare, today) { leaves_a_trip(fewer, fare, today) }
}

// A term that promises what the other terms take away. It doesn't make the fare unusable.
pub type EmptyTerm = dead_days(Leg, List<Weekday>) | idle_blackout(Span) | fee_eats_refund

// `trips` are all that the fare allows.
pub fn empty_terms(fare: Fare, trips: [Trip], today: Day) -> List<EmptyTerm> {
  var found = List<EmptyTerm>()
  for leg in Leg.all {
    dead = dead_days(fare, leg, trips, today)
    if not dead.is_empty() and not trips.is_empty() { found.push(:dead_days(leg, dead)) }
  }

  for blackout in fare.blackouts {
    if not blackout.overlaps(fare.season) { found.push(:idle_blackout(blackout)) }
  }

  if fare.refund is :less_fee(fee) and fee >= fare.price { found.push(:fee_eats_refund) }
  found
}

// A season with under a week left leaves out some weekdays by itself, which is no contradiction.
fn dead_days(fare: Fare, leg: Leg, trips: [Trip], today: Day) -> List<Weekday> {
  var is_dead = [false; 7]
  for day in max(fare.season.first, today)..=fare.season.last {
    is_dead[Int(weekday(day))] = fare.weekdays(leg).includes(day)
  }

  for trip in trips {
    is_dead[Int(weekday(if leg == :out { trip.leaves_on } else { trip.returns_on }))] = false
  }

  Weekday.all.filter(day => is_dead[Int(day)])
}
