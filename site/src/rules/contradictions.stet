// Finds the restrictions of a fare that work against each other.
import ./days { Day, Span, Trip, Weekday, weekday }
import ./fares { Fare, Leg }
import ./restrictions { Restriction, keeping }
import ./rulebook {
  day_of_week, flight_meets, gives_money_back, is_ticked, meets, number_of, satisfies,
}
import ./search { Window, are_all_trips, can_be_used, is_usable }

// No trip in the season meets all of these. If there are none, the season alone is at fault.
pub data Deadlock { restrictions: List<Restriction> }

// Explains why a fare can't be used, with one deadlock for each cause that's separate from the
// rest.
pub fn deadlocks(fare: Fare, today: Day) -> List<Deadlock> {
  claim result.is_empty() == can_be_used(fare, today)
  claim every found in result { is_deadlock(found.restrictions, fare, today) }

  if is_usable(fare, today) { return [] }
  var found = List<Deadlock>()
  var suspects: List<Restriction> = Restriction.all
  loop {
    culprits = narrow_down(fare, suspects, today)
    suspects.retain(suspect => not culprits.has(suspect))
    found.push(Deadlock { restrictions: culprits })
    if culprits.is_empty() or is_usable_with(suspects, fare, today) { return found }
  }
}

// Together these restrictions rule out every trip, and without any one of them they wouldn't.
pub spec fn is_deadlock(named: [Restriction], fare: Fare, today: Day) -> Bool {
  not leaves_a_trip(named, fare, today) and every it in named { is_needed(it, named, fare, today) }
}

spec fn is_needed(freed: Restriction, named: [Restriction], fare: Fare, today: Day) -> Bool {
  leaves_a_trip(named.filter(other => other != freed), fare, today)
}

// Some trip in the season, or for a one-way fare some flight, meets all of these restrictions.
spec fn leaves_a_trip(kept: [Restriction], fare: Fare, today: Day) -> Bool {
  match fare.kind {
    :round_trip => any trip: Trip { trip.booked_on >= today and trip_meets_all(kept, fare, trip) }
    :one_way => any day: Day {
      day >= today
        and (flight_meets_all(kept, fare, :out, day, today)
          or flight_meets_all(kept, fare, :home, day, today))
    }
  }
}

spec fn trip_meets_all(kept: [Restriction], fare: Fare, trip: Trip) -> Bool {
  meets(trip, :single(fare), :season) and every it in kept { meets(trip, :single(fare), it) }
}

spec fn flight_meets_all(kept: [Restriction], fare: Fare, leg: Leg, day: Day, today: Day) -> Bool {
  flight_meets(fare, leg, day, today, :season)
    and every it in kept { flight_meets(fare, leg, day, today, it) }
}

fn is_usable_with(kept: [Restriction], fare: Fare, today: Day) -> Bool {
  claim result == leaves_a_trip(kept, fare, today)

  is_usable(keeping(fare, kept), today)
}

// Lets each suspect go if the fare is still unusable without it, so that those left are all needed.
fn narrow_down(fare: Fare, suspects: [Restriction], today: Day) -> List<Restriction> {
  proved require not leaves_a_trip(suspects, fare, today)
  claim is_deadlock(result, fare, today)

  var culprits: List<Restriction> = suspects
  for at, suspect in suspects {
    invariant every freed in culprits {
      suspects[at..].has(freed) or is_needed(freed, culprits, fare, today)
    }

    others = culprits.filter(other => other != suspect)
    if not is_usable_with(others, fare, today) {
      prove every freed in others {
        if is_needed(freed, culprits, fare, today) { is_needed(freed, others, fare, today) }
      } by {
        fewer_leave_a_trip(
          others.filter(other => other != freed),
          culprits.filter(other => other != freed),
          fare,
          today,
        )
      }

      culprits = others
    }
  }

  culprits
}

proof fn fewer_leave_a_trip(fewer: [Restriction], more: [Restriction], fare: Fare, today: Day) {
  require every it in fewer { more.has(it) }
  claim if leaves_a_trip(more, fare, today) { leaves_a_trip(fewer, fare, today) }
}

// A term that promises what the other terms take away. It doesn't make the fare unusable.
pub type EmptyTerm = dead_days(Leg, List<Weekday>) | idle_blackout(Span) | fee_eats_refund

pub spec fn is_empty_term(term: EmptyTerm, fare: Fare, today: Day) -> Bool {
  match term {
    :dead_days(leg, days) => not days.is_empty()
      and has_a_trip(fare, today)
      and every named: Weekday { days.has(named) == is_dead_day(named, leg, fare, today) }
    :idle_blackout(span) => fare.blackouts.has(span) and is_idle(span, fare)
    :fee_eats_refund => is_refund_eaten(fare)
  }
}

pub spec fn has_an_empty_term(fare: Fare, today: Day) -> Bool {
  has_a_dead_day(:out, fare, today)
    or has_a_dead_day(:home, fare, today)
    or is_refund_eaten(fare)
    or any span in fare.blackouts { is_idle(span, fare) }
}

spec fn has_a_dead_day(leg: Leg, fare: Fare, today: Day) -> Bool {
  has_a_trip(fare, today) and any named: Weekday { is_dead_day(named, leg, fare, today) }
}

spec fn has_a_trip(fare: Fare, today: Day) -> Bool {
  any trip: Trip { trip.booked_on >= today and satisfies(trip, :single(fare)) }
}

// The weekday is ticked, and is still to come in the season, but no trip flies on it.
spec fn is_dead_day(named: Weekday, leg: Leg, fare: Fare, today: Day) -> Bool {
  is_offered(named, leg, fare, today) and every trip: Trip {
    if trip.booked_on >= today and satisfies(trip, :single(fare)) { not flies_on(named, leg, trip) }
  }
}

spec fn is_offered(named: Weekday, leg: Leg, fare: Fare, today: Day) -> Bool {
  travel_days = if leg == :out { fare.out_days } else { fare.home_days }
  any day: Day {
    today <= day
      and fare.season.first <= day <= fare.season.last
      and day_of_week(day) == number_of(named)
      and is_ticked(travel_days, day)
  }
}

spec fn flies_on(named: Weekday, leg: Leg, trip: Trip) -> Bool {
  day_of_week(if leg == :out { trip.leaves_on } else { trip.returns_on }) == number_of(named)
}

spec fn is_idle(blackout: Span, fare: Fare) -> Bool {
  every day: Day {
    not (blackout.first <= day <= blackout.last and fare.season.first <= day <= fare.season.last)
  }
}

spec fn is_refund_eaten(fare: Fare) -> Bool {
  fare.refund != :nonrefundable and not gives_money_back(:single(fare))
}

pub fn empty_terms(fare: Fare, trips: [Trip], today: Day) -> List<EmptyTerm> {
  proved require are_all_trips(trips, :single(fare), Window { season: fare.season, today })
  claim every term in result { is_empty_term(term, fare, today) }
  claim result.is_empty() == not has_an_empty_term(fare, today)

  var found = List<EmptyTerm>()
  for at, leg in Leg.all {
    invariant found.is_empty()
      == every done in Leg.all[..at] { not has_a_dead_day(done, fare, today) }

    dead = dead_days(fare, leg, trips, today)
    if not dead.is_empty() and not trips.is_empty() { found.push(:dead_days(leg, dead)) }
  }

  spec had_none = found.is_empty()
  for at, blackout in fare.blackouts {
    invariant found.is_empty()
      == (had_none and every done in fare.blackouts[..at] { not is_idle(done, fare) })

    if not blackout.overlaps(fare.season) { found.push(:idle_blackout(blackout)) }
  }

  if fare.refund is :less_fee(fee) and fee >= fare.price { found.push(:fee_eats_refund) }
  found
}

// A season with under a week left leaves out some weekdays by itself, which is no contradiction.
fn dead_days(fare: Fare, leg: Leg, trips: [Trip], today: Day) -> List<Weekday> {
  proved require are_all_trips(trips, :single(fare), Window { season: fare.season, today })
  claim every named: Weekday { result.has(named) == is_dead_day(named, leg, fare, today) }

  var is_dead = [false; 7]
  for day in max(fare.season.first, today)..=fare.season.last {
    is_dead[Int(weekday(day))] = fare.weekdays(leg).includes(day)
  }

  for at, trip in trips {
    invariant every named: Weekday {
      is_dead[Int(named)]
        == (is_offered(named, leg, fare, today)
          and every tried in trips[..at] { not flies_on(named, leg, tried) })
    }

    is_dead[Int(weekday(if leg == :out { trip.leaves_on } else { trip.returns_on }))] = false
  }

  Weekday.all.filter(day => is_dead[Int(day)])
}
