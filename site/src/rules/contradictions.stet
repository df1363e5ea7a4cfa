// Finds the restrictions of a fare that work against each other.
import ./days { Day, Span, Trip, Weekday, weekday }
import ./fares { Fare, Leg }
import ./restrictions { Restriction, keeping }
import ./search { can_be_used, is_usable }

// No trip in the season meets all of these. If there are none, the season alone is at fault.
pub data Deadlock { restrictions: List<Restriction> }

// Explains why a fare can't be used, with one deadlock for each cause that's separate from the
// rest.
pub fn deadlocks(fare: Fare, today: Day) -> List<Deadlock> {
  claim result.is_empty() == can_be_used(fare, today)
  claim every found in result { not can_be_used(keeping(fare, found.restrictions), today) }

  if is_usable(fare, today) { return [] }
  var found = List<Deadlock>()
  var suspects: List<Restriction> = Restriction.all
  loop {
    culprits = narrow_down(fare, suspects, today)
    suspects.retain(suspect => not culprits.has(suspect))
    found.push(Deadlock { restrictions: culprits })
    if culprits.is_empty() or is_usable(keeping(fare, suspects), today) { return found }
  }
}

// Lets each suspect go if the fare is still unusable without it, so that those left are all needed.
fn narrow_down(fare: Fare, suspects: [Restriction], today: Day) -> List<Restriction> {
  proved require not can_be_used(keeping(fare, suspects), today)
  claim not can_be_used(keeping(fare, result), today)

  var culprits: List<Restriction> = suspects
  for suspect in suspects {
    others = culprits.filter(other => other != suspect)
    if not is_usable(keeping(fare, others), today) { culprits = others }
  }

  culprits
}

// A term that promises what the other terms take away. It doesn't make the fare unusable.
pub type EmptyTerm = dead_days(Leg, List<Weekday>) | idle_blackout(Span) | fee_eats_refund

// `trips` are all that the fare allows.
pub fn empty_terms(fare: Fare, trips: [Trip]) -> List<EmptyTerm> {
  var found = List<EmptyTerm>()
  for leg in Leg.all {
    dead = dead_days(fare, leg, trips)
    if not dead.is_empty() and not trips.is_empty() { found.push(:dead_days(leg, dead)) }
  }

  for blackout in fare.blackouts {
    if not blackout.overlaps(fare.season) { found.push(:idle_blackout(blackout)) }
  }

  if fare.refund is :less_fee(fee) and fee >= fare.price { found.push(:fee_eats_refund) }
  found
}

// A season of under a week leaves out some weekdays by itself, which is no contradiction.
fn dead_days(fare: Fare, leg: Leg, trips: [Trip]) -> List<Weekday> {
  var is_dead = [false; 7]
  for day in fare.season.first..=fare.season.last {
    is_dead[Int(weekday(day))] = fare.weekdays(leg).includes(day)
  }

  for trip in trips {
    is_dead[Int(weekday(if leg == :out { trip.leaves_on } else { trip.returns_on }))] = false
  }

  Weekday.all.filter(day => is_dead[Int(day)])
}
