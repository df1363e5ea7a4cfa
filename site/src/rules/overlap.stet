// Compares two offers a departure at a time, where search.stet tries each pair of dates. There may
// be hundreds of offers to compare, and a year has 366 departures but 67,161 pairs.
import ./days { Day, Span, Trip }
import ./offers { Offer }
import ./rulebook { satisfies }
import ./search { Window, first_trip, is_wanted }

// `first` is on the earliest of the pairs of dates, and is booked as late as both offers allow.
pub data Overlap { first: Trip, dates: Int }

// It's none if no trip satisfies both.
pub fn overlap(offer: Offer, other: Offer, window: Window) -> Overlap? {
  claim if result is some(found) { is_shared(found.first, offer, other, window) }
  claim if result is none {
    every trip: Trip { not is_shared(trip, offer, other, window) }
  }

  today = window.today
  homeward =
    flights(window, day => offer.sells(:home, day, today) and other.sells(:home, day, today))
  var first: Trip? = none, dates = 0
  for leaves_on in window.season.first..=window.season.last {
    invariant if first is some(trip) {
      is_shared(trip, offer, other, window)
    } else {
      every trip: Trip {
        if trip.leaves_on < leaves_on { not is_shared(trip, offer, other, window) }
      }
    }

    if not offer.sells(:out, leaves_on, today) or not other.sells(:out, leaves_on, today) {
      continue
    }

    returns = after_stay(other, leaves_on, after_stay(offer, leaves_on, homeward))
    dates += returns.size
    if first is none and returns.first() is some(returns_on) {
      booked_on = min(offer.deadline(leaves_on, returns_on), other.deadline(leaves_on, returns_on))
      first = Trip { booked_on, leaves_on, returns_on }
    }
  }

  Overlap { first: try first, dates }
}

spec fn is_shared(trip: Trip, offer: Offer, other: Offer, window: Window) -> Bool {
  window.has(trip) and satisfies(trip, offer) and satisfies(trip, other)
}

// Finds the first trip that the offer allows, and that `but_not` doesn't.
pub fn first_gap(offer: Offer, window: Window, but_not: Offer) -> Trip? {
  claim if result is some(trip) { is_wanted(trip, offer, window, but_not) }
  claim if result is none {
    every trip: Trip { not is_wanted(trip, offer, window, but_not) }
  }

  today = window.today
  homeward = flights(window, day => offer.sells(:home, day, today))
  unmatched =
    flights(window, day => offer.sells(:home, day, today) and not but_not.sells(:home, day, today))
  for leaves_on in window.season.first..=window.season.last {
    invariant every trip: Trip {
      if trip.leaves_on < leaves_on { not is_wanted(trip, offer, window, but_not) }
    }

    if not offer.sells(:out, leaves_on, today) { continue }
    returns = after_stay(offer, leaves_on, homeward)
    if returns.is_empty() { continue }

    // If the stay and booking rules pass the first and last returns, they pass all between them.
    are_ends_matched = [returns[0], returns[returns.size - 1]].all(
      returns_on => but_not.allows(Trip {
        booked_on: offer.deadline(leaves_on, returns_on),
        leaves_on,
        returns_on,
      })
    )
    if are_ends_matched and after_stay(offer, leaves_on, unmatched).is_empty() { continue }
    rest = Window { season: Span { ..window.season, first: leaves_on }, today }
    return first_trip(offer, rest, but_not: but_not)
  }

  none
}

fn flights(window: Window, is_sold: fn(Day) -> Bool) -> List<Day> {
  claim is_in_order(result)
  claim every day: Day { result.has(day) == (window.season.has(day) and is_sold(day)) }

  var days = List<Day>()
  for day in window.season.first..=window.season.last {
    if is_sold(day) { days.push(day) }
  }

  days
}

// Gives the days that the offer's stay rules allow a return on, which are always one stretch.
fn after_stay(offer: Offer, leaves_on: Day, days: [Day]) -> [Day] {
  proved require is_in_order(days)
  claim is_in_order(result)
  claim every day: Day {
    result.has(day) == (days.has(day) and offer.stay().allows(leaves_on, day))
  }

  stay = offer.stay()
  earliest = stay.earliest_return(leaves_on)
  late_enough = days[days.partition_point(day => day < earliest)..]
  most = stay.max_nights else return late_enough
  late_enough[..late_enough.partition_point(day => day - leaves_on <= most)]
}

spec fn is_in_order(days: [Day]) -> Bool {
  every later in 0..days.size {
    every earlier in 0..later { days[earlier] < days[later] }
  }
}
