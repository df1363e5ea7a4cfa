// Suggests one change at a time that would keep business travelers off a fare.
import ./days { Day, Trip, Weekday }
import ./diaries { Diary, diaries }
import ./fares { DayCount, Fare, Usd }
import ./offers { Offer, on_sale }
import ./rulebook { satisfies }
import ./search { Window }
import ./switching { Share, share }
import ./takings { Takings }
import ./travelers { Traveler }

const most_suggestions = 3

pub type Change =
  | require_saturday
  | advance(DayCount)
  | min_stay(DayCount)
  | no_departures(Weekday)
  | no_refund

// Only the best change of each family is suggested.
const families: List<List<Change>> = [
  [:require_saturday],
  [:advance(3), :advance(7), :advance(14), :advance(21), :advance(30), :advance(45)],
  [:min_stay(2), :min_stay(3), :min_stay(4), :min_stay(5), :min_stay(7)],
  [:no_departures(:monday), :no_departures(:tuesday), :no_departures(:wednesday)],
  [:no_refund],
]

pub fn Change.apply(self, fare: Fare) -> Fare {
  // Following a suggestion never opens the fare to a trip that it kept out.
  claim every trip: Trip {
    if satisfies(trip, :single(result)) { satisfies(trip, :single(fare)) }
  }

  var changed = fare
  match self {
    :require_saturday => changed.stay.needs_saturday = true
    :advance(days) => changed.advance_days = max(days, fare.advance_days)
    :min_stay(nights) => changed.stay.min_nights = max(nights, fare.stay.min_nights)
    :no_departures(day) => changed.out_days.ticked[Int(day)] = false
    :no_refund => changed.refund = :nonrefundable
  }

  changed
}

// A change, and the sample trips and the net that the fare would have after it.
pub data Suggestion { change: Change, business: Share, vacation: Share, net: Usd }

// The best suggestion comes first. It has the widest gap between the two kinds of trip.
pub fn suggestions(
  fare: Fare,
  existing: [Fare],
  travelers: [Traveler],
  today: Day,
) -> List<Suggestion> {
  sampled = diaries(travelers, on_sale(existing), Window { season: fare.season, today })
  leaked = share(sampled, :business, :single(fare)).taken
  var found = List<Suggestion>()
  for family in families {
    tried = family.map(change => try_out(change, fare, sampled))
    helpful = tried.filter(it => it.business.taken < leaked and it.vacation.taken > 0)
    if helpful.min_by(rank) is some(best) { found.push(best) }
  }

  found.sort_by(rank)
  found.truncate(most_suggestions)
  found
}

fn try_out(change: Change, fare: Fare, sampled: [Diary]) -> Suggestion {
  changed = Offer.single(change.apply(fare))
  Suggestion {
    change,
    business: share(sampled, :business, changed),
    vacation: share(sampled, :vacation, changed),
    net: Takings.of_all(sampled, changed).net(),
  }
}

fn rank(suggestion: Suggestion) -> (Int, Int) {
  (suggestion.business.taken - suggestion.vacation.taken, suggestion.business.taken)
}
