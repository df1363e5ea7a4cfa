import time
import ../words/comparing
import ../words/findings
import ./advice { suggestions }
import ./days { Weekday, Weekdays }
import ./fares { Refund, Stay, Usd }
import ./helpers { march, named, round_trip, span, trip }
import ./offers { on_sale }
import ./overlap { first_gap, overlap }
import ./refunds
import ./restrictions { keeping }
import ./search { first_trip }
import ./short_trips { first_short_trip }
import ./travelers { Purpose, first_ten }

fn fenced() -> Fare {
  Fare { ..round_trip("NEW", 300), advance_days: 21, stay: Stay { needs_saturday: true } }
}

fn concerns_of(fare: Fare, existing: [Fare]) -> List<Concern> {
  review(fare, existing, first_ten, march(-90)).concerns()
}

test "a fare that only vacationers can buy is clear" {
  found = review(fenced(), [round_trip("OLD", 500)], first_ten, march(-90))
  expect found.verdict() == :clear and found.tried_dates() == 406
  expect found.undercut().size == 1 and found.replaced().is_empty()
}

test "each concern is raised by itself" {
  dear = round_trip("OLD", 500)
  expect concerns_of(Fare { ..fenced(), advance_days: 14 }, [dear]) == [:business_switches]
  late_week = Fare { ..round_trip("NEW", 300), out_days: Weekdays.only([:thursday, :friday]) }
  expect concerns_of(late_week, [dear]) == [:short_trips]
  expect concerns_of(fenced(), [Fare { ..fenced(), price: 301 }]) == [:replaces_a_fare]
  expect concerns_of(Fare { ..fenced(), advance_days: 61 }, [dear]) == [:no_vacationers]
  expect concerns_of(Fare { ..fenced(), blackouts: [span(40, 41)] }, [dear]) == [:empty_terms]
  expect concerns_of(fenced(), [Fare { ..dear, season: span(1, 27) }]) == [:unspanned_season]
  expect concerns_of(fenced(), [round_trip("OLD", 300)]) == [:pointless, :no_vacationers]
}

test "losing money is a concern by itself, and ranks just after short weekday trips" {
  (dear, family) = ([round_trip("OLD", 500)], [Traveler { ..named("Family"), passengers: 1 }])
  expect review(fenced(), dear, family, march(-90)).concerns() == [:loses_money]
  open = review(round_trip("NEW", 300), dear, family, march(-90))
  expect open.concerns() == [:short_trips, :loses_money, :replaces_a_fare]
}

test "a fare with no trip is blocked, and undercuts nothing" {
  found = review(fenced(), [round_trip("OLD", 500)], first_ten, march(7))
  expect found.verdict() == :blocked and found.comparisons.is_empty()
}

test "a weekday that has only passed isn't blamed on the other restrictions" {
  // March 26 is a Friday, and the season ends on the Sunday.
  open = round_trip("NEW", 300)
  expect review(open, [], first_ten, march(26)).concerns() == [:short_trips, :no_vacationers]
  expect review(Fare { ..open, advance_days: 1 }, [], first_ten, march(26)).empty_terms
    == [:dead_days(:out, [:friday]), :dead_days(:home, [:friday])]
}

// The tests below compare a review with a slow model, which tries every booking day too, and asks
// the calendar for each weekday. Today is March 0, and the days are few, so that fares collide.
type Small = Int where 0 <= it <= 9

data Sketch {
  price: Small,
  is_one_way: Bool,
  first: Small,
  length: Small,
  closed_out: List<Weekday>,
  closed_home: List<Weekday>,
  blackout: Small?,
  advance_days: Small,
  min_nights: Small,
  max_nights: Small?,
  needs_saturday: Bool,
}

fn Sketch.fare(self) -> Fare {
  Fare {
    code: "X",
    kind: if @is_one_way { :one_way } else { :round_trip },
    price: Usd.units(100 + 100 * @price),
    season: span(@first / 2, 6 + @length),
    blackouts: if @blackout is some(day) { [span(day, day + 1)] } else { [] },
    out_days: Weekdays.only(Weekday.all.filter(day => not @closed_out.has(day))),
    home_days: Weekdays.only(Weekday.all.filter(day => not @closed_home.has(day))),
    advance_days: @advance_days,
    stay: Stay {
      min_nights: @min_nights / 2,
      max_nights: @max_nights,
      needs_saturday: @needs_saturday,
    },
  }
}

fn calendar_weekday(day: Day) -> Int { time.Date.from_day_number(day).weekday() }

fn model_flies(fare: Fare, days: Weekdays, day: Day, booked_on: Day) -> Bool {
  days.ticked[calendar_weekday(day) - 1]
    and fare.season.first <= day <= fare.season.last
    and not fare.blackouts.any(closed => closed.first <= day <= closed.last)
    and day - booked_on >= fare.advance_days
}

fn model_allows(offer: Offer, tried: Trip) -> Bool {
  (out, home) = match offer {
    :single(fare) => (fare, fare)
    :pair(first, second) => (first, second)
  }

  if not model_flies(out, out.out_days, tried.leaves_on, tried.booked_on) { return false }
  if not model_flies(home, home.home_days, tried.returns_on, tried.booked_on) { return false }
  if offer is :pair(_, _) { return true }
  nights =
    List.filled_by(tried.returns_on - tried.leaves_on, at => calendar_weekday(tried.leaves_on + at))
  out.stay.min_nights <= nights.size <= (out.stay.max_nights else 99)
    and (nights.has(6) or not out.stay.needs_saturday)
}

fn model_trips(offers: [Offer], today: Int = 0) -> List<Trip> {
  var found = List<Trip>()
  for leaves_on in 0..=15 {
    for returns_on in leaves_on..=15 {
      for booked_on in today..=leaves_on {
        tried = trip(booked_on, leaves_on, returns_on)
        if offers.all(offer => model_allows(offer, tried)) { found.push(tried) }
      }
    }
  }

  found
}

fn count_dates(trips: [Trip]) -> Int { Set.of(trips.map(it => (it.leaves_on, it.returns_on))).size }

test "the counts and examples match the model" (new: Sketch, first: Sketch, second: Sketch) {
  set_time_limit(120s)
  (fare, existing) = (Sketch { ..new, is_one_way: false }.fare(), [first.fare(), second.fare()])
  found = review(fare, existing, first_ten, march(0))
  expect found.usable_dates == count_dates(model_trips([:single(fare)]))
  expect (found.verdict() == :blocked) == (found.usable_dates == 0)
  for rival in on_sale(existing) {
    shared = model_trips([:single(fare), rival])
    listed = found.comparisons.first_where(it => it.rival == rival)
    expect (listed?.shared_dates else 0) == count_dates(shared)
    if listed is some(comparison) { expect shared.has(comparison.example.trip) }
  }
}

test "a departure at a time finds the same trips as trying every pair of dates" (
  first: Sketch,
  second: Sketch,
) {
  set_time_limit(120s)
  (one, two) = (first.fare(), second.fare())
  offers: List<Offer> = [:single(one), :single(two), :pair(one, two), :pair(two, one)]
  window = Window { season: span(0, 15), today: march(0) }
  for offer in offers {
    for other in offers {
      expect first_gap(offer, window, but_not: other) == first_trip(offer, window, but_not: other)
      shared = model_trips([offer, other])
      found = overlap(offer, other, window)
      expect found?.first == shared.min_by(it => (it.leaves_on, it.returns_on, -it.booked_on))
      expect (found?.dates else 0) == count_dates(shared)
    }
  }
}

fn model_covers(offer: Offer, other: Offer, proposed: Fare) -> Bool {
  season = proposed.season
  refunds.is_no_worse(offer, other)
    and model_trips([other])
      .filter(it => season.first <= it.leaves_on and it.returns_on <= season.last)
      .all(it => model_allows(offer, it))
}

// The badge for an existing offer, if either side makes the other pointless.
fn model_badge(fare: Fare, rival: Offer) -> Text? {
  proposed = Offer.single(fare)
  if rival.price() <= fare.price and model_covers(rival, proposed, fare) {
    return "Makes the new fare pointless"
  }

  if fare.price <= rival.price() and model_covers(proposed, rival, fare) { return "Made pointless" }
  none
}

// A sketch's price is from $1 to $10, so the larger fee may take all of it.
const refund_choices: List<Refund> = [:nonrefundable, :less_fee(0.5), :less_fee(4), :in_full]

test "what's called pointless matches the model, at the same price and a cent either way" (
  new: Sketch,
  other: Sketch,
  refund: Small,
  their_refund: Small,
) {
  set_time_limit(120s)
  existing = [Fare { ..other.fare(), refund: refund_choices[their_refund % 4] }]
  rival = on_sale(existing)[0]
  for cents_more in -1..=1 {
    fare = Fare {
      ..Sketch { ..new, is_one_way: false }.fare(),
      price: rival.price() + Usd.units(cents_more),
      refund: refund_choices[refund % 4],
    }

    found = review(fare, existing, first_ten, march(0))
    listed = found.comparisons.first() else continue
    badge = comparing.badge(listed)
    match model_badge(fare, rival) {
      some(expected) => expect badge == expected and found.verdict() == :needs_reason
      none =>
        expect not badge.contains("pointless") and (badge == "Same price") == (cents_more == 0)
    }

    expect found.concerns().has(:replaces_a_fare) == (badge == "Made pointless")
    expect comparing.sentence(listed).contains("better in every way")
      == (badge.contains("pointless") and cents_more != 0)
  }
}

test "a deadlock needs every restriction that it names" (new: Sketch) {
  set_time_limit(120s)
  fare = Sketch { ..new, is_one_way: false }.fare()
  for deadlock in review(fare, [], first_ten, march(0)).deadlocks {
    for freed in deadlock.restrictions {
      looser = keeping(fare, deadlock.restrictions.filter(other => other != freed))
      expect not model_trips([:single(looser)]).is_empty()
    }
  }
}

fn model_takes(traveler: Traveler, tried: Trip) -> Bool {
  traveler.leaves.ticked[calendar_weekday(tried.leaves_on) - 1]
    and traveler.min_nights <= tried.nights() <= traveler.max_nights
}

fn model_refunds(fare: Fare) -> Bool {
  fare.refund == :in_full or (fare.refund is :less_fee(fee) and fee < fare.price)
}

fn model_suits(offer: Offer, traveler: Traveler, tried: Trip) -> Bool {
  tickets: List<Fare> = match offer {
    :single(fare) => [fare]
    :pair(out, home) => [out, home]
  }

  model_allows(offer, tried) and (not traveler.needs_refund or tickets.all(model_refunds))
}

fn model_affords(traveler: Traveler, price: Usd) -> Bool {
  if traveler.limit is some(limit) { price <= limit } else { true }
}

// What one passenger pays for a trip. It's none if they stay home.
fn model_pays(traveler: Traveler, tried: Trip, fares: [Fare]) -> Usd? {
  on_sale(fares)
    .filter(it => model_suits(it, traveler, tried) and model_affords(traveler, it.price()))
    .map(it => it.price())
    .min()
}

data Modeled { share: Share, top_saving: Usd?, takings: Takings, net: Usd }

fn model_response(traveler: Traveler, fare: Fare, existing: [Fare], today: Int) -> Modeled {
  var share = Share { taken: 0, trips: 0 }, savings = List<Usd>()
  var takings = Takings {}, net: Usd = 0
  for leaves_on in 0..=15 {
    for returns_on in leaves_on..=15 {
      tried = trip(leaves_on - traveler.days_ahead, leaves_on, returns_on)
      is_in_season = fare.season.first <= tried.leaves_on and tried.returns_on <= fare.season.last
      if tried.booked_on < march(today) or not is_in_season or not model_takes(traveler, tried) {
        continue
      }

      share.trips += 1
      (before, after) =
        (model_pays(traveler, tried, existing), model_pays(traveler, tried, existing + [fare]))
      more = ((after else 0) - (before else 0)) * traveler.passengers
      net += more
      if before is none and after is not none {
        takings.new_passengers += traveler.passengers
        takings.gain += more
      } else if after != before {
        takings.trading_down += traveler.passengers
        takings.loss -= more
      }

      prices =
        on_sale(existing).filter(it => model_suits(it, traveler, tried)).map(it => it.price())
      if model_suits(:single(fare), traveler, tried)
          and model_affords(traveler, fare.price)
          and prices.all(price => price > fare.price) {
        share.taken += 1
        if prices.min() is some(price) and model_affords(traveler, price) {
          savings.push(price - fare.price)
        }
      }
    }
  }

  Modeled { share, top_saving: savings.max(), takings, net }
}

data Priced { sketch: Sketch, refund: Small }

fn Priced.fare(self) -> Fare {
  Fare { ..@sketch.fare(), refund: refund_choices[@refund % 4] }
}

data Habits {
  is_business: Bool,
  day: Weekday,
  other_days: List<Weekday>,
  min_nights: Small,
  more_nights: Small,
  days_ahead: Small,
  needs_refund: Bool,
  passengers: Small,
  limit: Small?,
}

// A limit is in whole dollars, as a sketch's price is, so the two often tie.
fn Habits.traveler(self) -> Traveler {
  Traveler {
    name: "Someone",
    purpose: if @is_business { :business } else { :vacation },
    leaves: Weekdays.only(@other_days + [@day]),
    min_nights: @min_nights / 2,
    max_nights: @min_nights / 2 + @more_nights,
    days_ahead: @days_ahead * 2,
    needs_refund: @needs_refund,
    passengers: @passengers,
    limit: @limit.map(dollars => Usd.units(100 + 100 * dollars)),
  }
}

type Crowd = List<Habits> where it.size <= 4

fn with_first_ten(crowd: Crowd) -> List<Traveler> {
  first_ten.map(it => Traveler { ..it, passengers: 2 }) + crowd.map(it => it.traveler())
}

test "each traveler's count, saving and money match the model" (
  new: Priced,
  first: Priced,
  second: Priced,
  crowd: Crowd,
) {
  set_time_limit(120s)
  (fare, existing) = (Fare { ..new.fare(), kind: :round_trip }, [first.fare(), second.fare()])
  for today in [-60, -10] {
    found = review(fare, existing, with_first_ten(crowd), march(today))
    for it in found.responses {
      expect Modeled {
        share: it.share,
        top_saving: it.top_saving,
        takings: it.takings,
        net: it.takings.net(),
      } == model_response(it.traveler, fare, existing, today)

      expect it.deterrents.is_empty() == (it.share.taken == it.share.trips)
    }

    parts = found.responses.map(it => it.takings)
    expect found.takings == Takings {
      new_passengers: parts.sum(it => it.new_passengers),
      gain: Usd.units(parts.sum(it => it.gain.units)),
      trading_down: parts.sum(it => it.trading_down),
      loss: Usd.units(parts.sum(it => it.loss.units)),
    }

    for (purpose, total) in [
      (Purpose.business, found.business),
      (Purpose.vacation, found.vacation),
    ] {
      theirs = found.responses.filter(it => it.traveler.purpose == purpose)
      expect total.taken == theirs.sum(it => it.share.taken)
      expect total.trips == theirs.sum(it => it.share.trips)
    }
  }
}

test "each suggestion leaves the trips and the net that it promises" (
  new: Priced,
  other: Priced,
  crowd: Crowd,
) {
  set_time_limit(120s)
  (fare, existing) = (Fare { ..new.fare(), kind: :round_trip }, [other.fare()])
  travelers = with_first_ten(crowd)
  before = review(fare, existing, travelers, march(-60))
  for suggestion in suggestions(fare, existing, travelers, march(-60)) {
    after = review(suggestion.change.apply(fare), existing, travelers, march(-60))
    expect (after.business, after.vacation) == (suggestion.business, suggestion.vacation)
    expect after.takings.net() == suggestion.net
    expect after.business.taken < before.business.taken and after.vacation.taken > 0
  }
}

test "a traveler is said to have no other fare only if the model finds none" (
  refund: Small,
  other: Priced,
) {
  set_time_limit(120s)
  fare = Fare { ..round_trip("NEW", 5), season: span(0, 15), refund: refund_choices[refund % 4] }
  existing = [other.fare()]
  for it in review(fare, existing, first_ten, march(-60)).responses {
    example = it.example else continue
    said = findings.reaction(it)
    open = on_sale(existing).filter(offer => model_allows(offer, example.trip))
    if said.contains("no other fare") { expect open.is_empty() }
    expect said.contains("no other")
      == not open.any(offer => model_suits(offer, it.traveler, example.trip))
  }
}

test "labeling a review gives what a new search would" (
  new: Priced,
  first: Priced,
  second: Priced,
) {
  set_time_limit(120s)
  fare = Fare { ..new.fare(), kind: :round_trip, code: "NEW", name: "Named" }
  existing = [first.fare(), second.fare()]
  expect review(fare.unlabeled(), existing, first_ten, march(-10)).labeled("NEW", "Named")
    == review(fare, existing, first_ten, march(-10))
}

fn model_is_short(tried: Trip) -> Bool {
  days = List.filled_by(tried.nights() + 1, at => calendar_weekday(tried.leaves_on + at))
  not days.has(6) and not days.has(7) and tried.days_ahead() <= 14
}

test "the short weekday trip and its rival match the model" (
  new: Priced,
  first: Priced,
  second: Priced,
) {
  set_time_limit(120s)
  (fare, existing) = (Fare { ..new.fare(), kind: :round_trip }, [first.fare(), second.fare()])
  var expected: (Trip, Usd?)? = none
  for tried in model_trips([:single(fare)], today: -12).filter(model_is_short).reversed() {
    prices = on_sale(existing).filter(it => model_allows(it, tried)).map(it => it.price())
    if prices.all(price => price > fare.price) { expected = (tried, prices.min()) }
  }

  found = first_short_trip(fare, existing, march(-12))
  expect found.map(it => (it.trip, it.rival.map(rival => rival.price()))) == expected
}
