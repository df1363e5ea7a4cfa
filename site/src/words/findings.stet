// Puts what a review found into sentences, and chooses those that the verdict and a record list.
// The comparisons with each existing offer are in comparing.stet.
import ../rules/advice { Change }
import ../rules/contradictions { Deadlock, EmptyTerm }
import ../rules/days { Day }
import ../rules/fares { Fare, Usd }
import ../rules/responses { Response }
import ../rules/restrictions { Restriction }
import ../rules/review { Concern, Review, Verdict, applies, takes_a_reason }
import ../rules/search { can_be_used }
import ../rules/switching { Share }
import ../rules/takings { Takings }
import ../rules/travelers { Purpose, Traveler }
import ./comparing
import ./wording { and_list, money }

pub fn headline(review: Review) -> Text {
  spec is_usable = can_be_used(review.fare, review.today)
  claim (result == "No trip can use this fare") == not is_usable
  claim (result == "Only vacationers in the sample would buy this fare")
    == (is_usable
      and not takes_a_reason(review.fare, review.existing, review.travelers, review.today))
  claim if result == "Existing fares make this one pointless" { has(review, :pointless) }
  claim if result == "Business travelers would buy this fare" { has(review, :business_switches) }
  claim if result == "This fare is open to short weekday trips" { has(review, :short_trips) }
  claim if result == "This fare loses money" { has(review, :loses_money) }
  claim if result == "No sample vacationer would buy this fare" { has(review, :no_vacationers) }
  claim if result == "This fare makes another pointless" { has(review, :replaces_a_fare) }
  claim if result == "Some of this fare's terms contradict the rest" { has(review, :empty_terms) }
  claim (result == "Existing fares don't span this season")
    == (is_usable
      and every raised: Concern { has(review, raised) == (raised == :unspanned_season) })
  claim if is_usable and has(review, :business_switches) {
    result == "Business travelers would buy this fare"
  }

  claim if is_usable and has(review, :short_trips) and not has(review, :business_switches) {
    result == "This fare is open to short weekday trips"
  }

  claim if is_usable
      and has(review, :loses_money)
      and not has(review, :pointless)
      and not has(review, :business_switches)
      and not has(review, :short_trips) {
    result == "This fare loses money"
  }

  // Only one finding ranks above business travelers, and nobody switches to a fare that has it.
  prove not (has(review, :pointless) and has(review, :business_switches))

  if review.verdict() == :blocked { return "No trip can use this fare" }
  title(review.concerns().first())
}

pub fn title(gravest: Concern?) -> Text {
  first = gravest else return "Only vacationers in the sample would buy this fare"
  match first {
    :pointless => "Existing fares make this one pointless"
    :business_switches => "Business travelers would buy this fare"
    :short_trips => "This fare is open to short weekday trips"
    :loses_money => "This fare loses money"
    :no_vacationers => "No sample vacationer would buy this fare"
    :replaces_a_fare => "This fare makes another pointless"
    :empty_terms => "Some of this fare's terms contradict the rest"
    :unspanned_season => "Existing fares don't span this season"
  }
}

spec fn has(review: Review, raised: Concern) -> Bool {
  applies(raised, review.fare, review.existing, review.travelers, review.today)
}

type Place = verdict | record

// Whether a finding gets a sentence in the verdict's notes, and in a record's points. The verdict
// has gauges for the trips that switch, and a note for each contradicted term. Both show a short
// weekday trip apart, with its ticket.
table is_listed(raised: Concern, place: Place) -> Bool {
  :pointless         | _        => true
  :business_switches | :verdict => false
  :business_switches | :record  => true
  :short_trips       | _        => false
  :loses_money       | _        => true
  :no_vacationers    | :verdict => false
  :no_vacationers    | :record  => true
  :replaces_a_fare   | _        => true
  :empty_terms       | :verdict => false
  :empty_terms       | :record  => true
  :unspanned_season  | _        => true
}

fn sentences(review: Review, raised: [Concern], place: Place) -> List<Text> {
  raised.filter(it => is_listed(it, place)).map(it => concern(review, it))
}

pub fn notes(review: Review) -> List<Text> {
  sentences(review, review.concerns(), :verdict) + empty_terms(review)
}

// The points under a record's "Finding".
pub fn points(review: Review, raised: [Concern]) -> List<Text> {
  if review.verdict() == :blocked { return [] }
  listed = sentences(review, raised, :record) + money_points(review)
  if review.vacation.taken == 0 { listed } else { [uptake(review.vacation, :vacation)] + listed }
}

fn money_points(review: Review) -> List<Text> {
  if not review.has_passengers() { return [] }
  takings = review.takings
  [gain(takings), loss(takings), "{net(takings.net())}."]
}

pub fn contradictions(review: Review) -> List<Text> {
  review.deadlocks.map(cause => deadlock(review.fare, review.today, cause)) + empty_terms(review)
}

fn empty_terms(review: Review) -> List<Text> {
  review.empty_terms.map(term => empty_term(review.fare, term))
}

pub fn concern(review: Review, raised: Concern) -> Text {
  match raised {
    :pointless => "Every trip that it allows can already be had for no more, with refund terms that are no worse."
    :business_switches => uptake(review.business, :business)
    :short_trips => if review.short_trip?.rival is none {
      "{title(raised)}, such as this one, which no existing offer allows."
    } else {
      "{title(raised)}, such as this one, which costs more on every existing offer that allows it."
    }
    :loses_money =>
      "{title(raised)}: it gives up more on those who trade down than new passengers bring."
    :no_vacationers => "It would take none of the {review.vacation.trips} sample vacation trips."
    :replaces_a_fare => comparing.replacement(review.replaced())
    :empty_terms =>
      "It has {review.empty_terms.size.with_noun("term", "terms")} that the others contradict."
    :unspanned_season => unspanned(review.unspanned_days)
  }
}

fn unspanned(days: [Day]) -> Text {
  (are, which) = if days.size == 1 { ("is", "That's") } else { ("are", "The first is") }
  "From today on, {wording.days(days.size)} of this season {are} in no existing fare's season. "
    + "{which} {wording.date(days[0])}. The figures assume that nothing else is on sale then."
}

pub fn deadlock(fare: Fare, today: Day, found: Deadlock) -> Text {
  season = fare.season
  if season.size() == 0 { return "The season ends before it begins." }
  if found.restrictions.is_empty() { return "The season ended on {wording.date(season.last)}." }
  needs = found.restrictions.map(restriction => demand(fare, restriction))
  both = match needs.size {
    1 => ""
    2 => "both "
    else => "at once "
  }

  is_about_time = found.restrictions.has(:advance) or season.first < today
  opening = if is_about_time { "From today on, no trip" } else { "No trip" }
  "{opening} in the season can {both}{and_list(needs)}."
}

fn demand(fare: Fare, restriction: Restriction) -> Text {
  match restriction {
    :season => "be flown {wording.span(fare.season)}"
    :blackout => "fly outside the blackout dates"
    :out_days => if fare.out_days.list().is_empty() {
      "leave with no departure day ticked"
    } else {
      "leave {wording.weekdays(fare.out_days)}"
    }
    :home_days => if fare.home_days.list().is_empty() {
      "return with no return day ticked"
    } else {
      "return {wording.weekdays(fare.home_days)}"
    }
    :advance => "be bought {wording.ahead(fare.advance_days)}"
    :min_stay => "last at least {wording.nights(fare.stay.min_nights)}"
    :max_stay => "last at most {wording.nights(fare.stay.max_nights else 0)}"
    :saturday => "include a Saturday night"
  }
}

pub fn empty_term(fare: Fare, term: EmptyTerm) -> Text {
  match term {
    :dead_days(leg, days) => {
      flights = if leg == :out { "departures" } else { "returns" }
      "{and_list(days.map(day => "{day.title}"))} {flights} are allowed, but the other restrictions rule them all out."
    }
    :idle_blackout(days) => "The blackout of {wording.span(days)} is outside the season."
    :fee_eats_refund =>
      "The fare is sold as refundable, but the fee takes the whole {money(fare.price)}."
  }
}

pub fn advice(change: Change) -> Text {
  match change {
    :require_saturday => "Require a Saturday night"
    :advance(days) => "Require {days} days' notice"
    :min_stay(nights) => "Require {wording.nights(nights)} or more"
    :no_departures(day) => "Close {day.title} departures"
    :no_refund => "Make it nonrefundable"
  }
}

pub fn reaction(response: Response) -> Text {
  (traveler, deterrents) = (response.traveler, response.deterrents)
  if response.share.trips == 0 { return "Has no trip left to book in this season" }
  if response.top_saving is some(saving) { return "Switches, and saves up to {money(saving)}" }
  if response.share.taken > 0 {
    if traveler.limit is not none {
      return "Buys it, and would otherwise stay home: nothing else suits within {limit_of(traveler)}"
    }

    wanted = if traveler.needs_refund { "refundable fare" } else { "fare" }
    return "Buys it for trips that no other {wanted} covers"
  }

  commonest = match deterrents[0] {
    :restricted(restriction) => "Kept out by the {wording.label(restriction)}"
    :no_refund => "Needs a refundable ticket"
    :no_saving => "Already pays no more than this"
    :over_limit => "Kept out by {limit_of(traveler)}"
  }

  // A limit that decides any trip is named, since without it they might switch.
  if not deterrents[1..].has(:over_limit) { return commonest }
  "{commonest}, and kept off other trips by {limit_of(traveler)}"
}

fn limit_of(traveler: Traveler) -> Text {
  "their {money(traveler.limit else panic("only a limit can keep someone home"))} limit"
}

pub fn coverage(review: Review) -> Text {
  if review.rival_count == 0 {
    return "There's no existing round trip or pair of one-way tickets to compare it with."
  }

  "It shares trips with {review.comparisons.size} of the {review.rival_count} existing round trips and pairs of one-way tickets. Each example satisfies both sides."
}

pub fn uptake(share: Share, purpose: Purpose) -> Text {
  "It would take {share.taken} of the {share.trips} sample {purpose.name} trips."
}

pub fn net(amount: Usd) -> Text {
  if amount == 0 { return "Net $0" }
  "Net {if amount > 0 { "gain" } else { "loss" }} of {money(amount.abs())}"
}

pub fn gain(takings: Takings) -> Text {
  bring = if takings.new_passengers == 1 { "passenger brings" } else { "passengers bring" }
  "{takings.new_passengers.with_commas()} new {bring} a gain of {money(takings.gain)}."
}

pub fn loss(takings: Takings) -> Text {
  trade = if takings.trading_down == 1 { "passenger trades" } else { "passengers trade" }
  "{takings.trading_down.with_commas()} {trade} down, at a loss of {money(takings.loss)}."
}

pub table next_step(verdict: Verdict) -> Str {
  :blocked      => "It can't be approved until some trip can use it."
  :needs_reason => "As it stands, approving it takes a written reason."
  :clear        => "It's ready to be signed."
}
