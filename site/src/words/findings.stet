// Puts what a review found into sentences, for the screen and for the approval record.
import ../rules/advice { Change }
import ../rules/switching { Response, Share }
import ../rules/takings { Takings }
import ../rules/travelers { Purpose, Traveler }
import ../rules/contradictions { Deadlock, EmptyTerm }
import ../rules/days { Day, Weekdays }
import ../rules/desk { Refusal, longest_name, longest_reason }
import ../rules/fares { Fare, Usd }
import ../rules/restrictions { Restriction }
import ../rules/review { Concern, Review, Verdict, applies, takes_a_reason }
import ../rules/search { can_be_used }
import ./comparing
import ./wording { and_list, money }

pub fn headline(review: Review) -> Text {
  spec is_usable = can_be_used(review.fare, review.today)
  claim (result == "No trip can use this fare") == not is_usable
  claim (result == "Only vacationers in the sample would buy this fare")
    == (is_usable
      and not takes_a_reason(review.fare, review.existing, review.travelers, review.today))
  claim if result == "Existing fares make this one pointless" { has(review, :pointless) }
  claim if result == "Business travelers would buy this fare" { has(review, :business_switches) }
  claim if result == "This fare is open to short weekday trips" { has(review, :short_trips) }
  claim if result == "This fare loses money" { has(review, :loses_money) }
  claim if result == "No sample vacationer would buy this fare" { has(review, :no_vacationers) }
  claim if result == "This fare makes another pointless" { has(review, :replaces_a_fare) }
  claim if result == "Some of this fare's terms contradict the rest" { has(review, :empty_terms) }
  claim (result == "Existing fares don't span this season")
    == (is_usable
      and every raised: Concern { has(review, raised) == (raised == :unspanned_season) })
  claim if is_usable and has(review, :business_switches) {
    result == "Business travelers would buy this fare"
  }

  claim if is_usable and has(review, :short_trips) and not has(review, :business_switches) {
    result == "This fare is open to short weekday trips"
  }

  claim if is_usable
      and has(review, :loses_money)
      and not has(review, :pointless)
      and not has(review, :business_switches)
      and not has(review, :short_trips) {
    result == "This fare loses money"
  }

  // Only one finding ranks above business travelers, and nobody switches to a fare that has it.
  prove not (has(review, :pointless) and has(review, :business_switches))

  if review.verdict() == :blocked { return "No trip can use this fare" }
  title(review.concerns().first())
}

pub fn title(gravest: Concern?) -> Text {
  first = gravest else return "Only vacationers in the sample would buy this fare"
  match first {
    :pointless => "Existing fares make this one pointless"
    :business_switches => "Business travelers would buy this fare"
    :short_trips => "This fare is open to short weekday trips"
    :loses_money => "This fare loses money"
    :no_vacationers => "No sample vacationer would buy this fare"
    :replaces_a_fare => "This fare makes another pointless"
    :empty_terms => "Some of this fare's terms contradict the rest"
    :unspanned_season => "Existing fares don't span this season"
  }
}

spec fn has(review: Review, raised: Concern) -> Bool {
  applies(raised, review.fare, review.existing, review.travelers, review.today)
}

// The short weekday trip isn't among these, since it's shown with its ticket.
pub fn points(review: Review, raised: [Concern]) -> List<Text> {
  if review.verdict() == :blocked { return [] }
  concerns = raised.filter(it => it != :short_trips).map(it => concern(review, it))
  if review.vacation.taken == 0 { return concerns + money_points(review) }
  [uptake(review.vacation, :vacation)] + concerns + money_points(review)
}

fn money_points(review: Review) -> List<Text> {
  if not review.has_passengers() { return [] }
  takings = review.takings
  [gain(takings), loss(takings), "{net(takings.net())}."]
}

pub fn contradictions(review: Review) -> List<Text> {
  review.deadlocks.map(cause => deadlock(review.fare, review.today, cause))
    + review.empty_terms.map(term => empty_term(review.fare, term))
}

pub fn concern(review: Review, raised: Concern) -> Text {
  match raised {
    :pointless => "Every trip that it allows can already be had for no more, with refund terms that are no worse."
    :business_switches => uptake(review.business, :business)
    :short_trips => if review.short_trip?.rival is none {
      "{title(raised)}, such as this one, which no existing offer allows."
    } else {
      "{title(raised)}, such as this one, which costs more on every existing offer that allows it."
    }
    :loses_money =>
      "{title(raised)}: it gives up more on those who trade down than new passengers bring."
    :no_vacationers => "It would take none of the {review.vacation.trips} sample vacation trips."
    :replaces_a_fare => comparing.replacement(review.replaced())
    :empty_terms =>
      "It has {review.empty_terms.size.with_noun("term", "terms")} that the others contradict."
    :unspanned_season => unspanned(review.unspanned_days)
  }
}

fn unspanned(days: [Day]) -> Text {
  (are, which) = if days.size == 1 { ("is", "That's") } else { ("are", "The first is") }
  "From today on, {wording.days(days.size)} of this season {are} in no existing fare's season. "
    + "{which} {wording.date(days[0])}. The figures assume that nothing else is on sale then."
}

pub fn deadlock(fare: Fare, today: Day, found: Deadlock) -> Text {
  season = fare.season
  if season.size() == 0 { return "The season ends before it begins." }
  if found.restrictions.is_empty() { return "The season ended on {wording.date(season.last)}." }
  needs = found.restrictions.map(restriction => demand(fare, restriction))
  both = match needs.size {
    1 => ""
    2 => "both "
    else => "at once "
  }

  is_about_time = found.restrictions.has(:advance) or season.first < today
  opening = if is_about_time { "From today on, no trip" } else { "No trip" }
  "{opening} in the season can {both}{and_list(needs)}."
}

fn demand(fare: Fare, restriction: Restriction) -> Text {
  match restriction {
    :season => "be flown {wording.span(fare.season)}"
    :blackout => "fly outside the blackout dates"
    :out_days => if fare.out_days.list().is_empty() {
      "leave with no departure day ticked"
    } else {
      "leave {wording.weekdays(fare.out_days)}"
    }
    :home_days => if fare.home_days.list().is_empty() {
      "return with no return day ticked"
    } else {
      "return {wording.weekdays(fare.home_days)}"
    }
    :advance => "be bought {wording.ahead(fare.advance_days)}"
    :min_stay => "last at least {wording.nights(fare.stay.min_nights)}"
    :max_stay => "last at most {wording.nights(fare.stay.max_nights else 0)}"
    :saturday => "include a Saturday night"
  }
}

pub fn empty_term(fare: Fare, term: EmptyTerm) -> Text {
  match term {
    :dead_days(leg, days) => {
      flights = if leg == :out { "departures" } else { "returns" }
      "{and_list(days.map(day => "{day.title}"))} {flights} are allowed, but the other restrictions rule them all out."
    }
    :idle_blackout(days) => "The blackout of {wording.span(days)} is outside the season."
    :fee_eats_refund =>
      "The fare is sold as refundable, but the fee takes the whole {money(fare.price)}."
  }
}

pub fn advice(change: Change) -> Text {
  match change {
    :require_saturday => "Require a Saturday night"
    :advance(days) => "Require {days} days' notice"
    :min_stay(nights) => "Require {wording.nights(nights)} or more"
    :no_departures(day) => "Close {day.title} departures"
    :no_refund => "Make it nonrefundable"
  }
}

pub fn habit(traveler: Traveler) -> Text {
  (leaves, stays) = (departure_days(traveler.leaves), stays_of(traveler))
  refund = if traveler.needs_refund { " Only buys refundable tickets." } else { "" }
  "Leaves {leaves}, stays {stays} and books {wording.ahead(traveler.days_ahead)}.{refund}"
}

pub fn figures(traveler: Traveler) -> Text {
  limit = if traveler.limit is some(most) { "a limit of {money(most)} each" } else { "no limit" }
  "{traveler.passengers.with_noun("passenger", "passengers")} a trip, with {limit}."
}

fn departure_days(chosen: Weekdays) -> Text {
  days = chosen.list()
  if days.size == 7 { return "on any day" }
  (first, last) = (days[0], days[days.size - 1])
  if first == last { return "on {first.title}" }
  if Int(last) - Int(first) == days.size - 1 { return "{first.title} to {last.title}" }
  "on {days[..days.size - 1].map(day => "{day.title}").join(", ")} or {last.title}"
}

fn stays_of(traveler: Traveler) -> Text {
  (least, most) = (traveler.min_nights, wording.nights(traveler.max_nights))
  match traveler.max_nights - least {
    0 => most
    1 => "{least} or {most}"
    else => "{least} to {most}"
  }
}

pub fn reaction(response: Response) -> Text {
  (traveler, deterrents) = (response.traveler, response.deterrents)
  if response.share.trips == 0 { return "Has no trip left to book in this season" }
  if response.top_saving is some(saving) { return "Switches, and saves up to {money(saving)}" }
  if response.share.taken > 0 {
    if traveler.limit is not none {
      return "Buys it, and would otherwise stay home: nothing else suits within {limit_of(traveler)}"
    }

    wanted = if traveler.needs_refund { "refundable fare" } else { "fare" }
    return "Buys it for trips that no other {wanted} covers"
  }

  commonest = match deterrents[0] {
    :restricted(restriction) => "Kept out by the {wording.label(restriction)}"
    :no_refund => "Needs a refundable ticket"
    :no_saving => "Already pays no more than this"
    :over_limit => "Kept out by {limit_of(traveler)}"
  }

  // A limit that decides any trip is named, since without it they might switch.
  if not deterrents[1..].has(:over_limit) { return commonest }
  "{commonest}, and kept off other trips by {limit_of(traveler)}"
}

fn limit_of(traveler: Traveler) -> Text {
  "their {money(traveler.limit else panic("only a limit can keep someone home"))} limit"
}

pub fn coverage(review: Review) -> Text {
  if review.rival_count == 0 {
    return "There's no existing round trip or pair of one-way tickets to compare it with."
  }

  "It shares trips with {review.comparisons.size} of the {review.rival_count} existing round trips and pairs of one-way tickets. Each example satisfies both sides."
}

pub fn uptake(share: Share, purpose: Purpose) -> Text {
  "It would take {share.taken} of the {share.trips} sample {purpose.name} trips."
}

pub fn net(amount: Usd) -> Text {
  if amount == 0 { return "Net $0" }
  "Net {if amount > 0 { "gain" } else { "loss" }} of {money(amount.abs())}"
}

pub fn gain(takings: Takings) -> Text {
  bring = if takings.new_passengers == 1 { "passenger brings" } else { "passengers bring" }
  "{takings.new_passengers.with_commas()} new {bring} a gain of {money(takings.gain)}."
}

pub fn loss(takings: Takings) -> Text {
  trade = if takings.trading_down == 1 { "passenger trades" } else { "passengers trade" }
  "{takings.trading_down.with_commas()} {trade} down, at a loss of {money(takings.loss)}."
}

pub fn refusal(refused: Refusal, fare: Fare) -> Text {
  match refused {
    :no_code => "Give the fare a code in its form."
    :code_taken => "A fare with the code {fare.code} is already on sale. Choose another code."
    :changed_meanwhile => "This fare has changed since it was opened here, perhaps in another tab. Cancel, and edit it again."
    :no_longer_listed => "This fare has been withdrawn or given another code since it was opened here, so the edit can't be saved."
    :blocked => "No trip can use this fare, so it can't go on sale."
    :no_name => "Enter the name of whoever approves it."
    :no_reason => "Say why it should be approved in spite of the findings."
    :long_name(length) => too_long("The signer's name", longest_name, length)
    :long_reason(length) => too_long("A reason or a note", longest_reason, length)
  }
}

fn too_long(what: Str, limit: Int, length: Int) -> Text {
  "{what} can have at most {limit} characters, and this one has {length.with_commas()}."
}

pub table next_step(verdict: Verdict) -> Str {
  :blocked      => "It can't be approved until some trip can use it."
  :needs_reason => "As it stands, approving it takes a written reason."
  :clear        => "It's ready to be signed."
}
