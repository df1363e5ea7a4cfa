// Puts dates, money and a fare's terms into words. The proved sentences of comparing.stet use
// `money`, `and_list`, `refund`, `label` and `code`, so run `stet prove` after rewording those.
import time { Date }
import ../rules/days { Day, Span, Trip, Weekdays, weekday }
import ../rules/examples { Example }
import ../rules/fares { Fare, Refund, Stay, Usd }
import ../rules/offers { Offer }
import ../rules/record_text { TicketText }
import ../rules/restrictions { Restriction }

pub fn money(amount: Usd) -> Text {
  (dollars, cents) = (amount.units / 100, amount.units % 100)
  if cents == 0 {
    "${dollars.with_commas()}"
  } else {
    "${dollars.with_commas()}.{cents.zero_pad(2)}"
  }
}

pub fn month(day: Day) -> Text {
  time.month_names[Date.from_day_number(day).month - 1].first_bytes(3)
}

pub fn short_date(day: Day) -> Text { "{month(day)} {Date.from_day_number(day).day}" }

pub fn date(day: Day) -> Text { "{short_date(day)}, {Date.from_day_number(day).year}" }

pub fn flight(day: Day) -> Text { "{weekday(day).short} {short_date(day)}" }

pub fn span(days: Span) -> Text {
  if days.first == days.last { return date(days.first) }
  is_one_year = Date.from_day_number(days.first).year == Date.from_day_number(days.last).year
  "{if is_one_year { short_date(days.first) } else { date(days.first) }} – {date(days.last)}"
}

pub fn nights(count: Int) -> Text { count.with_noun("night", "nights") }

pub fn days(count: Int) -> Text { count.with_noun("day", "days") }

pub fn length(trip: Trip) -> Text {
  if trip.nights() == 0 { "Day trip" } else { nights(trip.nights()) }
}

pub fn ahead(count: Int) -> Text {
  if count == 0 { "on the day" } else { "{days(count)} ahead" }
}

pub fn and_list(items: [Text]) -> Text {
  if items.size < 2 { return items.join("") }
  "{items[..items.size - 1].join(", ")} and {items[items.size - 1]}"
}

pub fn weekdays(chosen: Weekdays) -> Text {
  ticked = chosen.list()
  if ticked.is_empty() { return "no day" }
  if ticked.size == 7 { return "any day" }
  (first, last) = (ticked[0], ticked[ticked.size - 1])
  is_run = ticked.size > 2 and Int(last) - Int(first) == ticked.size - 1
  if is_run { "{first.short}–{last.short}" } else { ticked.map(day => "{day.short}").join(", ") }
}

pub fn travel_days(fare: Fare) -> Text {
  if fare.out_days == fare.home_days { return "Fly {weekdays(fare.out_days)}" }
  "Out {weekdays(fare.out_days)}; home {weekdays(fare.home_days)}"
}

pub fn stay(rule: Stay) -> Text {
  limits = match (rule.min_nights, rule.max_nights) {
    (0, none) => "Any stay"
    (least, none) => "At least {nights(least)}"
    (0, some(most)) => "At most {nights(most)}"
    (least, some(most)) => "{least} to {nights(most)}"
  }

  if rule.needs_saturday { "{limits} over a Saturday night" } else { limits }
}

pub fn refund(terms: Refund) -> Text {
  match terms {
    :nonrefundable => "Nonrefundable"
    :less_fee(fee) => "Refundable less {money(fee)}"
    :in_full => "Fully refundable"
  }
}

pub table label(restriction: Restriction) -> Str {
  :season    => "season"
  :blackout  => "blackout dates"
  :out_days  => "departure days"
  :home_days => "return days"
  :advance   => "advance purchase"
  :min_stay  => "minimum stay"
  :max_stay  => "maximum stay"
  :saturday  => "Saturday-night rule"
}

// The restrictions that a fare has, apart from its season and its refund terms.
pub fn restrictions(fare: Fare) -> List<Text> {
  var terms = List<Text>()
  if fare.out_days.list().size + fare.home_days.list().size < 14 { terms.push(travel_days(fare)) }
  if fare.advance_days > 0 { terms.push("Book {ahead(fare.advance_days)}") }
  if fare.stay != Stay {} { terms.push(stay(fare.stay)) }
  for blackout in fare.blackouts { terms.push("No flights {span(blackout)}") }
  terms
}

pub fn kind(fare: Fare) -> Str {
  if fare.kind == :one_way { "One way" } else { "Round trip" }
}

pub fn all_terms(fare: Fare) -> Text {
  opening: List<Text> = [kind(fare), span(fare.season)]
  (opening + restrictions(fare) + [refund(fare.refund)]).join(" · ")
}

pub fn code(offer: Offer) -> Text {
  match offer {
    :single(fare) => if fare.code.is_empty() { "New fare" } else { fare.code }
    :pair(out, home) => "{out.code} + {home.code}"
  }
}

pub fn name(offer: Offer) -> Text {
  match offer {
    :single(fare) => if fare.name.is_empty() { "Round trip" } else { fare.name }
    :pair(_, _) => "Two one-way tickets"
  }
}

pub fn ticket(example: Example) -> TicketText {
  trip = example.trip
  var prices: List<(Text, Text)> = [(code(example.proposed), money(example.proposed.price()))]
  if example.rival is some(rival) { prices.push((code(rival), money(rival.price()))) }
  TicketText {
    leaves: flight(trip.leaves_on),
    returns: flight(trip.returns_on),
    details: "{length(trip)}, booked {short_date(trip.booked_on)} ({ahead(trip.days_ahead())})",
    prices,
  }
}
