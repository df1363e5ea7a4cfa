// Describes a traveler, whatever fare is proposed.
import ../rules/days { Weekdays }
import ../rules/travelers { Traveler }
import ./wording { money }

pub fn habit(traveler: Traveler) -> Text {
  (leaves, stays) = (departure_days(traveler.leaves), stays_of(traveler))
  refund = if traveler.needs_refund { " Only buys refundable tickets." } else { "" }
  "Leaves {leaves}, stays {stays} and books {wording.ahead(traveler.days_ahead)}.{refund}"
}

pub fn figures(traveler: Traveler) -> Text {
  limit = if traveler.limit is some(most) { "a limit of {money(most)} each" } else { "no limit" }
  "{traveler.passengers.with_noun("passenger", "passengers")} a trip, with {limit}."
}

fn departure_days(chosen: Weekdays) -> Text {
  days = chosen.list()
  if days.size == 7 { return "on any day" }
  (first, last) = (days[0], days[days.size - 1])
  if first == last { return "on {first.title}" }
  if Int(last) - Int(first) == days.size - 1 { return "{first.title} to {last.title}" }
  "on {days[..days.size - 1].map(day => "{day.title}").join(", ")} or {last.title}"
}

fn stays_of(traveler: Traveler) -> Text {
  (least, most) = (traveler.min_nights, wording.nights(traveler.max_nights))
  match traveler.max_nights - least {
    0 => most
    1 => "{least} or {most}"
    else => "{least} to {most}"
  }
}
