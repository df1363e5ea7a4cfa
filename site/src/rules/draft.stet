// What has been typed into a fare's form so far, and how it's read as a fare.
import json { Json }
import time { Date }
import unicode
import ./days { Span, Weekdays, every_day }
import ./fares { DayCount, Fare, Kind, Refund, Season, Stay, is_in_capitals }
import ./typed { as_shown, read_amount, read_day_count, says_count, write_amount }

pub table RefundChoice | title: Str {
  nonrefundable        | "Nonrefundable"
  less_fee             | "Refundable, less a fee"
  in_full              | "Fully refundable"
}

pub RefundChoice is Json

pub data Dates is Json { first: Date? = none, last: Date? = none }

// Numbers are kept as they were typed, so that a mistake is never taken for a blank.
pub data Draft is Json {
  code: Text = "",
  name: Text = "",
  kind: Kind = :round_trip,
  price: Text = "",
  season: Dates = Dates {},
  blackouts: List<Dates> = [],
  out_days: Weekdays = every_day,
  home_days: Weekdays = every_day,
  advance_days: Text = "",
  min_nights: Text = "",
  max_nights: Text = "",
  needs_saturday: Bool = false,
  refund: RefundChoice = :nonrefundable,
  fee: Text = "",
}

pub table Mistake | advice: Str {
  price           | "Enter a price from $0.01 to $99,999."
  season          | "Enter the season's first and last days."
  long_season     | "A season can last at most 366 days."
  blackout        | "Give each blackout a first and a last day, in that order."
  advance_days    | "The advance purchase has to be a whole number of days, up to 365."
  min_nights      | "The minimum stay has to be a whole number of nights, up to 365."
  max_nights      | "The maximum stay has to be a whole number of nights, up to 365."
  fee             | "Enter a refund fee from $0.01 to $99,999."
}

pub fn Draft.mistakes(self) -> List<Mistake> {
  Mistake.all.filter(mistake => match mistake {
    :price => read_amount(@price) is none
    :season => @season.span() is none
    :long_season => @season.span() is some(span) and Season.of(span) is none
    :blackout => @blackouts.any(dates => dates.blackout() is none)
    :advance_days => read_day_count(@advance_days) is none
    :min_nights => @kind == :round_trip and read_day_count(@min_nights) is none
    :max_nights => @kind == :round_trip and read_day_count(@max_nights) is none
    :fee => @read_refund() is none
  })
}

// It's none if there are mistakes. Restrictions that contradict each other aren't among those,
// since explaining them is the review's job.
pub fn Draft.fare(self) -> Fare? {
  claim (result is none) == not @mistakes().is_empty()
  claim if result is some(fare) { @says(fare) and is_in_capitals(fare.code) }
  claim every fare: Fare {
    if @says(fare) { result is not none }
  }

  var blackouts = List<Span>()
  for dates in @blackouts { blackouts.push(try dates.blackout()) }
  Fare {
    code: read_code(@code),
    name: unicode.trim(@name),
    kind: @kind,
    price: try read_amount(@price),
    season: try Season.of(try @season.span()),
    blackouts,
    out_days: @out_days,
    home_days: @home_days,
    advance_days: try read_day_count(@advance_days),
    stay: try @read_stay(),
    refund: try @read_refund(),
  }
}

// The fare has each term that was filled in, and no other.
spec fn Draft.says(self, fare: Fare) -> Bool {
  @says_restrictions(fare) and read_amount(@price) == fare.price and match fare.refund {
    :nonrefundable => @refund == :nonrefundable
    :less_fee(fee) => @refund == :less_fee and read_amount(@fee) == fee
    :in_full => @refund == :in_full
  }
}

spec fn Draft.says_restrictions(self, fare: Fare) -> Bool {
  fare.kind == @kind
    and @season.say(fare.season)
    and fare.blackouts.size == @blackouts.size
    and (every at, span in fare.blackouts { @blackouts[at].say(span) and span.first <= span.last })
    and fare.out_days == @out_days
    and fare.home_days == @home_days
    and says_count(@advance_days, fare.advance_days)
    and if @kind == :one_way { fare.stay == Stay {} } else { @says_stay(fare.stay) }
}

spec fn Draft.says_stay(self, stay: Stay) -> Bool {
  says_count(@min_nights, stay.min_nights)
    and stay.needs_saturday == @needs_saturday
    and match stay.max_nights {
      none => @max_nights.is_blank()
      some(most) => not @max_nights.is_blank() and says_count(@max_nights, most)
    }
}

spec fn Dates.say(self, span: Span) -> Bool {
  @first == Date.from_day_number(span.first) and @last == Date.from_day_number(span.last)
}

// A code is read as the form shows it: in capitals, and without what can't be seen.
fn read_code(typed: Str) -> Text {
  claim is_in_capitals(result)

  // The last call changes nothing, but it's the one that's proved to leave no letter from a to z.
  unicode.nfc(unicode.upper(as_shown(typed))).upper_ascii()
}

fn Draft.read_stay(self) -> Stay? {
  if @kind == :one_way { return Stay {} }
  Stay {
    min_nights: try read_day_count(@min_nights),
    max_nights: if @max_nights.is_blank() { none } else { try read_day_count(@max_nights) },
    needs_saturday: @needs_saturday,
  }
}

fn Draft.read_refund(self) -> Refund? {
  match @refund {
    :nonrefundable => Refund.nonrefundable
    :less_fee => Refund.less_fee(try read_amount(@fee))
    :in_full => Refund.in_full
  }
}

fn Dates.span(self) -> Span? {
  Span { first: (try @first).day_number(), last: (try @last).day_number() }
}

fn Dates.blackout(self) -> Span? {
  span = try @span()
  if span.first <= span.last { span } else { none }
}

pub fn Dates.of(span: Span) -> Dates {
  Dates { first: Date.from_day_number(span.first), last: Date.from_day_number(span.last) }
}

pub fn Draft.of(fare: Fare) -> Draft {
  spec has_no_unused_stay = fare.kind == :round_trip or fare.stay == Stay {}
  claim if has_no_unused_stay and fare.blackouts.all(span => span.first <= span.last) {
    result.says_restrictions(fare)
  }

  Draft {
    code: fare.code,
    name: fare.name,
    kind: fare.kind,
    price: write_amount(fare.price),
    season: Dates.of(fare.season),
    blackouts: fare.blackouts.map(span => Dates.of(span)),
    out_days: fare.out_days,
    home_days: fare.home_days,
    advance_days: write_count(fare.advance_days),
    min_nights: write_count(fare.stay.min_nights),
    max_nights: fare.stay.max_nights.map(nights => "{nights}") else "",
    needs_saturday: fare.stay.needs_saturday,
    refund: match fare.refund {
      :nonrefundable => :nonrefundable
      :less_fee(_) => :less_fee
      :in_full => :in_full
    },
    fee: if fare.refund is :less_fee(fee) { write_amount(fee) } else { "" },
  }
}

fn write_count(count: DayCount) -> Text {
  claim says_count(result, count)

  if count == 0 { "" } else { "{count}" }
}
