// The made-up route that the page opens with. Its dates follow the calendar, so that it never
// expires.
import time { Date }
import ./rules/days { Day, Span, Weekdays }
import ./rules/desk { Desk }
import ./rules/fares { Fare, Season, Stay }
import ./rules/roster { Roster }
import ./rules/travelers { Traveler, first_ten }

pub fn desk(today: Day) -> Desk {
  var sample = Desk("Chicago ⇄ San Diego")
  for fare in fares(today) {
    sample.add(fare, today) catch _ { panic("each sample is usable, and has its own code") }
  }

  sample.roster = Roster.of(first_ten.map(with_figures)) catch _ { panic("figures break no rule") }
  sample
}

fn with_figures(traveler: Traveler) -> Traveler {
  match traveler.purpose {
    :business => Traveler { ..traveler, passengers: 5 }
    :vacation => Traveler { ..traveler, passengers: 4, limit: 350 }
  }
}

// It starts out too loose, so that there's something to find.
pub fn proposal(today: Day) -> Fare {
  Fare {
    code: "SUNNY",
    name: "Beach Escape",
    price: 289,
    season: months(today, from: 3, count: 3),
    advance_days: 7,
    stay: Stay { min_nights: 2, max_nights: 30 },
  }
}

fn fares(today: Day) -> List<Fare> {
  season = months(today, from: 0, count: 12)
  midweek = Weekdays.only([:tuesday, :wednesday])
  long_stay = Stay { min_nights: 7, max_nights: 30, needs_saturday: true }
  [
    Fare { code: "FLEX", name: "Anytime", price: 920, season, refund: :in_full },
    Fare {
      code: "BIZ",
      name: "Business Saver",
      price: 640,
      season,
      advance_days: 3,
      refund: :less_fee(100),
    },
    Fare {
      code: "MAIN",
      name: "Main Saver",
      price: 455,
      season,
      advance_days: 14,
      stay: Stay { min_nights: 2 },
    },
    Fare { code: "STAY", name: "Long Stay", price: 329, season, advance_days: 21, stay: long_stay },
    Fare {
      code: "HALF",
      name: "Simple One Way",
      kind: :one_way,
      price: 265,
      season,
      advance_days: 7,
    },
    Fare {
      code: "HOP",
      name: "Midweek Hop",
      kind: :one_way,
      price: 119,
      season: months(today, from: 0, count: 4),
      out_days: midweek,
      home_days: midweek,
      advance_days: 21,
    },
  ]
}

// Whole months, counted from the one that today is in.
fn months(today: Day, from: Int, count: Int) -> Season {
  Span { first: month_start(today, from), last: month_start(today, from + count) - 1 }
}

fn month_start(today: Day, months_ahead: Int) -> Day {
  start = Date.from_day_number(today).with_day(1).plus_months(months_ahead)
  (start else panic("the clock is set after the year 9998")).day_number()
}
