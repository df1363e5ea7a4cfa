import ./days { Weekdays }
import ./helpers { one_way, round_trip, span, trip }

test "each broken restriction is named, and no other" {
  offer = Offer.single(Fare {
    ..round_trip("A", 100),
    blackouts: [span(19, 19)],
    out_days: Weekdays.only([:monday, :friday]),
    home_days: Weekdays.only([:monday, :thursday, :sunday]),
    advance_days: 7,
    stay: Stay { min_nights: 3, max_nights: 9, needs_saturday: true },
  })

  expect obstacles(offer, trip(1, 12, 15)) == []
  expect obstacles(offer, trip(1, 19, 22)) == [:blackout]
  expect obstacles(offer, trip(1, 11, 15)) == [:out_days]
  expect obstacles(offer, trip(1, 12, 16)) == [:home_days]
  expect obstacles(offer, trip(6, 12, 14)) == [:advance, :min_stay]
  expect obstacles(offer, trip(1, 12, 22)) == [:max_stay]
  expect obstacles(offer, trip(1, 8, 11)) == [:saturday]
  expect obstacles(offer, trip(25, 26, 29)) == [:season]
}

test "a pair is held to the restrictions of both tickets" {
  out = Fare { ..one_way("OUT", 50), advance_days: 7 }
  home = Fare { ..one_way("HOME", 50), home_days: Weekdays.only([:monday]) }
  expect obstacles(:pair(out, home), trip(8, 9, 10)) == [:home_days, :advance]
  expect obstacles(:pair(home, out), trip(1, 2, 10)) == []
}
