import ./helpers { round_trip, span }

fn filled() -> Draft { Draft.of(round_trip("NEW", 300)) }

test "a fare comes back from its form unchanged" (any_fare: Fare) {
  fare = Fare {
    ..any_fare,
    code: "NEW",
    name: "New fare",
    blackouts: any_fare.blackouts.filter(days => days.size() > 0),
    stay: if any_fare.kind == :one_way { Stay {} } else { any_fare.stay },
  }

  expect Draft.of(fare).fare() == fare
}

test "a draft gives a fare exactly when it has no mistakes" {
  draft = Draft {
    ..filled(),
    kind: each(Kind.round_trip, Kind.one_way),
    price: each("10", ""),
    season: each(Dates.of(span(1, 366)), Dates.of(span(1, 367)), Dates {}),
    blackouts: [Dates.of(each(span(2, 2), span(2, 1)))],
    advance_days: each("", "366"),
    min_nights: each("2", "-1"),
    max_nights: each("", "two"),
    refund: each(RefundChoice.less_fee, RefundChoice.in_full),
  }

  expect (draft.fare() is none) == not draft.mistakes().is_empty()
}

test "a blank maximum stay is no limit, but 0 is a day trip" {
  expect filled().fare()?.stay == Stay {}
  expect Draft { ..filled(), max_nights: "0" }.fare()?.stay == Stay { max_nights: 0 }
  expect Draft { ..filled(), max_nights: "1.5" }.mistakes() == [:max_nights]
}

test "a code that's pasted with a no-break space is the same code" {
  expect Draft { ..filled(), code: "\u{a0}flex\u{a0}" }.fare()?.code == "FLEX"
  expect Draft { ..filled(), code: "\u{a0}" }.fare()?.code == ""
}

test "codes that look the same in the form are the same code" {
  (typed, code) = each(
    ("été", "ÉTÉ"),
    ("e\u{301}te\u{301}", "ÉTÉ"),
    ("flex\u{200b}", "FLEX"),
    ("\u{200b} fl\u{ad}ex", "FLEX"),
    ("a\u{a0}b", "A B"),
    ("a  b", "A B"),
    ("\u{200b}", ""),
  )

  expect Draft { ..filled(), code: typed }.fare()?.code == code
}
