import ./helpers { named }
import ./travelers { first_ten }

fn student() -> TravelerDraft { TravelerDraft.of(named("Student")) }

test "a traveler goes into the form and comes back the same" {
  widest = Traveler {
    ..named("Executive"),
    max_nights: 30,
    days_ahead: 365,
    passengers: 999,
    limit: 1_000.05,
  }

  for traveler in first_ten + [widest] { expect TravelerDraft.of(traveler).traveler() == traveler }
}

test "each mistake is found by itself, and gives no traveler" {
  cases: List<(TravelerDraft, Mistake)> = [
    (TravelerDraft { ..student(), name: " \u{a0}\u{200b}" }, :name),
    (TravelerDraft { ..student(), leaves: Weekdays.only([]) }, :leaves),
    (TravelerDraft { ..student(), min_nights: "-1" }, :min_nights),
    (TravelerDraft { ..student(), max_nights: "31" }, :max_nights),
    (TravelerDraft { ..student(), max_nights: "" }, :max_nights),
    (TravelerDraft { ..student(), min_nights: "4" }, :stay_order),
    (TravelerDraft { ..student(), days_ahead: "366" }, :days_ahead),
    (TravelerDraft { ..student(), passengers: "1000" }, :passengers),
    (TravelerDraft { ..student(), passengers: "2.5" }, :passengers),
    (TravelerDraft { ..student(), limit: "0" }, :limit),
    (TravelerDraft { ..student(), limit: "350,50" }, :limit),
  ]
  for (typed, mistake) in cases {
    expect typed.mistakes() == [mistake] and typed.traveler() is none
  }
}

test "a limit is written like a price, and a blank count is 0" {
  typed = TravelerDraft {
    ..student(),
    name: " Student ",
    min_nights: "",
    days_ahead: "",
    passengers: " ",
    limit: "$1,200.50",
  }

  expect typed.traveler()
    == Traveler { ..named("Student"), min_nights: 0, days_ahead: 0, limit: 1_200.5 }
}
