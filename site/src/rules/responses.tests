import ./diaries { diaries }
import ./fares { Amount, Fare, Stay }
import ./helpers { march, named, one_way, round_trip, span, trip }
import ./offers { on_sale }
import ./search { Window }

fn respond(traveler: Traveler, fare: Fare, existing: [Fare], today: Int = -90) -> Response {
  rivals = on_sale(existing)
  all = diaries([traveler], rivals, Window { season: fare.season, today: march(today) })
  response(all[0], :single(fare), rivals)
}

test "a Saturday night keeps out the consultant, but not the engineer" {
  fare = Fare { ..round_trip("NEW", 300), stay: Stay { needs_saturday: true } }
  consultant = respond(named("Consultant"), fare, [round_trip("OLD", 500)])
  expect consultant.share == Share { taken: 0, trips: 8 }
  expect consultant.deterrents == [:restricted(:saturday)] and consultant.example is none
  expect respond(named("Field engineer"), fare, [round_trip("OLD", 500)]).share
    == Share { taken: 3, trips: 3 }
}

test "nobody switches from a pair of one-way tickets that costs no more" {
  sale = Fare { ..one_way("SALE", 150), season: span(1, 14) }
  found = respond(named("Consultant"), round_trip("NEW", 300), [round_trip("OLD", 500), sale])
  expect found.share == Share { taken: 4, trips: 8 }
  expect found.deterrents == [:no_saving] and found.top_saving == 200
  expect found.example?.trip == trip(1, 15, 18)
}

test "the executive compares only refundable tickets" {
  existing = [round_trip("CHEAP", 200), Fare { ..round_trip("FLEX", 900), refund: :in_full }]
  fare = round_trip("NEW", 300)
  expect respond(named("Executive"), fare, existing).deterrents == [:no_refund]
  expect respond(named("Executive"), Fare { ..fare, refund: :less_fee(50) }, existing).top_saving
    == 600
}

test "a trip that nothing else covers is taken, with no saving to show" {
  found = respond(named("Last-minute friends"), round_trip("NEW", 300), [])
  expect found.share == Share { taken: 4, trips: 4 } and found.top_saving is none
  expect found.example is some(example) and example.rival is none
}

test "the commonest deterrent comes first, though another is met sooner" {
  // The blackout stops the consultant's first two trips, and the stay stops four of the eight.
  fare = Fare { ..round_trip("NEW", 300), blackouts: [span(1, 1)], stay: Stay { max_nights: 3 } }
  expect respond(named("Consultant"), fare, []).deterrents
    == [:restricted(:max_stay), :restricted(:blackout)]
}

test "a traveler pays up to their limit, and not a cent more" {
  (fare, existing) = (round_trip("NEW", 300), [round_trip("OLD", 500)])
  expect respond(Traveler { ..named("Student"), limit: 300 }, fare, existing).share.taken == 4
  kept_out = respond(Traveler { ..named("Student"), limit: 299.99 }, fare, existing)
  expect kept_out.share == Share { taken: 0, trips: 4 } and kept_out.deterrents == [:over_limit]
}

test "a saving is only claimed on a trip that would have been flown anyway" {
  existing = [round_trip("OLD", 500), Fare { ..round_trip("LATE", 400), season: span(15, 28) }]
  cases: List<(Amount, Usd?, Int)> = [(500, 200, 2), (499.99, 100, 16), (399.99, none, 2)]
  (limit, saving, leaves_on) = cases[each(0..3)]
  found = respond(Traveler { ..named("Student"), limit }, round_trip("NEW", 300), existing)
  expect found.share.taken == 4 and found.top_saving == saving
  expect found.example?.trip.leaves_on == march(leaves_on)
}
