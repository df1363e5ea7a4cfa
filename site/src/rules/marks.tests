import ../words/summary { summarize }
import ./days { Weekdays }
import ./desk { Signature }
import ./fares { Stay }
import ./helpers { march, round_trip, span }

fn signed_fare() -> Fare {
  Fare { ..round_trip("NEW", 300), blackouts: [span(2, 3), span(9, 9)] }
}

fn sign(edit desk: Desk, fare: Fare) {
  desk.approve(fare, Signature { by: "Ada", reason: "Launch", on: march(0) }, summarize)
}

// The marks of the fare and of its record, once it has been edited.
fn marks_after(edited: Fare) -> (FareMark?, RecordMark) {
  var desk = Desk("Here ⇄ There")
  sign(edit desk, signed_fare())
  desk.change(signed_fare(), edited, march(0))
  (fare_mark(desk, edited), record_mark(desk, signed_fare()))
}

test "a change to the price or to any one term shows" {
  fare = signed_fare()
  edited = each(
    Fare { ..fare, kind: :one_way },
    Fare { ..fare, price: 300.01 },
    Fare { ..fare, season: span(1, 29) },
    Fare { ..fare, blackouts: [span(2, 3)] },
    Fare { ..fare, blackouts: fare.blackouts + [span(11, 11)] },
    Fare { ..fare, out_days: Weekdays.only([:monday]) },
    Fare { ..fare, home_days: Weekdays.only([:monday]) },
    Fare { ..fare, advance_days: 1 },
    Fare { ..fare, stay: Stay { min_nights: 1 } },
    Fare { ..fare, stay: Stay { max_nights: 365 } },
    Fare { ..fare, stay: Stay { needs_saturday: true } },
    Fare { ..fare, refund: :less_fee(300) },
  )
  expect marks_after(edited) == (:changed, :changed)
}

test "the name and the order of the blackouts don't count, and a new code is another fare" {
  fare = signed_fare()
  expect marks_after(Fare { ..fare, name: "Renamed" }) == (:approved, :unchanged)
  expect marks_after(Fare { ..fare, blackouts: fare.blackouts.reversed() })
    == (:approved, :unchanged)
  expect marks_after(Fare { ..fare, code: "OTHER" }) == (none, :withdrawn)
}

test "a code that was signed twice is approved on either record's terms" {
  var desk = Desk("Here ⇄ There")
  (first, second) = (round_trip("NEW", 300), round_trip("NEW", 250))
  sign(edit desk, first)
  desk.withdraw("NEW")
  sign(edit desk, second)
  expect (record_mark(desk, first), record_mark(desk, second)) == (:changed, :unchanged)
  expect fare_mark(desk, first) == :approved and fare_mark(desk, second) == :approved
  expect fare_mark(desk, round_trip("NEW", 275)) == :changed
}
