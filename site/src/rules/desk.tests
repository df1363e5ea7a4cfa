import ../words/summary { summarize }
import ./backup { read_backup }
import ./fares { Stay }
import ./helpers { march, named, round_trip }

fn stocked() -> Desk {
  var desk = Desk("Here ⇄ There")
  desk.add(round_trip("OLD", 500), march(-90)) catch _ { panic("the desk is empty") }
  desk
}

fn signed(by: Str, reason: Str) -> Signature { Signature { by, reason, on: march(-90) } }

test "a fare with concerns needs a name and a reason, and is approved only once" {
  var desk = stocked()
  fare = round_trip("NEW", 300)
  expect desk.approve(fare, signed(" ", "Launch"), summarize) fails SignatureRefusal.no_name
  expect desk.approve(fare, signed("Ada", " "), summarize) fails SignatureRefusal.no_reason
  desk.approve(fare, signed("Ada", "Launch"), summarize)
  expect desk.approve(fare, signed("Ada", "Launch"), summarize) fails FareRefusal.code_taken
  expect desk.fares.map(it => it.code) == ["OLD", "NEW"] and desk.approvals.size == 1
}

test "a clear fare needs no reason, and no reason lets a blocked one through" {
  var desk = stocked()
  fare = Fare { ..round_trip("NEW", 300), advance_days: 21, stay: Stay { needs_saturday: true } }
  impossible = Fare { ..fare, stay: Stay { min_nights: 28 } }
  expect desk.approve(impossible, signed("Ada", "Please"), summarize) fails FareRefusal.blocked
  expect desk.add(impossible, march(-90)) fails FareRefusal.blocked
  desk.approve(fare, signed("Ada", ""), summarize)
}

test "an edit keeps its place, and can't take another fare's code" {
  var desk = stocked()
  desk.add(round_trip("B", 100), march(0))
  opened = round_trip("OLD", 500)
  expect desk.change(opened, round_trip("B", 1), march(0)) fails FareRefusal.code_taken
  desk.change(opened, round_trip("A", 450), march(0))
  expect desk.fares == [round_trip("A", 450), round_trip("B", 100)]
}

test "a record outlasts the fares in it, and a reload" {
  var desk = stocked()
  desk.approve(round_trip("NEW", 300), signed("Ada", "Launch"), summarize)
  desk.withdraw("OLD")
  desk.withdraw("NEW")
  expect desk.approvals[0].existing == [round_trip("OLD", 500)]
  expect json.try_decode<Desk>(json.encode(desk)) == desk
}

test "a saved approval of an unusable fare isn't loaded" {
  var desk = stocked()
  desk.approve(
    Fare { ..round_trip("NEW", 300), advance_days: 21 },
    signed("Ada", "Launch"),
    summarize,
  )
  tampered = json.encode(desk).replace(`"advance_days":21`, `"advance_days":300`)
  expect json.try_decode<Desk>(tampered) is none
}

test "a fare is reviewed with the desk's travelers, and its record keeps them" {
  var desk = stocked()
  fare = Fare { ..round_trip("NEW", 300), advance_days: 21, stay: Stay { needs_saturday: true } }
  desk.roster.add(Traveler { ..named("Family"), name: "Crew", purpose: :business })
  signed_with = copy desk.roster.travelers
  expect desk.approve(fare, signed("Ada", ""), summarize) fails SignatureRefusal.no_reason
  desk.approve(fare, signed("Ada", "Launch"), summarize)
  desk.roster = first_roster
  expect desk.approvals[0].travelers == signed_with
  expect json.try_decode<Desk>(json.encode(desk)) == desk
}

test "a record with a longer name and reason than could be signed still loads, and restores" {
  var desk = stocked()
  desk.approve(round_trip("NEW", 300), signed("Ada", "Launch"), summarize)
  (name, reason) = ("A".repeat(61), "x".repeat(501))
  saved = json.encode(desk).replace("Ada", name).replace("Launch", reason)
  expect json.decode<Desk>(saved).approvals[0].signature == signed(name, reason)
  expect read_backup(saved)?.approvals == json.decode<Desk>(saved).approvals
}
