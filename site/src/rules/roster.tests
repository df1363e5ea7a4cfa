import ./helpers { named }

fn called(name: Str) -> Traveler { Traveler { ..named("Student"), name } }

test "a name that only looks different is taken" {
  var roster = first_roster
  name = each("student", "SALES  REP", "Stu\u{200b}dent")
  expect roster.add(called(name)) fails RosterRefusal.name_taken
  expect roster.change(named("Family"), called(name)) fails RosterRefusal.name_taken
  roster.add(called("Élève"))
  expect roster.add(called("éLÈVE")) fails RosterRefusal.name_taken
}

test "a traveler can change the capitals of their own name, and keeps their place" {
  var roster = first_roster
  roster.change(named("Student"), called("STUDENT"))
  expect roster.travelers[7].name == "STUDENT" and roster.travelers.size == 10
  expect roster.change(named("Student"), called("Pupil")) fails RosterRefusal.changed_meanwhile
}

test "there's room for 20, who can still be changed" {
  var roster = first_roster
  for number in 11..=20 { roster.add(called("{number}")) }
  expect roster.add(called("21")) fails RosterRefusal.too_many
  roster.change(called("20"), called("21"))
}

test "the last of a purpose can't be removed, or given the other" {
  (executive, student) = (named("Executive"), named("Student"))
  var roster = Roster.of([executive, student])
  expect roster.remove(executive) fails RosterRefusal.no_business
  expect roster.remove(student) fails RosterRefusal.no_vacationer
  expect roster.change(student, Traveler {
    ..student,
    purpose: :business,
  }) fails RosterRefusal.no_vacationer

  expect roster.travelers == [executive, student]
}

test "a removed traveler goes back to their place, or to the end of a shorter list" {
  var roster = first_roster
  roster.insert(roster.remove(named("Consultant")), named("Consultant"))
  expect roster == first_roster
  place = roster.remove(named("Retirees"))
  _ = roster.remove(named("Family"))
  roster.insert(place, named("Retirees"))
  expect roster.travelers == first_ten[..8] + [named("Retirees")]
}

test "a saved list that breaks a rule isn't loaded" {
  saved = json.encode(first_roster)
  expect json.try_decode<Roster>(saved) == first_roster
  (was, now) =
    each(("Family", "Student"), ("business", "vacation"), (`"max_nights":1,`, `"max_nights":31,`))
  expect json.try_decode<Roster>(saved.replace(was, now)) is none
}

test "saved names that clash only in their capitals are loaded, and don't stop a removal" {
  saved = json.encode(first_roster).replace("Family", "student")
  var roster = json.try_decode<Roster>(saved) else panic("that's readable")
  expect roster.remove(named("Retirees")) == 9
}
