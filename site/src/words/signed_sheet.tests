// Each kind of record that an earlier build saved has to read as it did.
import json
import test_tabs { BrowserTab, css, open_tab }
import ../rules/days { Weekdays }
import ../rules/fares { Fare, Stay }
import ../rules/helpers { march, round_trip, span }
import ../samples
import ../views/helpers as steps {
  approve, edit_traveler, no_travelers_record, open_no_travelers_desk, open_with_bare_record,
  record_of, remove_travelers,
}

with test_tabs

test "a record that was signed with no reason still opens, though its fare would now take one" {
  looser = Fare { ..round_trip("NEW", 300), stay: Stay { min_nights: 2 } }
  tighter = Fare { ..round_trip("OLD", 300), stay: Stay { min_nights: 7 } }
  saved = `{"route":"","fares":[],"approvals":[{"route":"","fare":LOOSER,"existing":[TIGHTER],`
    + `"signature":{"by":"Ada","reason":"","on":20878}}]}`
  tab = open_tab("/")
  tab.store(
    :local,
    "desk",
    saved.replace("LOOSER", json.encode(looser)).replace("TIGHTER", json.encode(tighter)),
  )
  tab.reload()
  tab.click("Records")
  tab.click("Open record 1, NEW")
  expect tab.texts(css(".signature")) == ["Approved by Ada on Mar 1, 2027."]
  expect tab.texts(css(".as-cheap .badge")) == ["Made pointless"]
}

// Opens a record as it was saved before findings were. Another is signed first, which saves it
// anew.
fn reopen_bare_record(fare: Fare) -> BrowserTab {
  tab = open_with_bare_record(fare)
  tab.type("Code", "NEXT")
  approve(tab, "Another")
  tab.reload()
  tab.click("Records")
  tab.click("Open record 1, SUNNY")
  tab
}

test "a rebuilt summary of the sample doesn't show short weekday trips" {
  tab = reopen_bare_record(samples.proposal(march(1)))
  expect tab.texts(css(".summary > *")) == [
    "Finding",
    "Business travelers would buy this fare.",
    "It would take 152 of the 161 sample vacation trips. "
      + "It would take 98 of the 242 sample business trips. "
      + "For trips in its season, it's better in every way than STAY.",
  ]
}

test "a rebuilt summary that would have short weekday trips as its headline keeps the one it had" {
  late_week = Fare {
    ..samples.proposal(march(1)),
    out_days: Weekdays.only([:thursday, :friday, :saturday, :sunday]),
    advance_days: 0,
    stay: Stay {},
  }

  (fare, headline) = each(
    (late_week, "Only vacationers in the sample would buy this fare."),
    (
      Fare { ..late_week, refund: :less_fee(289) },
      "Some of this fare's terms contradict the rest.",
    ),
  )
  tab = reopen_bare_record(fare)
  expect tab.texts(css(".record .headline")) == [headline]
  expect not tab.has_text(css(".record"), "short weekday")
    and tab.count(css(".summary .ticket")) == 0
}

test "a rebuilt summary whose season outlasts the existing fares says nothing of that" {
  tab = reopen_bare_record(Fare {
    ..samples.proposal(march(1)),
    season: span(338, 427),
    out_days: Weekdays.only([:tuesday, :wednesday, :thursday, :friday, :saturday, :sunday]),
    stay: Stay { min_nights: 2, max_nights: 30, needs_saturday: true },
  })

  expect tab.has_text(css(".record .terms"), "Feb 1 – Apr 30, 2028")
  expect tab.texts(css(".summary > *")) == [
    "Finding",
    "Only vacationers in the sample would buy this fare.",
    "It would take 142 of the 155 sample vacation trips.",
  ]
}

// No build saved such a record, but a backup that's edited by hand can have one.
test "a summary is rebuilt from a record's own travelers, if it kept those" {
  tab = open_tab("/")
  approve(tab, "Matches a rival")
  (points, travelers) = (tab.texts(css(".summary li")), tab.texts(css(".travelers p")))
  saved = tab.stored(:local, "desk") else ""
  tab.store(:local, "desk", saved.replace(`"summary":`, `"unknown":`))
  expect tab.count(css(".summary .short-trip")) == 0 and tab.texts(css(".summary li")) == points
  expect points[2].starts_with("This fare loses money")
  expect tab.texts(css(".travelers p")) == travelers and travelers.size == 10
}

test "a record from before travelers were saved reads word for word as it did" {
  tab = open_no_travelers_desk()
  expect record_of(tab) == no_travelers_record
  remove_travelers(tab, ["Consultant"])
  edit_traveler(tab, "Family", "Passengers a trip", "9")
  tab.reload()
  expect record_of(tab) == no_travelers_record
}

// These are from the last build that didn't look at the existing fares' seasons.
const seven_findings_desk: Str = embed "../views/earlier_builds/seven_findings_desk.json"
const seven_findings_record: Str = embed "../views/earlier_builds/seven_findings_record.txt"

test "a record that was signed as clear, past the existing fares' seasons, reads as it did" {
  tab = open_tab("/")
  tab.store(:local, "desk", seven_findings_desk)
  tab.reload()
  expect record_of(tab) == seven_findings_record
}
