import json
import test_tabs { BrowserTab, css, open_blank_tab, open_tab }
import ../words/comparing
import ../words/findings
import ../rules/comparison { Comparison }
import ../rules/draft { Draft }
import ../rules/examples { Example }
import ../rules/fares { Stay }
import ../rules/helpers { march, span }
import ../rules/review as reviewing
import ../samples
import ./helpers as steps { approve_with_no_reason, asks_for_a_reason, open_fenced }

with test_tabs

test "the record lists the undercut fares, the contradictions and who could switch" {
  tab = open_tab("/")
  tab.click("Open the approval record")
  expect tab.texts(css(".record .terms"))
    == ["Round trip · Jun 1 – Aug 31, 2027 · Book 7 days ahead · 2 to 30 nights · Nonrefundable"]
  expect tab.texts(css(".summary li")) == [
    "It would take 152 of the 161 sample vacation trips.",
    "It would take 98 of the 242 sample business trips.",
    "This fare loses money: it gives up more on those who trade down than new passengers bring.",
    "For trips in its season, it's better in every way than STAY.",
    "312 new passengers bring a gain of $90,168.",
    "786 passengers trade down, at a loss of $105,655.",
    "Net loss of $15,487.",
  ]
  expect tab.texts(css(".undercut code"))
    == ["STAY", "HALF + HOP", "HOP + HALF", "MAIN", "HALF + HALF", "BIZ", "FLEX"]
  expect tab.texts(css(".as-cheap code")) == ["HOP + HOP"]
  expect tab.count(css(".undercut .ticket")) == 7
  expect tab.texts(css(".record .business > p"))[0] == "Sales rep · 38 of 77 business trips"
  expect tab.texts(css(".contradictions p")) == ["None were found."]
}

test "the record gives the existing fares' terms, so that its examples can be checked" {
  tab = open_tab("/")
  tab.click("Open the approval record")
  listed = tab.texts(css(".compared-with p"))
  expect listed.size == 6
  expect listed[1]
    == "BIZ $640 Round trip · Mar 1, 2027 – Feb 29, 2028 · Book 3 days ahead · Refundable less $100"
}

test "the record lists each term that the others contradict, and they take a reason" {
  tab = open_fenced()
  tab.click("Add blackout dates")
  tab.type("Blackout 1 starts", "2027-05-30")
  tab.type("Blackout 1 ends", "2027-05-31")
  tab.type("Refund terms", "less_fee")
  tab.type("Fee, $", "289")
  approve_with_no_reason(tab)
  expect tab.texts(css(".record .headline")) == ["Some of this fare's terms contradict the rest."]
  expect tab.texts(css(".summary li"))[1..] == [
    "It has 2 terms that the others contradict.",
    "260 new passengers bring a gain of $75,140.",
    "296 passengers trade down, at a loss of $11,840.",
    "Net gain of $63,300.",
  ]
  expect tab.texts(css(".contradictions li")) == [
    "The blackout of May 30 – May 31, 2027 is outside the season.",
    "The fare is sold as refundable, but the fee takes the whole $289.",
  ]
  expect tab.texts(css(".refusal")) == [asks_for_a_reason]
}

test "a blocked fare's record says why, and can't be signed" {
  tab = open_tab("/")
  tab.type("Min. nights", "31")
  tab.click("Open the approval record")
  expect tab.texts(css(".contradictions li"))
    == ["No trip in the season can both last at least 31 nights and last at most 30 nights."]
  expect tab.is_disabled("Approve and put on sale") and tab.count(css(".record .ticket")) == 0
}

test "the sample's record has every traveler but the executive, each with an example" {
  tab = open_tab("/")
  tab.click("Open the approval record")
  expect tab.texts(css(".record .switchers > div > p")) == [
    "Sales rep · 38 of 77 business trips",
    "Consultant · 24 of 24 business trips",
    "Conference speaker · 25 of 25 business trips",
    "Field engineer · 11 of 11 business trips",
    "Last-minute friends · 13 of 13 vacation trips",
    "Weekend couple · 52 of 52 vacation trips",
    "Student · 13 of 13 vacation trips",
    "Family · 36 of 36 vacation trips",
    "Retirees · 38 of 47 vacation trips",
  ]
  tickets = tab.texts(css(".record .switchers .ticket"))
  expect tickets.size == 9
  expect tickets[1]
    == "Mon Jun 7 to Thu Jun 10 3 nights, booked May 24 (14 days ahead) SUNNY $289 MAIN $455"
}

// Between them, these have every traveler and none, every section, and several of each item.
fn proposals() -> List<Fare> {
  sample = samples.proposal(march(1))
  loose = Fare { ..sample, advance_days: 0, stay: Stay {} }
  [
    sample,
    Fare { ..loose, price: 99, refund: :in_full },
    Fare { ..loose, price: 530, advance_days: 7 },
    Fare { ..sample, price: 329, blackouts: [span(1, 2), span(5, 6)], refund: :less_fee(329) },
  ]
}

fn ticket_text(example: Example) -> Text {
  trip = example.trip
  flights = "{wording.flight(trip.leaves_on)} to {wording.flight(trip.returns_on)}"
  booking = "booked {wording.short_date(trip.booked_on)} ({wording.ahead(trip.days_ahead())})"
  rival = if example.rival is some(it) { " {wording.code(it)} {money(it.price())}" } else { "" }
  "{flights} {wording.length(trip)}, {booking} SUNNY {money(example.proposed.price())}{rival}"
}

fn comparison_text(found: Comparison) -> Text {
  rival = "{wording.code(found.rival)} {wording.name(found.rival)} {comparing.badge(found)}"
  "{rival} {comparing.sentence(found)} {ticket_text(found.example)}"
}

fn switcher_text(response: Response) -> Text? {
  (traveler, share) = (response.traveler, response.share)
  count = "{share.taken} of {share.trips} {traveler.purpose.name} trips"
  said = "{traveler.name} · {count} {findings.reaction(response)}. {findings.net(response.takings.net())}"
  if response.example is some(example) { return "{said} {ticket_text(example)}" }
  if findings.reaction(response).contains("limit") { said } else { none }
}

fn expect_all_of(found: Review, tab: BrowserTab) {
  (fare, comparisons) = (found.fare, found.comparisons)
  expect tab.texts(css(".record hgroup > *")) == [
    "Approval record · Chicago ⇄ San Diego · as of Mar 1, 2027",
    "SUNNY · Beach Escape · {money(fare.price)}",
    wording.all_terms(fare),
  ]
  expect tab.texts(css(".record .headline")) == ["{findings.headline(found)}."]
  var points =
    found.concerns().filter(it => it != :short_trips).map(it => findings.concern(found, it))
  if found.vacation.taken > 0 { points.insert(0, findings.uptake(found.vacation, :vacation)) }
  (gain, loss) = (findings.gain(found.takings), findings.loss(found.takings))
  points.append([gain, loss, "{findings.net(found.takings.net())}."])
  expect tab.texts(css(".summary li")) == points
  expect tab.texts(css(".summary .ticket")).join("") == (found.short_trip.map(ticket_text) else "")
  expect tab.texts(css(".contradictions li"))
    == found.empty_terms.map(term => findings.empty_term(fare, term))
  expect tab.texts(css(".undercut li"))
    == comparisons.filter(it => it.rival.price() > fare.price).map(comparison_text)
  expect tab.texts(css(".as-cheap li"))
    == comparisons.filter(it => it.rival.price() <= fare.price).map(comparison_text)
  switchers = found.responses.filter_map(switcher_text)
  expect tab.texts(css(".record .switchers > div")) == switchers
  expect tab.has_text(css(".record"), "No sample traveler would.")
    == (found.business.taken + found.vacation.taken == 0)
  expect tab.texts(css(".record .travelers p")) == found.travelers.map(
    it => "{it.name}, on {it.purpose.name}. {habits.habit(it)} {habits.figures(it)}"
  )
  expect tab.texts(css(".compared-with p"))
    == found.existing.map(it => "{it.code} {money(it.price)} {wording.all_terms(it)}")
}

test "a record shows all that its review found and nothing else, before and after it's signed" {
  fare = proposals()[each(0..4)]
  sample = samples.desk(march(1))
  found = reviewing.review(fare, sample.fares, sample.roster.travelers, march(1))
  tab = open_blank_tab()
  tab.store(:local, "draft", json.encode(Draft.of(fare)))
  tab.visit("/")
  expect tab.texts(css(".comparisons li")) == found.comparisons.map(comparison_text)
  expect tab.count(css(".switcher")) == found.responses.size
  tab.click("Open the approval record")
  expect_all_of(found, tab)
  tab.type("Approved by", "Ada")
  tab.type("Reason for approving it anyway", "Matches a rival")
  tab.click("Approve and put on sale")
  expect tab.texts(css("dialog .stamp")) == ["Approved"]
  expect_all_of(found, tab)
}

test "a record says when a limit keeps someone out" {
  tab = open_tab("/")
  tab.type("Price, $", "350.01")
  tab.click("Open the approval record")
  expect tab.texts(css(".record .switchers > .vacation"))[1]
    == "Weekend couple · 0 of 52 vacation trips Kept out by their $350 limit. Net $0"
}
