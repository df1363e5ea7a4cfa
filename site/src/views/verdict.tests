import test_tabs { BrowserTab, css, open_tab, wait }
import ./helpers {
  approve_with_no_reason, asks_for_a_reason, clear, edit_season, edit_traveler, fence, net, notes,
  open_fenced, remove_travelers, trips_taken, type_season, verdict,
}

with test_tabs

test "the page opens on a fare that business travelers would buy" {
  tab = open_tab("/")
  expect verdict(tab) == ["Needs a reason", "Business travelers would buy this fare"]
  expect tab.texts(css(".tried"))
    == ["Tried 4,278 pairs of departure and return dates. The fare allows 2,204."]
  expect tab.texts(css(".gauge p")) == [
    "152 of 161 sample vacation trips would use it",
    "98 of 242 sample business trips would use it",
  ]
  expect notes(tab) == [
    "This fare loses money: it gives up more on those who trade down than new passengers bring.",
    "For trips in its season, it's better in every way than STAY.",
  ]
}

test "the gauges are as long as their shares" {
  tab = open_tab("/")
  expect (tab.attribute(css(".gauge.vacation .bar span"), "style") else "").contains("95%")
  expect (tab.attribute(css(".gauge.business .bar span"), "style") else "").contains("41%")
}

test "following the advice gives what it promised, and clears the fare" {
  tab = open_tab("/")
  expect tab.texts(css(".advice small")) == [
    "Leaves 139 vacation, 11 business",
    "Leaves 139 vacation, 25 business",
    "Leaves 152 vacation, 39 business",
  ]
  tab.click(css(".advice b", text: "Require a Saturday night"))
  expect tab.is_checked("Must stay a Saturday night") and trips_taken(tab) == ["139", "11"]
  tab.click(css(".advice b", text: "Close Monday departures"))
  expect tab.attribute("Leave on Monday", "aria-pressed") == "false"
  expect trips_taken(tab) == ["139", "0"] and verdict(tab) == clear
  expect tab.count(css(".advice")) == 0
}

test "an executive is kept out by notice, by a stay or by no refund, in that order" {
  tab = open_tab("/")
  remove_travelers(tab, ["Sales rep", "Consultant", "Conference speaker", "Field engineer"])
  tab.click("Proposal")
  tab.type("Refund terms", "in_full")
  for field in ["Days ahead", "Min. nights"] { tab.type(field, "") }
  expect tab.texts(css(".gauge.business p")) == ["105 of 105 sample business trips would use it"]
  expect tab.texts(css(".advice b"))
    == ["Require 3 days' notice", "Require 2 nights or more", "Make it nonrefundable"]
  expect tab.texts(css(".advice small")) == List.filled(3, "Leaves 152 vacation, 0 business")
  expect tab.texts(css(".advice .net")) == List.filled(3, "Net gain of $78,328")
  tab.click(css(".advice b", text: "Make it nonrefundable"))
  expect tab.value("Refund terms") == "nonrefundable"
  expect verdict(tab) == ["Needs a reason", "This fare is open to short weekday trips"]
}

test "the verdict ends with what can be done next" {
  tab = open_tab("/")
  expect tab.texts(css(".next-step p")) == ["As it stands, approving it takes a written reason."]
  fence(tab)
  expect tab.texts(css(".next-step p")) == ["It's ready to be signed."]
  tab.type("Min. nights", "31")
  expect tab.texts(css(".next-step p")) == ["It can't be approved until some trip can use it."]
}

test "contradictory restrictions block the fare until one is dropped" {
  tab = open_tab("/")
  for day in ["Wednesday", "Thursday", "Friday", "Saturday", "Sunday"] {
    tab.click("Leave on {day}")
  }

  tab.click("Must stay a Saturday night")
  tab.type("Max. nights", "4")
  expect verdict(tab) == ["Blocked", "No trip can use this fare"]
  expect tab.texts(css(".deadlock p")) == [
    "No trip in the season can at once leave Mon, Tue, last at most 4 nights and include a Saturday night.",
  ]
  tab.click("Allow all departure days")
  expect tab.texts(css(".stamp")) == ["Needs a reason"]
  expect notes(tab)[0]
    == "Monday, Tuesday and Sunday departures are allowed, but the other restrictions rule them all out."
}

test "a fare that's dearer than one with no restrictions is pointless" {
  tab = open_tab("/")
  tab.type("Price, $", "530")
  expect verdict(tab)[1] == "Existing fares make this one pointless"
  tab.type("Refund terms", "in_full")
  expect verdict(tab)[1] != "Existing fares make this one pointless"
}

test "a fare becomes blocked overnight when its last booking day passes" {
  tab = open_tab("/")
  tab.type("Season starts", "2027-03-08")
  tab.type("Season ends", "2027-03-10")
  expect tab.texts(css(".stamp")) == ["Needs a reason"]
  wait(16h)
  expect tab.texts(css(".stamp")) == ["Blocked"]
}

// The sample's fares end on February 29, 2028, apart from HOP, which ends sooner.
const unspanned: List<Text> = ["Needs a reason", "Existing fares don't span this season"]

fn warning(days: Int) -> Text {
  "From today on, {days} days of this season are in no existing fare's season. "
    + "The first is Mar 1, 2028. The figures assume that nothing else is on sale then."
}

fn open_late() -> BrowserTab {
  tab = open_fenced()
  type_season(tab, "2028-02-01", "2028-04-30")
  tab
}

test "a fare that only gains because the existing fares run out takes a reason" {
  tab = open_late()
  edit_traveler(tab, "Weekend couple", "Limit each, $", "455")
  expect verdict(tab) == unspanned
  expect notes(tab) == [warning(61)] and net(tab) == "Net gain of $108,712"
  approve_with_no_reason(tab)
  expect tab.texts(css(".refusal")) == [asks_for_a_reason]
  tab.click("Back to the form")
  for code in ["FLEX", "BIZ", "MAIN", "STAY", "HALF"] {
    edit_season(tab, code, "2027-06-01", "2028-04-30")
  }

  expect verdict(tab) == ["Needs a reason", "This fare loses money"]
  expect net(tab) == "Net loss of $30,308"
  expect notes(tab) == [
    "This fare loses money: it gives up more on those who trade down than new passengers bring.",
  ]
}

test "one day past the existing fares takes a reason, but days that have passed don't" {
  tab = open_late()
  tab.type("Season ends", "2028-02-29")
  expect verdict(tab) == clear and net(tab) == "Net gain of $19,920"
  tab.type("Season ends", "2028-03-01")
  expect verdict(tab) == unspanned and net(tab) == "Net gain of $21,076"
  expect notes(tab) == [
    "From today on, 1 day of this season is in no existing fare's season. That's Mar 1, 2028. "
      + "The figures assume that nothing else is on sale then.",
  ]
  type_season(tab, "2027-02-01", "2027-05-31")
  expect verdict(tab) == clear and net(tab) == "Net gain of $56,236"
}

test "a midweek one-way fare spans every day of its season, and with no fares nothing has to" {
  tab = open_late()
  edit_season(tab, "HOP", "2028-04-01", "2028-04-30")
  expect verdict(tab) == unspanned
  expect notes(tab) == [warning(31)] and net(tab) == "Net gain of $130,896"
  edit_season(tab, "HOP", "2028-03-01", "2028-04-30")
  expect verdict(tab) == clear and net(tab) == "Net gain of $114,712"
  tab.click("Existing fares")
  for code in tab.texts(css("tbody code")) { tab.click("Withdraw {code}") }
  expect verdict(tab) == clear and net(tab) == "Net gain of $164,152"
}

test "the days are given under a graver headline too, but a blocked fare is just blocked" {
  tab = open_tab("/")
  type_season(tab, "2028-02-01", "2028-04-30")
  expect verdict(tab) == ["Needs a reason", "Business travelers would buy this fare"]
  expect notes(tab).last() == warning(61)
  tab.click("Open the approval record")
  expect tab.texts(css(".summary li")).has(warning(61))
  tab.click("Back to the form")
  tab.type("Min. nights", "31")
  expect verdict(tab) == ["Blocked", "No trip can use this fare"]
  tab.click("Open the approval record")
  expect not tab.has_text(css("body"), "no existing fare's season")
}

test "the verdict and the record each have their own sentences for the same findings" {
  tab = open_late()
  tab.type("Days ahead", "61")
  tab.type("Refund terms", "less_fee")
  tab.type("Fee, $", "289")
  expect verdict(tab) == ["Needs a reason", "No sample vacationer would buy this fare"]
  expect notes(tab)
    == [warning(61), "The fare is sold as refundable, but the fee takes the whole $289."]
  expect tab.texts(css(".next-step p")) == ["As it stands, approving it takes a written reason."]
  tab.click("Open the approval record")
  expect tab.texts(css(".summary li")) == [
    "It would take none of the 155 sample vacation trips.",
    "It has 1 term that the others contradict.",
    warning(61),
    "0 new passengers bring a gain of $0.",
    "0 passengers trade down, at a loss of $0.",
    "Net $0.",
  ]
}
