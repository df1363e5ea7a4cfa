import test_tabs { BrowserTab, css, open_tab }
import ./helpers { approve, asks_for_a_reason, clear, verdict }

with test_tabs

const finding = "This fare is open to short weekday trips"
const day_trip = "Thu Jun 3 to Thu Jun 3 Day trip, booked May 20 (14 days ahead) SUNNY $289"
const needs_a_reason: List<Text> = ["Needs a reason", finding]

// The sample proposal, leaving Thursday to Sunday, with no advance purchase or stay rules.
fn open_late_week_fare() -> BrowserTab {
  tab = open_tab("/")
  for day in ["Monday", "Tuesday", "Wednesday"] { tab.click("Leave on {day}") }
  for field in ["Days ahead", "Min. nights", "Max. nights"] { tab.type(field, "") }
  tab
}

fn examples(tab: BrowserTab, within: Str = ".verdict") -> List<Text> {
  tab.texts(css("{within} .short-trip .ticket"))
}

test "a fare that anyone can buy for a Thursday meeting takes a reason" {
  tab = open_late_week_fare()
  expect verdict(tab) == needs_a_reason
  expect tab.texts(css(".gauge.business p")) == ["0 of 242 sample business trips would use it"]
  expect tab.count(css(".advice")) == 0
  expect examples(tab) == ["{day_trip} HALF + HALF $530"]
  approve(tab, " ")
  expect tab.texts(css(".record .headline")) == ["{finding}."]
  expect examples(tab, within: ".summary") == ["{day_trip} HALF + HALF $530"]
  expect tab.texts(css(".refusal")) == [asks_for_a_reason]
}

test "two nights, or 15 days' notice, keep such trips out" {
  tab = open_late_week_fare()
  tab.type("Min. nights", "1")
  expect examples(tab)
    == ["Thu Jun 3 to Fri Jun 4 1 night, booked May 20 (14 days ahead) SUNNY $289 HALF + HALF $530"]
  tab.type("Min. nights", "2")
  expect verdict(tab) == clear and examples(tab) == []
  tab.type("Min. nights", "")
  tab.type("Days ahead", "14")
  expect verdict(tab) == needs_a_reason and examples(tab) == ["{day_trip} HALF + HALF $530"]
  tab.type("Days ahead", "15")
  expect verdict(tab) == clear and examples(tab) == []
}

test "a trip that an existing fare sells for no more doesn't count" {
  price = each("289", "290")
  tab = open_late_week_fare()
  tab.click("Existing fares")
  tab.click("Add a fare")
  tab.type("Code", "WORK")
  tab.type("Price, $", price)
  tab.type("Season starts", "2027-06-01")
  tab.type("Season ends", "2027-08-31")
  tab.type("Max. nights", "1")
  tab.click("Save fare")
  tab.click("Proposal")
  if price == "289" {
    expect verdict(tab) == clear and examples(tab) == []
  } else {
    expect verdict(tab) == needs_a_reason and examples(tab) == ["{day_trip} WORK $290"]
  }
}

test "a trip that no existing offer allows stands alone on its ticket" {
  tab = open_late_week_fare()
  tab.click("Existing fares")
  for code in ["FLEX", "BIZ", "HALF"] { tab.click("Withdraw {code}") }
  tab.click("Proposal")
  expect examples(tab) == [day_trip]
  expect tab.texts(css(".short-trip p"))
    == ["{finding}, such as this one, which no existing offer allows."]
}

test "the sample shows the finding under another headline, and its signed record keeps it" {
  shown = [
    "{finding}, such as this one, which costs more on every existing offer that allows it. "
      + "Tue Jun 1 to Thu Jun 3 2 nights, booked May 18 (14 days ahead) SUNNY $289 MAIN $455",
  ]
  tab = open_tab("/")
  expect verdict(tab) == ["Needs a reason", "Business travelers would buy this fare"]
  expect tab.texts(css(".verdict .short-trip")) == shown
  approve(tab, "Matches a rival")
  expect tab.texts(css(".summary .short-trip")) == shown
  tab.reload()
  tab.click("Records")
  tab.click("Open record 1, SUNNY")
  expect tab.texts(css(".summary .short-trip")) == shown
}
