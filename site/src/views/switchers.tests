import test_tabs { css, open_tab }

with test_tabs

test "each traveler has their count of trips and their saving" {
  tab = open_tab("/")
  expect tab.texts(css(".vacation .tally"))
    == ["13 of 13", "52 of 52", "13 of 13", "36 of 36", "38 of 47"]
  expect tab.texts(css(".business .tally"))
    == ["0 of 105", "38 of 77", "24 of 24", "25 of 25", "11 of 11"]
  stays_home = "Buys it, and would otherwise stay home: nothing else suits within their $350 limit"
  expect tab.texts(css(".vacation .who small")) == [
    stays_home,
    stays_home,
    stays_home,
    "Switches, and saves up to $40",
    "Switches, and saves up to $40",
  ]
  expect tab.texts(css(".business .who small")) == [
    "Kept out by the advance purchase",
    "Switches, and saves up to $241",
    "Switches, and saves up to $166",
    "Switches, and saves up to $166",
    "Switches, and saves up to $166",
  ]
}

test "a traveler's example goes when a restriction keeps them out" {
  tab = open_tab("/")
  tab.click(css("[aria-label=Consultant] summary"))
  expect tab.texts(css("[aria-label=Consultant] :is(.journey b, .journey small, dt, dd)")) == [
    "Mon Jun 7 to Thu Jun 10",
    "3 nights, booked May 24 (14 days ahead)",
    "SUNNY",
    "$289",
    "MAIN",
    "$455",
  ]
  tab.click("Must stay a Saturday night")
  expect tab.count(css("[aria-label=Consultant] .ticket")) == 0
  expect tab.texts(css("[aria-label=Consultant] .who small"))
    == ["Kept out by the Saturday-night rule"]
}

test "a traveler who would have booked by now has no trips" {
  tab = open_tab("/")
  tab.type("Season starts", "2027-03-01")
  tab.type("Season ends", "2027-03-31")
  expect tab.texts(css("[aria-label=Family] .who small"))
    == ["Has no trip left to book in this season"]
}

test "a traveler's habits are given" {
  tab = open_tab("/")
  tab.click(css("[aria-label=Executive] summary"))
  expect tab.texts(css("[aria-label=Executive] .habit")) == [
    "Leaves Monday to Thursday, stays 0 or 1 night and books 2 days ahead. Only buys refundable tickets.",
  ]
}

test "the executive isn't said to have no other fare when a nonrefundable one is on sale" {
  tab = open_tab("/")
  tab.click("Existing fares")
  tab.click("Edit FLEX")
  tab.type("Refund terms", "nonrefundable")
  tab.click("Save fare")
  tab.click("Proposal")
  for field in ["Days ahead", "Min. nights"] { tab.type(field, "") }
  tab.type("Refund terms", "in_full")
  expect tab.texts(css("[aria-label=Executive] .who small"))
    == ["Buys it for trips that no other refundable fare covers"]
}
