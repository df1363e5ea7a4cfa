import test_tabs { css, open_tab }

with test_tabs

test "every round trip and pair of one-way tickets is compared, cheapest first" {
  tab = open_tab("/")
  expect tab.texts(css(".rival code"))
    == ["HOP + HOP", "STAY", "HALF + HOP", "HOP + HALF", "MAIN", "HALF + HALF", "BIZ", "FLEX"]
  expect tab.texts(css(".comparisons dd:last-child"))
    == ["$238", "$329", "$384", "$384", "$455", "$530", "$640", "$920"]
  expect tab.texts(css(".rival .badge")) == [
    "Beats the new fare",
    "Made pointless",
    "Undercut",
    "Undercut",
    "Undercut",
    "Undercut",
    "Undercut on price only",
    "Undercut on price only",
  ]
  findings = tab.texts(css(".finding"))
  expect findings[0]
    == "HOP + HOP is $51 less on 40 pairs of dates, with refund terms no worse. SUNNY still sells trips that break HOP + HOP's return days and advance purchase."
  expect findings[6]
    == "SUNNY is $351 less on 2,204 pairs of dates, but its refund terms fall short: nonrefundable, against refundable less $100."
}

test "each example meets the stricter of the two fares" {
  tab = open_tab("/")
  expect tab.texts(css(".comparisons .journey small")) == [
    "7 nights, booked May 11 (21 days ahead)",
    "7 nights, booked May 11 (21 days ahead)",
    "7 nights, booked May 18 (14 days ahead)",
    "2 nights, booked May 11 (21 days ahead)",
    "2 nights, booked May 18 (14 days ahead)",
    "2 nights, booked May 25 (7 days ahead)",
    "2 nights, booked May 25 (7 days ahead)",
    "2 nights, booked May 25 (7 days ahead)",
  ]
}

test "a fare is only called better in every way once its refund fee is no higher" {
  tab = open_tab("/")
  for field in ["Days ahead", "Min. nights", "Max. nights"] { tab.type(field, "") }
  tab.type("Refund terms", "less_fee")
  tab.type("Fee, $", "101")
  expect tab.texts(css(".rival .badge"))[6..]
    == ["Undercut on price only", "Undercut on price only"]
  tab.type("Fee, $", "100")
  expect tab.texts(css(".rival .badge"))[6..] == ["Made pointless", "Undercut on price only"]
  expect tab.texts(css(".finding"))[6].contains("better in every way")
}

test "an offer that shares no trip is counted, but not listed" {
  tab = open_tab("/")
  tab.type("Season starts", "2027-07-01")
  expect tab.texts(css(".rival code")) == ["STAY", "MAIN", "HALF + HALF", "BIZ", "FLEX"]
  expect tab.has_text(css(".coverage"), "with 5 of the 8 existing")
}
