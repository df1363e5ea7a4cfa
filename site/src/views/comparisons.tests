import test_tabs { BrowserTab, css, open_tab }
import ./helpers { asks_for_a_reason, clear, notes, verdict }

with test_tabs

test "every round trip and pair of one-way tickets is compared, cheapest first" {
  tab = open_tab("/")
  expect tab.texts(css(".rival code"))
    == ["HOP + HOP", "STAY", "HALF + HOP", "HOP + HALF", "MAIN", "HALF + HALF", "BIZ", "FLEX"]
  expect tab.texts(css(".comparisons dd:last-child"))
    == ["$238", "$329", "$384", "$384", "$455", "$530", "$640", "$920"]
  expect tab.texts(css(".rival .badge")) == [
    "Beats the new fare",
    "Made pointless",
    "Undercut",
    "Undercut",
    "Undercut",
    "Undercut",
    "Undercut on price only",
    "Undercut on price only",
  ]
  findings = tab.texts(css(".finding"))
  expect findings[0]
    == "HOP + HOP is $51 less on 40 pairs of dates, with refund terms no worse. SUNNY still sells trips that break HOP + HOP's return days and advance purchase."
  expect findings[6]
    == "SUNNY is $351 less on 2,204 pairs of dates, but its refund terms fall short: nonrefundable, against refundable less $100."
}

test "each example meets the stricter of the two fares" {
  tab = open_tab("/")
  expect tab.texts(css(".comparisons .journey small")) == [
    "7 nights, booked May 11 (21 days ahead)",
    "7 nights, booked May 11 (21 days ahead)",
    "7 nights, booked May 18 (14 days ahead)",
    "2 nights, booked May 11 (21 days ahead)",
    "2 nights, booked May 18 (14 days ahead)",
    "2 nights, booked May 25 (7 days ahead)",
    "2 nights, booked May 25 (7 days ahead)",
    "2 nights, booked May 25 (7 days ahead)",
  ]
}

test "a fare is only called better in every way once its refund fee is no higher" {
  tab = open_tab("/")
  for field in ["Days ahead", "Min. nights", "Max. nights"] { tab.type(field, "") }
  tab.type("Refund terms", "less_fee")
  tab.type("Fee, $", "101")
  expect tab.texts(css(".rival .badge"))[6..]
    == ["Undercut on price only", "Undercut on price only"]
  tab.type("Fee, $", "100")
  expect tab.texts(css(".rival .badge"))[6..] == ["Made pointless", "Undercut on price only"]
  expect tab.texts(css(".finding"))[6].contains("better in every way")
}

test "an offer that shares no trip is counted, but not listed" {
  tab = open_tab("/")
  tab.type("Season starts", "2027-07-01")
  expect tab.texts(css(".rival code")) == ["STAY", "MAIN", "HALF + HALF", "BIZ", "FLEX"]
  expect tab.has_text(css(".coverage"), "with 5 of the 8 existing")
}

// The sample proposal, at STAY's price and with STAY's terms, but for a shorter minimum stay.
fn open_looser_stay() -> BrowserTab {
  tab = open_tab("/")
  tab.type("Price, $", "329")
  tab.type("Days ahead", "21")
  tab.click("Must stay a Saturday night")
  tab
}

// The badge and the sentence that an existing offer has.
fn said_of(tab: BrowserTab, code: Str) -> List<Text> {
  at = tab.texts(css(".rival code")).find(code) else panic("{code} isn't listed")
  [tab.texts(css(".rival .badge"))[at], tab.texts(css(".finding"))[at]]
}

test "a looser fare at the same price makes the existing one pointless" {
  tab = open_looser_stay()
  expect verdict(tab) == ["Needs a reason", "This fare makes another pointless"]
  expect notes(tab) == ["At the same price, it makes STAY pointless this season."]
  expect said_of(tab, "STAY") == [
    "Made pointless",
    "Both cost $329 on 1,764 pairs of dates, and SUNNY covers STAY this season: it allows every trip that STAY does, and its refund terms are no worse.",
  ]
  expect tab.texts(css(".gauge p")) == [
    "52 of 161 sample vacation trips would use it",
    "0 of 242 sample business trips would use it",
  ]
  expect not tab.screen().lower_ascii().contains("better in every way")
}

test "its record names the fare that's made pointless, and takes a reason" {
  tab = open_looser_stay()
  tab.click("Open the approval record")
  expect tab.texts(css(".summary li")) == [
    "It would take 52 of the 161 sample vacation trips.",
    "At the same price, it makes STAY pointless this season.",
    "208 new passengers bring a gain of $68,432.",
    "0 passengers trade down, at a loss of $0.",
    "Net gain of $68,432.",
  ]
  expect tab.texts(css(".as-cheap code")) == ["HOP + HOP", "STAY"]
  expect tab.texts(css(".as-cheap .badge"))[1] == "Made pointless"
  expect tab.count(css(".as-cheap .ticket")) == 2
  expect not tab.screen().lower_ascii().contains("better in every way")
  tab.type("Approved by", "Ada")
  tab.click("Approve and put on sale")
  expect tab.texts(css(".refusal")) == [asks_for_a_reason]
  tab.type("Reason for approving it anyway", "Replaces STAY")
  tab.click("Approve and put on sale")
  expect tab.texts(css(".stamp")) == ["Approved"]
}

test "a fare at the same price keeps its use if it sells a longer stay" {
  tab = open_looser_stay()
  tab.type("Max. nights", "29")
  expect said_of(tab, "STAY") == ["Same price", "Both cost $329 on 1,702 pairs of dates."]
  expect verdict(tab) == clear and notes(tab) == []
}

test "a fare at the same price keeps its use if it refunds more" {
  tab = open_looser_stay()
  tab.click("Existing fares")
  tab.click("Edit STAY")
  tab.type("Refund terms", "less_fee")
  tab.type("Fee, $", "50")
  tab.click("Save fare")
  tab.click("Proposal")
  expect said_of(tab, "STAY") == ["Same price", "Both cost $329 on 1,764 pairs of dates."]
  expect verdict(tab) == clear and notes(tab) == []
}

test "when each fare covers the other, the new one is the pointless one" {
  tab = open_looser_stay()
  tab.type("Min. nights", "7")
  expect said_of(tab, "STAY") == [
    "Makes the new fare pointless",
    "Both cost $329 on 1,764 pairs of dates, and STAY covers SUNNY this season: it allows every trip that SUNNY does, and its refund terms are no worse.",
  ]
  expect verdict(tab) == ["Needs a reason", "Existing fares make this one pointless"]
  expect notes(tab) == [
    "Every trip that it allows can already be had for no more, with refund terms that are no worse.",
  ]
  expect not tab.texts(css(".rival .badge")).has("Made pointless")
}

test "better refund terms alone make a fare at the same price pointless" {
  tab = open_looser_stay()
  tab.type("Min. nights", "7")
  tab.type("Refund terms", "in_full")
  expect said_of(tab, "STAY")[0] == "Made pointless"
  expect verdict(tab) == ["Needs a reason", "No sample vacationer would buy this fare"]
  expect notes(tab) == ["At the same price, it makes STAY pointless this season."]
}

test "a pair of one-way tickets can be made pointless at its own price" {
  tab = open_tab("/")
  tab.type("Price, $", "530")
  tab.type("Days ahead", "6")
  for field in ["Min. nights", "Max. nights"] { tab.type(field, "") }
  expect said_of(tab, "HALF + HALF") == [
    "Made pointless",
    "Both cost $530 on 4,278 pairs of dates, and SUNNY covers HALF + HALF this season: it allows every trip that HALF + HALF does, and its refund terms are no worse.",
  ]
}

test "a cent less is better in every way" {
  tab = open_looser_stay()
  tab.type("Price, $", "328.99")
  expect said_of(tab, "STAY") == [
    "Made pointless",
    "SUNNY is $0.01 less on 1,764 pairs of dates, and better in every way this season: it allows every trip that STAY does, and its refund terms are no worse.",
  ]
  expect notes(tab) == ["For trips in its season, it's better in every way than STAY."]
}

test "a dearer fare and an equal one are named apart" {
  tab = open_looser_stay()
  tab.type("Days ahead", "14")
  tab.type("Max. nights", "")
  tab.click("Must stay a Saturday night")
  expect notes(tab) == [
    "For trips in its season, it's better in every way than MAIN. At the same price, it makes STAY pointless this season.",
  ]
}

test "a cheaper fare with worse refund terms doesn't beat the proposal, or make it pointless" {
  tab = open_tab("/")
  tab.type("Price, $", "600")
  expect said_of(tab, "HALF + HALF") == [
    "Makes the new fare pointless",
    "HALF + HALF is $70 less on 2,204 pairs of dates, and better in every way this season: it allows every trip that SUNNY does, and its refund terms are no worse.",
  ]
  expect tab.count(css(".badge.danger")) == 1
  tab.type("Refund terms", "in_full")
  expect said_of(tab, "HALF + HALF") == [
    "Cheaper, with weaker refunds",
    "HALF + HALF is $70 less on 2,204 pairs of dates, but its refund terms fall short: nonrefundable, against fully refundable.",
  ]
  expect tab.count(css(".badge.danger")) == 0
  expect not tab.screen().lower_ascii().contains("better in every way")
}

test "a fare whose fee takes its whole price isn't better than one that gives money back" {
  tab = open_tab("/")
  for field in ["Days ahead", "Min. nights", "Max. nights"] { tab.type(field, "") }
  tab.type("Price, $", "90")
  tab.type("Refund terms", "less_fee")
  tab.type("Fee, $", "100")
  expect said_of(tab, "BIZ") == [
    "Undercut on price only",
    "SUNNY is $550 less on 4,278 pairs of dates, but its refund terms fall short: nothing back after a $100 fee, against refundable less $100.",
  ]
}

test "a fee that takes its whole price doesn't save an existing fare from being made pointless" {
  tab = open_looser_stay()
  tab.click("Existing fares")
  tab.click("Edit STAY")
  tab.type("Refund terms", "less_fee")
  tab.type("Fee, $", "329")
  tab.click("Save fare")
  tab.click("Proposal")
  expect verdict(tab) == ["Needs a reason", "This fare makes another pointless"]
}

test "a cheaper fare that gives nothing back doesn't hide that the executive would switch" {
  tab = open_tab("/")
  tab.click("Existing fares")
  tab.click("Edit FLEX")
  tab.type("Price, $", "90")
  tab.type("Refund terms", "less_fee")
  tab.type("Fee, $", "100")
  tab.click("Save fare")
  tab.click("Proposal")
  for field in ["Days ahead", "Min. nights"] { tab.type(field, "") }
  tab.type("Refund terms", "less_fee")
  tab.type("Fee, $", "100")
  expect tab.texts(css("[aria-label=Executive] .tally")) == ["105 of 105"]
  expect verdict(tab)[1] == "Business travelers would buy this fare"
}
