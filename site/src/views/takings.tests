import test_tabs { BrowserTab, css, open_tab }
import ./helpers {
  approve_with_no_reason, asks_for_a_reason, clear, edit_traveler, fence, fill_in_crew, open_fenced,
  open_no_travelers_desk, remove_travelers, start_signing, trips_taken, type_season, verdict,
}

with test_tabs

const loses: List<Text> = ["Needs a reason", "This fare loses money"]

fn figures(tab: BrowserTab) -> List<Text> { tab.texts(css(".money :is(p, li)")) }

fn about(tab: BrowserTab, name: Str) -> List<Text> {
  tab.texts(css(".switcher[aria-label='{name}'] .who :is(small, .net)"))
}

test "the sample loses money, and each traveler and suggestion has a net" {
  tab = open_tab("/")
  expect figures(tab) == [
    "Net loss of $15,487",
    "312 new passengers bring a gain of $90,168.",
    "786 passengers trade down, at a loss of $105,655.",
  ]
  expect about(tab, "Sales rep") == ["Switches, and saves up to $241", "Net loss of $45,790"]
  expect about(tab, "Executive") == ["Kept out by the advance purchase", "Net $0"]
  expect about(tab, "Weekend couple") == [
    "Buys it, and would otherwise stay home: nothing else suits within their $350 limit",
    "Net gain of $60,112",
  ]
  expect tab.texts(css(".advice .net"))
    == ["Net gain of $54,170", "Net gain of $44,325", "Net gain of $37,983"]
}

test "a fenced fare gains money, up to the vacationers' limit" {
  tab = open_fenced()
  expect verdict(tab) == clear
  expect figures(tab) == [
    "Net gain of $63,300",
    "260 new passengers bring a gain of $75,140.",
    "296 passengers trade down, at a loss of $11,840.",
  ]
  tab.type("Price, $", "350")
  expect trips_taken(tab) == ["65", "0"] and figures(tab)[0] == "Net gain of $91,000"
  tab.type("Price, $", "350.01")
  expect verdict(tab) == ["Needs a reason", "No sample vacationer would buy this fare"]
  expect figures(tab)[0] == "Net $0"
  expect about(tab, "Weekend couple") == ["Kept out by their $350 limit", "Net $0"]
}

test "one passenger and one pair of dates are spoken of in the singular" {
  tab = open_tab("/")
  type_season(tab, "2027-06-08", "2027-06-11")
  tab.type("Min. nights", "3")
  for name in ["Student", "Conference speaker"] {
    edit_traveler(tab, name, "Passengers a trip", "1")
  }

  tab.click("Proposal")
  expect figures(tab) == [
    "Net gain of $194",
    "1 new passenger brings a gain of $289.",
    "1 passenger trades down, at a loss of $95.",
  ]
  rivals = tab.texts(css(".rival code"))
  expect rivals.size == 5 and rivals[0] == "HOP + HALF"
  expect tab.texts(css(".finding"))[0].starts_with("SUNNY is $95 less on 1 pair of dates")
}

test "a blocked fare shows no money, nor does its record" {
  tab = open_tab("/")
  tab.type("Min. nights", "31")
  tab.click("Open the approval record")
  expect tab.count(css(".money, .net, .summary li")) == 0
}

fn expect_to_need_a_reason(tab: BrowserTab) {
  approve_with_no_reason(tab)
  expect tab.texts(css(".refusal")) == [asks_for_a_reason]
  tab.click("Back to the form")
}

test "a couple who would have flown anyway turn the gain into a loss" {
  tab = open_fenced()
  edit_traveler(tab, "Weekend couple", "Limit each, $", "455")
  expect verdict(tab) == loses and figures(tab)[0] == "Net loss of $30,204"
  expect trips_taken(tab) == ["139", "0"]
  expect_to_need_a_reason(tab)
  edit_traveler(tab, "Weekend couple", "Limit each, $", "454.99")
  expect verdict(tab) == clear and figures(tab)[0] == "Net gain of $57,156"
  expect about(tab, "Weekend couple") == ["Switches, and saves up to $95", "Net gain of $53,968"]
  couple = ".switcher[aria-label='Weekend couple']"
  tab.click(css("{couple} summary"))
  expect tab.texts(css("{couple} .passengers")) == [
    "192 new passengers bring a gain of $55,488. 16 passengers trade down, at a loss of $1,520.",
  ]
  expect tab.texts(css("{couple} dd")) == ["$289", "$384"]
}

test "a fare that breaks even is clear, and a cent less takes a reason" {
  tab = open_fenced()
  tab.type("Price, $", "265")
  remove_travelers(tab, ["Weekend couple", "Student", "Family", "Retirees"])
  tab.click("Add a traveler")
  tab.type("Name", "Fans")
  tab.click("Leave on Friday")
  for field in ["Min. nights", "Max. nights"] { tab.type(field, "2") }
  tab.type("Days ahead", "7")
  tab.type("Passengers a trip", "4")
  tab.click("Save traveler")
  expect verdict(tab) == clear
  expect figures(tab) == [
    "Net $0",
    "52 new passengers bring a gain of $13,780.",
    "52 passengers trade down, at a loss of $13,780.",
  ]
  tab.type("Price, $", "264.99")
  expect verdict(tab) == loses and figures(tab)[0] == "Net loss of $1.04"
  expect_to_need_a_reason(tab)
}

test "a business traveler counts whatever their passengers, unless a limit or a refund stops them" {
  tab = open_fenced()
  fill_in_crew(tab)
  tab.click("Save traveler")
  for (passengers, net) in [("3", "Net gain of $44,502"), ("0", "Net gain of $63,300")] {
    edit_traveler(tab, "Crew", "Passengers a trip", passengers)
    expect verdict(tab) == ["Needs a reason", "Business travelers would buy this fare"]
    expect tab.texts(css(".switcher[aria-label=Crew] .tally")) == ["26 of 52"]
    expect tab.texts(css(".gauge.business p")) == ["26 of 294 sample business trips would use it"]
    expect figures(tab)[0] == net
  }

  edit_traveler(tab, "Crew", "Limit each, $", "288")
  expect verdict(tab) == clear and tab.count(css(".advice, li .leak")) == 0
  expect about(tab, "Crew")[0]
    == "Kept out by the Saturday-night rule, and kept off other trips by their $288 limit"
  tab.click("Travelers")
  tab.click("Edit Crew")
  tab.type("Limit each, $", "")
  tab.click("Needs a refundable ticket")
  tab.click("Save traveler")
  expect verdict(tab) == clear
}

test "fares that were saved earlier keep their verdicts, with no figures until there are passengers" {
  tab = open_no_travelers_desk()
  expect tab.count(css(".advice button")) == 3 and tab.count(css(".net")) == 0
  fence(tab)
  for price in ["350.01", "289"] {
    tab.type("Price, $", price)
    expect verdict(tab) == clear and tab.count(css(".net")) == 0
    expect figures(tab)
      == ["To see what this fare gains or loses, enter passengers on the Travelers screen."]
  }

  tab.click("Open the approval record")
  expect tab.texts(css(".summary li")) == ["It would take 139 of the 161 sample vacation trips."]
  expect tab.count(css(".net")) == 0
  tab.click("Back to the form")
  tab.click("Travelers")
  expect tab.texts(css("tbody tr")).count(row => row.ends_with(". 0 None")) == 10
  remove_travelers(tab, ["Consultant"])
  edit_traveler(tab, "Family", "Passengers a trip", "9")
  expect verdict(tab) == loses and figures(tab)[0] == "Net loss of $12,960"
}

test "a clear fare takes a reason once another tab's traveler makes it lose money" {
  (first, second) = (open_fenced(), open_tab("/"))
  start_signing(first)
  edit_traveler(second, "Weekend couple", "Limit each, $", "")
  first.click("Approve and put on sale")
  expect first.texts(css(".refusal")) == [asks_for_a_reason]
  expect first.texts(css(".record .headline")) == ["This fare loses money."]
}
