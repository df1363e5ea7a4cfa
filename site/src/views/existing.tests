import test_tabs { BrowserTab, css, open_tab, wait }
import ./helpers { edit_fare, wait_until_march_31 }

with test_tabs

fn open_fares() -> BrowserTab {
  tab = open_tab("/")
  tab.click("Existing fares")
  tab
}

fn codes(tab: BrowserTab) -> List<Text> { tab.texts(css("tbody code")) }

fn fill_in(tab: BrowserTab, code: Str, price: Str) {
  tab.click("Add a fare")
  tab.type("Code", code)
  tab.type("Price, $", price)
  tab.type("Season ends", "2027-12-31")
}

test "the fares are listed with their terms, cheapest first" {
  tab = open_fares()
  expect codes(tab) == ["HOP", "HALF", "STAY", "MAIN", "BIZ", "FLEX"]
  expect tab.texts(css("tbody td"))[..7] == [
    "HOP",
    "Midweek Hop",
    "One way",
    "$119",
    "Mar 1 – Jun 30, 2027",
    "Fly Tue, Wed · Book 21 days ahead",
    "Nonrefundable",
  ]
}

test "a new one-way fare is paired with the others, and can make the proposal pointless" {
  tab = open_fares()
  fill_in(tab, "low", "144")
  tab.type("Ticket", "one_way")
  tab.click("Save fare")
  tab.click("Proposal")
  expect tab.texts(css(".verdict h2")) == ["Existing fares make this one pointless"]
  expect tab.texts(css(".rival code"))[..4] == ["HOP + HOP", "HOP + LOW", "LOW + HOP", "LOW + LOW"]
  expect tab.texts(css(".rival .badge"))[3] == "Makes the new fare pointless"
}

test "a fare that no trip can use isn't saved" {
  tab = open_fares()
  fill_in(tab, "NEVER", "100")
  tab.type("Max. nights", "0")
  tab.click("Must stay a Saturday night")
  tab.click("Save fare")
  expect tab.texts(css(".refusal")) == [
    "No trip can use this fare, so it can't go on sale. No trip in the season can both last at most 0 nights and include a Saturday night.",
  ]
  tab.type("Max. nights", "1")
  expect tab.count(css(".refusal")) == 0
  tab.click("Cancel")
  expect codes(tab).size == 6
}

test "an edit changes the findings, and can't take another fare's code" {
  tab = open_fares()
  tab.click("Edit STAY")
  tab.type("Code", "MAIN")
  tab.click("Save fare")
  expect tab.has_text(css(".refusal"), "MAIN is already on sale")
  tab.type("Code", "STAY")
  tab.type("Refund terms", "in_full")
  tab.click("Save fare")
  tab.reload()
  expect tab.texts(css(".rival .badge"))[1] == "Undercut on price only"
}

test "a withdrawal can be undone, unless the code has been used again" {
  tab = open_fares()
  tab.click("Withdraw BIZ")
  expect codes(tab) == ["HOP", "HALF", "STAY", "MAIN", "FLEX"]
  tab.click("Undo")
  expect codes(tab).size == 6
  tab.click("Withdraw BIZ")
  fill_in(tab, "BIZ", "10")
  tab.click("Save fare")
  tab.click("Undo")
  expect codes(tab) == ["BIZ", "HOP", "HALF", "STAY", "MAIN", "FLEX"]
  expect tab.has_text(css(".toasts"), "BIZ can't come back")
}

test "a fare whose season has ended can't be edited, but can be withdrawn and brought back" {
  in_march = open_fares()
  in_march.type("Route", "Oslo ⇄ Rome")
  in_march.close()
  wait(24h * 122)
  tab = open_fares()
  edit_fare(tab, "HOP", "Name", "Renamed")
  expect tab.texts(css(".refusal"))
    == ["No trip can use this fare, so it can't go on sale. The season ended on Jun 30, 2027."]
  tab.click("Cancel")
  tab.click("Withdraw HOP")
  expect tab.is_visible("HOP is withdrawn.") and codes(tab).size == 5
  tab.click("Undo")
  expect codes(tab) == ["HOP", "HALF", "STAY", "MAIN", "BIZ", "FLEX"]
}

test "with no existing fares, there's nothing to compare" {
  tab = open_fares()
  for code in codes(tab) { tab.click("Withdraw {code}") }
  expect tab.has_text(css("main"), "No fares are on sale.")
  tab.click("Proposal")
  expect tab.has_text(css(".coverage"), "There's no existing round trip")
  expect tab.texts(css(".legend li"))[0] == "No other fare"
}

test "a proposal can start from an existing fare, and the old one can be brought back" {
  tab = open_fares()
  tab.click("Start a proposal from MAIN")
  expect tab.value("Price, $") == "455" and tab.value("Code") == ""
  tab.click("Undo")
  expect tab.value("Price, $") == "289" and tab.value("Code") == "SUNNY"
}

test "two tabs keep each other's changes" {
  (first, second) = (open_fares(), open_fares())
  second.click("Edit MAIN")
  first.click("Withdraw FLEX")
  first.type("Route", "Oslo ⇄ Rome")
  second.type("Price, $", "700")
  second.click("Save fare")
  expect codes(first) == ["HOP", "HALF", "STAY", "BIZ", "MAIN"]
  expect second.texts(css(".masthead p")) == ["Oslo ⇄ Rome"]
}

const has_changed = "This fare has changed since it was opened here, perhaps in another tab. Cancel, and edit it again."

test "an edit that was left open doesn't undo another tab's change to the same fare" {
  (first, second) = (open_fares(), open_fares())
  first.click("Edit MAIN")
  second.click("Edit MAIN")
  second.type("Price, $", "470")
  second.click("Save fare")
  first.type("Name", "Renamed")
  first.click("Save fare")
  expect second.texts(css("tbody tr"))[3].starts_with("MAIN Main Saver Round trip $470")
  expect first.texts(css(".refusal")) == [has_changed]
  first.click("Cancel")
  first.click("Edit MAIN")
  first.type("Name", "Renamed")
  first.click("Save fare")
  expect second.texts(css("tbody tr"))[3].starts_with("MAIN Renamed Round trip $470")
}

const no_longer_listed = "This fare has been withdrawn or given another code since it was opened here, so the edit can't be saved."

test "an edit that was left open doesn't bring back a fare that has a new code" {
  (first, second) = (open_fares(), open_fares())
  first.click("Edit MAIN")
  second.click("Edit MAIN")
  second.type("Code", "MAIN2")
  second.type("Price, $", "520")
  second.click("Save fare")
  saved = second.stored(:local, "desk")
  first.type("Name", "Renamed")
  first.click("Save fare")
  expect codes(second) == ["HOP", "HALF", "STAY", "MAIN2", "BIZ", "FLEX"]
  expect first.texts(css(".refusal")) == [no_longer_listed]
  expect first.stored(:local, "desk") == saved
}

test "an edit that was left open doesn't bring back a withdrawn fare, under any code" {
  (first, second) = (open_fares(), open_fares())
  first.click("Edit STAY")
  second.click("Withdraw STAY")
  first.type("Code", each("STAY", "FRESH", "FLEX"))
  first.click("Save fare")
  expect codes(second) == ["HOP", "HALF", "MAIN", "BIZ", "FLEX"]
  expect first.texts(css(".refusal")) == [no_longer_listed]
}

test "an edit that was left open is saved if the fare has been put back as it was" {
  (first, second) = (open_fares(), open_fares())
  first.click("Edit BIZ")
  second.click("Withdraw BIZ")
  second.click("Undo")
  first.type("Price, $", "600")
  first.click("Save fare")
  expect first.count(css("dialog")) == 0 and codes(second).size == 6
  expect second.texts(css("tbody tr"))[4].starts_with("BIZ Business Saver Round trip $600")
}

test "the refusal is still true when it's the unsaved sample that has moved on a month" {
  wait_until_march_31()
  tab = open_fares()
  tab.click("Edit MAIN")
  wait(16h)
  tab.click("Save fare")
  expect tab.texts(css(".refusal")) == [has_changed] and tab.stored(:local, "desk") is none
}
