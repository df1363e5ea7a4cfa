// Shared by the tests of the screens that show travelers, money and records.
import test_tabs { BrowserTab, css, open_tab, wait }

// The sample's fares and a record, as they were saved by the last build that saved no travelers.
const older_desk: Str = embed "older/desk.json"

pub fn open_older_desk() -> BrowserTab {
  tab = open_tab("/")
  tab.store(:local, "desk", older_desk)
  tab.reload()
  tab
}

// A wait that comes before any tab has been opened is counted twice.
pub fn wait_until_march_31() {
  open_tab("/").close()
  wait(24h * 30)
}

// Gives the sample proposal a Saturday night, and no Monday departures.
pub fn fence(tab: BrowserTab) {
  tab.click("Must stay a Saturday night")
  tab.click("Leave on Monday")
}

pub fn type_season(tab: BrowserTab, first: Str, last: Str) {
  tab.type("Season starts", first)
  tab.type("Season ends", last)
}

pub fn edit_season(tab: BrowserTab, code: Str, first: Str, last: Str) {
  tab.click("Existing fares")
  tab.click("Edit {code}")
  type_season(tab, first, last)
  tab.click("Save fare")
}

pub fn edit_traveler(tab: BrowserTab, name: Str, field: Str, typed: Str) {
  tab.click("Travelers")
  tab.click("Edit {name}")
  tab.type(field, typed)
  tab.click("Save traveler")
}

pub fn remove_travelers(tab: BrowserTab, names: [Str]) {
  tab.click("Travelers")
  for name in names { tab.click("Remove {name}") }
}

// Fills in a business traveler who leaves on Wednesday or Saturday, but doesn't save them.
pub fn fill_in_crew(tab: BrowserTab, name: Str = "Crew") {
  tab.click("Travelers")
  tab.click("Add a traveler")
  tab.type("Name", name)
  tab.type("Purpose", "business")
  for day in ["Wednesday", "Saturday"] { tab.click("Leave on {day}") }
  tab.type("Min. nights", "2")
  tab.type("Max. nights", "3")
  tab.type("Days ahead", "10")
  tab.type("Passengers a trip", "3")
}

pub fn approve(tab: BrowserTab, reason: Str) {
  tab.click("Open the approval record")
  tab.type("Approved by", "Ada")
  tab.type("Reason for approving it anyway", reason)
  tab.click("Approve and put on sale")
}

pub fn edit_fare(tab: BrowserTab, code: Str, field: Str, typed: Str) {
  tab.click("Edit {code}")
  tab.type(field, typed)
  tab.click("Save fare")
}

// This is how the last build that saved no travelers showed the record on its desk.
pub const older_record: Str = embed "older/record.txt"

pub fn record_of(tab: BrowserTab) -> Text {
  tab.click("Records")
  tab.click("Open record 1, SUNNY")
  sections = tab.texts(css(".record > *"))
  tab.click("Close")
  sections.map(section => "{section}\n").join("")
}
