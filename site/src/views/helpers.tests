// Shared by the page's tests, whose figures were worked out apart from this program. The simulated
// clock starts on Monday, March 1, 2027, so the sample proposal's season is June 1 to August 31.
import json
import test_tabs { BrowserTab, css, open_tab, wait }
import ../rules/fares { Fare }
import ../rules/helpers { march }
import ../samples

// The sample's fares and a record, as they were saved by the last build that saved no travelers.
const no_travelers_desk: Str = embed "earlier_builds/no_travelers_desk.json"

pub fn open_no_travelers_desk() -> BrowserTab {
  tab = open_tab("/")
  tab.store(:local, "desk", no_travelers_desk)
  tab.reload()
  tab
}

// Starts from the sample's fares, and a record of this one that kept neither findings nor
// travelers.
pub fn open_with_bare_record(fare: Fare) -> BrowserTab {
  existing = json.encode(samples.desk(march(1)).fares)
  saved = `{"route":"","fares":FARES,"approvals":[{"route":"","fare":SIGNED,"existing":FARES,`
    + `"signature":{"by":"Ada","reason":"","on":20878}}]}`
  tab = open_tab("/")
  tab.store(:local, "desk", saved.replace("SIGNED", json.encode(fare)).replace("FARES", existing))
  tab
}

// A wait that comes before any tab has been opened is counted twice.
pub fn wait_days(count: Int) {
  open_tab("/").close()
  wait(24h * count)
}

pub fn wait_until_march_31() { wait_days(30) }

// Gives the sample proposal a Saturday night, and no Monday departures.
pub fn fence(tab: BrowserTab) {
  tab.click("Must stay a Saturday night")
  tab.click("Leave on Monday")
}

// Opens the page on the sample proposal, fenced, which leaves it no finding.
pub fn open_fenced() -> BrowserTab {
  tab = open_tab("/")
  fence(tab)
  tab
}

// The stamp and the headline. It goes to the Proposal screen, if another is showing.
pub fn verdict(tab: BrowserTab) -> List<Text> {
  if tab.count(css(".proposal")) == 0 { tab.click("Proposal") }
  tab.texts(css(".verdict .stamp")) + tab.texts(css(".verdict h2"))
}

pub const clear: List<Text> = ["Clear", "Only vacationers in the sample would buy this fare"]

pub fn notes(tab: BrowserTab) -> List<Text> { tab.texts(css(".notes li")) }

pub fn net(tab: BrowserTab) -> Text { tab.texts(css(".money .net")).join("") }

// The vacation trips that the proposal takes, and then the business trips.
pub fn trips_taken(tab: BrowserTab) -> List<Text> { tab.texts(css(".gauge strong")) }

pub fn type_season(tab: BrowserTab, first: Str, last: Str) {
  tab.type("Season starts", first)
  tab.type("Season ends", last)
}

pub fn edit_season(tab: BrowserTab, code: Str, first: Str, last: Str) {
  tab.click("Existing fares")
  tab.click("Edit {code}")
  type_season(tab, first, last)
  tab.click("Save fare")
}

pub fn edit_traveler(tab: BrowserTab, name: Str, field: Str, typed: Str) {
  tab.click("Travelers")
  tab.click("Edit {name}")
  tab.type(field, typed)
  tab.click("Save traveler")
}

pub fn remove_travelers(tab: BrowserTab, names: [Str]) {
  tab.click("Travelers")
  for name in names { tab.click("Remove {name}") }
}

// Fills in a business traveler who leaves on Wednesday or Saturday, but doesn't save them.
pub fn fill_in_crew(tab: BrowserTab, name: Str = "Crew") {
  tab.click("Travelers")
  tab.click("Add a traveler")
  tab.type("Name", name)
  tab.type("Purpose", "business")
  for day in ["Wednesday", "Saturday"] { tab.click("Leave on {day}") }
  tab.type("Min. nights", "2")
  tab.type("Max. nights", "3")
  tab.type("Days ahead", "10")
  tab.type("Passengers a trip", "3")
}

// Opens the proposal's record, and types the signer's name.
pub fn start_signing(tab: BrowserTab, by: Str = "Ada") {
  tab.click("Open the approval record")
  tab.type("Approved by", by)
}

pub fn approve(tab: BrowserTab, reason: Str, by: Str = "Ada") {
  start_signing(tab, by: by)
  tab.type("Reason for approving it anyway", reason)
  tab.click("Approve and put on sale")
}

pub fn approve_with_no_reason(tab: BrowserTab) {
  start_signing(tab)
  tab.click("Approve and put on sale")
}

pub const asks_for_a_reason = "Say why it should be approved in spite of the findings."

// The field is labeled as a note when the fare is clear.
pub fn reason_field() -> Text { css(".sheet-foot .grow input") }

pub fn edit_fare(tab: BrowserTab, code: Str, field: Str, typed: Str) {
  tab.click("Edit {code}")
  tab.type(field, typed)
  tab.click("Save fare")
}

// This is how the last build that saved no travelers showed the record on its desk.
pub const no_travelers_record: Str = embed "earlier_builds/no_travelers_record.txt"

pub fn record_of(tab: BrowserTab) -> Text {
  tab.click("Records")
  tab.click("Open record 1, SUNNY")
  sections = tab.texts(css(".record > *"))
  tab.click("Close")
  sections.map(section => "{section}\n").join("")
}
