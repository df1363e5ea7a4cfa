import test_tabs { BrowserTab, css, open_tab, role, wait }
import ./helpers {
  approve, approve_with_no_reason, edit_fare, edit_traveler, fill_in_crew, open_fenced, record_of,
  remove_travelers,
}

with test_tabs

test "an approval opens its signed record, which outlasts a reload" {
  tab = open_tab("/")
  tab.click("Records")
  expect tab.has_text(css("main"), "Nothing has been approved yet.")
  tab.click("Proposal")
  approve(tab, "Matches a rival")
  expect tab.texts(css(".signature")) == ["Approved by Ada on Mar 1, 2027. “Matches a rival”"]
  tab.reload()
  expect tab.value("Code") == "" and tab.value("Season starts") == "2027-06-01"
  tab.click("Records")
  expect tab.texts(css("tbody td"))
    == ["SUNNY", "Beach Escape", "$289", "Mar 1, 2027", "Ada", "Matches a rival", "Unchanged"]
}

test "the next proposal is compared with the approved fare, and the first record doesn't change" {
  tab = open_tab("/")
  approve(tab, "First")
  tab.click("Close")
  wait(24h)
  tab.click("Proposal")
  tab.type("Code", "LESS")
  tab.type("Price, $", "250")
  approve(tab, "Second")
  expect tab.texts(css(".undercut code"))[0] == "SUNNY"
  tab.click("Close")
  expect tab.texts(css("tbody button")) == ["LESS", "SUNNY"]
  tab.click("Open record 1, SUNNY")
  expect tab.has_text(role(:dialog), "as of Mar 1, 2027")
  expect tab.texts(css(".as-cheap code")) == ["HOP + HOP"]
  expect tab.texts(css(".summary li"))[1] == "It would take 98 of the 242 sample business trips."
}

test "a signed record keeps its route" {
  tab = open_tab("/")
  approve(tab, "Matches a rival")
  tab.click("Close")
  tab.click("Existing fares")
  tab.type("Route", "Boston to Miami")
  tab.click("Records")
  tab.click("Open record 1, SUNNY")
  expect tab.texts(css(".record hgroup p"))[0]
    == "Approval record · Chicago ⇄ San Diego · as of Mar 1, 2027"
}

type Later =
  | rename_the_route
  | edit_the_fare
  | edit_a_rival
  | withdraw_a_rival
  | add_a_traveler
  | edit_a_traveler
  | remove_a_traveler
  | let_a_day_pass
  | sign_another
  | withdraw_the_fare
  | reload

fn make(tab: BrowserTab, change: Later) {
  tab.click("Existing fares")
  match change {
    :rename_the_route => tab.type("Route", "Boston to Miami")
    :edit_the_fare => {
      edit_fare(tab, "SUNNY", "Name", "Renamed")
      edit_fare(tab, "SUNNY", "Price, $", "700")
    }
    :edit_a_rival => edit_fare(tab, "MAIN", "Price, $", "100")
    :withdraw_a_rival => tab.click("Withdraw STAY")
    :add_a_traveler => {
      fill_in_crew(tab)
      tab.click("Save traveler")
    }
    :edit_a_traveler => edit_traveler(tab, "Family", "Limit each, $", "100")
    :remove_a_traveler => remove_travelers(tab, ["Student"])
    :let_a_day_pass => wait(24h)
    :sign_another => {
      tab.click("Proposal")
      tab.type("Code", "NEXT")
      tab.type("Price, $", "250")
      approve(tab, "Another", by: "Bo")
      tab.click("Close")
    }
    :withdraw_the_fare => tab.click("Withdraw SUNNY")
    :reload => tab.reload()
  }

  tab.click("Records")
}

test "nothing that happens later changes a word of a signed record" {
  set_time_limit(120s)
  tab = open_tab("/")

  // The season has begun, so that a day's passing takes trips away.
  tab.type("Season starts", "2027-03-01")
  approve(tab, "Matches a rival")
  signed = tab.texts(css(".record"))
  tab.click("Close")
  listed = tab.texts(css("tbody td"))[..6]
  for change in Later.all {
    make(tab, change)
    expect tab.texts(css("tbody tr:last-child td"))[..6] == listed
    tab.click("Open record 1, SUNNY")
    expect tab.texts(css(".record")) == signed
    tab.click("Close")
  }
}

// Changing the kept fares stands in for a later version that would find something else in them.
test "a record's findings are as they were signed, whatever would be found now" {
  tab = open_tab("/")
  tab.type("Refund terms", "less_fee")
  tab.type("Fee, $", "289")
  approve(tab, "Matches a rival")
  signed = tab.texts(css(".summary, .contradictions"))
  expect signed[0].starts_with("Finding Business travelers would buy this fare.")
  expect signed[1].ends_with("the fee takes the whole $289.")
  saved = tab.stored(:local, "desk") else ""
  tab.store(:local, "desk", saved.replace(`"price":289`, `"price":999`))
  tab.reload()
  make(tab, :rename_the_route)
  tab.click("Open record 1, SUNNY")
  expect tab.texts(css(".undercut p")) == ["It undercuts no existing fare."]
  expect tab.texts(css(".summary, .contradictions")) == signed
}

// The marks of SUNNY among the existing fares, and of its record. No other fare has one.
fn marks(tab: BrowserTab) -> List<Text> {
  tab.click("Records")
  of_records = tab.texts(css("tbody .badge"))
  tab.click("Existing fares")
  of_fares = tab.texts(css("tbody .badge"))
  expect tab.count(css("tbody tr:has(.badge):not(:has([aria-label='Edit SUNNY']))")) == 0
  of_fares + of_records
}

fn switch_saturday_night(tab: BrowserTab) {
  tab.click("Edit SUNNY")
  tab.click("Must stay a Saturday night")
  tab.click("Save fare")
}

test "both lists show whether a fare still has the terms that were signed" {
  tab = open_fenced()
  expect tab.texts(css(".stamp")) == ["Clear"]
  approve_with_no_reason(tab)
  tab.click("Close")
  expect marks(tab) == ["Approved", "Unchanged"]
  edit_fare(tab, "SUNNY", "Name", "Renamed")
  expect marks(tab) == ["Approved", "Unchanged"]
  switch_saturday_night(tab)
  expect marks(tab) == ["Changed since approval", "Changed"]
  switch_saturday_night(tab)
  expect marks(tab) == ["Approved", "Unchanged"]
  tab.click("Withdraw SUNNY")
  expect marks(tab) == ["Withdrawn"]
  tab.click("Add a fare")
  tab.type("Code", "SUNNY")
  tab.type("Price, $", "250")
  tab.type("Season ends", "2027-08-31")
  tab.click("Save fare")
  expect marks(tab) == ["Changed since approval", "Changed"]
}

test "a mark follows another tab's edit" {
  (first, second) = (open_tab("/"), open_tab("/"))
  approve(first, "Matches a rival")
  first.click("Close")
  second.click("Existing fares")
  edit_fare(second, "SUNNY", "Price, $", "288.99")
  expect first.texts(css("tbody .badge")) == ["Changed"]
}

test "a record keeps the travelers and the money that it was signed with" {
  tab = open_tab("/")
  approve(tab, "Matches a rival")
  tab.click("Close")
  signed = record_of(tab)
  remove_travelers(tab, ["Consultant"])
  edit_traveler(tab, "Sales rep", "Passengers a trip", "50")
  tab.reload()
  expect record_of(tab) == signed
  tab.click("Open record 1, SUNNY")
  expect tab.texts(css(".record .switchers > div > p"))[1] == "Consultant · 24 of 24 business trips"
  expect tab.texts(css(".summary li")).last() == "Net loss of $15,487."
  listed = tab.texts(css(".record .travelers p"))
  expect listed.size == 10
  expect listed[1]
    == "Sales rep, on business. Leaves Monday to Wednesday, stays 1 or 2 nights and books 7 days ahead. 5 passengers a trip, with no limit."
  expect listed[7].ends_with("4 passengers a trip, with a limit of $350 each.")
}
