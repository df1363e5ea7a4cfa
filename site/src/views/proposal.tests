import json
import test_tabs { BrowserTab, css, open_tab, wait }
import ../rules/days { every_day }
import ../rules/desk { Desk }
import ../rules/fares { Usd }
import ../rules/helpers { march, named, one_way, span }
import ../rules/roster { Roster, first_roster }
import ../rules/travelers { Traveler }
import ./helpers as page_steps { reason_field, start_signing, trips_taken, wait_until_march_31 }

with test_tabs

type Step = type_a_name | load_the_sample | start_from_stay | undo_newest | undo_oldest
type Steps = List<Step> where it.size <= 6

// The pause keeps two presses in the same place from being taken for a double click.
fn press_toast(tab: BrowserTab, place: Str) {
  button = css(".toasts > :{place}-child button:first-of-type")
  if tab.count(button) > 0 { tab.click(button) }
  wait(500ms)
}

// With no price, the form isn't searched at each step.
fn type_a_name(tab: BrowserTab, name: Str) {
  tab.type("Price, $", "")
  tab.type("Name", name)
}

test "however the form is filled in and undone, what was typed can be had back" (steps: Steps) {
  set_time_limit(120s)
  tab = open_tab("/")
  type_a_name(tab, "First")
  var wanted: List<Text> = ["First"]
  for at, step in steps {
    match step {
      :type_a_name => {
        typed_over = tab.value("Name")
        wanted = wanted.filter(name => name != typed_over) + ["Name {at}"]
        type_a_name(tab, "Name {at}")
      }
      :load_the_sample => tab.click("Load the sample")
      :start_from_stay => {
        tab.click("Existing fares")
        tab.click("Start a proposal from STAY")
      }
      :undo_newest => press_toast(tab, "first")
      :undo_oldest => press_toast(tab, "last")
    }
  }

  var seen: List<Text> = [tab.value("Name")]
  for _ in 0..tab.count(css(".toasts > *")) {
    press_toast(tab, "last")
    seen.push(tab.value("Name"))
  }

  expect wanted.filter(name => not seen.has(name)) == []
}

test "loading the sample twice doesn't lose the proposal that it replaced" {
  tab = open_tab("/")
  tab.type("Name", "Mine")
  tab.double_click("Load the sample")
  tab.click("Undo")
  expect tab.value("Name") == "Mine"
}

test "Undo doesn't lose what was typed after the form was filled in" {
  tab = open_tab("/")
  type_a_name(tab, "First")
  tab.click("Load the sample")
  type_a_name(tab, "Second")
  tab.click("Undo")
  expect tab.value("Name") == "First"
  wait(1s)
  tab.click("Redo")
  expect tab.value("Name") == "Second"
}

test "a half-filled form outlasts a reload" {
  tab = open_tab("/")
  tab.type("Price, $", "")
  tab.click("Return on Sunday")
  tab.reload()
  expect tab.texts(css(".unfinished p")) == ["Enter a price from $0.01 to $99,999."]
  expect tab.is_visible("Finish the form to try this fare") and tab.count(css(".mistake")) == 0
  expect tab.attribute("Return on Sunday", "aria-pressed") == "false"
}

test "a tab's proposal outlasts a reload, though another tab has been typed in" {
  (first, second) = (open_tab("/"), open_tab("/"))
  first.type("Name", "Mine")
  second.type("Name", "Other")
  first.reload()
  expect first.value("Name") == "Mine"
}

fn make_proposal(tab: BrowserTab, name: Str, price: Str) {
  tab.type("Name", name)
  tab.type("Price, $", price)
}

fn proposal_in(tab: BrowserTab) -> Text { "{tab.value("Name")} at ${tab.value("Price, $")}" }

test "a tab that hasn't been typed in keeps its proposal too, and reloading it isn't a change" {
  closed = open_tab("/")
  make_proposal(closed, "Monday", "311")
  closed.close()
  (first, second) = (open_tab("/"), open_tab("/"))
  make_proposal(second, "Variant", "250")
  first.reload()
  second.reload()
  expect proposal_in(first) == "Monday at $311" and proposal_in(second) == "Variant at $250"
  first.reload()
  expect proposal_in(open_tab("/")) == "Variant at $250"
}

type TabStep = type_in(Int) | reload(Int) | open_anew(Int)

const tab_steps: List<TabStep> = [
  :type_in(0), :type_in(1), :reload(0), :reload(1), :open_anew(0), :open_anew(1),
]

test "only typing in a tab changes its proposal, and a new tab starts from the last that was typed" {
  set_time_limit(120s)
  steps: List<TabStep> = [
    :type_in(0),
    tab_steps[each(0..6)],
    tab_steps[each(0..6)],
    :reload(0),
    :reload(1),
  ]
  var tabs = [open_tab("/"), open_tab("/")], latest = "Beach Escape"
  var shown: List<Text> = [latest, latest]
  for at, step in steps {
    match step {
      :type_in(which) => {
        latest = "Name {at}"
        type_a_name(tabs[which], latest)
        shown[which] = latest
      }
      :reload(which) => tabs[which].reload()
      :open_anew(which) => {
        tabs[which].close()
        tabs[which] = open_tab("/")
        shown[which] = latest
      }
    }

    expect tabs.map(tab => tab.value("Name")) == shown
  }

  expect open_tab("/").value("Name") == latest
}

test "a tab keeps the sample that it opened on, though a new tab gets the next month's" {
  wait_until_march_31()
  tab = open_tab("/")
  wait(16h)
  tab.reload()
  expect tab.value("Season starts") == "2027-06-01"
  expect open_tab("/").value("Season starts") == "2027-07-01"
}

fn type_reason(tab: BrowserTab, reason: Str) {
  tab.click("Open the approval record")
  tab.type(reason_field(), reason)
  tab.click("Back to the form")
}

fn typed_reason(tab: BrowserTab) -> Text {
  tab.click("Open the approval record")
  typed = tab.value(reason_field())
  tab.click("Back to the form")
  typed
}

test "a reason stays through an edit, goes with a fresh form, and comes back with Undo" {
  tab = open_tab("/")
  type_reason(tab, "Matches a rival")
  tab.type("Price, $", "299")
  expect typed_reason(tab) == "Matches a rival"
  tab.click("Existing fares")
  tab.click("Start a proposal from MAIN")
  expect typed_reason(tab) == ""
  tab.click("Undo")
  expect tab.value("Code") == "SUNNY" and tab.value("Price, $") == "299"
  expect typed_reason(tab) == "Matches a rival"
}

test "loading the sample over itself still empties the reason, and that can be undone" {
  tab = open_tab("/")
  type_reason(tab, "Matches a rival")
  tab.click("Load the sample")
  expect typed_reason(tab) == ""
  tab.click("Undo")
  expect typed_reason(tab) == "Matches a rival"
}

type FormStep =
  | give_a_reason
  | edit_the_price
  | follow_advice
  | sign
  | load_the_sample
  | start_from_stay
  | undo_newest
  | undo_oldest

// A form is given its name and its reason together, so its name says which reason is its own.
fn give_a_reason(tab: BrowserTab, number: Int) {
  tab.type("Name", "Form {number}")
  type_reason(tab, "For Form {number}")
}

fn own_reason(tab: BrowserTab) -> Text {
  name = tab.value("Name")
  if name.starts_with("Form") { "For {name}" } else { "" }
}

fn sign_with_own_reason(tab: BrowserTab, code: Str) {
  own = own_reason(tab)
  if own.is_empty() { return }
  tab.type("Code", code)
  start_signing(tab)
  tab.click("Approve and put on sale")
  expect tab.texts(css(".signature")) == ["Approved by Ada on Mar 1, 2027. “{own}”"]
  tab.click("Close")
  tab.click("Proposal")
}

test "whichever two steps follow a reason, a form has the one that was typed for it, and no other" {
  set_time_limit(120s)
  first = FormStep.all[each(0..8)]
  steps = FormStep.all.flat_map(second => [FormStep.give_a_reason, first, second])
  tab = open_tab("/")
  for at, step in steps {
    match step {
      :give_a_reason => give_a_reason(tab, at)
      :edit_the_price => tab.type("Price, $", "{at + 1}")
      :follow_advice => if tab.count(css(".advice")) > 0 {
        tab.click(css(".advice button:first-of-type"))
      }
      :sign => sign_with_own_reason(tab, "{at}")
      :load_the_sample => tab.click("Load the sample")
      :start_from_stay => {
        tab.click("Existing fares")
        tab.click("Start a proposal from STAY")
      }
      :undo_newest => press_toast(tab, "first")
      :undo_oldest => press_toast(tab, "last")
    }

    // Signing leaves no price, and a record can't be opened without one.
    if tab.value("Price, $") == "" { tab.type("Price, $", "9") }
    expect typed_reason(tab) == own_reason(tab)
  }
}

test "a year with no restrictions, against many one-way fares, is tried in full" {
  set_time_limit(120s)
  tab = open_tab("/")
  tab.click("Existing fares")
  for number in 1..=6 {
    tab.click("Add a fare")
    tab.type("Ticket", "one_way")
    tab.type("Code", "OW{number}")
    tab.type("Price, $", "{200 + number}")
    tab.type("Season ends", "2028-02-29")
    tab.click("Save fare")
  }

  tab.click("Proposal")
  for field in ["Days ahead", "Min. nights", "Max. nights"] { tab.type(field, "") }
  tab.type("Season starts", "2027-03-01")
  tab.type("Season ends", "2028-02-29")
  expect tab.texts(css(".tried"))
    == ["Tried 67,161 pairs of departure and return dates. The fare allows 67,161."]
  expect tab.count(css(".rival")) == 4 + 8 * 8
}

// A year with no restrictions, against 20 one-way fares, which make 400 pairs.
fn open_crowded_year(roster: Roster = first_roster) -> BrowserTab {
  var crowded = Desk("Here ⇄ There")
  crowded.roster = roster
  for number in 1..=20 {
    fare = Fare { ..one_way("OW{number}", Usd.units(20_000 + number)), season: span(1, 366) }
    crowded.add(fare, march(1)) catch _ { panic("each is usable, and has its own code") }
  }

  tab = open_tab("/")
  for field in ["Days ahead", "Min. nights", "Max. nights"] { tab.type(field, "") }
  tab.type("Season starts", "2027-03-01")
  tab.type("Season ends", "2028-02-29")
  tab.store(:local, "desk", json.encode(crowded))
  expect tab.count(css(".rival")) == 400
  tab
}

test "a code and a name are typed in good time, against a crowded year" {
  set_time_limit(30s)
  tab = open_crowded_year()
  tab.type("Name", "The longest name that the field can hold")
  tab.type("Code", "longcode")
  expect tab.texts(css(".finding"))[399].starts_with("LONGCODE is $111.40 less on 67,161 pairs")
}

// test/typing.sh profiles this, to see what each step ran.
test "words are typed in each field that takes them, and then a price" {
  set_time_limit(120s)
  tab = open_crowded_year()
  tab.type("Name", "Words")
  expect tab.value("Name") == "Words"
  tab.type("Code", "WORDS")
  expect tab.texts(css(".stub dt"))[0] == "WORDS"
  tab.click("Open the approval record")
  expect tab.texts(css(".record h2")) == ["WORDS · Words · $289"]
  tab.type("Approved by", "Words")
  expect tab.value("Approved by") == "Words"
  tab.type(reason_field(), "Words")
  tab.click("Back to the form")
  tab.type("Price, $", "299")
  expect tab.texts(css(".stub dd"))[0] == "$299"
}

test "20 travelers who take every trip of a crowded year are tried in full" {
  set_time_limit(120s)
  anyone = Traveler {
    ..named("Student"),
    leaves: every_day,
    min_nights: 0,
    max_nights: 30,
    days_ahead: 0,
    passengers: 999,
  }

  everyone = List.filled_by(20, at => Traveler {
    ..anyone,
    name: "{at}",
    purpose: if at < 10 { :business } else { :vacation },
  })

  tab = open_crowded_year(roster: Roster.of(everyone))
  tab.type("Name", "Words")
  tab.type("Code", "WORDS")
  tab.type("Price, $", "9")

  // Each has 10,881 trips, and would have paid $400.02.
  expect trips_taken(tab) == ["108810", "108810"]
  expect tab.texts(css(".money .net")) == ["Net loss of $85,008,678,627.60"]
}
