import test_tabs { BrowserTab, css, open_tab, wait }

with test_tabs

fn add_blackouts(tab: BrowserTab, spans: [(Str, Str)]) {
  for at, (first, last) in spans {
    tab.click("Add blackout dates")
    tab.type("Blackout {at + 1} starts", first)
    tab.type("Blackout {at + 1} ends", last)
  }
}

const july_and_august: List<(Str, Str)> = [
  ("2027-07-02", "2027-07-05"), ("2027-08-13", "2027-08-15"),
]

// The first and last day of each blackout in the form.
fn blackout_days(tab: BrowserTab) -> List<Text> {
  var days = List<Text>()
  for number in 1..=tab.count(css(".blackout")) {
    for end in ["starts", "ends"] { days.push(tab.value("Blackout {number} {end}")) }
  }

  days
}

// The pointer stays where it is, whatever the first click puts under it.
fn click_twice(tab: BrowserTab, target: Str, pause: Duration) {
  tab.hover(target)
  tab.pointer_down()
  tab.pointer_up()
  wait(pause)
  tab.pointer_down()
  tab.pointer_up()
}

test "a double click removes one of the proposal's blackouts, and a later click the next" {
  tab = open_tab("/")
  add_blackouts(tab, july_and_august)
  click_twice(tab, "Remove blackout 1", each(60ms, 150ms, 300ms))
  expect blackout_days(tab) == ["2027-08-13", "2027-08-15"]
  if each(false, true) { tab.reload() }
  expect blackout_days(tab) == ["2027-08-13", "2027-08-15"]
  wait(2s)
  tab.click("Remove blackout 1")
  expect blackout_days(tab) == []
}

test "a double click removes one of an existing fare's blackouts" {
  tab = open_tab("/")
  tab.click("Existing fares")
  tab.click("Edit MAIN")
  add_blackouts(tab, july_and_august)
  click_twice(tab, "Remove blackout 1", each(60ms, 150ms, 300ms))
  tab.click("Save fare")
  expect tab.texts(css("tbody tr:has([aria-label='Edit MAIN']) td"))[5]
    == "Book 14 days ahead · At least 2 nights · No flights Aug 13 – Aug 15, 2027"
}
