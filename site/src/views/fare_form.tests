import test_tabs { BrowserTab, css, open_tab, wait }
import ./helpers { trips_taken }

with test_tabs

test "each field of the form reaches the fare, and a suggestion loses none of them" {
  tab = open_tab("/")
  tab.type("Price, $", "$1,180.50")
  tab.type("Season starts", "2027-06-07")
  tab.type("Season ends", "2027-08-20")
  tab.click("Leave on Sunday")
  tab.click("Return on Monday")
  tab.click("Add blackout dates")
  tab.type("Blackout 1 starts", "2027-07-02")
  tab.type("Blackout 1 ends", "2027-07-05")
  tab.type("Days ahead", "5")
  tab.type("Min. nights", "3")
  tab.type("Max. nights", "17")
  tab.type("Refund terms", "less_fee")
  tab.type("Fee, $", "40.25")
  opening = "Round trip · Jun 7 – Aug 20, 2027 · Out Mon–Sat; home Tue–Sun · Book 5 days ahead"
  ending = "No flights Jul 2 – Jul 5, 2027 · Refundable less $40.25"
  tab.click("Open the approval record")
  expect tab.texts(css(".record h2")) == ["SUNNY · Beach Escape · $1,180.50"]
  expect tab.texts(css(".record .terms")) == ["{opening} · 3 to 17 nights · {ending}"]
  tab.click("Back to the form")
  tab.type("Price, $", "280.05")
  tab.click(css(".advice b", text: "Require a Saturday night"))
  tab.click("Open the approval record")
  expect tab.texts(css(".record h2")) == ["SUNNY · Beach Escape · $280.05"]
  expect tab.texts(css(".record .terms"))
    == ["{opening} · 3 to 17 nights over a Saturday night · {ending}"]
}

test "a mistake in the form hides the results until it's mended" {
  tab = open_tab("/")
  tab.type("Max. nights", "3o")
  tab.type("Refund terms", "less_fee")
  expect tab.count(css(".verdict")) == 0
  expect tab.texts(css(".mistake")) == [
    "The maximum stay has to be a whole number of nights, up to 365.",
    "Enter a refund fee from $0.01 to $99,999.",
  ]
  tab.type("Max. nights", "30")
  tab.type("Refund terms", "nonrefundable")
  expect trips_taken(tab) == ["152", "98"]
}

test "several mistakes take the verdict's place, in the order of the form" {
  tab = open_tab("/")
  tab.type("Season ends", "2028-06-01")
  add_blackouts(tab, [("2027-06-01", "2027-05-31")])
  tab.type("Days ahead", "366")
  tab.type("Min. nights", "2.5")
  expect tab.count(css(".verdict")) == 0
  expect tab.texts(css(".unfinished p")) == [
    "A season can last at most 366 days.",
    "Give each blackout a first and a last day, in that order.",
    "The advance purchase has to be a whole number of days, up to 365.",
    "The minimum stay has to be a whole number of nights, up to 365.",
  ]
}

test "a long paste is cut short in a fare's code, its name and the route" {
  (screen, field, pasted, kept) = each(
    ("Proposal", "Code", "SUMMERSALE27", "SUMMERSA"),
    ("Proposal", "Name", "n".repeat(61), "n".repeat(40)),
    ("Existing fares", "Route", "r".repeat(61), "r".repeat(60)),
  )
  tab = open_tab("/")
  tab.click(screen)
  tab.type(field, "")
  tab.paste(field, pasted)
  expect tab.value(field) == kept
}

test "blackouts count, and the right one is removed" {
  tab = open_tab("/")
  tab.click("Add blackout dates")
  tab.click("Add blackout dates")
  tab.type("Blackout 2 starts", "2027-07-02")
  tab.type("Blackout 2 ends", "2027-07-05")
  tab.click("Remove blackout 1")
  expect tab.value("Blackout 1 starts") == "2027-07-02" and trips_taken(tab) == ["139", "89"]
}

fn add_blackouts(tab: BrowserTab, spans: [(Str, Str)]) {
  for at, (first, last) in spans {
    tab.click("Add blackout dates")
    tab.type("Blackout {at + 1} starts", first)
    tab.type("Blackout {at + 1} ends", last)
  }
}

const july_and_august: List<(Str, Str)> = [
  ("2027-07-02", "2027-07-05"), ("2027-08-13", "2027-08-15"),
]

// The first and last day of each blackout in the form.
fn blackout_days(tab: BrowserTab) -> List<Text> {
  var days = List<Text>()
  for number in 1..=tab.count(css(".blackout")) {
    for end in ["starts", "ends"] { days.push(tab.value("Blackout {number} {end}")) }
  }

  days
}

// The pointer stays where it is, whatever the first click puts under it.
fn click_twice(tab: BrowserTab, target: Str, pause: Duration) {
  tab.hover(target)
  tab.pointer_down()
  tab.pointer_up()
  wait(pause)
  tab.pointer_down()
  tab.pointer_up()
}

test "a double click removes one of the proposal's blackouts, and a later click the next" {
  set_time_limit(120s)
  tab = open_tab("/")
  add_blackouts(tab, july_and_august)
  click_twice(tab, "Remove blackout 1", each(60ms, 150ms, 300ms))
  expect blackout_days(tab) == ["2027-08-13", "2027-08-15"]
  if each(false, true) { tab.reload() }
  expect blackout_days(tab) == ["2027-08-13", "2027-08-15"]
  wait(2s)
  tab.click("Remove blackout 1")
  expect blackout_days(tab) == []
}

test "a double click removes one of an existing fare's blackouts" {
  set_time_limit(120s)
  tab = open_tab("/")
  tab.click("Existing fares")
  tab.click("Edit MAIN")
  add_blackouts(tab, july_and_august)
  click_twice(tab, "Remove blackout 1", each(60ms, 150ms, 300ms))
  tab.click("Save fare")
  expect tab.texts(css("tbody tr:has([aria-label='Edit MAIN']) td"))[5]
    == "Book 14 days ahead · At least 2 nights · No flights Aug 13 – Aug 15, 2027"
}

test "quick keys all count, and so does a quick click on another row" {
  set_time_limit(120s)
  tab = open_tab("/")
  add_blackouts(tab, july_and_august + july_and_august + july_and_august)
  for _ in 0..2 { tab.press_in("Remove blackout 1", "enter") }
  expect blackout_days(tab).size == 8
  expect not tab.bounding_box("Remove blackout 1").overlaps(tab.bounding_box("Remove blackout 3"))
  for number in [1, 3] { tab.click("Remove blackout {number}") }
  expect blackout_days(tab) == ["2027-08-13", "2027-08-15", "2027-07-02", "2027-07-05"]
}

// In each of these lists, pressing a row's button takes the row away, and the next one moves up.
table Listing         | rows: Str        | button: Str {
  blackouts           | ".blackout"      | "button"
  blackouts_of_a_fare | ".blackout"      | "button"
  causes_of_a_block   | ".deadlock"      | "button:first-of-type"
  suggestions         | ".advice button" | ""
  fares               | "tbody tr"       | "[aria-label^=Withdraw]"
  travelers           | "tbody tr"       | "[aria-label^=Remove]"
}

fn open_listing(listing: Listing, browser: Str) -> BrowserTab {
  tab = open_tab("/", browser: browser)
  if listing is :blackouts_of_a_fare | :fares { tab.click("Existing fares") }
  if listing == :blackouts_of_a_fare { tab.click("Edit MAIN") }
  if listing == :travelers { tab.click("Travelers") }

  // The first two are alike, as blackouts are when they've just been added.
  if listing is :blackouts | :blackouts_of_a_fare {
    add_blackouts(tab, july_and_august[..1] + july_and_august)
  }

  if listing == :causes_of_a_block {
    tab.type("Days ahead", "365")
    tab.type("Min. nights", "31")
  }

  tab
}

test "in every list that a click takes a row from, a double click does just what one click does" {
  set_time_limit(120s)
  (listing, row) = (Listing.all[each(0..6)], each(1, 2))
  target = css("{listing.rows}:nth-child({row} of {listing.rows}) {listing.button}")
  (once, twice) = (open_listing(listing, "once"), open_listing(listing, "twice"))
  before = once.screen()
  once.click(target)
  twice.double_click(target)
  expect once.screen() != before and twice.screen() == once.screen()
}
