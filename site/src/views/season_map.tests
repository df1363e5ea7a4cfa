import test_tabs { BrowserTab, css, open_tab }
import ./helpers { edit_traveler }

with test_tabs

const map = "Trips of the season. The arrow keys pick one."

fn drawn(tab: BrowserTab, selector: Str) -> Text { tab.attribute(css(selector), "d") else "" }

fn prices(tab: BrowserTab) -> List<Text> { tab.texts(css(".prices li")) }

test "the squares and the dots are where their trips are" {
  tab = open_tab("/")
  expect drawn(tab, "path.closed").count("M") == 183
    and drawn(tab, "path.no-saving").count("M") == 34

  // The first trip on two Midweek Hops leaves on June 1 for 7 nights. The top row is for 21 nights.
  expect drawn(tab, "path.no-saving").starts_with("M0.06 14.06")
  expect tab.texts(css(".legend li")) == [
    "Saves $40",
    "Saves $95",
    "Saves $166",
    "An existing fare is as cheap",
    "Not allowed",
    "Business would switch, booking as usual",
  ]
  tab.click("Must stay a Saturday night")

  // Only the field engineer is left, who first leaves on June 7 for 11 nights.
  leaks = drawn(tab, "path.leak:not(.halo)")
  expect leaks.count("M") == 11 and leaks.starts_with("M6.5 10.5")
}

test "the picked trip is priced for the day that it's booked" {
  tab = open_tab("/")
  expect tab.texts(css(".picked-trip")) == ["Mon Jun 7 to Thu Jun 10 · 3 nights, booked May 17"]
  expect prices(tab) == ["SUNNY $289", "MAIN $455", "HALF + HALF $530", "BIZ $640", "FLEX $920"]
  tab.type("Days booked ahead", "6")
  tab.press_in(map, "down")
  tab.press_in(map, "down")
  expect prices(tab)
    == ["Breaks the new fare's advance purchase and minimum stay", "BIZ $640", "FLEX $920"]
  expect drawn(tab, "path.closed").count("M") == 1793
}

test "a click picks the square under it" {
  tab = open_tab("/")
  tab.point_at(map, 30.5, 7.5)
  tab.pointer_down()
  tab.pointer_up()
  expect tab.texts(css(".picked-trip b")) == ["Thu Jul 1 to Thu Jul 15"]
}

test "the picked trip stays in a season that shrinks, and isn't priced once it's too late" {
  tab = open_tab("/")
  tab.type("Season starts", "2027-03-10")
  tab.type("Season ends", "2027-03-13")
  expect tab.texts(css(".picked-trip b")) == ["Sat Mar 13 to Sat Mar 13"]
  expect tab.is_visible("That booking date has passed.") and prices(tab).is_empty()
}

test "the axes name the right columns and rows" {
  tab = open_tab("/")
  expect tab.texts(css(".date-axis span"))
    == ["Jun 1", "Jun 15", "Jul 1", "Jul 15", "Aug 1", "Aug 15"]
  expect (tab.attribute(css(".date-axis span:nth-child(3)"), "style") else "").contains("32.6")
  tab.type("Min. nights", "20")
  expect tab.texts(css(".stay-axis span")) == ["14 nights", "21 nights", "28 nights"]
}

test "the dots follow the travelers and their limits, and the map grows to show a long stay" {
  tab = open_tab("/")
  tab.click("Must stay a Saturday night")
  edit_traveler(tab, "Field engineer", "Max. nights", "30")
  edit_traveler(tab, "Field engineer", "Min. nights", "30")
  tab.click("Proposal")

  // The engineer leaves on each of eight Mondays from June 7, and 30 nights is now the top row.
  leaks = drawn(tab, "path.leak:not(.halo)")
  expect leaks.count("M") == 8 and leaks.starts_with("M6.5 0.5")
  expect tab.texts(css(".stay-axis span")).last() == "28 nights"
  edit_traveler(tab, "Field engineer", "Limit each, $", "288.99")
  tab.click("Proposal")
  expect drawn(tab, "path.leak:not(.halo)") == ""
  expect tab.texts(css(".stay-axis span")).last() == "21 nights"
}
