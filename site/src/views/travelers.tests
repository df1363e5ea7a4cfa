import test_tabs { BrowserTab, css, open_tab, wait }
import ./helpers { edit_traveler, fill_in_crew, remove_travelers }

with test_tabs

fn open_travelers() -> BrowserTab {
  tab = open_tab("/")
  tab.click("Travelers")
  tab
}

fn names(tab: BrowserTab) -> List<Text> { tab.texts(css("tbody td:first-child")) }

fn rows(tab: BrowserTab) -> List<Text> { tab.texts(css("tbody tr")) }

test "a new browser has the ten, with passengers, and limits on vacation" {
  tab = open_travelers()
  expect tab.texts(css("tbody td"))[..5] == [
    "Executive",
    "Business",
    "Leaves Monday to Thursday, stays 0 or 1 night and books 2 days ahead. Only buys refundable tickets.",
    "5",
    "None",
  ]
  expect rows(tab).size == 10
  expect rows(tab)[..5].all(row => row.contains(" Business ") and row.ends_with(". 5 None"))
  expect rows(tab)[5..].all(row => row.contains(" Vacation ") and row.ends_with(". 4 $350"))
}

test "each field of the form reaches the traveler, and outlasts a reload and an edit" {
  tab = open_travelers()
  fill_in_crew(tab)
  tab.click("Needs a refundable ticket")
  tab.type("Limit each, $", "$1,200.50")
  tab.click("Save traveler")
  tab.reload()
  edit_traveler(tab, "Crew", "Name", "Cabin crew")
  expect rows(tab)[10..] == [
    "Cabin crew Business Leaves on Wednesday or Saturday, stays 2 or 3 nights and books 10 days ahead. Only buys refundable tickets. 3 $1,200.50",
  ]
  edit_traveler(tab, "Cabin crew", "Limit each, $", "")
  expect rows(tab)[10].ends_with(" 3 None")
}

fn expect_refusal(tab: BrowserTab, why: Str) {
  saved = tab.stored(:local, "desk")
  tab.click("Save traveler")
  expect tab.texts(css(".refusal")) == ["{why}"] and tab.stored(:local, "desk") == saved
}

test "a traveler who breaks a rule is refused with the reason, and nothing changes" {
  (field, typed, why) = each(
    ("Name", " ", "Give the traveler a name."),
    ("Name", "student", "Another traveler has that name."),
    ("Min. nights", "4", "The shortest stay can't be longer than the longest."),
    ("Max. nights", "31", "The longest stay has to be a whole number of nights, from 0 to 30."),
    ("Passengers a trip", "1,000", "The passengers have to be a whole number, from 0 to 999."),
    ("Passengers a trip", "1000", "The passengers have to be a whole number, from 0 to 999."),
  )
  tab = open_travelers()
  before = rows(tab)
  fill_in_crew(tab)
  tab.type(field, typed)
  expect_refusal(tab, why)
  tab.click("Cancel")
  expect rows(tab) == before
}

test "several mistakes are refused together, in the order of the form" {
  tab = open_travelers()
  tab.click("Edit Student")
  tab.type("Min. nights", "31")
  tab.type("Days ahead", "366")
  tab.type("Passengers a trip", "999")
  tab.type("Limit each, $", "0")
  expect_refusal(
    tab,
    "The shortest stay has to be a whole number of nights, from 0 to 30. "
      + "The days booked ahead have to be a whole number, from 0 to 365. "
      + "Enter a limit from $0.01 to $99,999, or leave it blank.",
  )
}

test "a traveler needs a day to leave on, and the refusal goes once they have one" {
  tab = open_travelers()
  tab.click("Edit Student")
  tab.click("Leave on Tuesday")
  expect_refusal(tab, "Choose at least one day to leave on.")
  tab.click("Leave on Sunday")
  expect tab.count(css(".refusal")) == 0
}

test "a 21st traveler is refused, whether they're new or come back by Undo" {
  set_time_limit(120s)
  tab = open_travelers()
  tab.click("Remove Student")
  for number in 10..=20 {
    fill_in_crew(tab, name: "Crew {number}")
    tab.click("Save traveler")
  }

  tab.click("Undo")
  expect tab.has_text(css(".toasts"), "Student can't come back. There can be at most 20 travelers.")
  fill_in_crew(tab)
  expect_refusal(tab, "There can be at most 20 travelers.")
  expect names(tab).size == 20
}

test "the last business traveler can neither be removed nor made a vacationer" {
  tab = open_travelers()
  remove_travelers(tab, ["Executive", "Sales rep", "Consultant", "Conference speaker"])
  before = rows(tab)
  tab.click("Remove Field engineer")
  why = "There has to be at least one business traveler."
  expect tab.has_text(css(".toasts"), "Field engineer can't be removed. {why}")
  tab.click("Edit Field engineer")
  tab.type("Purpose", "vacation")
  expect_refusal(tab, why)
  tab.click("Cancel")
  expect rows(tab) == before and before.size == 6
}

test "Undo puts a traveler back in their place, unless their name has been used again" {
  tab = open_travelers()
  before = rows(tab)
  tab.click("Remove Consultant")
  expect rows(tab) == before[..2] + before[3..]
  tab.click("Undo")
  expect rows(tab) == before
  wait(1s)
  tab.click("Remove Consultant")
  edit_traveler(tab, "Student", "Name", "CONSULTANT")
  tab.click("Undo")
  expect tab.has_text(css(".toasts"), "Consultant can't come back. Another traveler has that name.")
  expect names(tab).size == 9
}

test "two tabs keep each other's changes, and an edit that was left open undoes neither" {
  (first, second) = (open_travelers(), open_travelers())
  first.click("Edit Family")
  first.type("Passengers a trip", "9")
  second.click("Remove Student")
  first.click("Save traveler")
  expect names(first).size == 9 and rows(second)[7].ends_with(" 9 $350")
  first.click("Edit Family")
  if each(false, true) {
    second.click("Remove Family")
  } else {
    edit_traveler(second, "Family", "Limit each, $", "400")
  }

  expect_refusal(
    first,
    "Another tab has changed or removed this traveler since they were opened here.",
  )
}
