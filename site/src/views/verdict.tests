// The sample's fares end on February 29, 2028, apart from HOP, which ends sooner.
import test_tabs { BrowserTab, css, open_tab }
import ./helpers {
  approve_with_no_reason, asks_for_a_reason, clear, edit_season, edit_traveler, net, notes,
  open_fenced, type_season, verdict,
}

with test_tabs

const unspanned: List<Text> = ["Needs a reason", "Existing fares don't span this season"]

fn warning(days: Int) -> Text {
  "From today on, {days} days of this season are in no existing fare's season. "
    + "The first is Mar 1, 2028. The figures assume that nothing else is on sale then."
}

fn open_late() -> BrowserTab {
  tab = open_fenced()
  type_season(tab, "2028-02-01", "2028-04-30")
  tab
}

test "a fare that only gains because the existing fares run out takes a reason" {
  tab = open_late()
  edit_traveler(tab, "Weekend couple", "Limit each, $", "455")
  expect verdict(tab) == unspanned
  expect notes(tab) == [warning(61)] and net(tab) == "Net gain of $108,712"
  approve_with_no_reason(tab)
  expect tab.texts(css(".refusal")) == [asks_for_a_reason]
  tab.click("Back to the form")
  for code in ["FLEX", "BIZ", "MAIN", "STAY", "HALF"] {
    edit_season(tab, code, "2027-06-01", "2028-04-30")
  }

  expect verdict(tab) == ["Needs a reason", "This fare loses money"]
  expect net(tab) == "Net loss of $30,308"
  expect notes(tab) == [
    "This fare loses money: it gives up more on those who trade down than new passengers bring.",
  ]
}

test "one day past the existing fares takes a reason, but days that have passed don't" {
  tab = open_late()
  tab.type("Season ends", "2028-02-29")
  expect verdict(tab) == clear and net(tab) == "Net gain of $19,920"
  tab.type("Season ends", "2028-03-01")
  expect verdict(tab) == unspanned and net(tab) == "Net gain of $21,076"
  expect notes(tab) == [
    "From today on, 1 day of this season is in no existing fare's season. That's Mar 1, 2028. "
      + "The figures assume that nothing else is on sale then.",
  ]
  type_season(tab, "2027-02-01", "2027-05-31")
  expect verdict(tab) == clear and net(tab) == "Net gain of $56,236"
}

test "a midweek one-way fare spans every day of its season, and with no fares nothing has to" {
  tab = open_late()
  edit_season(tab, "HOP", "2028-04-01", "2028-04-30")
  expect verdict(tab) == unspanned
  expect notes(tab) == [warning(31)] and net(tab) == "Net gain of $130,896"
  edit_season(tab, "HOP", "2028-03-01", "2028-04-30")
  expect verdict(tab) == clear and net(tab) == "Net gain of $114,712"
  tab.click("Existing fares")
  for code in tab.texts(css("tbody code")) { tab.click("Withdraw {code}") }
  expect verdict(tab) == clear and net(tab) == "Net gain of $164,152"
}

test "the days are given under a graver headline too, but a blocked fare is just blocked" {
  tab = open_tab("/")
  type_season(tab, "2028-02-01", "2028-04-30")
  expect verdict(tab) == ["Needs a reason", "Business travelers would buy this fare"]
  expect notes(tab).last() == warning(61)
  tab.click("Open the approval record")
  expect tab.texts(css(".summary li")).has(warning(61))
  tab.click("Back to the form")
  tab.type("Min. nights", "31")
  expect verdict(tab) == ["Blocked", "No trip can use this fare"]
  tab.click("Open the approval record")
  expect not tab.has_text(css("body"), "no existing fare's season")
}
