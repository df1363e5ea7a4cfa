// These are about the page as a whole. Each screen's own tests are beside it, in views/.
import test_tabs { BrowserTab, css, open_tab }
import ./views/helpers {
  approve, approve_with_no_reason, clear, edit_traveler, fence, net, start_signing, verdict,
  wait_days,
}

with test_tabs

test "README.md's example runs as shown, in every month" {
  set_time_limit(120s)
  wait_days(each(0..12) * 31)
  tab = open_tab("/")
  expect verdict(tab) == ["Needs a reason", "Business travelers would buy this fare"]
  tab.click("Must stay a Saturday night")
  expect verdict(tab) == ["Needs a reason", "Business travelers would buy this fare"]
  tab.click("Leave on Monday")
  expect verdict(tab) == clear and net(tab).starts_with("Net gain")
  approve_with_no_reason(tab)
  expect tab.texts(css(".record .stamp")) == ["Approved"]
  tab.click("Close")
  tab.click("Existing fares")
  expect tab.texts(css("tbody tr:has([aria-label='Edit SUNNY']) .badge")) == ["Approved"]
}

test "random use never panics" {
  set_time_limit(120s)
  open_tab("/").run_random_steps(120)
}

test "every screen fits a phone" {
  tab = open_tab("/")
  tab.resize(360, 740)
  tab.click("Add blackout dates")
  for screen in ["Proposal", "Existing fares", "Travelers", "Records"] {
    tab.click(screen)
    expect not tab.overflows_horizontally(css("html, [role=tablist]"))
  }
}

// Whether the screen's list, with each of its cells and buttons, is in sight with no scrolling
// sideways, and no cell's text spills out of it or is cut short.
fn expect_list_to_fit(tab: BrowserTab) {
  panel = tab.bounding_box(css("main .panel"))
  for part in tab.bounding_boxes(css("main .panel :is(th, td, button)")) {
    expect panel.x <= part.x and part.x + part.width <= panel.x + panel.width
  }

  expect not tab.overflows_horizontally(css("html, main .panel :is(td, :has(> table))"))
}

test "a fare with several restrictions and a long note is listed in full on a laptop" {
  set_time_limit(120s)
  tab = open_tab("/")
  tab.resize(each(1024, 1280), 800)
  fence(tab)
  tab.click("Add blackout dates")
  start_signing(tab)
  tab.type("Note (optional)", "It matches a rival's summer fares. ".repeat(9).first_bytes(300))
  tab.click("Approve and put on sale")
  tab.click("Close")
  expect tab.texts(css("tbody td"))[5].size == 300
  expect_list_to_fit(tab)
  tab.click("Existing fares")
  expect tab.count(css("tbody tr")) == 7
  expect_list_to_fit(tab)
}

// Each field is filled to its limit, with words, or with the widest letter and nowhere to break.
test "the longest of everything is listed in full, from 360 pixels up" {
  set_time_limit(120s)
  filler = each("Wide words ", "W").repeat(500)
  tab = open_tab("/")
  tab.type("Code", "WWWWWWWW")
  tab.type("Name", filler.first_bytes(40))
  tab.type("Price, $", "99998.99")
  tab.type("Season ends", "2028-05-31")
  tab.type("Refund terms", "less_fee")
  tab.type("Fee, $", "99998.98")
  for label in ["Must stay a Saturday night", "Leave on Wednesday", "Return on Thursday"] {
    tab.click(label)
  }

  for _ in 0..4 { tab.click("Add blackout dates") }
  approve(tab, filler.first_bytes(500), by: filler.first_bytes(60))
  tab.click("Close")

  // An edit gives the fare the longest mark.
  tab.click("Existing fares")
  tab.click("Edit WWWWWWWW")
  tab.type("Days ahead", "8")
  tab.click("Save fare")
  expect tab.texts(css("tbody .badge")) == ["Changed since approval"]
  edit_traveler(tab, "Student", "Limit each, $", "99998.99")
  edit_traveler(tab, "Student", "Name", filler.first_bytes(100))

  // The layout changes just after 768 pixels, and at 1024.
  for screen in ["Existing fares", "Travelers", "Records"] {
    tab.click(screen)
    expect tab.has_text(css("tbody"), "$99,998.99")
    for width in [360, 768, 769, 820, 1023, 1024, 1100, 1280, 1920] {
      tab.resize(width, 800)
      expect_list_to_fit(tab)
    }
  }

  // A traveler's name has no limit, and it's also in the proposal's results and its record.
  tab.resize(360, 800)
  tab.click("Proposal")
  tab.type("Price, $", "289")
  tab.click("Open the approval record")
  expect not tab.overflows_horizontally(css("html, .sheet-body"))
}
