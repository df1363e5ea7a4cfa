import test_tabs { BrowserTab, css, open_blank_tab, open_tab, wait }
import ./views/helpers {
  approve, clear, edit_traveler, fence, notes, remove_travelers, start_signing, trips_taken,
  verdict,
}

with test_tabs

test "the page opens on a fare that business travelers would buy" {
  tab = open_tab("/")
  expect verdict(tab) == ["Needs a reason", "Business travelers would buy this fare"]
  expect tab.texts(css(".tried"))
    == ["Tried 4,278 pairs of departure and return dates. The fare allows 2,204."]
  expect tab.texts(css(".gauge p")) == [
    "152 of 161 sample vacation trips would use it",
    "98 of 242 sample business trips would use it",
  ]
  expect notes(tab) == [
    "This fare loses money: it gives up more on those who trade down than new passengers bring.",
    "For trips in its season, it's better in every way than STAY.",
  ]
}

test "following the advice gives what it promised, and clears the fare" {
  tab = open_tab("/")
  expect tab.texts(css(".advice small")) == [
    "Leaves 139 vacation, 11 business",
    "Leaves 139 vacation, 25 business",
    "Leaves 152 vacation, 39 business",
  ]
  tab.click(css(".advice b", text: "Require a Saturday night"))
  expect tab.is_checked("Must stay a Saturday night") and trips_taken(tab) == ["139", "11"]
  tab.click(css(".advice b", text: "Close Monday departures"))
  expect tab.attribute("Leave on Monday", "aria-pressed") == "false"
  expect trips_taken(tab) == ["139", "0"] and verdict(tab) == clear
  expect tab.count(css(".advice")) == 0
}

test "contradictory restrictions block the fare until one is dropped" {
  tab = open_tab("/")
  for day in ["Wednesday", "Thursday", "Friday", "Saturday", "Sunday"] {
    tab.click("Leave on {day}")
  }

  tab.click("Must stay a Saturday night")
  tab.type("Max. nights", "4")
  expect verdict(tab) == ["Blocked", "No trip can use this fare"]
  expect tab.texts(css(".deadlock p")) == [
    "No trip in the season can at once leave Mon, Tue, last at most 4 nights and include a Saturday night.",
  ]
  tab.click("Allow all departure days")
  expect tab.texts(css(".stamp")) == ["Needs a reason"]
  expect notes(tab)[0]
    == "Monday, Tuesday and Sunday departures are allowed, but the other restrictions rule them all out."
}

test "a fare that's dearer than one with no restrictions is pointless" {
  tab = open_tab("/")
  tab.type("Price, $", "530")
  expect verdict(tab)[1] == "Existing fares make this one pointless"
  tab.type("Refund terms", "in_full")
  expect verdict(tab)[1] != "Existing fares make this one pointless"
}

test "a mistake in the form hides the results until it's mended" {
  tab = open_tab("/")
  tab.type("Max. nights", "3o")
  tab.type("Refund terms", "less_fee")
  expect tab.count(css(".verdict")) == 0
  expect tab.texts(css(".mistake")) == [
    "The maximum stay has to be a whole number of nights, up to 365.",
    "Enter a refund fee from $0.01 to $99,999.",
  ]
  tab.type("Max. nights", "30")
  tab.type("Refund terms", "nonrefundable")
  expect trips_taken(tab) == ["152", "98"]
}

test "blackouts count, and the right one is removed" {
  tab = open_tab("/")
  tab.click("Add blackout dates")
  tab.click("Add blackout dates")
  tab.type("Blackout 2 starts", "2027-07-02")
  tab.type("Blackout 2 ends", "2027-07-05")
  tab.click("Remove blackout 1")
  expect tab.value("Blackout 1 starts") == "2027-07-02" and trips_taken(tab) == ["139", "89"]
}

test "each field of the form reaches the fare, and a suggestion loses none of them" {
  tab = open_tab("/")
  tab.type("Price, $", "$1,180.50")
  tab.type("Season starts", "2027-06-07")
  tab.type("Season ends", "2027-08-20")
  tab.click("Leave on Sunday")
  tab.click("Return on Monday")
  tab.click("Add blackout dates")
  tab.type("Blackout 1 starts", "2027-07-02")
  tab.type("Blackout 1 ends", "2027-07-05")
  tab.type("Days ahead", "5")
  tab.type("Min. nights", "3")
  tab.type("Max. nights", "17")
  tab.type("Refund terms", "less_fee")
  tab.type("Fee, $", "40.25")
  opening = "Round trip · Jun 7 – Aug 20, 2027 · Out Mon–Sat; home Tue–Sun · Book 5 days ahead"
  ending = "No flights Jul 2 – Jul 5, 2027 · Refundable less $40.25"
  tab.click("Open the approval record")
  expect tab.texts(css(".record h2")) == ["SUNNY · Beach Escape · $1,180.50"]
  expect tab.texts(css(".record .terms")) == ["{opening} · 3 to 17 nights · {ending}"]
  tab.click("Back to the form")
  tab.type("Price, $", "280.05")
  tab.click(css(".advice b", text: "Require a Saturday night"))
  tab.click("Open the approval record")
  expect tab.texts(css(".record h2")) == ["SUNNY · Beach Escape · $280.05"]
  expect tab.texts(css(".record .terms"))
    == ["{opening} · 3 to 17 nights over a Saturday night · {ending}"]
}

test "a half-filled form outlasts a reload" {
  tab = open_tab("/")
  tab.type("Price, $", "")
  tab.click("Return on Sunday")
  tab.reload()
  expect tab.texts(css(".unfinished p")) == ["Enter a price from $0.01 to $99,999."]
  expect tab.is_visible("Finish the form to try this fare") and tab.count(css(".mistake")) == 0
  expect tab.attribute("Return on Sunday", "aria-pressed") == "false"
}

test "a fare becomes blocked overnight when its last booking day passes" {
  tab = open_tab("/")
  tab.type("Season starts", "2027-03-08")
  tab.type("Season ends", "2027-03-10")
  expect tab.texts(css(".stamp")) == ["Needs a reason"]
  wait(16h)
  expect tab.texts(css(".stamp")) == ["Blocked"]
}

test "every screen fits a phone" {
  tab = open_tab("/")
  tab.resize(360, 740)
  tab.click("Add blackout dates")
  for screen in ["Proposal", "Existing fares", "Travelers", "Records"] {
    tab.click(screen)
    expect not tab.overflows_horizontally(css("html, [role=tablist]"))
  }
}

test "a year with no restrictions, against many one-way fares, is tried in full" {
  set_time_limit(120s)
  tab = open_tab("/")
  tab.click("Existing fares")
  for number in 1..=6 {
    tab.click("Add a fare")
    tab.type("Ticket", "one_way")
    tab.type("Code", "OW{number}")
    tab.type("Price, $", "{200 + number}")
    tab.type("Season ends", "2028-02-29")
    tab.click("Save fare")
  }

  tab.click("Proposal")
  for field in ["Days ahead", "Min. nights", "Max. nights"] { tab.type(field, "") }
  tab.type("Season starts", "2027-03-01")
  tab.type("Season ends", "2028-02-29")
  expect tab.texts(css(".tried"))
    == ["Tried 67,161 pairs of departure and return dates. The fare allows 67,161."]
  expect tab.count(css(".rival")) == 4 + 8 * 8
}

test "saved text that can't be read leaves a page that works" {
  tab = open_blank_tab()
  tab.store(:local, "desk", `{"route":"Nowhere","fares":[{"code":"X"}]}`)
  tab.store(:local, "draft", "[")
  tab.visit("/")
  expect trips_taken(tab) == ["152", "98"]
}

test "random use never panics" {
  set_time_limit(120s)
  open_tab("/").run_random_steps(120)
}

test "the gauges are as long as their shares" {
  tab = open_tab("/")
  expect (tab.attribute(css(".gauge.vacation .bar span"), "style") else "").contains("95%")
  expect (tab.attribute(css(".gauge.business .bar span"), "style") else "").contains("41%")
}

// Whether the screen's list, with each of its cells and buttons, is in sight with no scrolling
// sideways, and no cell's text spills out of it or is cut short.
fn expect_list_to_fit(tab: BrowserTab) {
  panel = tab.bounding_box(css("main .panel"))
  for part in tab.bounding_boxes(css("main .panel :is(th, td, button)")) {
    expect panel.x <= part.x and part.x + part.width <= panel.x + panel.width
  }

  expect not tab.overflows_horizontally(css("html, main .panel :is(td, :has(> table))"))
}

test "a fare with several restrictions and a long note is listed in full on a laptop" {
  set_time_limit(120s)
  tab = open_tab("/")
  tab.resize(each(1024, 1280), 800)
  fence(tab)
  tab.click("Add blackout dates")
  start_signing(tab)
  tab.type("Note (optional)", "It matches a rival's summer fares. ".repeat(9).first_bytes(300))
  tab.click("Approve and put on sale")
  tab.click("Close")
  expect tab.texts(css("tbody td"))[5].size == 300
  expect_list_to_fit(tab)
  tab.click("Existing fares")
  expect tab.count(css("tbody tr")) == 7
  expect_list_to_fit(tab)
}

// Each field is filled to its limit, with words, or with the widest letter and nowhere to break.
test "the longest of everything is listed in full, from 360 pixels up" {
  set_time_limit(120s)
  filler = each("Wide words ", "W").repeat(500)
  tab = open_tab("/")
  tab.type("Code", "WWWWWWWW")
  tab.type("Name", filler.first_bytes(40))
  tab.type("Price, $", "99998.99")
  tab.type("Season ends", "2028-05-31")
  tab.type("Refund terms", "less_fee")
  tab.type("Fee, $", "99998.98")
  for label in ["Must stay a Saturday night", "Leave on Wednesday", "Return on Thursday"] {
    tab.click(label)
  }

  for _ in 0..4 { tab.click("Add blackout dates") }
  approve(tab, filler.first_bytes(500), by: filler.first_bytes(60))
  tab.click("Close")

  // An edit gives the fare the longest mark.
  tab.click("Existing fares")
  tab.click("Edit WWWWWWWW")
  tab.type("Days ahead", "8")
  tab.click("Save fare")
  expect tab.texts(css("tbody .badge")) == ["Changed since approval"]
  edit_traveler(tab, "Student", "Limit each, $", "99998.99")
  edit_traveler(tab, "Student", "Name", filler.first_bytes(100))

  // The layout changes just after 768 pixels, and at 1024.
  for screen in ["Existing fares", "Travelers", "Records"] {
    tab.click(screen)
    expect tab.has_text(css("tbody"), "$99,998.99")
    for width in [360, 768, 769, 820, 1023, 1024, 1100, 1280, 1920] {
      tab.resize(width, 800)
      expect_list_to_fit(tab)
    }
  }

  // A traveler's name has no limit, and it's also in the proposal's results and its record.
  tab.resize(360, 800)
  tab.click("Proposal")
  tab.type("Price, $", "289")
  tab.click("Open the approval record")
  expect not tab.overflows_horizontally(css("html, .sheet-body"))
}

test "loading the sample twice doesn't lose the proposal that it replaced" {
  tab = open_tab("/")
  tab.type("Name", "Mine")
  tab.double_click("Load the sample")
  tab.click("Undo")
  expect tab.value("Name") == "Mine"
}

const unreadable = "The saved fares, travelers and records can't be read, so the made-up sample is shown instead. Changing a fare or a traveler, or signing a record, will save the sample in their place."
const unsaved = "Your latest changes aren't saved, since this browser's storage is full or turned off. They may be lost when this tab is reloaded or closed."

test "the sample doesn't pass for saved fares that can't be read" {
  tab = open_tab("/")
  tab.store(:local, "desk", `{"route":"Nowhere","fares":[{"code":"X"}]}`)
  tab.reload()
  expect tab.texts(css(".alert")) == [unreadable]
}

test "a signed record that couldn't be saved says so, though an earlier notice was dismissed" {
  tab = open_tab("/")
  tab.set_storage_full(true)
  tab.click("Existing fares")
  tab.type("Route", "Oslo ⇄ Rome")
  tab.click("Dismiss")
  tab.click("Proposal")
  approve(tab, "Matches a rival")
  expect tab.texts(css("dialog .stamp")) == ["Approved"]
  expect tab.texts(css("dialog .alert")) == [unsaved]
}

type Change = type_a_name | rename_route | edit_a_fare | withdraw_a_fare | remove_a_traveler | sign

fn make(tab: BrowserTab, change: Change) {
  tab.click(if change is :type_a_name | :sign { "Proposal" } else { "Existing fares" })
  match change {
    :type_a_name => tab.type("Name", "Mine")
    :rename_route => tab.type("Route", "Oslo ⇄ Rome")
    :edit_a_fare => {
      tab.click("Edit MAIN")
      tab.type("Price, $", "470")
      tab.click("Save fare")
    }
    :withdraw_a_fare => tab.click("Withdraw BIZ")
    :remove_a_traveler => remove_travelers(tab, ["Student"])
    :sign => {
      approve(tab, "Matches a rival")
      tab.click("Close")
    }
  }
}

test "after any change, every screen warns just if it couldn't be saved" {
  (change, is_full) = (Change.all[each(0..6)], each(false, true))
  tab = open_tab("/")
  tab.set_storage_full(is_full)
  make(tab, change)
  wait(1m)
  for screen in ["Proposal", "Existing fares", "Travelers", "Records"] {
    tab.click(screen)
    expect tab.texts(css(".alert")) == if is_full { [unsaved] } else { [] }
  }
}

test "the warning goes once a later change has saved everything" {
  tab = open_tab("/")
  tab.set_storage_full(true)
  make(tab, :withdraw_a_fare)
  tab.set_storage_full(false)
  make(tab, :rename_route)
  expect tab.count(css(".alert")) == 0
  tab.reload()
  expect not tab.texts(css(".rival code")).has("BIZ")
}
