import test_tabs { BrowserTab, css, open_blank_tab, open_tab, wait }
import ../rules/fares { Fare }
import ../rules/helpers { march, span }
import ./helpers as steps {
  approve, edit_fare, edit_season, edit_traveler, fence, net, no_travelers_record,
  open_no_travelers_desk, open_with_bare_record, reason_field, record_of, remove_travelers,
  type_season, verdict,
}
import ../samples

with test_tabs

fn downloaded(tab: BrowserTab) -> Text {
  tab.click("Records")
  tab.click("Download a backup")
  (tab.downloads().last() else panic("nothing was downloaded")).text()
}

test "a backup is one file, named for the day where the browser is" {
  (zone, day) = each(("UTC", "2027-03-01"), ("Pacific/Honolulu", "2027-02-28"))
  tab = open_blank_tab()
  tab.set_time_zone(zone)
  tab.visit("/")
  _ = downloaded(tab)
  expect tab.downloads().map(file => file.name) == ["airfare-backup-{day}.json"]
}

test "a backup has what the page shows, even if that couldn't be saved" {
  tab = open_tab("/")
  tab.set_storage_full(true)
  tab.click("Existing fares")
  tab.type("Route", "Oslo ⇄ Rome")
  expect read_backup(downloaded(tab))?.route == "Oslo ⇄ Rome"
}

fn choose(tab: BrowserTab, contents: [u8]) {
  tab.click("Records")
  tab.add_file("backup.json", "application/json", contents)
  tab.type(css("input[type=file]"), "backup.json")
}

fn restore(tab: BrowserTab, backup: Str) {
  choose(tab, backup)
  tab.click("Restore")
}

fn expect_to_be_asked(tab: BrowserTab, contents: Str) {
  expect tab.texts(css("dialog p")) == [
    "It's for {contents}. The route, the existing fares and the travelers will become the backup's, "
      + "and its records will join any that are here. This can't be undone.",
  ]
}

fn rows(tab: BrowserTab, screen: Str) -> List<Text> {
  tab.click(screen)
  tab.texts(css("tbody tr"))
}

// The route, and every row of the three lists.
fn lists(tab: BrowserTab) -> List<Text> {
  tab.texts(css(".masthead p"))
    + rows(tab, "Existing fares")
    + rows(tab, "Travelers")
    + rows(tab, "Records")
}

fn sizes(tab: BrowserTab) -> List<Int> {
  ["Existing fares", "Travelers", "Records"].map(screen => rows(tab, screen).size)
}

fn marks(tab: BrowserTab, screen: Str) -> List<Text> {
  tab.click(screen)
  tab.texts(css("tbody .badge"))
}

fn open_signed() -> BrowserTab {
  tab = open_tab("/")
  approve(tab, "Matches a rival")
  tab.click("Close")
  tab
}

// It has SUNNY and its record, another route, and no consultant.
fn open_zurich() -> BrowserTab {
  tab = open_signed()
  tab.click("Existing fares")
  tab.type("Route", "Zürich ⇄ Málaga")
  remove_travelers(tab, ["Consultant"])
  tab
}

fn open_fresh() -> BrowserTab { open_tab("/", browser: "new laptop") }

test "a backup of the untouched sample says what it holds, and restoring it saves it" {
  tab = open_tab("/")
  choose(tab, downloaded(tab))
  expect_to_be_asked(tab, "Chicago ⇄ San Diego, with 6 fares, 10 travelers and no records")
  expect tab.stored(:local, "desk") is none
  tab.click("Restore")
  expect tab.stored(:local, "desk") is not none
}

test "a backup moves everything to a fresh browser" {
  (first, fresh) = (open_zurich(), open_fresh())
  choose(fresh, downloaded(first))
  expect_to_be_asked(fresh, "Zürich ⇄ Málaga, with 7 fares, 9 travelers and 1 record")
  fresh.click("Restore")
  expect fresh.is_visible("The backup is restored.") and not fresh.is_visible("Undo")
  fresh.reload()
  expect lists(fresh) == lists(first) and marks(fresh, "Existing fares") == ["Approved"]
  expect fresh.stored(:local, "desk") == first.stored(:local, "desk")
  record = record_of(fresh)
  expect record == record_of(first)
  for words in ["Chicago ⇄ San Diego", "Consultant · 24 of 24", "Net loss of $15,487."] {
    expect record.contains(words)
  }
}

test "a record keeps the days that no fare spanned, once a fare does and in a fresh browser" {
  tab = open_tab("/")
  type_season(tab, "2028-02-01", "2028-04-30")
  approve(tab, "Next year's fares are to come")
  expect tab.texts(css(".summary li")).has(
    "From today on, 61 days of this season are in no existing fare's season. "
      + "The first is Mar 1, 2028. The figures assume that nothing else is on sale then."
  )
  tab.click("Close")
  signed = record_of(tab)
  edit_season(tab, "FLEX", "2027-06-01", "2028-04-30")
  expect record_of(tab) == signed
  fresh = open_fresh()
  restore(fresh, downloaded(tab))
  expect record_of(fresh) == signed
}

test "canceling changes nothing, and agreeing leaves the form and changes its verdict" {
  tab = open_tab("/")
  edit_traveler(tab, "Weekend couple", "Limit each, $", "455")
  backup = downloaded(tab)
  edit_traveler(tab, "Weekend couple", "Limit each, $", "350")
  tab.click("Existing fares")
  tab.click("Withdraw STAY")
  tab.click("Proposal")
  fence(tab)
  saved = tab.stored(:local, "desk")
  expect net(tab) == "Net gain of $160,684"
  choose(tab, backup)
  if each(false, true) { tab.press("escape") } else { tab.click("Cancel") }
  tab.click("Proposal")
  expect net(tab) == "Net gain of $160,684" and tab.stored(:local, "desk") == saved
  restore(tab, backup)
  expect verdict(tab) == ["Needs a reason", "This fare loses money"]
  expect net(tab) == "Net loss of $30,204"
  expect tab.is_checked("Must stay a Saturday night")
  expect tab.attribute("Leave on Monday", "aria-pressed") == "false"
  tab.click("Existing fares")
  expect tab.is_visible("Withdraw STAY")
}

test "a restore takes back an edit, and never repeats a record" {
  tab = open_signed()
  backup = downloaded(tab)
  tab.click("Existing fares")
  edit_fare(tab, "SUNNY", "Price, $", "299")
  expect marks(tab, "Existing fares") == ["Changed since approval"]
  for _ in 0..2 {
    restore(tab, backup)
    expect marks(tab, "Records") == ["Unchanged"] and marks(tab, "Existing fares") == ["Approved"]
    expect tab.texts(css("tbody tr:has(.badge) td"))[3] == "$289"
  }
}

test "a file that isn't a whole, sound backup is refused, and changes nothing" {
  backup = downloaded(open_zurich())
  tab = open_fresh()
  remove_travelers(tab, ["Student"])
  (shown, saved) = (lists(tab), tab.stored(:local, "desk"))
  files: List<List<u8>> = [
    [],
    [0x89, 'P', 'N', 'G', 0x0d, 0x0a, 0x1a, 0x0a, 0, 0, 0, 0x0d],
    concat([`{}`]),
    backup.bytes[..backup.size / 2],
    concat([backup.replace(`"code":"BIZ"`, `"code":"FLEX"`)]),
  ]

  for file in files {
    choose(tab, file)
    expect tab.is_visible("That file isn't a whole backup, or it's damaged. Nothing was changed.")
    expect tab.count(css("dialog")) == 0
    expect lists(tab) == shown and tab.stored(:local, "desk") == saved
    tab.click(css(".toast[data-kind=error] button"))
  }
}

test "a backup is still good once its fares' seasons have ended" {
  first = open_zurich()
  (backup, fares, record) = (downloaded(first), rows(first, "Existing fares"), record_of(first))
  first.close()
  wait(24h * 184)
  fresh = open_fresh()
  restore(fresh, backup)
  fresh.reload()
  expect fares.size == 7 and rows(fresh, "Existing fares") == fares and record_of(fresh) == record
  _ = downloaded(fresh)
  expect fresh.downloads().last()?.name == "airfare-backup-2027-09-01.json"
}

test "a backup of what was saved before there were travelers gives no figures" {
  backup = downloaded(open_no_travelers_desk())
  fresh = open_fresh()
  restore(fresh, backup)
  expect record_of(fresh) == no_travelers_record
  fresh.click("Travelers")
  expect fresh.texts(css("tbody td:nth-child(4)")) == List.filled(10, "0")
  expect fresh.texts(css("tbody td:nth-child(5)")) == List.filled(10, "None")
}

test "a record that kept neither findings nor travelers reads the same once it's restored" {
  first = open_with_bare_record(Fare { ..samples.proposal(march(1)), season: span(338, 427) })
  fresh = open_fresh()
  restore(fresh, downloaded(first))
  fresh.reload()
  record = record_of(fresh)
  expect record == record_of(first) and record.contains("Feb 1 – Apr 30, 2028")
  fresh.click("Open record 1, SUNNY")
  expect fresh.texts(css(".record .headline")) == ["Business travelers would buy this fare."]
  expect fresh.texts(css(".summary li")) == [
    "It would take 155 of the 155 sample vacation trips.",
    "It would take 98 of the 238 sample business trips.",
    "For trips in its season, it's better in every way than STAY and MAIN.",
  ]
  expect fresh.count(css(".record :is(.net, .travelers, .short-trip)")) == 0
  for words in ["passenger", "short weekday", "61 days"] { expect not record.contains(words) }
}

fn open_unreadable() -> BrowserTab {
  tab = open_fresh()
  tab.store(:local, "desk", `{"route":"Nowhere"`)
  tab.reload()
  expect tab.count(css(".alert.warning")) == 1
  tab
}

test "a backup can be restored while the saved data can't be read, which is then set aside" {
  (backup, tab) = (downloaded(open_zurich()), open_unreadable())
  choose(tab, backup)
  tab.click("Cancel")
  expect tab.count(css(".alert")) == 1 and tab.stored(:local, "desk") == `{"route":"Nowhere"`
  restore(tab, backup)
  expect tab.count(css(".alert")) == 0
  tab.reload()
  expect sizes(tab) == [7, 9, 1] and tab.count(css(".alert")) == 0
  expect tab.stored(:local, "desk.unread") == `{"route":"Nowhere"`
}

test "a backup that's the same as the sample also replaces saved data that can't be read" {
  (backup, tab) = (downloaded(open_tab("/")), open_unreadable())
  restore(tab, backup)
  expect tab.count(css(".alert")) == 0
  tab.reload()
  expect tab.count(css(".alert")) == 0 and lists(tab) == lists(open_tab("/"))
  expect tab.stored(:local, "desk.unread") == `{"route":"Nowhere"`
}

test "if storage is full too, that restore says that it isn't saved, and leaves the data as it is" {
  (backup, tab) = (downloaded(open_tab("/")), open_unreadable())
  tab.set_storage_full(true)
  restore(tab, backup)
  expect tab.is_visible("The backup is restored, but that couldn't be saved.")
  expect tab.count(css(".alert.danger")) == 1 and lists(tab) == lists(open_tab("/"))
  expect tab.stored(:local, "desk") == `{"route":"Nowhere"`
  tab.set_storage_full(false)
  restore(tab, backup)
  expect tab.count(css(".alert")) == 0
  expect tab.stored(:local, "desk.unread") == `{"route":"Nowhere"`
}

test "a backup with no route and no fares also replaces saved data that can't be read" {
  first = open_tab("/")
  first.click("Existing fares")
  first.type("Route", "")
  for code in first.texts(css("tbody code")) { first.click("Withdraw {code}") }
  tab = open_unreadable()
  choose(tab, downloaded(first))
  expect_to_be_asked(tab, "a route with no name, with no fares, 10 travelers and no records")
  tab.click("Restore")
  tab.reload()
  expect tab.count(css(".alert")) == 0
  expect tab.stored(:local, "desk.unread") == `{"route":"Nowhere"`
  tab.click("Open the approval record")
  expect tab.texts(css(".compared-with > *")) == ["Fares on sale at the time", "There were none."]
}

test "a restore that couldn't be saved says so, and can be tried again" {
  (backup, tab) = (downloaded(open_zurich()), open_fresh())
  tab.set_storage_full(true)
  restore(tab, backup)
  expect tab.is_visible("The backup is restored, but that couldn't be saved.")
  expect tab.count(css(".alert.danger")) == 1 and sizes(tab) == [7, 9, 1]
  tab.set_storage_full(false)
  restore(tab, backup)
  expect tab.count(css(".alert")) == 0
  tab.reload()
  expect sizes(tab) == [7, 9, 1]
}

fn sign_another(tab: BrowserTab, code: Str) {
  tab.click("Proposal")
  tab.type("Code", code)
  tab.type("Price, $", "250")
  approve(tab, "Another")
  tab.click("Close")
}

test "a record that was signed since the backup stays, though its fare goes" {
  tab = open_signed()
  backup = downloaded(tab)
  sign_another(tab, "LESS")
  tab.click("Open record 2, LESS")
  later = tab.texts(css(".record"))
  tab.click("Close")
  restore(tab, backup)
  tab.reload()
  expect sizes(tab) == [7, 10, 2] and marks(tab, "Records") == ["Withdrawn", "Unchanged"]
  tab.click("Open record 2, LESS")
  expect tab.texts(css(".record")) == later
}

test "a restored record is listed below one that was signed later" {
  backup = downloaded(open_signed())
  wait(24h)
  fresh = open_fresh()
  sign_another(fresh, "LESS")
  restore(fresh, backup)
  expect fresh.texts(css("tbody button")) == ["LESS", "SUNNY"]
  fresh.click("Open record 2, SUNNY")
  expect fresh.texts(css(".signature")) == ["Approved by Ada on Mar 1, 2027. “Matches a rival”"]
}

test "a record that another tab signs while the question is up is kept" {
  (first, second) = (open_tab("/"), open_tab("/"))
  choose(first, downloaded(first))
  sign_another(second, "LESS")
  first.click("Restore")
  expect sizes(first) == [6, 10, 1] and lists(second) == lists(first)
}

test "a restore ends the lists' Undo but not the form's, and canceling one ends none" {
  tab = open_tab("/")
  backup = downloaded(tab)
  tab.click("Proposal")
  tab.type("Name", "Mine")
  tab.click("Load the sample")
  tab.click("Existing fares")
  for code in ["STAY", "BIZ"] { tab.click("Withdraw {code}") }
  remove_travelers(tab, ["Student"])
  choose(tab, backup)
  tab.click("Cancel")
  expect tab.count(css(".toast button", text: "Undo")) == 4
  restore(tab, backup)
  tab.click("Undo")
  tab.click("Proposal")
  expect tab.value("Name") == "Mine" and sizes(tab) == [6, 10, 0]
}

test "a restore leaves the form and its reason as they were typed" {
  (backup, tab) = (downloaded(open_zurich()), open_fresh())
  tab.type("Name", "Kept out of backups")
  tab.click("Open the approval record")
  tab.type("Reason for approving it anyway", "Half a thought")
  tab.click("Back to the form")
  expect not downloaded(tab).contains("Kept out of backups")
  restore(tab, backup)
  tab.click("Proposal")
  expect tab.value("Name") == "Kept out of backups"
  tab.click("Open the approval record")
  expect tab.has_text(css(".record hgroup"), "Zürich ⇄ Málaga")
  expect tab.value(reason_field()) == "Half a thought"
}

test "the buttons, the question and the refusal fit from 360 pixels up" {
  set_time_limit(120s)
  tab = open_signed()
  tab.click("Existing fares")
  tab.type("Route", "W".repeat(60))
  choose(tab, "")
  choose(tab, downloaded(tab))
  expect tab.count(css("main .panel > header button")) == 2
  for width in [360, 600, 769, 1024] {
    tab.resize(width, 740)
    expect not tab.overflows_horizontally(css("html, dialog, dialog p, main .panel > header"))
    for part in tab.bounding_boxes(css("main .panel > header button, dialog button, .toast")) {
      expect 0 <= part.x and part.x + part.width <= F64(width)
    }
  }
}
