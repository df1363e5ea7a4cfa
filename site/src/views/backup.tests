import test_tabs { BrowserTab, open_blank_tab, open_tab }

with test_tabs

fn downloaded(tab: BrowserTab) -> Text {
  tab.click("Records")
  tab.click("Download a backup")
  (tab.downloads().last() else panic("nothing was downloaded")).text()
}

test "a backup is one file, named for the day where the browser is" {
  (zone, day) = each(("UTC", "2027-03-01"), ("Pacific/Honolulu", "2027-02-28"))
  tab = open_blank_tab()
  tab.set_time_zone(zone)
  tab.visit("/")
  _ = downloaded(tab)
  expect tab.downloads().map(file => file.name) == ["airfare-backup-{day}.json"]
}

test "a backup has what the page shows, even if that couldn't be saved" {
  tab = open_tab("/")
  tab.set_storage_full(true)
  tab.click("Existing fares")
  tab.type("Route", "Oslo ⇄ Rome")
  expect Backup.read(downloaded(tab))?.route == "Oslo ⇄ Rome"
}
