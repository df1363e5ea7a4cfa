import test_tabs { BrowserTab, css, open_blank_tab, open_tab, wait }
import ./helpers { approve, remove_travelers, trips_taken }

with test_tabs

const unreadable = "The saved fares, travelers and records can't be read, so the made-up sample is shown instead. Changing a fare or a traveler, or signing a record, will save the sample in their place."
const unsaved = "Your latest changes aren't saved, since this browser's storage is full or turned off. They may be lost when this tab is reloaded or closed."

test "saved text that can't be read leaves a page that works" {
  tab = open_blank_tab()
  tab.store(:local, "desk", `{"route":"Nowhere","fares":[{"code":"X"}]}`)
  tab.store(:local, "draft", "[")
  tab.visit("/")
  expect trips_taken(tab) == ["152", "98"]
}

test "the sample doesn't pass for saved fares that can't be read" {
  tab = open_tab("/")
  tab.store(:local, "desk", `{"route":"Nowhere","fares":[{"code":"X"}]}`)
  tab.reload()
  expect tab.texts(css(".alert")) == [unreadable]
}

test "a signed record that couldn't be saved says so, though an earlier notice was dismissed" {
  tab = open_tab("/")
  tab.set_storage_full(true)
  tab.click("Existing fares")
  tab.type("Route", "Oslo ⇄ Rome")
  tab.click("Dismiss")
  tab.click("Proposal")
  approve(tab, "Matches a rival")
  expect tab.texts(css("dialog .stamp")) == ["Approved"]
  expect tab.texts(css("dialog .alert")) == [unsaved]
}

test "opening a tab warns of nothing, even if nothing can be saved" {
  tab = open_blank_tab()
  tab.set_storage_full(true)
  tab.visit("/")
  expect tab.count(css(".alert")) == 0 and not tab.is_visible("Dismiss")
  tab.type("Name", "Mine")
  expect tab.count(css(".alert")) == 1 and tab.is_visible("Dismiss")
}

type Change = type_a_name | rename_route | edit_a_fare | withdraw_a_fare | remove_a_traveler | sign

fn make(tab: BrowserTab, change: Change) {
  tab.click(if change is :type_a_name | :sign { "Proposal" } else { "Existing fares" })
  match change {
    :type_a_name => tab.type("Name", "Mine")
    :rename_route => tab.type("Route", "Oslo ⇄ Rome")
    :edit_a_fare => {
      tab.click("Edit MAIN")
      tab.type("Price, $", "470")
      tab.click("Save fare")
    }
    :withdraw_a_fare => tab.click("Withdraw BIZ")
    :remove_a_traveler => remove_travelers(tab, ["Student"])
    :sign => {
      approve(tab, "Matches a rival")
      tab.click("Close")
    }
  }
}

test "after any change, every screen warns just if it couldn't be saved" {
  (change, is_full) = (Change.all[each(0..6)], each(false, true))
  tab = open_tab("/")
  tab.set_storage_full(is_full)
  make(tab, change)
  wait(1m)
  for screen in ["Proposal", "Existing fares", "Travelers", "Records"] {
    tab.click(screen)
    expect tab.texts(css(".alert")) == if is_full { [unsaved] } else { [] }
  }
}

test "the warning goes once a later change has saved everything" {
  tab = open_tab("/")
  tab.set_storage_full(true)
  make(tab, :withdraw_a_fare)
  tab.set_storage_full(false)
  make(tab, :rename_route)
  expect tab.count(css(".alert")) == 0
  tab.reload()
  expect not tab.texts(css(".rival code")).has("BIZ")
}
