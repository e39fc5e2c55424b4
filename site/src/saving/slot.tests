import json
import test_tabs { BrowserTab, css, open_blank_tab }
import ../rules/backup
import ../rules/small_chain { after_swap, small }
import ../testing { download_backup, draft_bar, open_with, saved_text, stored_text, work_key }
import ./errands { Errand, all_errands, busy, warns_of_unsaved_work }

with test_tabs

test "a second change that can't be saved is reported, though the first notice was dismissed" {
  tab = open_with(small(), "/")
  tab.set_storage_full(true)
  tab.click("Beach in Coastal")
  expect warns_of_unsaved_work(tab)
  tab.click("Dismiss")
  tab.click("Beach in Inland")
  expect warns_of_unsaved_work(tab)
}

test "whatever can't be saved, the page says so until a save works" {
  set_time_limit(120s)
  Errand { address, presses } = all_errands[each(0..all_errands.size)]
  tab = open_with(busy(), address)
  tab.set_storage_full(true)
  expect not warns_of_unsaved_work(tab)
  for press in presses { tab.click(press) }
  tab.click(css("[role=alert] button", text: "Dismiss"))
  tab.click("History")
  expect warns_of_unsaved_work(tab)

  // The backup is the only way to keep the work, so it has to have what wasn't saved.
  kept = download_backup(tab)
  expect kept != json.encode(busy()) and stored_text(tab) == json.encode(busy())

  tab.set_storage_full(false)
  tab.click("Stock")
  tab.type("Longest transfer", "50 km")
  expect not warns_of_unsaved_work(tab)
  expect saved_text(tab) == kept.replace("anywhere", "km_50")
}

// A test can't kill its browser, so this checks the area, which Stet copies to disk at each write.
test "an applied draft is saved where it outlasts a crash" {
  tab = open_with(busy(), "/review")
  tab.click("Apply the draft")
  expect backup.read_save(tab.stored(:unsent, work_key) else "")?.applied.size == 2
}

fn tab_with_earlier_save() -> BrowserTab {
  tab = open_blank_tab()
  tab.store(:local, work_key, json.encode(busy()))
  tab
}

test "what an earlier version saved is moved, and never replaces later work" {
  tab = tab_with_earlier_save()
  tab.visit("/history")
  expect draft_bar(tab)[1] == "1 change" and tab.count(css("article")) == 1
  expect stored_text(tab) == json.encode(busy()) and tab.stored(:local, work_key) is none

  tab.store(:local, work_key, json.encode(small()))
  tab.reload()
  expect draft_bar(tab)[1] == "1 change" and stored_text(tab) == json.encode(busy())
}

test "an earlier save that there's no room to move is used where it is" {
  tab = tab_with_earlier_save()
  tab.set_storage_full(true)
  tab.visit("/review")
  tab.set_storage_full(false)
  tab.click("Discard")
  expect tab.stored(:local, work_key) == json.encode(after_swap()) and stored_text(tab) is none
}
