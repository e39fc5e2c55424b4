import json
import test_tabs { BrowserTab, css, open_tab }
import ../rules/register { Register }
import ../rules/small_chain { small }
import ../rules/workspace { Workspace }
import ../testing {
  download, draft_bar, figures, last_download, open_after_example, open_with, saved_text, search,
  store_text, store_work, stored_text, work_key,
}
import ./errands { asks_for_reload, busy, warns_of_unsaved_work }

with test_tabs

const set_aside_key = "{work_key}.unread"

test "saved data that can't be read is reported" {
  tab = open_with(small(), "/data")
  store_text(tab, "nonsense")
  expect tab.has_text(css(".alert"), "couldn't be read")
}

test "saved text that was cut short can be downloaded, even after a change and a reload" {
  set_time_limit(120s)
  tab = open_after_example()
  damaged: Text = stored_text(tab)?.first_bytes(1000) else panic("nothing was saved")
  store_text(tab, damaged)
  tab.visit("/")
  expect tab.has_text(css(".alert"), "couldn't be read")
  expect download(tab, "Download what was saved") == damaged

  tab.click("Try that move")
  tab.reload()
  expect tab.is_visible("Apply the draft") and not tab.is_visible("Download what was saved")
  tab.click("Data")
  expect download(tab, "Download unreadable work") == damaged
}

test "a tab keeps its work when the saved text is damaged, and its next edit saves that" {
  set_time_limit(120s)
  tab = open_after_example()
  store_text(tab, "nonsense")
  expect tab.has_text(css("main"), "couldn't be read") and figures(tab)[1] == "77 transfers"
  search(tab, "No. 07")
  tab.click("Tick all")
  tab.click("Mark as shipped")

  tab.reload()
  expect not tab.has_text(css("main"), "couldn't be read")
  expect figures(tab)[..2] == ["£5,197.80", "76 transfers"]
  tab.click("Data")
  expect download(tab, "Download unreadable work") == "nonsense"
  expect last_download(tab).name == "assortment-unreadable.json"
}

// Downloads each text that Data offers.
fn rescued(tab: BrowserTab) -> List<Text> {
  tab.click("Data")
  offers = tab.texts(css("button")).filter(label => label.starts_with("Download unreadable work"))
  offers.map(label => download(tab, label))
}

fn start_empty(tab: BrowserTab) {
  tab.click("Start empty")
  tab.click("Replace")
}

test "unreadable text stays on offer exactly as it was saved, wherever it's kept" {
  set_time_limit(120s)
  damaged: Text = each(
    "",
    "\u{feff} \{\"café\":\r\n\u{0}🛶 ",
    json.encode(busy()).replace(`"cases":3`, `"cases":9`),
  )

  // An earlier version saved in :local, where a text stays if there's no room to move it.
  (is_earlier, is_full) = (each(false, true), each(false, true))
  tab = open_tab("/nowhere")
  tab.store(if is_earlier { :local } else { :unsent }, work_key, damaged)
  tab.set_storage_full(is_full)
  tab.visit("/history")
  expect download(tab, "Download what was saved") == damaged and rescued(tab) == [damaged]

  start_empty(tab)
  expect rescued(tab) == [damaged]
  tab.set_storage_full(false)
  tab.click("Undo")
  tab.click("Redo")
  tab.reload()
  expect not tab.is_visible("Download what was saved") and rescued(tab) == [damaged]
}

test "more damage doesn't hide the earlier text, whichever tab meets it or sets it aside" {
  set_time_limit(120s)
  tab = open_with(small(), "/data")
  expect rescued(tab).is_empty()
  tab.store(:local, set_aside_key, "by an earlier version")
  store_text(tab, "first")
  expect rescued(tab) == ["by an earlier version", "first"]

  other = open_tab("/data")
  start_empty(other)
  expect rescued(tab) == ["by an earlier version", "first"]
  for text in ["passing", "second"] {
    store_text(tab, text)
    expect download(tab, "Download what was saved") == text
  }

  start_empty(tab)
  tab.reload()
  expect rescued(tab) == ["by an earlier version", "first", "second"]
}

fn confirm_deleting(tab: BrowserTab, button: Str) {
  tab.click(button)
  tab.click("Delete")
}

test "an unreadable text is deleted only once that's confirmed, wherever it's kept" {
  set_time_limit(120s)
  place = each(test_tabs.TabStorageArea.unsent, :local)
  key: Str = each(work_key, set_aside_key)

  // With no room, an earlier version's text stays in :local.
  tab = open_tab("/nowhere")
  tab.store(place, key, "damaged")
  tab.set_storage_full(true)
  tab.visit("/data")
  tab.set_storage_full(false)
  tab.click("Delete unreadable work")
  tab.click("Cancel")
  expect rescued(tab) == ["damaged"]

  confirm_deleting(tab, "Delete unreadable work")
  expect rescued(tab).is_empty() and not tab.is_visible("Download what was saved")
  start_empty(tab)
  tab.reload()
  expect rescued(tab).is_empty()
}

test "deleting one text keeps the work and the other texts, oldest first, in every tab" {
  set_time_limit(120s)
  tab = open_with(busy(), "/data")
  for (ending, text) in [("", "first"), (".2", "second"), (".3", "third"), (".4", "first")] {
    tab.store(:unsent, "{set_aside_key}{ending}", text)
  }

  other = open_tab("/data")
  expect rescued(other) == ["first", "second", "third"]
  tab.click("Delete unreadable work 2")
  confirm_deleting(other, "Delete unreadable work")
  tab.click("Delete")
  expect rescued(other) == ["third"] and stored_text(tab) == json.encode(busy())

  store_text(tab, "fourth")
  start_empty(tab)
  expect rescued(tab) == ["third", "fourth"]
}

test "a text that there's no room to move up isn't lost" {
  tab = open_with(busy(), "/data")
  tab.store(:unsent, set_aside_key, "first")
  tab.store(:unsent, "{set_aside_key}.2", "second")
  tab.set_storage_full(true)
  confirm_deleting(tab, "Delete unreadable work")
  expect rescued(tab) == ["second"]
}

test "deleting a text that kept changes from being saved saves them" {
  set_time_limit(120s)
  key = each(work_key, set_aside_key)
  tab = open_with(busy(), "/data")
  tab.store(:unsent, key, "damaged")
  tab.set_storage_full(true)
  start_empty(tab)
  tab.click(css("[role=alert] button", text: "Dismiss"))
  expect warns_of_unsaved_work(tab)

  tab.set_storage_full(false)
  confirm_deleting(tab, "Delete unreadable work")
  expect not warns_of_unsaved_work(tab) and rescued(tab).is_empty()
  expect saved_text(tab) == json.encode(Workspace(Register {}))
}

test "deleting a text doesn't save unsaved work over another tab's" {
  tab = open_with(busy(), "/data")
  tab.store(:unsent, set_aside_key, "damaged")
  tab.set_storage_full(true)
  start_empty(tab)
  tab.set_storage_full(false)
  store_work(tab, small())
  confirm_deleting(tab, "Delete unreadable work")
  expect stored_text(tab) == json.encode(small()) and asks_for_reload(tab)
}

test "a tab can still save its unsaved work after another has only deleted a text" {
  (tab, other) = (open_with(small(), "/"), open_tab("/data"))
  tab.store(:unsent, set_aside_key, "damaged")
  other.reload()
  tab.set_storage_full(true)
  tab.click("Beach in Inland")
  tab.set_storage_full(false)
  confirm_deleting(other, "Delete unreadable work")
  tab.click("Beach in Coastal")
  expect draft_bar(other)[1] == "2 changes"
}
