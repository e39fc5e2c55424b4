import json
import random
import test_tabs { BrowserTab, css, open_blank_tab, open_tab, role, wait }
import ./rules/register { Register }
import ./rules/small_chain { after_swap, at, basics, bay, coastal, cove, drafting_swap, small, tea }
import ./testing {
  count_in_sample, download, download_backup, draft_bar, figures, import_counts, last_download,
  open_after_example, open_sample_panel, open_with, saved_text, saved_work, search, store_text,
  store_work, stored_text, tick, work_key,
}
import ./rules/backup

with test_tabs

const set_aside_key = "{work_key}.unread"

// Something that a planner does on one screen. Only the last press has to change the workspace.
data Errand { address: Text, presses: List<Text> }

const errands = [
  Errand { address: "/", presses: ["Beach in Inland"] },
  Errand { address: "/", presses: ["Beach in Inland", "Basics in Inland", "Undo"] },
  Errand { address: "/", presses: ["Beach in Inland", "Undo", "Redo"] },
  Errand { address: "/groups", presses: ["Edit Inland", "Delete group"] },
  Errand {
    address: "/stores/{Int(bay)}",
    presses: ["Edit store", "Closed, and carrying nothing", "Add to draft"],
  },
  Errand { address: "/review", presses: ["Discard"] },
  Errand { address: "/review", presses: ["Apply the draft"] },
  Errand { address: "/stock", presses: ["Tick all", "Mark as shipped"] },
  Errand { address: "/stock?show=orders", presses: ["Tick all", "Mark as received"] },
  Errand { address: "/stock?show=stranded", presses: ["Tick all", "Send on", "Confirm"] },
  Errand { address: "/data", presses: ["Start empty", "Replace"] },
]

// It has a draft, open transfers and cases to order, so that each errand has something to do.
fn busy() -> Workspace {
  var chain = after_swap()
  chain.draft.stores[cove].is_closed = true
  chain
}

fn warns_of_unsaved_work(tab: BrowserTab) -> Bool { tab.has_text(css("body"), "couldn't be saved") }

test "a second change that can't be saved is reported, though the first notice was dismissed" {
  tab = open_with(small(), "/")
  tab.set_storage_full(true)
  tab.click("Beach in Coastal")
  expect warns_of_unsaved_work(tab)
  tab.click("Dismiss")
  tab.click("Beach in Inland")
  expect warns_of_unsaved_work(tab)
}

test "whatever can't be saved, the page says so until a save works" {
  set_time_limit(120s)
  Errand { address, presses } = errands[each(0..errands.size)]
  tab = open_with(busy(), address)
  tab.set_storage_full(true)
  expect not warns_of_unsaved_work(tab)
  for press in presses { tab.click(press) }
  tab.click(css("[role=alert] button", text: "Dismiss"))
  tab.click("History")
  expect warns_of_unsaved_work(tab)

  // The backup is the only way to keep the work, so it has to have what wasn't saved.
  kept = download_backup(tab)
  expect kept != json.encode(busy()) and stored_text(tab) == json.encode(busy())

  tab.set_storage_full(false)
  tab.click("Stock")
  tab.type("Longest transfer", "50 km")
  expect not warns_of_unsaved_work(tab)
  expect saved_text(tab) == kept.replace("anywhere", "km_50")
}

// A test can't kill its browser, so this checks the area, which Stet copies to disk at each write.
test "an applied draft is saved where it outlasts a crash" {
  tab = open_with(busy(), "/review")
  tab.click("Apply the draft")
  expect backup.read_save(tab.stored(:unsent, work_key) else "")?.applied.size == 2
}

fn tab_with_earlier_save() -> BrowserTab {
  tab = open_blank_tab()
  tab.store(:local, work_key, json.encode(busy()))
  tab
}

test "what an earlier version saved is moved, and never replaces later work" {
  tab = tab_with_earlier_save()
  tab.visit("/history")
  expect draft_bar(tab)[1] == "1 change" and tab.count(css("article")) == 1
  expect stored_text(tab) == json.encode(busy()) and tab.stored(:local, work_key) is none

  tab.store(:local, work_key, json.encode(small()))
  tab.reload()
  expect draft_bar(tab)[1] == "1 change" and stored_text(tab) == json.encode(busy())
}

test "an earlier save that there's no room to move is used where it is" {
  tab = tab_with_earlier_save()
  tab.set_storage_full(true)
  tab.visit("/review")
  tab.set_storage_full(false)
  tab.click("Discard")
  expect tab.stored(:local, work_key) == json.encode(after_swap()) and stored_text(tab) is none
}

test "Undo goes back 40 steps, and no further" {
  set_time_limit(240s)
  tab = open_tab("/")
  for _ in 0..41 { tab.click("Garden in Large coastal") }
  for _ in 0..40 {
    expect tab.is_enabled("Undo")
    tab.click("Undo")
  }

  expect tab.is_disabled("Undo")
  tab.click("Review")
  expect tab.texts(css(".changes li")) == ["Attach Garden to Large coastal"]
}

test "Undo doesn't erase a save that this tab hasn't heard of yet" {
  tab = open_with(small(), "/")
  tab.click("Beach in Inland")
  store_work(tab, after_swap(), is_heard: false)
  tab.click("Undo")
  expect stored_text(tab) == json.encode(after_swap())
}

test "a draft isn't applied with a change that its review didn't show" {
  tab = open_with(drafting_swap(), "/review")
  var other = drafting_swap()
  other.draft.stores[cove].is_closed = true
  store_work(tab, other, is_heard: false)
  tab.click("Apply the draft")
  expect stored_text(tab) == json.encode(other)
  expect tab.texts(css(".changes li")).has("Close Cove")
}

test "no change is made from a screen that's out of date, and the page says why" {
  set_time_limit(120s)
  Errand { address, presses } = errands[each(0..errands.size)]
  tab = open_with(busy(), address)
  for press in presses[..presses.size - 1] { tab.click(press) }

  var other = busy()
  _ = other.recount(at(bay, tea), 99)
  store_work(tab, other, is_heard: false)
  tab.click(presses[presses.size - 1])
  expect stored_text(tab) == json.encode(other)
  expect tab.has_text(css("body"), "Another tab has just made a change")
}

// Returns a tab that has applied the example's draft but couldn't save that, and a second tab.
fn tabs_with_unsaved_example() -> (BrowserTab, BrowserTab) {
  first = open_tab("/")
  first.click("Try that move")
  second = open_tab("/stock")
  first.set_storage_full(true)
  first.click("Apply the draft")
  first.set_storage_full(false)
  (first, second)
}

fn ship_paddleboards(tab: BrowserTab) {
  tick(tab, "No. 7")
  tab.click("Mark as shipped")
}

fn asks_for_reload(tab: BrowserTab) -> Bool {
  tab.texts(css(".unsaved")).any(it => it.contains("Take a backup to keep them, and then reload"))
}

test "a tab with unsaved work keeps it, and doesn't erase the count that another tab saves" {
  set_time_limit(240s)
  (first, second) = tabs_with_unsaved_example()
  count_in_sample(second, "Baked beans", "Wick", 5)
  counted = stored_text(second)
  first.press("ctrl+z")
  expect stored_text(first) == counted and first.is_disabled("Undo")
  ship_paddleboards(first)
  expect stored_text(first) == counted and asks_for_reload(first)
  expect figures(first)[..2] == ["£5,669.80", "77 transfers"]
  expect backup.restore(download_backup(first))?.stock.transfers().size == 77

  first.visit("/stock")
  expect figures(first)[1] == "0 transfers" and draft_bar(first)[1] == "2 changes"
  open_sample_panel(first, "Baked beans", "Wick")
  expect first.value("Units in stock") == "5"
  first.visit("/review")
  first.click("Apply the draft")
  expect figures(second)[1] == "77 transfers" and not warns_of_unsaved_work(first)
}

test "unsaved work is saved with the next edit, if no other tab has saved" {
  set_time_limit(240s)
  (first, second) = tabs_with_unsaved_example()
  expect warns_of_unsaved_work(first) and not asks_for_reload(first)
  ship_paddleboards(first)
  expect first.count(css(".unsaved")) == 0
  for tab in [first, second] {
    expect figures(tab)[..2] == ["£5,197.80", "76 transfers"]
    tab.reload()
    expect figures(tab)[..2] == ["£5,197.80", "76 transfers"]
  }
}

test "a tab with unsaved work does nothing once another has saved, even if it didn't hear that" {
  set_time_limit(120s)
  Errand { address, presses } = errands[each(0..errands.size)]
  tab = open_with(busy(), address)
  tab.set_storage_full(true)
  for press in ["History", "Assortment", "Basics in Coastal"] { tab.click(press) }
  tab.click(css("[role=alert] button", text: "Dismiss"))
  for _ in 0..2 { tab.back() }
  for press in presses[..presses.size - 1] { tab.click(press) }
  shown = draft_bar(tab)

  var other = busy()
  _ = other.recount(at(bay, tea), 99)
  tab.set_storage_full(false)
  (last, is_heard) = (presses[presses.size - 1], each(false, true))
  store_work(tab, other, is_heard: is_heard)
  if is_heard and last is "Undo" | "Redo" { expect tab.is_disabled(last) } else { tab.click(last) }
  expect stored_text(tab) == json.encode(other) and asks_for_reload(tab) and draft_bar(tab) == shown

  if tab.count(css("dialog")) > 0 { tab.press("escape") }
  kept = backup.restore(download_backup(tab)) else panic("the backup can't be read")
  expect not kept.draft.is_attached(coastal, basics) and kept.stock == busy().stock
}

type Move = count(Int) | undo | redo | reload

fn make_move(tab: BrowserTab, move: Move) {
  match move {
    :count(units) => import_counts(tab, "Bay,Tea,{units}")
    :undo => tab.press_in("History", "ctrl+z")
    :redo => tab.press_in("History", "ctrl+shift+z")
    :reload => tab.reload()
  }
}

// Returns Bay's tea as it's saved, and as this tab has it.
fn tea_saved_and_shown(tab: BrowserTab) -> (Int, Int) {
  // A browser drops the downloads that come too close together.
  wait(2s)
  shown = backup.read_save(download(tab, "Download a backup")) else panic("it can't be read")
  (saved_work(tab).stock.on_hand(at(bay, tea)), shown.stock.on_hand(at(bay, tea)))
}

test "two tabs take turns, and one saves just if there's room and it has missed no save" {
  set_time_limit(120s)
  tabs = [open_with(small(), "/data"), open_tab("/data")]
  var has_missed_a_save = [false, false]
  var rng = random.new(each(0..12))
  for _ in 0..20 {
    moves: List<Move> = [:count(5), :count(15), :count(100), :undo, :redo, :reload]
    (side, move, is_full) = (rng.below(2), moves[rng.below(moves.size)], rng.below(2) == 0)
    (tab, other) = (tabs[side], tabs[1 - side])
    (was_saved, was_shown) = tea_saved_and_shown(tab)
    tab.set_storage_full(is_full)
    make_move(tab, move)
    tab.set_storage_full(false)

    (now_saved, now_shown) = tea_saved_and_shown(tab)
    if move == :reload { has_missed_a_save[side] = false }
    if has_missed_a_save[side] {
      expect (now_saved, now_shown) == (was_saved, was_shown)
    } else {
      if move is :count(units) { expect now_shown == units }
      if now_shown != was_shown and not is_full { expect now_saved == now_shown }
    }

    if now_saved != was_saved and other.count(css(".unsaved")) > 0 {
      has_missed_a_save[1 - side] = true
    }

    for index, it in tabs {
      expect asks_for_reload(it) == has_missed_a_save[index]
      expect tea_saved_and_shown(it).1 == now_saved or it.count(css(".unsaved")) > 0
    }
  }
}

test "saved text that was cut short can be downloaded, even after a change and a reload" {
  set_time_limit(120s)
  tab = open_after_example()
  damaged: Text = stored_text(tab)?.first_bytes(1000) else panic("nothing was saved")
  store_text(tab, damaged)
  tab.visit("/")
  expect tab.has_text(css(".alert"), "couldn't be read")
  expect download(tab, "Download what was saved") == damaged

  tab.click("Try that move")
  tab.reload()
  expect tab.is_visible("Apply the draft") and not tab.is_visible("Download what was saved")
  tab.click("Data")
  expect download(tab, "Download unreadable work") == damaged
}

test "a tab keeps its work when the saved text is damaged, and its next edit saves that" {
  set_time_limit(120s)
  tab = open_after_example()
  store_text(tab, "nonsense")
  expect tab.has_text(css("main"), "couldn't be read") and figures(tab)[1] == "77 transfers"
  search(tab, "No. 07")
  tab.click("Tick all")
  tab.click("Mark as shipped")

  tab.reload()
  expect not tab.has_text(css("main"), "couldn't be read")
  expect figures(tab)[..2] == ["£5,197.80", "76 transfers"]
  tab.click("Data")
  expect download(tab, "Download unreadable work") == "nonsense"
  expect last_download(tab).name == "assortment-unreadable.json"
}

// Downloads each text that Data offers.
fn rescued(tab: BrowserTab) -> List<Text> {
  tab.click("Data")
  offers = tab.texts(css("button")).filter(label => label.starts_with("Download unreadable work"))
  offers.map(label => download(tab, label))
}

fn start_empty(tab: BrowserTab) {
  tab.click("Start empty")
  tab.click("Replace")
}

test "unreadable text stays on offer exactly as it was saved, wherever it's kept" {
  set_time_limit(120s)
  damaged: Text = each(
    "",
    "\u{feff} \{\"café\":\r\n\u{0}🛶 ",
    json.encode(busy()).replace(`"cases":3`, `"cases":9`),
  )

  // An earlier version saved in :local, where a text stays if there's no room to move it.
  (is_earlier, is_full) = (each(false, true), each(false, true))
  tab = open_tab("/nowhere")
  tab.store(if is_earlier { :local } else { :unsent }, work_key, damaged)
  tab.set_storage_full(is_full)
  tab.visit("/history")
  expect download(tab, "Download what was saved") == damaged and rescued(tab) == [damaged]

  start_empty(tab)
  expect rescued(tab) == [damaged]
  tab.set_storage_full(false)
  tab.click("Undo")
  tab.click("Redo")
  tab.reload()
  expect not tab.is_visible("Download what was saved") and rescued(tab) == [damaged]
}

test "more damage doesn't hide the earlier text, whichever tab meets it or sets it aside" {
  set_time_limit(120s)
  tab = open_with(small(), "/data")
  expect rescued(tab).is_empty()
  tab.store(:local, set_aside_key, "by an earlier version")
  store_text(tab, "first")
  expect rescued(tab) == ["by an earlier version", "first"]

  other = open_tab("/data")
  start_empty(other)
  expect rescued(tab) == ["by an earlier version", "first"]
  for text in ["passing", "second"] {
    store_text(tab, text)
    expect download(tab, "Download what was saved") == text
  }

  start_empty(tab)
  tab.reload()
  expect rescued(tab) == ["by an earlier version", "first", "second"]
}

fn delete(tab: BrowserTab, button: Str) {
  tab.click(button)
  tab.click("Delete")
}

test "an unreadable text is deleted only once that's confirmed, wherever it's kept" {
  set_time_limit(120s)
  place = each(test_tabs.TabStorageArea.unsent, :local)
  key: Str = each(work_key, set_aside_key)

  // With no room, an earlier version's text stays in :local.
  tab = open_tab("/nowhere")
  tab.store(place, key, "damaged")
  tab.set_storage_full(true)
  tab.visit("/data")
  tab.set_storage_full(false)
  tab.click("Delete unreadable work")
  tab.click("Cancel")
  expect rescued(tab) == ["damaged"]

  delete(tab, "Delete unreadable work")
  expect rescued(tab).is_empty() and not tab.is_visible("Download what was saved")
  start_empty(tab)
  tab.reload()
  expect rescued(tab).is_empty()
}

test "deleting one text keeps the work and the other texts, oldest first, in every tab" {
  set_time_limit(120s)
  tab = open_with(busy(), "/data")
  for (ending, text) in [("", "first"), (".2", "second"), (".3", "third"), (".4", "first")] {
    tab.store(:unsent, "{set_aside_key}{ending}", text)
  }

  other = open_tab("/data")
  expect rescued(other) == ["first", "second", "third"]
  tab.click("Delete unreadable work 2")
  delete(other, "Delete unreadable work")
  tab.click("Delete")
  expect rescued(other) == ["third"] and stored_text(tab) == json.encode(busy())

  store_text(tab, "fourth")
  start_empty(tab)
  expect rescued(tab) == ["third", "fourth"]
}

test "a text that there's no room to move up isn't lost" {
  tab = open_with(busy(), "/data")
  tab.store(:unsent, set_aside_key, "first")
  tab.store(:unsent, "{set_aside_key}.2", "second")
  tab.set_storage_full(true)
  delete(tab, "Delete unreadable work")
  expect rescued(tab) == ["second"]
}

test "deleting a text that kept changes from being saved saves them" {
  set_time_limit(120s)
  key = each(work_key, set_aside_key)
  tab = open_with(busy(), "/data")
  tab.store(:unsent, key, "damaged")
  tab.set_storage_full(true)
  start_empty(tab)
  tab.click(css("[role=alert] button", text: "Dismiss"))
  expect warns_of_unsaved_work(tab)

  tab.set_storage_full(false)
  delete(tab, "Delete unreadable work")
  expect not warns_of_unsaved_work(tab) and rescued(tab).is_empty()
  expect saved_text(tab) == json.encode(Workspace(Register {}))
}

test "deleting a text doesn't save unsaved work over another tab's" {
  tab = open_with(busy(), "/data")
  tab.store(:unsent, set_aside_key, "damaged")
  tab.set_storage_full(true)
  start_empty(tab)
  tab.set_storage_full(false)
  store_work(tab, small())
  delete(tab, "Delete unreadable work")
  expect stored_text(tab) == json.encode(small()) and asks_for_reload(tab)
}

test "a tab can still save its unsaved work after another has only deleted a text" {
  (tab, other) = (open_with(small(), "/"), open_tab("/data"))
  tab.store(:unsent, set_aside_key, "damaged")
  other.reload()
  tab.set_storage_full(true)
  tab.click("Beach in Inland")
  tab.set_storage_full(false)
  delete(other, "Delete unreadable work")
  tab.click("Beach in Coastal")
  expect draft_bar(other)[1] == "2 changes"
}
