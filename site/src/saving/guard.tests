import json
import random
import test_tabs { BrowserTab, css, open_tab, wait }
import ../rules/backup
import ../rules/small_chain {
  after_swap, at, basics, bay, coastal, cove, drafting_swap, small, tea,
}
import ../testing {
  count_in_sample, download, download_backup, draft_bar, figures, import_counts, open_sample_panel,
  open_with, saved_work, store_work, stored_text, tick,
}
import ./errands { Errand, all_errands, asks_for_reload, busy, warns_of_unsaved_work }

with test_tabs

test "Undo doesn't erase a save that this tab hasn't heard of yet" {
  tab = open_with(small(), "/")
  tab.click("Beach in Inland")
  store_work(tab, after_swap(), is_heard: false)
  tab.click("Undo")
  expect stored_text(tab) == json.encode(after_swap())
}

test "a draft isn't applied with a change that its review didn't show" {
  tab = open_with(drafting_swap(), "/review")
  var other = drafting_swap()
  other.draft.stores[cove].is_closed = true
  store_work(tab, other, is_heard: false)
  tab.click("Apply the draft")
  expect stored_text(tab) == json.encode(other)
  expect tab.texts(css(".changes li")).has("Close Cove")
}

test "no change is made from a screen that's out of date, and the page says why" {
  set_time_limit(120s)
  Errand { address, presses } = all_errands[each(0..all_errands.size)]
  tab = open_with(busy(), address)
  for press in presses[..presses.size - 1] { tab.click(press) }

  var other = busy()
  _ = other.recount(at(bay, tea), 99)
  store_work(tab, other, is_heard: false)
  tab.click(presses[presses.size - 1])
  expect stored_text(tab) == json.encode(other)
  expect tab.has_text(css("body"), "Another tab has just made a change")
}

// Returns a tab that has applied the example's draft but couldn't save that, and a second tab.
fn tabs_with_unsaved_example() -> (BrowserTab, BrowserTab) {
  first = open_tab("/")
  first.click("Try that move")
  second = open_tab("/stock")
  first.set_storage_full(true)
  first.click("Apply the draft")
  first.set_storage_full(false)
  (first, second)
}

fn ship_paddleboards(tab: BrowserTab) {
  tick(tab, "No. 7")
  tab.click("Mark as shipped")
}

test "a tab with unsaved work keeps it, and doesn't erase the count that another tab saves" {
  set_time_limit(240s)
  (first, second) = tabs_with_unsaved_example()
  count_in_sample(second, "Baked beans", "Wick", 5)
  counted = stored_text(second)
  first.press("ctrl+z")
  expect stored_text(first) == counted and first.is_disabled("Undo")
  ship_paddleboards(first)
  expect stored_text(first) == counted and asks_for_reload(first)
  expect figures(first)[..2] == ["£5,669.80", "77 transfers"]
  expect backup.restore(download_backup(first))?.stock.transfers().size == 77

  first.visit("/stock")
  expect figures(first)[1] == "0 transfers" and draft_bar(first)[1] == "2 changes"
  open_sample_panel(first, "Baked beans", "Wick")
  expect first.value("Units in stock") == "5"
  first.visit("/review")
  first.click("Apply the draft")
  expect figures(second)[1] == "77 transfers" and not warns_of_unsaved_work(first)
}

test "unsaved work is saved with the next edit, if no other tab has saved" {
  set_time_limit(240s)
  (first, second) = tabs_with_unsaved_example()
  expect warns_of_unsaved_work(first) and not asks_for_reload(first)
  ship_paddleboards(first)
  expect first.count(css(".unsaved")) == 0
  for tab in [first, second] {
    expect figures(tab)[..2] == ["£5,197.80", "76 transfers"]
    tab.reload()
    expect figures(tab)[..2] == ["£5,197.80", "76 transfers"]
  }
}

test "a tab with unsaved work does nothing once another has saved, even if it didn't hear that" {
  set_time_limit(120s)
  Errand { address, presses } = all_errands[each(0..all_errands.size)]
  tab = open_with(busy(), address)
  tab.set_storage_full(true)
  for press in ["History", "Assortment", "Basics in Coastal"] { tab.click(press) }
  tab.click(css("[role=alert] button", text: "Dismiss"))
  for _ in 0..2 { tab.back() }
  for press in presses[..presses.size - 1] { tab.click(press) }
  shown = draft_bar(tab)

  var other = busy()
  _ = other.recount(at(bay, tea), 99)
  tab.set_storage_full(false)
  (last, is_heard) = (presses[presses.size - 1], each(false, true))
  store_work(tab, other, is_heard: is_heard)
  if is_heard and last is "Undo" | "Redo" { expect tab.is_disabled(last) } else { tab.click(last) }
  expect stored_text(tab) == json.encode(other) and asks_for_reload(tab) and draft_bar(tab) == shown

  if tab.count(css("dialog")) > 0 { tab.press("escape") }
  kept = backup.restore(download_backup(tab)) else panic("the backup can't be read")
  expect not kept.draft.is_attached(coastal, basics) and kept.stock == busy().stock
}

type Move = count(Int) | undo | redo | reload

fn make_move(tab: BrowserTab, move: Move) {
  match move {
    :count(units) => import_counts(tab, "Bay,Tea,{units}")
    :undo => tab.press_in("History", "ctrl+z")
    :redo => tab.press_in("History", "ctrl+shift+z")
    :reload => tab.reload()
  }
}

// Returns Bay's tea as it's saved, and as this tab has it.
fn tea_saved_and_shown(tab: BrowserTab) -> (Int, Int) {
  // A browser drops the downloads that come too close together.
  wait(2s)
  shown = backup.read_save(download(tab, "Download a backup")) else panic("it can't be read")
  (saved_work(tab).stock.on_hand(at(bay, tea)), shown.stock.on_hand(at(bay, tea)))
}

test "two tabs take turns, and one saves just if there's room and it has missed no save" {
  set_time_limit(120s)
  tabs = [open_with(small(), "/data"), open_tab("/data")]
  var has_missed_a_save = [false, false]
  var rng = random.new(each(0..12))
  for _ in 0..20 {
    moves: List<Move> = [:count(5), :count(15), :count(100), :undo, :redo, :reload]
    (side, move, is_full) = (rng.below(2), moves[rng.below(moves.size)], rng.below(2) == 0)
    (tab, other) = (tabs[side], tabs[1 - side])
    (was_saved, was_shown) = tea_saved_and_shown(tab)
    tab.set_storage_full(is_full)
    make_move(tab, move)
    tab.set_storage_full(false)

    (now_saved, now_shown) = tea_saved_and_shown(tab)
    if move == :reload { has_missed_a_save[side] = false }
    if has_missed_a_save[side] {
      expect (now_saved, now_shown) == (was_saved, was_shown)
    } else {
      if move is :count(units) { expect now_shown == units }
      if now_shown != was_shown and not is_full { expect now_saved == now_shown }
    }

    if now_saved != was_saved and other.count(css(".unsaved")) > 0 {
      has_missed_a_save[1 - side] = true
    }

    for index, it in tabs {
      expect asks_for_reload(it) == has_missed_a_save[index]
      expect tea_saved_and_shown(it).1 == now_saved or it.count(css(".unsaved")) > 0
    }
  }
}
