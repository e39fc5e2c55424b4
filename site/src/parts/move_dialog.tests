import test_tabs { css, in_row, open_tab, role }
import ../rules/small_chain { bay, inland, small }
import ../testing {
  add_group, click_outside_dialog, draft_bar, figures, open_with, pick, store_work, tick,
  visit_sample_store,
}

with test_tabs

test "one move's leftovers become the next one's opening stock" {
  tab = open_with(small(), "/stores/{Int(bay)}")
  tab.click("Move")
  tab.type("To", "Inland")
  expect figures(tab, within: "dialog") == [
    "£0.00", "0 listings gained", "£587.00", "2 listings dropped", "£587.00", "after 0 transfers",
  ]
  expect tab.texts(css("[data-effect=dropped] .badge")) == ["Gelato", "Kayak"]
  expect tab.texts(css("[data-effect=kept] .badge")) == ["Water"]
  tab.click("Add to draft")

  tab.visit("/stores")
  for name in ["Dale", "Fell"] { tick(tab, name) }
  tab.click("Move 2 stores")
  tab.type("To", "Coastal")
  expect figures(tab) == [
    "£308.00", "3 listings gained", "£0.00", "0 listings dropped", "£315.00", "after 3 transfers",
  ]
  expect tab.texts(css("[data-effect=gained] .badge")) == ["Gelato × 2", "Kayak × 1"]
  expect tab.texts(css("[data-effect=blocked] .badge")) == ["Kayak × 1"]
  tab.click("Add to draft")
  expect draft_bar(tab)[1..3] == ["2 changes", "+3 −2"] and tab.is_visible("Move stores")
}

test "a move that goes nowhere can't be added, and a canceled one leaves no draft" {
  tab = open_with(small(), "/")
  tab.click("Move stores")
  tab.type("To", "Inland")
  expect tab.is_disabled("Add to draft")
  pick(tab, "Stores to move", "Cove")
  expect tab.is_enabled("Add to draft")
  tab.type("To", "Coastal")
  expect tab.is_disabled("Add to draft")
  tab.type("From", "Inland")
  expect tab.has_text(css(".alert"), "skips 1 store") and tab.is_disabled("Add to draft")
  tab.click("Cancel")
  expect draft_bar(tab).is_empty()
}

test "a move to a group that another tab deletes doesn't become a move to no group" {
  first = open_with(small(), "/stores/{Int(bay)}")
  first.click("Move")
  first.type("To", "Inland")
  second = open_tab("/groups")
  second.click("Edit Inland")
  second.click("Delete group")
  expect first.is_disabled("Add to draft")
}

test "a move to a group that's undone doesn't become a move to the next new group" {
  set_time_limit(120s)
  (first, second) = (open_tab("/groups"), open_tab("/groups"))
  add_group(first, "Lakes")
  visit_sample_store(second, "Wick")
  second.click("Move")
  second.type("To", "Lakes")
  first.click("Undo")
  add_group(first, "Cities")
  expect second.is_disabled("Add to draft")
  expect second.texts(css("main .tags a")) == ["Small coastal", "Scottish stores"]

  second.type("To", "Cities")
  second.click("Add to draft")
  expect second.texts(css("main .tags a")) == ["Scottish stores", "Cities"]
}

test "a move can be added just while each group that it names is there" {
  (from, to, is_still_possible) = each(
    ("Coastal", "Inland", false),
    ("Inland", "Coastal", false),
    ("Inland", "No group (only leave)", false),
    ("No group (only join)", "Inland", false),
    ("Coastal", "No group (only leave)", true),
    ("No group (only join)", "Coastal", true),
  )

  var work = small()
  work.draft.move_stores([bay], none, inland)
  tab = open_with(work, "/stores/{Int(bay)}")
  tab.click("Move")
  tab.type("From", from)
  tab.type("To", to)
  expect tab.is_enabled("Add to draft")
  work.draft.delete_group(inland)
  store_work(tab, work)
  expect tab.is_enabled("Add to draft") == is_still_possible
}

test "a click outside the dialog doesn't lose the stores that were picked" {
  tab = open_with(small(), "/")
  tab.click("Move stores")
  for name in ["Bay", "Cove"] { pick(tab, "Stores to move", name) }
  click_outside_dialog(tab)
  tab.type("To", "Inland")
  tab.click("Add to draft")
  expect draft_bar(tab)[1..3] == ["1 change", "+0 −2"]
}
