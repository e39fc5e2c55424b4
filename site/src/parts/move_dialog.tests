import test_tabs { css }
import ../rules/small_chain { bay, small }
import ../testing { click_outside_dialog, draft_bar, figures, open_with, pick, tick }

with test_tabs

test "one move's leftovers become the next one's opening stock" {
  tab = open_with(small(), "/stores/{Int(bay)}")
  tab.click("Move")
  tab.type("To", "Inland")
  expect figures(tab, within: "dialog") == [
    "£0.00", "0 listings gained", "£587.00", "2 listings dropped", "£587.00", "after 0 transfers",
  ]
  expect tab.texts(css("[data-effect=dropped] .badge")) == ["Gelato", "Kayak"]
  expect tab.texts(css("[data-effect=kept] .badge")) == ["Water"]
  tab.click("Add to draft")

  tab.visit("/stores")
  for name in ["Dale", "Fell"] { tick(tab, name) }
  tab.click("Move 2 stores")
  tab.type("To", "Coastal")
  expect figures(tab) == [
    "£308.00", "3 listings gained", "£0.00", "0 listings dropped", "£315.00", "after 3 transfers",
  ]
  expect tab.texts(css("[data-effect=gained] .badge")) == ["Gelato × 2", "Kayak × 1"]
  expect tab.texts(css("[data-effect=blocked] .badge")) == ["Kayak × 1"]
  tab.click("Add to draft")
  expect draft_bar(tab)[1..3] == ["2 changes", "+3 −2"] and tab.is_visible("Move stores")
}

test "a move that goes nowhere can't be added, and a canceled one leaves no draft" {
  tab = open_with(small(), "/")
  tab.click("Move stores")
  tab.type("To", "Inland")
  expect tab.is_disabled("Add to draft")
  pick(tab, "Stores to move", "Cove")
  expect tab.is_enabled("Add to draft")
  tab.type("To", "Coastal")
  expect tab.is_disabled("Add to draft")
  tab.type("From", "Inland")
  expect tab.has_text(css(".alert"), "skips 1 store") and tab.is_disabled("Add to draft")
  tab.click("Cancel")
  expect draft_bar(tab).is_empty()
}

test "a click outside the dialog doesn't lose the stores that were picked" {
  tab = open_with(small(), "/")
  tab.click("Move stores")
  for name in ["Bay", "Cove"] { pick(tab, "Stores to move", name) }
  click_outside_dialog(tab)
  tab.type("To", "Inland")
  tab.click("Add to draft")
  expect draft_bar(tab)[1..3] == ["1 change", "+0 −2"]
}
