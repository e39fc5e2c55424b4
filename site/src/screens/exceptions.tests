import test_tabs { css }
import ../rules/small_chain { after_swap, bay, cove, dale, small }
import ../testing { draft_bar, figures, open_with, rows, warning }

with test_tabs

test "an exception can't put gelato in a store with no freezer" {
  tab = open_with(small(), "/stores/{Int(cove)}")
  tab.click("Gelato at Cove")
  tab.type("Exception", "Always carry")
  tab.type("Reason", "Hot summer")
  tab.click("Add to draft")
  expect tab.texts(css("dialog .badge")) == ["Lacks fixture"]
  expect tab.texts(css("[data-answer=yes] p"))
    == ["From Beach (Coastal).", "Always carry: Hot summer"]
  expect tab.texts(css("[data-answer=no] p")) == ["Needs 1 m of freezer, and the store has none."]
  tab.click("Close")
  expect draft_bar(tab)[1..3] == ["1 change", "+0 −0"]

  tab.visit("/exceptions")
  expect tab.is_visible("A missing or short fixture overrules 1 exception.")
  tab.click("Gelato at Cove")
  tab.type("Exception", "Follow the groups")
  tab.click("Add to draft")
  tab.click("Close")
  expect tab.is_visible("There are no exceptions.") and draft_bar(tab).is_empty()
}

test "an exception that's left half made doesn't follow you to the next product" {
  tab = open_with(small(), "/stores/{Int(dale)}")
  tab.click("Tea at Dale")
  tab.type("Exception", "Never carry")
  tab.press("escape")
  tab.click("Kayak at Dale")
  expect tab.is_disabled("Add to draft")
  tab.type("Exception", "Always carry")
  tab.click("Add to draft")
  tab.visit("/exceptions")
  expect rows(tab) == ["Kayak Dale | By exception Gained in draft | Always carry. | 0"]
}

test "a count below what was promised cancels a transfer, and nonsense isn't saved" {
  tab = open_with(after_swap(), "/stores/{Int(bay)}")
  tab.click("Gelato at Bay")
  tab.type("Units in stock", "-3")
  tab.click("Save count")
  expect tab.has_text(css("dialog"), "Open transfers will take 24 units.")
  tab.type("Units in stock", "23")
  tab.click("Save count")
  expect warning(tab) == [
    "The count canceled 1 transfer, since less was counted than was promised. Tell these stores:",
    "No. 2, Gelato, Bay to Dale, 1 case",
  ]
  tab.visit("/stock")
  expect figures(tab) == ["£254.00", "2 transfers", "£54.00", "3 cases", "£315.00", "8 units"]
}
