import test_tabs { css }
import ../rules/small_chain { cove, dale, small }
import ../testing { draft_bar, open_with, rows }

with test_tabs

test "an exception can't put gelato in a store with no freezer" {
  tab = open_with(small(), "/stores/{Int(cove)}")
  tab.click("Gelato at Cove")
  tab.type("Exception", "Always carry")
  tab.type("Reason", "Hot summer")
  tab.click("Add to draft")
  expect tab.texts(css("dialog .badge")) == ["Lacks fixture"]
  expect tab.texts(css("[data-answer=yes] p"))
    == ["From Beach (Coastal).", "Always carry: Hot summer"]
  expect tab.texts(css("[data-answer=no] p")) == ["Needs 1 m of freezer, and the store has none."]
  tab.click("Close")
  expect draft_bar(tab)[1..3] == ["1 change", "+0 −0"]

  tab.visit("/exceptions")
  expect tab.is_visible("A missing or short fixture overrules 1 exception.")
  tab.click("Gelato at Cove")
  tab.type("Exception", "Follow the groups")
  tab.click("Add to draft")
  tab.click("Close")
  expect tab.is_visible("There are no exceptions.") and draft_bar(tab).is_empty()
}

test "an exception that's left half made doesn't follow you to the next product" {
  tab = open_with(small(), "/stores/{Int(dale)}")
  tab.click("Tea at Dale")
  tab.type("Exception", "Never carry")
  tab.press("escape")
  tab.click("Kayak at Dale")
  expect tab.is_disabled("Add to draft")
  tab.type("Exception", "Always carry")
  tab.click("Add to draft")
  tab.visit("/exceptions")
  expect rows(tab) == ["Kayak Dale | By exception Gained in draft | Always carry. | 0"]
}
