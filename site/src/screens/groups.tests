import test_tabs { css }
import ../rules/small_chain { small }
import ../testing { add_group, draft_bar, open_with, pick }

with test_tabs

test "groups are added, renamed and deleted" {
  tab = open_with(small(), "/groups")
  add_group(tab, "Lakes", collections: ["Beach"])
  tab.click("Edit Coastal")
  tab.type("Name", "Seaside")
  tab.click("Add to draft")
  tab.click("Edit Inland")
  tab.click("Delete group")
  expect tab.texts(css(".about :is(h2, a, .badge)"))
    == ["Seaside", "2 stores", "Basics", "Beach", "Lakes", "0 stores", "Beach"]

  tab.click("Review")
  expect tab.texts(css(".changes li")) == [
    "Take Dale and Fell out of Inland",
    "Rename Coastal to Seaside",
    "Create the group Lakes",
    "Attach Beach to Lakes",
    "Delete the group Inland",
  ]
}

test "a new collection keeps a product when its old one is deleted" {
  tab = open_with(small(), "/")
  tab.click("New collection")
  tab.type("Name", "Boats")
  pick(tab, "Its products", "Kayak")
  tab.click("Add to draft")
  tab.click("Boats in Coastal")
  tab.click("Edit Beach")
  tab.click("Delete collection")
  expect (draft_bar(tab)[2], draft_bar(tab)[6]) == ("+0 −1", "£87.00")
}
