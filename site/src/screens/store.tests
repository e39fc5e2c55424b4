import test_tabs { css }
import ../rules/small_chain { bay, cove, drafting_swap, fell, small }
import ../testing { figures, open_with, rows }

with test_tabs

test "the list of stores can be narrowed to a group" {
  tab = open_with(small(), "/stores")
  expect rows(tab).size == 4
  tab.type("Group", "Coastal")
  expect rows(tab) == [
    "Bay | South | Coastal | 80 m | none | 4 m | 4",
    "Cove | South | Coastal | 49 m | none | none | 2",
  ]
}

test "a store says why it does or doesn't carry each product" {
  tab = open_with(small(), "/")
  tab.click(css("circle[data-tip=Cove]"))
  expect figures(tab) == ["2 products", "2", "0", "£40.00"]
  expect rows(tab) == [
    "Tea Food | Carried | From Basics (Coastal). | 15",
    "Water Food | Carried | From Basics (Coastal) and Beach (Coastal). | 20",
    "Gelato Food | Lacks fixture | Needs 1 m of freezer, and the store has none. | 0",
    "Kayak Leisure | Lacks fixture | Needs 50 m of shelf, and the store has 49 m. | 0",
  ]
}

test "what the draft changes is marked" {
  tab = open_with(drafting_swap(), "/stores")
  tab.click("Bay")
  expect rows(tab)[2]
    == "Gelato Food | Not supplied Dropped in draft | It's only in Beach, which this store's groups don't have. | 29"
  tab.visit("/stores/999")
  expect tab.is_visible("There's no such store")
}

test "a store's map has just the trips that it's part of" {
  tab = open_with(drafting_swap(), "/")
  for (store, trips) in [(bay, 2), (fell, 1), (cove, 0)] {
    tab.visit("/stores/{Int(store)}")
    expect tab.count(css(".trip")) == trips
  }
}
