import test_tabs
import ../rules/records { Exception }
import ../rules/small_chain { at, dale, fell, kayak, small }
import ../testing { figures, map_dots, open_with, rows }

test "a product says why each store does or doesn't carry it" with test_tabs {
  var work = small()
  work.draft.set_exception(at(dale, kayak), Exception { ruling: :include, reason: "Lake" })
  work.draft.set_exception(at(fell, kayak), Exception { ruling: :exclude, reason: "No water" })
  work.apply_draft(Moment.epoch())

  tab = open_with(work, "/products")
  expect rows(tab) == [
    "Gelato | Food | Beach | Freezer, 1 m | 1 | 1",
    "Kayak | Leisure | Beach | Shelf, 50 m | 1 | 2",
    "Tea | Food | Basics | Shelf, 1 m | 0 | 4",
    "Water | Food | Basics, Beach | Shelf, 1 m | 0 | 4",
  ]

  tab.click("Kayak")
  expect figures(tab) == ["2 stores", "1", "2", "£500.00"]
  expect map_dots(tab) == ["gain", "blocked", "both", "drop"]
  expect rows(tab) == [
    "Dale North | By exception | Always carry: Lake | 0",
    "Bay South | Carried | From Beach (Coastal). | 5",
    "Fell South | Excluded | Never carry: No water | 0",
    "Cove South | Lacks fixture | Needs 50 m of shelf, and the store has 49 m. | 0",
  ]
}
