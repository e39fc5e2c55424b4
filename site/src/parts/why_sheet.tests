import test_tabs { css }
import ../rules/small_chain { bay, small, tea }
import ../testing { click_outside_dialog, open_with, rows }

with test_tabs

test "a closed store's explanation says that it's closed" {
  var work = small()
  work.draft.stores[bay].is_closed = true
  tab = open_with(work, "/stores/{Int(bay)}")
  expect rows(tab).has("Tea Food | Store closed Dropped in draft | The store is closed. | 15")
  tab.click("Tea at Bay")
  expect tab.texts(css("[data-answer=no] :is(b, p)"))
    == ["Is the store open?", "The store is closed."]
}

test "a discontinued product's explanation says that it's discontinued" {
  var work = small()
  work.draft.products[tea].is_discontinued = true
  tab = open_with(work, "/products/{Int(tea)}")
  expect rows(tab)[0]
    == "Bay South | Discontinued Dropped in draft | The product is discontinued. | 15"
  tab.click("Tea at Bay")
  expect tab.texts(css("[data-answer=no] :is(b, p)"))
    == ["Is the product still sold?", "The product is discontinued."]
}

test "a click outside closes the sheet once its entries are saved" {
  tab = open_with(small(), "/stores/{Int(bay)}")
  tab.click("Tea at Bay")
  tab.type("Exception", "Never carry")
  tab.click("Add to draft")
  tab.type("Units in stock", "7")
  tab.click("Save count")
  expect tab.count(css("dialog")) == 1
  click_outside_dialog(tab)
  expect tab.count(css("dialog")) == 0
}
