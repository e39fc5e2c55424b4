import test_tabs { css, wait }
import ../rules/small_chain { after_swap, bay, small, tea }
import ../testing {
  click_outside_dialog, figures, names_taken_back, open_after_example, open_sample_panel, open_with,
  rows, save_count, saved_work, warning,
}

with test_tabs

test "a closed store's explanation says that it's closed" {
  var work = small()
  work.draft.stores[bay].is_closed = true
  tab = open_with(work, "/stores/{Int(bay)}")
  expect rows(tab).has("Tea Food | Store closed Dropped in draft | The store is closed. | 15")
  tab.click("Tea at Bay")
  expect tab.texts(css("[data-answer=no] :is(b, p)"))
    == ["Is the store open?", "The store is closed."]
}

test "a discontinued product's explanation says that it's discontinued" {
  var work = small()
  work.draft.products[tea].is_discontinued = true
  tab = open_with(work, "/products/{Int(tea)}")
  expect rows(tab)[0]
    == "Bay South | Discontinued Dropped in draft | The product is discontinued. | 15"
  tab.click("Tea at Bay")
  expect tab.texts(css("[data-answer=no] :is(b, p)"))
    == ["Is the product still sold?", "The product is discontinued."]
}

test "a click outside closes the sheet once its entries are saved" {
  tab = open_with(small(), "/stores/{Int(bay)}")
  tab.click("Tea at Bay")
  tab.type("Exception", "Never carry")
  tab.click("Add to draft")
  tab.type("Units in stock", "7")
  tab.click("Save count")
  expect tab.count(css("dialog")) == 1
  click_outside_dialog(tab)
  expect tab.count(css("dialog")) == 0
}

test "a count below what was promised cancels a transfer, and nonsense isn't saved" {
  tab = open_with(after_swap(), "/stores/{Int(bay)}")
  tab.click("Gelato at Bay")
  tab.type("Units in stock", "-3")
  tab.click("Save count")
  expect tab.has_text(css("dialog"), "Open transfers will take 24 units.")
  tab.type("Units in stock", "23")
  tab.click("Save count")
  expect warning(tab) == [
    "The count canceled 1 transfer, since less was counted than was promised. Tell these stores:",
    "No. 2, Gelato, Bay to Dale, 1 case",
  ]
  tab.visit("/stock")
  expect figures(tab) == ["£254.00", "2 transfers", "£54.00", "3 cases", "£315.00", "8 units"]
}

test "a typed count names the transfer that it cancels, and still does a minute later" {
  set_time_limit(120s)
  tab = open_after_example()
  open_sample_panel(tab, "Paddleboard", "Torquay")
  save_count(tab, 4)
  expect tab.is_visible("The count was saved.") and warning(tab).is_empty()
  tab.visit("/stock")
  expect figures(tab)[1] == "77 transfers"

  open_sample_panel(tab, "Paddleboard", "Torquay")
  save_count(tab, 3)
  wait(1m)
  expect warning(tab) == [
    "The count canceled 1 transfer, since less was counted than was promised. Tell these stores:",
    "No. 7, Paddleboard, Torquay to Bognor Regis, 2 cases",
  ]
  tab.visit("/stock")
  expect figures(tab)[1] == "76 transfers"
}

test "each typed count names just the transfers that it takes back" {
  set_time_limit(120s)
  tab = open_with(after_swap(), "/stores/{Int(bay)}")
  tab.click("Gelato at Bay")

  // Bay has promised 18 tubs and then 6, so these lie on each side of both limits.
  for units in [each(0, 17, 18, 23, 24), each(1, 19)] {
    before = saved_work(tab)
    save_count(tab, units)
    expect tab.texts(css("dialog .alert li")) == names_taken_back(tab, before)
  }
}

test "what a count canceled stays in sight until the panel closes or another count is saved" {
  tab = open_with(after_swap(), "/stores/{Int(bay)}")
  tab.resize(390, 600)
  tab.click("Gelato at Bay")
  save_count(tab, 18)
  wait(1s)
  line = tab.bounding_box(css(".alert li"))
  expect line.y >= 0.0 and line.y + line.height <= 601.0

  tab.type("Exception", "Never carry")
  tab.click("Add to draft")
  tab.type("Units in stock", "20")
  expect warning(tab)[1..] == ["No. 2, Gelato, Bay to Dale, 1 case"]
  tab.click("Save count")
  expect warning(tab).is_empty()

  save_count(tab, 0)
  expect warning(tab)[1..] == ["No. 1, Gelato, Bay to Fell, 3 cases"]
  tab.click("Close")
  tab.click("Gelato at Bay")
  expect warning(tab).is_empty()
}
