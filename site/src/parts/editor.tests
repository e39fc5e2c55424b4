import test_tabs { BrowserTab, css, open_tab }
import ../rules/records { Product }
import ../rules/small_chain { bay, cove, gelato, small, tea }
import ../testing { draft_bar, figures, open_with, pick, saved_work, visit_sample_product }

with test_tabs

test "fitting a freezer brings in the gelato that was waiting for one" {
  tab = open_with(small(), "/stores/{Int(cove)}")
  tab.click("Edit store")
  tab.type("Freezer (m)", "1")
  tab.click("Add to draft")
  expect draft_bar(tab)[1..5] == ["1 change", "+1 −0", "listings in 1 store", "£54.00"]
}

test "a closing store's stock opens a new one, whose name has to be its own" {
  tab = open_with(small(), "/stores/{Int(bay)}")
  tab.click("Edit store")
  tab.click("Closed, and carrying nothing")
  tab.click("Add to draft")

  tab.visit("/stores")
  tab.click("New store")
  tab.click("Add to draft")
  expect tab.is_visible("Enter a name.")
  for (field, text) in [
    ("Name", " dale"), ("Latitude", "52"), ("Longitude", "-1.5"), ("Shelf (m)", "9"),
  ] {
    tab.type(field, text)
  }

  pick(tab, "In groups", "Inland")
  tab.click("Add to draft")
  expect tab.is_visible("That name is taken.")
  tab.type("Name", "Tor")
  tab.click("Add to draft")
  expect tab.texts(css("h1")) == ["Tor"]

  // Bay holds £627, and Tor takes a £20 case of tea and a £5 case of water.
  tab.click("Review")
  expect tab.texts(css(".flow-chart dd")) == ["£602.00", "£25.00", "£0.00"]
}

test "a new product goes only where it fits" {
  tab = open_with(small(), "/products")
  tab.click("New product")
  for (field, text) in [
    ("Name", "Peas"),
    ("Unit cost (£)", "1.25"),
    ("Units in a case", "0"),
    ("Fixture", "Freezer"),
    ("Least length of it (m)", "2"),
  ] {
    tab.type(field, text)
  }

  pick(tab, "In collections", "Basics")
  tab.click("Add to draft")
  expect tab.count(css(".field-error")) == 1 and draft_bar(tab).is_empty()
  tab.type("Units in a case", "8")
  tab.click("Add to draft")
  expect figures(tab) == ["2 stores", "2", "0", "£0.00"] and draft_bar(tab)[4] == "£20.00"
}

test "saving a product unchanged drafts nothing, and discontinuing it strands its stock" {
  tab = open_with(small(), "/products/{Int(gelato)}")
  tab.click("Edit product")
  tab.click("Add to draft")
  expect draft_bar(tab).is_empty()
  tab.click("Edit product")
  tab.click("Discontinued in every store")
  tab.click("Add to draft")
  expect draft_bar(tab)[6] == "£87.00"
}

test "a form that's open doesn't undo a move that's made in another tab" {
  first = open_with(small(), "/stores/{Int(cove)}")
  first.click("Edit store")
  first.type("Freezer (m)", "1")

  second = open_tab("/stores/{Int(cove)}")
  second.click("Move")
  second.type("To", "Inland")
  second.click("Add to draft")

  // The first press stops to point out the other tab's change.
  for _ in 0..2 { first.click("Add to draft") }
  first.click("Review")
  expect first.texts(css(".changes li"))
    == ["Move Cove from Coastal to Inland", "Refit Cove from 0 m to 1 m of freezer"]
}

fn save_name(tab: BrowserTab, name: Str) {
  tab.type("Name", name)
  tab.click("Add to draft")
}

test "a name is trimmed, and refused if it's taken, blank or has a semicolon" {
  set_time_limit(120s)
  tab = open_tab("/groups")
  tab.click("New group")
  for (name, reason) in [
    (" large COASTAL ", "That name is taken."),
    ("Lakes; Fells", "Leave out the semicolon."),
    ("  ", "Enter a name."),
  ] {
    save_name(tab, name)
    expect tab.is_visible(reason)
  }

  save_name(tab, "  Lakes ")

  tab.click("Assortment")
  tab.click("New collection")
  save_name(tab, "garden")
  expect tab.is_visible("That name is taken.")
  save_name(tab, "Boats")

  visit_sample_product(tab, "Paddleboard")
  tab.click("Edit product")
  save_name(tab, "bodyboard")
  expect tab.is_visible("That name is taken.")
  save_name(tab, " Paddle board ")

  tab.click("Review")
  expect tab.texts(css(".changes li"))
    == ["Create the group Lakes", "Create the collection Boats", "Edit the details of Paddle board"]

  // The screen would hide any spaces that were left around a name.
  draft = saved_work(tab).draft
  expect draft.groups.any((_, it) => it.name == "Lakes")
  expect draft.products.any((_, it) => it.name == "Paddle board")
}

test "a product can be picked though many others have its name in theirs" {
  var work = small()
  for blend in 0..70 {
    work.draft.add_product(Product { ..work.draft.products[tea], name: "Green tea {blend}" })
  }

  tab = open_with(work, "/")
  tab.click("Edit Beach")
  pick(tab, "Its products", "Tea")
  tab.click("Add to draft")
  expect tab.texts(css("tbody small")) == ["2 products", "4 products"]
}

test "extra cases start at two, and a change to them goes into the draft" {
  tab = open_with(small(), "/products")
  tab.click("New product")
  expect tab.value("Extra cases") == "2"

  tab.visit("/products/{Int(gelato)}")
  expect tab.has_text(css("hgroup"), "Takes 2 extra cases")
  tab.click("Edit product")
  for refused in ["-1", "1.5", "1001"] {
    tab.type("Extra cases", refused)
    tab.click("Add to draft")
    expect tab.count(css(".field-error")) == 1 and draft_bar(tab).is_empty()
  }

  tab.type("Extra cases", "0")
  tab.click("Add to draft")
  expect tab.has_text(css("hgroup"), "Takes 0 extra cases")
  expect saved_work(tab).current.products[gelato].extra_cases == 2
  tab.click("Review")
  expect tab.texts(css(".changes li")) == ["Edit the details of Gelato"]
}
