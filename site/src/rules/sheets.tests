import ./small_chain { at, bay, cove, inland, small, small_register, small_stock, tea }

const store_header = "store,region,latitude,longitude,shelf,chiller,freezer,groups\n"

test "importing an exported sheet changes nothing" {
  var chain = small_register()
  chain.stores[bay].name = `=Bay, "007"`
  chain.stores[bay].longitude = -5.25
  chain.stores[cove].is_closed = true
  chain.products[tea].is_discontinued = true
  chain.products[tea].extra_cases = 7
  work = Workspace(chain, small_stock().counts)
  for sheet in Sheet.all { expect load(work, sheet, write(work, sheet)).work == work }
}

test "a row updates the store of that name, or opens a new one, in the draft" {
  work = load(
    small(),
    :stores,
    store_header + "BAY,West,50,0,9,0,0,inland\nTor,West,51,1,9,0,0,Inland; Moor\n",
  ).work
  expect work.current == small_register()
  expect work.draft.stores[bay].groups == Set.of([inland])
  expect work.draft.stores.size == 5
  expect work.draft.group_names(work.draft.stores.value_at(4).groups) == ["Inland", "Moor"]
}

test "a sheet with a bad row is refused" {
  header = "store,product,units\nBay,Tea,7\n"
  expect load(small(), :counts, header).work.stock.on_hand(at(bay, tea)) == 7
  expect load(small(), :counts, header + "bay,Tea,8\n") fails BadSheet {
    reason: "Tea at bay is listed twice.",
  }

  for row in ["Tor,Tea,1", "Bay,Jam,1", "Cove,Tea,-1", "Cove,Tea,1.5", "Cove,Tea,5012345678900"] {
    expect load(small(), :counts, header + row) fails BadSheet { .. }
  }

  expect load(small(), :stores, header) fails BadSheet { .. }
  expect load(small(), :stores, store_header + " ,West,50,0,9,0,0,\n") fails BadSheet { .. }
}

const product_header =
  "product,department,unit_cost,case_size,opening_cases,fixture,meters_needed,collections"

// Imports Tea, which has five extra cases, and a new product. Returns the extra cases of both.
fn extra_cases_after(column: Str, cell: Str) -> List<Int> {
  var work = small()
  work.draft.products[tea].extra_cases = 5
  rows = ["Tea", "Jam"].map(name => "{name},Food,2,10,1,shelf,1,Basics{cell}\n")
  products = load(work, :products, "{product_header}{column}\n{rows.join("")}").work.draft.products
  [products[tea].extra_cases, products.value_at(4).extra_cases]
}

test "a sheet sets extra cases from 0 to 1,000, and leaves them alone if it doesn't give them" {
  expect extra_cases_after(",extra_cases", ",0") == [0, 0]
  expect extra_cases_after(",extra_cases", ",1000") == [1000, 1000]
  expect extra_cases_after(",extra_cases", ",") == [5, 2]
  expect extra_cases_after("", "") == [5, 2]
  for cell in [",-1", ",1.5", ",1001", ",many"] {
    expect extra_cases_after(",extra_cases", cell) fails BadSheet { .. }
  }
}
