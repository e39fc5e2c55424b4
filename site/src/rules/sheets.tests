import ./small_chain { at, bay, cove, inland, small, small_register, small_stock, tea }

const store_header = "store,region,latitude,longitude,shelf,chiller,freezer,groups\n"

test "importing an exported sheet changes nothing" {
  var chain = small_register()
  chain.stores[bay].name = `=Bay, "007"`
  chain.stores[bay].longitude = -5.25
  chain.stores[cove].is_closed = true
  chain.products[tea].is_discontinued = true
  work = Workspace(chain, small_stock().counts)
  for sheet in Sheet.all { expect load(work, sheet, write(work, sheet)).work == work }
}

test "a row updates the store of that name, or opens a new one, in the draft" {
  work = load(
    small(),
    :stores,
    store_header + "BAY,West,50,0,9,0,0,inland\nTor,West,51,1,9,0,0,Inland; Moor\n",
  ).work
  expect work.current == small_register()
  expect work.draft.stores[bay].groups == Set.of([inland])
  expect work.draft.stores.size == 5
  expect work.draft.group_names(work.draft.stores.value_at(4).groups) == ["Inland", "Moor"]
}

test "a sheet with a bad row is refused" {
  header = "store,product,units\nBay,Tea,7\n"
  expect load(small(), :counts, header).work.stock.on_hand(at(bay, tea)) == 7
  expect load(small(), :counts, header + "bay,Tea,8\n") fails BadSheet {
    reason: "Tea at bay is listed twice.",
  }

  for row in ["Tor,Tea,1", "Bay,Jam,1", "Cove,Tea,-1", "Cove,Tea,1.5", "Cove,Tea,5012345678900"] {
    expect load(small(), :counts, header + row) fails BadSheet { .. }
  }

  expect load(small(), :stores, header) fails BadSheet { .. }
  expect load(small(), :stores, store_header + " ,West,50,0,9,0,0,\n") fails BadSheet { .. }
}
