import ./records { Exception }
import ./small_chain {
  at, basics, bay, beach, coastal, cove, dale, fell, inland, kayak, small_register, tea,
}

expect name_list(["A", "B", "C", "D"]) == "A, B, C and D"
expect name_list(["A", "B", "C", "D", "E"]) == "A, B, C and 2 more"

test "each kind of edit gets a sentence" {
  var chain = small_register()
  chain.move_stores([dale, fell], inland, coastal)
  chain.move_stores([bay], none, inland)
  chain.detach(coastal, basics)
  chain.collections[beach].products.swap_remove(kayak)
  chain.set_exception(at(bay, tea), Exception { ruling: :include })
  chain.stores[cove].fixtures.freezer = 2
  chain.stores[fell].is_closed = true
  chain.products[tea].case_size = 12
  expect describe(small_register(), chain) == [
    "Add Bay to Inland",
    "Move Dale and Fell from Inland to Coastal",
    "Drop Basics from Coastal",
    "Take Kayak out of Beach",
    "Always carry Tea at Bay",
    "Refit Cove from 0 m to 2 m of freezer",
    "Close Fell",
    "Edit the details of Tea",
  ]
}

test "an edit that's taken back leaves nothing to say" {
  var chain = small_register()
  chain.detach(coastal, basics)
  chain.attach(coastal, basics)
  expect describe(small_register(), chain).is_empty()
}
