import ./records { Exception }
import ./small_chain {
  at, basics, bay, beach, coastal, cove, dale, gelato, inland, kayak, small_register, tea, water,
}

test "a store carries what its groups' collections supply" {
  chain = small_register()
  expect verdict(chain, at(bay, gelato)) == :supplied
  expect verdict(chain, at(dale, gelato)) == :not_supplied
  expect sources(chain, at(bay, water)).map(source => source.collection) == [basics, beach]
  expect sources(chain, at(dale, water)) == [Source { group: inland, collection: basics }]
}

test "an exception overrides the collections, but never a fixture" {
  var chain = small_register()
  chain.set_exception(at(bay, tea), Exception { ruling: :exclude })
  for listing in [at(dale, kayak), at(cove, kayak), at(cove, gelato)] {
    chain.set_exception(listing, Exception { ruling: :include })
  }

  expect verdict(chain, at(bay, tea)) == :excluded
  expect verdict(chain, at(cove, gelato)) == :blocked

  // Dale has exactly the 50 m that a kayak needs, and Cove has 49 m.
  expect verdict(chain, at(dale, kayak)) == :included
  expect verdict(chain, at(cove, kayak)) == :blocked

  chain.set_exception(at(bay, tea), none)
  expect carries(chain, at(bay, tea))
}

test "dropping a collection keeps what another still supplies" {
  var chain = small_register()
  chain.detach(coastal, beach)
  expect carries(chain, at(bay, water)) and not carries(chain, at(bay, gelato))
}

test "so does deleting one, and deleting a group leaves its stores with their other groups" {
  var chain = small_register()
  chain.delete_collection(basics)
  expect carries(chain, at(bay, water)) and not carries(chain, at(bay, tea))

  chain = small_register()
  chain.move_stores([bay], none, inland)
  chain.delete_group(coastal)
  expect carries(chain, at(bay, tea)) and not carries(chain, at(cove, tea))
}

test "closing a store or discontinuing a product beats an exception" {
  var chain = small_register()
  chain.set_exception(at(dale, kayak), Exception { ruling: :include })
  chain.products[kayak].is_discontinued = true
  expect verdict(chain, at(dale, kayak)) == :discontinued
  chain.stores[dale].is_closed = true
  expect verdict(chain, at(dale, tea)) == :closed
}

test "a move leaves alone the stores that aren't in the group being left" {
  var chain = small_register()
  chain.move_stores([bay], coastal, none)
  chain.move_stores([bay, cove], coastal, inland)
  chain.move_stores([dale], none, coastal)
  expect chain.stores[bay].groups.is_empty()
  expect chain.stores[cove].groups == Set.of([inland])
  expect chain.stores[dale].groups == Set.of([inland, coastal])
}

test "a move ignores a repeated or unknown store, and one to the same group changes nothing" {
  var chain = small_register()
  chain.move_stores([bay, dale], coastal, coastal)
  expect chain == small_register()
  chain.move_stores([bay, records.StoreId(99), bay], coastal, inland)
  expect chain.members(inland).has(bay) and chain.members(coastal) == [cove]
  expect chain.stores.size == 4
}
