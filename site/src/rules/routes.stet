// Finds the trips that a product could make from its senders to its receivers.
import ./matching { Reach }
import ./records { Listing, ProductId, StoreId }
import ./register { Register }

pub data Route { from: StoreId, to: StoreId, km: Int }

pub spec fn trip_km(register: Register, from: StoreId, to: StoreId) -> Int {
  opaque

  sender = register.stores.get(from) else return 0
  receiver = register.stores.get(to) else return 0
  sender.checked_km_to(receiver) else 0
}

// This is spelled out, so that it shares no code with `allows`.
pub spec fn is_within(reach: Reach, register: Register, from: StoreId, to: StoreId) -> Bool {
  longest = reach.km else return true
  trip_km(register, from, to) <= longest
}

pub spec fn could_trade(
  reach: Reach,
  register: Register,
  sender: Listing,
  receiver: Listing,
) -> Bool {
  sender.product == receiver.product and is_within(reach, register, sender.store, receiver.store)
}

pub spec fn has_route(found: [Route], from: StoreId, to: StoreId) -> Bool {
  any route in found { route.from == from and route.to == to }
}

pub spec fn are_shortest_first(register: Register, found: [Route]) -> Bool {
  (every route in found { route.km == trip_km(register, route.from, route.to) })
    and every later in 0..found.size {
      every earlier in 0..later { found[earlier].km <= found[later].km }
    }
}

// Returns each of the product's routes that's within reach, shortest first.
pub fn for_product(
  register: Register,
  product: ProductId,
  senders: [Listing],
  receivers: [Listing],
  reach: Reach,
) -> List<Route> {
  claim are_shortest_first(register, result)
  claim every route in result {
    senders.has(Listing { store: route.from, product })
      and receivers.has(Listing { store: route.to, product })
      and is_within(reach, register, route.from, route.to)
  }

  claim every sender in senders {
    every receiver in receivers {
      if sender.product == product and could_trade(reach, register, sender, receiver) {
        has_route(result, sender.store, receiver.store)
      }
    }
  }

  between(register, stores_with(senders, product), stores_with(receivers, product), reach)
}

fn stores_with(listings: [Listing], product: ProductId) -> List<StoreId> {
  claim every store in result { listings.has(Listing { store, product }) }
  claim every listing in listings { listing.product != product or result.has(listing.store) }

  listings.filter(listing => listing.product == product).map(listing => listing.store)
}

fn between(
  register: Register,
  senders: [StoreId],
  receivers: [StoreId],
  reach: Reach,
) -> List<Route> {
  claim every route in result { senders.has(route.from) and receivers.has(route.to) }
  claim every route in result { is_within(reach, register, route.from, route.to) }
  claim are_shortest_first(register, result)
  claim every from in senders {
    every to in receivers {
      if is_within(reach, register, from, to) { has_route(result, from, to) }
    }
  }

  // The invariants say that each pair which has been looked at has its route, if it's within reach.
  var found = List<Route>()
  for senders_done, from in senders {
    invariant every route in found { route.km == trip_km(register, route.from, route.to) }
    invariant every sender in senders[..senders_done] {
      every to in receivers {
        if is_within(reach, register, sender, to) { has_route(found, sender, to) }
      }
    }

    spec earlier = found
    for receivers_done, to in receivers {
      invariant every route in found { route.km == trip_km(register, route.from, route.to) }
      invariant every route in earlier { found.has(route) }
      invariant every receiver in receivers[..receivers_done] {
        if is_within(reach, register, from, receiver) { has_route(found, from, receiver) }
      }

      km = register.stores[from].km_to(register.stores[to])
      if reach.allows(km) { found.push(Route { from, to, km }) }
    }
  }

  found.sorted_by(route => route.km)
}
