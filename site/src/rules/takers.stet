// Says why stock is stranded, going by the stores that would take it.
import ./balance { Leftover, room_at, to_order_at }
import ./matching { Reach }
import ./records { Listing, ProductId, StoreId }
import ./register { Register }
import ./routes { is_within }
import ./stock { Stock }

pub table Why | label: Str {
  part_case   | "Part case"
  can_be_sent | "Can be sent"
  can_top_up  | "Can top up"
  too_far     | "Too far"
  no_taker    | "No taker"
}

// Gives a reason for each leftover. Each is judged alone, so several may count on the same taker.
pub fn judge(register: Register, stock: Stock, reach: Reach, leftovers: [Leftover]) -> List<Why> {
  // Stock is never called "No taker" while a store still has cases of it to order, or room.
  claim result.size == leftovers.size
  claim every index, leftover in leftovers {
    every store: StoreId {
      listing = Listing { store, product: leftover.listing.product }
      if to_order_at(register, stock, listing) > 0 or room_at(register, stock, listing) > 0 {
        result[index] != :no_taker
      }
    }
  }

  // Each gets the first reason that fits.
  claim every index, leftover in leftovers {
    (from, product) = (leftover.listing.store, leftover.listing.product)
    is_wanted = any store: StoreId { to_order_at(register, stock, Listing { store, product }) > 0 }
    is_wanted_nearby = any store: StoreId {
      to_order_at(register, stock, Listing { store, product }) > 0
        and is_within(reach, register, from, store)
    }

    has_room = any store: StoreId { room_at(register, stock, Listing { store, product }) > 0 }
    has_room_nearby = any store: StoreId {
      room_at(register, stock, Listing { store, product }) > 0
        and is_within(reach, register, from, store)
    }

    result[index]
      == if leftover.on_hand - leftover.leaving < register.products[product].case_size {
        Why.part_case
      } else if is_wanted_nearby {
        Why.can_be_sent
      } else if has_room_nearby {
        Why.can_top_up
      } else if is_wanted or has_room {
        Why.too_far
      } else {
        Why.no_taker
      }
  }

  products = Set.of(leftovers.map(leftover => leftover.listing.product))
  ordering = stores_by_product(balance.orders(register, stock).map(need => need.listing))
  with_room = stores_by_product(balance.with_room(register, stock, products))
  prove every listing: Listing {
    is_among(ordering, listing) == (to_order_at(register, stock, listing) > 0)
  }

  prove every leftover in leftovers {
    every store: StoreId {
      listing = Listing { store, product: leftover.listing.product }
      is_among(with_room, listing) == (room_at(register, stock, listing) > 0)
    }
  }

  prove every product, _ in ordering {
    any store: StoreId { to_order_at(register, stock, Listing { store, product }) > 0 }
  }

  prove every product, _ in with_room {
    any store: StoreId { room_at(register, stock, Listing { store, product }) > 0 }
  }

  leftovers.map(leftover => {
    product = leftover.listing.product
    if leftover.stranded() < register.products[product].case_size { return Why.part_case }
    if is_any_near(register, reach, leftover.listing, ordering) { return Why.can_be_sent }
    if is_any_near(register, reach, leftover.listing, with_room) { return Why.can_top_up }
    if ordering.has(product) or with_room.has(product) { Why.too_far } else { Why.no_taker }
  })
}

spec fn is_among(takers: Map<ProductId, List<StoreId>>, listing: Listing) -> Bool {
  takers.get(listing.product) is some(stores) and stores.has(listing.store)
}

fn is_any_near(
  register: Register,
  reach: Reach,
  sender: Listing,
  takers: Map<ProductId, List<StoreId>>,
) -> Bool {
  claim result == any store: StoreId {
    is_among(takers, Listing { store, product: sender.product })
      and is_within(reach, register, sender.store, store)
  }

  stores = takers.get(sender.product) else return false
  from = register.stores[sender.store]
  stores.any(store => reach.allows(from.km_to(register.stores[store])))
}

// A product that has no listing is left out.
fn stores_by_product(listings: [Listing]) -> Map<ProductId, List<StoreId>> {
  claim every listing: Listing { listings.has(listing) == is_among(result, listing) }
  claim every product, stores in result {
    stores.first() is some(store) and listings.has(Listing { store, product })
  }

  var found = Map<ProductId, List<StoreId>>()
  for done, next in listings {
    invariant every listing: Listing { listings[..done].has(listing) == is_among(found, listing) }
    invariant every _, stores in found { not stores.is_empty() }

    found.get_or_insert(next.product, []).push(next.store)
  }

  found
}
