// Says why stock is stranded, going by the stores that would take it.
import ./balance { Leftover, to_order_at }
import ./matching { Reach }
import ./records { Listing, ProductId, StoreId }
import ./register { Register }
import ./routes { is_within }
import ./stock { Stock }

pub table Why | label: Str {
  part_case   | "Part case"
  can_be_sent | "Can be sent"
  too_far     | "Too far"
  no_taker    | "No taker"
}

// Gives a reason for each leftover. Each is judged alone, so several may count on the same taker.
pub fn judge(register: Register, stock: Stock, reach: Reach, leftovers: [Leftover]) -> List<Why> {
  // Stock is never called "No taker" while a store still has cases of it to order.
  claim result.size == leftovers.size
  claim every index, leftover in leftovers {
    every store: StoreId {
      listing = Listing { store, product: leftover.listing.product }
      if to_order_at(register, stock, listing) > 0 { result[index] != :no_taker }
    }
  }

  // Each gets the first reason that fits.
  claim every index, leftover in leftovers {
    (from, product) = (leftover.listing.store, leftover.listing.product)
    is_wanted = any store: StoreId { to_order_at(register, stock, Listing { store, product }) > 0 }
    is_wanted_nearby = any store: StoreId {
      to_order_at(register, stock, Listing { store, product }) > 0
        and is_within(reach, register, from, store)
    }

    result[index]
      == if leftover.on_hand - leftover.leaving < register.products[product].case_size {
        Why.part_case
      } else if is_wanted_nearby {
        Why.can_be_sent
      } else if is_wanted {
        Why.too_far
      } else {
        Why.no_taker
      }
  }

  takers = takers_by_product(register, stock)
  leftovers.map(leftover => {
    product = leftover.listing.product
    if leftover.stranded() < register.products[product].case_size { return Why.part_case }

    stores = takers.get(product) else return Why.no_taker
    sender = register.stores[leftover.listing.store]
    is_near = stores.any(store => reach.allows(sender.km_to(register.stores[store])))
    if is_near { Why.can_be_sent } else { Why.too_far }
  })
}

// Finds the stores that still have cases to order. A product that has none is left out.
fn takers_by_product(register: Register, stock: Stock) -> Map<ProductId, List<StoreId>> {
  claim every listing: Listing {
    (to_order_at(register, stock, listing) > 0)
      == (result.get(listing.product) is some(stores) and stores.has(listing.store))
  }

  claim every _, stores in result { not stores.is_empty() }

  var takers = Map<ProductId, List<StoreId>>()
  orders = balance.orders(register, stock)
  for done, need in orders {
    invariant every listing: Listing {
      orders[..done].any(it => it.listing == listing)
        == (takers.get(listing.product) is some(stores) and stores.has(listing.store))
    }

    takers.get_or_insert(need.listing.product, []).push(need.listing.store)
  }

  takers
}
