// Finds the open transfers that are no longer wanted. Nothing stores a mark, so it goes once it's
// untrue.
import ./balance { cases_needed, cases_that_fit, to_order_at }
import ./matching { Reach }
import ./records { Listing }
import ./register { Register }
import ./routes { is_within }
import ./stock { Stock, Transfer, cases_bound_for }

pub data Marks { transfer: Transfer, cases_not_needed: Int, is_too_far: Bool }

pub fn Marks.has_any(self) -> Bool { @cases_not_needed > 0 or @is_too_far }

spec fn need_at(register: Register, stock: Stock, listing: Listing) -> Int {
  product = register.products.get(listing.product) else return 0
  cases_needed(product, stock.on_hand(listing))
}

// A part case can leave the need higher than the ceiling allows, so this is the greater of the two.
spec fn top_up_limit_at(register: Register, stock: Stock, listing: Listing) -> Int {
  product = register.products.get(listing.product) else return 0
  max(need_at(register, stock, listing), cases_that_fit(product, stock.on_hand(listing)))
}

spec fn not_needed_at(listing: Listing, judged: [Marks]) -> Int {
  judged.sum(it => if it.transfer.receiver() == listing { it.cases_not_needed } else { 0 })
}

// A transfer meets what the earlier ones have left of the need, or of the limit for a top-up.
spec fn fits(
  marks: Marks,
  register: Register,
  stock: Stock,
  reach: Reach,
  earlier: [Transfer],
  transfer: Transfer,
) -> Bool {
  receiver = transfer.receiver()
  limit = if transfer.is_top_up {
    top_up_limit_at(register, stock, receiver)
  } else {
    need_at(register, stock, receiver)
  }

  left = max(0, limit - cases_bound_for(receiver, earlier))
  marks.transfer == transfer
    and marks.cases_not_needed == max(0, transfer.cases - left)
    and marks.is_too_far == not is_within(reach, register, transfer.from, transfer.to)
}

// The cases marked for a store and product add up to just what's coming beyond its need. With
// top-ups among them, that's the most, and the least is what's beyond its ceiling too.
spec fn adds_up(
  marked: Int,
  register: Register,
  stock: Stock,
  transfers: [Transfer],
  listing: Listing,
) -> Bool {
  coming = cases_bound_for(listing, transfers)
  beyond_need = max(0, coming - need_at(register, stock, listing))
  if transfers.any(it => it.is_top_up and it.receiver() == listing) {
    max(0, coming - top_up_limit_at(register, stock, listing)) <= marked <= beyond_need
  } else {
    marked == beyond_need
  }
}

// Returns the marks of each open transfer, lowest number first.
pub fn judge(register: Register, stock: Stock, reach: Reach) -> List<Marks> {
  spec open = stock.transfers()
  claim result.size == open.size
  claim every index, it in result { fits(it, register, stock, reach, open[..index], open[index]) }
  claim every listing: Listing {
    adds_up(not_needed_at(listing, result), register, stock, open, listing)
  }

  // A planner who holds back the marked cases never leaves a store short, or orders them again.
  claim every listing: Listing {
    if not_needed_at(listing, result) > 0 and register.products.get(listing.product) is some(it) {
      kept = stock.cases_coming(listing) - not_needed_at(listing, result)
      stock.on_hand(listing) + kept * it.case_size >= it.opening_cases * it.case_size
        and to_order_at(register, stock, listing) == 0
    }
  }

  var coming = Map<Listing, Int>(), judged = List<Marks>()
  transfers = stock.transfers()
  for done, transfer in transfers {
    invariant every index, it in judged {
      fits(it, register, stock, reach, transfers[..index], transfers[index])
    }

    invariant every listing: Listing {
      (coming.get(listing) else 0) == cases_bound_for(listing, transfers[..done])
    }

    invariant every listing: Listing {
      adds_up(not_needed_at(listing, judged), register, stock, transfers[..done], listing)
    }

    product = register.products[transfer.product]
    on_hand = stock.on_hand(transfer.receiver())
    need = cases_needed(product, on_hand)
    limit = if transfer.is_top_up { max(need, cases_that_fit(product, on_hand)) } else { need }
    edit so_far = coming.get_or_insert(transfer.receiver(), 0)
    so_far += transfer.cases
    judged.push(Marks {
      transfer,
      cases_not_needed: (so_far - limit).clamp(0, transfer.cases),
      is_too_far: is_too_far(register, reach, transfer),
    })
  }

  judged
}

fn is_too_far(register: Register, reach: Reach, transfer: Transfer) -> Bool {
  claim result == not is_within(reach, register, transfer.from, transfer.to)

  not reach.allows(register.stores[transfer.from].km_to(register.stores[transfer.to]))
}
