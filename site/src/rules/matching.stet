// Drafts transfers from the stores that have leftovers to the stores that need them, or have room.
import ./balance { Level, fits_all_coming, needs_all_coming, wanted_at }
import ./carrying { carries }
import ./records { CaseSize, Listing, ProductId, StoreId }
import ./register { Register }
import ./routes { Route, are_shortest_first, could_trade, has_route, is_within, trip_km }
import ./stock { Stock, Transfer, cases_bound_for }

part proofs/matching

// The longest trip that's worth making.
pub table Reach | km: Int? | label: Str {
  km_50         | 50       | "50 km"
  km_100        | 100      | "100 km"
  km_200        | 200      | "200 km"
  km_400        | 400      | "400 km"
  anywhere      | none     | "Any distance"
}

pub fn Reach.allows(self, km: Int) -> Bool { km <= (@km else km) }

spec fn has_spare_case(register: Register, stock: Stock, sender: Listing) -> Bool {
  product = register.products.get(sender.product) else return false
  stock.unpromised(sender) >= product.case_size
}

pub spec fn can_send(
  level: Level,
  register: Register,
  stock: Stock,
  sender: Listing,
  receiver: Listing,
) -> Bool {
  has_spare_case(register, stock, sender) and wanted_at(level, register, stock, receiver) > 0
}

// Nothing more could go from this sender to this receiver, and no longer trip is to blame. Either
// the sender's whole cases have all gone no farther, or the receiver's have all come from no
// farther.
pub spec fn had_its_turn(
  level: Level,
  register: Register,
  stock: Stock,
  drafted: [Transfer],
  product: ProductId,
  from: StoreId,
  to: StoreId,
) -> Bool {
  opaque

  (sender, receiver) = (Listing { store: from, product }, Listing { store: to, product })
  km = trip_km(register, from, to)
  is_used_up = not has_spare_case(register, stock, sender) and every it in drafted {
    it.sender() != sender or trip_km(register, it.from, it.to) <= km
  }

  is_served = wanted_at(level, register, stock, receiver) == 0 and every it in drafted {
    it.receiver() != receiver or trip_km(register, it.from, it.to) <= km
  }

  is_used_up or is_served
}

// The stock has gained just these transfers. Each of their cases is one fewer that's wanted, so
// nobody is filled beyond the level.
spec fn opens_just(
  level: Level,
  drafted: [Transfer],
  register: Register,
  before: Stock,
  after: Stock,
) -> Bool {
  are_open = every transfer: Transfer {
    after.is_open(transfer) == (before.is_open(transfer) or drafted.has(transfer))
  }

  are_needed = every listing: Listing {
    wanted_at(level, register, after, listing)
      == wanted_at(level, register, before, listing) - cases_bound_for(listing, drafted)
  }

  are_coming = every listing: Listing {
    after.cases_coming(listing) == before.cases_coming(listing) + cases_bound_for(listing, drafted)
  }

  frees_nothing = every listing: Listing { after.unpromised(listing) <= before.unpromised(listing) }
  identical(after.counts, before.counts)
    and are_open
    and are_coming
    and are_needed
    and frees_nothing
}

spec fn takes_all_coming(level: Level, register: Register, stock: Stock, listing: Listing) -> Bool {
  match level {
    :opening => needs_all_coming(register, stock, listing)
    :ceiling => fits_all_coming(register, stock, listing)
  }
}

// Takes the shortest routes first, and sends as many whole cases along each as the sender can spare
// and the receiver still wants. That's easy to explain, though it may not give the least mileage,
// or move the most cases under a limit. Ties go by the order of `senders`, and then of `receivers`.
// Filling to the ceiling makes top-ups.
pub fn draft_transfers(
  edit stock: Stock,
  level: Level,
  register: Register,
  senders: [Listing],
  receivers: [Listing],
  reach: Reach,
) -> List<Transfer> {
  proved require every receiver in receivers { carries(register, receiver) }
  claim opens_just(level, result, register, old stock, stock)
  claim every transfer in result {
    senders.has(transfer.sender())
      and receivers.has(transfer.receiver())
      and has_current_case(register, transfer)
      and transfer.is_top_up == (level == :ceiling)
      and has_spare_case(register, old stock, transfer.sender())
      and is_within(reach, register, transfer.from, transfer.to)
  }

  claim every transfer in result {
    takes_all_coming(level, register, stock, transfer.receiver())
  }

  claim every sender in senders {
    every receiver in receivers {
      if could_trade(reach, register, sender, receiver) {
        had_its_turn(level, register, stock, result, sender.product, sender.store, receiver.store)
          and not can_send(level, register, stock, sender, receiver)
      }
    }
  }

  var wanted = balance.cases_wanted(level, register, stock, receivers)
  var drafted = List<Transfer>()
  for product, _ in register.products {
    invariant opens_just(level, drafted, register, old stock, stock)
    invariant is_in_step(level, wanted, register, stock)
    invariant every transfer in drafted {
      not _rest.has(transfer.product)
        and senders.has(transfer.sender())
        and receivers.has(transfer.receiver())
        and has_current_case(register, transfer)
        and transfer.is_top_up == (level == :ceiling)
        and has_spare_case(register, old stock, transfer.sender())
        and is_within(reach, register, transfer.from, transfer.to)
    }

    invariant every sender in senders {
      every receiver in receivers {
        if not _rest.has(sender.product) and could_trade(reach, register, sender, receiver) {
          had_its_turn(
            level, register, stock, drafted, sender.product, sender.store, receiver.store,
          )
        }
      }
    }

    found = routes.for_product(register, product, senders, receivers, reach)
    spec earlier = stock
    more = send_along(edit stock, edit wanted, level, register, product, found)
    prove every sender in senders {
      every receiver in receivers {
        if sender.product == product and could_trade(reach, register, sender, receiver) {
          has_route(found, sender.store, receiver.store)
            and had_its_turn(
              level, register, stock, more, sender.product, sender.store, receiver.store,
            )
        }
      }
    }

    proof turns_are_kept(level, register, earlier, stock, drafted, more, product)
    drafted += more
  }

  prove every it in drafted { takes_all_coming(level, register, stock, it.receiver()) } by {
    prove cases_bound_for(it.receiver(), drafted) > 0
    is_not_overfilled(level, register, old stock, stock, drafted, it.receiver())
  }

  drafted
}

// `wanted` has the cases that each receiver can still take.
fn send_along(
  edit stock: Stock,
  edit wanted: Map<Listing, Int>,
  level: Level,
  register: Register,
  product: ProductId,
  found: [Route],
) -> List<Transfer> {
  proved require are_shortest_first(register, found)
  proved require is_in_step(level, wanted, register, stock)
  claim is_in_step(level, wanted, register, stock)
  claim opens_just(level, result, register, old stock, stock)
  claim every transfer in result {
    transfer.product == product
      and has_current_case(register, transfer)
      and transfer.is_top_up == (level == :ceiling)
      and has_spare_case(register, old stock, transfer.sender())
      and has_route(found, transfer.from, transfer.to)
  }

  claim every route in found {
    had_its_turn(level, register, stock, result, product, route.from, route.to)
  }

  case_size = register.products[product].case_size
  var drafted = List<Transfer>()
  for done, route in found {
    invariant is_in_step(level, wanted, register, stock)
    invariant opens_just(level, drafted, register, old stock, stock)
    invariant every transfer in drafted {
      transfer.product == product
        and has_current_case(register, transfer)
        and transfer.is_top_up == (level == :ceiling)
        and has_spare_case(register, old stock, transfer.sender())
        and has_route(found[..done], transfer.from, transfer.to)
    }

    invariant every taken in found[..done] {
      had_its_turn(level, register, stock, drafted, product, taken.from, taken.to)
    }

    prove every it in drafted { trip_km(register, it.from, it.to) <= route.km }
    spec earlier = stock
    if send_most(edit stock, edit wanted, level, register, product, case_size, route)
        is some(transfer) {
      proof turns_outlast_a_transfer(level, register, earlier, stock, drafted, transfer)
      drafted.push(transfer)
    }

    prove had_its_turn(level, register, stock, drafted, product, route.from, route.to)
  }

  drafted
}

// Opens the largest transfer that's of use along the route, if there's any.
fn send_most(
  edit stock: Stock,
  edit wanted: Map<Listing, Int>,
  level: Level,
  register: Register,
  product: ProductId,
  case_size: CaseSize,
  route: Route,
) -> Transfer? {
  proved require register.products.get(product)?.case_size == case_size
  proved require is_in_step(level, wanted, register, stock)
  claim is_in_step(level, wanted, register, stock)
  claim not can_send(
    level,
    register,
    stock,
    Listing { store: route.from, product },
    Listing { store: route.to, product },
  )
  claim if result is some(sent) {
    (sent.product, sent.from, sent.to) == (product, route.from, route.to)
      and has_current_case(register, sent)
      and sent.is_top_up == (level == :ceiling)
      and can_send(level, register, old stock, sent.sender(), sent.receiver())
      and opens_just(level, [sent], register, old stock, stock)
  } else {
    identical(stock, old stock)
  }

  sender = Listing { store: route.from, product }
  receiver = Listing { store: route.to, product }
  cases = min(stock.spare(sender) / case_size, wanted[receiver])
  if cases < 1 { return none }

  prove cases == wanted[receiver] or stock.spare(sender) - cases * case_size < case_size
  number = stock.last_number + 1
  Route { from, to, .. } = route
  transfer = Transfer { number, product, from, to, cases, case_size, is_top_up: level == :ceiling }
  if not stock.reserve(transfer) { panic("the cases were spare") }
  prove every listing: Listing {
    wanted_at(level, register, stock, listing)
      == wanted_at(level, register, old stock, listing)
        - if listing == receiver { cases } else { 0 }
  }

  wanted[receiver] -= cases
  transfer
}

spec fn is_in_step(
  level: Level,
  wanted: Map<Listing, Int>,
  register: Register,
  stock: Stock,
) -> Bool {
  every listing, cases in wanted { cases == wanted_at(level, register, stock, listing) }
}

pub fn has_current_case(register: Register, transfer: Transfer) -> Bool {
  register.products.get(transfer.product)?.case_size == transfer.case_size
}
