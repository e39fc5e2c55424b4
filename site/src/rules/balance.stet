// Compares a store's stock with what it should have.
import ./carrying { carries }
import ./records { Listing, Product, ProductId }
import ./register { Register }
import ./stock { Stock, cases_bound_for }

// What a store needs to reach a product's opening stock, and how much of that is on its way.
pub data Need {
  listing: Listing,
  on_hand: Int,
  cases: Int,
  cases_coming: Int,
  // A review leaves out the cases that were on the order list before its draft.
  already_listed: Int = 0,
}

pub fn Need.cases_to_order(self) -> Int { max(0, @cases - @cases_coming) }

pub fn Need.new_cases_to_order(self) -> Int {
  claim result == cases_shown(self)

  max(0, @cases_to_order() - @already_listed)
}

pub spec fn cases_shown(row: Need) -> Int {
  max(0, max(0, row.cases - row.cases_coming) - row.already_listed)
}

// What a store holds of a product that it doesn't carry, and how much of that is leaving.
pub data Leftover {
  listing: Listing,
  on_hand: Int,
  leaving: Int,
  // A review leaves out the units that were stranded before its draft.
  already_stranded: Int = 0,
}

pub fn Leftover.stranded(self) -> Int { @on_hand - @leaving }

pub fn Leftover.newly_stranded(self) -> Int {
  claim result == units_shown(self)

  max(0, @stranded() - @already_stranded)
}

pub spec fn units_shown(row: Leftover) -> Int {
  max(0, row.on_hand - row.leaving - row.already_stranded)
}

// Returns the fewest whole cases that bring `on_hand` up to the opening stock.
pub fn cases_needed(product: Product, on_hand: Int) -> Int {
  require on_hand >= 0
  spec opening = product.opening_cases * product.case_size
  claim result >= 0 and on_hand + result * product.case_size >= opening
  claim result == 0 or on_hand + (result - 1) * product.case_size < opening

  max(0, product.opening_cases - on_hand / product.case_size)
}

// Returns the most whole cases that keep `on_hand` at or below the ceiling.
pub fn cases_that_fit(product: Product, on_hand: Int) -> Int {
  require on_hand >= 0
  spec ceiling = (product.opening_cases + product.extra_cases) * product.case_size
  claim result == 0 or (result > 0 and on_hand + result * product.case_size <= ceiling)
  claim on_hand + (result + 1) * product.case_size > ceiling

  max(0, product.opening_cases + product.extra_cases - on_hand.ceil_div(product.case_size))
}

// These two are what the Stock screen shows for one listing.
pub spec fn stranded_at(register: Register, stock: Stock, listing: Listing) -> Int {
  if carries(register, listing) { 0 } else { stock.unpromised(listing) }
}

pub spec fn to_order_at(register: Register, stock: Stock, listing: Listing) -> Int {
  if not carries(register, listing) { return 0 }
  cases = cases_needed(register.products[listing.product], stock.on_hand(listing))
  max(0, cases - stock.cases_coming(listing))
}

pub spec fn room_at(register: Register, stock: Stock, listing: Listing) -> Int {
  if not carries(register, listing) { return 0 }
  cases = cases_that_fit(register.products[listing.product], stock.on_hand(listing))
  max(0, cases - stock.cases_coming(listing))
}

// How far a store is to be filled. Only the opening stock is ever ordered.
pub type Level = opening | ceiling

pub spec fn wanted_at(level: Level, register: Register, stock: Stock, listing: Listing) -> Int {
  match level {
    :opening => to_order_at(register, stock, listing)
    :ceiling => room_at(register, stock, listing)
  }
}

// With one case fewer on its way, the store would fall short of its opening stock.
pub spec fn needs_all_coming(register: Register, stock: Stock, listing: Listing) -> Bool {
  product = register.products.get(listing.product) else return false
  stock.on_hand(listing) + (stock.cases_coming(listing) - 1) * product.case_size
    < product.opening_cases * product.case_size
}

// With all that's on its way, the store is still at or below its ceiling.
pub spec fn fits_all_coming(register: Register, stock: Stock, listing: Listing) -> Bool {
  product = register.products.get(listing.product) else return false
  stock.on_hand(listing) + stock.cases_coming(listing) * product.case_size
    <= (product.opening_cases + product.extra_cases) * product.case_size
}

pub fn needs(register: Register, stock: Stock, listings: [Listing]) -> List<Need> {
  claim result.size == listings.size
  claim every index, need in result {
    need.listing == listings[index]
      and need.already_listed == 0
      and need.cases_coming >= 0
      and need.cases_coming == stock.cases_coming(need.listing)
      and if carries(register, need.listing) {
        need.cases_to_order() == to_order_at(register, stock, need.listing)
      }
  }

  var coming = Map<Listing, Int>()
  transfers = stock.transfers()
  for done, transfer in transfers {
    invariant every listing: Listing {
      (coming.get(listing) else 0) == cases_bound_for(listing, transfers[..done])
    }

    coming.get_or_insert(transfer.receiver(), 0) += transfer.cases
  }

  listings.map(listing => {
    on_hand = stock.on_hand(listing)
    cases = cases_needed(register.products[listing.product], on_hand)
    Need { listing, on_hand, cases, cases_coming: coming.get(listing) else 0 }
  })
}

// Returns the cases that each listing can still take, counting those that are on their way.
pub fn cases_wanted(
  level: Level,
  register: Register,
  stock: Stock,
  listings: [Listing],
) -> Map<Listing, Int> {
  proved require every listing in listings { carries(register, listing) }
  claim every listing in listings { result.has(listing) }
  claim every listing, cases in result { cases == wanted_at(level, register, stock, listing) }

  Map.of(needs(register, stock, listings), need => {
    cases = match level {
      :opening => need.cases
      :ceiling =>
        cases_that_fit(register.products[need.listing.product], stock.on_hand(need.listing))
    }

    (need.listing, max(0, cases - need.cases_coming))
  })
}

pub fn leftovers(stock: Stock, listings: [Listing]) -> List<Leftover> {
  claim result.size == listings.size
  claim every index, leftover in result {
    leftover.listing == listings[index]
      and leftover.already_stranded == 0
      and leftover.on_hand == stock.on_hand(leftover.listing)
      and leftover.on_hand - leftover.leaving == stock.unpromised(leftover.listing)
  }

  listings.map(listing => {
    on_hand = stock.on_hand(listing)
    Leftover { listing, on_hand, leaving: on_hand - stock.spare(listing) }
  })
}

// Finds the stock that's in a store which doesn't carry it.
pub fn unlisted(register: Register, stock: Stock) -> List<Listing> {
  claim result.all_distinct(listing => listing)
  claim every listing: Listing {
    result.has(listing)
      == (register.has_listing(listing)
        and stock.on_hand(listing) > 0
        and not carries(register, listing))
  }

  register.listings()
    .filter(listing => stock.on_hand(listing) > 0 and not carries(register, listing))
}

// Finds the products that a store carries with less than their opening stock.
pub fn understocked(register: Register, stock: Stock) -> List<Listing> {
  claim result.all_distinct(listing => listing)
  claim every listing in result { carries(register, listing) }
  claim every listing: Listing {
    if to_order_at(register, stock, listing) > 0 { result.has(listing) }
  }

  register.listings().filter(listing => {
    carries(register, listing)
      and cases_needed(register.products[listing.product], stock.on_hand(listing)) > 0
  })
}

// Finds the stores that have room for a case of any of `products`, in the register's order.
pub fn with_room(register: Register, stock: Stock, products: Set<ProductId>) -> List<Listing> {
  claim every listing: Listing {
    result.has(listing) == (products.has(listing.product) and room_at(register, stock, listing) > 0)
  }

  carried = register.listings().filter(it => products.has(it.product) and carries(register, it))
  prove every listing: Listing {
    carried.has(listing) == (products.has(listing.product) and carries(register, listing))
  }

  room = cases_wanted(:ceiling, register, stock, carried)
  prove every listing in carried { room.get(listing) == room_at(register, stock, listing) }
  carried.filter(listing => room[listing] > 0)
}

// Returns the leftovers that the open transfers won't clear.
pub fn stranded(register: Register, stock: Stock) -> List<Leftover> {
  claim result.all_distinct(it => it.listing)
  claim every it in result { it.stranded() == stranded_at(register, stock, it.listing) }
  claim every listing: Listing {
    if register.has_listing(listing) and stranded_at(register, stock, listing) > 0 {
      any it in result { it.listing == listing }
    }
  }

  leftovers(stock, unlisted(register, stock)).filter(leftover => leftover.stranded() > 0)
}

// Returns the needs that the open transfers won't meet.
pub fn orders(register: Register, stock: Stock) -> List<Need> {
  claim result.all_distinct(it => it.listing)
  claim every it in result {
    it.cases_to_order() == to_order_at(register, stock, it.listing) and it.cases_to_order() > 0
  }

  claim every listing: Listing {
    if to_order_at(register, stock, listing) > 0 {
      any it in result { it.listing == listing }
    }
  }

  needs(register, stock, understocked(register, stock)).filter(need => need.cases_to_order() > 0)
}
