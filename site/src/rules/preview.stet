// Works out what would happen to the stock if one register took the place of another.
import ./balance {
  Leftover, Need, cases_shown, needs_all_coming, stranded_at, to_order_at, units_shown,
}
import ./carrying { carries }
import ./matching { Reach, can_send, had_its_turn }
import ./records { Listing, Money, ProductId }
import ./register { Register }
import ./routes { could_trade, is_within }
import ./stock { Stock, Transfer }

part proofs/preview

pub data Preview {
  gained: List<Listing>,
  dropped: List<Listing>,
  // Each rise in cases to order, and each need that the drafted transfers meet in full.
  opening: List<Need>,
  // Each rise in stranded units.
  stranded: List<Leftover>,
  drafted: List<Transfer>,
  // These were open before, and the change leaves no reason to make them.
  withdrawn: List<Transfer>,
  // The stock with both of those changes to its transfers. Nothing has moved yet.
  stock: Stock,
}

// A transfer is worth making if it takes the product's own cases from a store that doesn't carry
// it to one that does.
pub fn is_useful(register: Register, transfer: Transfer) -> Bool {
  not carries(register, transfer.sender())
    and carries(register, transfer.receiver())
    and matching.has_current_case(register, transfer)
}

spec fn shows_units(rows: [Leftover], listing: Listing, units: Int) -> Bool {
  any row in rows { row.listing == listing and units_shown(row) == units }
}

spec fn shows_cases(rows: [Need], listing: Listing, cases: Int) -> Bool {
  any row in rows { row.listing == listing and cases_shown(row) == cases }
}

spec fn shows_only_leftovers(
  rows: [Leftover],
  before: Register,
  stock_before: Stock,
  after: Register,
  stock: Stock,
) -> Bool {
  rows.all_distinct(row => row.listing) and every row in rows {
    rise = stranded_at(after, stock, row.listing) - stranded_at(before, stock_before, row.listing)
    rise > 0 and units_shown(row) == rise
  }
}

spec fn shows_only_orders(
  rows: [Need],
  before: Register,
  stock_before: Stock,
  after: Register,
  stock: Stock,
) -> Bool {
  rows.all_distinct(row => row.listing) and every row in rows {
    rise = to_order_at(after, stock, row.listing) - to_order_at(before, stock_before, row.listing)
    rise >= 0 and cases_shown(row) == rise
  }
}

pub fn Preview.new(before: Register, after: Register, take stock: Stock, reach: Reach) -> Preview {
  claim every transfer in result.drafted {
    carries(before, transfer.sender())
      and not carries(before, transfer.receiver())
      and result.stock.is_open(transfer)
      and not transfer.is_top_up
  }

  claim every transfer: Transfer {
    if result.stock.is_open(transfer) { is_useful(after, transfer) }
  }

  claim identical(result.stock.counts, (old stock).counts)

  // It withdraws just the transfers that it makes pointless, and opens just those that it lists.
  claim every transfer: Transfer {
    result.withdrawn.has(transfer)
      == ((old stock).is_open(transfer) and not is_useful(after, transfer))
  }

  claim every transfer: Transfer {
    stays = (old stock).is_open(transfer) and is_useful(after, transfer)
    result.stock.is_open(transfer) == (stays or result.drafted.has(transfer))
  }

  claim every transfer in result.drafted {
    is_within(reach, after, transfer.from, transfer.to)
      and needs_all_coming(after, result.stock, transfer.receiver())
  }

  claim every listing: Listing {
    (was, now) = (carries(before, listing), carries(after, listing))
    result.gained.has(listing) == (now and not was)
      and result.dropped.has(listing) == (was and not now)
  }

  claim every sender in result.dropped {
    every receiver in result.gained {
      if could_trade(reach, after, sender, receiver) {
        had_its_turn(
          :opening, after, result.stock, result.drafted, sender.product, sender.store,
          receiver.store,
        )
      }
    }
  }

  // No whole case that's dropped stays behind while a store within reach that gains it has to order
  // one.
  claim every sender in result.dropped {
    every receiver in result.gained {
      if could_trade(reach, after, sender, receiver) {
        not can_send(:opening, after, result.stock, sender, receiver)
      }
    }
  }

  // No unit is stranded, and no case is added to the orders, without a row that shows it.
  claim every listing: Listing {
    rise = stranded_at(after, result.stock, listing) - stranded_at(before, old stock, listing)
    if rise > 0 { shows_units(result.stranded, listing, rise) }
  }

  claim every listing: Listing {
    rise = to_order_at(after, result.stock, listing) - to_order_at(before, old stock, listing)
    if rise > 0 { shows_cases(result.opening, listing, rise) }
  }

  // No row shows a rise that won't happen, and none shows one again.
  claim shows_only_leftovers(result.stranded, before, old stock, after, result.stock)
  claim shows_only_orders(result.opening, before, old stock, after, result.stock)

  stock_before = copy stock
  withdrawn = stock.transfers().filter(transfer => not is_useful(after, transfer))
  stock.keep_transfers(transfer => is_useful(after, transfer))

  gained = carried_only_by(after, before)
  dropped = carried_only_by(before, after)
  drafted = matching.draft_transfers(edit stock, :opening, after, dropped, gained, reach)

  needs = balance.needs(after, stock, gained)
  to_open = needs.filter(need => need.cases > 0)
  leftovers = balance.leftovers(stock, dropped)
  left_behind = leftovers.filter(leftover => leftover.stranded() > 0)

  // These steps keep the proof quick.
  prove every index, listing in gained { needs[index].listing == listing }
  prove every listing in gained {
    cases = to_order_at(after, stock, listing)
    if cases > 0 { shows_cases(to_open, listing, cases) }
  }

  prove every index, listing in dropped { leftovers[index].listing == listing }
  prove every listing in dropped {
    if stock.unpromised(listing) > 0 {
      shows_units(left_behind, listing, stock.unpromised(listing))
    }
  }

  opening = to_open + grown_orders(before, stock_before, after, stock)
  stranded = left_behind + grown_leftovers(before, stock_before, after, stock)
  Preview { gained, dropped, opening, stranded, drafted, withdrawn, stock }
}

// Finds the rises in stranded units where a product is carried neither before nor after. There can
// only be one if some of the stock was leaving.
fn grown_leftovers(
  before: Register,
  stock_before: Stock,
  after: Register,
  stock: Stock,
) -> List<Leftover> {
  proved require identical(stock.counts, stock_before.counts)
  claim every listing: Listing {
    rise = stranded_at(after, stock, listing) - stranded_at(before, stock_before, listing)
    if rise > 0 and not carries(before, listing) { shows_units(result, listing, rise) }
  }

  claim shows_only_leftovers(result, before, stock_before, after, stock)
  claim every row in result { not carries(before, row.listing) }

  listings =
    stock_before.outgoing.keys().filter(it => not carries(before, it) and not carries(after, it))
  prove every listing: Listing {
    has_risen = stranded_at(after, stock, listing) > stranded_at(before, stock_before, listing)
    if has_risen and not carries(before, listing) { listings.has(listing) }
  }

  rows = balance.leftovers(stock, listings)
    .map(it => Leftover { ..it, already_stranded: stock_before.spare(it.listing) })
  prove every index, listing in listings { rows[index].listing == listing }
  rows.filter(it => it.newly_stranded() > 0)
}

// Finds the rises in cases to order where a product is carried both before and after. There can
// only be one if some cases were coming, or the product has been edited.
fn grown_orders(
  before: Register,
  stock_before: Stock,
  after: Register,
  stock: Stock,
) -> List<Need> {
  proved require identical(stock.counts, stock_before.counts)
  claim every listing: Listing {
    rise = to_order_at(after, stock, listing) - to_order_at(before, stock_before, listing)
    if rise > 0 and carries(before, listing) { shows_cases(result, listing, rise) }
  }

  claim shows_only_orders(result, before, stock_before, after, stock)
  claim every row in result { carries(before, row.listing) }

  receivers = stock_before.transfers().map(transfer => transfer.receiver())
  edited = after.products.keys().filter(id => before.products.get(id) != after.products.get(id))
  prove every listing: Listing {
    has_risen = to_order_at(after, stock, listing) > to_order_at(before, stock_before, listing)
    if has_risen and carries(before, listing) {
      receivers.has(listing) or edited.has(listing.product)
    }
  }

  edited_listings = edited.flat_map(id => after.listings_of(id))
  prove every listing: Listing {
    if carries(after, listing) and edited.has(listing.product) { edited_listings.has(listing) }
  }

  listings = Set.of(receivers + edited_listings)
    .keys()
    .filter(it => carries(before, it) and carries(after, it))
  prove every listing: Listing {
    has_risen = to_order_at(after, stock, listing) > to_order_at(before, stock_before, listing)
    if has_risen and carries(before, listing) { listings.has(listing) }
  }

  prove listings.all_distinct(listing => listing)
  earlier =
    Map.of(balance.needs(before, stock_before, listings), it => (it.listing, it.cases_to_order()))
  prove every listing in listings {
    earlier.get(listing) == to_order_at(before, stock_before, listing)
  }

  rows = balance.needs(after, stock, listings)
    .map(it => Need { ..it, already_listed: earlier[it.listing] })
  prove every index, listing in listings { rows[index].listing == listing }
  prove rows.all_distinct(row => row.listing)
  prove every row in rows {
    row.already_listed == to_order_at(before, stock_before, row.listing)
      and max(0, row.cases - row.cases_coming) == to_order_at(after, stock, row.listing)
  }

  // This step keeps the proof quick.
  prove every listing in listings {
    rise = to_order_at(after, stock, listing) - to_order_at(before, stock_before, listing)
    if rise > 0 { shows_cases(rows, listing, rise) }
  }

  rows.filter(it => it.new_cases_to_order() > 0)
}

pub fn carried_only_by(register: Register, other: Register) -> List<Listing> {
  claim every listing: Listing {
    result.has(listing) == (carries(register, listing) and not carries(other, listing))
  }

  claim result.all_distinct(listing => listing)

  register.listings().filter(listing => carries(register, listing) and not carries(other, listing))
}

// The figures that sum up a change. Stock is valued at cost.
pub data Totals {
  stores: Int,
  gained: Int,
  dropped: Int,
  transfers: Int,
  // These are what the change adds to the orders and to the stranded stock, before its transfers.
  opening: Money,
  leftover: Money,
  transferred: Money,
}

pub fn Totals.stranded(self) -> Money {
  claim result.units + @transferred.units == @leftover.units

  @leftover - @transferred
}

pub fn Totals.to_order(self) -> Money {
  claim @transferred.units + result.units == @opening.units

  @opening - @transferred
}

// These two are spelled out, so that they share no code with `cost_of`.
spec fn pence_for_units(register: Register, id: ProductId, units: Int) -> Int {
  product = register.products.get(id) else return 0
  product.unit_cost.units * units
}

spec fn pence_for_cases(register: Register, id: ProductId, cases: Int) -> Int {
  product = register.products.get(id) else return 0
  product.unit_cost.units * (cases * product.case_size)
}

pub fn Preview.totals(self, register: Register) -> Totals {
  // Each list's rows add up to its figure.
  claim result.transferred.units
    == @drafted.sum(it => pence_for_units(register, it.product, it.cases * it.case_size))
  claim result.stranded().units
    == @stranded.sum(it => pence_for_units(register, it.listing.product, units_shown(it)))
  claim result.to_order().units
    == @opening.sum(it => pence_for_cases(register, it.listing.product, cases_shown(it)))
  claim (result.gained, result.dropped, result.transfers)
    == (@gained.size, @dropped.size, @drafted.size)

  products = register.products
  to_order = @opening.sum(it => products[it.listing.product].cost_of_cases(it.new_cases_to_order()))
  stranded = @stranded.sum(it => products[it.listing.product].cost_of(it.newly_stranded()))
  transferred = @drafted.sum(it => products[it.product].cost_of(it.units()))
  Totals {
    stores: Set.of((@gained + @dropped).map(listing => listing.store)).size,
    gained: @gained.size,
    dropped: @dropped.size,
    transfers: @drafted.size,
    opening: to_order + transferred,
    leftover: stranded + transferred,
    transferred,
  }
}

spec fn stranding_cost(
  before: Register,
  stock_before: Stock,
  after: Register,
  stock: Stock,
  listing: Listing,
) -> Int {
  rise = stranded_at(after, stock, listing) - stranded_at(before, stock_before, listing)
  pence_for_units(after, listing.product, max(0, rise))
}

spec fn ordering_cost(
  before: Register,
  stock_before: Stock,
  after: Register,
  stock: Stock,
  listing: Listing,
) -> Int {
  rise = to_order_at(after, stock, listing) - to_order_at(before, stock_before, listing)
  pence_for_cases(after, listing.product, max(0, rise))
}

// A planner approves a draft on these two figures, so this states them without the review's rows.
// Each is the cost of the rises in every store and product, and no fall offsets any of those.
pub proof fn totals_value_every_rise(
  before: Register,
  after: Register,
  stock: Stock,
  reach: Reach,
) {
  require every listing, _ in stock.counts { after.has_listing(listing) }

  claim if Preview(before, after, stock, reach) returns review {
    if review.totals(after) returns totals {
      if after.listings() returns listings {
        totals.stranded().units
            == listings.sum(it => stranding_cost(before, stock, after, review.stock, it))
          and totals.to_order().units
            == listings.sum(it => ordering_cost(before, stock, after, review.stock, it))
      }
    }
  }

  if Preview(before, after, stock, reach) returns review {
    if after.listings() returns listings {
      leftovers_add_up(review.stranded, before, stock, after, review.stock, listings)
      orders_add_up(review.opening, before, stock, after, review.stock, listings)
    }
  }
}
