// Works out what would happen to the stock if one register took the place of another.
import ./balance { Leftover, Need }
import ./carrying { carries }
import ./matching { Reach }
import ./records { Listing, Money }
import ./register { Register }
import ./stock { Stock, Transfer }

pub data Preview {
  gained: List<Listing>,
  dropped: List<Listing>,
  // Each rise in cases to order, and each need that the drafted transfers meet in full.
  opening: List<Need>,
  // Each rise in stranded units.
  stranded: List<Leftover>,
  drafted: List<Transfer>,
  // These were open before, and the change leaves no reason to make them.
  withdrawn: List<Transfer>,
  // The stock with both of those changes to its transfers. Nothing has moved yet.
  stock: Stock,
}

// A transfer is worth making if it takes the product's own cases from a store that doesn't carry
// it to one that does.
pub fn is_useful(register: Register, transfer: Transfer) -> Bool {
  not carries(register, transfer.sender())
    and carries(register, transfer.receiver())
    and matching.has_current_case(register, transfer)
}

pub fn Preview.new(before: Register, after: Register, take stock: Stock, reach: Reach) -> Preview {
  claim every transfer in result.drafted {
    carries(before, transfer.sender())
      and not carries(before, transfer.receiver())
      and result.stock.is_open(transfer)
  }

  claim every transfer: Transfer {
    if result.stock.is_open(transfer) { is_useful(after, transfer) }
  }

  claim identical(result.stock.counts, (old stock).counts)

  stock_before = copy stock
  withdrawn = stock.transfers().filter(transfer => not is_useful(after, transfer))
  stock.keep_transfers(transfer => is_useful(after, transfer))

  gained = carried_only_by(after, before)
  dropped = carried_only_by(before, after)
  drafted = matching.draft_transfers(edit stock, after, dropped, gained, reach)

  opening = balance.needs(after, stock, gained).filter(need => need.cases > 0)
    + grown_orders(before, stock_before, after, stock)
  stranded = balance.leftovers(stock, dropped).filter(leftover => leftover.stranded() > 0)
    + grown_leftovers(before, stock_before, after, stock)
  Preview { gained, dropped, opening, stranded, drafted, withdrawn, stock }
}

// Finds the rises in stranded units where a product is carried neither before nor after. There can
// only be one if some of the stock was leaving.
fn grown_leftovers(
  before: Register,
  stock_before: Stock,
  after: Register,
  stock: Stock,
) -> List<Leftover> {
  listings =
    stock_before.outgoing.keys().filter(it => not carries(before, it) and not carries(after, it))
  balance.leftovers(stock, listings)
    .map(it => Leftover { ..it, already_stranded: stock_before.spare(it.listing) })
    .filter(it => it.newly_stranded() > 0)
}

// Finds the rises in cases to order where a product is carried both before and after. There can
// only be one if some cases were coming, or the product has been edited.
fn grown_orders(
  before: Register,
  stock_before: Stock,
  after: Register,
  stock: Stock,
) -> List<Need> {
  receivers = stock_before.transfers().map(transfer => transfer.receiver())
  edited = after.products.keys().filter(id => before.products.get(id) != after.products.get(id))
  listings = Set.of(receivers + edited.flat_map(id => after.listings_of(id)))
    .keys()
    .filter(it => carries(before, it) and carries(after, it))

  earlier =
    Map.of(balance.needs(before, stock_before, listings), it => (it.listing, it.cases_to_order()))
  balance.needs(after, stock, listings)
    .map(it => Need { ..it, already_listed: earlier[it.listing] })
    .filter(it => it.new_cases_to_order() > 0)
}

pub fn carried_only_by(register: Register, other: Register) -> List<Listing> {
  claim every listing: Listing {
    result.has(listing) == (carries(register, listing) and not carries(other, listing))
  }

  register.listings().filter(listing => carries(register, listing) and not carries(other, listing))
}

// The figures that sum up a change. Stock is valued at cost.
pub data Totals {
  stores: Int,
  gained: Int,
  dropped: Int,
  transfers: Int,
  // These are what the change adds to the orders and to the stranded stock, before its transfers.
  opening: Money,
  leftover: Money,
  transferred: Money,
}

pub fn Totals.stranded(self) -> Money { @leftover - @transferred }
pub fn Totals.to_order(self) -> Money { @opening - @transferred }

pub fn Preview.totals(self, register: Register) -> Totals {
  products = register.products
  to_order = @opening.sum(it => products[it.listing.product].cost_of_cases(it.new_cases_to_order()))
  stranded = @stranded.sum(it => products[it.listing.product].cost_of(it.newly_stranded()))
  transferred = @drafted.sum(it => products[it.product].cost_of(it.units()))
  Totals {
    stores: Set.of((@gained + @dropped).map(listing => listing.store)).size,
    gained: @gained.size,
    dropped: @dropped.size,
    transfers: @drafted.size,
    opening: to_order + transferred,
    leftover: stranded + transferred,
    transferred,
  }
}
