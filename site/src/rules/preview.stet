// Works out what would happen to the stock if one register took the place of another.
import ./balance { Leftover, Need }
import ./carrying { carries }
import ./matching { Reach }
import ./records { Listing, Money }
import ./register { Register }
import ./stock { Stock, Transfer }

pub data Preview {
  gained: List<Need>,
  dropped: List<Leftover>,
  drafted: List<Transfer>,
  // These were open before, and the change leaves no reason to make them.
  withdrawn: List<Transfer>,
  // The stock with both of those changes to its transfers. Nothing has moved yet.
  stock: Stock,
}

// A transfer is worth making if it takes the product's own cases from a store that doesn't carry
// it to one that does.
pub fn is_useful(register: Register, transfer: Transfer) -> Bool {
  not carries(register, transfer.sender())
    and carries(register, transfer.receiver())
    and matching.has_current_case(register, transfer)
}

pub fn Preview.new(before: Register, after: Register, take stock: Stock, reach: Reach) -> Preview {
  claim every transfer in result.drafted {
    carries(before, transfer.sender())
      and not carries(before, transfer.receiver())
      and result.stock.is_open(transfer)
  }

  claim every transfer: Transfer {
    if result.stock.is_open(transfer) { is_useful(after, transfer) }
  }

  claim identical(result.stock.counts, (old stock).counts)

  withdrawn = stock.transfers().filter(transfer => not is_useful(after, transfer))
  stock.keep_transfers(transfer => is_useful(after, transfer))

  gains = carried_only_by(after, before)
  drops = carried_only_by(before, after)
  drafted = matching.draft_transfers(edit stock, after, drops, gains, reach)
  gained = balance.needs(after, stock, gains)
  dropped = balance.leftovers(stock, drops)
  Preview { gained, dropped, drafted, withdrawn, stock }
}

fn carried_only_by(register: Register, other: Register) -> List<Listing> {
  claim every listing: Listing {
    result.has(listing) == (carries(register, listing) and not carries(other, listing))
  }

  register.listings().filter(listing => carries(register, listing) and not carries(other, listing))
}

// The figures that sum up a change. Stock is valued at cost.
pub data Totals {
  stores: Int,
  gained: Int,
  dropped: Int,
  transfers: Int,
  opening: Money,
  leftover: Money,
  transferred: Money,
}

pub fn Totals.stranded(self) -> Money { @leftover - @transferred }
pub fn Totals.to_order(self) -> Money { @opening - @transferred }

pub fn Preview.totals(self, register: Register) -> Totals {
  products = register.products
  listings = @gained.map(need => need.listing) + @dropped.map(leftover => leftover.listing)
  Totals {
    stores: Set.of(listings.map(listing => listing.store)).size,
    gained: @gained.size,
    dropped: @dropped.size,
    transfers: @drafted.size,
    opening: @gained.sum(need => products[need.listing.product].cost_of_cases(need.cases)),
    leftover: @dropped.sum(left => products[left.listing.product].cost_of(left.on_hand)),
    transferred: @drafted.sum(transfer => products[transfer.product].cost_of(transfer.units())),
  }
}
