// What each store holds, and the transfers that are drafted against it.
import ./records { CaseSize, Listing, ProductId, StoreId }

pub type Units = Int where it >= 0
pub type Cases = Int where it >= 1
pub type Count = Int where 0 <= it <= 1_000_000, "must be from 0 to 1,000,000"

// A transfer is counted in cases, so there's no way to write down a part of one.
pub data Transfer {
  key number: Int,
  product: ProductId,
  from: StoreId,
  to: StoreId,
  cases: Cases,
  case_size: CaseSize,
} where from != to

pub fn Transfer.units(self) -> Int { @cases * @case_size }
pub fn Transfer.sender(self) -> Listing { Listing { store: @from, product: @product } }
pub fn Transfer.receiver(self) -> Listing { Listing { store: @to, product: @product } }

pub type Stock {
  pub readonly counts: Map<Listing, Units> = Map(),
  pub readonly outgoing: Map<Listing, List<Transfer>> = Map(),
  pub readonly last_number: Int = 0,
}
  // Taken together, a store's open transfers never exceed its stock.
  claim every sender, transfers in @outgoing {
    transfers.sum(transfer => transfer.cases * transfer.case_size) <= (@counts.get(sender) else 0)
  }
  claim every sender, transfers in @outgoing {
    every transfer in transfers {
      transfer.from == sender.store and transfer.product == sender.product
    }
  }

pub fn Stock.new(take counts: Map<Listing, Units> = Map()) -> Stock { Stock { counts } }

pub fn Stock.on_hand(self, listing: Listing) -> Int { @counts.get(listing) else 0 }

// Returns the units that no transfer has spoken for.
pub fn Stock.spare(self, listing: Listing) -> Int {
  transfers = @outgoing.get(listing) else return @on_hand(listing)
  @on_hand(listing) - transfers.sum(transfer => transfer.units())
}

pub fn Stock.transfers(self) -> List<Transfer> {
  @outgoing.values().flat_map(transfers => transfers).sorted_by(transfer => transfer.number)
}

pub fn Stock.is_open(self, transfer: Transfer) -> Bool {
  @outgoing.get(transfer.sender()) is some(transfers) and transfers.has(transfer)
}

// Opens a transfer, or returns false if the sender can't spare it.
pub fn Stock.reserve(edit self, transfer: Transfer) -> Bool {
  claim result == (transfer.units() <= old @spare(transfer.sender()))
  claim if result { @is_open(transfer) } else { identical(self, old self) }
  claim every other: Transfer {
    other == transfer or @is_open(other) == (old self).is_open(other)
  }

  claim identical(@counts, old @counts)

  if transfer.units() > @spare(transfer.sender()) { return false }
  @outgoing.get_or_insert(transfer.sender(), []).push(transfer)
  @last_number = max(@last_number, transfer.number)
  true
}

// Returns false if the transfer isn't open.
pub fn Stock.cancel(edit self, transfer: Transfer) -> ignorable Bool {
  claim result == old @is_open(transfer)
  claim every other: Transfer {
    if @is_open(other) { (old self).is_open(other) }
  }

  claim identical(@counts, old @counts)

  edit transfers = @outgoing.get(transfer.sender()) else return false
  _ = transfers.remove(transfers.find(transfer) else return false)
  true
}

pub fn Stock.keep_transfers(edit self, should_keep: pure fn(Transfer) -> Bool) {
  claim every transfer: Transfer {
    if @is_open(transfer) { should_keep(transfer) }
  }

  claim identical(@counts, old @counts)

  open = @transfers()
  @outgoing.clear()
  for transfer in open {
    if should_keep(transfer) and not @reserve(transfer) { panic("it fitted before") }
  }
}

// Moves the cases. Returns false if the transfer isn't open, as when it has been shipped already.
pub fn Stock.ship(edit self, transfer: Transfer) -> ignorable Bool {
  spec moved = if old @is_open(transfer) { transfer.cases * transfer.case_size } else { 0 }
  claim every listing: Listing {
    @on_hand(listing) - (old self).on_hand(listing)
      == if listing.product != transfer.product {
        0
      } else if listing.store == transfer.from {
        -moved
      } else if listing.store == transfer.to {
        moved
      } else {
        0
      }
  }

  if not @cancel(transfer) { return false }
  @counts[transfer.sender()] = @on_hand(transfer.sender()) - transfer.units()
  @receive(transfer.receiver(), transfer.units())
  true
}

pub fn Stock.receive(edit self, listing: Listing, units: Units) {
  @counts[listing] = @on_hand(listing) + units
}

// Records a stock count. If the store has less than it promised, its newest transfers are canceled
// until the rest fit. Returns those that were canceled.
pub fn Stock.recount(edit self, listing: Listing, units: Count) -> ignorable List<Transfer> {
  claim @on_hand(listing) == units

  promised = @outgoing.swap_remove(listing) else []
  @counts[listing] = units
  for kept, transfer in promised {
    invariant @on_hand(listing) == units

    if not @reserve(transfer) { return promised[kept..] }
  }

  []
}

pub data SavedStock {
  counts: List<(StoreId, ProductId, Units)>,
  transfers: List<Transfer>,
  last_number: Int,
}

// Loading reserves each transfer again, so it refuses a file that promises more than it holds.
pub Stock is StandIn {
  fn stand_in(self) -> SavedStock {
    counts = @counts.map((listing, units) => (listing.store, listing.product, units))
    SavedStock { counts, transfers: @transfers(), last_number: @last_number }
  }

  fn from_stand_in(take saved: SavedStock) -> Stock? {
    var counts = Map<Listing, Units>()
    for (store, product, units) in saved.counts { counts[Listing { store, product }] = units }

    var stock = Stock { counts, last_number: saved.last_number }
    for transfer in saved.transfers {
      if not stock.reserve(transfer) { return none }
    }

    stock
  }
}
