// What each store holds, and the transfers that are drafted against it.
import json { Json }
import ./records { CaseSize, Listing, ProductId, StoreId }

pub type Units = Int where it >= 0
pub type Cases = Int where it >= 1
pub type Count = Int where 0 <= it <= 1_000_000, "must be from 0 to 1,000,000"

// A backup may have this many units on their way to a store, and this many with the store's count.
// The page can reach both: the highest ceiling may be on its way to a store that's then given the
// largest count.
pub const most_coming = 2_000_000
pub const most_units = 3_000_000

// A transfer is counted in cases, so there's no way to write down a part of one.
pub data Transfer {
  key number: Int,
  product: ProductId,
  from: StoreId,
  to: StoreId,
  cases: Cases,
  case_size: CaseSize,
  // A top-up takes its receiver beyond the opening stock.
  is_top_up: Bool = false,
} where from != to

// Transfers can fill most of the browser's storage, so only a top-up says which kind it is.
pub Transfer is Json { omits_defaults = true }

pub fn Transfer.units(self) -> Int { @cases * @case_size }
pub fn Transfer.sender(self) -> Listing { Listing { store: @from, product: @product } }
pub fn Transfer.receiver(self) -> Listing { Listing { store: @to, product: @product } }

pub type Stock {
  pub readonly counts: Map<Listing, Units> = Map(),
  pub readonly outgoing: Map<Listing, List<Transfer>> = Map(),
  pub readonly last_number: Int = 0,
}
  // Taken together, a store's open transfers never exceed its stock.
  claim every sender, transfers in @outgoing {
    transfers.sum(transfer => transfer.cases * transfer.case_size) <= (@counts.get(sender) else 0)
  }
  claim every sender, transfers in @outgoing {
    every transfer in transfers {
      transfer.from == sender.store and transfer.product == sender.product
    }
  }

pub fn Stock.new(take counts: Map<Listing, Units> = Map()) -> Stock { Stock { counts } }

pub fn Stock.on_hand(self, listing: Listing) -> Int { @counts.get(listing) else 0 }

pub spec fn Stock.unpromised(self, listing: Listing) -> Int {
  @on_hand(listing) - @sent_by(listing).sum(transfer => transfer.cases * transfer.case_size)
}

// Returns the units that no transfer has spoken for.
pub fn Stock.spare(self, listing: Listing) -> Int {
  claim result == @unpromised(listing)

  transfers = @outgoing.get(listing) else return @on_hand(listing)
  @on_hand(listing) - transfers.sum(transfer => transfer.units())
}

// A store's open transfers of one product, in the order in which they were opened.
pub spec fn Stock.sent_by(self, sender: Listing) -> [Transfer] {
  transfers = @outgoing.get(sender) else return []
  transfers
}

pub spec fn Stock.times_open(self, transfer: Transfer) -> Int {
  @sent_by(transfer.sender()).count_of(transfer)
}

pub spec fn cases_bound_for(listing: Listing, transfers: [Transfer]) -> Int {
  transfers.sum(it => if it.receiver() == listing { it.cases } else { 0 })
}

// This goes by each sender's own transfers, so that it shares no code with `transfers`.
pub spec fn Stock.cases_coming(self, listing: Listing) -> Int {
  @outgoing.values().sum(transfers => cases_bound_for(listing, transfers))
}

pub fn Stock.transfers(self) -> List<Transfer> {
  // It leaves none out, makes none up and repeats none.
  claim every transfer: Transfer { result.count_of(transfer) == @times_open(transfer) }
  claim every index in 1..result.size { result[index - 1].number <= result[index].number }
  claim every listing: Listing { cases_bound_for(listing, result) == @cases_coming(listing) }

  spec open = @outgoing.values().flat_map(transfers => transfers)
  prove every transfer: Transfer { open.count_of(transfer) == @times_open(transfer) } by {
    counted_in_one_list(
      @outgoing.values(),
      @outgoing.keys().find(transfer.sender()) else -1,
      transfer,
    )
  }

  prove every listing: Listing { cases_bound_for(listing, open) == @cases_coming(listing) } by {
    sum_by_pieces(open, @outgoing.values(), it => if it.receiver() == listing {
      it.cases
    } else {
      0
    })
  }

  @outgoing.values().flat_map(transfers => transfers).sorted_by(transfer => transfer.number)
}

// A transfer that can only be in the list at `at` is there as often as it is in all of them.
proof fn counted_in_one_list(lists: [List<Transfer>], at: Int, transfer: Transfer) {
  require every index, list in lists { index == at or not list.has(transfer) }
  claim lists.flat_map(list => list).count_of(transfer)
    == if 0 <= at < lists.size { lists[at].count_of(transfer) } else { 0 }

  if lists.size > 0 { counted_in_one_list(lists[..lists.size - 1], at, transfer) }
}

pub fn Stock.is_open(self, transfer: Transfer) -> Bool {
  @outgoing.get(transfer.sender()) is some(transfers) and transfers.has(transfer)
}

// Opens a transfer, or returns false if the sender can't spare it.
pub fn Stock.reserve(edit self, transfer: Transfer) -> Bool {
  claim result == (transfer.units() <= old @spare(transfer.sender()))
  claim if result { @is_open(transfer) } else { identical(self, old self) }
  claim every other: Transfer {
    other == transfer or @is_open(other) == (old self).is_open(other)
  }

  claim every listing: Listing {
    promised = if result and listing == transfer.sender() {
      transfer.cases * transfer.case_size
    } else {
      0
    }

    @unpromised(listing) == (old self).unpromised(listing) - promised
  }

  claim every listing: Listing {
    coming = if result and listing == transfer.receiver() { transfer.cases } else { 0 }
    @cases_coming(listing) == (old self).cases_coming(listing) + coming
  }

  claim identical(@counts, old @counts)

  if transfer.units() > @spare(transfer.sender()) { return false }
  @outgoing.get_or_insert(transfer.sender(), []).push(transfer)
  @last_number = max(@last_number, transfer.number)
  true
}

// Returns false if the transfer isn't open.
pub fn Stock.cancel(edit self, transfer: Transfer) -> ignorable Bool {
  claim result == old @is_open(transfer)
  claim every other: Transfer {
    @times_open(other) == (old self).times_open(other) - Int(result and other == transfer)
  }

  claim identical(@counts, old @counts)

  edit transfers = @outgoing.get(transfer.sender()) else return false
  _ = transfers.remove(transfers.find(transfer) else return false)
  true
}

// Why a transfer can't be given more cases, and the most that it can have.
pub type CasesRefused = not_open | beyond_stock(most: Int) | beyond_limits(most: Int)

// The transfer is open, its sender has any further cases, and a backup could hold them.
pub spec fn Stock.can_change(self, transfer: Transfer, cases: Int) -> Bool {
  more = cases - transfer.cases
  coming = (@cases_coming(transfer.receiver()) + more) * transfer.case_size
  is_within_limits = coming <= 2_000_000 and @on_hand(transfer.receiver()) + coming <= 3_000_000
  @is_open(transfer)
    and (more <= 0
      or (more * transfer.case_size <= @unpromised(transfer.sender()) and is_within_limits))
}

// The transfer has the new cases, in its old place, and all else about the transfers is as it was.
pub spec fn changes_just(transfer: Transfer, cases: Cases, before: Stock, after: Stock) -> Bool {
  was = before.sent_by(transfer.sender())
  at = was.find(transfer) else return false
  after.sent_by(transfer.sender()) == was[..at] + [Transfer { ..transfer, cases }] + was[at + 1..]
    and after.last_number == before.last_number
    and every other: Listing {
      other == transfer.sender() or after.sent_by(other) == before.sent_by(other)
    }
}

// The transfer keeps its place among its sender's, since a low count cancels the newest.
pub fn Stock.change_cases(edit self, transfer: Transfer, cases: Cases) {
  claim succeeds == (old self).can_change(transfer, cases)
  claim if succeeds { changes_just(transfer, cases, old self, self) }
  claim if fails or cases == transfer.cases { identical(self, old self) }
  claim identical(@counts, old @counts)

  // Just the difference is promised by the sender, and on its way to the receiver.
  spec more = if succeeds { cases - transfer.cases } else { 0 }
  claim every listing: Listing {
    @unpromised(listing)
      == (old self).unpromised(listing)
        - if listing == transfer.sender() { more * transfer.case_size } else { 0 }
  }

  claim every listing: Listing {
    @cases_coming(listing)
      == (old self).cases_coming(listing) + if listing == transfer.receiver() { more } else { 0 }
  }

  if not @is_open(transfer) { fail CasesRefused.not_open }

  // These are in cases, since any number can be typed, and its units might not fit in an Int.
  most_spared = transfer.cases + @spare(transfer.sender()) / transfer.case_size
  most_allowed = transfer.cases + @cases_below_limits(transfer.receiver(), transfer.case_size)
  if cases > min(most_spared, most_allowed) {
    if most_allowed < most_spared { fail CasesRefused.beyond_limits(most_allowed) }
    fail CasesRefused.beyond_stock(most_spared)
  }

  prove (cases - transfer.cases) * transfer.case_size <= @unpromised(transfer.sender())
  edit transfers = @outgoing[transfer.sender()]
  at = transfers.find(transfer) else panic("it's open")
  spec promised = transfers.sum(it => it.cases * it.case_size)
  transfers[at] = Transfer { ..transfer, cases }
  prove transfers.sum(it => it.cases * it.case_size)
    == promised + (cases - transfer.cases) * transfer.case_size
}

// Returns how many more cases could be on their way to a store, in a backup that still restores.
fn Stock.cases_below_limits(self, receiver: Listing, case_size: CaseSize) -> Int {
  coming = @transfers().sum(it => if it.receiver() == receiver { it.cases } else { 0 })
  max(0, min(most_coming, most_units - @on_hand(receiver)) / case_size - coming)
}

pub fn Stock.keep_transfers(edit self, should_keep: pure fn(Transfer) -> Bool) {
  claim every transfer: Transfer {
    @is_open(transfer) == ((old self).is_open(transfer) and should_keep(transfer))
  }

  claim every sender: Listing {
    @sent_by(sender) == (old self).sent_by(sender).filter(should_keep)
  }

  claim identical(@counts, old @counts)

  var kept = Map<Listing, List<Transfer>>()
  for sender, transfers in @outgoing {
    invariant every listing, left in kept {
      @outgoing.get(listing) is some(all) and left == all.filter(should_keep)
    }

    invariant every listing, all in @outgoing {
      _rest.has(listing) or kept.has(listing) or all.filter(should_keep).is_empty()
    }

    left = transfers.filter(should_keep)
    if not left.is_empty() { kept[sender] = left }
  }

  @outgoing = kept
}

// Moves the cases. Returns false if the transfer isn't open, as when it has been shipped already.
pub fn Stock.ship(edit self, transfer: Transfer) -> ignorable Bool {
  claim result == old @is_open(transfer)
  claim every other: Transfer {
    @times_open(other) == (old self).times_open(other) - Int(result and other == transfer)
  }

  spec moved = if old @is_open(transfer) { transfer.cases * transfer.case_size } else { 0 }
  claim every listing: Listing {
    @on_hand(listing) - (old self).on_hand(listing)
      == if listing.product != transfer.product {
        0
      } else if listing.store == transfer.from {
        -moved
      } else if listing.store == transfer.to {
        moved
      } else {
        0
      }
  }

  if not @cancel(transfer) { return false }
  @counts[transfer.sender()] = @on_hand(transfer.sender()) - transfer.units()
  @receive(transfer.receiver(), transfer.units())
  true
}

pub fn Stock.receive(edit self, listing: Listing, units: Units) {
  @counts[listing] = @on_hand(listing) + units
}

pub fn Stock.write_off(edit self, listing: Listing, units: Units) {
  proved require units <= @unpromised(listing)

  @counts[listing] = @on_hand(listing) - units
}

// Records a stock count. If the store has less than it promised, its newest transfers are canceled
// until the rest fit. Returns those that were canceled.
pub fn Stock.recount(edit self, listing: Listing, units: Count) -> ignorable List<Transfer> {
  claim @on_hand(listing) == units
  claim every other: Listing {
    other == listing
      or (@counts.get(other) == (old @counts).get(other)
        and @sent_by(other) == (old self).sent_by(other))
  }

  // It returns just those that it canceled. They're the newest, and the oldest of them wouldn't fit
  // beside those that stay.
  claim @sent_by(listing) + result == (old self).sent_by(listing)
  claim if result.first() is some(oldest) { oldest.cases * oldest.case_size > @unpromised(listing) }

  @counts[listing] = units
  edit promised = @outgoing.get(listing) else return []
  fitting = count_fitting(promised, units)
  canceled: List<Transfer> = promised[fitting..]
  promised.truncate(fitting)
  canceled
}

// Returns how many of the first transfers can be made from `units`.
fn count_fitting(transfers: [Transfer], units: Units) -> Size {
  claim result <= transfers.size
  spec taken = transfers[..result].sum(it => it.cases * it.case_size)
  claim taken <= units
  claim if transfers.get(result) is some(next) { taken + next.cases * next.case_size > units }

  var left: Int = units
  for done, transfer in transfers {
    if transfer.units() > left { return done }
    left -= transfer.units()
  }

  transfers.size
}

pub data SavedStock {
  counts: List<(StoreId, ProductId, Units)>,
  transfers: List<Transfer>,
  last_number: Int,
}

// Loading reserves each transfer again, so it refuses a file that promises more than it holds.
pub Stock is StandIn {
  fn stand_in(self) -> SavedStock {
    counts = @counts.map((listing, units) => (listing.store, listing.product, units))
    SavedStock { counts, transfers: @transfers(), last_number: @last_number }
  }

  fn from_stand_in(take saved: SavedStock) -> Stock? {
    var counts = Map<Listing, Units>()
    for (store, product, units) in saved.counts { counts[Listing { store, product }] = units }

    var stock = Stock { counts, last_number: saved.last_number }
    for transfer in saved.transfers {
      has_too_many = transfer.cases.checked_mul(transfer.case_size) is none
      if has_too_many or not stock.reserve(transfer) { return none }
    }

    stock
  }
}
