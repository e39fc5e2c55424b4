// All that the page saves. A planner edits `draft`, and the stores follow `current` until the draft
// is applied. Stock is a matter of fact, so it has no draft.
import json { Json }
import ./balance { fits_all_coming, needs_all_coming, room_at, stranded_at, to_order_at }
import ./carrying { carries, has_fixture }
import ./changes
import ./matching { Reach, can_send }
import ./preview { Preview, Totals, is_useful }
import ./records { Listing }
import ./register { Register }
import ./routes { could_trade, is_within }
import ./stock { Cases, Count, Stock, Transfer, Units, cases_bound_for, changes_just }
import ./write_offs { Amount, Reason, WriteOff, are_lines_of, to_write_off_at, units_to_take }

pub data AppliedDraft { at: Moment, changes: List<Text>, totals: Totals }

pub type Workspace {
  pub readonly current: Register,
  pub draft: Register,
  pub readonly stock: Stock,
  pub reach: Reach = :anywhere,
  pub readonly applied: List<AppliedDraft> = [],
  pub readonly write_offs: List<WriteOff> = [],
  // This is new each time that everything is replaced, since the same ids may then name other
  // things.
  pub edition: Text? = none,
}
  // However the register changes, no transfer stays open that it has made pointless.
  claim every _, transfers in @stock.outgoing {
    every transfer in transfers { is_useful(@current, transfer) }
  }

pub Workspace is Json

// These are what a store's staff rely on, and don't go by `is_useful`, so they'd catch a slip in
// it.
pub proof fn open_transfers_do_no_harm(work: Workspace, transfer: Transfer) {
  require work.stock.is_open(transfer)

  spec sender = Listing { store: transfer.from, product: transfer.product }
  spec receiver = Listing { store: transfer.to, product: transfer.product }

  // Goods never go where there's nowhere to put them, or leave a store that still sells them.
  claim has_fixture(work.current, receiver) and carries(work.current, receiver)
  claim not carries(work.current, sender)

  // Nobody has to break open a case, or send what isn't there.
  claim transfer.case_size == work.current.products[transfer.product].case_size
  claim transfer.cases * transfer.case_size <= (work.stock.counts.get(sender) else 0)
}

pub fn Workspace.new(register: Register, counts: Map<Listing, Units> = Map()) -> Workspace {
  Workspace { current: register, draft: register, stock: Stock(counts) }
}

// Going back to an earlier draft mustn't free the ids that have been used since. An open form may
// still hold one, and would take the next new thing for what was picked.
pub fn Workspace.keep_ids_used(edit self, replaced: Workspace) {
  claim @draft.last_id >= old @draft.last_id
  claim @draft.last_id >= replaced.draft.last_id or @edition != replaced.edition
  claim identical(self, Workspace {
    ..old self,
    draft: Register { ..old @draft, last_id: @draft.last_id },
  })

  if @edition == replaced.edition { @draft.last_id = max(@draft.last_id, replaced.draft.last_id) }
}

pub fn Workspace.drop_dead_links(edit self) {
  claim @current.has_no_dead_links() and @draft.has_no_dead_links()
  claim identical(@stock, old @stock)

  @current.drop_dead_links()
  @draft.drop_dead_links()
}

pub fn Workspace.apply_draft(edit self, now: Moment) {
  claim identical(@current, old @draft)
  claim identical(@stock.counts, old @stock.counts)

  // The stock ends up just as the review said that it would.
  claim identical(@stock, Preview(old @current, old @draft, old @stock, old @reach).stock)

  // History gains at most one entry, which has the review's figures, and the others never change.
  claim (old @applied).is_prefix_of(@applied) and @applied.size <= old @applied.size + 1
  claim identical(@write_offs, old @write_offs)
  claim if @applied.get(old @applied.size) is some(entry) {
    entry.totals == Preview(old @current, old @draft, old @stock, old @reach).totals(old @draft)
  }

  described = changes.describe(@current, @draft)
  outcome = Preview(@current, @draft, @stock, @reach)
  if not described.is_empty() {
    @applied.push(AppliedDraft { at: now, changes: described, totals: outcome.totals(@draft) })
  }

  @stock = outcome.stock
  @current = @draft
}

// Each of `transfers` has been closed if it was open, and all the others are as they were.
spec fn closes_just(transfers: [Transfer], before: Stock, after: Stock) -> Bool {
  every transfer: Transfer {
    after.times_open(transfer) == max(0, before.times_open(transfer) - transfers.count_of(transfer))
  }
}

spec fn units_brought(stock: Stock, transfer: Transfer, listing: Listing) -> Int {
  if not stock.is_open(transfer) { return 0 }
  if listing == transfer.receiver() { return transfer.cases * transfer.case_size }
  if listing == transfer.sender() { -(transfer.cases * transfer.case_size) } else { 0 }
}

// Each of `transfers` that was open has taken its units from its sender to its receiver, and no
// count has changed in any other way.
spec fn moves_just(transfers: [Transfer], before: Stock, after: Stock) -> Bool {
  every listing: Listing {
    after.on_hand(listing)
      == before.on_hand(listing) + transfers.sum(it => units_brought(before, it, listing))
  }
}

pub fn Workspace.ship(edit self, transfers: [Transfer]) {
  claim closes_just(transfers, old @stock, @stock)
  spec is_each_once = transfers.all_distinct(it => it)
  claim if is_each_once { moves_just(transfers, old @stock, @stock) }

  for done, transfer in transfers {
    invariant closes_just(transfers[..done], old @stock, @stock)
    invariant if is_each_once { moves_just(transfers[..done], old @stock, @stock) }

    @stock.ship(transfer)
  }
}

pub fn Workspace.cancel(edit self, transfers: [Transfer]) {
  claim closes_just(transfers, old @stock, @stock)
  claim identical(@stock.counts, old @stock.counts)

  for done, transfer in transfers {
    invariant closes_just(transfers[..done], old @stock, @stock)

    @stock.cancel(transfer)
  }
}

pub fn Workspace.change_cases(edit self, transfer: Transfer, cases: Cases) {
  claim succeeds == (old @stock).can_change(transfer, cases)
  claim if succeeds { changes_just(transfer, cases, old @stock, @stock) }
  claim if fails or cases == transfer.cases { identical(self, old self) }

  // It changes no count and no other transfer, and leaves the draft and History alone.
  claim identical(@stock.counts, old @stock.counts)
  claim every other: Transfer {
    other.number == transfer.number or @stock.is_open(other) == (old @stock).is_open(other)
  }

  claim identical(self, Workspace { ..old self, stock: @stock })

  // What's stranded and what's to order go by the new number.
  spec more = if succeeds { cases - transfer.cases } else { 0 }
  claim stranded_at(@current, @stock, transfer.sender())
    == stranded_at(@current, old @stock, transfer.sender()) - more * transfer.case_size
  claim @stock.cases_coming(transfer.receiver())
    == (old @stock).cases_coming(transfer.receiver()) + more

  @stock.change_cases(transfer, cases)
}

// Returns the transfers that the count canceled. A store or a product that's only in the draft
// can't hold stock yet.
pub fn Workspace.recount(edit self, listing: Listing, units: Count) -> List<Transfer> {
  claim if @current.has_listing(listing) {
    @stock.on_hand(listing) == units
  } else {
    identical(self, old self)
  }

  claim every other: Listing {
    other == listing or @stock.on_hand(other) == (old @stock).on_hand(other)
  }

  // No transfer goes without being reported, and only the counted store's can go.
  claim every transfer: Transfer {
    (old @stock).is_open(transfer) == (@stock.is_open(transfer) or result.has(transfer))
  }

  claim every canceled in result { canceled.sender() == listing }
  claim @stock.sent_by(listing) + result == (old @stock).sent_by(listing)
  claim if result.first() is some(oldest) {
    oldest.cases * oldest.case_size > @stock.unpromised(listing)
  }

  if @current.has_listing(listing) { @stock.recount(listing, units) } else { [] }
}

// Drafts transfers from any stranded stock to any shortage, whichever change left them.
pub fn Workspace.find_homes(edit self) -> List<Transfer> {
  claim identical(@stock.counts, old @stock.counts)
  claim every transfer: Transfer {
    @stock.is_open(transfer) == ((old @stock).is_open(transfer) or result.has(transfer))
  }

  claim every transfer in result {
    is_within(@reach, @current, transfer.from, transfer.to)
      and needs_all_coming(@current, @stock, transfer.receiver())
      and not transfer.is_top_up
  }

  // No whole case stays stranded while a store within reach has one to order.
  claim every sender: Listing {
    every receiver: Listing {
      is_unlisted = @current.has_listing(sender) and not carries(@current, sender)
      if is_unlisted and could_trade(@reach, @current, sender, receiver) {
        not can_send(:opening, @current, @stock, sender, receiver)
      }
    }
  }

  senders = balance.unlisted(@current, @stock)
  receivers = balance.understocked(@current, @stock)
  drafted = matching.draft_transfers(edit @stock, :opening, @current, senders, receivers, @reach)
  prove every sender: Listing {
    every receiver: Listing {
      if can_send(:opening, @current, @stock, sender, receiver) {
        @stock.on_hand(sender) > 0 and receivers.has(receiver)
      }
    }
  }

  drafted
}

// Drafts transfers from the ticked stranded stock, first to any shortage, and then as top-ups.
pub fn Workspace.send_on(edit self, ticked: Set<Listing>) -> List<Transfer> {
  claim identical(self, Workspace { ..old self, stock: @stock })
  claim identical(@stock.counts, old @stock.counts)
  claim every transfer: Transfer {
    @stock.is_open(transfer) == ((old @stock).is_open(transfer) or result.has(transfer))
  }

  claim every transfer in result {
    ticked.has(transfer.sender()) and is_within(@reach, @current, transfer.from, transfer.to)
  }

  // No store is topped up past its ceiling, counting all that's on its way.
  claim every transfer in result {
    if transfer.is_top_up { fits_all_coming(@current, @stock, transfer.receiver()) }
  }

  // Each of the other transfers' cases is one fewer to order, and a top-up changes no order.
  claim every listing: Listing {
    to_order_at(@current, @stock, listing)
      == to_order_at(@current, old @stock, listing)
        - cases_bound_for(listing, result.filter(it => not it.is_top_up))
  }

  // No ticked whole case stays stranded while a store within reach has one to order, or has room.
  claim every sender in ticked {
    every receiver: Listing {
      is_unlisted = @current.has_listing(sender) and not carries(@current, sender)
      if is_unlisted and could_trade(@reach, @current, sender, receiver) {
        not can_send(:opening, @current, @stock, sender, receiver)
          and not can_send(:ceiling, @current, @stock, sender, receiver)
      }
    }
  }

  senders = balance.unlisted(@current, @stock).filter(listing => ticked.has(listing))
  prove every sender in ticked {
    is_unlisted = @current.has_listing(sender) and not carries(@current, sender)
    if is_unlisted and @stock.unpromised(sender) > 0 { senders.has(sender) }
  }

  understocked = balance.understocked(@current, @stock)
  needed = matching.draft_transfers(edit @stock, :opening, @current, senders, understocked, @reach)
  spec between = @stock
  prove every sender in senders {
    every receiver: Listing {
      if could_trade(@reach, @current, sender, receiver) {
        not can_send(:opening, @current, between, sender, receiver)
      }
    }
  }

  with_room = balance.with_room(@current, @stock, Set.of(senders.map(listing => listing.product)))
  prove every sender in senders {
    every receiver: Listing {
      if sender.product == receiver.product and room_at(@current, between, receiver) > 0 {
        with_room.has(receiver)
      }
    }
  }

  top_ups = matching.draft_transfers(edit @stock, :ceiling, @current, senders, with_room, @reach)

  prove every it in needed { is_useful(@current, it) }
  prove every it in top_ups { is_useful(@current, it) }
  prove every it: Transfer {
    if @stock.is_open(it) { is_useful(@current, it) }
  }

  // Whoever can reach a store that still has cases to order had no whole case left for a top-up.
  prove every it in top_ups { could_trade(@reach, @current, it.sender(), it.receiver()) }
  prove every it in top_ups { to_order_at(@current, between, it.receiver()) == 0 }
  prove every listing: Listing {
    to_order_at(@current, @stock, listing) == to_order_at(@current, between, listing)
  } by {
    prove cases_bound_for(listing, top_ups) == 0 or to_order_at(@current, between, listing) == 0
  }

  prove (needed + top_ups).filter(it => not it.is_top_up) == needed
  needed + top_ups
}

// Takes the ticked stranded stock off the counts, and records it.
pub fn Workspace.write_off(
  edit self,
  ticked: Set<Listing>,
  amount: Amount,
  reason: Reason,
  now: Moment,
) {
  claim identical(self, Workspace { ..old self, stock: @stock, write_offs: @write_offs })
  claim every listing: Listing {
    (old @stock).on_hand(listing) - @stock.on_hand(listing)
      == if ticked.has(listing) {
        to_write_off_at(amount, @current, old @stock, listing)
      } else {
        0
      }
  }

  // It takes only stranded units, so no store loses what it sells, and no transfer what it was
  // promised.
  claim identical(@stock.outgoing, old @stock.outgoing)
  claim every listing: Listing {
    0
      <= (old @stock).on_hand(listing) - @stock.on_hand(listing)
      <= stranded_at(@current, old @stock, listing)
  }

  // History gains an entry just if a count fell, with a line for each fall. Others never change.
  claim (old @write_offs).is_prefix_of(@write_offs) and @write_offs.size <= old @write_offs.size + 1
  claim if @write_offs.get(old @write_offs.size) is some(entry) {
    fallen = ticked.keys().filter(it => @stock.on_hand(it) < (old @stock).on_hand(it))
    (entry.at, entry.drafts_before, entry.reason) == (now, @applied.size, reason)
      and not fallen.is_empty()
      and are_lines_of(
        entry.lines,
        @current,
        fallen,
        it => (old @stock).on_hand(it) - @stock.on_hand(it),
      )
  } else {
    identical(@stock, old @stock)
  }

  lines = write_offs.lines_for(amount, @current, @stock, ticked)
  if lines.is_empty() { return }
  @write_offs.push(WriteOff { at: now, drafts_before: @applied.size, reason, lines })
  for listing in ticked {
    invariant identical(@stock.outgoing, old @stock.outgoing)
    invariant every it: Listing {
      is_done = ticked.has(it) and not _rest.has(it)
      (old @stock).on_hand(it) - @stock.on_hand(it)
        == if is_done { to_write_off_at(amount, @current, old @stock, it) } else { 0 }
    }

    units = units_to_take(amount, @current, @stock, listing)
    if units > 0 { @stock.write_off(listing, units) }
  }

  proof filter_same(
    ticked.keys(),
    it => @stock.on_hand(it) < (old @stock).on_hand(it),
    it => to_write_off_at(amount, @current, old @stock, it) > 0,
  )
}

spec fn units_to_order(register: Register, stock: Stock, listing: Listing) -> Int {
  product = register.products.get(listing.product) else return 0
  to_order_at(register, stock, listing) * product.case_size
}

// Books in the cases that each listing still has to order. Doing it twice adds nothing.
pub fn Workspace.receive_orders(edit self, listings: Set<Listing>) {
  claim identical(@stock.outgoing, old @stock.outgoing)
  claim every listing: Listing {
    @stock.on_hand(listing) - (old @stock).on_hand(listing)
      == if listings.has(listing) { units_to_order(@current, old @stock, listing) } else { 0 }
  }

  orders = balance.orders(@current, @stock).filter(need => listings.has(need.listing))
  for done, need in orders {
    invariant identical(@stock.outgoing, old @stock.outgoing)
    invariant every listing: Listing {
      is_booked = orders[..done].any(it => it.listing == listing)
      @stock.on_hand(listing) - (old @stock).on_hand(listing)
        == if is_booked { units_to_order(@current, old @stock, listing) } else { 0 }
    }

    case_size = @current.products[need.listing.product].case_size
    @stock.receive(need.listing, need.cases_to_order() * case_size)
  }
}
