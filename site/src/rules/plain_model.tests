// Draws a planner's work on the small chain, and works out slowly what the Stock screen should then
// show. It shares no code with balance.stet.
import ./carrying { carries }
import ./matching { Reach }
import ./records { Exception, Listing, Money, Product, Store }
import ./small_chain {
  after_swap, at, bay, beach, coastal, cove, dale, fell, gelato, inland, kayak, tea,
}
import ./stock { Cases, Transfer }
import ./workspace { Workspace }
import ./write_offs { Amount }

const stores = [bay, cove, dale, fell]
const products = [gelato, kayak, tea]

pub type Place = Int where 0 <= it <= 3
pub type Item = Int where 0 <= it <= 2
pub type Few = Int where 1 <= it <= 8

pub type Step =
  | swap_group(Place)
  | flip_exception(Place, Item)
  | close_or_reopen(Place)
  | open_another(Place)
  | discontinue_or_bring_back(Item)
  | set_case_size(Item, Few)
  | set_opening_cases(Item, Few)
  | set_extra_cases(Item, Place)
  | set_cost(Item, u8)
  | set_reach(Reach)
  | count(Place, Item, u8)
  | ship_to(Place)
  | cancel_to(Place)
  | change_cases(Place, Few)
  | flip_beach(is_coastal: Bool)
  | set_freezer(Place, Bool)
  | find_homes
  | send_on(Place)
  | write_off(Place, Amount)
  | receive(Place, Item)
  | apply

// It starts with transfers open, and may end with a draft that hasn't been applied.
pub fn after_steps(steps: [Step]) -> Workspace {
  var work = after_swap()
  for step in steps { take_step(edit work, step) }
  work
}

pub fn take_step(edit work: Workspace, step: Step) {
  match step {
    :swap_group(place) => {
      edit groups = work.draft.stores[stores[place]].groups
      groups = Set.of([if groups.has(coastal) { inland } else { coastal }])
    }
    :flip_exception(place, item) => {
      listing = at(stores[place], products[item])
      flipped = Exception { ruling: if carries(work.draft, listing) { :exclude } else { :include } }
      work.draft.set_exception(listing, flipped)
    }
    :close_or_reopen(place) => {
      edit store = work.draft.stores[stores[place]]
      store.is_closed = not store.is_closed
    }
    :open_another(place) => {
      name = "Store {work.draft.stores.size}"
      work.draft.add_store(Store { ..work.draft.stores[stores[place]], name })
    }
    :discontinue_or_bring_back(item) => {
      edit product = work.draft.products[products[item]]
      product.is_discontinued = not product.is_discontinued
    }
    :set_case_size(item, size) => work.draft.products[products[item]].case_size = size
    :set_opening_cases(item, cases) => work.draft.products[products[item]].opening_cases = cases
    :set_extra_cases(item, cases) => work.draft.products[products[item]].extra_cases = cases
    :set_cost(item, pence) => work.draft.products[products[item]].unit_cost = Money.units(pence)
    :set_reach(reach) => work.reach = reach
    :count(place, item, units) => _ = work.recount(at(stores[place], products[item]), units % 40)
    :ship_to(place) => work.ship(work.stock.transfers().filter(it => it.to == stores[place]))
    :cancel_to(place) => work.cancel(work.stock.transfers().filter(it => it.to == stores[place]))
    :change_cases(place, cases) => for it in work.stock.transfers() {
      if it.to == stores[place] { try_cases(edit work, it, cases) }
    }
    :flip_beach(is_coastal) => {
      group = if is_coastal { coastal } else { inland }
      if work.draft.is_attached(group, beach) {
        work.draft.detach(group, beach)
      } else {
        work.draft.attach(group, beach)
      }
    }
    :set_freezer(place, has_one) => work.draft.stores[stores[place]].fixtures.freezer = Int(has_one)
    :find_homes => _ = work.find_homes()
    :send_on(place) => _ = work.send_on(Set.of(work.current.listings_in(stores[place])))
    :write_off(place, amount) => {
      ticked = Set.of(work.current.listings_in(stores[place]))
      work.write_off(ticked, amount, :destroyed, Moment.epoch())
    }
    :receive(place, item) => work.receive_orders(Set.of([at(stores[place], products[item])]))
    :apply => work.apply_draft(Moment.epoch())
  }
}

// A number that's refused has to leave the work as it was.
pub fn try_cases(edit work: Workspace, transfer: Transfer, cases: Cases) {
  before = copy work
  work.change_cases(transfer, cases) catch _ { expect work == before }
}

pub fn stranded_units(work: Workspace, listing: Listing) -> Int {
  if carries(work.current, listing) { return 0 }
  leaving = work.stock.transfers().filter(it => at(it.from, it.product) == listing)
  work.stock.on_hand(listing) - leaving.sum(it => it.cases * it.case_size)
}

pub fn cases_to_order(work: Workspace, listing: Listing) -> Int {
  if not carries(work.current, listing) { return 0 }
  product = work.current.products[listing.product]
  coming = work.stock.transfers().filter(it => at(it.to, it.product) == listing)
  expected = work.stock.on_hand(listing) + coming.sum(it => it.cases * it.case_size)
  max(0, product.opening_cases * product.case_size - expected).ceil_div(product.case_size)
}

// Adds a case at a time, for as long as the store would stay at or below its ceiling.
pub fn cases_of_room(work: Workspace, listing: Listing) -> Int {
  if not carries(work.current, listing) { return 0 }
  product = work.current.products[listing.product]
  coming = work.stock.transfers().filter(it => at(it.to, it.product) == listing)
  expected = work.stock.on_hand(listing) + coming.sum(it => it.cases * it.case_size)
  var cases = 0
  while expected + (cases + 1) * product.case_size <= ceiling(product) { cases += 1 }
  cases
}

fn ceiling(product: Product) -> Int {
  product.opening_cases * product.case_size + product.extra_cases * product.case_size
}

// The receiver unpacks all of its transfers in order, and didn't need any case that finds it full,
// unless it's a top-up's and fits under the ceiling.
pub fn cases_not_needed(work: Workspace, transfer: Transfer) -> Int {
  product = work.current.products[transfer.product]
  var held = work.stock.on_hand(at(transfer.to, transfer.product)), not_needed = 0
  for it in work.stock.transfers().sorted_by(it => it.number) {
    if (it.to, it.product) != (transfer.to, transfer.product) { continue }
    for _ in 0..it.cases {
      fits = it.is_top_up and held + it.case_size <= ceiling(product)
      is_full = held >= product.opening_cases * product.case_size
      if it == transfer and is_full and not fits { not_needed += 1 }
      held += it.case_size
    }
  }

  not_needed
}
