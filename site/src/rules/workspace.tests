import ./plain_model { Few, Step, after_steps, cases_to_order, stranded_units, try_cases }
import ./records { Money }
import ./small_chain { after_swap, at, bay, dale, fell, gelato, kayak, small }

test "applying twice drafts and records once" {
  var work = after_swap()
  work.apply_draft(Moment.epoch())
  expect work.stock.transfers().map(transfer => transfer.number) == [1, 2, 3]
  expect work.applied.size == 1
}

test "taking out a freezer withdraws the gelato that was on its way" {
  var work = after_swap()
  work.draft.stores[fell].fixtures.freezer = 0
  work.apply_draft(Moment.epoch())
  expect work.stock.transfers().map(transfer => transfer.to) == [dale, dale]

  // Dale already has one of its three cases coming.
  expect work.find_homes().map(it => (it.number, it.to, it.cases)) == [(4, dale, 2)]
  expect work.find_homes().is_empty()
}

test "a new case size withdraws the transfers that were counted in the old one" {
  var work = after_swap()
  work.draft.products[gelato].case_size = 8
  work.apply_draft(Moment.epoch())
  expect work.stock.transfers().map(transfer => transfer.product) == [kayak]
}

test "an order covers what the transfers don't, and is received once" {
  var work = after_swap()
  for _ in 0..2 {
    work.receive_orders(Set.of([at(dale, gelato), at(bay, gelato)]))
  }

  expect work.stock.on_hand(at(dale, gelato)) == 12
  work.ship(work.stock.transfers())
  expect [bay, dale, fell].map(store => work.stock.on_hand(at(store, gelato))) == [5, 18, 18]
}

test "a workspace reads back, unless its transfers break the rules" {
  saved = json.encode(after_swap())
  expect json.try_decode<Workspace>(saved) == after_swap()
  expect json.try_decode<Workspace>(saved.replace(`"cases":3`, `"cases":4`)) is none
  expect json.try_decode<Workspace>(saved.replace(`"freezer":1`, `"freezer":0`)) is none
}

test "a review shows each rise that applying its draft brings" (steps: List<Step>) {
  before = after_steps(steps)
  review = Preview(before.current, before.draft, before.stock, before.reach)
  var after = copy before
  after.apply_draft(Moment.epoch())

  var stranded: Money = 0, to_order: Money = 0
  for listing in before.draft.listings() {
    units = max(0, stranded_units(after, listing) - stranded_units(before, listing))
    cases = max(0, cases_to_order(after, listing) - cases_to_order(before, listing))
    expect review.stranded.filter(it => it.listing == listing).map(it => it.newly_stranded())
      == [units].filter(it => it > 0)
    is_sent_some = review.drafted.any(it => at(it.to, it.product) == listing)
    expect review.opening.filter(it => it.listing == listing).map(it => it.new_cases_to_order())
      == [cases].filter(it => it > 0 or is_sent_some)

    product = before.draft.products[listing.product]
    stranded += product.cost_of(units)
    to_order += product.cost_of(cases * product.case_size)
  }

  totals = review.totals(before.draft)
  expect (totals.stranded(), totals.to_order()) == (stranded, to_order)
  opened = after.stock.transfers().filter(it => it.number > before.stock.last_number)
  expect totals.transferred.units
    == opened.sum(it => before.draft.products[it.product].unit_cost.units * it.cases * it.case_size)

  changed =
    before.draft.listings().filter(it => carries(before.current, it) != carries(before.draft, it))
  expect totals.stores == before.draft.stores.count((id, _) => changed.any(it => it.store == id))

  // The review says "The draft is empty" by the same test that keeps a draft out of History.
  expect after.applied.size - before.applied.size == Int(before.draft != before.current)
  expect after.applied[before.applied.size..].all(entry => entry.totals == totals)
}

test "receiving orders books in just the ticked ones, in full" (steps: List<Step>) {
  before = after_steps(steps)
  ticked = Set.of(before.current.listings_in(dale) + before.current.listings_of(kayak))
  var after = copy before
  after.receive_orders(ticked)
  expect after.stock.transfers() == before.stock.transfers()
  for listing in before.current.listings() {
    cases = if ticked.has(listing) { cases_to_order(before, listing) } else { 0 }
    units = cases * before.current.products[listing.product].case_size
    expect after.stock.on_hand(listing) == before.stock.on_hand(listing) + units
  }
}

test "changing a transfer's cases changes only those, if its sender has them" (
  steps: List<Step>,
  cases: Few,
) {
  before = after_steps(steps)
  for transfer in before.stock.transfers() {
    var after = copy before
    try_cases(edit after, transfer, cases)
    more = (cases - transfer.cases) * transfer.case_size
    is_spared = more <= stranded_units(before, transfer.sender())
    expect after.stock.transfers() == before.stock.transfers().map(it => {
      if it.number == transfer.number and is_spared { Transfer { ..it, cases } } else { it }
    })

    expect after.stock.counts == before.stock.counts
    expect Workspace { ..after, stock: before.stock } == before
  }
}

test "a saved History entry keeps its figures" {
  history = `"applied":[{"at":"2027-01-04T09:00:00Z","changes":["Close Bay"],"totals":`
    + `{"stores":3,"gained":3,"dropped":2,"transfers":3,`
    + `"opening":308.00,"leftover":587.00,"transferred":272.00}}]`
  work = json.decode<Workspace>(json.encode(small()).replace(`"applied":[]`, history))
  expect work.applied[0].totals.stranded() == 315.00 and work.applied[0].totals.to_order() == 36.00
}
