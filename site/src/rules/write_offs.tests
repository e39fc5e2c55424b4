import ./plain_model { Step, after_steps, stranded_units }
import ./small_chain { after_swap, at, bay, dale, gelato, kayak, tea }

test "a write-off leaves what's promised and what's carried, and goes by the applied register" {
  var work = after_swap()
  work.draft.products[kayak].unit_cost = 150.00
  work.draft.products[kayak].case_size = 3
  work.draft.stores[bay].name = "Bight"
  ticked = Set.of([at(bay, kayak), at(bay, tea), at(dale, kayak)])
  for amount in [Amount.part_cases, :part_cases, :everything, :everything] {
    work.write_off(ticked, amount, :returned, Moment.epoch())
  }

  expect work.write_offs.map(entry => entry.lines) == [
    [Line { store: "Bay", product: "Kayak", units: 1, value: 100.00 }],
    [Line { store: "Bay", product: "Kayak", units: 2, value: 200.00 }],
  ]
  expect [kayak, tea, gelato].map(it => work.stock.on_hand(at(bay, it))) == [2, 15, 29]
  expect work.stock.transfers() == after_swap().stock.transfers()
}

test "a write-off takes just the ticked stranded units, and records each" (
  steps: List<Step>,
  amount: Amount,
  reason: Reason,
) {
  before = after_steps(steps)
  chain = before.current
  ticked = Set.of(chain.listings_in(bay) + chain.listings_of(kayak))
  var after = copy before, expected = List<Line>()
  after.write_off(ticked, amount, reason, Moment.epoch() + 1h)
  for listing in Set.of(ticked.keys() + chain.listings()) {
    product = chain.products[listing.product]
    var units = if ticked.has(listing) { stranded_units(before, listing) } else { 0 }
    while amount == :part_cases and units >= product.case_size { units -= product.case_size }
    expect after.stock.on_hand(listing) == before.stock.on_hand(listing) - units
    if units > 0 {
      store = chain.stores[listing.store].name
      value = Money.units(product.unit_cost.units * units)
      expected.push(Line { store, product: product.name, units, value })
    }
  }

  entry = WriteOff {
    at: Moment.epoch() + 1h,
    drafts_before: before.applied.size,
    reason,
    lines: expected,
  }

  expect after.write_offs == before.write_offs + [entry].filter(it => not it.lines.is_empty())
  expect after.stock.transfers() == before.stock.transfers()
}
