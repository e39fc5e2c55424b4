import ./plain_model { Step, after_steps }
import ./small_chain { bay, coastal, cove, dale, fell, inland }

test "a move's figures are the cost of what its stores gain and drop" (
  steps: List<Step>,
  is_to_coast: Bool,
) {
  work = after_steps(steps)
  movers = [bay, cove, dale, fell]
  (from, to) = if is_to_coast { (inland, coastal) } else { (coastal, inland) }
  var moved = copy work.draft
  moved.move_stores(movers, from, to)

  var expected = Figures { gained: 0, dropped: 0, opening: 0, leftover: 0 }
  for listing in moved.listings() {
    product = moved.products[listing.product]
    held = work.stock.on_hand(listing)
    match (carries(work.draft, listing), carries(moved, listing)) {
      (false, true) => {
        missing = max(0, product.opening_cases * product.case_size - held)
        expected.gained += 1
        expected.opening += Money.units(
          product.unit_cost.units * missing.round_up(product.case_size)
        )
      }
      (true, false) => {
        expected.dropped += 1
        expected.leftover += Money.units(product.unit_cost.units * held)
      }
      else => {}
    }
  }

  expect figures(work.draft, moved, work.stock) == expected
  expect affected(work.draft, moved, movers, :gained).sum(it => it.stores) == expected.gained
  expect affected(work.draft, moved, movers, :dropped).sum(it => it.stores) == expected.dropped
}
