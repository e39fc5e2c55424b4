import ../rules/plain_model { Step, after_steps, cases_of_room, cases_to_order, stranded_units }
import ../rules/workspace { Workspace }

fn plain_reason(work: Workspace, listing: Listing) -> Str {
  chain = work.current
  if stranded_units(work, listing) < chain.products[listing.product].case_size {
    return "Part case"
  }

  takers = chain.listings_of(listing.product)
    .filter(it => cases_to_order(work, it) > 0 or cases_of_room(work, it) > 0)
  if takers.is_empty() { return "No taker" }
  longest = work.reach.km else 1000
  near = takers.filter(it => chain.stores[listing.store].km_to(chain.stores[it.store]) <= longest)
  if near.is_empty() { return "Too far" }
  if near.any(it => cases_to_order(work, it) > 0) { "Can be sent" } else { "Can top up" }
}

test "each row gives the first reason that fits" (steps: List<Step>) {
  var work = after_steps(steps)
  work.apply_draft(Moment.epoch())
  leftovers = balance.stranded(work.current, work.stock)
  rows = rows_for(work.current, work.stock, work.reach, leftovers)
  expect rows.map(row => row.reason) == leftovers.map(it => "{plain_reason(work, it.listing)}")
}
