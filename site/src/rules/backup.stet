// Writes and restores backups, and reads the work that's saved in the browser, which has the same
// form. A workspace's types check its rules as it's read, and the checks here cover the rest: its
// ids in both, and a backup's names, numbers and links as well.
import json
import unicode { name_key }
import ./preview { Totals }
import ./records { Listing }
import ./register { Register }
import ./stock { Stock, Transfer, most_coming, most_units }
import ./workspace { Workspace }
import ./write_offs { WriteOff }

// The edition only means something to this browser's open tabs, so a backup leaves it out.
pub fn write(take work: Workspace) -> Text {
  work.edition = none
  json.encode(work)
}

// Refusing the browser's save would hide all of a planner's work, so this only checks that its ids
// lead somewhere.
pub fn read_save(text: Str) -> Workspace? {
  work = try json.try_decode<Workspace>(text)
  if is_consistent(work) { work } else { none }
}

// A file may have been edited, so its numbers and its names are checked too, and its links are
// mended.
pub fn restore(text: Str) -> Workspace? {
  claim if result is some(it) {
    it.current.has_no_dead_links() and it.draft.has_no_dead_links()
  }

  var work = try read_save(text)
  work.drop_dead_links()
  has_sound_names = has_distinct_names(work.current) and has_distinct_names(work.draft)
  is_sound = has_sound_names and has_sound_numbers(work.stock) and is_within_limits(work)
  if is_sound { work } else { none }
}

// The most pence that one of every product may cost, in every store. Times the largest count, that
// has to fit in an Int, as the value of the chain's stock. A count of up to 3,000,000 needs the
// lower limit. Counts once stopped at 2,000,000, and the higher one keeps those backups restoring.
fn most_basket_pence(stock: Stock) -> Int {
  if stock.counts.any((_, units) => units > 2_000_000) {
    3_000_000_000_000
  } else {
    4_000_000_000_000
  }
}

// No planner could use up the ids or the transfer numbers that lie beyond this.
const most_serial = 1_000_000_000_000_000

// Covers the numbers that have no upper limit in their types.
fn is_within_limits(work: Workspace) -> Bool {
  serials = [work.current.last_id, work.draft.last_id, work.stock.last_number]
  serials.all(it => 0 <= it <= most_serial)
    and has_modest_stock(work.stock)
    and has_modest_costs(work.current, work.stock)
    and has_modest_costs(work.draft, work.stock)
    and work.applied.all(entry => has_no_negative_money(entry.totals))
    and work.write_offs.all(has_sound_sums)
}

// What's coming is included, so that shipping it can't make a backup that would be refused.
fn has_modest_stock(stock: Stock) -> Bool {
  if stock.counts.any((_, units) => units > most_units) { return false }
  var coming = Map<Listing, Int>()
  for it in stock.transfers() { coming.get_or_insert(it.receiver(), 0) += it.units() }
  coming.all((to, units) => units <= most_coming and stock.on_hand(to) + units <= most_units)
}

fn has_modest_costs(register: Register, stock: Stock) -> Bool {
  basket = register.products.values().sum(product => product.unit_cost.units)
  basket <= most_basket_pence(stock) / max(1, register.stores.size)
}

// History only takes one of these from another, which can't overflow unless one is negative.
fn has_no_negative_money(totals: Totals) -> Bool {
  totals.opening >= 0 and totals.leftover >= 0 and totals.transferred >= 0
}

// History adds up each write-off's units and values.
fn has_sound_sums(entry: WriteOff) -> Bool {
  entry.lines.all(line => line.value >= 0)
    and entry.lines.sum(line => i128(line.units)) <= Int.max_value()
    and entry.lines.sum(line => i128(line.value.units)) <= Int.max_value()
}

// Sheets and pickers find things by name.
fn has_distinct_names(register: Register) -> Bool {
  [
    register.stores.map((_, it) => name_key(it.name)),
    register.products.map((_, it) => name_key(it.name)),
    register.groups.map((_, it) => name_key(it.name)),
    register.collections.map((_, it) => name_key(it.name)),
  ].all(names => Set.of(names).size == names.size)
}

// A transfer that was there twice would ship twice, and a low count relies on each store's being
// oldest first.
fn has_sound_numbers(stock: Stock) -> Bool {
  numbers_rise(stock.transfers()) and stock.outgoing.all((_, transfers) => numbers_rise(transfers))
}

fn numbers_rise(transfers: [Transfer]) -> Bool {
  every index in 1..transfers.size { transfers[index - 1].number < transfers[index].number }
}

fn is_consistent(work: Workspace) -> Bool {
  has_sound_ids(work.current)
    and has_sound_ids(work.draft)
    and work.current.stores.all((id, _) => work.draft.stores.has(id))
    and work.current.products.all((id, _) => work.draft.products.has(id))
    and work.stock.counts.all((listing, _) => work.current.has_listing(listing))
}

fn has_sound_ids(register: Register) -> Bool {
  ids = register.stores.map((id, _) => Int(id))
    + register.products.map((id, _) => Int(id))
    + register.groups.map((id, _) => Int(id))
    + register.collections.map((id, _) => Int(id))
  ids.all(id => 1 <= id <= register.last_id)
    and register.exceptions.all((listing, _) => register.has_listing(listing))
}
