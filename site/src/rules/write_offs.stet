// What a write-off takes from the stranded stock, and the record that it leaves.
import ./balance { stranded_at }
import ./carrying { carries }
import ./records { Listing, Money }
import ./register { Register }
import ./stock { Stock, Units }

pub table Amount | label: Str {
  everything     | "All"
  part_cases     | "Part cases only"
}

pub table Reason | label: Str {
  marked_down    | "Marked down"
  returned       | "Returned"
  destroyed      | "Destroyed"
}

// A line has its own names and value, so that no later edit of the register changes it.
pub data Line { store: Text, product: Text, units: Units, value: Money }

// `drafts_before` is how many drafts had been applied. History goes by that, as clocks can go back.
pub data WriteOff { at: Moment, drafts_before: Int, reason: Reason, lines: List<Line> }

pub spec fn to_write_off_at(
  amount: Amount,
  register: Register,
  stock: Stock,
  listing: Listing,
) -> Int {
  product = register.products.get(listing.product) else return 0
  stranded = stranded_at(register, stock, listing)
  match amount {
    :everything => stranded
    :part_cases => stranded - stranded / product.case_size * product.case_size
  }
}

pub fn units_to_take(amount: Amount, register: Register, stock: Stock, listing: Listing) -> Int {
  claim result == to_write_off_at(amount, register, stock, listing)
  claim 0 <= result <= stranded_at(register, stock, listing)

  product = register.products.get(listing.product) else return 0
  if carries(register, listing) { return 0 }
  match amount {
    :everything => stock.spare(listing)
    :part_cases => stock.spare(listing) % product.case_size
  }
}

// Each listing has a line with its names, its units, and their value to the penny.
pub spec fn are_lines_of(
  lines: [Line],
  register: Register,
  listings: [Listing],
  units_at: fn(Listing) -> Int,
) -> Bool {
  lines.size == listings.size and every index, listing in listings {
    register.stores.get(listing.store) is some(store)
      and register.products.get(listing.product) is some(product)
      and lines[index].store == store.name
      and lines[index].product == product.name
      and lines[index].units == units_at(listing)
      and lines[index].value.units == product.unit_cost.units * units_at(listing)
  }
}

// Returns a line for each of the ticked listings that has anything to take.
pub fn lines_for(
  amount: Amount,
  register: Register,
  stock: Stock,
  ticked: Set<Listing>,
) -> List<Line> {
  claim are_lines_of(
    result,
    register,
    ticked.keys().filter(it => to_write_off_at(amount, register, stock, it) > 0),
    it => to_write_off_at(amount, register, stock, it),
  )

  ticked.keys().filter(it => units_to_take(amount, register, stock, it) > 0).map(listing => {
    units = units_to_take(amount, register, stock, listing)
    product = register.products[listing.product]
    Line {
      store: register.stores[listing.store].name,
      product: product.name,
      units,
      value: product.cost_of(units),
    }
  })
}
