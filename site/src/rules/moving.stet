// Says what a move between groups does to each product.
import ./balance
import ./carrying { carries, sources, verdict }
import ./preview { carried_only_by }
import ./records { Listing, Money, StoreId }
import ./register { Register }
import ./stock { Stock }

pub table Effect | label: Str {
  gained         | "Gained"
  dropped        | "Dropped"
  kept           | "Kept by another collection"
  blocked        | "Supplied, but lacking the fixture"
}

fn effect_on(before: Register, after: Register, listing: Listing) -> Effect? {
  match (carries(before, listing), carries(after, listing)) {
    (false, true) => :gained
    (true, false) => :dropped
    (true, true) if outlives_a_collection(before, after, listing) => :kept
    (false, false) if is_blocked(after, listing) and not is_blocked(before, listing) => :blocked
    else => none
  }
}

fn is_blocked(register: Register, listing: Listing) -> Bool {
  verdict(register, listing) == :blocked
}

fn outlives_a_collection(before: Register, after: Register, listing: Listing) -> Bool {
  remaining = sources(after, listing).map(source => source.collection)
  not remaining.is_empty()
    and sources(before, listing).any(source => not remaining.has(source.collection))
}

pub data Affected { key product: Text, stores: Int }

// Lists the products with this effect, and in how many of the stores each has it.
pub fn affected(
  before: Register,
  after: Register,
  stores: [StoreId],
  effect: Effect,
) -> List<Affected> {
  counted = after.products.map((product, details) => Affected {
    product: details.name,
    stores: stores.count(store => effect_on(before, after, Listing { store, product }) == effect),
  })

  counted.filter(it => it.stores > 0)
}

// What the stores that move need of the products they gain, and hold of those they drop.
pub data Figures { gained: Int, dropped: Int, opening: Money, leftover: Money }

pub fn figures(before: Register, after: Register, stock: Stock) -> Figures {
  gained = balance.needs(after, stock, carried_only_by(after, before))
  dropped = carried_only_by(before, after)
  Figures {
    gained: gained.size,
    dropped: dropped.size,
    opening: gained.sum(need => after.products[need.listing.product].cost_of_cases(need.cases)),
    leftover: dropped.sum(it => after.products[it.product].cost_of(stock.on_hand(it))),
  }
}
