// Drafts transfers from the stores that have leftovers to the stores that need them.
import ./balance
import ./records { Listing, ProductId, StoreId }
import ./register { Register }
import ./stock { Stock, Transfer }

// The longest trip that's worth making.
pub table Reach | km: Int? | label: Str {
  km_50         | 50       | "50 km"
  km_100        | 100      | "100 km"
  km_200        | 200      | "200 km"
  km_400        | 400      | "400 km"
  anywhere      | none     | "Any distance"
}

pub fn Reach.allows(self, km: Int) -> Bool { km <= (@km else km) }

data Route { from: StoreId, to: StoreId, km: Int }

// Takes the shortest routes first, and sends as many whole cases along each as the sender can spare
// and the receiver still needs. That's easy to explain, though it may not give the least mileage.
pub fn draft_transfers(
  edit stock: Stock,
  register: Register,
  senders: [Listing],
  receivers: [Listing],
  reach: Reach,
) -> List<Transfer> {
  claim every transfer in result {
    senders.has(transfer.sender())
      and receivers.has(transfer.receiver())
      and has_current_case(register, transfer)
  }

  claim every transfer: Transfer {
    stock.is_open(transfer) == ((old stock).is_open(transfer) or result.has(transfer))
  }

  claim identical(stock.counts, (old stock).counts)

  needs = balance.needs(register, stock, receivers)
  var wanted = Map.of(needs, need => (need.listing, need.cases_to_order()))
  var drafted = List<Transfer>()
  for product, details in register.products {
    case_size = details.case_size
    for route in routes(
      register,
      stores_with(senders, product),
      stores_with(receivers, product),
      reach,
    ) {
      sender = Listing { store: route.from, product }
      receiver = Listing { store: route.to, product }
      cases = min(stock.spare(sender) / case_size, wanted[receiver])
      if cases < 1 { continue }

      number = stock.last_number + 1
      transfer = Transfer { number, product, from: route.from, to: route.to, cases, case_size }
      if not stock.reserve(transfer) { panic("the cases were spare") }
      wanted[receiver] -= cases
      drafted.push(transfer)
    }
  }

  drafted
}

pub fn has_current_case(register: Register, transfer: Transfer) -> Bool {
  register.products.get(transfer.product)?.case_size == transfer.case_size
}

fn stores_with(listings: [Listing], product: ProductId) -> List<StoreId> {
  claim every store in result { listings.has(Listing { store, product }) }

  listings.filter(listing => listing.product == product).map(listing => listing.store)
}

// Returns each route that's within reach, shortest first.
fn routes(
  register: Register,
  senders: [StoreId],
  receivers: [StoreId],
  reach: Reach,
) -> List<Route> {
  claim every route in result { senders.has(route.from) and receivers.has(route.to) }

  var found = List<Route>()
  for from in senders {
    for to in receivers {
      km = register.stores[from].km_to(register.stores[to])
      if reach.allows(km) { found.push(Route { from, to, km }) }
    }
  }

  found.sorted_by(route => route.km)
}
