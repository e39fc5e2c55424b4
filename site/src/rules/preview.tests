import ./records { Exception }
import ./small_chain {
  at, bay, cove, dale, drafting_swap, fell, gelato, kayak, small_register, small_stock, tea,
}

fn swapped() -> Register { drafting_swap().draft }

test "the nearer store is served first, and loose units stay behind" {
  preview = Preview(small_register(), swapped(), small_stock(), :anywhere)
  expect preview.drafted.map(it => (it.product, it.from, it.to, it.cases))
    == [(gelato, bay, fell, 3), (gelato, bay, dale, 1), (kayak, bay, dale, 1)]
  expect preview.stranded.map(it => (it.listing, it.stranded()))
    == [(at(bay, gelato), 5), (at(bay, kayak), 3)]
  expect preview.opening.map(it => (it.listing, it.cases_to_order()))
    == [(at(dale, gelato), 2), (at(dale, kayak), 0), (at(fell, gelato), 0)]
  expect preview.totals(swapped()) == Totals {
    stores: 3,
    gained: 3,
    dropped: 2,
    transfers: 3,
    opening: 308.00,
    leftover: 587.00,
    transferred: 272.00,
  }
}

test "no transfer goes beyond the reach" {
  chain = small_register()
  expect chain.stores[bay].km_to(chain.stores[dale]) == 445
  expect Preview(chain, swapped(), small_stock(), :km_400).drafted.map(it => it.to) == [fell]
  expect Preview(chain, swapped(), small_stock(), :km_100).drafted.is_empty()
}

test "a degree of longitude is shorter in the north, and the date line is no barrier" {
  west = records.Store { ..small_register().stores[bay], latitude: 60.0, longitude: 179.5 }
  expect west.km_to(records.Store { ..west, longitude: -179.5 }) == 56
}

test "what a store already holds counts toward its opening stock" {
  var stock = small_stock()
  stock.recount(at(fell, gelato), 11)
  preview = Preview(small_register(), swapped(), stock, :anywhere)
  expect preview.drafted.map(it => (it.to, it.cases)) == [(fell, 2), (dale, 2), (dale, 1)]
}

test "reversing a change withdraws its transfers" {
  first = Preview(small_register(), swapped(), small_stock(), :anywhere)
  back = Preview(swapped(), small_register(), first.stock, :anywhere)
  expect back.withdrawn == first.drafted and back.stock.transfers().is_empty()
  expect back.totals(small_register()).opening == 0
}

// One store's part in a change to where tea is carried.
data Part { before: Bool, after: Bool, units: u8 }

test "at any distance, as many cases move as can be spared and are needed" (
  parts: [Part; 4],
  opening: u8,
) {
  var before = small_register(), after = small_register(), stock = Stock()
  opening_cases = Int(opening) % 20 + 1
  after.products[tea].opening_cases = opening_cases

  var spare = 0, needed = 0
  for index, store in [bay, cove, dale, fell] {
    part = parts[index]
    stock.recount(at(store, tea), part.units)
    if not part.before {
      before.set_exception(at(store, tea), Exception { ruling: :exclude })
    }

    if not part.after {
      after.set_exception(at(store, tea), Exception { ruling: :exclude })
    }

    if part.before and not part.after { spare += part.units / 10 }
    if part.after and not part.before {
      needed += max(0, opening_cases * 10 - part.units).ceil_div(10)
    }
  }

  preview = Preview(before, after, stock, :anywhere)
  expect preview.drafted.sum(transfer => transfer.cases) == min(spare, needed)
  gained = preview.opening.filter(need => preview.gained.has(need.listing))
  expect gained.sum(need => need.cases) == needed
  expect preview.opening.all(need => need.cases_coming <= need.cases)
}
