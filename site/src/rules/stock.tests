import ./small_chain { at, bay, cove, dale, fell, gelato }

fn cases_of_six(number: Int, from: StoreId, to: StoreId, cases: Cases) -> Transfer {
  Transfer { number, product: gelato, from, to, cases, case_size: 6 }
}

fn bay_holding(units: Count) -> Stock {
  var stock = Stock()
  stock.recount(at(bay, gelato), units)
  stock
}

test "the same cases can't be promised twice" {
  var stock = bay_holding(18)
  expect stock.reserve(cases_of_six(1, bay, dale, 2))
  expect not stock.reserve(cases_of_six(2, bay, fell, 2))
  expect stock.reserve(cases_of_six(2, bay, fell, 1))
  expect stock.spare(at(bay, gelato)) == 0 and stock.on_hand(at(bay, gelato)) == 18
}

test "a transfer ships once" {
  var stock = bay_holding(29)
  transfer = cases_of_six(1, bay, dale, 2)
  expect stock.reserve(transfer) and stock.ship(transfer)
  expect not stock.ship(transfer)
  expect stock.on_hand(at(bay, gelato)) == 17 and stock.on_hand(at(dale, gelato)) == 12
}

test "a low count cancels the newest transfers" {
  var stock = bay_holding(18)
  expect stock.reserve(cases_of_six(1, bay, dale, 2))
    and stock.reserve(cases_of_six(2, bay, fell, 1))
  expect stock.recount(at(bay, gelato), 18).is_empty()
  expect stock.recount(at(bay, gelato), 17) == [cases_of_six(2, bay, fell, 1)]
  expect stock.transfers() == [cases_of_six(1, bay, dale, 2)]
}

test "a transfer can be given the whole cases that no other has been promised" {
  var stock = bay_holding(29)
  (first, second) = (cases_of_six(1, bay, dale, 1), cases_of_six(2, bay, fell, 1))
  expect stock.reserve(first) and stock.reserve(second)
  for cases in [4, Int.max_value()] {
    expect stock.change_cases(first, cases) fails CasesRefused.beyond_stock(3)
  }

  stock.change_cases(first, 3)
  expect stock.transfers() == [cases_of_six(1, bay, dale, 3), second]
  expect stock.change_cases(first, 2) fails CasesRefused.not_open

  // It's still the older of the two.
  expect stock.recount(at(bay, gelato), 23) == [second]
}

test "saved stock that promises too much isn't loaded" {
  saved = SavedStock { ..bay_holding(11).stand_in(), transfers: [cases_of_six(1, bay, dale, 2)] }
  expect Stock.from_stand_in(saved) is none
}

type Place = Int where 0 <= it <= 2
type Few = Int where 1 <= it <= 5

type Step =
  | count(Place, u8)
  | reserve(Place, Place, Few)
  | ship(Place)
  | cancel(Place)
  | change_cases(Place, Few)
  | withdraw_to(Place)

test "any run of steps matches a plain model" (steps: List<Step>) {
  stores = [bay, cove, dale]
  var stock = Stock(), held = Map.of(stores, store => (store, 0)), open = List<Transfer>()
  for number, step in steps {
    match step {
      :count(place, units) => {
        before = copy open
        canceled = stock.recount(at(stores[place], gelato), units)
        held[stores[place]] = units
        while promised_by(open, stores[place]) > units {
          _ = open.remove(open.find_last_where(it => it.from == stores[place]) else break)
        }

        expect canceled == before.filter(transfer => not open.has(transfer))
      }
      :reserve(from, to, cases) => if from != to {
        transfer = cases_of_six(number, stores[from], stores[to], cases)
        fits = promised_by(open, transfer.from) + cases * 6 <= held[transfer.from]
        expect stock.reserve(transfer) == fits
        if fits { open.push(transfer) }
      }
      :ship(index) => if index < open.size {
        transfer = open.remove(index)
        expect stock.ship(transfer)
        held[transfer.from] -= transfer.cases * 6
        held[transfer.to] += transfer.cases * 6
      }
      :cancel(index) => if index < open.size { expect stock.cancel(open.remove(index)) }
      :change_cases(index, cases) => if index < open.size {
        transfer = copy open[index]
        open[index].cases = cases
        if promised_by(open, transfer.from) <= held[transfer.from] {
          stock.change_cases(transfer, cases)
        } else {
          expect stock.change_cases(transfer, cases) fails CasesRefused.beyond_stock(_)
          open[index] = transfer
        }
      }
      :withdraw_to(place) => {
        stock.keep_transfers(transfer => transfer.to != stores[place])
        open.retain(transfer => transfer.to != stores[place])
      }
    }

    expect stock.transfers() == open
    expect held.all((store, units) => stock.on_hand(at(store, gelato)) == units)
  }

  expect Stock.from_stand_in(stock.stand_in())?.stand_in() == stock.stand_in()
}

fn promised_by(open: [Transfer], store: StoreId) -> Int {
  open.filter(transfer => transfer.from == store).sum(transfer => transfer.cases * 6)
}
