import ./preview { Preview }
import ./records { Exception, ExtraCases, Latitude, Store }
import ./small_chain { at, bay, small_register, tea }
import ./stock { Units }
import ./workspace { Workspace }

// A store on the meridian that drops tea or gains it. Tea opens with four cases of ten.
data Shop { latitude: Latitude, is_sender: Bool, units: Units }

// The stores are named by their places in the list of shops.
data Trip { from: Int, to: Int, cases: Int }

fn sender(latitude: Latitude, cases: Int) -> Shop {
  Shop { latitude, is_sender: true, units: cases * 10 }
}

fn receiver(latitude: Latitude, cases: Int) -> Shop {
  Shop { latitude, is_sender: false, units: 40 - cases * 10 }
}

// Builds a chain of the shops, where the receivers carry tea and the senders don't. Returns it with
// each shop's listing of tea.
fn chain_of(shops: [Shop], reach: Reach, extra: ExtraCases = 2) -> (Workspace, List<Listing>) {
  var chain = Register { ..small_register(), stores: Map() }, counts = Map<Listing, Units>()
  chain.products[tea].opening_cases = 4
  chain.products[tea].extra_cases = extra
  like_bay = small_register().stores[bay]
  teas = shops.map(shop => at(chain.add_store(Store { ..like_bay, latitude: shop.latitude }), tea))

  // These go in backward, since only the order of the stores may decide a tie.
  for index, shop in reverse shops {
    counts[teas[index]] = shop.units
    if shop.is_sender {
      chain.set_exception(teas[index], Exception { ruling: :exclude })
    }
  }

  var work = Workspace(chain, counts)
  work.reach = reach
  (work, teas)
}

fn trip_of(transfer: Transfer, teas: [Listing]) -> Trip {
  first = Int(teas[0].store)
  Trip { from: Int(transfer.from) - first, to: Int(transfer.to) - first, cases: transfer.cases }
}

// Returns a draft's transfers, and expects the Stock screen to find the same ones.
fn trips(shops: [Shop], reach: Reach) -> List<Trip> {
  (after, teas) = chain_of(shops, reach)
  var before = Register { ..after.current, exceptions: Map() }
  for index, shop in shops {
    if not shop.is_sender {
      before.set_exception(teas[index], Exception { ruling: :exclude })
    }
  }

  drafted = Preview(before, after.current, after.stock, reach).drafted
  var work = copy after
  expect work.find_homes() == drafted
  drafted.map(it => trip_of(it, teas))
}

test "under a limit, nearest first can move fewer cases than another plan would" {
  // The first sender is 33 km and 44 km from the receivers, and the second 44 km and 122 km.
  shops = [sender(50.0, 1), sender(50.7, 1), receiver(50.3, 1), receiver(49.6, 1)]
  nearest = Trip { from: 0, to: 2, cases: 1 }
  expect trips(shops, :km_50) == [nearest]
  expect trips(shops, :anywhere) == [nearest, Trip { from: 1, to: 3, cases: 1 }]
}

test "a tie goes to the sender that was added first, and then to the receiver that was" {
  expect trips([sender(50.2, 1), sender(49.8, 1), receiver(50.0, 1)], :km_50)
    == [Trip { from: 0, to: 2, cases: 1 }]

  // These are 22.46 km and 21.57 km away, which both count as 22 km.
  expect trips([receiver(50.202, 1), receiver(49.806, 1), sender(50.0, 1)], :km_50)
    == [Trip { from: 2, to: 0, cases: 1 }]
}

test "each limit allows a trip of just that length, and none longer" {
  for (reach, km) in [(Reach.km_50, 50.0), (:km_100, 100.0), (:km_200, 200.0), (:km_400, 400.0)] {
    expect trips([sender(0.0, 1), receiver((km + 0.4) / 111.195, 1)], reach).size == 1
    expect trips([sender(0.0, 1), receiver((km + 0.6) / 111.195, 1)], reach).is_empty()
  }
}

// Moves one case at a time, along the shortest trip that's still of use.
fn plain_trips(shops: [Shop], longest: Int, takes_up_to: Int = 39) -> List<Trip> {
  var held = shops.map(shop => Int(shop.units)), found = List<Trip>()
  loop {
    var useful = List<(Int, Int, Int)>()
    for from, giver in shops {
      for to, taker in shops {
        km = ((giver.latitude - taker.latitude).abs() * 111.195).round().to_int()
          else panic("it's finite")
        is_wanted =
          giver.is_sender and held[from] >= 10 and not taker.is_sender and held[to] <= takes_up_to
        if is_wanted and km <= longest { useful.push((km, from, to)) }
      }
    }

    (_, from, to) = useful.min() else return found
    held[from] -= 10
    held[to] += 10
    match found.find_where(it => it.from == from and it.to == to) {
      some(index) => found[index].cases += 1
      none => found.push(Trip { from, to, cases: 1 })
    }
  }
}

// The stores stand at steps of 25 km, so that trips often tie, or are just as long as a limit.
test "at every limit, the transfers are those of a plain model" (drawn: [(u8, Bool, u8); 7]) {
  shops = drawn.map(((step, is_sender, units)) => {
    Shop { latitude: 50.0 + F64(step % 20) * 0.2248, is_sender, units: units % 60 }
  })

  for reach in Reach.all {
    expect trips(shops, reach) == plain_trips(shops, reach.km else 1000)
  }
}

// Sends on from the ticked senders. Returns the trips that meet orders, and then the top-ups.
fn sent_on(shops: [Shop], ticks: [Bool], extra: ExtraCases, reach: Reach) -> List<(Trip, Bool)> {
  (before, teas) = chain_of(shops, reach, extra: extra)

  // The order of the ticks mustn't decide a tie.
  var ticked = Set<Listing>()
  for index, listing in reverse teas {
    if ticks[index] { ticked.add(listing) }
  }

  var work = copy before
  drafted = work.send_on(ticked)
  expect work.stock.transfers() == drafted and work.send_on(ticked).is_empty()
  drafted.map(it => (trip_of(it, teas), it.is_top_up))
}

test "a far order comes before a near top-up, which counts what that order is bringing" {
  shops = [sender(50.0, 9), receiver(50.1, 0), receiver(53.0, 1)]
  expect sent_on(shops, [true, false, false], 2, :anywhere) == [
    (Trip { from: 0, to: 2, cases: 1 }, false),
    (Trip { from: 0, to: 1, cases: 2 }, true),
    (Trip { from: 0, to: 2, cases: 2 }, true),
  ]
}

type FewExtra = Int where 0 <= it <= 3

test "at every limit, sending on is as a plain model has it" (
  drawn: [(u8, Bool, u8); 7],
  ticks: [Bool; 7],
  extra: FewExtra,
) {
  shops = drawn.map(((step, is_sender, units)) => {
    Shop { latitude: 50.0 + F64(step % 20) * 0.2248, is_sender, units: units % 80 }
  })

  for reach in Reach.all {
    var left = shops.map(shop => shop)
    for index, edit shop in left {
      if shop.is_sender and not ticks[index] { shop.units = 0 }
    }

    needed = plain_trips(left, reach.km else 1000)
    for trip in needed {
      left[trip.from].units -= trip.cases * 10
      left[trip.to].units += trip.cases * 10
    }

    // A store takes another case if it holds no more than a case below its ceiling.
    top_ups = plain_trips(left, reach.km else 1000, takes_up_to: 40 + extra * 10 - 10)
    expect sent_on(shops, ticks, extra, reach)
      == needed.map(trip => (trip, false)) + top_ups.map(trip => (trip, true))
  }
}
