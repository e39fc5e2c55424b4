// The lemmas behind the claims on a review's totals.
part of preview

// If each listing that's worth anything has one row, of its worth, the rows add up to the listings.
proof fn rows_add_up<Row: Exact>(
  rows: [Row],
  listing_of: fn(Row) -> Listing,
  shown: fn(Row) -> Int,
  listings: [Listing],
  worth: fn(Listing) -> Int,
) {
  require rows.all_distinct(listing_of) and listings.all_distinct(listing => listing)
  require every row in rows { shown(row) == worth(listing_of(row)) }
  require every row in rows { shown(row) == 0 or listings.has(listing_of(row)) }
  require every listing in listings {
    worth(listing) == 0 or any row in rows { listing_of(row) == listing }
  }

  claim rows.sum(shown) == listings.sum(worth)

  if rows.last() is some(last) {
    if listings.find(listing_of(last)) is some(at) {
      distinct_without(listings, at, listing => listing)
      sum_without(listings, at, worth)
      rows_add_up(rows[..rows.size - 1], listing_of, shown, listings.without(at), worth)
    } else {
      rows_add_up(rows[..rows.size - 1], listing_of, shown, listings, worth)
    }
  }
}

spec fn lists_each_once(listings: [Listing], register: Register) -> Bool {
  listings.all_distinct(listing => listing) and every listing: Listing {
    if register.has_listing(listing) { listings.has(listing) }
  }
}

proof fn leftovers_add_up(
  rows: [Leftover],
  before: Register,
  stock_before: Stock,
  after: Register,
  stock: Stock,
  listings: [Listing],
) {
  require lists_each_once(listings, after)
  require every listing, _ in stock.counts { after.has_listing(listing) }
  require shows_only_leftovers(rows, before, stock_before, after, stock)
  require every listing: Listing {
    rise = stranded_at(after, stock, listing) - stranded_at(before, stock_before, listing)
    if rise > 0 { shows_units(rows, listing, rise) }
  }

  claim rows.sum(it => pence_for_units(after, it.listing.product, units_shown(it)))
    == listings.sum(it => stranding_cost(before, stock_before, after, stock, it))

  prove every row in rows { stock.on_hand(row.listing) > 0 and listings.has(row.listing) }

  rows_add_up(
    rows,
    row => row.listing,
    it => pence_for_units(after, it.listing.product, units_shown(it)),
    listings,
    it => stranding_cost(before, stock_before, after, stock, it),
  )
}

proof fn orders_add_up(
  rows: [Need],
  before: Register,
  stock_before: Stock,
  after: Register,
  stock: Stock,
  listings: [Listing],
) {
  require lists_each_once(listings, after)
  require shows_only_orders(rows, before, stock_before, after, stock)
  require every listing: Listing {
    rise = to_order_at(after, stock, listing) - to_order_at(before, stock_before, listing)
    if rise > 0 { shows_cases(rows, listing, rise) }
  }

  claim rows.sum(it => pence_for_cases(after, it.listing.product, cases_shown(it)))
    == listings.sum(it => ordering_cost(before, stock_before, after, stock, it))

  rows_add_up(
    rows,
    row => row.listing,
    it => pence_for_cases(after, it.listing.product, cases_shown(it)),
    listings,
    it => ordering_cost(before, stock_before, after, stock, it),
  )
}
