// Reads and writes the register as CSV. Rows are matched by name, so importing a sheet again
// updates what's there, and whatever the sheet leaves out is kept.
import csv { Csv }
import unicode { name_key }
import ./records {
  CaseSize, Collection, ExtraCases, Fixture, Fixtures, Group, GroupId, CollectionId, Latitude,
  Listing, Longitude, Meters, MetersNeeded, Name, OpeningCases, Product, ProductId, Store, UnitCost,
}
import ./register { Register }
import ./stock { Count, Transfer }
import ./workspace { Workspace }

pub type Sheet = stores | products | counts
pub data BadSheet { reason: Text }
pub data Loaded { work: Workspace, canceled: List<Transfer> }

data StoreRow {
  store: Name,
  region: Text,
  latitude: Latitude,
  longitude: Longitude,
  shelf: Meters,
  chiller: Meters,
  freezer: Meters,
  groups: Text,
}

data ProductRow {
  product: Name,
  department: Text,
  unit_cost: UnitCost,
  case_size: CaseSize,
  opening_cases: OpeningCases,
  fixture: Fixture,
  meters_needed: MetersNeeded,
  collections: Text,
  extra_cases: ExtraCases?,
}

data CountRow { store: Name, product: Name, units: Int }

StoreRow is Csv
ProductRow is Csv
CountRow is Csv

// Stores and products go into the draft, and counts into the stock. One bad row refuses them all.
pub fn load(take work: Workspace, sheet: Sheet, text: Str) -> Loaded {
  var canceled = List<Transfer>()
  match sheet {
    :stores => load_stores(edit work.draft, text)
    :products => load_products(edit work.draft, text)
    :counts => canceled = load_counts(edit work, text)
  }

  Loaded { work, canceled }
}

pub fn load_stores(edit register: Register, text: Str) {
  known = Map.of_pairs(register.stores.map((id, store) => (name_key(store.name), id)))
  var seen = Set<Text>()
  for row in decode<StoreRow>(text) {
    if not seen.add(name_key(row.store)) { fail listed_twice(row.store) }
    store = Store {
      name: row.store,
      region: row.region,
      latitude: row.latitude,
      longitude: row.longitude,
      fixtures: Fixtures { shelf: row.shelf, chiller: row.chiller, freezer: row.freezer },
      groups: Set.of(names_in(row.groups).map(name => group_named(edit register, name))),
    }

    match known.get(name_key(row.store)) {
      some(id) => register.stores[id] = Store { ..store, is_closed: register.stores[id].is_closed }
      none => register.add_store(store)
    }
  }
}

pub fn load_products(edit register: Register, text: Str) {
  known = Map.of_pairs(register.products.map((id, product) => (name_key(product.name), id)))
  var seen = Set<Text>()
  for row in decode<ProductRow>(text) {
    if not seen.add(name_key(row.product)) { fail listed_twice(row.product) }
    ProductRow {
      product: name,
      department,
      unit_cost,
      case_size,
      opening_cases,
      fixture,
      meters_needed,
      ..,
    } = row

    product = Product {
      name,
      department,
      unit_cost,
      case_size,
      opening_cases,
      fixture,
      meters_needed,
    }

    id = known.get(name_key(name)) else register.add_product(product)
    register.products[id] = Product {
      ..product,
      extra_cases: row.extra_cases else register.products[id].extra_cases,
      is_discontinued: register.products[id].is_discontinued,
    }

    collections = names_in(row.collections).map(it => collection_named(edit register, it))
    register.set_collections(id, Set.of(collections))
  }
}

// Returns the transfers that the counts canceled.
fn load_counts(edit work: Workspace, text: Str) -> List<Transfer> {
  stores = Map.of_pairs(work.current.stores.map((id, it) => (name_key(it.name), id)))
  products = Map.of_pairs(work.current.products.map((id, it) => (name_key(it.name), id)))
  var seen = Set<Listing>(), canceled = List<Transfer>()
  for row in decode<CountRow>(text) {
    store = stores.get(name_key(row.store)) else fail unknown(row.store)
    product = products.get(name_key(row.product)) else fail unknown(row.product)
    listing = Listing { store, product }
    if not seen.add(listing) { fail listed_twice("{row.product} at {row.store}") }
    units = Count.of(row.units) else fail BadSheet { reason: "{row.units} isn't a likely count." }
    canceled += work.recount(listing, units)
  }

  canceled
}

fn listed_twice(name: Str) -> BadSheet { BadSheet { reason: "{name} is listed twice." } }

fn unknown(name: Str) -> BadSheet {
  BadSheet { reason: "{name} isn't in the register. If it's in the draft, apply that first." }
}

fn decode<Row: Csv + Owned>(text: Str) -> List<Row> {
  options = csv.RecordOptions {
    allow_missing: ["extra_cases"],
    trim_cells: true,
    unescape_formulas: true,
  }

  csv.decode<Row>(text, ',', records: options) catch error { fail BadSheet { reason: "{error}" } }
}

fn names_in(cell: Str) -> List<Text> {
  cell.split(';').list().filter(name => not name.is_blank()).map(name => "{name.trim()}")
}

fn group_named(edit register: Register, name: Str) -> GroupId {
  register.find_group(name) else register.add_group(Group { name })
}

fn collection_named(edit register: Register, name: Str) -> CollectionId {
  register.find_collection(name) else register.add_collection(Collection { name })
}

pub fn write(work: Workspace, sheet: Sheet) -> Text {
  register = work.draft
  match sheet {
    :stores => encode(register.stores.map((_, store) => store_row(register, store)))
    :products => encode(register.products.keys().map(id => product_row(register, id)))
    :counts => encode(work.stock.counts.map((listing, units) => CountRow {
      store: work.current.stores[listing.store].name,
      product: work.current.products[listing.product].name,
      units,
    }))
  }
}

fn store_row(register: Register, store: Store) -> StoreRow {
  Store { name, region, latitude, longitude, .. } = store
  Fixtures { shelf, chiller, freezer } = store.fixtures
  groups = register.group_names(store.groups).join("; ")
  StoreRow { store: name, region, latitude, longitude, shelf, chiller, freezer, groups }
}

fn product_row(register: Register, id: ProductId) -> ProductRow {
  Product { name, department, unit_cost, case_size, opening_cases, fixture, meters_needed, .. } =
    register.products[id]
  collections = register.collection_names(id).join("; ")
  ProductRow {
    product: name,
    department,
    unit_cost,
    case_size,
    opening_cases,
    fixture,
    meters_needed,
    collections,
    extra_cases: register.products[id].extra_cases,
  }
}

// Excel needs the byte-order mark to read the text as UTF-8.
pub fn encode<Row: Csv>(rows: [Row]) -> Text {
  var writer = csv.Writer.for_people(',')
  writer.write_header<Row>()
  for row in rows {
    writer.write_record(row) catch _ { panic("each field fits in a cell") }
  }

  "\u{feff}{writer.take_text()}"
}
