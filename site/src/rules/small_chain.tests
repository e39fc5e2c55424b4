// A chain that's small enough to work out by hand. Its stores lie on one meridian, where a degree
// is 111 km.
import ./records {
  Collection, CollectionId, Fixtures, Group, GroupId, Latitude, Listing, Meters, Product, ProductId,
  Store, StoreId,
}
import ./register { Register }
import ./stock { Stock }
import ./workspace { Workspace }

pub const tea = ProductId(1)
pub const gelato = ProductId(2)
pub const kayak = ProductId(3)
pub const water = ProductId(4)
pub const basics = CollectionId(5)
pub const beach = CollectionId(6)
pub const coastal = GroupId(7)
pub const inland = GroupId(8)
pub const bay = StoreId(9)
pub const cove = StoreId(10)
pub const dale = StoreId(11)
pub const fell = StoreId(12)

pub fn at(store: StoreId, product: ProductId) -> Listing { Listing { store, product } }

fn store(name: Str, latitude: Latitude, group: GroupId, shelf: Meters, freezer: Meters) -> Store {
  region = if latitude < 52.0 { "South" } else { "North" }
  fixtures = Fixtures { shelf, freezer }
  Store { name, region, latitude, longitude: 0.0, fixtures, groups: Set.of([group]) }
}

// Water is in both collections. Cove has no freezer, and too little shelf for a kayak.
pub fn small_register() -> Register {
  var chain = Register {}
  plain = Product {
    name: "Tea",
    department: "Food",
    unit_cost: 2.00,
    case_size: 10,
    opening_cases: 1,
    fixture: :shelf,
    meters_needed: 1,
  }

  chain.add_product(plain)
  chain.add_product(Product {
    ..plain,
    name: "Gelato",
    unit_cost: 3.00,
    case_size: 6,
    opening_cases: 3,
    fixture: :freezer,
  })

  chain.add_product(Product {
    ..plain,
    name: "Kayak",
    department: "Leisure",
    unit_cost: 100.00,
    case_size: 2,
    meters_needed: 50,
  })

  chain.add_product(Product { ..plain, name: "Water", unit_cost: 0.50 })
  chain.add_collection(Collection { name: "Basics", products: Set.of([tea, water]) })
  chain.add_collection(Collection { name: "Beach", products: Set.of([gelato, kayak, water]) })
  chain.add_group(Group { name: "Coastal", collections: Set.of([basics, beach]) })
  chain.add_group(Group { name: "Inland", collections: Set.of([basics]) })
  chain.add_store(store("Bay", 50.0, coastal, 80, 4))
  chain.add_store(store("Cove", 50.5, coastal, 49, 0))
  chain.add_store(store("Dale", 54.0, inland, 50, 2))
  chain.add_store(store("Fell", 51.0, inland, 20, 1))
  chain
}

// Every store has at least its opening stock. Bay's gelato is four cases and five loose tubs.
pub fn small_stock() -> Stock {
  var stock = Stock()
  for id in [bay, cove, dale, fell] {
    stock.recount(at(id, tea), 15)
    stock.recount(at(id, water), 20)
  }

  stock.recount(at(bay, gelato), 29)
  stock.recount(at(bay, kayak), 5)
  stock
}

pub fn small() -> Workspace { Workspace(small_register(), small_stock().counts) }

// Bay drops gelato and kayaks. Dale gains both, and Fell only has the fixture for gelato.
pub fn drafting_swap() -> Workspace {
  var work = small()
  work.draft.move_stores([bay], coastal, inland)
  work.draft.move_stores([dale, fell], inland, coastal)
  work
}

pub fn after_swap() -> Workspace {
  var work = drafting_swap()
  work.apply_draft(Moment.epoch())
  work
}
