// The things that a register lists. The upper limits are far beyond any real shop. They catch a
// barcode that's scanned into the wrong field, and keep every total within range.

pub type StoreId = distinct Int
pub type ProductId = distinct Int
pub type GroupId = distinct Int
pub type CollectionId = distinct Int

pub type Name = Text where not it.is_blank(), "Enter a name."

// A sheet lists groups or collections in one cell, with semicolons between their names.
pub type Label = Name where not it.has(';'), "Leave out the semicolon."

pub type Money = Decimal(2)
pub type UnitCost = Money where 0 <= it <= 10_000, "must be from 0 to 10,000"
pub type CaseSize = Int where 1 <= it <= 1000, "must be from 1 to 1,000"
pub type OpeningCases = Int where 1 <= it <= 1000, "must be from 1 to 1,000"
pub type ExtraCases = Int where 0 <= it <= 1000, "must be from 0 to 1,000"
pub type Meters = Int where 0 <= it <= 10_000, "must be from 0 to 10,000"
pub type MetersNeeded = Int where 1 <= it <= 10_000, "must be from 1 to 10,000"
pub type Latitude = F64 where -90.0 <= it <= 90.0, "must be from -90 to 90"
pub type Longitude = F64 where -180.0 <= it <= 180.0, "must be from -180 to 180"

pub table Fixture | label: Str {
  shelf           | "Shelf"
  chiller         | "Chiller"
  freezer         | "Freezer"
}

// How many meters of each fixture a store has. Zero means that it has none.
pub data Fixtures { shelf: Meters = 0, chiller: Meters = 0, freezer: Meters = 0 }

pub fn Fixtures.meters_of(self, fixture: Fixture) -> Meters {
  match fixture {
    :shelf => @shelf
    :chiller => @chiller
    :freezer => @freezer
  }
}

pub data Store {
  name: Name,
  region: Text,
  latitude: Latitude,
  longitude: Longitude,
  fixtures: Fixtures,
  groups: Set<GroupId> = Set(),
  is_closed: Bool = false,
}

pub fn Store.has_fixture_for(self, product: Product) -> Bool {
  @fixtures.meters_of(product.fixture) >= product.meters_needed
}

const earth_radius_km = 6371.0

// Returns the distance as the crow flies, by the haversine formula.
pub fn Store.km_to(self, other: Store) -> Int {
  @checked_km_to(other) else panic("a distance is finite")
}

// This can't panic, so claims can use it.
pub fn Store.checked_km_to(self, other: Store) -> Int? {
  north = ((other.latitude - @latitude).to_radians() / 2.0).sin()
  east = ((other.longitude - @longitude).to_radians() / 2.0).sin()
  narrowing = @latitude.to_radians().cos() * other.latitude.to_radians().cos()
  half_chord = min(1.0, (north * north + narrowing * east * east).sqrt())
  (2.0 * earth_radius_km * half_chord.asin()).round().to_int()
}

pub data Product {
  name: Name,
  department: Text,
  unit_cost: UnitCost,
  case_size: CaseSize,
  // A store needs this many cases to start selling the product.
  opening_cases: OpeningCases = 1,
  // A store can be topped up to this many cases above its opening stock, which is its ceiling.
  extra_cases: ExtraCases = 2,
  fixture: Fixture = :shelf,
  // This is the least that a store must have of the fixture. Products don't use the length up.
  meters_needed: MetersNeeded = 1,
  is_discontinued: Bool = false,
}

pub fn Product.cost_of(self, units: Int) -> Money { Money.units(@unit_cost.units * units) }

pub fn Product.cost_of_cases(self, cases: Int) -> Money { @cost_of(cases * @case_size) }

pub data Collection { name: Label, products: Set<ProductId> = Set() }
pub data Group { name: Label, collections: Set<CollectionId> = Set() }

// One product in one store, whether or not the store carries it.
pub data Listing { store: StoreId, product: ProductId }

pub fn Listing.code(self) -> Text { "{Int(@store)}-{Int(@product)}" }

pub table Ruling | label: Str {
  include        | "Always carry"
  exclude        | "Never carry"
}

pub data Exception { ruling: Ruling, reason: Text = "" }
