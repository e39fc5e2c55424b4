// Decides whether a store carries a product, and why. Nothing stores the answer, so it can't go
// out of date.
import ./records { CollectionId, GroupId, Listing, ProductId, Ruling }
import ./register { Register }

pub table Verdict | is_carried: Bool | label: Str {
  supplied        | true             | "Carried"
  included        | true             | "By exception"
  blocked         | false            | "Lacks fixture"
  excluded        | false            | "Excluded"
  not_supplied    | false            | "Not supplied"
  closed          | false            | "Store closed"
  discontinued    | false            | "Discontinued"
}

// One way for a product to reach a store: the store is in `group`, which has `collection`.
pub data Source { group: GroupId, collection: CollectionId }

pub spec fn supplies(register: Register, source: Source, listing: Listing) -> Bool {
  store = register.stores.get(listing.store) else return false
  group = register.groups.get(source.group) else return false
  collection = register.collections.get(source.collection) else return false
  store.groups.has(source.group)
    and group.collections.has(source.collection)
    and collection.products.has(listing.product)
}

fn first_source(register: Register, listing: Listing) -> Source? {
  claim if result is some(source) { supplies(register, source, listing) }
  claim if result is none {
    every source: Source { not supplies(register, source, listing) }
  }

  for group in (try register.stores.get(listing.store)).groups {
    if supplying_collection(register, group, listing.product) is some(collection) {
      return Source { group, collection }
    }
  }

  none
}

fn supplying_collection(register: Register, group: GroupId, product: ProductId) -> CollectionId? {
  claim if result is some(id) {
    register.is_attached(group, id) and register.is_collected(id, product)
  }

  claim if result is none {
    every id: CollectionId {
      not (register.is_attached(group, id) and register.is_collected(id, product))
    }
  }

  for collection in (try register.groups.get(group)).collections {
    if register.is_collected(collection, product) { return collection }
  }

  none
}

// Lists every way that the product reaches the store, in the register's order.
pub fn sources(register: Register, listing: Listing) -> List<Source> {
  claim every source in result { supplies(register, source, listing) }
  claim every source: Source {
    if supplies(register, source, listing) { result.has(source) }
  }

  groups = register.groups.keys().filter(group => register.is_member(listing.store, group))
  collections = register.collections_with(listing.product)
  prove every group: GroupId {
    groups.has(group) == (register.groups.has(group) and register.is_member(listing.store, group))
  }

  groups.flat_map(group => attached_to(register, group, collections))
}

fn attached_to(register: Register, group: GroupId, collections: [CollectionId]) -> List<Source> {
  claim every source: Source {
    result.has(source)
      == (source.group == group
        and collections.has(source.collection)
        and register.is_attached(group, source.collection))
  }

  collections
    .filter(id => register.is_attached(group, id))
    .map(collection => Source { group, collection })
}

pub fn verdict(register: Register, listing: Listing) -> Verdict {
  store = register.stores.get(listing.store) else return :closed
  product = register.products.get(listing.product) else return :discontinued
  if store.is_closed { return :closed }
  if product.is_discontinued { return :discontinued }

  fits = store.has_fixture_for(product)
  is_supplied = first_source(register, listing) is not none
  decide(register.exceptions.get(listing)?.ruling, is_supplied, fits)
}

table decide(ruling: Ruling?, is_supplied: Bool, fits: Bool) -> Verdict {
  some(:exclude) | _     | _     => :excluded
  none           | false | _     => :not_supplied
  _              | _     | false => :blocked
  _              | true  | true  => :supplied
  _              | false | true  => :included
}

// This is spelled out, so that it shares no code with `verdict`.
pub spec fn has_fixture(register: Register, listing: Listing) -> Bool {
  store = register.stores.get(listing.store) else return false
  product = register.products.get(listing.product) else return false
  meters = match product.fixture {
    :shelf => store.fixtures.shelf
    :chiller => store.fixtures.chiller
    :freezer => store.fixtures.freezer
  }

  meters > 0 and meters >= product.meters_needed
}

spec fn is_wanted(register: Register, listing: Listing) -> Bool {
  store = register.stores.get(listing.store) else return false
  product = register.products.get(listing.product) else return false
  if store.is_closed or product.is_discontinued { return false }
  match register.exceptions.get(listing) {
    some(exception) => exception.ruling == :include
    none => any source: Source { supplies(register, source, listing) }
  }
}

pub fn carries(register: Register, listing: Listing) -> Bool {
  // A store never carries a product without the fixture it needs, whatever the exceptions say.
  claim if result { has_fixture(register, listing) }

  // Given the fixture, an exception decides, and otherwise the collections do.
  claim if has_fixture(register, listing) { result == is_wanted(register, listing) }

  verdict(register, listing).is_carried
}
