// The register, and the edits that a planner makes to it. What follows from it is in carrying.stet.
import unicode { name_key }
import ./carrying { Source, carries, supplies }
import ./records {
  Collection, CollectionId, Exception, Group, GroupId, Listing, Product, ProductId, Store, StoreId,
}

// Stores and products are closed or discontinued, and never removed, since stock may outlast them.
pub data Register {
  stores: Map<StoreId, Store> = Map(),
  products: Map<ProductId, Product> = Map(),
  groups: Map<GroupId, Group> = Map(),
  collections: Map<CollectionId, Collection> = Map(),
  exceptions: Map<Listing, Exception> = Map(),
  last_id: Int = 0,
}

fn Register.new_id(edit self) -> Int {
  @last_id += 1
  @last_id
}

pub fn Register.add_store(edit self, take store: Store) -> ignorable StoreId {
  id = StoreId(@new_id())
  @stores[id] = store
  id
}

pub fn Register.add_product(edit self, take product: Product) -> ignorable ProductId {
  id = ProductId(@new_id())
  @products[id] = product
  id
}

pub fn Register.add_group(edit self, take group: Group) -> ignorable GroupId {
  id = GroupId(@new_id())
  @groups[id] = group
  id
}

pub fn Register.add_collection(edit self, take collection: Collection) -> ignorable CollectionId {
  id = CollectionId(@new_id())
  @collections[id] = collection
  id
}

// These four save a form, and add a record if there's no id. What the form picked may have gone
// since, and is then left out.
pub fn Register.save_store(edit self, id: StoreId?, take store: Store) -> ignorable StoreId {
  claim id is none or id == result
  claim identical(@stores[result], Store { ..old store, groups: @stores[result].groups })
  claim every group: GroupId {
    @is_member(result, group) == ((old store).groups.has(group) and @groups.has(group))
  }

  store.groups.retain(group => @groups.has(group))
  saved = id else StoreId(@new_id())
  @stores[saved] = store
  saved
}

// A product doesn't hold its collections, so they're given beside it.
pub fn Register.save_product(
  edit self,
  id: ProductId?,
  take product: Product,
  collections: Set<CollectionId>,
) -> ignorable ProductId {
  claim (id is none or id == result) and identical(@products[result], old product)
  claim every it: CollectionId {
    @is_collected(it, result) == (collections.has(it) and (old @collections).has(it))
  }

  saved = id else ProductId(@new_id())
  @products[saved] = product
  @set_collections(saved, collections)
  saved
}

pub fn Register.save_group(edit self, id: GroupId?, take group: Group) -> ignorable GroupId {
  claim (id is none or id == result) and @groups[result].name == (old group).name
  claim every it: CollectionId {
    @is_attached(result, it) == ((old group).collections.has(it) and @collections.has(it))
  }

  group.collections.retain(collection => @collections.has(collection))
  saved = id else GroupId(@new_id())
  @groups[saved] = group
  saved
}

pub fn Register.save_collection(
  edit self,
  id: CollectionId?,
  take collection: Collection,
) -> ignorable CollectionId {
  claim (id is none or id == result) and @collections[result].name == (old collection).name
  claim every it: ProductId {
    @is_collected(result, it) == ((old collection).products.has(it) and @products.has(it))
  }

  collection.products.retain(product => @products.has(product))
  saved = id else CollectionId(@new_id())
  @collections[saved] = collection
  saved
}

pub spec fn Register.has_no_dead_links(self) -> Bool {
  (every _, store in @stores {
    every it in store.groups { @groups.has(it) }
  })
    and (every _, group in @groups {
      every it in group.collections { @collections.has(it) }
    })
    and every _, collection in @collections {
      every it in collection.products { @products.has(it) }
    }
}

// Leaves out each link to something that isn't here, which would pass to whatever next got its id.
pub fn Register.drop_dead_links(edit self) {
  claim @has_no_dead_links()
  claim every store: StoreId {
    every it: GroupId {
      @is_member(store, it) == ((old self).is_member(store, it) and @groups.has(it))
    }
  }

  claim every group: GroupId {
    every it: CollectionId {
      @is_attached(group, it) == ((old self).is_attached(group, it) and @collections.has(it))
    }
  }

  claim every collection: CollectionId {
    every it: ProductId {
      @is_collected(collection, it)
        == ((old self).is_collected(collection, it) and @products.has(it))
    }
  }

  claim identical(@products, old @products)
  claim every listing: Listing { carries(self, listing) == carries(old self, listing) }

  for _, edit store in @stores { store.groups.retain(it => @groups.has(it)) }
  for _, edit group in @groups { group.collections.retain(it => @collections.has(it)) }
  for _, edit collection in @collections { collection.products.retain(it => @products.has(it)) }
  prove every listing: Listing {
    every source: Source {
      supplies(self, source, listing)
        == (supplies(old self, source, listing) and @products.has(listing.product))
    }
  }
}

// Returns every pairing of a store and a product, store by store.
pub fn Register.listings(self) -> List<Listing> {
  claim every listing: Listing {
    if @stores.has(listing.store) and @products.has(listing.product) { result.has(listing) }
  }

  claim every listing in result { @has_listing(listing) }
  claim result.all_distinct(listing => listing)

  products = @products.keys()
  proof pairings_differ(@stores.keys(), products)
  @stores.keys().flat_map(store => products.map(product => Listing { store, product }))
}

proof fn pairings_differ(stores: [StoreId], products: [ProductId]) {
  require stores.all_distinct(store => store) and products.all_distinct(product => product)

  spec pairings = stores.flat_map(store => products.map(product => Listing { store, product }))
  claim every listing in pairings { stores.has(listing.store) }
  claim pairings.all_distinct(listing => listing)

  if stores.size > 0 { pairings_differ(stores[..stores.size - 1], products) }
}

pub fn Register.listings_in(self, store: StoreId) -> List<Listing> {
  @products.keys().map(product => Listing { store, product })
}

pub fn Register.listings_of(self, product: ProductId) -> List<Listing> {
  @stores.keys().map(store => Listing { store, product })
}

pub fn Register.has_listing(self, listing: Listing) -> Bool {
  @stores.has(listing.store) and @products.has(listing.product)
}

pub fn Register.listing_name(self, listing: Listing) -> Text {
  "{@products[listing.product].name} at {@stores[listing.store].name}"
}

pub fn Register.group_names(self, ids: Set<GroupId>) -> List<Text> {
  @groups.filter_map((id, group) => if ids.has(id) { some(copy group.name) } else { none })
}

pub fn Register.product_names(self, ids: Set<ProductId>) -> List<Text> {
  @products.filter_map((id, product) => if ids.has(id) { some(copy product.name) } else { none })
}

pub fn Register.find_store(self, name: Str) -> StoreId? {
  @stores.keys().first_where(id => name_key(@stores[id].name) == name_key(name))
}

pub fn Register.find_product(self, name: Str) -> ProductId? {
  @products.keys().first_where(id => name_key(@products[id].name) == name_key(name))
}

pub fn Register.find_group(self, name: Str) -> GroupId? {
  @groups.keys().first_where(id => name_key(@groups[id].name) == name_key(name))
}

pub fn Register.find_collection(self, name: Str) -> CollectionId? {
  @collections.keys().first_where(id => name_key(@collections[id].name) == name_key(name))
}

pub fn Register.collections_with(self, product: ProductId) -> List<CollectionId> {
  claim every id: CollectionId { result.has(id) == @is_collected(id, product) }

  @collections.keys().filter(id => @is_collected(id, product))
}

pub fn Register.collection_names(self, product: ProductId) -> List<Text> {
  @collections_with(product).map(id => @collections[id].name)
}

pub fn Register.members(self, group: GroupId) -> List<StoreId> {
  @stores.keys().filter(store => @is_member(store, group))
}

pub fn Register.is_member(self, store: StoreId, group: GroupId) -> Bool {
  @stores.get(store) is some(found) and found.groups.has(group)
}

pub fn Register.is_attached(self, group: GroupId, collection: CollectionId) -> Bool {
  @groups.get(group) is some(found) and found.collections.has(collection)
}

pub fn Register.is_collected(self, collection: CollectionId, product: ProductId) -> Bool {
  @collections.get(collection) is some(found) and found.products.has(product)
}

// The registers are the same, but for whether this group has this collection.
spec fn differ_only_in_attachment(now: Register, before: Register, source: Source) -> Bool {
  identical(now, Register { ..before, groups: now.groups })
    and (every group: GroupId {
      now.groups.get(group)?.name == before.groups.get(group)?.name
    })
    and every other: Source {
      other == source
        or now.is_attached(other.group, other.collection)
          == before.is_attached(other.group, other.collection)
    }
}

pub fn Register.attach(edit self, group: GroupId, collection: CollectionId) {
  claim @is_attached(group, collection) == @groups.has(group)
  claim differ_only_in_attachment(self, old self, Source { group, collection })

  if edit @groups.get(group) is some(found) { found.collections.add(collection) }
}

pub fn Register.detach(edit self, group: GroupId, collection: CollectionId) {
  claim not @is_attached(group, collection)
  claim differ_only_in_attachment(self, old self, Source { group, collection })

  // Dropping one collection keeps the products that another still supplies.
  claim every listing: Listing {
    every other: Source {
      if other != (Source { group, collection }) and supplies(old self, other, listing) {
        supplies(self, other, listing) and carries(self, listing) == carries(old self, listing)
      }
    }
  }

  if edit @groups.get(group) is some(found) { found.collections.swap_remove(collection) }
}

// Ids aren't reused, so a group that still names the collection gets nothing from it.
pub fn Register.delete_collection(edit self, collection: CollectionId) {
  claim not @collections.has(collection)
  claim identical(self, Register { ..old self, collections: @collections })
  claim every other: CollectionId {
    other == collection or identical(@collections.get(other), (old @collections).get(other))
  }

  claim every listing: Listing {
    every other: Source {
      if other.collection != collection and supplies(old self, other, listing) {
        supplies(self, other, listing) and carries(self, listing) == carries(old self, listing)
      }
    }
  }

  @collections.retain((id, _) => id != collection)
}

pub fn Register.delete_group(edit self, group: GroupId) {
  claim not @groups.has(group)
  claim every other: GroupId {
    other == group or identical(@groups.get(other), (old @groups).get(other))
  }

  claim every store: StoreId {
    every other: GroupId {
      @is_member(store, other) == (other != group and (old self).is_member(store, other))
    }
  }

  claim differ_only_in_groups(@stores, old @stores)
  claim identical(self, Register { ..old self, stores: @stores, groups: @groups })

  // Its stores keep the products that another group still supplies, and no store gains any.
  claim every listing: Listing {
    every other: Source {
      if other.group != group and supplies(old self, other, listing) {
        supplies(self, other, listing) and carries(self, listing) == carries(old self, listing)
      }
    }
  }

  claim every listing: Listing {
    if carries(self, listing) { carries(old self, listing) }
  }

  @move_stores(@stores.keys(), group, none)
  @groups.retain((id, _) => id != group)
  prove every listing: Listing {
    every source: Source {
      if supplies(self, source, listing) { supplies(old self, source, listing) }
    }
  }
}

pub fn Register.set_collections(edit self, product: ProductId, chosen: Set<CollectionId>) {
  claim identical(self, Register { ..old self, collections: @collections })
  claim every id: CollectionId {
    every it: ProductId {
      @is_collected(id, it)
        == if it == product {
          chosen.has(id) and (old @collections).has(id)
        } else {
          (old self).is_collected(id, it)
        }
    }
  }

  ids = @collections.keys()
  for done, id in ids {
    invariant identical(self, Register { ..old self, collections: @collections })
    invariant every other: CollectionId {
      every it: ProductId {
        is_set = it == product and ids[..done].has(other)
        @is_collected(other, it)
          == if is_set { chosen.has(other) } else { (old self).is_collected(other, it) }
      }
    }

    edit products = @collections[id].products
    if chosen.has(id) { products.add(product) } else { products.retain(it => it != product) }
  }
}

pub fn Register.set_exception(edit self, listing: Listing, exception: Exception?) {
  claim identical(self, Register { ..old self, exceptions: @exceptions })
  claim every it: Listing {
    @exceptions.get(it) == if it == listing { exception } else { (old @exceptions).get(it) }
  }

  match exception {
    some(made) => @exceptions[listing] = made
    none => @exceptions.swap_remove(listing)
  }
}

spec fn differ_only_in_groups(now: Map<StoreId, Store>, before: Map<StoreId, Store>) -> Bool {
  now.keys() == before.keys() and every id: StoreId {
    match (now.get(id), before.get(id)) {
      (some(store), some(was)) => identical(store, Store { ..was, groups: store.groups })
      (none, none) => true
      else => false
    }
  }
}

spec fn is_member_once_moved(
  register: Register,
  store: StoreId,
  from: GroupId?,
  to: GroupId?,
  group: GroupId,
) -> Bool {
  can_move = if from is some(left) {
    register.is_member(store, left)
  } else {
    register.stores.has(store)
  }

  if can_move and to == group { return true }
  if can_move and from == group { return false }
  register.is_member(store, group)
}

// With no `from`, the stores just join `to`, and with no `to`, they just leave `from`. A store that
// isn't in `from` can't move out of it, and is left alone.
pub fn Register.move_stores(edit self, stores: [StoreId], from: GroupId?, to: GroupId?) {
  claim every store: StoreId {
    every group: GroupId {
      @is_member(store, group)
        == if stores.has(store) {
          is_member_once_moved(old self, store, from, to, group)
        } else {
          (old self).is_member(store, group)
        }
    }
  }

  claim differ_only_in_groups(@stores, old @stores)
  claim identical(self, Register { ..old self, stores: @stores })

  // A store that wasn't picked carries just what it did.
  claim every listing: Listing {
    stores.has(listing.store) or carries(self, listing) == carries(old self, listing)
  }

  // A store that moves keeps the products that its other groups supply.
  claim every listing: Listing {
    every other: Source {
      if from != other.group and supplies(old self, other, listing) {
        supplies(self, other, listing) and carries(self, listing) == carries(old self, listing)
      }
    }
  }

  for id in stores {
    edit store = @stores.get(id) else continue
    if from is some(left) and not store.groups.swap_remove(left) { continue }
    if to is some(joined) { store.groups.add(joined) }
  }
}
