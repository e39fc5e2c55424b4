import ../layout { Layout, NotFound }
import ../parts/listing_table { ListingFigures, ListingTable }
import ../parts/move_dialog { MoveButton }
import ../parts/store_editor { StoreEditor }
import ../parts/store_map { Key, StoreMap, dots_for }
import ../planner
import ../rules/records { Fixture, Store, StoreId }
import ./stores { Length }

pub view StorePage(id: Int) at "/stores/{id}" in Layout {
  match planner.draft.stores.get(StoreId(id)) {
    some(store) => <Details id={StoreId(id)} store={store}/>
    none => <NotFound thing="store"/>
  }
}

view Details(id: StoreId, store: Store) {
  live listings = planner.draft.listings_in(id)
  live transfers = planner.outcome.stock.transfers().filter(it => it.from == id or it.to == id)

  <title>{store.name}</title>
  <header>
    <hgroup>
      <h1>{store.name}</h1>
      <p>
        {store.region}
        for fixture in Fixture.all {
          " · {fixture.label} "<Length meters={store.fixtures.meters_of(fixture)}/>
        }
      </p>
    </hgroup>
    <div class="row">
      <StoreEditor id={id}/>
      <MoveButton stores={[id]}>"Move"</MoveButton>
    </div>
  </header>
  <div class="beside-map">
    <div class="stack">
      <div class="row tags">
        if store.is_closed { <span class="badge danger">"Closed"</span> }
        if store.groups.is_empty() { <span class="muted">"It isn't in any group."</span> }
        for group_id, group in planner.draft.groups if store.groups.has(group_id) {
          <a class="badge" href="/stores?group={Int(group_id)}">{group.name}</a>
        }
      </div>
      <ListingFigures listings={@listings} noun="product"/>
      <ListingTable listings={@listings} subject={:product} empty="There are no products yet."/>
    </div>
    <StoreMap title="Where it is" dots={dots_for([id], [])} transfers={@transfers}>
      <Key dot={:gain}>"This store"</Key>
    </StoreMap>
  </div>
}
