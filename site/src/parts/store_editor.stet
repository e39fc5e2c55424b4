import icons { Icon }
import router
import ../planner
import ../rules/records { GroupId, Store, StoreId }
import ./editor { Editor, FormButtons, refuse_if_taken }
import ./picker { Picker }

// With no id, this adds a store.
pub view StoreEditor(id: StoreId?) {
  var is_open = false

  <Editor title={if id is none { "New store" } else { "Edit store" }} is_open={edit @is_open}>
    view label() {
      if id is none {
        <Icon name={icons.plus}/>"New store"
      } else {
        <Icon name={icons.pencil}/>"Edit"
      }
    }
    <StoreForm id={id} on.close={@is_open = false}/>
  </Editor>
}

view StoreForm(id: StoreId?, on.close) {
  live store: Store? = if id is some(known) { planner.draft.stores.get(known) } else { none }
  var groups: Set<GroupId> = @store?.groups else Set()

  <form
    on.submit={
      save(id, @groups, form)
      on.close()
    }
  >
    <div class="fields">
      <label>"Name" <input name="name" value={@store?.name}/></label>
      <label>"Region" <input name="region" value={@store?.region}/></label>
    </div>
    <div class="fields">
      <label>"Latitude" <input name="latitude" placeholder="51.5" value={@store?.latitude}/></label>
      <label>
        "Longitude" <input name="longitude" placeholder="-0.1" value={@store?.longitude}/>
      </label>
    </div>
    <div class="fields">
      <label>
        "Shelf (m)"
        <input name="fixtures.shelf" inputmode="numeric" value={@store?.fixtures.shelf else 0}/>
      </label>
      <label>
        "Chiller (m)"
        <input name="fixtures.chiller" inputmode="numeric" value={@store?.fixtures.chiller else 0}/>
      </label>
      <label>
        "Freezer (m)"
        <input name="fixtures.freezer" inputmode="numeric" value={@store?.fixtures.freezer else 0}/>
      </label>
    </div>
    <Picker
      label="In groups"
      names={planner.draft.groups.map((group, it) => (group, "{it.name}"))}
      chosen={edit @groups}
    />
    <label>
      <input type="checkbox" name="is_closed" checked={@store?.is_closed else false}/>
      "Closed, and carrying nothing"
    </label>
    <FormButtons on.cancel={on.close()}/>
  </form>
}

fn save(id: StoreId?, groups: Set<GroupId>, entered: Store) {
  refuse_if_taken(planner.draft.find_store(entered.name), id)
  store = Store { ..entered, name: entered.name.trim(), region: entered.region.trim(), groups }
  match id {
    some(known) => planner.change(work => work.draft.stores[known] = store)
    none => router.push("/stores/{Int(planner.change(work => work.draft.add_store(store)))}")
  }
}
