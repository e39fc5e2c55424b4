import calls { Edit }
import editing { Draft }
import icons { Icon }
import router
import ../planner
import ../rules/records { Store, StoreId }
import ./editor { Editor, FormButtons, refuse_if_taken }
import ./picker { Picker }

// With no id, this adds a store.
pub view StoreEditor(id: StoreId?) {
  var is_open = false

  <Editor title={if id is none { "New store" } else { "Edit store" }} is_open={edit @is_open}>
    view label() {
      if id is none {
        <Icon name={icons.plus}/>"New store"
      } else {
        <Icon name={icons.pencil}/>"Edit"
      }
    }
    <StoreForm id={id} on.close={@is_open = false}/>
  </Editor>
}

view StoreForm(id: StoreId?, on.close) {
  var entry = Draft.of(in_draft(id))

  <form
    edits={edit @entry}
    key={id}
    on.submit={
      save(id, form)
      on.close()
    }
  >
    <div class="fields">
      <label>"Name" <input value={edit @entry.name}/></label>
      <label>"Region" <input value={edit @entry.region}/></label>
    </div>
    <div class="fields">
      <label>"Latitude" <input placeholder="51.5" value={edit @entry.latitude}/></label>
      <label>
        "Longitude" <input placeholder="-0.1" value={edit @entry.longitude}/>
      </label>
    </div>
    <div class="fields">
      <label>
        "Shelf (m)"
        <input inputmode="numeric" value={edit @entry.fixtures.shelf}/>
      </label>
      <label>
        "Chiller (m)"
        <input inputmode="numeric" value={edit @entry.fixtures.chiller}/>
      </label>
      <label>
        "Freezer (m)"
        <input inputmode="numeric" value={edit @entry.fixtures.freezer}/>
      </label>
    </div>
    <Picker
      label="In groups"
      names={planner.draft.groups.map((group, it) => (group, "{it.name}"))}
      chosen={@entry.groups.value() else Set()}
      on.change={@entry.groups.set(value)}
    />
    <label>
      <input type="checkbox" checked={edit @entry.is_closed}/>
      "Closed, and carrying nothing"
    </label>
    <FormButtons on.cancel={on.close()}/>
  </form>
}

fn in_draft(id: StoreId?) -> Store? { planner.draft.stores.get(try id) }

fn save(id: StoreId?, change: Edit<Store?>) {
  entered = change.over(in_draft(id)) else fail editor.left_blank()
  refuse_if_taken(planner.draft.find_store(entered.name), id)
  store = Store { ..entered, name: entered.name.trim(), region: entered.region.trim() }
  saved_id = planner.change(work => work.draft.save_store(id, store))
  if id is none { router.push("/stores/{Int(saved_id)}") }
}
