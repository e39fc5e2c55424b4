import fields { Fields }
import extra/data_table { column }
import ../layout { Layout }
import ../parts/move_dialog { GroupOptions, MoveButton }
import ../parts/store_editor { StoreEditor }
import ../planner
import ../rules/carrying { carries }
import ../rules/records { Store, StoreId }
import ../wording { count }

data Row is Fields {
  id: StoreId,
  name: Text,
  region: Text,
  groups: Text,
  shelf: Int,
  chiller: Int,
  freezer: Int,
  carried: Int,
}

fn row_for(id: StoreId, store: Store) -> Row {
  register = planner.draft
  Row {
    id,
    name: store.name,
    region: store.region,
    groups: if store.is_closed { "Closed" } else { register.group_names(store.groups).join(", ") },
    shelf: store.fixtures.shelf,
    chiller: store.fixtures.chiller,
    freezer: store.fixtures.freezer,
    carried: register.listings_in(id).count(listing => carries(register, listing)),
  }
}

pub view Stores(edit group: Int? = none) at "/stores" in Layout {
  live chosen_group = planner.draft.groups.keys().first_where(id => @group == Int(id))
  live stores = if @chosen_group is some(id) {
    planner.draft.members(id)
  } else {
    planner.draft.stores.keys()
  }

  live rows = @stores.map(id => row_for(id, planner.draft.stores[id]))
  live columns = [
    column("name", "Store"),
    column("region", "Region", filter: true),
    column("groups", "Groups", cell_class: "wrap"),
    column("shelf", "Shelf"),
    column("chiller", "Chiller"),
    column("freezer", "Freezer"),
    column("carried", "Products"),
  ]
  live table = data_table.table(
    @rows,
    row => "{Int(row.id)}",
    @columns,
    default_sort: "name",
    selectable: true,
  )
  live ticked = @table.selected_rows().map(row => row.id)

  <title>"Stores"</title>
  <header>
    <hgroup>
      <h1>"Stores"</h1>
      <p>"Open a store to see why it carries what it does, or tick several to move them."</p>
    </hgroup>
    <div class="row">
      <StoreEditor id={none}/>
      <MoveButton stores={@ticked} on.move={@table.clear_selection()}>
        if @ticked.is_empty() { "Move stores" } else { "Move {count(@ticked.size, "store")}" }
      </MoveButton>
    </div>
  </header>
  <div class="stack">
    <div class="row">
      <data_table.Search table={@table}/>
      <select aria-label="Group" value={edit @group}>
        <option value="">"All groups"</option>
        <GroupOptions/>
      </select>
      <data_table.Filter table={@table} field="region"/>
    </div>
    <data_table.Table table={@table} label="Stores" empty="There are no stores here yet.">
      view cell(row, field) {
        match field {
          "name" => <a class="row-link" href="/stores/{Int(row.id)}">{row.name}</a>
          "shelf" => <Length meters={row.shelf}/>
          "chiller" => <Length meters={row.chiller}/>
          "freezer" => <Length meters={row.freezer}/>
          else => "{@table.cell_text(row, field)}"
        }
      }
    </data_table.Table>
    <data_table.Footer table={@table}/>
  </div>
}

pub view Length(meters: Int) {
  if meters == 0 { <span class="drop">"none"</span> } else { "{meters} m" }
}
