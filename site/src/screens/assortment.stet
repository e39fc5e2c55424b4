// The first screen, where collections are attached to groups.
import fields
import icons { Icon }
import extra/data_table
import ../layout { Layout }
import ../parts/collection_editor { CollectionEditor }
import ../parts/example { ExampleOffer }
import ../parts/move_dialog { MoveButton }
import ../parts/store_map { ChangeKeys, Dot, Key, StoreMap }
import ../planner
import ../rules/records { CollectionId, GroupId }
import ../wording { count }

pub view Assortment() at "/" in Layout {
  var pointed_at: GroupId? = none

  <title>"Store Assortment Register"</title>
  <header>
    <hgroup>
      <h1>"Who carries what"</h1>
      <p>
        "Attach a collection to a group of stores, or drop one. Nothing changes until you apply the draft."
      </p>
    </hgroup>
    <div class="row">
      <CollectionEditor id={none} title="New collection">
        <Icon name={icons.plus}/>"New collection"
      </CollectionEditor>
      <MoveButton stores={[]}>"Move stores"</MoveButton>
    </div>
  </header>
  <div class="beside-map">
    <Matrix on.point={@pointed_at = value}/>
    <ChainMap pointed_at={@pointed_at}/>
  </div>
  <ExampleOffer/>
}

// Shows the group that the pointer is on, or else what the draft does.
view ChainMap(pointed_at: GroupId?) {
  if pointed_at is some(id) and planner.draft.groups.get(id) is some(group) {
    members = planner.draft.members(id)
    <StoreMap title={group.name} dots={Map.of(members, store => (store, Dot.gain))}>
      <Key dot={:gain}>"{count(members.size, "store")} in this group"</Key>
    </StoreMap>
  } else if planner.has_draft {
    <StoreMap
      title="What the draft changes"
      dots={store_map.preview_dots(planner.outcome)}
      transfers={planner.outcome.drafted}
    >
      <ChangeKeys/>
    </StoreMap>
  } else {
    <StoreMap title={count(planner.draft.stores.size, "store")} dots={Map()}>
      "Point at the grid to see a group. Click a dot to open its store."
    </StoreMap>
  }
}

data CollectionRow is fields.Fields { id: CollectionId, name: Text, products: Int }

// There's a row for each collection, and a column for each group, whose field is the group's id.
view Matrix(on.point: GroupId?) {
  live rows = planner.draft.collections.map((id, it) => CollectionRow {
    id,
    name: it.name,
    products: it.products.size,
  })

  live columns = [data_table.column("name", "Collection", sortable: false, width: 150)]
    + planner.draft.groups.map(
      (id, group) => data_table.column("{Int(id)}", group.name, width: 60, has_data: false)
    )
  live table = data_table.table(@rows, row => "{Int(row.id)}", @columns, is_paged: false)

  <data_table.Table
    table={@table}
    label="Collections by group"
    empty="There are no collections yet. Add one, or import your own sheets under Data."
    cards={false}
    class="matrix pin-first"
  >
    view cell(row, field) {
      if field.to_int() is some(group) {
        <div
          role="presentation"
          on.pointerenter={on.point(GroupId(group))}
          on.pointerleave={on.point(none)}
          on.click={on.point(none)}
        >
          <Attachment group={GroupId(group)} collection={row.id}/>
        </div>
      } else {
        <CollectionEditor id={row.id} title="Edit {row.name}">
          {row.name}<small>{count(row.products, "product")}</small>
        </CollectionEditor>
      }
    }
  </data_table.Table>
}

view Attachment(group: GroupId, collection: CollectionId) {
  live is_attached = planner.draft.is_attached(group, collection)
  live is_changed = @is_attached != planner.current.is_attached(group, collection)

  group_name = planner.draft.groups.get(group)?.name else return
  collection_name = planner.draft.collections.get(collection)?.name else return

  <button
    class="plain attachment"
    class.changed={@is_changed}
    aria-label="{collection_name} in {group_name}"
    aria-pressed={@is_attached}
    on.click={set_attached(group, collection, not @is_attached)}
  >
    if @is_attached {
      <Icon name={icons.check}/>
    } else if @is_changed {
      <Icon name={icons.x}/>
    } else {
      <Icon name={icons.plus}/>
    }
  </button>
}

fn set_attached(group: GroupId, collection: CollectionId, is_attached: Bool) {
  planner.change(work => {
    if is_attached {
      work.draft.attach(group, collection)
    } else {
      work.draft.detach(group, collection)
    }
  })
}
