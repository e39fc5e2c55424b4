import calls { Edit }
import editing { Draft }
import ../planner
import ../rules/records { Collection, CollectionId }
import ./editor { Editor, FormButtons, refuse_if_taken }
import ./picker { Picker }

// With no id, this adds a collection. The children are what its button shows.
pub view CollectionEditor(id: CollectionId?, title: Str, children: view()) {
  var is_open = false

  <Editor title={title} is_open={edit @is_open} class={if id is not none { "plain two-lines" }}>
    view label() { children() }
    <CollectionForm id={id} on.close={@is_open = false}/>
  </Editor>
}

view CollectionForm(id: CollectionId?, on.close) {
  var entry = Draft.of(in_draft(id))

  <form
    edits={edit @entry}
    key={id}
    on.submit={
      save(id, form)
      on.close()
    }
  >
    <label>"Name" <input value={edit @entry.name}/></label>
    <Picker
      label="Its products"
      names={planner.draft.products.map((product, it) => (product, "{it.name}"))}
      chosen={@entry.products.value() else Set()}
      on.change={@entry.products.set(value)}
    />
    <FormButtons on.cancel={on.close()}>
      if id is some(known) {
        <button type="button" class="ghost danger" on.click={delete(known)}>
          "Delete collection"
        </button>
      }
    </FormButtons>
  </form>
}

fn in_draft(id: CollectionId?) -> Collection? { planner.draft.collections.get(try id) }

fn save(id: CollectionId?, change: Edit<Collection?>) {
  entered = change.over(in_draft(id)) else fail editor.left_blank()
  refuse_if_taken(planner.draft.find_collection(entered.name), id)
  collection = Collection { ..entered, name: entered.name.trim() }
  _ = planner.change(work => work.draft.save_collection(id, collection))
}

fn delete(id: CollectionId) { planner.change(work => work.draft.delete_collection(id)) }
