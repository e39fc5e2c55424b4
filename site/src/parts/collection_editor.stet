import ../planner
import ../rules/records { Collection, CollectionId, Label, ProductId }
import ./editor { Editor, FormButtons, refuse_if_taken }
import ./picker { Picker }

// With no id, this adds a collection. The children are what its button shows.
pub view CollectionEditor(id: CollectionId?, title: Str, children: view()) {
  var is_open = false

  <Editor title={title} is_open={edit @is_open} class={if id is not none { "plain two-lines" }}>
    view label() { children() }
    <CollectionForm id={id} on.close={@is_open = false}/>
  </Editor>
}

view CollectionForm(id: CollectionId?, on.close) {
  live collection: Collection? = if id is some(known) {
    planner.draft.collections.get(known)
  } else {
    none
  }

  var products: Set<ProductId> = @collection?.products else Set()

  <form
    on.submit={
      save(id, @products, form)
      on.close()
    }
  >
    <label>"Name" <input name="name" value={@collection?.name}/></label>
    <Picker
      label="Its products"
      names={planner.draft.products.map((product, it) => (product, "{it.name}"))}
      chosen={edit @products}
    />
    <FormButtons on.cancel={on.close()}>
      if id is some(known) {
        <button type="button" class="ghost danger" on.click={delete(known)}>
          "Delete collection"
        </button>
      }
    </FormButtons>
  </form>
}

fn save(id: CollectionId?, products: Set<ProductId>, name: Label) {
  refuse_if_taken(planner.draft.find_collection(name), id)
  collection = Collection { name: name.trim(), products }
  planner.change(work => match id {
    some(known) => work.draft.collections[known] = collection
    none => _ = work.draft.add_collection(collection)
  })
}

fn delete(id: CollectionId) { planner.change(work => work.draft.delete_collection(id)) }
