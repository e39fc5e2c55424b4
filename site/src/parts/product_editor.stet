import calls { Edit }
import editing { Draft }
import icons { Icon }
import router
import ../planner
import ../rules/records { CollectionId, Fixture, Product, ProductId }
import ./editor { Editor, FormButtons, refuse_if_taken }
import ./picker { Picker }

// With no id, this adds a product.
pub view ProductEditor(id: ProductId?) {
  var is_open = false

  <Editor title={if id is none { "New product" } else { "Edit product" }} is_open={edit @is_open}>
    view label() {
      if id is none {
        <Icon name={icons.plus}/>"New product"
      } else {
        <Icon name={icons.pencil}/>"Edit"
      }
    }
    <ProductForm id={id} on.close={@is_open = false}/>
  </Editor>
}

view ProductForm(id: ProductId?, on.close) {
  var entry = Draft.of(in_draft(id))

  <form
    edits={edit @entry}
    key={id}
    on.submit={
      save(id, form)
      on.close()
    }
  >
    <div class="fields">
      <label>"Name" <input value={edit @entry.product.name}/></label>
      <label>"Department" <input value={edit @entry.product.department}/></label>
    </div>
    <div class="fields">
      <label>
        "Unit cost (£)" <input inputmode="decimal" value={edit @entry.product.unit_cost}/>
      </label>
      <label>
        "Units in a case" <input inputmode="numeric" value={edit @entry.product.case_size}/>
      </label>
      <label>
        "Cases to open with"
        <input inputmode="numeric" value={edit @entry.product.opening_cases}/>
      </label>
      <label>
        "Extra cases" <input inputmode="numeric" value={edit @entry.product.extra_cases}/>
      </label>
    </div>
    <div class="fields">
      <label>
        "Fixture"
        <select value={edit @entry.product.fixture}>
          for fixture in Fixture.all { <option value={fixture.name}>{fixture.label}</option> }
        </select>
      </label>
      <label>
        "Least length of it (m)"
        <input inputmode="numeric" value={edit @entry.product.meters_needed}/>
      </label>
    </div>
    <Picker
      label="In collections"
      names={planner.draft.collections.map((collection, it) => (collection, "{it.name}"))}
      chosen={@entry.collections.value() else Set()}
      on.change={@entry.collections.set(value)}
    />
    <label>
      <input type="checkbox" checked={edit @entry.product.is_discontinued}/>
      "Discontinued in every store"
    </label>
    <FormButtons on.cancel={on.close()}/>
  </form>
}

data Entry { product: Product, collections: Set<CollectionId> = Set() }

fn in_draft(id: ProductId?) -> Entry? {
  product = try planner.draft.products.get(try id)
  Entry { product, collections: Set.of(planner.draft.collections_with(try id)) }
}

fn save(id: ProductId?, change: Edit<Entry?>) {
  Entry { product: entered, collections } = change.over(in_draft(id)) else fail editor.left_blank()
  refuse_if_taken(planner.draft.find_product(entered.name), id)
  product = Product { ..entered, name: entered.name.trim(), department: entered.department.trim() }
  saved_id = planner.change(work => work.draft.save_product(id, product, collections))
  if id is none { router.push("/products/{Int(saved_id)}") }
}
