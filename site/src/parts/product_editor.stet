import icons { Icon }
import router
import ../planner
import ../rules/records { CollectionId, Fixture, Product, ProductId }
import ./editor { Editor, FormButtons, refuse_if_taken }
import ./picker { Picker }

// With no id, this adds a product.
pub view ProductEditor(id: ProductId?) {
  var is_open = false

  <Editor title={if id is none { "New product" } else { "Edit product" }} is_open={edit @is_open}>
    view label() {
      if id is none {
        <Icon name={icons.plus}/>"New product"
      } else {
        <Icon name={icons.pencil}/>"Edit"
      }
    }
    <ProductForm id={id} on.close={@is_open = false}/>
  </Editor>
}

view ProductForm(id: ProductId?, on.close) {
  live product: Product? = if id is some(known) { planner.draft.products.get(known) } else { none }
  var collections = Set.of(id.map(known => planner.draft.collections_with(known)) else [])

  <form
    on.submit={
      save(id, @collections, form)
      on.close()
    }
  >
    <div class="fields">
      <label>"Name" <input name="name" value={@product?.name}/></label>
      <label>"Department" <input name="department" value={@product?.department}/></label>
    </div>
    <div class="fields">
      <label>
        "Unit cost (£)" <input name="unit_cost" inputmode="decimal" value={@product?.unit_cost}/>
      </label>
      <label>
        "Units in a case" <input name="case_size" inputmode="numeric" value={@product?.case_size}/>
      </label>
      <label>
        "Cases to open with"
        <input name="opening_cases" inputmode="numeric" value={@product?.opening_cases else 1}/>
      </label>
    </div>
    <div class="fields">
      <label>
        "Fixture"
        <select name="fixture" value={(@product?.fixture else :shelf).name}>
          for fixture in Fixture.all { <option value={fixture.name}>{fixture.label}</option> }
        </select>
      </label>
      <label>
        "Least length of it (m)"
        <input name="meters_needed" inputmode="numeric" value={@product?.meters_needed else 1}/>
      </label>
    </div>
    <Picker
      label="In collections"
      names={planner.draft.collections.map((collection, it) => (collection, "{it.name}"))}
      chosen={edit @collections}
    />
    <label>
      <input type="checkbox" name="is_discontinued" checked={@product?.is_discontinued else false}/>
      "Discontinued in every store"
    </label>
    <FormButtons on.cancel={on.close()}/>
  </form>
}

fn save(id: ProductId?, collections: Set<CollectionId>, entered: Product) {
  refuse_if_taken(planner.draft.find_product(entered.name), id)
  product = Product { ..entered, name: entered.name.trim(), department: entered.department.trim() }
  saved = planner.change(work => {
    known = id else work.draft.add_product(product)
    work.draft.products[known] = product
    work.draft.set_collections(known, collections)
    known
  })

  if id is none { router.push("/products/{Int(saved)}") }
}
