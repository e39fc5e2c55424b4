import fields { Fields }
import extra/data_table { column }
import ../layout { Layout }
import ../parts/product_editor { ProductEditor }
import ../planner
import ../rules/carrying { verdict }
import ../rules/records { Product, ProductId }

data Row is Fields {
  id: ProductId,
  name: Text,
  department: Text,
  collections: Text,
  needs: Text,
  blocked: Int,
  carried: Int,
}

fn row_for(id: ProductId, product: Product) -> Row {
  register = planner.draft
  verdicts = register.listings_of(id).map(listing => verdict(register, listing))
  Row {
    id,
    name: product.name,
    department: product.department,
    collections: if product.is_discontinued {
      "Discontinued"
    } else {
      register.collection_names(id).join(", ")
    },
    needs: "{product.fixture.label}, {product.meters_needed} m",
    blocked: verdicts.count(it => it == :blocked),
    carried: verdicts.count(it => it.is_carried),
  }
}

pub view Products() at "/products" in Layout {
  live rows = planner.draft.products.map((id, product) => row_for(id, product))
  live columns = [
    column("name", "Product"),
    column("department", "Department", filter: true),
    column("collections", "Collections", cell_class: "wrap"),
    column("needs", "Needs"),
    column("blocked", "Lacking it"),
    column("carried", "Stores"),
  ]
  live table = data_table.table(@rows, row => "{Int(row.id)}", @columns, default_sort: "name")

  <title>"Products"</title>
  <header>
    <hgroup>
      <h1>"Products"</h1>
      <p>"Open a product to see where it's carried, and what keeps it out of the rest."</p>
    </hgroup>
    <div class="row"><ProductEditor id={none}/></div>
  </header>
  <div class="stack">
    <div class="row">
      <data_table.Search table={@table}/>
      <data_table.Filter table={@table} field="department"/>
    </div>
    <data_table.Table table={@table} label="Products" empty="There are no products yet.">
      view cell(row, field) {
        match field {
          "name" => <a class="row-link" href="/products/{Int(row.id)}">{row.name}</a>
          "carried" => <Coverage stores={row.carried}/>
          else => "{@table.cell_text(row, field)}"
        }
      }
    </data_table.Table>
    <data_table.Footer table={@table}/>
  </div>
}

view Coverage(stores: Int) {
  <span class="coverage">
    {stores}
    <span><i style.width="{100 * stores / max(1, planner.draft.stores.size)}%"></i></span>
  </span>
}
