import csv { Csv }
import fields { Fields }
import extra/data_table { column }
import ../rules/balance { Need }
import ../rules/records { Listing, Money }
import ../rules/register { Register }
import ../rules/sheets
import ../wording { money }
import ./stock_table { StockTable }

pub data Row {
  id: Text = "",
  product: Text,
  store: Text,
  cases_needed: Int,
  by_transfer: Int,
  to_order: Int,
  order_cost: Money,
}

Row is Fields
Row is Csv { skip id }

fn row_for(register: Register, need: Need) -> Row {
  product = register.products[need.listing.product]
  Row {
    id: need.listing.code(),
    product: product.name,
    store: register.stores[need.listing.store].name,
    cases_needed: need.cases,
    by_transfer: need.cases_coming,
    to_order: need.new_cases_to_order(),
    order_cost: product.cost_of_cases(need.new_cases_to_order()),
  }
}

// `actions` is given the listings that are ticked, and the table, whose ticks it can clear.
pub view NeedTable(
  register: Register,
  needs: List<Need>,
  empty: Str,
  selectable: Bool = false,
  actions: view(List<Listing>, data_table.table<Row>),
) {
  live columns = [
    column("product", "Product"),
    column("store", "Store"),
    column("cases_needed", "Cases"),
    column("by_transfer", "By transfer"),
    column("to_order", "To order"),
    column("order_cost", "Order cost"),
  ]
  live rows = needs.map(need => row_for(register, need))
  live table = data_table.table(
    @rows,
    row => row.id,
    @columns,
    default_sort: "-order_cost",
    selectable: selectable,
  )
  live ticked = needs.map(it => it.listing).filter(it => @table.selected.has(it.code()))

  <StockTable
    table={@table}
    label="Opening stock"
    empty={empty}
    file_name="opening-stock.csv"
    sheet={() => sheets.encode(@table.matching_rows())}
  >
    actions(@ticked, @table)
    view cell(row, field) {
      if field == "order_cost" { {money(row.order_cost)} } else { {@table.cell_text(row, field)} }
    }
  </StockTable>
}
