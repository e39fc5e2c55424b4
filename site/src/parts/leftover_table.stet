import csv { Csv }
import fields { Fields }
import extra/data_table { column }
import ../rules/balance { Leftover }
import ../rules/matching { Reach }
import ../rules/records { Listing, Money }
import ../rules/register { Register }
import ../rules/sheets
import ../rules/stock { Stock }
import ../rules/takers { Why }
import ../wording { money }
import ./stock_table { StockTable }

pub data Row {
  id: Text = "",
  product: Text,
  store: Text,
  units: Int,
  leaving: Int,
  stranded: Int,
  value: Money,
  reason: Text,
}

Row is Fields
Row is Csv { skip id }

fn row_for(register: Register, leftover: Leftover, why: Why) -> Row {
  product = register.products[leftover.listing.product]
  Row {
    id: leftover.listing.code(),
    product: product.name,
    store: register.stores[leftover.listing.store].name,
    units: leftover.on_hand,
    leaving: leftover.leaving,
    stranded: leftover.newly_stranded(),
    value: product.cost_of(leftover.newly_stranded()),
    reason: why.label,
  }
}

fn rows_for(register: Register, stock: Stock, reach: Reach, leftovers: [Leftover]) -> List<Row> {
  reasons = takers.judge(register, stock, reach, leftovers)
  List.filled_by(leftovers.size, index => row_for(register, leftovers[index], reasons[index]))
}

// `actions` is given the listings that are ticked, and the table, whose ticks it can clear.
pub view LeftoverTable(
  register: Register,
  stock: Stock,
  reach: Reach,
  leftovers: List<Leftover>,
  empty: Str,
  selectable: Bool = false,
  actions: view(List<Listing>, data_table.table<Row>),
) {
  live columns = [
    column("product", "Product"),
    column("store", "Store"),
    column("stranded", "Units left"),
    column("reason", "Why"),
    column("value", "Value"),
  ]
  live rows = rows_for(register, stock, reach, leftovers)
  live table =
    data_table.table(@rows, row => row.id, @columns, default_sort: "-value", selectable: selectable)
  live ticked = leftovers.map(it => it.listing).filter(it => @table.selected.has(it.code()))

  <StockTable
    table={@table}
    label="Stranded stock"
    empty={empty}
    file_name="stranded.csv"
    sheet={() => sheets.encode(@table.matching_rows())}
  >
    actions(@ticked, @table)
    view cell(row, field) {
      match field {
        "stranded" => <span>"{row.stranded} "<span class="muted">"of {row.units}"</span></span>
        "value" => "{money(row.value)}"
        else => "{@table.cell_text(row, field)}"
      }
    }
  </StockTable>
}
