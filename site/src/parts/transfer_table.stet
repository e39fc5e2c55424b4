import csv { Csv }
import fields { Fields }
import extra/data_table { column }
import ../rules/records { Money }
import ../rules/register { Register }
import ../rules/sheets
import ../rules/stock { Transfer }
import ../wording { money }
import ./download { ExportButton }
import ./tick_all { TickAll }

data Row {
  number: Int,
  product: Text,
  from: Text,
  to: Text,
  cases: Int,
  case_size: Int,
  km: Int,
  value: Money,
}

Row is Fields, Csv

fn row_for(register: Register, transfer: Transfer) -> Row {
  product = register.products[transfer.product]
  from = register.stores[transfer.from]
  to = register.stores[transfer.to]
  Row {
    number: transfer.number,
    product: product.name,
    from: from.name,
    to: to.name,
    cases: transfer.cases,
    case_size: transfer.case_size,
    km: from.km_to(to),
    value: product.cost_of(transfer.units()),
  }
}

// `actions` is given the transfers that are ticked.
pub view TransferTable(
  register: Register,
  transfers: List<Transfer>,
  empty: Str = "",
  title: Str = "Transfers",
  selectable: Bool = false,
  actions: view(List<Transfer>),
) {
  live columns = [
    column("product", "Product"),
    column("from", "From"),
    column("to", "To"),
    column("cases", "Cases"),
    column("km", "Distance"),
    column("value", "Value"),
  ]
  live rows = transfers.map(transfer => row_for(register, transfer))
  live table = data_table.table(
    @rows,
    row => "{row.number}",
    @columns,
    default_sort: "-value",
    selectable: selectable,
  )

  <div class="stack">
    <div class="row table-tools">
      <data_table.Search table={@table}/>
      <ExportButton
        on.click={download.offer(
          "{title.lower_ascii()}.csv",
          sheets.encode(@table.matching_rows()),
        )}
      />
      actions(transfers.filter(transfer => @table.selected.has("{transfer.number}")))
    </div>
    if selectable {
      <TickAll
        ticked={@table.selected.size}
        total={@table.total else 0}
        on.click={@table.select_all()}
      />
    }
    <data_table.Table table={@table} label={title} empty={empty}>
      view cell(row, field) {
        match field {
          "cases" => <span>"{row.cases} "<span class="muted">"× {row.case_size}"</span></span>
          "km" => "{row.km.with_commas()} km"
          "value" => "{money(row.value)}"
          else => "{@table.cell_text(row, field)}"
        }
      }
    </data_table.Table>
    <data_table.Footer table={@table}/>
  </div>
}
