import csv { Csv }
import fields { Fields }
import extra/data_table { column }
import ../rules/balance { Leftover }
import ../rules/matching { Reach }
import ../rules/records { Money }
import ../rules/register { Register }
import ../rules/sheets
import ../rules/stock { Stock }
import ../rules/takers { Why }
import ../wording { money }
import ./download { ExportButton }
import ./send_on { SendOnButton }
import ./tick_all { TickAll }
import ./write_off { WriteOffButton }

data Row {
  id: Text = "",
  product: Text,
  store: Text,
  units: Int,
  leaving: Int,
  stranded: Int,
  value: Money,
  reason: Text,
}

Row is Fields
Row is Csv { skip id }

fn row_for(register: Register, leftover: Leftover, why: Why) -> Row {
  product = register.products[leftover.listing.product]
  Row {
    id: leftover.listing.code(),
    product: product.name,
    store: register.stores[leftover.listing.store].name,
    units: leftover.on_hand,
    leaving: leftover.leaving,
    stranded: leftover.newly_stranded(),
    value: product.cost_of(leftover.newly_stranded()),
    reason: why.label,
  }
}

fn rows_for(register: Register, stock: Stock, reach: Reach, leftovers: [Leftover]) -> List<Row> {
  reasons = takers.judge(register, stock, reach, leftovers)
  List.filled_by(leftovers.size, index => row_for(register, leftovers[index], reasons[index]))
}

// If it's `selectable`, the rows that are ticked can be cleared.
pub view LeftoverTable(
  register: Register,
  stock: Stock,
  reach: Reach,
  leftovers: List<Leftover>,
  empty: Str,
  selectable: Bool = false,
) {
  live columns = [
    column("product", "Product"),
    column("store", "Store"),
    column("stranded", "Units left"),
    column("reason", "Why"),
    column("value", "Value"),
  ]
  live rows = rows_for(register, stock, reach, leftovers)
  live table =
    data_table.table(@rows, row => row.id, @columns, default_sort: "-value", selectable: selectable)
  live ticked = leftovers.map(it => it.listing).filter(it => @table.selected.has(it.code()))

  <div class="stack">
    <div class="row table-tools">
      <data_table.Search table={@table}/>
      <ExportButton
        on.click={download.offer("stranded.csv", sheets.encode(@table.matching_rows()))}
      />
      if selectable {
        <WriteOffButton ticked={@ticked} on.done={@table.clear_selection()}/>
        <SendOnButton ticked={@ticked} on.done={@table.clear_selection()}/>
      }
    </div>
    if selectable {
      <TickAll ticked={@ticked.size} total={@table.total else 0} on.click={@table.select_all()}/>
    }
    <data_table.Table table={@table} label="Stranded stock" empty={empty}>
      view cell(row, field) {
        match field {
          "stranded" => <span>"{row.stranded} "<span class="muted">"of {row.units}"</span></span>
          "value" => "{money(row.value)}"
          else => "{@table.cell_text(row, field)}"
        }
      }
    </data_table.Table>
    <data_table.Footer table={@table}/>
  </div>
}
