// What the lists of transfers, orders and stranded stock have in common.
import fields { Fields }
import extra/data_table
import ./download { ExportButton }

// A table with a search and an export, and with Tick all if it's selectable. `sheet` gives the text
// of the export, and the children are any other buttons.
pub view StockTable<Row: Fields + Owned + Copy>(
  table: data_table.table<Row>,
  label: Str,
  empty: Str,
  file_name: Str,
  sheet: fn() -> Text,
  children: view(),
  cell: view(Row, Text),
) {
  <div class="stack">
    <div class="row table-tools">
      <data_table.Search table={table}/>
      <ExportButton on.click={download.offer(file_name, sheet())}/>
      children()
    </div>
    if table.is_selectable {
      <TickAll
        ticked={table.selected.size}
        total={table.total else 0}
        on.click={table.select_all()}
      />
    }
    <data_table.Table table={table} label={label} empty={empty} cell={cell}/>
    <data_table.Footer table={table}/>
  </div>
}

// A table's own checkbox only ticks the page that's showing, so this offers the rest.
view TickAll(ticked: Int, total: Int, on.click) {
  if total == 0 { return }
  <p class="muted">
    "{ticked.with_commas()} of {total.with_commas()} ticked. "
    if ticked < total {
      <button class="link" on.click={on.click()}>"Tick all"</button>
    }
  </p>
}
