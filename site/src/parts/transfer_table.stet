import csv { Csv }
import fields { Fields }
import format { Flat }
import extra/data_table { Query, column }
import ../rules/marks { Marks }
import ../rules/records { Money }
import ../rules/register { Register }
import ../rules/sheets
import ../rules/stock { Transfer }
import ../wording { count, money }
import ./stock_table { StockTable }

pub data Row {
  number: Int,
  product: Text,
  from: Text,
  to: Text,
  cases: Int,
  case_size: Int,
  km: Int,
  value: Money,
  kind: Text,
  marks: Text = "",
  // A search for the row's number goes here, so that the table finds its words in the row.
  found_by: Text = "",
}

Row is Fields

Row is Csv {
  skip marks
  skip found_by
}

data MarkedRow is Csv { row: Flat<Row>, marks: Text }

fn wording_of(marks: Marks) -> Text {
  var words = List<Text>()
  if marks.cases_not_needed > 0 {
    words.push("{count(marks.cases_not_needed, "case")} not needed")
  }

  if marks.is_too_far { words.push("Too far") }
  words.join(" / ")
}

fn row_for(register: Register, transfer: Transfer, marks: Str) -> Row {
  product = register.products[transfer.product]
  from = register.stores[transfer.from]
  to = register.stores[transfer.to]
  Row {
    number: transfer.number,
    product: product.name,
    from: from.name,
    to: to.name,
    cases: transfer.cases,
    case_size: transfer.case_size,
    km: from.km_to(to),
    value: product.cost_of(transfer.units()),
    kind: if transfer.is_top_up { "Top-up" } else { "" },
    marks,
  }
}

// Returns the digits of a search that's just "No. " and a number.
fn number_sought(query: Query) -> Text? {
  ["no.", digits] = query.search_words() else return none
  if digits.bytes.all(it => it.is_digit()) { digits } else { none }
}

fn rows_numbered(rows: [Row], digits: Str) -> List<Row> {
  number = digits.to_int()
  rows.filter(row => number == row.number).map(row => Row { ..row, found_by: "No. {digits}" })
}

// Given `marked`, the rows show their marks, and the export has a column for them. `actions` is
// given the transfers that are ticked, and the table, whose ticks it can clear.
pub view TransferTable(
  register: Register,
  transfers: List<Transfer>,
  empty: Str = "",
  title: Str = "Transfers",
  marked: List<Marks>? = none,
  selectable: Bool = false,
  actions: view(List<Transfer>, data_table.table<Row>),
) {
  var query = Query {}
  live columns = [
    column("product", "Product", also_shows: ["number", "kind", "marks", "found_by"]),
    column("from", "From"),
    column("to", "To"),
    column("cases", "Cases"),
    column("km", "Distance"),
    column("value", "Value"),
  ]
  live words = Map.of(marked else [], it => (it.transfer, wording_of(it)))
  live rows = transfers.map(transfer => row_for(register, transfer, @words.get(transfer) else ""))
  live sought = number_sought(@query)
  live searched = if @sought is some(digits) { rows_numbered(@rows, digits) } else { @rows }
  live table = data_table.table(
    @searched,
    row => "{row.number}",
    @columns,
    @query,
    default_sort: "-value",
    selectable: selectable,
    on.query: @query = value,
  )
  live ticked = transfers.filter(transfer => @table.selected.has("{transfer.number}"))

  fn sheet() -> Text {
    found = @table.matching_rows()
    if marked is none { return sheets.encode(found) }
    sheets.encode(found.map(row => MarkedRow { row: Flat(row), marks: row.marks }))
  }

  <StockTable
    table={@table}
    label={title}
    empty={empty}
    file_name="{title.lower_ascii()}.csv"
    sheet={() => sheet()}
  >
    actions(@ticked, @table)
    view cell(row, field) {
      match field {
        "product" => <span class="two-lines">
          "{row.product} "
          <small>
            "No. {row.number} " if not row.kind.is_empty() { "· {row.kind} " }
          </small>
          for mark in row.marks.split_text(" / ") if not mark.is_empty() {
            <span class="badge warning">"{mark} "</span>
          }
        </span>
        "cases" => <span>"{row.cases} "<span class="muted">"× {row.case_size}"</span></span>
        "km" => "{row.km.with_commas()} km"
        "value" => "{money(row.value)}"
        else => "{@table.cell_text(row, field)}"
      }
    }
  </StockTable>
}
