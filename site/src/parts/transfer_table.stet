import csv { Csv }
import fields { Fields }
import format { Flat }
import extra/data_table { Query, column }
import ../rules/marks { Marks }
import ../rules/records { Money }
import ../rules/register { Register }
import ../rules/sheets
import ../rules/stock { Transfer }
import ../wording { count, money }
import ./stock_table { StockTable }

pub data Row {
  number: Int,
  product: Text,
  from: Text,
  to: Text,
  cases: Int,
  case_size: Int,
  km: Int,
  value: Money,
  kind: Text,
  // These are in one line, as they're searched and exported.
  marks: Text = "",
}

Row is Fields
Row is Csv { skip marks }

data MarkedRow is Csv { row: Flat<Row>, marks: Text }

fn wording_of(marks: Marks) -> List<Text> {
  var words = List<Text>()
  if marks.cases_not_needed > 0 {
    words.push("{count(marks.cases_not_needed, "case")} not needed")
  }

  if marks.is_too_far { words.push("Too far") }
  words
}

fn row_for(register: Register, transfer: Transfer, marks: [Text]) -> Row {
  product = register.products[transfer.product]
  from = register.stores[transfer.from]
  to = register.stores[transfer.to]
  Row {
    number: transfer.number,
    product: product.name,
    from: from.name,
    to: to.name,
    cases: transfer.cases,
    case_size: transfer.case_size,
    km: from.km_to(to),
    value: product.cost_of(transfer.units()),
    kind: if transfer.is_top_up { "Top-up" } else { "" },
    marks: marks.join(" / "),
  }
}

// Returns the digits of a search that's just "No. " and a number.
fn number_sought(query: Query) -> Text? {
  ["no.", digits] = query.search_words() else return none
  if digits.bytes.all(it => it.is_digit()) { digits } else { none }
}

// Given `marked`, the rows show their marks, and the export has a column for them. `actions` is
// given the transfers that are ticked, and the table, whose ticks it can clear.
pub view TransferTable(
  register: Register,
  transfers: List<Transfer>,
  empty: Str = "",
  title: Str = "Transfers",
  marked: List<Marks>? = none,
  selectable: Bool = false,
  actions: view(List<Transfer>, data_table.table<Row>),
) {
  var query = Query {}
  live columns = [
    column("product", "Product", also_shows: ["number", "kind", "marks"]),
    column("from", "From"),
    column("to", "To"),
    column("cases", "Cases"),
    column("km", "Distance"),
    column("value", "Value"),
  ]
  live badges = Map.of(marked else [], it => (it.transfer.number, wording_of(it)))
  live rows = transfers.map(it => row_for(register, it, @badges.get(it.number) else []))

  // The table searches word by word, so "No. 7" would also find No. 17. So that search is answered
  // here, as a server would. `server_total` has the table take the rows as found, and
  // `server_sorts` keeps the order that was chosen.
  live numbered = number_sought(@query).map(digits => {
    number = digits.to_int()
    @rows.filter(row => number == row.number)
  })

  live table = data_table.table(
    @numbered else @rows,
    row => "{row.number}",
    @columns,
    @query,
    default_sort: "-value",
    selectable: selectable,
    server_total: @numbered?.size,
    server_sorts: @columns.size,
    on.query: @query = value,
  )
  live ticked = transfers.filter(transfer => @table.selected.has("{transfer.number}"))

  fn sheet() -> Text {
    found = @numbered else @table.matching_rows()
    if marked is none { return sheets.encode(found) }
    sheets.encode(found.map(row => MarkedRow { row: Flat(row), marks: row.marks }))
  }

  <StockTable
    table={@table}
    label={title}
    empty={empty}
    file_name="{title.lower_ascii()}.csv"
    sheet={() => sheet()}
  >
    actions(@ticked, @table)
    view cell(row, field) {
      match field {
        "product" => <span class="two-lines">
          "{row.product} "
          <small>
            "No. {row.number} " if not row.kind.is_empty() { "· {row.kind} " }
          </small>
          for mark in @badges.get(row.number) else [] {
            <span class="badge warning">"{mark} "</span>
          }
        </span>
        "cases" => <span>"{row.cases} "<span class="muted">"× {row.case_size}"</span></span>
        "km" => "{row.km.with_commas()} km"
        "value" => "{money(row.value)}"
        else => "{@table.cell_text(row, field)}"
      }
    }
  </StockTable>
}
