// Shows what writing off the ticked stranded stock would take, and takes it once confirmed.
import fields { Fields }
import extra/data_table { column }
import widgets/toasts
import ../planner
import ../rules/records { Listing, Money }
import ../rules/write_offs { Amount, Line, Reason }
import ../wording { count, money }
import ./clearing { Clearing }

pub view WriteOffButton(ticked: List<Listing>, on.done) {
  var is_open = false

  fn finish() {
    @is_open = false
    on.done()
  }

  <Clearing title="Write off" ticked={ticked} is_open={edit @is_open}>
    <Plan ticked={ticked} on.cancel={@is_open = false} on.done={finish()}/>
  </Clearing>
}

view Plan(ticked: List<Listing>, on.cancel, on.done) {
  var amount = Amount.everything
  var reason: Reason? = none
  live lines = write_offs.lines_for(@amount, planner.current, planner.stock, Set.of(ticked))

  fn confirm() {
    write_off(Set.of(ticked), @amount, @reason else return)
    on.done()
  }

  <div class="fields">
    <label>
      "Take"
      <select value={edit @amount}>
        for choice in Amount.all { <option value={choice.name}>{choice.label}</option> }
      </select>
    </label>
    <label>
      "Reason"
      <select value={edit @reason}>
        <option value="">"Choose a reason"</option>
        for choice in Reason.all { <option value={choice.name}>{choice.label}</option> }
      </select>
    </label>
  </div>
  if @lines.is_empty() {
    <p>"There's nothing to write off."</p>
  } else {
    <dl class="stats">
      <div>
        <dt>"Total value"</dt>
        <dd>{money(@lines.sum(it => it.value))}</dd>
        <dd>{count(@lines.sum(it => it.units), "unit")}</dd>
      </div>
    </dl>
    <Lines lines={@lines}/>
  }
  <footer>
    <button on.click={on.cancel()}>"Cancel"</button>
    <button class="primary" disabled={@lines.is_empty() or @reason is none} on.click={confirm()}>
      "Confirm"
    </button>
  </footer>
}

data Row is Fields { id: Int, product: Text, store: Text, units: Int, value: Money }

view Lines(lines: List<Line>) {
  live columns = [
    column("product", "Product"),
    column("store", "Store"),
    column("units", "Units"),
    column("value", "Value"),
  ]
  live rows = List.filled_by(lines.size, id => {
    Line { store, product, units, value } = lines[id]
    Row { id, product, store, units, value }
  })

  live table = data_table.table(@rows, row => "{row.id}", @columns, default_sort: "-value")

  <data_table.Table table={@table} label="To write off">
    view cell(row, field) {
      if field == "value" { {money(row.value)} } else { {@table.cell_text(row, field)} }
    }
  </data_table.Table>
  <data_table.Footer table={@table}/>
}

fn write_off(ticked: Set<Listing>, amount: Amount, reason: Reason) {
  now = Clock.now()
  planner.change(work => work.write_off(ticked, amount, reason, now))
  toasts.show("The stock was written off. History has the record.", kind: :success)
}
