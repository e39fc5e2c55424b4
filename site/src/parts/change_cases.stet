// Changes how many cases the one ticked transfer sends.
import calls { Edit }
import editing { Draft }
import widgets/dialog
import widgets/toasts
import ../planner
import ../rules/stock { CasesRefused, Transfer }
import ../wording { count, transfer_name }

pub view ChangeCasesButton(ticked: List<Transfer>, on.done) {
  var changing: Transfer? = none

  fn finish() {
    @changing = none
    on.done()
  }

  <button class="ghost" disabled={ticked.size != 1} on.click={@changing = ticked.first()}>
    "Change cases"
  </button>
  if @changing is some(picked) {
    <CasesDialog picked={picked} on.cancel={@changing = none} on.done={finish()}/>
  }
}

// Another tab may change or close the transfer meanwhile. It's looked up in the stock, since a
// search can lose a row that's still open.
view CasesDialog(picked: Transfer, on.cancel, on.done) {
  live numbered = planner.stock.transfers().first_where(it => it.number == picked.number)

  <dialog.AlertDialog aria-label="Change cases" on.close={on.cancel()}>
    <h2>"Change cases"</h2>
    if @numbered is some(transfer) and transfer == (Transfer { ..picked, cases: transfer.cases }) {
      <CasesForm transfer={transfer} on.cancel={on.cancel()} on.done={on.done()}/>
    } else {
      if @numbered is none {
        <p>"No. {picked.number} is no longer open."</p>
      } else {
        <p>"That transfer was undone, and No. {picked.number} is now a different one."</p>
      }
      <footer><button on.click={on.cancel()}>"Close"</button></footer>
    }
  </dialog.AlertDialog>
}

view CasesForm(transfer: Transfer, on.cancel, on.done) {
  var entry = Draft.of(transfer)

  <form
    edits={edit @entry}
    key={transfer.number}
    on.submit={
      save(transfer, form)
      on.done()
    }
  >
    <p>{transfer_name(planner.current, transfer)}</p>
    <label>
      "Cases"
      <input inputmode="numeric" autofocus value={edit @entry.cases}/>
    </label>
    <small class="muted">
      "A case has {count(transfer.case_size, "unit")}. This is saved at once, and not in the draft."
    </small>
    <footer>
      <button type="button" on.click={on.cancel()}>"Cancel"</button>
      <button class="primary">"Save"</button>
    </footer>
  </form>
}

fn save(transfer: Transfer, change: Edit<Transfer>) {
  cases = change.over(transfer).cases
  planner.change(work => work.change_cases(transfer, cases)) catch CasesRefused(refusal) {
    fail calls.invalid(wording_of(refusal, transfer), field: "cases")
  }

  toasts.show("No. {transfer.number} sends {count(cases, "case")}.", kind: :success)
}

fn wording_of(refusal: CasesRefused, transfer: Transfer) -> Text {
  stores = planner.current.stores
  match refusal {
    :not_open => "No. {transfer.number} is no longer open."
    :beyond_stock(most) =>
      "{stores[transfer.from].name} can spare at most {count(most, "case")} for this transfer."
    :beyond_limits(most) => "{stores[transfer.to].name} would have more than a backup can hold. "
      + "Send at most {count(most, "case")}."
  }
}
